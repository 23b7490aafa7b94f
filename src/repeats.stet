// Which requests repeat which. Requests are known by their positions in arrival order.
import ./requests { Request }

// What a request asks for, which is all of it but its id.
data Wish { student: Text, drop: Text?, add: Text? }

// For each request that's a repeat, the one that it repeats.
pub fn find_repeats(requests: [Request]) -> Map<Size, Size> {
  var repeats = Map<Size, Size>(), latest = Map<Wish, Size>()
  for index, request in requests {
    wish = wish_of(request)
    if latest.get(wish) is some(earlier) { repeats[index] = earlier }
    latest[wish] = index
  }

  repeats
}

fn wish_of(request: Request) -> Wish {
  Wish { student: request.student, drop: request.drop, add: request.add }
}
