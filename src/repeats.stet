// Which requests repeat which. Requests are known by their positions in arrival order.
import ./requests { Request }

// What a request asks for, which is all of it but its id.
data Wish { student: Text, drop: Text?, add: Text? }

// For each request that's a repeat, the one that it repeats.
pub fn find_repeats(requests: [Request]) -> Map<Size, Size> {
  claim every later, earlier in result { is_repeat(requests, later, earlier) }
  claim every later in 0..requests.size {
    every earlier in 0..later {
      if are_alike(requests[earlier], requests[later]) { result.has(later) }
    }
  }

  var repeats = Map<Size, Size>(), latest = Map<Wish, Size>()
  for index, request in requests {
    invariant every wish, at in latest { at < index and wish_of(requests[at]) == wish }
    invariant every done in 0..index {
      latest.get(wish_of(requests[done])) is some(at) and done <= at
    }

    wish = wish_of(request)
    if latest.get(wish) is some(earlier) { repeats[index] = earlier }
    latest[wish] = index
  }

  repeats
}

fn wish_of(request: Request) -> Wish {
  Wish { student: request.student, drop: request.drop, add: request.add }
}

// A request repeats the latest earlier one that's like it.
pub spec fn is_repeat(requests: [Request], later: Int, earlier: Int) -> Bool {
  0 <= earlier < later < requests.size
    and are_alike(requests[earlier], requests[later])
    and every between in earlier + 1..later { not are_alike(requests[between], requests[later]) }
}

spec fn are_alike(a: Request, b: Request) -> Bool {
  a.student == b.student and a.add == b.add and a.drop == b.drop
}
