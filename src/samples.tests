// Requests for tests. There are few students and classes, so that generated ones often collide.
import ./requests { Request }

pub type Student = ann | bo | cy | di
pub type Class = art | bio | chem | drama
pub type Sample = add(Student, Class) | drop(Student, Class) | swap(Student, Class, Class)

// Each request's id is its position. A swap of a class for itself stands for an add.
pub fn to_requests(samples: [Sample]) -> List<Request> {
  List.filled_by(samples.size, index => {
    id = "{index}"
    match samples[index] {
      :swap(student, from, to) if from != to => Request {
        id,
        student: student.name,
        drop: from.name,
        add: to.name,
      }
      :add(student, class) | :swap(student, _, class) => Request {
        id,
        student: student.name,
        add: class.name,
      }
      :drop(student, class) => Request { id, student: student.name, drop: class.name }
    }
  })
}

// The spec's rule, written without the program's lanes.
pub fn share_something(a: Request, b: Request) -> Bool {
  a.student == b.student
    or [a.drop, a.add].any(class => { class is not none and (class == b.drop or class == b.add) })
}

// The position of the request that this one repeats, if it's a repeat.
pub fn latest_alike(requests: [Request], index: Size) -> Size? {
  request = requests[index]
  requests[..index].find_last_where(earlier => {
    earlier.student == request.student
      and earlier.add == request.add
      and earlier.drop == request.drop
  })
}

// The length of the longest chain of conflicts from each request, found by comparing every pair.
pub fn slow_chain_lengths(requests: [Request]) -> List<Int> {
  var lengths = List.filled(requests.size, 1)
  for first in reverse 0..requests.size {
    for second in first + 1..requests.size {
      if share_something(requests[first], requests[second]) {
        lengths[first] = max(lengths[first], 1 + lengths[second])
      }
    }
  }

  lengths
}

// Enrollments as (student, class) pairs, which the models work on.
pub type Seats = List<(Text, Text)>

// A repeatable checker's rule: a class has two seats, and a student may take two classes.
pub fn allows(request: Request, roster_size: Int, timetable_size: Int) -> Bool {
  request.add is none or (roster_size < 2 and (request.drop is not none or timetable_size < 2))
}

// Handles the requests one at a time under that rule, and returns which were approved. `rulings`
// says, by id, whether the registrar approves, and that takes the rule's place.
pub fn one_at_a_time(
  edit seats: Seats,
  requests: [Request],
  rulings: Map<Text, Bool> = Map(),
) -> List<Bool> {
  var approvals = List<Bool>()
  for request in requests {
    roster_size = seats.count(((_, class)) => request.add == class)
    timetable_size = seats.count(((student, _)) => student == request.student)
    var is_approved = rulings.get(request.id) else allows(request, roster_size, timetable_size)
    var next = copy seats
    if request.drop is some(class) {
      if next.find((request.student, class)) is some(at) {
        _ = next.remove(at)
      } else {
        is_approved = false
      }
    }

    if request.add is some(class) {
      if next.has((request.student, class)) { is_approved = false }
      next.push((request.student, class))
    }

    if is_approved { seats = next }
    approvals.push(is_approved)
  }

  approvals
}

// The ids of the requests that need a checker when denials are reused, handled one at a time.
pub fn unspared(requests: [Request], rulings: Map<Text, Bool>) -> List<Text> {
  var seats: Seats = [], ids = List<Text>()
  var denied_on = List<Seats?>()  // the seats that each request saw, if the checker denied it
  for index, request in requests {
    own = seats.filter(((student, _)) => student == request.student)
    facts = seats
      .filter(((student, class)) => {
        student == request.student or request.add == class or request.drop == class
      })
      .sorted()

    is_ruled = rulings.has(request.id)
    is_spared = latest_alike(requests, index) is some(earlier) and denied_on[earlier] == facts
    if not is_ruled and not is_spared { ids.push(request.id) }

    is_allowed = allows(request, seats.count(((_, class)) => request.add == class), own.size)
    denied_on.push(if is_ruled or is_allowed { none } else { facts })
    _ = one_at_a_time(edit seats, [request], rulings)
  }

  ids
}

pub fn roster_in(seats: Seats, class: Str) -> List<Text> {
  seats.filter(seat => seat.1 == class).map(seat => seat.0).sorted()
}
