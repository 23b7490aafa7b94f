// What handling the requests one at a time means. Only proofs use this.
import ./enrollment { Enrollment, enrolled_after }
import ./registry { Decision }
import ./requests { Request }

// Whether the student is in the class once the approved requests among the first `count` have been
// carried out, one at a time in arrival order.
pub spec fn enrolled_in_turn(
  start: Enrollment,
  requests: [Request],
  decisions: [Decision?],
  count: Int,
  student: Text,
  class: Text,
) -> Bool {
  if not 0 < count <= requests.size { return start.has(student, class) }
  before = enrolled_in_turn(start, requests, decisions, count - 1, student, class)
  if not is_approved(decisions, count - 1) { return before }
  enrolled_after(requests[count - 1], student, class, before)
}

pub spec fn is_approved(decisions: [Decision?], index: Int) -> Bool {
  0 <= index < decisions.size and decisions[index] is some(decision) and decision.is_approved
}

// The request would put this student into this class, or take them out.
pub spec fn changes(request: Request, student: Text, class: Text) -> Bool {
  request.student == student and (request.drop == class or request.add == class)
}

// Requests that don't change a seat make no difference to it.
pub proof fn skip_unrelated(
  start: Enrollment,
  requests: [Request],
  decisions: [Decision?],
  from: Int,
  to: Int,
  student: Text,
  class: Text,
) {
  require 0 <= from <= to <= requests.size
  require every index in from..to {
    not (is_approved(decisions, index) and changes(requests[index], student, class))
  }

  claim enrolled_in_turn(start, requests, decisions, to, student, class)
    == enrolled_in_turn(start, requests, decisions, from, student, class)

  if from < to {
    skip_unrelated(start, requests, decisions, from, to - 1, student, class)
  }
}

// A request that's decided late has the same effect on a seat as it would have had in its turn,
// unless a later request has changed that seat.
pub proof fn decide_late(
  start: Enrollment,
  requests: [Request],
  before: [Decision?],
  after: [Decision?],
  index: Int,
  count: Int,
  student: Text,
  class: Text,
) {
  require 0 <= index < requests.size, 0 <= count <= requests.size, not is_approved(before, index)
  require every other in 0..requests.size {
    other == index or is_approved(before, other) == is_approved(after, other)
  }

  require if changes(requests[index], student, class) {
    every later in index + 1..requests.size {
      not (is_approved(before, later) and changes(requests[later], student, class))
    }
  }

  spec was = enrolled_in_turn(start, requests, before, count, student, class)
  claim enrolled_in_turn(start, requests, after, count, student, class)
    == if index < count and is_approved(after, index) {
      enrolled_after(requests[index], student, class, was)
    } else {
      was
    }

  if count > 0 {
    decide_late(start, requests, before, after, index, count - 1, student, class)
  }
}
