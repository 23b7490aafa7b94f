// A whole run that handles the requests one at a time, and what it means to keep in step with one.
// Only proofs use this.
import ./enrollment { Enrollment, enrolled_after, is_possible }
import ./input { Catalog }
import ./protocol
import ./registry { Decision, Registry, results_from }
import ./requests { Request }
import ./saves { fingerprint }
import ./serial { changes, enrolled_in_turn }

// Each request's question and the checker's verdict on it. `enrollments` has the rosters before
// each request, and then the final ones.
pub data SerialRun {
  enrollments: List<Enrollment>,
  questions: List<Text>,
  verdicts: List<Decision>,
}

// The verdicts may be any at all.
pub spec fn is_serial(
  run: SerialRun,
  catalog: Catalog,
  start: Enrollment,
  requests: [Request],
) -> Bool {
  opaque
  run.enrollments.size == requests.size + 1
    and run.questions.size == requests.size
    and run.verdicts.size == requests.size
    and same_rosters(run.enrollments[0], start)
    and every index, request in requests {
      protocol.question(request, catalog, run.enrollments[index]) returns _
        and protocol.question(request, catalog, run.enrollments[index]) == run.questions[index]
        and is_step(
          run.enrollments[index],
          request,
          run.verdicts[index],
          run.enrollments[index + 1],
        )
    }
}

// The obvious loop is such a run, so the claims that suppose one aren't empty. Nothing calls this.
pub fn run_serially(
  catalog: Catalog,
  start: Enrollment,
  requests: [Request],
  verdicts: [Decision],
) -> SerialRun {
  require verdicts.size == requests.size
  claim is_serial(result, catalog, start, requests) and result.verdicts == verdicts

  var enrollments: List<Enrollment> = [start], questions = List<Text>()
  for index, request in requests {
    var next = copy enrollments[index]
    questions.push(protocol.question(request, catalog, next))
    if verdicts[index].is_approved { _ = next.apply(request) }
    enrollments.push(next)
  }

  SerialRun { enrollments, questions, verdicts: copy verdicts }
}

// A request is carried out if it's approved and possible, and otherwise nothing changes.
spec fn is_step(
  before: Enrollment,
  request: Request,
  verdict: Decision,
  after: Enrollment,
) -> Bool {
  every student: Text {
    every class: Text {
      after.has(student, class)
        == if verdict.is_approved and is_possible(before, request) {
          enrolled_after(request, student, class, before.has(student, class))
        } else {
          before.has(student, class)
        }
    }
  }
}

pub spec fn same_rosters(a: Enrollment, b: Enrollment) -> Bool {
  every student: Text {
    every class: Text { a.has(student, class) == b.has(student, class) }
  }
}

// Each decision that has been made so far is the serial run's.
pub spec fn agrees(registry: Registry, run: SerialRun) -> Bool {
  requests = registry.schedule.requests
  run.enrollments.size > requests.size
    and run.verdicts.size == requests.size
    and every index in 0..requests.size {
      if registry.decisions[index] is some(decision) {
        results_from(
          decision,
          run.verdicts[index],
          is_possible(run.enrollments[index], requests[index]),
        )
      }
    }
}

// The run's checker paid no heed to the ids of a request and its repeat. If the repeat's question
// would be the earlier one but for its id, going by their fingerprints, it got the same verdict.
pub spec fn ignores_id(
  run: SerialRun,
  catalog: Catalog,
  requests: [Request],
  earlier: Int,
  later: Int,
) -> Bool {
  0 <= earlier < later < requests.size
    and later < run.enrollments.size
    and later < run.questions.size
    and later < run.verdicts.size
    and protocol.question(requests[earlier], catalog, run.enrollments[later]) returns _
    and if fingerprint(protocol.question(requests[earlier], catalog, run.enrollments[later]))
        == fingerprint(run.questions[earlier]) {
          run.verdicts[later] == run.verdicts[earlier]
        }
}

// A request that's being checked gets the serial run's question, byte for byte.
pub proof fn asks_in_turn(registry: Registry, catalog: Catalog, run: SerialRun, index: Size) {
  spec requests = registry.schedule.requests

  require is_serial(run, catalog, registry.start, requests), agrees(registry, run)
  require index < requests.size and registry.schedule.stages[index] == :started

  claim run.questions.size == requests.size
  claim if protocol.question(requests[index], catalog, registry.enrollment) returns asked {
    asked == run.questions[index]
  }

  sees_serial_facts(registry, catalog, run, index)
  protocol.uses_only_own_lanes(
    requests[index],
    catalog,
    registry.enrollment,
    run.enrollments[index],
  )
}

// Once every request has been decided, the rosters are the serial run's final ones.
pub proof fn ends_alike(state: Registry, catalog: Catalog, run: SerialRun) {
  spec requests = state.schedule.requests

  require is_serial(run, catalog, state.start, requests), agrees(state, run)
  require not state.decisions.has(none)

  claim run.enrollments.last() is some(final) and same_rosters(state.enrollment, final)

  prove every student: Text {
    every class: Text {
      state.enrollment.has(student, class) == run.enrollments[requests.size].has(student, class)
    }
  } by {
    same_seat(state, catalog, run, requests.size, student, class)
  }
}

pub proof fn sees_serial_facts(state: Registry, catalog: Catalog, run: SerialRun, index: Size) {
  spec requests = state.schedule.requests

  require is_serial(run, catalog, state.start, requests), agrees(state, run)
  require index < requests.size and state.schedule.stages[index] == :started

  claim protocol.same_facts(requests[index], state.enrollment, run.enrollments[index])

  prove every student: Text {
    every class: Text {
      if requests[index].student == student
          or requests[index].drop == class
          or requests[index].add == class {
        state.enrollment.has(student, class) == run.enrollments[index].has(student, class)
      }
    }
  } by {
    registry.sees_its_turn(state, index, student, class)
    same_seat(state, catalog, run, index, student, class)
  }
}

// A seat is as it was in the serial run, once the earlier requests for it have been decided.
proof fn same_seat(
  state: Registry,
  catalog: Catalog,
  run: SerialRun,
  count: Int,
  student: Text,
  class: Text,
) {
  spec requests = state.schedule.requests

  require is_serial(run, catalog, state.start, requests), agrees(state, run)
  require 0 <= count <= requests.size
  require every earlier in 0..count {
    if changes(requests[earlier], student, class) { state.decisions[earlier] is not none }
  }

  claim enrolled_in_turn(state.start, requests, state.decisions, count, student, class)
    == run.enrollments[count].has(student, class)

  if count > 0 { same_seat(state, catalog, run, count - 1, student, class) }
}
