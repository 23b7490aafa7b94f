// Which classes caused the most waiting.
//
// A held request is let go by the last of its blockers to be decided, which may have been let go by
// another, and so on. The request waited through every check along that chain, and each is charged
// to the class that ties it to the next. So a quiet class isn't blamed for a wait that it only
// passed on from a busy one.
import ./requests { Request }

// From when a request was first sent to a checker until it was decided, with any retries.
pub data Check { started: MonotonicTime, decided: MonotonicTime? = none }

pub data Cause { class: Text, waiting: Duration = 0s, requests_held: Int = 0 }

// Returns the classes that held up a request, worst first. Requests that never started don't count.
pub fn rank_classes(
  requests: [Request],
  blockers: [List<Size>],
  checks: Map<Size, Check>,
) -> List<Cause> {
  var causes = Map<Text, Cause>()

  // For each request, how many have a chain that goes through it, counting itself.
  var waiters = List.filled(requests.size, 1)
  for index, request in reverse requests {
    if not checks.has(index) { continue }
    last = blockers[index].max_by(blocker => (decided(checks[blocker]), blocker)) else continue
    waiters[last] += waiters[index]

    // A student's own requests would wait for each other whatever their classes.
    if requests[last].student == request.student { continue }
    for class in request.classes() {
      if not requests[last].names_class(class) { continue }
      edit cause = causes.get_or_insert(class, Cause { class })
      cause.waiting += (decided(checks[last]) - checks[last].started) * waiters[index]
      cause.requests_held += 1
    }
  }

  causes.values().sorted_by(cause => (0s - cause.waiting, cause.class[..]))
}

fn decided(check: Check) -> MonotonicTime {
  check.decided else panic("a request only starts once its blockers are decided")
}
