// Which classes caused the most waiting.
//
// While a request is being checked, every later request for one of its classes is waiting, and that
// time is charged to the class. So a quiet class isn't blamed for a wait that it only passed on
// from a busy one. Nor is it charged for requests that are further downstream, or one slow check
// early in a run, as when a checker starts up, would put any class at the top.
import ./requests { Request }

pub data Cause { class: Text, waiting: Duration = 0s, requests_held: Int = 0 }

// Returns the classes that held up a request, worst first. `check_times` has the time that was
// spent on each request that has been checked.
pub fn rank_classes(requests: [Request], check_times: Map<Size, Duration>) -> List<Cause> {
  var causes = Map<Text, Cause>(), later_requests = Map<Text, Int>()
  for index, request in reverse requests {
    for class in request.classes() {
      edit queued = later_requests.get_or_insert(class, 0)
      if queued > 0 and check_times.get(index) is some(time) {
        edit cause = causes.get_or_insert(class, Cause { class })
        cause.waiting += time * queued
        cause.requests_held = queued
      }

      queued += 1
    }
  }

  causes.values().sorted_by(cause => (0s - cause.waiting, cause.class[..]))
}
