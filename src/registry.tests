import ./samples { Class, Sample, Seats, Student, allows, one_at_a_time, roster_in, to_requests }

test "a denied swap changes nothing, and an impossible one is denied" {
  var enrollment = Enrollment.new()
  enrollment.enroll("ann", "art")
  var registry =
    Registry.new(enrollment, to_requests([:swap(:ann, :art, :bio), :swap(:bo, :art, :bio)]))
  expect registry.start_next() == 0
  registry.decide(0, Decision { is_approved: false, reason: "full" })
  expect registry.start_next() == 1
  registry.decide(1, Decision { is_approved: true })

  expect registry.decisions[0] == Decision { is_approved: false, reason: "full" }
  expect registry.decisions[1]
    == Decision { is_approved: false, reason: "the student isn't in the class to drop" }
  expect registry.enrollment.roster("art") == ["ann"]
  expect registry.enrollment.roster("bio").is_empty()
}

test "answers in any order give what one at a time gives" (
  start: List<(Student, Class)>,
  samples: List<Sample>,
  choices: List<u8>,
) {
  var seats: Seats = [], enrollment = Enrollment.new()
  for (student, class) in start {
    seats.push_unique((student.name, class.name))
    enrollment.enroll(student.name, class.name)
  }

  requests = to_requests(samples)
  var registry = Registry.new(enrollment, requests), running = List<(Size, Bool)>()
  for turn in 0..requests.size {
    // Each verdict comes from the facts as they are when its request starts.
    while registry.start_next() is some(index) {
      request = requests[index]
      roster_size = if request.add is some(class) {
        registry.enrollment.roster(class).size
      } else {
        0
      }

      timetable_size = registry.enrollment.timetable(request.student).size
      running.push((index, allows(request, roster_size, timetable_size)))
    }

    (index, is_approved) = running.remove(Int(choices.get(turn) else 0) % running.size)
    registry.decide(index, Decision { is_approved })
  }

  for index, is_approved in one_at_a_time(edit seats, requests) {
    expect registry.decisions[index]?.is_approved == is_approved
  }

  for class in Class.all {
    expect registry.enrollment.roster(class.name) == roster_in(seats, class.name)
  }
}
