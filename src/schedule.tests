import ./samples { Sample, share_something, slow_chain_lengths, to_requests }

test "unrelated requests run together, and one that shares a class or a student waits" {
  var schedule = Schedule.new(to_requests([
    :add(:ann, :art),
    :add(:bo, :bio),
    :add(:cy, :art),
    :add(:bo, :chem),
  ]))
  expect schedule.start_next() == 0 and schedule.start_next() == 1
  expect schedule.start_next() is none
  schedule.finish(1)
  expect schedule.start_next() == 3 and schedule.start_next() is none
  schedule.finish(0)
  expect schedule.start_next() == 2
}

test "a swap waits for both of its classes, and holds up both" {
  var schedule = Schedule.new(to_requests([
    :add(:ann, :art),
    :add(:bo, :bio),
    :swap(:cy, :art, :bio),
    :add(:di, :art),
  ]))
  expect schedule.start_next() == 0 and schedule.start_next() == 1
  schedule.finish(0)
  expect schedule.start_next() is none
  schedule.finish(1)
  expect schedule.start_next() == 2 and schedule.start_next() is none
}

test "the head of a long chain goes before an earlier request that holds up nothing" {
  var schedule = Schedule.new(to_requests([:add(:ann, :art), :add(:bo, :bio), :add(:cy, :bio)]))
  expect schedule.start_next() == 1 and schedule.start_next() == 0
}

test "a request that was started by itself isn't handed out again" {
  var schedule = Schedule.new(to_requests([:add(:ann, :art), :add(:bo, :bio), :add(:cy, :bio)]))
  schedule.start_one(1)
  expect schedule.start_next() == 0 and schedule.start_next() is none
  schedule.finish(1)
  expect schedule.start_next() == 2
}

expect Schedule.new([]).stages.is_empty()

type Step = start | start_one(u8) | finish(u8)

test "the schedule agrees with comparing every pair" (samples: List<Sample>, steps: List<Step>) {
  requests = to_requests(samples)
  lengths = slow_chain_lengths(requests)
  var schedule = Schedule.new(requests), running = List<Size>(), finished = Set<Int>()
  for step in steps {
    match step {
      :start => {
        var best: Size? = none
        for index, request in requests {
          if running.has(index) or finished.has(index) { continue }
          var is_held = false
          for earlier in 0..index {
            if not finished.has(earlier) and share_something(requests[earlier], request) {
              is_held = true
            }
          }

          if is_held or (best is some(other) and lengths[other] >= lengths[index]) { continue }
          best = index
        }

        expect schedule.start_next() == best
        if best is some(index) { running.push(index) }
      }
      :start_one(choice) => if not requests.is_empty() {
        index = Int(choice) % requests.size
        if schedule.stages[index] == :ready {
          schedule.start_one(index)
          running.push(index)
        }
      }
      :finish(choice) => if not running.is_empty() {
        index = running.remove(Int(choice) % running.size)
        schedule.finish(index)
        finished.add(index)
      }
    }
  }
}
