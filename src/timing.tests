import tasks

test "each check is timed from its own start until it's stopped" {
  var times = CheckTimes.new()
  for index in 0..3 {
    times.start(index)
    _ = tasks.sleep(1s)
  }

  times.stop(1)
  _ = tasks.sleep(10s)
  times.stop_all()
  expect times.finished == Map<Size, Duration>.of_pairs([(0, 13s), (1, 2s), (2, 11s)])
}
