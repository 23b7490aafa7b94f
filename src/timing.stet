// How long each request's check took. Requests are known by their positions in arrival order.

pub type CheckTimes {
  // The time from when each request was first sent to a checker until it was decided or given up
  // on, or the run stopped.
  pub readonly finished: Map<Size, Duration> = Map(),
  // When each check that's still going began.
  started: Map<Size, MonotonicTime> = Map(),
}

pub fn CheckTimes.new() -> CheckTimes { CheckTimes {} }

pub fn CheckTimes.start(edit self, index: Size) { @started[index] = Clock.monotonic() }

pub fn CheckTimes.stop(edit self, index: Size) {
  start = @started.swap_remove(index) else panic("a check is timed from when it's first sent")
  @finished[index] = Clock.monotonic() - start
}

pub fn CheckTimes.stop_all(edit self) {
  for index in @started.keys() { @stop(index) }
}
