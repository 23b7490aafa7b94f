// The event loop, which gives requests to checkers and records what they decide.
import system
import tasks
import ./checkers { Checkers, Job, Reply }
import ./input { Catalog, University }
import ./protocol
import ./registry { Registry }
import ./requests { Request }
import ./turns { SerialRun, agrees, is_serial }

pub type Dispatcher {
  pub readonly catalog: Catalog,
  pub readonly registry: Registry,
  // The requests that were given up on, each with its last failure. They stay in their lanes.
  pub readonly abandoned: Map<Size, Text> = Map(),
  // The time from when each request was first sent to a checker until its latest reply.
  pub readonly check_times: Map<Size, Duration> = Map(),
  start_times: Map<Size, MonotonicTime> = Map(),
  failure_counts: Map<Size, Int> = Map(),
}

pub fn Dispatcher.new(take university: University, take requests: List<Request>) -> Dispatcher {
  University { catalog, enrollment } = take university
  Dispatcher { catalog, registry: Registry.new(enrollment, requests) }
}

// Works until nothing more can be decided. If it fails, the decisions so far still stand.
pub fn Dispatcher.run(edit self, options: checkers.Options, retries: Int) {
  var pool = Checkers.new(options)
  @dispatch(edit pool, retries) catch e {
    pool.shut_down()
    fail e
  }

  pool.shut_down()
}

fn Dispatcher.dispatch(edit self, edit pool: Checkers, retries: Int) {
  while not tasks.is_canceled() {
    while pool.has_room() and @registry.start_next() is some(index) {
      @start_times[index] = Clock.monotonic()
      pool.ask(@job(index))
    }

    if pool.are_idle() { return }

    // Every reply is recorded before any checker is started, since a start can fail.
    var to_retry = List<Size>()
    for Reply { job, outcome } in pool.wait() {
      index = job.index
      @check_times[index] = Clock.monotonic() - @start_times[index]
      match outcome {
        :answered(verdict) => @registry.decide(index, verdict)
        :failed(problem) => if @count_failure(index, problem, retries) { to_retry.push(index) }
      }
    }

    for index in to_retry { pool.ask_again(@job(index)) }
  }
}

// Returns true if the request should be tried again. Either way, it keeps its place.
fn Dispatcher.count_failure(edit self, index: Size, problem: Str, retries: Int) -> Bool {
  @failure_counts.get_or_insert(index, 0) += 1
  should_retry = @failure_counts[index] <= retries
  if not should_retry { @abandoned[index] = problem }

  id = @registry.schedule.requests[index].id
  next_step: LogLine = if should_retry { "trying again" } else { "giving up" }
  Log.line("lanes: request {id}: {system.unquoted_line(problem)}; {next_step}")
  should_retry
}

fn Dispatcher.job(self, index: Size) -> Job {
  require index < @registry.schedule.stages.size and @registry.schedule.stages[index] == :started
  claim result.index == index and result.id == @registry.schedule.requests[index].id

  // The question is the one that the request would get in its turn.
  claim every run: SerialRun {
    if is_serial(run, @catalog, @registry.start, @registry.schedule.requests)
        and agrees(@registry, run) {
      run.questions.get(index) == result.question
    }
  } by {
    turns.asks_in_turn(@registry, @catalog, run, index)
  }

  request = @registry.schedule.requests[index]
  Job {
    index,
    id: request.id,
    question: protocol.question(request, @catalog, @registry.enrollment),
  }
}
