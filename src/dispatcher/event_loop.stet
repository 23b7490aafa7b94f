// The event loop, which takes turns between the checkers and the verdicts that need none.
part of dispatcher

// During a chain of known verdicts, the checkers are first left alone for `head_start`. Most chains
// have ended by then, so the request behind one doesn't lose a free checker to a shorter chain.
// After that, they're given work in every round, and polled at most once in each `poll_interval`.
const head_start = 10ms
const poll_interval = 200us

// Works until nothing more can be decided. If it fails, the decisions so far still stand.
pub fn Dispatcher.run(edit self, edit journal: Journal, options: checkers.Options, retries: Int) {
  proved require not @registry.schedule.stages.has(:started)
  claim @keeps_decisions_of(old self)

  // A request is only decided by its ruling, or else by a checker's verdict on that request or a
  // denial of the one that it repeats, and never by a failure.
  claim before Registry.decide(registry, index, verdict) {
    if (old @rulings).get(index) is some(ruling) {
      verdict == ruling
    } else {
      was_answered(index, verdict) or (old self).repeats_denial(registry, index, verdict)
    }
  }

  // A verdict is saved before it decides anything. So it's safe before anything behind it is
  // checked, and a run whose save fails has decided nothing that isn't saved.
  claim before Registry.decide(_, index, verdict) {
    was_saved(index, verdict, (old @rulings).has(index))
  }

  // No checker is asked about a request that's saved or has a ruling.
  claim before Checkers.ask(_, job) { (old self).needs_checker(job.index) }
  claim before Checkers.ask_again(_, job) { (old self).needs_checker(job.index) }

  journal.prepare()
  var pool = Checkers.new(options)
  @dispatch(edit pool, edit journal, retries) catch e {
    @wind_up(edit pool)
    fail e
  }

  @wind_up(edit pool)
}

// The checks that are cut short have held up their classes until now.
fn Dispatcher.wind_up(edit self, edit pool: Checkers) {
  @check_times.stop_all()
  pool.shut_down()
}

fn Dispatcher.dispatch(edit self, edit pool: Checkers, edit journal: Journal, retries: Int) {
  proved require @is_in_step(pool)
  claim @keeps_decisions_of(old self)

  // No request is lost. Unless the run is cut short, each is decided, given up on or held back.
  claim if succeeds and not is_interrupted returned true {
    every index, stage in @registry.schedule.stages {
      stage is :finished | :held or @abandoned.has(index)
    }
  }

  var last_wait = Clock.monotonic()
  while not is_interrupted() {
    invariant @is_in_step(pool) and @keeps_decisions_of(old self)

    if @maybe_known.is_empty() {
      @hand_out(edit pool)
      if pool.are_idle() {
        proof only_abandoned_are_left(self, pool)
        return
      }

      @wait_for_checkers(edit pool)
      @handle_replies(edit pool, edit journal, retries)
      last_wait = Clock.monotonic()
    } else if Clock.monotonic() - last_wait < head_start {
      round = @start_round()
      @finish_round(edit journal, round)
    } else {
      // Work is handed out in the middle of the round, when all that's free to go needs a checker.
      round = @start_round()
      @hand_out(edit pool)
      @finish_round(edit journal, round)
      if pool.time_unheard() >= poll_interval {
        pool.poll()
        @handle_replies(edit pool, edit journal, retries)
      }
    }
  }
}

fn Dispatcher.wait_for_checkers(self, edit pool: Checkers) {
  // Nothing that's free to go is left waiting while there's room for it.
  proved require @maybe_known.is_empty()
    and not (pool.has_room() and @registry.schedule.stages.has(:ready))

  pool.wait()
}

// A claim can name this, and can't name the calls of `tasks`.
fn is_interrupted() -> Bool { tasks.is_canceled() }

// The checkers' latest replies had this verdict on this request.
spec fn was_answered(index: Size, verdict: Decision) -> Bool {
  last Checkers.take_replies returned replies and any reply in replies {
    reply.job.index == index and reply.outcome == :answered(verdict)
  }
}

// The journal's latest save succeeded, and had this verdict on this request.
spec fn was_saved(index: Size, verdict: Decision, as_ruled: Bool) -> Bool {
  last Journal.save(_, judgments, is_ruled) returned _
    and is_ruled == as_ruled
    and any judgment in judgments { judgment.job.index == index and judgment.verdict == verdict }
}

spec fn Dispatcher.needs_checker(self, index: Size) -> Bool {
  index < @registry.decisions.size
    and @registry.decisions[index] is none
    and not @rulings.has(index)
}

// Once the pool owes nothing, every request that's started and undecided has been given up on.
proof fn only_abandoned_are_left(state: Dispatcher, pool: Checkers) {
  require state.is_in_step(pool) and every job: Job { pool.owes(job) == 0 }
  claim every index, stage in state.registry.schedule.stages {
    if stage == :started { state.abandoned.has(index) }
  } by {
    // Otherwise this job would be awaited.
    spec id = state.registry.schedule.requests[index].id
    prove not state.awaits(Job { index, id, question: state.questions.get(index) else "" })
  }
}
