// The event loop, which takes turns between the checkers and the verdicts that need none.
part of dispatcher

// How long a chain that needs no checker goes on before the checkers are served alongside it. Most
// have ended by then, so the request behind one doesn't lose a free checker to a shorter chain.
const head_start = 10ms

// Works until nothing more can be decided. If it fails, the decisions so far still stand.
pub fn Dispatcher.run(edit self, edit journal: Journal, options: checkers.Options, retries: Int) {
  proved require not @registry.schedule.stages.has(:started)
  claim @keeps_decisions_of(old self)

  // A request is only decided by its ruling, or else by a checker's verdict on that request or a
  // denial of the one that it repeats, and never by a failure.
  claim before Registry.decide(registry, index, verdict) {
    if (old @rulings).get(index) is some(ruling) {
      verdict == ruling
    } else {
      (last Checkers.wait returned replies and any reply in replies {
        reply.job.index == index and reply.outcome == :answered(verdict)
      }) or (old self).repeats_denial(registry, index, verdict)
    }
  }

  // A verdict is saved before it decides anything. So it's safe before anything behind it is
  // checked, and a run whose save fails has decided nothing that isn't saved.
  claim before Registry.decide(_, index, verdict) {
    was_saved(index, verdict, (old @rulings).has(index))
  }

  // No checker is asked about a request that's saved or has a ruling.
  claim before Checkers.ask(_, job) { (old self).needs_checker(job.index) }
  claim before Checkers.ask_again(_, job) { (old self).needs_checker(job.index) }

  journal.prepare()
  var pool = Checkers.new(options)
  @dispatch(edit pool, edit journal, retries) catch e {
    @wind_up(edit pool)
    fail e
  }

  @wind_up(edit pool)
}

// The checks that are cut short have held up their classes until now.
fn Dispatcher.wind_up(edit self, edit pool: Checkers) {
  @check_times.stop_all()
  pool.shut_down()
}

fn Dispatcher.dispatch(edit self, edit pool: Checkers, edit journal: Journal, retries: Int) {
  proved require @is_in_step(pool)
  claim @keeps_decisions_of(old self)

  // No request is lost. Unless the run is cut short, each is decided, given up on or held back.
  claim if succeeds and not is_interrupted returned true {
    every index, stage in @registry.schedule.stages {
      stage is :finished | :held or @abandoned.has(index)
    }
  }

  var last_wait = Clock.monotonic()
  while not is_interrupted() {
    invariant @is_in_step(pool) and @keeps_decisions_of(old self)

    if not @maybe_known.is_empty() {
      is_long = Clock.monotonic() - last_wait >= head_start
      @decide_unasked(edit pool, edit journal, hands_out: is_long)
      if is_long {
        @take_replies(edit pool, edit journal, retries, may_block: false)
      }

      continue
    }

    @hand_out(edit pool)
    if pool.are_idle() {
      prove every index, stage in @registry.schedule.stages {
        if stage == :started { @abandoned.has(index) }
      } by {
        // Otherwise this job would be awaited, and the pool owes nothing.
        spec id = @registry.schedule.requests[index].id
        prove not @awaits(Job { index, id, question: @questions.get(index) else "" })
      }

      return
    }

    @take_replies(edit pool, edit journal, retries, may_block: true)
    last_wait = Clock.monotonic()
  }
}

// A claim can name this, and can't name the calls of `tasks`.
fn is_interrupted() -> Bool { tasks.is_canceled() }

// The journal's latest save succeeded, and had this verdict on this request.
spec fn was_saved(index: Size, verdict: Decision, as_ruled: Bool) -> Bool {
  last Journal.save(_, judgments, is_ruled) returned _
    and is_ruled == as_ruled
    and any judgment in judgments { judgment.job.index == index and judgment.verdict == verdict }
}

spec fn Dispatcher.needs_checker(self, index: Size) -> Bool {
  index < @registry.decisions.size
    and @registry.decisions[index] is none
    and not @rulings.has(index)
}
