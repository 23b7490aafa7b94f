// The verdicts that are known without asking a checker: rulings and reused denials.
part of dispatcher

// Takes one step along every chain of rulings or reused denials.
fn Dispatcher.decide_unasked(
  edit self,
  edit pool: Checkers,
  edit journal: Journal,
  hands_out: Bool,
) {
  proved require @is_in_step(pool) and not @is_ruling()
  claim if succeeds { @is_in_step(pool) and not @is_ruling() }
  claim @keeps_decisions_of(old self)

  claim before Registry.decide(registry, index, verdict) {
    if (old @rulings).get(index) is some(ruling) {
      verdict == ruling and was_saved(index, verdict, true)
    } else {
      (old self).repeats_denial(registry, index, verdict) and was_saved(index, verdict, false)
    }
  }

  // Once these are started, whatever is still free to go needs a checker.
  ruled = @start_ruled()
  spared = @start_spared()
  if hands_out { @hand_out(edit pool) }
  @reuse_denials(edit journal, spared)
  @apply_rulings(edit journal, ruled)
}

// Starts the requests with rulings that are free to go, and returns those rulings.
fn Dispatcher.start_ruled(edit self) -> List<Judgment> {
  proved require not @is_ruling()
  claim @keeps_decisions_of(old self) and @to_rule.is_empty() and @is_ruling_on(result)
  claim every job: Job { @awaits(job) == (old self).awaits(job) }

  var judgments = List<Judgment>()
  due = copy @to_rule
  for at, index in due {
    invariant @keeps_decisions_of(old self) and @to_rule == due
    invariant every job: Job { @awaits(job) == (old self).awaits(job) }
    invariant every done in due[..at] { @registry.schedule.stages.get(done) != :ready }
    invariant @is_ruling_on(judgments)

    if @registry.schedule.stages[index] == :ready {
      judgments.push(Judgment { job: @start_one(index), verdict: @rulings[index] })
    }
  }

  @to_rule.clear()
  judgments
}

fn Dispatcher.apply_rulings(edit self, edit journal: Journal, judgments: [Judgment]) {
  proved require @is_ruling_on(judgments)
  claim @keeps_decisions_of(old self)
  claim if succeeds {
    not @is_ruling() and every job: Job { @awaits(job) == (old self).awaits(job) }
  }

  journal.save(judgments, is_ruled: true)
  for at, judgment in judgments {
    invariant @keeps_decisions_of(old self) and @is_ruling_on(judgments[at..])
    invariant every job: Job { @awaits(job) == (old self).awaits(job) }

    @decide(judgment.job, judgment.verdict, is_reused: proof_only(false))
  }
}

// Starts the repeats that are free to go and need no checker, and returns their denials.
fn Dispatcher.start_spared(edit self) -> List<Judgment> {
  proved require @to_rule.is_empty()
  claim @keeps_decisions_of(old self) and @to_rule.is_empty() and @rules_on_same(old self)
  claim @is_reusing(result) and @awaits_besides(result, old self)

  var judgments = List<Judgment>()
  for index in replace(edit @to_reuse, []) {
    invariant @keeps_decisions_of(old self) and @to_rule.is_empty() and @rules_on_same(old self)
    invariant @is_reusing(judgments) and @awaits_besides(judgments, old self)

    if @registry.schedule.stages[index] == :ready and @denial_for(index) is some(denial) {
      judgments.push(Judgment { job: @start_one(index), verdict: denial })
    }
  }

  judgments
}

fn Dispatcher.reuse_denials(edit self, edit journal: Journal, judgments: [Judgment]) {
  proved require @is_reusing(judgments)
  claim @keeps_decisions_of(old self) and @rules_on_same(old self)
  claim if succeeds { (old self).awaits_besides(judgments, self) }

  // It changes no roster, and nothing that it decides passes for a checker's answer.
  claim identical(@registry.enrollment, old @registry.enrollment)
  claim every index: Size {
    if @verdicts.has(index) { (old @verdicts).has(index) or @reused.has(index) }
  }

  claim before Registry.decide(registry, index, verdict) {
    not (old @rulings).has(index)
      and (old self).repeats_denial(registry, index, verdict)
      and was_saved(index, verdict, false)
  }

  journal.save(judgments, is_ruled: false)
  for at, judgment in judgments {
    invariant @keeps_decisions_of(old self) and @rules_on_same(old self)
    invariant @is_reusing(judgments[at..]) and (old self).awaits_besides(judgments[..at], self)
    invariant identical(@registry.enrollment, old @registry.enrollment)
    invariant every index: Size {
      if @verdicts.has(index) { (old @verdicts).has(index) or @reused.has(index) }
    }

    prove @may_reuse(judgment.job.index, judgment.verdict) and @awaits(judgment.job)
    @reuse(judgment.job, judgment.verdict)
  }
}

fn Dispatcher.reuse(edit self, job: Job, denial: Decision) {
  proved require @awaits(job) and @may_reuse(job.index, denial)
  claim @keeps_decisions_of(old self) and @rules_on_same(old self)
  claim identical(@registry.enrollment, old @registry.enrollment)
  claim every other: Job {
    @awaits(other) == ((old self).awaits(other) and other != job)
  }

  claim every index: Size {
    (if @verdicts.has(index) { (old @verdicts).has(index) or @reused.has(index) })
      and (if (old @reused).has(index) { @reused.has(index) })
  }

  claim every index: Size {
    every verdict: Decision {
      if (old self).may_reuse(index, verdict) { @may_reuse(index, verdict) }
    }
  }

  claim before Registry.decide(registry, index, verdict) {
    index == job.index and verdict == denial and (old self).repeats_denial(registry, index, verdict)
  }

  @decide(job, denial, is_reused: proof_only(true))
}

// Returns the denial to reuse for a repeat whose turn has come, if there is one. A denial only
// holds for the facts that it was given on. Once they change, as when a seat opens, one at a time
// might approve the repeat.
fn Dispatcher.denial_for(self, index: Size) -> Decision? {
  claim if result is some(denial) { @may_reuse(index, denial) }

  earlier = try @repeats.get(index)
  asked_then = try @denials.get(earlier)

  // The two requests differ only in their ids, so this is the repeat's question with the earlier
  // id.
  request = @registry.schedule.requests[earlier]
  asked_now = saves.fingerprint(protocol.question(request, @catalog, @registry.enrollment))
  if asked_now == asked_then { @registry.decisions[earlier] } else { none }
}

// Some request with a ruling has been started, and hasn't yet been decided.
spec fn Dispatcher.is_ruling(self) -> Bool {
  any index, _ in @rulings { @registry.schedule.stages.get(index) == :started }
}

// Those are the same requests as `earlier`'s, with the same questions.
spec fn Dispatcher.rules_on_same(self, earlier: Dispatcher) -> Bool {
  every index, _ in @rulings {
    (@registry.schedule.stages.get(index) == :started)
        == (earlier.registry.schedule.stages.get(index) == :started)
      and @questions.get(index) == earlier.questions.get(index)
  }
}

// The judgments have the ruling of each such request, once.
spec fn Dispatcher.is_ruling_on(self, judgments: [Judgment]) -> Bool {
  (every judgment in judgments {
    @rulings.get(judgment.job.index) is some(ruling)
      and judgment.verdict == ruling
      and @questions.get(judgment.job.index) == judgment.job.question
  })
    and every index, _ in @rulings {
      judgments.count(judgment => judgment.job.index == index)
        == Int(@registry.schedule.stages.get(index) == :started)
    }
}

// The verdict is a denial, and it's how the request that this one repeats was decided, with no
// ruling.
spec fn Dispatcher.repeats_denial(
  self,
  registry: Registry,
  index: Size,
  verdict: Decision,
) -> Bool {
  @repeats.get(index) is some(earlier)
    and not verdict.is_approved
    and not @rulings.has(earlier)
    and registry.decisions.get(earlier) == some(some(verdict))
}

// The verdict is a checker's denial of the request that this one repeats, and that request would
// still get the question that it was denied on.
spec fn Dispatcher.may_reuse(self, index: Size, verdict: Decision) -> Bool {
  @repeats.get(index) is some(earlier)
    and @verdicts.get(earlier) == verdict
    and @registry.schedule.requests.get(earlier) is some(request)
    and protocol.question(request, @catalog, @registry.enrollment) returns _
    and @denials.get(earlier)
      == saves.fingerprint(protocol.question(request, @catalog, @registry.enrollment))
}

// Each judgment has a denial that may be reused, for a different job that's awaited.
spec fn Dispatcher.is_reusing(self, judgments: [Judgment]) -> Bool {
  (every judgment in judgments { @may_reuse(judgment.job.index, judgment.verdict) })
    and every job: Job { judgments_on(job, judgments) <= Int(@awaits(job)) }
}

// It awaits the jobs of these judgments, besides those that `other` awaits.
spec fn Dispatcher.awaits_besides(self, judgments: [Judgment], other: Dispatcher) -> Bool {
  every job: Job {
    Int(@awaits(job)) == Int(other.awaits(job)) + judgments_on(job, judgments)
  }
}
