// The verdicts that are known without asking a checker: rulings and reused denials.
//
// Deciding one may free another, so they're taken in rounds. A round is one step along each chain.
part of dispatcher

// The known verdicts whose turns have come together. Each list is one save.
data Round { denials: List<Judgment> = [], rulings: List<Judgment> = [] }

// Starts the requests that are free to go and have known verdicts. Whatever is still free to go
// after this needs a checker.
fn Dispatcher.start_round(edit self) -> Round {
  claim @keeps_decisions_of(old self) and @maybe_known.is_empty()
  claim @are_known(result.denials, false) and @are_known(result.rulings, true)
  claim every job: Job {
    Int(@awaits(job)) == Int((old self).awaits(job)) + result.count(job)
  }

  var round = Round {}
  indexes = copy @maybe_known
  for at, index in indexes {
    invariant @keeps_decisions_of(old self) and @maybe_known == indexes
    invariant every done in indexes[..at] {
      if @rulings.has(done) { @registry.schedule.stages.get(done) != :ready }
    }

    invariant @are_known(round.denials, false) and @are_known(round.rulings, true)
    invariant every job: Job {
      Int(@awaits(job)) == Int((old self).awaits(job)) + round.count(job)
    }

    if @registry.schedule.stages[index] == :ready and @known_verdict(index) is some(verdict) {
      judgment = Judgment { job: @start_one(index), verdict }
      if @rulings.has(index) { round.rulings.push(judgment) } else { round.denials.push(judgment) }
    }
  }

  @maybe_known.clear()
  round
}

// Returns the verdict on a request whose turn has come, unless that takes a checker. A denial only
// holds for the facts that it was given on. Once they change, as when a seat opens, one at a time
// might approve the repeat.
fn Dispatcher.known_verdict(self, index: Size) -> Decision? {
  claim if result is some(verdict) { @is_known(index, verdict) } else { not @rulings.has(index) }

  if @rulings.get(index) is some(ruling) { return ruling }
  earlier = try @repeats.get(index)
  asked_then = try @denials.get(earlier)

  // The two requests differ only in their ids, so this is the repeat's question with the earlier
  // id.
  request = @registry.schedule.requests[earlier]
  asked_now = saves.fingerprint(protocol.question(request, @catalog, @registry.enrollment))
  if asked_now == asked_then { @registry.decisions[earlier] } else { none }
}

// Saves the round's verdicts, and decides their requests.
fn Dispatcher.finish_round(edit self, edit journal: Journal, round: Round) {
  proved require @are_known(round.denials, false) and @are_known(round.rulings, true)
  proved require every job: Job { round.count(job) <= Int(@awaits(job)) }
  claim @keeps_decisions_of(old self)
  claim if succeeds {
    every job: Job {
      Int(@awaits(job)) == Int((old self).awaits(job)) - round.count(job)
    }
  }

  claim before Registry.decide(registry, index, verdict) {
    (old self).is_ruled_or_reused(registry, index, verdict)
      and was_saved(index, verdict, (old @rulings).has(index))
  }

  @save_and_decide(edit journal, round.denials, is_ruled: false)
  @save_and_decide(edit journal, round.rulings, is_ruled: true)
}

fn Dispatcher.save_and_decide(edit self, edit journal: Journal, known: [Judgment], is_ruled: Bool) {
  proved require @are_known(known, is_ruled)
  proved require every job: Job { judgments_on(job, known) <= Int(@awaits(job)) }
  claim @keeps_decisions_of(old self)
  claim if succeeds { @has_decided(known, old self) }
  claim is_ruled or @has_only_reused(old self)

  claim before Registry.decide(registry, index, verdict) {
    (old self).is_ruled_or_reused(registry, index, verdict)
      and was_saved(index, verdict, (old @rulings).has(index))
  }

  journal.save(known, is_ruled)
  for at, judgment in known {
    invariant @keeps_decisions_of(old self) and (is_ruled or @has_only_reused(old self))
    invariant @are_known(known[at..], is_ruled) and @has_decided(known[..at], old self)

    prove @is_known(judgment.job.index, judgment.verdict) and @awaits(judgment.job)
    @decide_known(judgment.job, judgment.verdict)
  }
}

fn Dispatcher.decide_known(edit self, job: Job, verdict: Decision) {
  proved require @awaits(job) and @is_known(job.index, verdict)
  claim @keeps_decisions_of(old self)
  claim every other: Job {
    @awaits(other) == ((old self).awaits(other) and other != job)
  }

  claim @rulings.has(job.index) or @has_only_reused(old self)

  // Reusing one denial doesn't spoil the others in its round.
  claim @rulings.has(job.index) or every index: Size {
    every denial: Decision {
      if (old self).may_reuse(index, denial) { @may_reuse(index, denial) }
    }
  }

  claim before Registry.decide(registry, index, used) {
    index == job.index and used == verdict and (old self).is_ruled_or_reused(registry, index, used)
  }

  @decide(job, verdict, is_reused: proof_only(not @rulings.has(job.index)))
}

// The verdict is the request's ruling or, if it has none, a denial that it may reuse.
spec fn Dispatcher.is_known(self, index: Size, verdict: Decision) -> Bool {
  if @rulings.get(index) is some(ruling) { verdict == ruling } else { @may_reuse(index, verdict) }
}

// Each judgment has its request's known verdict. They're all rulings, or all reused denials.
spec fn Dispatcher.are_known(self, judgments: [Judgment], is_ruled: Bool) -> Bool {
  every judgment in judgments {
    @is_known(judgment.job.index, judgment.verdict) and @rulings.has(judgment.job.index) == is_ruled
  }
}

// The verdict is a checker's denial of the request that this one repeats, and that request would
// still get the question that it was denied on.
spec fn Dispatcher.may_reuse(self, index: Size, verdict: Decision) -> Bool {
  @repeats.get(index) is some(earlier)
    and @verdicts.get(earlier) == verdict
    and @registry.schedule.requests.get(earlier) is some(request)
    and protocol.question(request, @catalog, @registry.enrollment) returns _
    and @denials.get(earlier)
      == saves.fingerprint(protocol.question(request, @catalog, @registry.enrollment))
}

// The verdict is the request's ruling or, if it has none, the denial of the one that it repeats.
spec fn Dispatcher.is_ruled_or_reused(
  self,
  registry: Registry,
  index: Size,
  verdict: Decision,
) -> Bool {
  if @rulings.get(index) is some(ruling) {
    verdict == ruling
  } else {
    @repeats_denial(registry, index, verdict)
  }
}

// The verdict is a denial, and it's how the request that this one repeats was decided, with no
// ruling.
spec fn Dispatcher.repeats_denial(
  self,
  registry: Registry,
  index: Size,
  verdict: Decision,
) -> Bool {
  @repeats.get(index) is some(earlier)
    and not verdict.is_approved
    and not @rulings.has(earlier)
    and registry.decisions.get(earlier) == some(some(verdict))
}

// No roster has changed since `earlier`, and each request that has been decided since is marked as
// a reused denial, so that its verdict can't pass for a checker's answer.
spec fn Dispatcher.has_only_reused(self, earlier: Dispatcher) -> Bool {
  identical(@registry.enrollment, earlier.registry.enrollment) and every index: Size {
    (if @verdicts.has(index) { earlier.verdicts.has(index) or @reused.has(index) })
      and (if earlier.reused.has(index) { @reused.has(index) })
  }
}

// It awaits the jobs that `earlier` did, apart from those of these judgments.
spec fn Dispatcher.has_decided(self, judgments: [Judgment], earlier: Dispatcher) -> Bool {
  every job: Job {
    Int(@awaits(job)) == Int(earlier.awaits(job)) - judgments_on(job, judgments)
  }
}

// How many of the round's verdicts are on this job.
spec fn Round.count(self, job: Job) -> Int {
  judgments_on(job, @denials) + judgments_on(job, @rulings)
}
