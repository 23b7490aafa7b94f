// The state of a run, and the two steps that each request takes: it's started, and then decided.
// The parts choose when to take those steps, and where each verdict comes from.
part dispatcher/restoring, dispatcher/event_loop, dispatcher/checks, dispatcher/known_verdicts

import json
import system
import tasks
import ./checkers { Checkers, Reply, replies_to }
import ./enrollment { is_possible }
import ./input { Catalog, University }
import ./jobs { Job, Judgment, judgments_on }
import ./journal { Journal }
import ./protocol
import ./registry { Decision, Registry, results_from }
import ./repeats { find_repeats, is_repeat }
import ./requests { Request, positions_by_id }
import ./saves { Entry }
import ./timing { CheckTimes }
import ./turns { SerialRun, agrees, ignores_id, is_serial, same_rosters }

pub type Dispatcher {
  pub readonly catalog: Catalog,
  pub readonly registry: Registry,
  // The registrar's verdicts, which take the place of a checker's. They include the saved ones.
  pub readonly rulings: Map<Size, Decision>,
  // The request that each repeat repeats. It's empty unless denials are reused.
  repeats: Map<Size, Size>,
  // The requests that a checker denied, each with its question's fingerprint. Reused and restored
  // denials count too. It's only kept if there are `repeats`.
  denials: Map<Size, Text> = Map(),
  // The repeats and the requests with rulings whose turns may have come. They may need no checker.
  maybe_known: List<Size>,
  // The requests that were given up on, each with its last failure. They stay in their lanes.
  pub readonly abandoned: Map<Size, Text> = Map(),
  pub readonly check_times: CheckTimes = CheckTimes.new(),
  failure_counts: Map<Size, Int> = Map(),
  // The question of each request that has been started. Every try uses the same one.
  questions: ProofOnly<SpecMap<Size, Text>> = proof_only(SpecMap<Size, Text>()),
  // What the checker or the registrar said, for each request that has been decided.
  verdicts: ProofOnly<SpecMap<Size, Decision>> = proof_only(SpecMap<Size, Decision>()),
  // The repeats that this run denied without a checker, each with the request that it repeats.
  reused: ProofOnly<SpecMap<Size, Size>> = proof_only(SpecMap<Size, Size>()),
}
  claim every index, stage in @registry.schedule.stages {
    @questions.has(index) == (stage is :started | :finished)
      and @verdicts.has(index) == (stage is :finished)
  }

  claim every index, _ in @abandoned {
    @registry.schedule.stages.get(index) == :started and not @rulings.has(index)
  }

  // A ruling isn't overlooked when its turn comes, and no other verdict decides its request.
  claim every index, ruling in @rulings {
    (if @registry.schedule.stages.get(index) == :ready { @maybe_known.has(index) })
      and (if @verdicts.has(index) { @verdicts.get(index) == ruling })
  }

  claim every later, earlier in @repeats { is_repeat(@registry.schedule.requests, later, earlier) }
  claim every index: Size {
    if @reused.get(index) is some(earlier) {
      @verdicts.has(index) and @repeats.get(index) == earlier and @denials.has(earlier)
    }
  }

  // What's kept for reuse is never an approval, even of the impossible, and never a ruling.
  claim every index, fingerprint in @denials {
    @verdicts.get(index) is some(verdict)
      and not verdict.is_approved
      and not @rulings.has(index)
      and @registry.decisions.get(index) == some(some(verdict))
      and @questions.get(index) is some(question)
      and saves.fingerprint(question) == fingerprint
  }

  // Given a repeatable checker, the questions and decisions so far are those of one at a time.
  claim every run: SerialRun {
    if @has_same_checker(run) { @follows(run) }
  }

pub fn Dispatcher.new(
  take university: University,
  take requests: List<Request>,
  take rulings: Map<Size, Decision>,
  reuses_denials: Bool = false,
) -> Dispatcher {
  claim result.registry.schedule.requests == old requests
    and identical(result.registry.start, old university.enrollment)
    and identical(result.catalog, old university.catalog)
    and identical(result.rulings, old rulings)
  claim every stage in result.registry.schedule.stages { stage is :held | :ready }
  claim reuses_denials or result.repeats.is_empty()

  University { catalog, enrollment } = take university
  maybe_known = rulings.keys()
  repeats = if reuses_denials { find_repeats(requests) } else { Map<Size, Size>() }
  Dispatcher {
    catalog,
    registry: Registry.new(enrollment, requests),
    rulings,
    maybe_known,
    repeats,
  }
}

// Starts the next request that's free to go, if there is one.
fn Dispatcher.next_job(edit self) -> Job? {
  proved require @maybe_known.is_empty()
  claim @maybe_known.is_empty()
  claim @keeps_decisions_of(old self) and @registry.decisions == old @registry.decisions
  claim if result is none { not @registry.schedule.stages.has(:ready) }
  claim if result is some(job) { not (old self).awaits(job) and not @rulings.has(job.index) }
  claim every job: Job { @awaits(job) == ((old self).awaits(job) or result == job) }

  index = try @registry.start_next()
  make_job(@registry, @catalog, index, edit @questions)
}

// Starts a request that's free to go and needs no checker.
fn Dispatcher.start_one(edit self, index: Size) -> Job {
  claim @keeps_decisions_of(old self) and @maybe_known == old @maybe_known and result.index == index
  claim @registry.schedule.stages == (old @registry.schedule.stages).with_item_at(index, :started)
  claim @questions == (old @questions).with_entry(index, result.question)

  @registry.start_one(index)
  make_job(@registry, @catalog, index, edit @questions)
}

// Makes the job of a request that has just been started, and adds its question to `questions`. This
// can't be a method, since Dispatcher's claims don't hold until it's done.
fn make_job(
  registry: Registry,
  catalog: Catalog,
  index: Size,
  edit questions: ProofOnly<SpecMap<Size, Text>>,
) -> Job {
  require index < registry.schedule.stages.size and registry.schedule.stages[index] == :started
  claim result.index == index and result.id == registry.schedule.requests[index].id
  claim questions == (old questions).with_entry(index, result.question)

  // The question is the one that the request would get in its turn.
  claim every run: SerialRun {
    if is_serial(run, catalog, registry.start, registry.schedule.requests)
        and agrees(registry, run) {
      run.questions.get(index) == result.question
    }
  } by {
    turns.asks_in_turn(registry, catalog, run, index)
  }

  request = registry.schedule.requests[index]
  question = protocol.question(request, catalog, registry.enrollment)
  questions = proof_only(questions.with_entry(index, question))
  Job { index, id: request.id, question }
}

fn Dispatcher.decide(edit self, job: Job, verdict: Decision, is_reused: ProofOnly<Bool>) {
  spec own = job.index

  proved require @questions.get(own) == job.question
  proved require if is_reused { @may_reuse(own, verdict) }
  proved require not @abandoned.has(own) and (@rulings.get(own) else verdict) == verdict
  claim @keeps_decisions_of(old self)
  claim if not verdict.is_approved { identical(@registry.enrollment, old @registry.enrollment) }
  claim every index: Size {
    @verdicts.has(index) == ((old @verdicts).has(index) or index == own)
      and @reused.has(index) == ((old @reused).has(index) or (is_reused and index == own))
  }

  claim every index, fingerprint in old @denials { @denials.get(index) == fingerprint }
  claim @registry.schedule.stages[own] == :finished
    and every other, before in old @registry.schedule.stages {
      other == own or (@registry.schedule.stages[other] == :started) == (before == :started)
    }

  index = job.index
  @registry.decide(index, verdict)
  @verdicts = proof_only(@verdicts.with_entry(index, verdict))
  @reused = proof_only(if is_reused { @reused.with_entry(index, @repeats[index]) } else { @reused })
  if not @repeats.is_empty() and not verdict.is_approved and not @rulings.has(index) {
    @denials[index] = saves.fingerprint(job.question)
  }

  for at, follower in @registry.schedule.followers[index] {
    invariant every other, _ in @rulings {
      if (old @maybe_known).has(other) or @registry.schedule.followers[index][..at].has(other) {
        @maybe_known.has(other)
      }
    }

    if @rulings.has(follower) or @repeats.has(follower) { @maybe_known.push(follower) }
  }

  prove every run: SerialRun {
    if @has_same_checker(run) { @follows(run) }
  } by {
    prove (old self).has_same_checker(run)
    turns.sees_serial_facts(old @registry, @catalog, run, index)
    if is_reused {
      spec request = @registry.schedule.requests[@repeats[index]]
      protocol.uses_only_own_lanes(
        request,
        @catalog,
        old @registry.enrollment,
        run.enrollments[index],
      )
    }
  }
}

// Both began with the same university and requests, and look for the same repeats.
pub spec fn Dispatcher.has_same_input(self, other: Dispatcher) -> Bool {
  identical(@catalog, other.catalog)
    and identical(@repeats, other.repeats)
    and identical(@registry.start, other.registry.start)
    and @registry.schedule.requests == other.registry.schedule.requests
}

// It has the same input, and no ruling has been dropped or changed. Restoring may have added some.
spec fn Dispatcher.keeps_rulings_of(self, earlier: Dispatcher) -> Bool {
  @has_same_input(earlier)
    and every index, ruling in earlier.rulings { @rulings.get(index) == ruling }
}

// The job has been started, and has been neither decided nor given up on. Its verdict may be owed
// by a checker, or be known and waiting to be saved.
spec fn Dispatcher.awaits(self, job: Job) -> Bool {
  @registry.schedule.stages.get(job.index) == :started
    and not @abandoned.has(job.index)
    and job.id == @registry.schedule.requests[job.index].id
    and @questions.get(job.index) == job.question
}

// It has the same input and just the same rulings, and no decision has been dropped or changed.
pub spec fn Dispatcher.keeps_decisions_of(self, earlier: Dispatcher) -> Bool {
  @has_same_input(earlier)
    and identical(@rulings, earlier.rulings)
    and every index, decision in earlier.registry.decisions {
      decision is none or @registry.decisions.get(index) == some(decision)
    }
}

// The run handles the same input one request at a time, and wherever the two asked the same
// question they got the same verdict. That's all that a repeatable checker has to do. A reused
// denial isn't taken for its answer. There it only has to pay no heed to ids.
pub spec fn Dispatcher.has_same_checker(self, run: SerialRun) -> Bool {
  is_serial(run, @catalog, @registry.start, @registry.schedule.requests)
    and every index in 0..@registry.schedule.requests.size {
      if @reused.get(index) is some(earlier) {
        ignores_id(run, @catalog, @registry.schedule.requests, earlier, index)
      } else if @verdicts.has(index) and @questions.get(index) == run.questions.get(index) {
        @verdicts.get(index) == run.verdicts.get(index)
      }
    }
}

spec fn Dispatcher.follows(self, run: SerialRun) -> Bool {
  agrees(@registry, run) and every index in 0..@registry.schedule.requests.size {
    (if @questions.has(index) { @questions.get(index) == run.questions.get(index) })
      and (if @verdicts.has(index) { @verdicts.get(index) == run.verdicts.get(index) })
  }
}

// The spec's main rule. It holds however the replies were ordered, and whichever checkers failed.
pub proof fn matches_one_at_a_time(state: Dispatcher, run: SerialRun) {
  require state.has_same_checker(run)
  claim agrees(state.registry, run)
  claim if not state.registry.decisions.has(none) {
    run.enrollments.last() is some(final) and same_rosters(state.registry.enrollment, final)
  }

  if not state.registry.decisions.has(none) { turns.ends_alike(state.registry, state.catalog, run) }
}
