// The event loop, which gives requests to checkers and records what they decide.
import json
import system
import tasks
import ./checkers { Checkers, Job, Reply, replies_to }
import ./enrollment { is_possible }
import ./input { Catalog, University }
import ./journal { Journal }
import ./protocol
import ./registry { Decision, Registry, results_from }
import ./repeats { find_repeats, is_repeat }
import ./requests { Request, positions_by_id }
import ./saves { Entry }
import ./timing { CheckTimes }
import ./turns { SerialRun, agrees, ignores_id, is_serial, same_rosters }

// How long a chain that needs no checker goes on before the checkers are served alongside it. Most
// have ended by then, so the request behind one doesn't lose a free checker to a shorter chain.
const head_start = 10ms

pub type Dispatcher {
  pub readonly catalog: Catalog,
  pub readonly registry: Registry,
  // The registrar's verdicts, which take the place of a checker's. They include the saved ones.
  pub readonly rulings: Map<Size, Decision>,
  // The requests with rulings whose turns may have come.
  to_rule: List<Size>,
  // The request that each repeat repeats. It's empty unless denials are reused.
  repeats: Map<Size, Size>,
  // The requests that a checker denied, each with its question's fingerprint. Reused and restored
  // denials count too. It's only kept if there are `repeats`.
  denials: Map<Size, Text> = Map(),
  // The repeats whose turns may have come.
  to_reuse: List<Size> = [],
  // The requests that were given up on, each with its last failure. They stay in their lanes.
  pub readonly abandoned: Map<Size, Text> = Map(),
  pub readonly check_times: CheckTimes = CheckTimes.new(),
  failure_counts: Map<Size, Int> = Map(),
  // The question of each request that has been handed out. Every try uses the same one.
  questions: ProofOnly<SpecMap<Size, Text>> = proof_only(SpecMap<Size, Text>()),
  // What the checker or the registrar said, for each request that has been decided.
  verdicts: ProofOnly<SpecMap<Size, Decision>> = proof_only(SpecMap<Size, Decision>()),
  // The repeats that this run denied without a checker, each with the request that it repeats.
  reused: ProofOnly<SpecMap<Size, Size>> = proof_only(SpecMap<Size, Size>()),
}
  claim every index, stage in @registry.schedule.stages {
    @questions.has(index) == (stage is :started | :finished)
      and @verdicts.has(index) == (stage is :finished)
  }

  claim every index, _ in @abandoned {
    @registry.schedule.stages.get(index) == :started and not @rulings.has(index)
  }

  // A ruling isn't overlooked when its turn comes, and no other verdict decides its request.
  claim every index, ruling in @rulings {
    (if @registry.schedule.stages.get(index) == :ready { @to_rule.has(index) })
      and (if @verdicts.has(index) { @verdicts.get(index) == ruling })
  }

  claim every later, earlier in @repeats { is_repeat(@registry.schedule.requests, later, earlier) }
  claim every index: Size {
    if @reused.get(index) is some(earlier) {
      @verdicts.has(index) and @repeats.get(index) == earlier and @denials.has(earlier)
    }
  }

  // What's kept for reuse is never an approval, even of the impossible, and never a ruling.
  claim every index, fingerprint in @denials {
    @verdicts.get(index) is some(verdict)
      and not verdict.is_approved
      and not @rulings.has(index)
      and @registry.decisions.get(index) == some(some(verdict))
      and @questions.get(index) is some(question)
      and saves.fingerprint(question) == fingerprint
  }

  // Given a repeatable checker, the questions and decisions so far are those of one at a time.
  claim every run: SerialRun {
    if @has_same_checker(run) { @follows(run) }
  }

pub fn Dispatcher.new(
  take university: University,
  take requests: List<Request>,
  take rulings: Map<Size, Decision>,
  reuses_denials: Bool = false,
) -> Dispatcher {
  claim result.registry.schedule.requests == old requests
    and identical(result.registry.start, old university.enrollment)
    and identical(result.catalog, old university.catalog)
    and identical(result.rulings, old rulings)
  claim every stage in result.registry.schedule.stages { stage is :held | :ready }
  claim reuses_denials or result.repeats.is_empty()

  University { catalog, enrollment } = take university
  to_rule = rulings.keys()
  repeats = if reuses_denials { find_repeats(requests) } else { Map<Size, Size>() }
  Dispatcher { catalog, registry: Registry.new(enrollment, requests), rulings, to_rule, repeats }
}

// A saved decision that the inputs no longer allow.
pub data Clash { message: Text }

// Makes the decisions of earlier runs again, each in its turn.
pub fn Dispatcher.restore(edit self, saved: [Entry]) {
  proved require not @registry.schedule.stages.has(:started)
  claim if succeeds {
    not @registry.schedule.stages.has(:started) and @builds_on(old self)
  }

  // No saved decision is lost or changed.
  claim if succeeds {
    every entry in saved {
      any index in 0..@registry.decisions.size { @has_restored(index, entry) }
    }
  }

  // Nothing else is decided.
  claim if succeeds {
    every index, decision in @registry.decisions {
      decision == (old @registry.decisions)[index]
        or any entry in saved { @has_restored(index, entry) }
    }
  }

  positions = positions_by_id(@registry.schedule.requests)
  var by_index = Map<Size, Entry>()
  for at, entry in saved {
    invariant every done in saved[..at] {
      positions.get(done.id) is some(index) and by_index.get(index) == done
    }

    invariant every index, found in by_index {
      saved.has(found) and positions.get(found.id) == index
    }

    index = positions.get(entry.id) else fail clash(entry, "its request is missing")
    if by_index.has(index) { fail clash(entry, "it was saved twice") }
    by_index[index] = entry
  }

  for index in 0..@registry.schedule.requests.size {
    invariant not @registry.schedule.stages.has(:started) and @builds_on(old self)
    invariant every other in 0..@registry.decisions.size {
      if other < index and by_index.get(other) is some(entry) {
        @has_restored(other, entry)
      } else {
        @registry.decisions[other] == (old @registry.decisions)[other]
      }
    }

    if by_index.get(index) is some(entry) { @restore_one(index, entry) }
  }
}

fn Dispatcher.restore_one(edit self, index: Size, entry: Entry) {
  proved require not @registry.schedule.stages.has(:started)
  proved require @registry.schedule.requests.get(index)?.id == entry.id
  claim if succeeds {
    not @registry.schedule.stages.has(:started) and @builds_on(old self)
  }

  claim if succeeds {
    @has_restored(index, entry) and every other: Size {
      other == index
        or (@registry.decisions.get(other) == (old @registry.decisions).get(other)
          and @questions.get(other) == (old @questions).get(other)
          and @verdicts.get(other) == (old @verdicts).get(other)
          and @rulings.get(other) == (old @rulings).get(other))
    }
  }

  claim before Registry.decide(_, decided, verdict) {
    decided == index and verdict == entry.verdict
  }

  if @registry.held_behind(index) is some(id) {
    fail clash(entry, "it's now behind {json.quote(id)}, which isn't saved")
  }

  job = @start_one(index)
  if saves.fingerprint(job.question) != entry.fingerprint {
    fail clash(entry, "its question has changed")
  }

  if @rulings.get(index) is some(ruling) and not (entry.is_ruled and ruling == entry.verdict) {
    fail clash(entry, "a new ruling would replace it")
  }

  if entry.is_ruled { @rulings[index] = entry.verdict }
  @decide(job, entry.verdict, is_reused: proof_only(false))
}

fn clash(entry: Entry, problem: Str) -> Clash {
  Clash { message: "the decision on {json.quote(entry.id)} has to stand, but {problem}" }
}

// Works until nothing more can be decided. If it fails, the decisions so far still stand.
pub fn Dispatcher.run(edit self, edit journal: Journal, options: checkers.Options, retries: Int) {
  proved require not @registry.schedule.stages.has(:started)
  claim @continues(old self)

  // A request is only decided by its ruling, or else by a checker's verdict on that request or a
  // denial of the one that it repeats, and never by a failure.
  claim before Registry.decide(registry, index, verdict) {
    if (old @rulings).get(index) is some(ruling) {
      verdict == ruling
    } else {
      (last Checkers.wait returned replies and any reply in replies {
        reply.job.index == index and reply.outcome == :answered(verdict)
      }) or (old self).repeats_denial(registry, index, verdict)
    }
  }

  // A verdict is saved before it decides anything. So it's safe before anything behind it is
  // checked, and a run whose save fails has decided nothing that isn't saved.
  claim before Registry.decide(_, index, verdict) {
    was_saved(index, verdict, (old @rulings).has(index))
  }

  // No checker is asked about a request that's saved or has a ruling.
  claim before Checkers.ask(_, job) { (old self).needs_checker(job.index) }
  claim before Checkers.ask_again(_, job) { (old self).needs_checker(job.index) }

  journal.prepare()
  var pool = Checkers.new(options)
  @dispatch(edit pool, edit journal, retries) catch e {
    @wind_up(edit pool)
    fail e
  }

  @wind_up(edit pool)
}

// The checks that are cut short have held up their classes until now.
fn Dispatcher.wind_up(edit self, edit pool: Checkers) {
  @check_times.stop_all()
  pool.shut_down()
}

fn Dispatcher.dispatch(edit self, edit pool: Checkers, edit journal: Journal, retries: Int) {
  proved require @is_in_step(pool) and not @is_ruling()
  claim @continues(old self)

  // No request is lost. Unless the run is cut short, each is decided, given up on or held back.
  claim if succeeds and not is_interrupted returned true {
    every index, stage in @registry.schedule.stages {
      stage is :finished | :held or @abandoned.has(index)
    }
  }

  var last_wait = Clock.monotonic()
  while not is_interrupted() {
    invariant @is_in_step(pool) and @continues(old self) and not @is_ruling()

    if not @to_rule.is_empty() or not @to_reuse.is_empty() {
      is_long = Clock.monotonic() - last_wait >= head_start
      @decide_unasked(edit pool, edit journal, hands_out: is_long)
      if is_long {
        @take_replies(edit pool, edit journal, retries, may_block: false)
      }

      continue
    }

    @hand_out(edit pool)
    if pool.are_idle() {
      prove every index, stage in @registry.schedule.stages {
        if stage == :started { @abandoned.has(index) }
      } by {
        // Otherwise this job would be awaited, and the pool owes nothing.
        spec id = @registry.schedule.requests[index].id
        prove not @awaits(Job { index, id, question: @questions.get(index) else "" })
      }

      return
    }

    @take_replies(edit pool, edit journal, retries, may_block: true)
    last_wait = Clock.monotonic()
  }
}

// A claim can name this, and can't name the calls of `tasks`.
fn is_interrupted() -> Bool { tasks.is_canceled() }

// Gives requests to checkers until none is free to go, or there's no room.
fn Dispatcher.hand_out(edit self, edit pool: Checkers) {
  proved require @to_rule.is_empty()
  claim @continues(old self) and @rules_on_same(old self)
  claim identical(@registry.enrollment, old @registry.enrollment)
  claim if succeeds { @has_handed_out(pool, old self, old pool) }
  claim if succeeds {
    not (pool.has_room() and @registry.schedule.stages.has(:ready))
  }

  while pool.has_room() and @next_job() is some(job) {
    invariant @has_handed_out(pool, old self, old pool)

    index = job.index
    pool.ask(job)
    @check_times.start(index)
  }
}

// Takes one step along every chain of rulings or reused denials.
fn Dispatcher.decide_unasked(
  edit self,
  edit pool: Checkers,
  edit journal: Journal,
  hands_out: Bool,
) {
  proved require @is_in_step(pool) and not @is_ruling()
  claim if succeeds { @is_in_step(pool) and not @is_ruling() }
  claim @continues(old self)

  claim before Registry.decide(registry, index, verdict) {
    if (old @rulings).get(index) is some(ruling) {
      verdict == ruling and was_saved(index, verdict, true)
    } else {
      (old self).repeats_denial(registry, index, verdict) and was_saved(index, verdict, false)
    }
  }

  // Once these are started, whatever is still free to go needs a checker.
  ruled = @start_ruled()
  spared = @start_spared()
  if hands_out { @hand_out(edit pool) }
  @reuse_denials(edit journal, spared)
  @apply_rulings(edit journal, ruled)
}

// Starts the requests with rulings that are free to go, and returns those rulings.
fn Dispatcher.start_ruled(edit self) -> List<Reply> {
  proved require not @is_ruling()
  claim @continues(old self) and @to_rule.is_empty() and @is_ruling_on(result)
  claim every job: Job { @awaits(job) == (old self).awaits(job) }

  var replies = List<Reply>()
  due = copy @to_rule
  for at, index in due {
    invariant @continues(old self) and @to_rule == due
    invariant every job: Job { @awaits(job) == (old self).awaits(job) }
    invariant every done in due[..at] { @registry.schedule.stages.get(done) != :ready }
    invariant @is_ruling_on(replies)

    if @registry.schedule.stages[index] == :ready {
      replies.push(Reply { job: @start_one(index), outcome: :answered(@rulings[index]) })
    }
  }

  @to_rule.clear()
  replies
}

fn Dispatcher.apply_rulings(edit self, edit journal: Journal, replies: [Reply]) {
  proved require @is_ruling_on(replies)
  claim @continues(old self)
  claim if succeeds {
    not @is_ruling() and every job: Job { @awaits(job) == (old self).awaits(job) }
  }

  journal.save(replies, is_ruled: true)
  for at, reply in replies {
    invariant @continues(old self) and @is_ruling_on(replies[at..])
    invariant every job: Job { @awaits(job) == (old self).awaits(job) }

    @decide(reply.job, @rulings[reply.job.index], is_reused: proof_only(false))
  }
}

// Starts the repeats that are free to go and need no checker, and returns their denials.
fn Dispatcher.start_spared(edit self) -> List<Reply> {
  proved require @to_rule.is_empty()
  claim @continues(old self) and @to_rule.is_empty() and @rules_on_same(old self)
  claim @is_reusing(result) and @awaits_besides(result, old self)

  var replies = List<Reply>()
  for index in replace(edit @to_reuse, []) {
    invariant @continues(old self) and @to_rule.is_empty() and @rules_on_same(old self)
    invariant @is_reusing(replies) and @awaits_besides(replies, old self)

    if @registry.schedule.stages[index] == :ready and @denial_for(index) is some(denial) {
      replies.push(Reply { job: @start_one(index), outcome: :answered(denial) })
    }
  }

  replies
}

fn Dispatcher.reuse_denials(edit self, edit journal: Journal, replies: [Reply]) {
  proved require @is_reusing(replies)
  claim @continues(old self) and @rules_on_same(old self)
  claim if succeeds { (old self).awaits_besides(replies, self) }

  // It changes no roster, and nothing that it decides passes for a checker's answer.
  claim identical(@registry.enrollment, old @registry.enrollment)
  claim every index: Size {
    if @verdicts.has(index) { (old @verdicts).has(index) or @reused.has(index) }
  }

  claim before Registry.decide(registry, index, verdict) {
    not (old @rulings).has(index)
      and (old self).repeats_denial(registry, index, verdict)
      and was_saved(index, verdict, false)
  }

  journal.save(replies, is_ruled: false)
  for at, reply in replies {
    invariant @continues(old self) and @rules_on_same(old self)
    invariant @is_reusing(replies[at..]) and (old self).awaits_besides(replies[..at], self)
    invariant identical(@registry.enrollment, old @registry.enrollment)
    invariant every index: Size {
      if @verdicts.has(index) { (old @verdicts).has(index) or @reused.has(index) }
    }

    :answered(denial) = reply.outcome else panic("each of these replies is a denial")
    prove @may_reuse(reply.job.index, denial) and @awaits(reply.job)
    @reuse(reply.job, denial)
  }
}

fn Dispatcher.reuse(edit self, job: Job, denial: Decision) {
  proved require @awaits(job) and @may_reuse(job.index, denial)
  claim @continues(old self) and @rules_on_same(old self)
  claim identical(@registry.enrollment, old @registry.enrollment)
  claim every other: Job {
    @awaits(other) == ((old self).awaits(other) and other != job)
  }

  claim every index: Size {
    (if @verdicts.has(index) { (old @verdicts).has(index) or @reused.has(index) })
      and (if (old @reused).has(index) { @reused.has(index) })
  }

  claim every index: Size {
    every verdict: Decision {
      if (old self).may_reuse(index, verdict) { @may_reuse(index, verdict) }
    }
  }

  claim before Registry.decide(registry, index, verdict) {
    index == job.index and verdict == denial and (old self).repeats_denial(registry, index, verdict)
  }

  @decide(job, denial, is_reused: proof_only(true))
}

// Returns the denial to reuse for a repeat whose turn has come, if there is one. A denial only
// holds for the facts that it was given on. Once they change, as when a seat opens, one at a time
// might approve the repeat.
fn Dispatcher.denial_for(self, index: Size) -> Decision? {
  claim if result is some(denial) { @may_reuse(index, denial) }

  earlier = try @repeats.get(index)
  asked_then = try @denials.get(earlier)

  // The two requests differ only in their ids, so this is the repeat's question with the earlier
  // id.
  request = @registry.schedule.requests[earlier]
  asked_now = saves.fingerprint(protocol.question(request, @catalog, @registry.enrollment))
  if asked_now == asked_then { @registry.decisions[earlier] } else { none }
}

fn Dispatcher.take_replies(
  edit self,
  edit pool: Checkers,
  edit journal: Journal,
  retries: Int,
  may_block: Bool,
) {
  // Nothing that's free to go is left waiting while there's room for it.
  proved require if may_block {
    @to_rule.is_empty()
      and @to_reuse.is_empty()
      and not (pool.has_room() and @registry.schedule.stages.has(:ready))
  }

  proved require @is_in_step(pool) and not @is_ruling()
  claim if succeeds { @is_in_step(pool) and not @is_ruling() }
  claim @continues(old self)

  // A verdict is saved before it decides anything, so a save that fails leaves nothing to undo.
  replies = pool.wait(may_block)
  journal.save(replies, is_ruled: false)

  // Every reply is recorded before any checker is started, since a start can fail.
  var to_retry = List<Job>()
  for at, reply in replies {
    invariant every job: Job {
      pool.owes(job) + replies_to(job, replies[at..]) + to_retry.count_of(job) == Int(@awaits(job))
    }

    if @record(reply, retries) { to_retry.push(reply.job) }
  }

  for at, job in to_retry {
    invariant every other: Job {
      pool.owes(other) + to_retry[at..].count_of(other) == Int(@awaits(other))
    }

    prove @awaits(job) and @continues(old self) and @registry.decisions[job.index] is none
    prove (old self).needs_checker(job.index)
    pool.ask_again(job)
  }
}

// Starts the next request that's free to go, if there is one.
fn Dispatcher.next_job(edit self) -> Job? {
  proved require @to_rule.is_empty()
  claim @to_rule.is_empty() and @rules_on_same(old self)
  claim @continues(old self) and @registry.decisions == old @registry.decisions
  claim if result is none { not @registry.schedule.stages.has(:ready) }
  claim if result is some(job) { not (old self).awaits(job) }
  claim every job: Job { @awaits(job) == ((old self).awaits(job) or result == job) }

  index = try @registry.start_next()
  job = job_for(@registry, @catalog, index)
  @questions = proof_only(@questions.with_entry(index, job.question))
  job
}

// Starts a request that's free to go and needs no checker.
fn Dispatcher.start_one(edit self, index: Size) -> Job {
  claim @continues(old self) and @to_rule == old @to_rule and result.index == index
  claim @registry.schedule.stages == (old @registry.schedule.stages).with_item_at(index, :started)
  claim @questions == (old @questions).with_entry(index, result.question)

  @registry.start_one(index)
  job = job_for(@registry, @catalog, index)
  @questions = proof_only(@questions.with_entry(index, job.question))
  job
}

// Returns true if the job failed and should be tried again.
fn Dispatcher.record(edit self, reply: Reply, retries: Int) -> Bool {
  spec own = reply.job.index

  proved require @awaits(reply.job)
  claim @continues(old self) and @is_ruling() == (old self).is_ruling()
  claim every job: Job {
    @awaits(job) == ((old self).awaits(job) and (result or job != reply.job))
  }

  // A failure decides nothing, changes no roster and lets no other request go.
  claim if reply.outcome is :failed(_) { identical(@registry, old @registry) }
  claim if reply.outcome is :failed(_) {
    result == (((old @failure_counts).get(own) else 0) < retries)
  }

  // A verdict decides the request that it's for, and no other.
  claim if reply.outcome is :answered(verdict) {
    request = @registry.schedule.requests[own]
    @registry.decisions[own] is some(decision)
      and results_from(decision, verdict, is_possible(old @registry.enrollment, request))
      and @registry.decisions == (old @registry.decisions).with_item_at(own, decision)
      and @verdicts.get(own) == verdict
  }

  index = reply.job.index
  match reply.outcome {
    :answered(verdict) => {
      @check_times.stop(index)
      @decide(reply.job, verdict, is_reused: proof_only(false))
      false
    }
    :failed(problem) => @count_failure(reply.job, problem, retries)
  }
}

fn Dispatcher.decide(edit self, job: Job, verdict: Decision, is_reused: ProofOnly<Bool>) {
  spec own = job.index

  proved require @questions.get(own) == job.question
  proved require if is_reused { @may_reuse(own, verdict) }
  proved require not @abandoned.has(own) and (@rulings.get(own) else verdict) == verdict
  claim @continues(old self)
  claim if not verdict.is_approved { identical(@registry.enrollment, old @registry.enrollment) }
  claim every index: Size {
    @verdicts.has(index) == ((old @verdicts).has(index) or index == own)
      and @reused.has(index) == ((old @reused).has(index) or (is_reused and index == own))
  }

  claim every index, fingerprint in old @denials { @denials.get(index) == fingerprint }
  claim @registry.schedule.stages[own] == :finished
    and every other, before in old @registry.schedule.stages {
      other == own or (@registry.schedule.stages[other] == :started) == (before == :started)
    }

  index = job.index
  @registry.decide(index, verdict)
  @verdicts = proof_only(@verdicts.with_entry(index, verdict))
  @reused = proof_only(if is_reused { @reused.with_entry(index, @repeats[index]) } else { @reused })
  if not @repeats.is_empty() and not verdict.is_approved and not @rulings.has(index) {
    @denials[index] = saves.fingerprint(job.question)
  }

  for at, follower in @registry.schedule.followers[index] {
    invariant every other, _ in @rulings {
      if (old @to_rule).has(other) or @registry.schedule.followers[index][..at].has(other) {
        @to_rule.has(other)
      }
    }

    if @rulings.has(follower) {
      @to_rule.push(follower)
    } else if @repeats.has(follower) {
      @to_reuse.push(follower)
    }
  }

  prove every run: SerialRun {
    if @has_same_checker(run) { @follows(run) }
  } by {
    prove (old self).has_same_checker(run)
    turns.sees_serial_facts(old @registry, @catalog, run, index)
    if is_reused {
      spec request = @registry.schedule.requests[@repeats[index]]
      protocol.uses_only_own_lanes(
        request,
        @catalog,
        old @registry.enrollment,
        run.enrollments[index],
      )
    }
  }
}

// Returns true if the request should be tried again. Either way, it keeps its place.
fn Dispatcher.count_failure(edit self, job: Job, problem: Str, retries: Int) -> Bool {
  proved require @awaits(job)

  @failure_counts.get_or_insert(job.index, 0) += 1
  should_retry = @failure_counts[job.index] <= retries
  if not should_retry {
    @check_times.stop(job.index)
    @abandoned[job.index] = problem
  }

  next_step: LogLine = if should_retry { "trying again" } else { "giving up" }
  Log.line("lanes: request {job.id}: {system.unquoted_line(problem)}; {next_step}")
  should_retry
}

fn job_for(registry: Registry, catalog: Catalog, index: Size) -> Job {
  require index < registry.schedule.stages.size and registry.schedule.stages[index] == :started
  claim result.index == index and result.id == registry.schedule.requests[index].id

  // The question is the one that the request would get in its turn.
  claim every run: SerialRun {
    if is_serial(run, catalog, registry.start, registry.schedule.requests)
        and agrees(registry, run) {
      run.questions.get(index) == result.question
    }
  } by {
    turns.asks_in_turn(registry, catalog, run, index)
  }

  request = registry.schedule.requests[index]
  Job { index, id: request.id, question: protocol.question(request, catalog, registry.enrollment) }
}

// The journal's latest save succeeded, and had this verdict on this request.
spec fn was_saved(index: Size, verdict: Decision, as_ruled: Bool) -> Bool {
  last Journal.save(_, replies, is_ruled) returned _
    and is_ruled == as_ruled
    and any reply in replies {
      reply.job.index == index and reply.outcome == :answered(verdict)
    }
}

// The entry's verdict has decided its request, which would still get the question that was saved.
spec fn Dispatcher.has_restored(self, index: Size, entry: Entry) -> Bool {
  @registry.schedule.requests.get(index)?.id == entry.id
    and @verdicts.get(index) == entry.verdict
    and @rulings.has(index) == entry.is_ruled
    and @questions.get(index) is some(question)
    and saves.fingerprint(question) == entry.fingerprint
}

// It has the same input, and no ruling has been dropped or changed.
spec fn Dispatcher.builds_on(self, earlier: Dispatcher) -> Bool {
  identical(@catalog, earlier.catalog)
    and identical(@repeats, earlier.repeats)
    and identical(@registry.start, earlier.registry.start)
    and @registry.schedule.requests == earlier.registry.schedule.requests
    and every index, ruling in earlier.rulings { @rulings.get(index) == ruling }
}

spec fn Dispatcher.needs_checker(self, index: Size) -> Bool {
  index < @registry.decisions.size
    and @registry.decisions[index] is none
    and not @rulings.has(index)
}

// Some request with a ruling has been started, and hasn't yet been decided.
spec fn Dispatcher.is_ruling(self) -> Bool {
  any index, _ in @rulings { @registry.schedule.stages.get(index) == :started }
}

// Those are the same requests as `earlier`'s, with the same questions.
spec fn Dispatcher.rules_on_same(self, earlier: Dispatcher) -> Bool {
  every index, _ in @rulings {
    (@registry.schedule.stages.get(index) == :started)
        == (earlier.registry.schedule.stages.get(index) == :started)
      and @questions.get(index) == earlier.questions.get(index)
  }
}

// The replies have the ruling of each such request, once.
spec fn Dispatcher.is_ruling_on(self, replies: [Reply]) -> Bool {
  (every reply in replies {
    @rulings.get(reply.job.index) is some(ruling)
      and reply.outcome == :answered(ruling)
      and @questions.get(reply.job.index) == reply.job.question
  })
    and every index, _ in @rulings {
      replies.count(reply => reply.job.index == index)
        == Int(@registry.schedule.stages.get(index) == :started)
    }
}

// The verdict is a denial, and it's how the request that this one repeats was decided, with no
// ruling.
spec fn Dispatcher.repeats_denial(
  self,
  registry: Registry,
  index: Size,
  verdict: Decision,
) -> Bool {
  @repeats.get(index) is some(earlier)
    and not verdict.is_approved
    and not @rulings.has(earlier)
    and registry.decisions.get(earlier) == some(some(verdict))
}

// The verdict is a checker's denial of the request that this one repeats, and that request would
// still get the question that it was denied on.
spec fn Dispatcher.may_reuse(self, index: Size, verdict: Decision) -> Bool {
  @repeats.get(index) is some(earlier)
    and @verdicts.get(earlier) == verdict
    and @registry.schedule.requests.get(earlier) is some(request)
    and protocol.question(request, @catalog, @registry.enrollment) returns _
    and @denials.get(earlier)
      == saves.fingerprint(protocol.question(request, @catalog, @registry.enrollment))
}

// Each reply has a denial that may be reused, for a different job that's awaited.
spec fn Dispatcher.is_reusing(self, replies: [Reply]) -> Bool {
  (every reply in replies {
    reply.outcome is :answered(denial) and @may_reuse(reply.job.index, denial)
  }) and every job: Job { replies_to(job, replies) <= Int(@awaits(job)) }
}

// It awaits the jobs of these replies, besides those that `other` awaits.
spec fn Dispatcher.awaits_besides(self, replies: [Reply], other: Dispatcher) -> Bool {
  every job: Job {
    Int(@awaits(job)) == Int(other.awaits(job)) + replies_to(job, replies)
  }
}

// It still awaits the jobs that it did, and the pool has been given each new one.
spec fn Dispatcher.has_handed_out(
  self,
  pool: Checkers,
  earlier: Dispatcher,
  earlier_pool: Checkers,
) -> Bool {
  every job: Job {
    (if earlier.awaits(job) { @awaits(job) })
      and pool.owes(job) - earlier_pool.owes(job) == Int(@awaits(job)) - Int(earlier.awaits(job))
  }
}

// The job has been handed to a checker, and its request has been neither decided nor given up on.
spec fn Dispatcher.awaits(self, job: Job) -> Bool {
  @registry.schedule.stages.get(job.index) == :started
    and not @abandoned.has(job.index)
    and not @rulings.has(job.index)
    and job.id == @registry.schedule.requests[job.index].id
    and @questions.get(job.index) == job.question
}

// The pool owes one reply for each job that's awaited, and no others.
spec fn Dispatcher.is_in_step(self, pool: Checkers) -> Bool {
  every job: Job { pool.owes(job) == Int(@awaits(job)) }
}

// It's the same run, and no decision has been changed.
pub spec fn Dispatcher.continues(self, earlier: Dispatcher) -> Bool {
  identical(@catalog, earlier.catalog)
    and identical(@rulings, earlier.rulings)
    and identical(@repeats, earlier.repeats)
    and identical(@registry.start, earlier.registry.start)
    and @registry.schedule.requests == earlier.registry.schedule.requests
    and every index, decision in earlier.registry.decisions {
      decision is none or @registry.decisions.get(index) == some(decision)
    }
}

// The run handles the same input one request at a time, and wherever the two asked the same
// question they got the same verdict. That's all that a repeatable checker has to do. A reused
// denial isn't taken for its answer. There it only has to pay no heed to ids.
pub spec fn Dispatcher.has_same_checker(self, run: SerialRun) -> Bool {
  is_serial(run, @catalog, @registry.start, @registry.schedule.requests)
    and every index in 0..@registry.schedule.requests.size {
      if @reused.get(index) is some(earlier) {
        ignores_id(run, @catalog, @registry.schedule.requests, earlier, index)
      } else if @verdicts.has(index) and @questions.get(index) == run.questions.get(index) {
        @verdicts.get(index) == run.verdicts.get(index)
      }
    }
}

spec fn Dispatcher.follows(self, run: SerialRun) -> Bool {
  agrees(@registry, run) and every index in 0..@registry.schedule.requests.size {
    (if @questions.has(index) { @questions.get(index) == run.questions.get(index) })
      and (if @verdicts.has(index) { @verdicts.get(index) == run.verdicts.get(index) })
  }
}

// The spec's main rule. It holds however the replies were ordered, and whichever checkers failed.
pub proof fn matches_one_at_a_time(state: Dispatcher, run: SerialRun) {
  require state.has_same_checker(run)
  claim agrees(state.registry, run)
  claim if not state.registry.decisions.has(none) {
    run.enrollments.last() is some(final) and same_rosters(state.registry.enrollment, final)
  }

  if not state.registry.decisions.has(none) { turns.ends_alike(state.registry, state.catalog, run) }
}
