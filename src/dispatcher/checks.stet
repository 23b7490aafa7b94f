// Giving requests to checkers, and recording their replies.
part of dispatcher

// Gives requests to checkers until none is free to go, or there's no room.
fn Dispatcher.hand_out(edit self, edit pool: Checkers) {
  proved require @maybe_known.is_empty()
  claim @keeps_decisions_of(old self)
  claim identical(@registry.enrollment, old @registry.enrollment)
  claim if succeeds { @has_handed_out(pool, old self, old pool) }
  claim if succeeds {
    not (pool.has_room() and @registry.schedule.stages.has(:ready))
  }

  while pool.has_room() and @next_job() is some(job) {
    invariant @has_handed_out(pool, old self, old pool)

    index = job.index
    pool.ask(job)
    @check_times.start(index)
  }
}

// Saves the checkers' new verdicts, decides their requests and tries the failed ones again.
fn Dispatcher.handle_replies(edit self, edit pool: Checkers, edit journal: Journal, retries: Int) {
  proved require @is_in_step(pool)
  claim if succeeds { @is_in_step(pool) }
  claim @keeps_decisions_of(old self)

  // A verdict is saved before it decides anything, so a save that fails leaves nothing to undo.
  claim before Registry.decide(_, index, verdict) {
    not (old @rulings).has(index)
      and was_answered(index, verdict)
      and was_saved(index, verdict, false)
  }

  replies = pool.take_replies()
  journal.save(replies.filter_map(reply => reply.judgment()), is_ruled: false)

  // Every reply is recorded before any checker is started, since a start can fail.
  var to_retry = List<Job>()
  for at, reply in replies {
    invariant every job: Job {
      pool.owes(job) + replies_to(job, replies[at..]) + to_retry.count_of(job) == Int(@awaits(job))
    }

    invariant @awaits_no_ruling() and @keeps_decisions_of(old self)

    prove @awaits(reply.job) and not (old @rulings).has(reply.job.index)
    if @record(reply, retries) { to_retry.push(reply.job) }
  }

  for at, job in to_retry {
    invariant every other: Job {
      pool.owes(other) + to_retry[at..].count_of(other) == Int(@awaits(other))
    }

    prove @awaits(job) and @keeps_decisions_of(old self) and @registry.decisions[job.index] is none
    prove (old self).needs_checker(job.index)
    pool.ask_again(job)
  }
}

// Returns true if the job failed and should be tried again.
fn Dispatcher.record(edit self, reply: Reply, retries: Int) -> Bool {
  spec own = reply.job.index

  proved require @awaits(reply.job) and not @rulings.has(own)
  claim @keeps_decisions_of(old self)
  claim every job: Job {
    @awaits(job) == ((old self).awaits(job) and (result or job != reply.job))
  }

  // A failure decides nothing, changes no roster and lets no other request go.
  claim if reply.outcome is :failed(_) { identical(@registry, old @registry) }
  claim if reply.outcome is :failed(_) {
    result == (((old @failure_counts).get(own) else 0) < retries)
  }

  // A verdict decides the request that it's for, and no other.
  claim if reply.outcome is :answered(verdict) {
    request = @registry.schedule.requests[own]
    @registry.decisions[own] is some(decision)
      and results_from(decision, verdict, is_possible(old @registry.enrollment, request))
      and @registry.decisions == (old @registry.decisions).with_item_at(own, decision)
      and @verdicts.get(own) == verdict
  }

  index = reply.job.index
  match reply.outcome {
    :answered(verdict) => {
      @check_times.stop(index)
      @decide(reply.job, verdict, is_reused: proof_only(false))
      false
    }
    :failed(problem) => @count_failure(reply.job, problem, retries)
  }
}

// Returns true if the request should be tried again. Either way, it keeps its place.
fn Dispatcher.count_failure(edit self, job: Job, problem: Str, retries: Int) -> Bool {
  proved require @awaits(job) and not @rulings.has(job.index)

  @failure_counts.get_or_insert(job.index, 0) += 1
  should_retry = @failure_counts[job.index] <= retries
  if not should_retry {
    @check_times.stop(job.index)
    @abandoned[job.index] = problem
  }

  next_step: LogLine = if should_retry { "trying again" } else { "giving up" }
  Log.line("lanes: request {job.id}: {system.unquoted_line(problem)}; {next_step}")
  should_retry
}

// It still awaits the jobs that it did, and each new one has no ruling and has gone to the pool.
spec fn Dispatcher.has_handed_out(
  self,
  pool: Checkers,
  earlier: Dispatcher,
  earlier_pool: Checkers,
) -> Bool {
  every job: Job {
    (if earlier.awaits(job) or @rulings.has(job.index) { @awaits(job) == earlier.awaits(job) })
      and pool.owes(job) - earlier_pool.owes(job) == Int(@awaits(job)) - Int(earlier.awaits(job))
  }
}

// The pool owes one reply for each job that's awaited, and no others. None of them has a ruling.
spec fn Dispatcher.is_in_step(self, pool: Checkers) -> Bool {
  @awaits_no_ruling() and every job: Job { pool.owes(job) == Int(@awaits(job)) }
}

spec fn Dispatcher.awaits_no_ruling(self) -> Bool {
  every job: Job { not (@awaits(job) and @rulings.has(job.index)) }
}
