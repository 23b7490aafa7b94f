// The state of a run: the schedule, the rosters and the decisions, which only change together.
import ./enrollment { Enrollment, enrolled_after, is_possible }
import ./requests { Request, conflict }
import ./schedule { Schedule }
import ./serial { changes, enrolled_in_turn, is_approved }

pub data Decision { is_approved: Bool, reason: Text = "" }

pub type Registry {
  pub readonly schedule: Schedule,
  pub readonly enrollment: Enrollment,
  pub readonly decisions: List<Decision?>,
  pub readonly start: ProofOnly<Enrollment>,
}
  claim @decisions.size == @schedule.requests.size
  claim every index, decision in @decisions {
    (decision is not none) == (@schedule.stages[index] == :finished)
  }

  // In whatever order the decisions came, the rosters are those from carrying out the approved
  // requests one at a time in arrival order.
  claim every student: Text {
    every class: Text {
      @enrollment.has(student, class)
        == enrolled_in_turn(@start, @schedule.requests, @decisions, @decisions.size, student, class)
    }
  }

pub fn Registry.new(take enrollment: Enrollment, take requests: List<Request>) -> Registry {
  claim result.schedule.requests == old requests and identical(result.start, old enrollment)
  claim every decision in result.decisions { decision is none }
  claim not result.schedule.stages.has(:started)

  decisions = List<Decision?>.filled(requests.size, none)

  Registry {
    schedule: Schedule.new(requests),
    enrollment,
    decisions,
    start: proof_only(enrollment),
  }
}

// Returns a request that may be checked now, if there is one.
pub fn Registry.start_next(edit self) -> Size? {
  claim identical(@start, old @start)
    and @schedule.requests == old @schedule.requests
    and @decisions == old @decisions

  // A request that's free to go isn't held back, and none is handed out while it's being checked.
  claim (result is none) == not (old @schedule.stages).has(:ready)
  claim if result is none { @schedule.stages == old @schedule.stages }
  claim if result is some(index) {
    (old @schedule.stages)[index] == :ready
      and @schedule.stages == (old @schedule.stages).with_item_at(index, :started)
  }

  // Nobody jumps the queue.
  claim if result is some(index) {
    every earlier in 0..index {
      if conflict(@schedule.requests[earlier], @schedule.requests[index]) {
        @decisions[earlier] is not none
      }
    }
  }

  // Of those that are free to go, the head of the longest chain goes first, and then the earliest.
  claim if result is some(index) {
    every other, stage in @schedule.stages {
      if stage == :ready {
        @schedule.chain_lengths[index] > @schedule.chain_lengths[other]
          or (@schedule.chain_lengths[index] == @schedule.chain_lengths[other] and index < other)
      }
    }
  }

  @schedule.start_next()
}

// Starts a request that's free to go and needs no checker, so it needn't wait for longer chains.
pub fn Registry.start_one(edit self, index: Size) {
  require index < @schedule.stages.size and @schedule.stages[index] == :ready
  claim identical(@start, old @start)
    and @schedule.requests == old @schedule.requests
    and @decisions == old @decisions
  claim @schedule.stages == (old @schedule.stages).with_item_at(index, :started)

  // Nobody jumps the queue.
  claim every earlier in 0..index {
    if conflict(@schedule.requests[earlier], @schedule.requests[index]) {
      @decisions[earlier] is not none
    }
  }

  @schedule.start_one(index)
}

// Returns the id of an undecided request that's just ahead of this one, if there is one.
pub fn Registry.held_behind(self, index: Size) -> Text? {
  blocker = try @schedule.blockers[index].first_where(ahead => @decisions[ahead] is none)
  @schedule.requests[blocker].id
}

// Records the verdict on a started request, and lets those behind it go. An approval of
// something that can't be carried out becomes a denial.
pub fn Registry.decide(edit self, index: Size, take verdict: Decision) {
  require index < @schedule.stages.size and @schedule.stages[index] == :started
  claim identical(@start, old @start) and @schedule.requests == old @schedule.requests
  claim every other, before in old @decisions { other == index or @decisions[other] == before }
  claim every other, before in old @schedule.stages {
    other == index or (@schedule.stages[other] == :started) == (before == :started)
  }

  // Only the requests just behind it can have become free.
  claim every other, before in old @schedule.stages {
    other == index or @schedule.stages[other] == before or @schedule.followers[index].has(other)
  }

  claim @decisions[index] is some(decision)
    and results_from(decision, old verdict, is_possible(old @enrollment, @schedule.requests[index]))

  // Only an approval changes the rosters, so a swap never leaves its student in both classes or in
  // neither.
  claim if not is_approved(@decisions, index) { identical(@enrollment, old @enrollment) }
  spec request = (old @schedule).requests[index]
  claim if is_approved(@decisions, index)
      and request.drop is some(from)
      and request.add is some(to) {
    (old @enrollment).has(request.student, from)
      and not (old @enrollment).has(request.student, to)
      and not @enrollment.has(request.student, from)
      and @enrollment.has(request.student, to)
  }

  var decision = verdict
  if decision.is_approved and @enrollment.apply(@schedule.requests[index]) is some(obstacle) {
    decision = Decision { is_approved: false, reason: obstacle.message }
  }

  @decisions[index] = decision
  prove every student: Text {
    every class: Text {
      @enrollment.has(student, class)
        == enrolled_in_turn(@start, @schedule.requests, @decisions, @decisions.size, student, class)
    }
  } by {
    serial.decide_late(
      @start,
      @schedule.requests,
      old @decisions,
      @decisions,
      index,
      @decisions.size,
      student,
      class,
    )
  }

  @schedule.finish(index)
}

// The decision is the verdict, reason and all, unless that approves the impossible.
pub spec fn results_from(decision: Decision, verdict: Decision, possible: Bool) -> Bool {
  if verdict.is_approved and not possible { not decision.is_approved } else { decision == verdict }
}

// From its start until it's decided, a request sees its student's classes and its classes' students
// just as it would if the requests were handled one at a time. So a repeatable checker gives it the
// same verdict.
pub proof fn sees_its_turn(registry: Registry, index: Size, student: Text, class: Text) {
  spec requests = registry.schedule.requests

  require index < requests.size and registry.schedule.stages[index] == :started
  require requests[index].student == student
    or requests[index].drop == class
    or requests[index].add == class

  claim registry.enrollment.has(student, class)
    == enrolled_in_turn(registry.start, requests, registry.decisions, index, student, class)

  // That doesn't depend on any decision that has yet to be made.
  claim every earlier in 0..index {
    if changes(requests[earlier], student, class) { registry.decisions[earlier] is not none }
  }

  serial.skip_unrelated(
    registry.start, requests, registry.decisions, index, requests.size, student, class,
  )
}
