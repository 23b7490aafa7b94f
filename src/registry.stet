// The state of a run: the schedule, the rosters and the decisions, which only change together.
import ./enrollment { Enrollment, enrolled_after, is_possible }
import ./requests { Request, conflict }
import ./schedule { Schedule }

pub data Decision { is_approved: Bool, reason: Text = "" }

pub type Registry {
  pub readonly schedule: Schedule,
  pub readonly enrollment: Enrollment,
  pub readonly decisions: List<Decision?>,
}
  claim @decisions.size == @schedule.requests.size
  claim every index, decision in @decisions {
    (decision is not none) == (@schedule.stages[index] == :finished)
  }

pub fn Registry.new(take enrollment: Enrollment, take requests: List<Request>) -> Registry {
  claim result.schedule.requests == old requests
  claim every decision in result.decisions { decision is none }

  decisions = List<Decision?>.filled(requests.size, none)
  Registry { schedule: Schedule.new(requests), enrollment, decisions }
}

// Returns a request that may be checked now, if there is one.
pub fn Registry.start_next(edit self) -> Size? {
  claim @schedule.requests == old @schedule.requests and @decisions == old @decisions

  // Nobody jumps the queue.
  claim if result is some(index) {
    every earlier in 0..index {
      if conflict(@schedule.requests[earlier], @schedule.requests[index]) {
        @decisions[earlier] is not none
      }
    }
  }

  @schedule.start_next()
}

// Records the checker's verdict on a started request, and lets those behind it go. An approval of
// something that can't be carried out becomes a denial.
pub fn Registry.decide(edit self, index: Size, take verdict: Decision) {
  require index < @schedule.stages.size and @schedule.stages[index] == :started
  claim @schedule.requests == old @schedule.requests
  claim every other, before in old @decisions { other == index or @decisions[other] == before }
  claim @decisions[index] is some(decision)
    and decision.is_approved
      == (old verdict.is_approved and is_possible(old @enrollment, @schedule.requests[index]))

  var decision = verdict
  if decision.is_approved and @enrollment.apply(@schedule.requests[index]) is some(obstacle) {
    decision = Decision { is_approved: false, reason: obstacle.message }
  }

  @decisions[index] = decision
  @schedule.finish(index)
}
