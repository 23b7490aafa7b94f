// Which request may be checked next.
//
// A request that has been started stays in its lanes until it's finished, and there's no other way
// out of them. So whatever happens to a checker, the requests behind it can't go first.
import ./chains { are_longest }
import ./links { are_blockers, are_followers }
import ./requests { Request, conflict }

pub type Stage = held | ready | started | finished

// A request that's free to go.
data Candidate { index: Size, chain_length: Int }

pub type Schedule {
  pub readonly requests: List<Request>,
  pub readonly stages: List<Stage>,
  pub readonly blockers: List<List<Size>>,
  pub readonly chain_lengths: List<Int>,
  pub readonly followers: List<List<Size>>,
  // It also keeps those that `start_one` took, until they come to the top.
  ready: Heap<Candidate>,
}
  claim @stages.size == @requests.size and @chain_lengths.size == @requests.size
  claim are_blockers(@requests, @blockers) and are_followers(@blockers, @followers)

  // At all times, each chain length is that of the longest chain that its request heads.
  claim are_longest(@requests, @chain_lengths)

  // A request is held exactly as long as an earlier one that it conflicts with is unfinished.
  claim every index in 0..@requests.size {
    (@stages[index] != :held) == is_free(@requests, @stages, index)
  }

  claim holds_the_ready(@ready.items(), @stages, @chain_lengths)
  claim is_heap(@ready.items(), goes_first)

pub fn Schedule.new(take requests: List<Request>) -> Schedule {
  claim result.requests == old requests
  claim every stage in result.stages { stage is :held | :ready }

  blockers = links.find_blockers(requests)
  followers = links.find_followers(blockers)
  chain_lengths = links.chain_lengths(followers)
  proof links.links_give_longest(requests, blockers, followers, chain_lengths)

  var stages = List<Stage>(), ready = Heap<Candidate>()
  for index, ahead in blockers {
    invariant stages.size == index
    invariant every at, stage in stages {
      stage == if blockers[at].is_empty() { :ready } else { :held }
    }

    if ahead.is_empty() {
      ready.push(Candidate { index, chain_length: chain_lengths[index] }, goes_first)
    }

    stages.push(if ahead.is_empty() { :ready } else { :held })
  }

  Schedule { requests, stages, blockers, chain_lengths, followers, ready }
}

// Starts the request that heads the longest chain, of those that are free to go.
pub fn Schedule.start_next(edit self) -> Size? {
  claim @requests == old @requests and @chain_lengths == old @chain_lengths
  claim (result is none) == not (old @stages).has(:ready)
  claim if result is none { @stages == old @stages }
  claim if result is some(index) {
    index < @requests.size
      and (old @stages)[index] == :ready
      and @stages == (old @stages).with_item_at(index, :started)
  }

  claim if result is some(index) {
    every other, stage in @stages {
      if stage == :ready {
        @chain_lengths[index] > @chain_lengths[other]
          or (@chain_lengths[index] == @chain_lengths[other] and index <= other)
      }
    }
  }

  loop {
    Candidate { index, .. } = try @ready.pop(goes_first)
    if @stages[index] == :ready {
      @stages[index] = :started
      return index
    }
  }
}

// Starts a request that's free to go, whatever its chain.
pub fn Schedule.start_one(edit self, index: Size) {
  require index < @stages.size and @stages[index] == :ready
  claim @requests == old @requests and @chain_lengths == old @chain_lengths
  claim @stages == (old @stages).with_item_at(index, :started)

  @stages[index] = :started
}

pub fn Schedule.finish(edit self, index: Size) {
  require index < @stages.size and @stages[index] == :started
  claim @requests == old @requests and @chain_lengths == old @chain_lengths
  claim @stages[index] == :finished
  claim every other, before in old @stages {
    other == index or @stages[other] == before or (before == :held and @stages[other] == :ready)
  }

  claim every other, before in old @stages {
    other == index or @stages[other] == before or @followers[index].has(other)
  }

  @stages[index] = :finished
  spec before = @stages
  for at, follower in @followers[index] {
    invariant every other in 0..before.size {
      @stages[other]
        == if before[other] == :held
            and @followers[index][..at].has(other)
            and have_finished(@blockers[other], before) {
              :ready
            } else {
              before[other]
            }
    }

    if @stages[follower] == :held
        and @blockers[follower].all(ahead => @stages[ahead] == :finished) {
      @stages[follower] = :ready
      @ready.push(Candidate { index: follower, chain_length: @chain_lengths[follower] }, goes_first)
    }
  }

  prove every other in 0..@requests.size {
    (@stages[other] != :held) == is_free(@requests, @stages, other)
  } by {
    blockers_decide(@requests, @blockers, before, other)
    prove is_free(@requests, @stages, other) == is_free(@requests, before, other)
  }
}

// The longer chain goes first, and between equals the earlier request.
fn goes_first(a: Candidate, b: Candidate) -> Bool {
  a.chain_length > b.chain_length or (a.chain_length == b.chain_length and a.index < b.index)
}

// Every earlier request that this one conflicts with has finished.
pub spec fn is_free(requests: [Request], stages: [Stage], index: Int) -> Bool {
  0 <= index < requests.size and stages.size == requests.size and every earlier in 0..index {
    if conflict(requests[earlier], requests[index]) { stages[earlier] == :finished }
  }
}

spec fn have_finished(indexes: [Size], stages: [Stage]) -> Bool {
  every index in indexes { index < stages.size and stages[index] == :finished }
}

// The heap has each ready request, and ranks every request by its own chain.
spec fn holds_the_ready(items: [Candidate], stages: [Stage], chain_lengths: [Int]) -> Bool {
  stages.size == chain_lengths.size
    and (every item in items {
      item.index < stages.size and item.chain_length == chain_lengths[item.index]
    })
    and every index in 0..stages.size {
      if stages[index] == :ready {
        items.has(Candidate { index, chain_length: chain_lengths[index] })
      }
    }
}

// If only free requests have finished, it's enough to look at a request's blockers.
proof fn blockers_decide(requests: [Request], blockers: [List<Size>], stages: [Stage], index: Int) {
  require are_blockers(requests, blockers), stages.size == requests.size, 0 <= index < stages.size
  require every other, stage in stages {
    if stage == :finished { is_free(requests, stages, other) }
  }

  claim is_free(requests, stages, index) == have_finished(blockers[index], stages)
}
