// Which requests have to wait for which. Requests are known by their positions in arrival order.
//
// A request is linked only to the one just ahead of it in each of its lanes, since that one waits
// for the rest. So there are at most three links for each request, however busy a class is.
import ./chains { are_longest, is_longest, waits_for }
import ./requests { Lane, Request, conflict, is_in, shared_lane }

// For each request, the ones just ahead of it in its lanes.
pub fn find_blockers(requests: [Request]) -> List<List<Size>> {
  claim are_blockers(requests, result)

  var blockers = List<List<Size>>(), last_in_lane = Map<Lane, Size>()
  for index in 0..requests.size {
    // Each lane's last request is all that has to be remembered of the earlier ones.
    invariant are_last(requests, index, last_in_lane)

    blockers.push(join_lanes(requests, index, edit last_in_lane))
  }

  blockers
}

// Puts a request at the end of its lanes, and returns the requests that were there.
fn join_lanes(requests: [Request], index: Size, edit last_in_lane: Map<Lane, Size>) -> List<Size> {
  require index < requests.size
  proved require are_last(requests, index, last_in_lane)
  claim are_last(requests, index + 1, last_in_lane)
  claim blocks(requests, result, index)

  lanes = requests[index].lanes()
  var ahead = List<Size>()
  for at, lane in lanes {
    invariant every blocker in ahead {
      blocker < index and conflict(requests[blocker], requests[index])
    }

    invariant every done in lanes[..at] {
      if last_in_lane.get(done) is some(last) { ahead.has(last) }
    }

    if last_in_lane.get(lane) is some(last) { ahead.push_unique(last) }
  }

  prove every earlier in 0..index {
    if conflict(requests[earlier], requests[index]) {
      any blocker in ahead {
        earlier <= blocker and conflict(requests[earlier], requests[blocker])
      }
    }
  } by {
    spec lane = shared_lane(requests[earlier], requests[index])
    prove lanes.has(lane)
    prove last_in_lane.get(lane) is some(last)
      and ahead.has(last)
      and earlier <= last
      and conflict(requests[earlier], requests[last])
  }

  for at, lane in lanes {
    invariant every other: Lane {
      last_in_lane.get(other)
        == if lanes[..at].has(other) { some(index) } else { (old last_in_lane).get(other) }
    }

    last_in_lane[lane] = index
  }

  ahead
}

// For each request, the ones just behind it in its lanes.
pub fn find_followers(blockers: [List<Size>]) -> List<List<Size>> {
  claim are_followers(blockers, result)

  var followers = List.filled(blockers.size, List<Size>())
  for index, ahead in blockers {
    for at, blocker in ahead {
      invariant every a in 0..blockers.size {
        every b: Size {
          followers[a].has(b)
            == ((b < index and blockers[b].has(a)) or (b == index and ahead[..at].has(a)))
        }
      }

      followers[blocker].push(index)
    }
  }

  followers
}

// For each request, the length of the longest chain that it heads, in which each request waits for
// the one before. A request that nothing waits for has a length of 1.
pub fn chain_lengths(followers: [List<Size>]) -> List<Int> {
  proved require every index, behind in followers {
    every follower in behind { index < follower < followers.size }
  }

  claim result.size == followers.size
  claim every index in 0..followers.size { tops_followers(followers[index], result, index) }

  var lengths = List.filled(followers.size, 1)
  for index, behind in reverse followers {
    var longest = 0
    for at, follower in behind {
      invariant longest >= 0 and every done in behind[..at] { lengths[done] <= longest }
      invariant longest == 0 or any done in behind { lengths[done] == longest }

      longest = max(longest, lengths[follower])
    }

    lengths[index] = longest + 1
  }

  lengths
}

pub spec fn are_blockers(requests: [Request], blockers: [List<Size>]) -> Bool {
  blockers.size == requests.size
    and every index in 0..requests.size { blocks(requests, blockers[index], index) }
}

// The blockers are earlier requests that the one at `index` conflicts with. Any other such request
// is ahead of one of the blockers, and conflicts with it.
pub spec fn blocks(requests: [Request], blockers: [Size], index: Int) -> Bool {
  0 <= index < requests.size
    and (every blocker in blockers {
      blocker < index and conflict(requests[blocker], requests[index])
    })
    and every earlier in 0..index {
      if conflict(requests[earlier], requests[index]) {
        any blocker in blockers {
          earlier <= blocker and conflict(requests[earlier], requests[blocker])
        }
      }
    }
}

// The map has each lane's last request among the first `count`.
spec fn are_last(requests: [Request], count: Int, last_in_lane: Map<Lane, Size>) -> Bool {
  count <= requests.size and every lane: Lane {
    (if last_in_lane.get(lane) is some(last) { last < count and is_in(requests[last], lane) })
      and every index in 0..count {
        if is_in(requests[index], lane) { last_in_lane.get(lane) is some(last) and index <= last }
      }
  }
}

pub spec fn are_followers(blockers: [List<Size>], followers: [List<Size>]) -> Bool {
  followers.size == blockers.size and every ahead in 0..blockers.size {
    every behind: Size {
      followers[ahead].has(behind) == (behind < blockers.size and blockers[behind].has(ahead))
    }
  }
}

// The length at `index` is one more than the greatest of its followers', or else 1.
pub spec fn tops_followers(followers: [Size], lengths: [Int], index: Int) -> Bool {
  0 <= index < lengths.size
    and lengths[index] >= 1
    and (every follower in followers {
      follower < lengths.size and lengths[follower] < lengths[index]
    })
    and (lengths[index] == 1
      or any follower in followers { lengths[follower] + 1 == lengths[index] })
}

// The links leave out most conflicts, but a chain can always go through the requests in between.
pub proof fn links_give_longest(
  requests: [Request],
  blockers: [List<Size>],
  followers: [List<Size>],
  lengths: [Int],
) {
  require are_blockers(requests, blockers), are_followers(blockers, followers)
  require lengths.size == requests.size
  require every index in 0..requests.size { tops_followers(followers[index], lengths, index) }
  claim are_longest(requests, lengths)

  prove every index in 0..requests.size { is_longest(requests, lengths, index) } by {
    prove every later in index + 1..requests.size {
      if waits_for(requests, later, index) { lengths[later] < lengths[index] }
    } by {
      shorter_behind(requests, blockers, lengths, index, later)
    }
  }
}

proof fn shorter_behind(
  requests: [Request],
  blockers: [List<Size>],
  lengths: [Int],
  earlier: Int,
  later: Int,
) {
  require are_blockers(requests, blockers), lengths.size == requests.size
  require every index, ahead in blockers {
    every blocker in ahead { lengths[index] < lengths[blocker] }
  }

  require waits_for(requests, later, earlier)
  decreases later
  claim lengths[later] < lengths[earlier]

  prove every blocker in blockers[later] {
    if waits_for(requests, blocker, earlier) { lengths[blocker] < lengths[earlier] }
  } by {
    shorter_behind(requests, blockers, lengths, earlier, blocker)
  }
}
