// Which requests have to wait for which. Requests are known by their positions in arrival order.
//
// A request is linked only to the one just ahead of it in each of its lanes, since that one waits
// for the rest. So there are at most three links for each request, however busy a class is.
import ./requests { Lane, Request, conflict, is_in, shared_lane }

// For each request, the ones just ahead of it in its lanes.
pub fn find_blockers(requests: [Request]) -> List<List<Size>> {
  claim are_blockers(requests, result)

  var blockers = List<List<Size>>(), last_in_lane = Map<Lane, Size>()
  for index in 0..requests.size {
    invariant blockers.size == index

    // Each lane's last request is all that has to be remembered of the earlier ones.
    invariant are_last(requests, index, last_in_lane)

    blockers.push(join_lanes(requests, index, edit last_in_lane))
  }

  blockers
}

// Puts a request at the end of its lanes, and returns the requests that were there.
fn join_lanes(requests: [Request], index: Size, edit last_in_lane: Map<Lane, Size>) -> List<Size> {
  require index < requests.size
  proved require are_last(requests, index, last_in_lane)
  claim are_last(requests, index + 1, last_in_lane)
  claim blocks(requests, result, index)

  lanes = requests[index].lanes()
  var ahead = List<Size>()
  for at, lane in lanes {
    invariant every blocker in ahead {
      blocker < index and conflict(requests[blocker], requests[index])
    }

    invariant every done in lanes[..at] {
      if last_in_lane.get(done) is some(last) { ahead.has(last) }
    }

    if last_in_lane.get(lane) is some(last) { ahead.push_unique(last) }
  }

  prove every earlier in 0..index {
    if conflict(requests[earlier], requests[index]) {
      any blocker in ahead {
        earlier <= blocker and conflict(requests[earlier], requests[blocker])
      }
    }
  } by {
    spec lane = shared_lane(requests[earlier], requests[index])
    prove lanes.has(lane)
    prove last_in_lane.get(lane) is some(last)
      and ahead.has(last)
      and earlier <= last
      and conflict(requests[earlier], requests[last])
  }

  for at, lane in lanes {
    invariant every other: Lane {
      last_in_lane.get(other)
        == if lanes[..at].has(other) { some(index) } else { (old last_in_lane).get(other) }
    }

    last_in_lane[lane] = index
  }

  ahead
}

// For each request, the ones just behind it in its lanes.
pub fn find_followers(blockers: [List<Size>]) -> List<List<Size>> {
  claim are_followers(blockers, result)

  var followers = List.filled(blockers.size, List<Size>())
  for index, ahead in blockers {
    for at, blocker in ahead {
      invariant every a in 0..blockers.size {
        every b: Size {
          followers[a].has(b)
            == ((b < index and blockers[b].has(a)) or (b == index and ahead[..at].has(a)))
        }
      }

      followers[blocker].push(index)
    }
  }

  followers
}

// For each request, the length of the longest chain that it heads, in which each request waits for
// the one before. A request that nothing waits for has a length of 1.
pub fn chain_lengths(followers: [List<Size>]) -> List<Int> {
  claim result.size == followers.size

  var lengths = List.filled(followers.size, 1)
  for index, behind in reverse followers {
    for follower in behind { lengths[index] = max(lengths[index], lengths[follower] + 1) }
  }

  lengths
}

pub spec fn are_blockers(requests: [Request], blockers: [List<Size>]) -> Bool {
  blockers.size == requests.size
    and every index in 0..requests.size { blocks(requests, blockers[index], index) }
}

// The blockers are earlier requests that the one at `index` conflicts with. Any other such request
// is ahead of one of the blockers, and conflicts with it.
pub spec fn blocks(requests: [Request], blockers: [Size], index: Int) -> Bool {
  0 <= index < requests.size
    and (every blocker in blockers {
      blocker < index and conflict(requests[blocker], requests[index])
    })
    and every earlier in 0..index {
      if conflict(requests[earlier], requests[index]) {
        any blocker in blockers {
          earlier <= blocker and conflict(requests[earlier], requests[blocker])
        }
      }
    }
}

// The map has each lane's last request among the first `count`.
spec fn are_last(requests: [Request], count: Int, last_in_lane: Map<Lane, Size>) -> Bool {
  count <= requests.size and every lane: Lane {
    (if last_in_lane.get(lane) is some(last) { last < count and is_in(requests[last], lane) })
      and every index in 0..count {
        if is_in(requests[index], lane) { last_in_lane.get(lane) is some(last) and index <= last }
      }
  }
}

pub spec fn are_followers(blockers: [List<Size>], followers: [List<Size>]) -> Bool {
  followers.size == blockers.size and every ahead in 0..blockers.size {
    every behind: Size {
      followers[ahead].has(behind) == (behind < blockers.size and blockers[behind].has(ahead))
    }
  }
}
