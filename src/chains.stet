// What the longest chain means, in terms of the requests alone. Only proofs use this.
import ./requests { Request, conflict }

// A chain is some requests in arrival order, each of which conflicts with the one before.
pub spec fn is_chain(requests: [Request], chain: [Int]) -> Bool {
  (every index in chain { 0 <= index < requests.size })
    and every at in 1..chain.size { waits_for(requests, chain[at], chain[at - 1]) }
}

pub spec fn waits_for(requests: [Request], later: Int, earlier: Int) -> Bool {
  0 <= earlier < later < requests.size and conflict(requests[earlier], requests[later])
}

// Each request's length is that of the longest chain that it heads, as the two lemmas below show.
pub spec fn are_longest(requests: [Request], lengths: [Int]) -> Bool {
  opaque
  lengths.size == requests.size
    and every index in 0..requests.size { is_longest(requests, lengths, index) }
}

// The length is one more than the greatest among the requests that wait for this one, or else 1.
pub spec fn is_longest(requests: [Request], lengths: [Int], index: Int) -> Bool {
  0 <= index < requests.size
    and lengths.size == requests.size
    and lengths[index] >= 1
    and (every later in index + 1..requests.size {
      if waits_for(requests, later, index) { lengths[later] < lengths[index] }
    })
    and (lengths[index] == 1 or any later in index + 1..requests.size {
      waits_for(requests, later, index) and lengths[later] + 1 == lengths[index]
    })
}

// No chain is longer than its head's length.
pub proof fn none_is_longer(requests: [Request], lengths: [Int], chain: [Int]) {
  require are_longest(requests, lengths), is_chain(requests, chain), chain.size > 0
  claim chain.size <= lengths[chain[0]]

  if chain.size > 1 { none_is_longer(requests, lengths, chain[1..]) }
}

// Each request heads a chain of its length.
pub spec fn longest_chain(requests: [Request], lengths: [Int], head: Int) -> [Int] {
  decreases requests.size - head
  claim if are_longest(requests, lengths) and 0 <= head < requests.size {
    is_chain(requests, result) and result.size == lengths[head] and result.first() == head
  }

  if not 0 <= head < requests.size or lengths.size != requests.size { return [] }
  for next in head + 1..requests.size {
    if waits_for(requests, next, head) and lengths[next] + 1 == lengths[head] {
      return [head] + longest_chain(requests, lengths, next)
    }
  }

  [head]
}
