import ./samples { Sample, slow_chain_lengths, to_requests }

test "a request is linked once to each request that's just ahead of it" {
  blockers = find_blockers(to_requests([
    :add(:ann, :art),
    :add(:bo, :bio),
    :add(:cy, :art),
    :swap(:ann, :art, :bio),
    :swap(:ann, :bio, :art),
  ]))
  expect "{blockers}" == "[[], [], [0], [0, 2, 1], [3]]"
  expect "{find_followers(blockers)}" == "[[2, 3], [3], [3], [4], []]"
  expect chain_lengths(find_followers(blockers)) == [4, 3, 3, 2, 1]
}

test "a student and a class of the same name are different lanes" {
  blockers = find_blockers([
    Request { id: "1", student: "x", add: "y" },
    Request { id: "2", student: "y", add: "x" },
  ])
  expect blockers[1].is_empty()
}

test "chain lengths match those from comparing every pair" (samples: List<Sample>) {
  requests = to_requests(samples)
  expect chain_lengths(find_followers(find_blockers(requests))) == slow_chain_lengths(requests)
}
