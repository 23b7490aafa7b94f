import ./samples { Sample, latest_alike, to_requests }

test "a request repeats the latest with its student, its add and its drop" {
  requests = to_requests([
    :add(:ann, :art),
    :add(:bo, :art),
    :drop(:ann, :art),
    :swap(:ann, :bio, :art),
    :swap(:ann, :art, :bio),
    :add(:ann, :art),
    :swap(:ann, :bio, :art),
    :add(:ann, :art),
  ])
  expect find_repeats(requests) == Map<Size, Size>.of_pairs([(5, 0), (6, 3), (7, 5)])
}

test "the repeats are those found by comparing every pair" (samples: List<Sample>) {
  requests = to_requests(samples)
  repeats = find_repeats(requests)
  for index in 0..requests.size { expect repeats.get(index) == latest_alike(requests, index) }
}
