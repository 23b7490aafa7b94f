import ./links
import ./samples { Sample, to_requests }

// Each row has a request, and the seconds at which it started and was decided. The requests in
// `never_started` come after those.
fn ranking(rows: [(Sample, Int, Int)], never_started: [Sample] = []) -> Text {
  requests = to_requests(rows.map(row => row.0) + never_started)
  zero = Clock.monotonic()
  var checks = Map<Size, Check>()
  for index, (_, start, end) in rows {
    checks[index] = Check { started: zero + 1s * start, decided: zero + 1s * end }
  }

  rank_classes(requests, links.find_blockers(requests), checks)
    .map(cause => "{cause.class} {cause.waiting} {cause.requests_held}")
    .join(", ")
}

test "a check is charged once for each request that waited through it" {
  expect ranking([(:add(:ann, :art), 0, 1), (:add(:bo, :art), 1, 3), (:add(:cy, :art), 3, 9)])
    == "art 4s 2"
}

test "a quiet class isn't blamed for a wait that it passed on" {
  expect ranking([
    (:add(:ann, :chem), 0, 20),
    (:swap(:bo, :bio, :chem), 20, 21),
    (:add(:cy, :bio), 21, 22),
  ]) == "chem 40s 1, bio 1s 1"
}

test "a swap's wait is charged to the class that let it go last" {
  expect ranking([
    (:add(:ann, :art), 0, 5),
    (:add(:bo, :bio), 0, 2),
    (:swap(:cy, :art, :bio), 5, 6),
  ]) == "art 5s 1"
}

test "two shared classes are both charged, and ties go by name" {
  expect ranking([(:swap(:ann, :art, :bio), 0, 3), (:swap(:bo, :bio, :art), 3, 4)])
    == "art 3s 1, bio 3s 1"
}

test "no class is charged for a wait on the same student, or for a free checker" {
  expect ranking([(:add(:ann, :art), 0, 1), (:drop(:ann, :art), 1, 2)]) == ""
  expect ranking([(:add(:ann, :art), 10, 11), (:add(:bo, :art), 30, 31)]) == "art 1s 1"
}

test "a request that never started doesn't count" {
  expect ranking([(:add(:ann, :art), 0, 1)], [:add(:bo, :art)]) == ""
}
