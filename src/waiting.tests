import ./samples { Sample, to_requests }

// Each row has a request, and the seconds that its check took. The unchecked requests come last.
fn ranking(rows: [(Sample, Int)], unchecked: [Sample] = []) -> Text {
  var check_times = Map<Size, Duration>()
  for index, (_, seconds) in rows { check_times[index] = 1s * seconds }

  rank_classes(to_requests(rows.map(row => row.0) + unchecked), check_times)
    .map(cause => "{cause.class} {cause.waiting} {cause.requests_held}")
    .join(", ")
}

test "a check is charged once for each request that's queued behind it" {
  expect ranking([(:add(:ann, :art), 1), (:add(:bo, :art), 2), (:add(:cy, :art), 6)]) == "art 4s 2"
}

test "a quiet class isn't blamed for a wait that it passed on" {
  expect ranking([(:add(:ann, :chem), 20), (:swap(:bo, :bio, :chem), 1), (:add(:cy, :bio), 1)])
    == "chem 20s 1, bio 1s 1"
}

test "one slow check at the start doesn't put a quiet class above a busy one" {
  busy = List<(Sample, Int)>.filled(5, (:add(:cy, :art), 1))
  expect ranking([(:add(:ann, :bio), 9), (:swap(:bo, :bio, :art), 1)] + busy)
    == "art 15s 5, bio 9s 1"
}

test "two shared classes are both charged, and ties go by name" {
  expect ranking([(:swap(:ann, :art, :bio), 3), (:swap(:bo, :bio, :art), 1)])
    == "art 3s 1, bio 3s 1"
}

test "no class is charged for a wait on just the student" {
  expect ranking([(:add(:ann, :art), 1), (:add(:ann, :bio), 1)]) == ""
}

test "a request that was never checked has waited, and has held up nothing" {
  expect ranking([(:add(:ann, :art), 1)], [:add(:bo, :art), :add(:cy, :bio), :add(:di, :bio)])
    == "art 1s 1"
}
