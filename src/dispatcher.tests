import ./input
import ./samples { Sample, share_something, to_requests }

const university = `{"students": {"ann": 1, "bo": 2, "cy": 3, "di": 4},`
  + `"classes": {"art": 5, "bio": 6, "chem": 7, "drama": 8}}`

const approval = Decision { is_approved: true }

// What's saved if every request is approved, one at a time.
fn approvals(requests: [Request], facts: Str = university) -> List<Entry> {
  var state = input.read_university(facts), entries = List<Entry>()
  for request in requests {
    fingerprint = saves.fingerprint(protocol.question(request, state.catalog, state.enrollment))
    entries.push(Entry { id: request.id, fingerprint, verdict: approval, is_ruled: false })
    _ = state.enrollment.apply(request)
  }

  entries
}

fn restored(
  saved: [Entry],
  requests: List<Request>,
  facts: Str = university,
  rulings: Map<Size, Decision> = Map(),
) -> Dispatcher {
  start = input.read_university(facts) catch e { panic("a bad university: {e.message}") }
  var run = Dispatcher.new(start, requests, rulings)
  run.restore(saved)
  run
}

fn refusal(id: Str, problem: Str) -> Clash {
  Clash { message: "the decision on \"{id}\" has to stand, but {problem}" }
}

const week: List<Sample> = [:add(:ann, :art), :add(:bo, :bio), :add(:cy, :bio), :add(:di, :chem)]

test "saved decisions are made again in arrival order, whatever edits leave them standing" {
  requests = to_requests(week)
  saved = approvals(requests)[..3].reversed()
  edited = university.replace(`"di": 4`, `"di": 0, "ed": 0`).replace(": ", ":  ")
  run = restored(saved, [requests[3], requests[1], requests[0], requests[2]], edited)
  expect run.registry.decisions.map(decision => decision is none) == [true, false, false, false]
  expect run.registry.enrollment.roster("bio") == ["bo", "cy"]
}

test "a change to anything in a saved question is refused, at the earliest request" {
  (before, after) = each(
    (`"bo": 2`, `"bo": 0`),
    (`"bio": 6`, `"bio": 0`),
    ("}}", `}, "rosters": {"bio": ["di"]}}`),
    ("}}", `}, "rosters": {"drama": ["bo"]}}`),
  )
  requests = to_requests(week)
  expected = refusal("1", "its question has changed")
  expect restored(
    approvals(requests).reversed(),
    requests,
    university.replace(before, after),
  ) fails (expected)
}

test "a missing request is named before one that doesn't stand" {
  requests = to_requests(week)
  expected = refusal("3", "its request is missing")
  expect restored(
    approvals(requests),
    copy requests[..3],
    university.replace("1", "0"),
  ) fails (expected)
}

test "not even a ruled request can be slipped in ahead of a saved one" {
  requests = to_requests(week)
  slipped: List<Request> = [Request { id: "x", student: "di", add: "drama" }]
  rulings = Map<Size, Decision>.of_pairs([(0, Decision { is_approved: false })])
  expected = refusal("3", `it's now behind "x", which isn't saved`)
  expect restored(approvals(requests), slipped + requests, rulings: rulings) fails (expected)
}

test "a saved request takes no ruling but the one that decided it" {
  // This is impossible, so the decision is a denial and the ruling isn't.
  requests = to_requests([:drop(:ann, :art)])
  is_ruled = each(false, true)
  saved = [Entry { ..approvals(requests)[0], is_ruled }]
  expect restored(saved, requests).rulings.has(0) == is_ruled

  ruling = each(
    approval,
    Decision { is_approved: true, reason: "again" },
    Decision { is_approved: false },
    Decision { is_approved: false, reason: "the student isn't in the class to drop" },
  )
  rulings = Map<Size, Decision>.of_pairs([(0, ruling)])
  if is_ruled and ruling == approval {
    expect restored(saved, requests, rulings: rulings).registry.decisions[0]?.is_approved == false
  } else {
    expected = refusal("0", "a new ruling would replace it")
    expect restored(saved, requests, rulings: rulings) fails (expected)
  }
}

test "any saved requests stand unless one is behind an unsaved one" (batch: List<(Sample, Bool)>) {
  requests = to_requests(batch.map(item => item.0))
  var saved = List<Entry>(), unsaved = List<Request>(), earliest: Text? = none
  for index, entry in approvals(requests) {
    if not batch[index].1 {
      unsaved.push(requests[index])
      continue
    }

    saved.push(entry)
    if earliest is none and unsaved.any(other => share_something(other, requests[index])) {
      earliest = entry.id
    }
  }

  run = restored(saved, requests) catch e {
    expect earliest is some(id) and e.message.starts_with(refusal(id, "it's now behind").message)
    return
  }

  expect earliest is none
  expect run.registry.decisions.map(decision => decision is not none) == batch.map(item => item.1)
}
