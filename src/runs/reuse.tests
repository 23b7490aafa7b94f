// Reusing denials.
import server/scenarios { write_file }
import ../main {
  expect_one_at_a_time, expect_refusal, interrupted, journaled, lanes, report_of, request_lines,
  reusing, with_requests, write_rulings,
}
import ../samples { Sample, to_requests, unspared }
import ./batches { Arrivals, PoolSize, Steps, full_art, rulings_in, with_repeats }
import ./lab { Lab, LabState, asked_since }

test "repeats of a denied request get its reason, and no checker is asked"
    with scenarios, Lab = LabState {} {
  with_requests(full_art + List<Sample>.filled(4, :add(:cy, :art)), () => {
    spared = lanes("--reuse-denials --top 0")
    expect asked_since(0) == ["0", "1", "2"]
    expect spared.stdout.contains(`{"id":"5","outcome":"denied","reason":"no room"}`)

    seen = Lab.events().size
    expect lanes("--top 0") == spared and asked_since(seen).size == 6
  })
}

test "a seat that has opened goes to the repeat, and not to a later request"
    with scenarios, Lab = LabState {} {
  with_requests([], () => {
    expect reusing([:add(:cy, :art), :drop(:ann, :art), :add(:cy, :art), :add(:di, :art)])
      == ("denied, approved, approved, denied", "2 3 4 5")
  })
}

test "a denial is reused just if the repeat's facts are the same"
    with scenarios, Lab = LabState {} {
  (between, asked) = each<(List<Sample>, Str)>(
    ([:add(:di, :bio), :add(:ann, :bio)], "2 3 4"),     // The question shows neither.
    ([:drop(:ann, :art), :add(:ann, :art)], "2 3 4"),   // The roster has changed back.
    ([:drop(:ann, :art), :add(:di, :art)], "2 3 4 5"),  // It's as full, but with someone else.
    ([:add(:di, :bio), :add(:cy, :chem)], "2 3 4 5"),   // The student has another class.
  )
  again: List<Sample> = [:add(:cy, :art)]
  with_requests([], () => {
    expect reusing(again + between + again + again)
      == ("denied, approved, approved, denied, denied", asked)
  })
}

test "a denial of the impossible is only reused if it was the checker's"
    with scenarios, Lab = LabState {} {
  with_requests([], () => {
    expect reusing([:add(:ann, :art), :add(:ann, :art)]) == ("denied, denied", "2")
    expect reusing([:drop(:cy, :art), :drop(:cy, :art)]) == ("denied, denied", "2 3")
  })
}

test "a ruling decides a repeat, and isn't reused" with scenarios, Lab = LabState {} {
  samples = List<Sample>.filled(4, :add(:cy, :art))
  with_requests([], () => {
    write_rulings(Map.of_pairs([("3", false)]))
    expect reusing(samples, "--rulings rulings") == ("denied, denied, denied, denied", "2 4")
    write_rulings(Map.of_pairs([("5", true)]))
    expect reusing(samples, "--rulings rulings") == ("denied, denied, denied, approved", "2")
  })
}

test "a repeat waits for its turn, but not for a checker" with scenarios, Lab = LabState {} {
  // The only checker gets stuck on 4, which heads a longer chain than the repeat 3 does.
  Lab.plan("4", :sleeps(1h))
  samples: List<Sample> = [
    :add(:cy, :art),
    :add(:cy, :art),
    :add(:di, :bio),
    :add(:di, :chem),
    :add(:di, :art),
    :add(:cy, :art),
  ]
  with_requests(full_art + samples, () => {
    expect report_of(interrupted(1m, "-j 1 --reuse-denials")).outcomes()
      == "approved, approved, denied, denied, "
        + "the run stopped early, held behind 4, held behind 5, held behind 6"
  })
}

test "a reused denial causes no waiting, even while it's saved" with scenarios, Lab = LabState {} {
  with_requests([], () => {
    expect reusing([:add(:cy, :art)], "--journal j") == ("denied", "2")
    write_file("r", request_lines(full_art + List<Sample>.filled(3, :add(:cy, :art))))
    started = Exec.calls.size
    result = lanes("--journal j --reuse-denials")
    expect result.exit_code == 0 and report_of(result).bottlenecks.is_empty()
    expect Exec.calls.size == started
  })
}

test "reusing denials matches one at a time, and spares just the repeats on the same facts" (
  steps: Steps,
  size: PoolSize,
) with scenarios, Lab = LabState {} {
  batch = with_repeats(steps)
  for index, (_, attempt, _) in batch { Lab.plan("{index}", attempt.quirk) }

  (samples, rulings) = (batch.map(item => item.0), rulings_in(batch))
  with_requests(samples, () => {
    write_rulings(rulings)
    result = lanes("-j {size} --timeout 10s --rulings rulings --reuse-denials")
    expect_one_at_a_time(result, samples, rulings)
    expect Set.of(asked_since(0)) == Set.of(unspared(to_requests(samples), rulings))
  })
}

// Each day some more requests arrive, and there's a run with or without the option.
type ReusingDays = List<(Arrivals, Bool)> where it.size <= 5

test "a saved denial is reused, and a reused one stays, through any series of runs" (
  steps: Steps,
  days: ReusingDays,
) with scenarios, Lab = LabState {} {
  batch = with_repeats(steps)
  with_requests([], () => {
    var count = 0
    for (arrivals, reuses) in days + [(4, true)] {
      saved_count = min(count, batch.size)
      count += arrivals
      arrived = batch.first_items(count)
      (samples, rulings) = (arrived.map(item => item.0), rulings_in(arrived))
      requests = to_requests(samples)
      write_file("r", request_lines(samples))

      // A saved ruling is left out of the file, and still isn't taken for a checker's denial.
      late = requests[saved_count..].map(request => "{request.id}")
      var new_rulings = copy rulings
      new_rulings.retain((id, _) => late.has(id))
      write_rulings(new_rulings)

      seen = Lab.events().size
      result = journaled("--rulings rulings {if reuses { "--reuse-denials" } else { "" }}")
      expect_one_at_a_time(result, samples, rulings)
      needed = if reuses { unspared(requests, rulings) } else { late }
      expect asked_since(seen).sorted()
        == late.filter(id => needed.has(id) and not rulings.has(id)).sorted()
    }
  })
}

test "a saved reused denial takes no ruling" with scenarios, Lab = LabState {} {
  with_requests([], () => {
    expect reusing([:add(:cy, :art), :add(:cy, :art)], "--journal j") == ("denied, denied", "2")
    write_rulings(Map.of_pairs([("3", true)]))
    expect_refusal(
      `j: the decision on "3" has to stand, but a new ruling would replace it`,
      "--reuse-denials --rulings rulings",
    )
  })
}
