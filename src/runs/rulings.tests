// The registrar's rulings.
import server/scenarios { write_file }
import ../main {
  Entry, expect_one_at_a_time, interrupted, lanes, report_of, with_requests, write_rulings,
}
import ../samples { Sample }
import ./batches { PoolSize, RuledBatch, last_seat, rulings_in }
import ./lab { Lab, LabState }

test "a ruling frees those behind a request that crashes every checker"
    with scenarios, Lab = LabState {} {
  for _ in 0..3 { Lab.plan("1", :crashes) }
  with_requests(last_seat, () => {
    write_file("rulings", `{"id":"1","approved":false,"reason":"too late"}`)
    result = lanes("--rulings rulings")
    expect result.exit_code == 0 and not Lab.events().has("ask 1")
    expect report_of(result).outcomes() == "approved, denied, approved, approved"
    expect result.stdout.contains(`{"id":"1","outcome":"denied","reason":"too late","ruled":true}`)
    expect result.stdout.count("ruled") == 1
  })
}

test "a ruling waits for its turn, but not for a checker" with scenarios, Lab = LabState {} {
  Lab.plan("1", :sleeps(1h))
  samples: List<Sample> = [
    :add(:ann, :art),
    :add(:bo, :art),
    :add(:cy, :art),
    :add(:ann, :bio),
    :add(:di, :chem),
  ]
  with_requests(samples, () => {
    write_rulings(Map.of_pairs([("2", true), ("3", true), ("4", false)]))
    report = report_of(interrupted(1m, "-j 1 --rulings rulings"))
    expect report.outcomes() == "approved, the run stopped early, held behind 1, approved, denied"
    expect report.decisions.map(entry => entry.ruled) == [false, false, false, true, true]
  })
}

test "rulings start no checker and cause no waiting, and can't do the impossible"
    with scenarios, Lab = LabState {} {
  with_requests([:add(:ann, :art), :add(:ann, :art)], () => {
    write_rulings(Map.of_pairs([("1", true), ("0", true)]))
    report = report_of(lanes("--rulings rulings"))
    expect report.decisions[1] == Entry {
      id: "1",
      outcome: "denied",
      reason: "the student is already in the class to add",
      ruled: true,
    }

    expect report.bottlenecks.is_empty() and Exec.calls.is_empty()
  })
}

test "with any rulings, the report matches one at a time" (batch: RuledBatch, size: PoolSize)
    with scenarios, Lab = LabState {} {
  for index, (_, attempt, _) in batch { Lab.plan("{index}", attempt.quirk) }

  samples = batch.map(item => item.0)
  with_requests(samples, () => {
    write_rulings(rulings_in(batch))
    result = lanes("-j {size} --timeout 10s --rulings rulings")
    expect_one_at_a_time(result, samples, rulings_in(batch))
  })
}
