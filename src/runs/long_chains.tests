// Chains of rulings or reused denials, and the checks that go on beside them.
import sim
import server/scenarios { CommandResult }
import ../main {
  expect_one_at_a_time, interrupted, journaled, report_of, with_requests, write_rulings,
}
import ../samples { Sample, to_requests, unspared }
import ./batches { PoolSize, Steps, Try, full_art, rulings_in, with_repeats }
import ./lab { Lab, LabState, asked_since }

test "a short chain that needs no checker doesn't cost a longer one its checker"
    with scenarios, Lab = LabState {} {
  sim.set_max_delay(0ms)
  with_requests(full_art + [:add(:di, :bio), :drop(:ann, :art), :add(:cy, :art)], () => {
    write_rulings(Map.of_pairs([("0", true), ("1", true)]))
    expect journaled("-j 1 --rulings rulings").exit_code == 0
    expect asked_since(0) == ["3", "2", "4"]
  })
}

const chain_size = 400

// A chain of repeats. The first so many have rulings, and the rest reuse one denial.
table Chain | ruled_count: Int {
  ruled     | chain_size
  reused    | 0
  mixed     | 20
}

type Unrelated = List<(Bool, Try)> where 1 <= it.size <= 3
type Pause = Int where 0 <= it <= 20

// Only saves take time on the simulated machine, so this has a journal. test/long_chains.py also
// goes without.
test "no chain that needs no checker holds up another, an unrelated request or a signal" (
  chains: (Chain, Chain),
  unrelated: Unrelated,
  size: PoolSize,
  pause: Pause,
) with scenarios, Lab = LabState {} {
  set_time_limit(120s)
  sim.set_max_delay(0ms)

  // Ann and bo fill art and bio, so every request in these chains is denied.
  var samples = full_art + [:add(:ann, :bio), :add(:bo, :bio)]
  var rulings = Map<Text, Bool>(), chain_starts = List<Int>()
  repeated: List<(Chain, Sample)> = [(chains.0, :add(:cy, :art)), (chains.1, :add(:bo, :bio))]
  for (chain, sample) in repeated {
    chain_starts.push(samples.size)
    for step in 0..chain_size {
      if step < chain.ruled_count { rulings["{samples.size}"] = false }
      samples.push(sample)
    }
  }

  for index in 0..samples.size { Lab.plan("{index}", :sleeps(1ms)) }
  for (is_add, attempt) in unrelated {
    for quirk in [attempt.quirk, :sleeps(1ms * pause)] { Lab.plan("{samples.size}", quirk) }
    samples.push(if is_add { :add(:di, :chem) } else { :drop(:di, :chem) })
  }

  with_requests(samples, () => {
    write_rulings(rulings)
    options = "-j {size} --timeout 25ms --journal j --rulings rulings --reuse-denials"
    report = report_of(interrupted(600ms, options, limit: 100ms))
    is_decided = report.decisions.map(entry => entry.outcome != "undecided")
    expect not is_decided.last_items(unrelated.size).has(false)
    for start in chain_starts {
      expect is_decided[start + 100] and not is_decided[start + chain_size - 1]
    }
  })
}

// The other generated chains are too short for a check to start or end during one.
test "checks that go on during a long chain still match one at a time" (
  steps: Steps,
  size: PoolSize,
  is_ruled: Bool,
) with scenarios, Lab = LabState {} {
  set_time_limit(120s)
  var batch = with_repeats(steps)
  for _ in 0..30 {
    batch.insert(3, (:add(:cy, :art), :quick, if is_ruled { false } else { none }))
  }

  for index, (_, attempt, _) in batch {
    Lab.plan("{index}", if attempt is :slow { :sleeps(30ms) } else { attempt.quirk })
  }

  (samples, rulings) = (batch.map(item => item.0), rulings_in(batch))
  with_requests(samples, () => {
    write_rulings(rulings)
    result = journaled("-j {size} --timeout 10s --rulings rulings --reuse-denials")
    expect_one_at_a_time(result, samples, rulings)
    expect Set.of(asked_since(0)) == Set.of(unspared(to_requests(samples), rulings))
    expect journaled() == CommandResult { stdout: result.stdout }
  })
}
