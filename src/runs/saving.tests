// Saves that fail, and what has to survive a power cut.
import server/scenarios { CommandResult, write_file }
import ../main {
  expect_one_at_a_time, journal_bytes, journaled, promised, report_of, request_lines, reusing,
  start_lanes, with_requests, write_rulings,
}
import ./batches { full_art, last_seat }
import ./lab { Lab, LabState, asked_since }

test "a save that fails stops the run, and only what was saved is reported"
    with scenarios, Lab = LabState {} {
  Lab.plan("1", :sleeps(2m))
  Lab.plan("3", :sleeps(1h))
  with_requests(last_seat, () => {
    process = start_lanes("--journal j")
    scenarios.wait(1m)
    scenarios.set_disk_fault(each(:full, :error))
    expect process.wait_for_exit(2m) == 3 and not Lab.events().has("ask 2")
    expect process.stderr().starts_with("lanes: can't save to j: ")
    report = report_of(CommandResult { stdout: process.stdout() })
    expect report.outcomes()
      == "approved, the run stopped early, held behind 1, the run stopped early"
    expect report.rosters["art"] == ["ann"]

    scenarios.set_disk_fault(:ok)
    expect_one_at_a_time(journaled(), last_seat, Map())
  })
}

test "a ruling that can't be saved decides nothing" with scenarios, Lab = LabState {} {
  with_requests(last_seat[..1], () => {
    expect journaled().exit_code == 0
    write_file("r", request_lines(last_seat[..2]))
    write_rulings(Map.of_pairs([("1", true)]))
    scenarios.set_disk_fault(:full)
    result = journaled("--rulings rulings")
    expect result.exit_code == 3 and not result.stdout.contains("ruled")
    expect report_of(result).outcomes() == "approved, the run stopped early"
  })
}

test "a reused denial that can't be saved decides nothing" with scenarios, Lab = LabState {} {
  with_requests([], () => {
    expect reusing([:add(:cy, :art)], "--journal j") == ("denied", "2")
    write_file("r", request_lines(full_art + [:add(:cy, :art), :add(:cy, :art)]))
    scenarios.set_disk_fault(:full)
    result = journaled("--reuse-denials")
    expect result.exit_code == 3
    expect report_of(result).outcomes() == "approved, approved, denied, the run stopped early"
  })
}

test "whatever fails on the machine, what was reported or built on survives a power cut"
    with scenarios, Lab = LabState {} {
  set_time_limit(120s)
  samples = last_seat + [:add(:di, :art)]
  rulings = Map<Text, Bool>.of_pairs([("1", false)])
  with_requests(samples, () => {
    // The run under test starts a journal, or else takes over one with a torn end.
    if each(false, true) {
      write_file("r", request_lines(samples[..1]))
      expect journaled().exit_code == 0
      write_file("j", concat([journal_bytes(), "#2\t"]))
      write_file("r", request_lines(samples))
    }

    write_rulings(rulings)
    first = simulate(() => journaled("--timeout 1m --rulings rulings"))
    (safe, seen) = (promised(first.stdout, samples), Lab.events().size)
    scenarios.power_loss()

    // A ruling that's safe no longer needs its file.
    second = journaled(if safe.has("1") { "" } else { "--rulings rulings" })
    expect_one_at_a_time(second, samples, rulings)
    expect not asked_since(seen).any(id => safe.has(id))
  })
}

test "whatever fails on the machine, a reused denial that was reported or built on survives"
    with scenarios, Lab = LabState {} {
  set_time_limit(120s)
  samples = full_art + [:add(:cy, :art), :add(:cy, :art), :add(:cy, :art), :drop(:ann, :art)]
  with_requests(samples, () => {
    first = simulate(() => journaled("--timeout 1m --reuse-denials"))
    expect not asked_since(0).any(id => id == "3" or id == "4")
    (safe, seen) = (promised(first.stdout, samples), Lab.events().size)
    scenarios.power_loss()

    // Without the option, a checker is asked about every repeat that wasn't saved.
    expect_one_at_a_time(journaled(), samples, Map())
    expect not asked_since(seen).any(id => safe.has(id))
  })
}

test "a save that a killed run didn't sync is synced before the next reports it"
    with scenarios, Lab = LabState {} {
  with_requests(last_seat[..1], () => {
    _ = simulate(only: [:process_crash, :crash], () => journaled())
    Exec.only_scripts = true  // From here on no checker starts, so there's no save to sync it.
    reported = journaled().stdout
    scenarios.power_loss()
    expect journaled().stdout == reported
  })
}
