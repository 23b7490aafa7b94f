// Going on from a journal.
import sim
import server/scenarios { CommandResult, write_file }
import ../main {
  Bottleneck, expect_one_at_a_time, journal_bytes, journaled, lanes, promised, report_of,
  request_lines, start_lanes, with_requests, write_rulings,
}
import ./batches { Arrivals, PoolSize, RuledBatch, Seconds, last_seat, rulings_in }
import ./lab { Lab, LabState, asked_since }

test "a later run asks about just the unsaved requests, with fresh tries"
    with scenarios, Lab = LabState {} {
  sim.set_max_delay(0ms)
  for _ in 0..5 { Lab.plan("1", :crashes) }
  with_requests(last_seat, () => {
    if each(false, true) { write_file("j", "") }
    expect journaled().exit_code == 1
    seen = Lab.events().size
    second = lanes("--journal j")
    expect_one_at_a_time(second, last_seat, Map())
    expect asked_since(seen) == ["1", "1", "1", "2"]

    // That's this run's check of request 1, and the 2 ms that the simulated disk takes to save it.
    expect report_of(second).bottlenecks
      == [Bottleneck { class: "art", waiting_ms: 1002, requests_held: 1 }]

    // Now nothing needs a checker.
    (started, saved) = (Exec.calls.size, journal_bytes())
    third = report_of(lanes("--journal j"))
    expect third.decisions == report_of(second).decisions and third.bottlenecks.is_empty()
    expect Exec.calls.size == started and journal_bytes() == saved
  })
}

test "a damaged last save is discarded with a warning" with scenarios, Lab = LabState {} {
  with_requests(last_seat[..3], () => {
    first = journaled()
    (whole, seen) = (journal_bytes(), Lab.events().size)
    write_file("j", whole[..whole.size - 40])
    expect journaled() == CommandResult {
      stdout: first.stdout,
      stderr: "lanes: j: discarding a damaged last save; its requests will be handled again\n",
    }

    expect asked_since(seen) == ["2"] and journal_bytes() == whole
  })
}

type Stop = sigterm | sigkill | power_cut | full_disk

// Each day some more requests arrive, and a run is stopped after some time.
type Days = List<(Arrivals, Stop, Seconds)> where it.size <= 4

test "any series of stopped and resumed runs ends as one at a time does" (
  batch: RuledBatch,
  days: Days,
  size: PoolSize,
) with scenarios, Lab = LabState {} {
  for index, (_, attempt, _) in batch { Lab.plan("{index}", attempt.quirk) }

  samples = batch.map(item => item.0)
  options = "-j {size} --timeout 10s --rulings rulings"
  with_requests([], () => {
    var count = 0, safe = List<Text>()
    for (arrivals, stop, seconds) in days {
      count += arrivals
      write_file("r", request_lines(samples.first_items(count)))
      write_rulings(rulings_in(batch.first_items(count)))
      seen = Lab.events().size
      process = start_lanes("--journal j --retries 0 {options}")
      scenarios.wait(1ms * seconds * seconds * seconds)
      if process.exit_code() is none {
        match stop {
          :sigterm => process.signal(:term)
          :sigkill => process.signal(:kill)
          :power_cut => scenarios.power_loss()
          :full_disk => scenarios.set_disk_fault(:full, optional: true)
        }
      }

      expect process.wait_for_exit(10m) is some(code) and code != 2
      scenarios.set_disk_fault(:ok)
      expect not asked_since(seen).any(id => safe.has(id))
      safe.append(promised(process.stdout(), samples))
    }

    write_file("r", request_lines(samples))
    write_rulings(rulings_in(batch))
    seen = Lab.events().size
    last = journaled(options)
    expect_one_at_a_time(last, samples, rulings_in(batch))
    expect journaled() == CommandResult { stdout: last.stdout }
    expect not asked_since(seen).any(id => safe.has(id))
  })
}
