// Runs that a signal cuts short. long_chains.tests and resuming.tests also send signals.
import sim
import server/scenarios
import ../main { interrupted, report_of, with_requests }
import ./batches { last_seat }
import ./lab { Lab, LabState }

test "a signal stops the run, and what was decided is reported" with scenarios, Lab = LabState {} {
  Lab.plan("1", :sleeps(1h))
  with_requests(last_seat, () => {
    report = report_of(interrupted(1m))
    expect report.outcomes() == "approved, the run stopped early, held behind 1, approved"
    expect report.rosters["art"] == ["ann"]
  })
}

test "a check that a signal cuts short has still caused waiting" with scenarios, Lab = LabState {} {
  sim.set_max_delay(0ms)
  Lab.plan("0", :sleeps(1h))
  with_requests(last_seat, () => {
    output = interrupted(1m).stdout
    expect output.contains(`{"class":"art","waiting_ms":120000,"requests_held":2}`)
  })
}
