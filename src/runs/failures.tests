// Checkers that fail, or can't start.
import json
import server/scenarios { write_file }
import ../main { expect_one_at_a_time, lanes, report_of, university, with_requests }
import ../requests { Request }
import ../samples { Class, Sample, Seats, one_at_a_time, roster_in, share_something, to_requests }
import ./batches { Batch, PoolSize, Try, last_seat }
import ./lab { Lab, LabState, Quirk }

test "a request keeps its place while it's tried again" with scenarios, Lab = LabState {} {
  quirk: Quirk = each(:crashes, :babbles, :sleeps(1h))
  for _ in 0..2 { Lab.plan("1", quirk) }
  with_requests(last_seat, () => {
    result = lanes("--timeout 10s")
    expect result.exit_code == 0 and result.stderr.count("; trying again\n") == 2
    expect report_of(result).outcomes() == "approved, approved, denied, approved"
    expect Lab.events().last_items(4) == ["ask 1", "answer 1", "ask 2", "answer 2"]
  })
}

test "giving up on a request doesn't give its seat to a later one"
    with scenarios, Lab = LabState {} {
  for _ in 0..3 { Lab.plan("1", :crashes) }
  with_requests(last_seat, () => {
    result = lanes()
    expect result.exit_code == 1 and not Lab.events().has("ask 2")
    expect result.stderr.contains("lanes: request 1: the checker exited with code 9; giving up\n")
    expect report_of(result).outcomes()
      == "approved, the checker exited with code 9, held behind 1, approved"
    expect report_of(result).rosters["art"] == ["ann"]
  })
}

test "with no retries, a request is asked about once" with scenarios, Lab = LabState {} {
  Lab.plan("0", :crashes)
  with_requests([:add(:ann, :art)], () => {
    expect lanes("--retries 0").exit_code == 1 and Lab.events() == ["ask 0"]
  })
}

test "a checker may exit after each answer" with scenarios, Lab = LabState {} {
  for id in 0..4 { Lab.plan("{id}", :quits_afterward) }
  with_requests(last_seat, () => {
    expect report_of(lanes("--retries 1")).outcomes() == "approved, approved, denied, approved"
  })
}

test "a checker that can't start decides nothing" with scenarios, Lab = LabState {} {
  with_requests([:add(:ann, :art)], () => {
    Exec.only_scripts = true
    result = lanes()
    expect result.exit_code == 1 and report_of(result).outcomes() == "the run stopped early"
    expect result.stderr
      == "lanes: can't start checker: no such file or folder\nlanes: undecided requests: 1 of 1\n"
  })
}

test "whatever the checkers do, the report matches one at a time" (batch: Batch, size: PoolSize)
    with scenarios, Lab = LabState {} {
  for index, (_, first, second) in batch {
    for attempt in [first, second] { Lab.plan("{index}", attempt.quirk) }
  }

  samples = batch.map(item => item.0)
  with_requests(samples, () => {
    // Besides its own two failures, a request may meet a checker that's on its way out.
    expect_one_at_a_time(lanes("-j {size} --timeout 10s --retries 3"), samples, Map())
  })
}

// A try that ends with no timeout, and can't cost the next request a try.
type IsolatedTry = Try where it is not :hang | :quit

type OneTryBatch = List<(Sample, IsolatedTry)> where it.size <= 12

test "giving up holds back just what's behind, and a second run finishes the job" (
  batch: OneTryBatch,
  size: PoolSize,
) with scenarios, Lab = LabState {} {
  samples = batch.map(item => item.0)
  requests = to_requests(samples)
  var seats: Seats = [], left = List<Request>(), held = List<Text>()
  outcomes = one_at_a_time(edit seats, requests).map(yes => if yes { "approved" } else { "denied" })
  for index, (_, attempt) in batch {
    request = requests[index]
    if left.any(earlier => share_something(earlier, request)) {
      held.push(request.id)
      left.push(request)
    } else {
      Lab.plan(request.id, attempt.quirk)
      if attempt is :crash | :babble | :ramble { left.push(request) }
    }
  }

  with_requests(samples, () => {
    result = lanes("-j {size} --retries 0 --max-answer 100")
    first = report_of(result)
    expect result.exit_code == if left.is_empty() { 0 } else { 1 }
    expect not held.any(id => Lab.events().has("ask {id}"))
    for index, request in requests {
      expected = if left.has(request) { "undecided" } else { outcomes[index] }
      expect first.decisions[index].outcome == expected
    }

    // This is how README.md says to finish an incomplete run.
    write_file("u", "{university.trim_suffix("}")}, \"rosters\": {json.encode(first.rosters)}}")
    write_file("r", left.map(request => json.encode(request)).join("\n"))
    second = report_of(lanes("-j {size}"))
    expect second.decisions.size == left.size
    for entry in second.decisions {
      expect entry.outcome == outcomes[entry.id.to_int() else panic("an id is a position")]
    }

    for class in Class.all {
      expect second.rosters[class.name] == roster_in(seats, class.name)
    }
  })
}

test "whatever fails on the machine, nobody jumps the queue" with scenarios, Lab = LabState {} {
  Lab.plan("1", :crashes)
  with_requests(last_seat, () => {
    result = simulate(() => lanes("--timeout 1m"))
    if result.stdout.is_empty() {
      expect result.exit_code != 0
      return
    }

    // The queue for art may have stopped anywhere, but what was decided is the front of it.
    report = report_of(result)
    art = report.decisions[..3].map(entry => entry.outcome)
    decided = art.count(outcome => outcome != "undecided")
    expect art[..decided].join(" ") == ["approved", "approved", "denied"][..decided].join(" ")
    expect report.rosters["art"].join(" ") == ["ann", "bo"].first_items(decided).join(" ")

    // SIGKILL or SIGTERM may come once everything is decided, and the run then ends by that signal.
    if result.exit_code is not 137 | 143 {
      expect (result.exit_code == 0) == report.decisions.all(entry => entry.outcome != "undecided")
    }
  })
}
