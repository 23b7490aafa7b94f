// Helpers that run the real main on a simulated machine, and read what it leaves. The tests that
// use them are in runs/, with a file for each topic.
import json { Json }
import server/scenarios {
  CommandResult, HostProcess, read_file_bytes, run_command, start_command, write_file,
}
import ./protocol { Answer }
import ./runs/batches { full_art }
import ./runs/lab { Lab, asked_since, checker }
import ./samples { Class, Sample, Seats, one_at_a_time, roster_in, share_something, to_requests }

pub const university = `{"students": {"ann": 1, "bo": 2, "cy": 3, "di": 4},`
  + `"classes": {"art": 1, "bio": 2, "chem": 3, "drama": 4}}`

pub fn request_lines(samples: [Sample]) -> Text {
  to_requests(samples).map(request => json.encode(request)).join("\n")
}

pub fn with_requests(samples: [Sample], scene: fn()) {
  lines = request_lines(samples)
  files = [("u", university.bytes), ("r", lines.bytes)]
  scenarios.run(main, autostart: false, files: files, other_programs: checker, scene)
}

pub fn write_rulings(rulings: Map<Text, Bool>) {
  lines = rulings.map((id, approved) => json.encode(Answer { id, approved, reason: none }))
  write_file("rulings", lines.join("\n"))
}

pub fn lanes(options: Str = "") -> CommandResult { run_command("-u u -r r {options} checker") }

pub fn journaled(options: Str = "") -> CommandResult { lanes("--journal j --top 0 {options}") }

pub fn start_lanes(options: Str) -> HostProcess { start_command("-u u -r r {options} checker") }

// Starts a run, and sends it SIGTERM after `delay` unless it has ended. It has `limit` to exit.
pub fn run_for(delay: Duration, options: Str, limit: Duration = 10s) -> CommandResult {
  process = start_lanes(options)
  scenarios.wait(delay)
  if process.exit_code() is none { process.signal(:term) }
  exit_code = process.wait_for_exit(limit) else panic("the run outlasted SIGTERM by {limit}")
  CommandResult { exit_code, stdout: process.stdout(), stderr: process.stderr() }
}

// Like `run_for`, but the signal has to be what ends the run.
pub fn interrupted(delay: Duration, options: Str = "", limit: Duration = 10s) -> CommandResult {
  result = run_for(delay, options, limit)
  expect result.exit_code == 143
  result
}

pub data Report is Json {
  decisions: List<Entry>,
  rosters: Map<Text, List<Text>>,
  bottlenecks: List<Bottleneck>,
}

pub data Bottleneck { class: Text, waiting_ms: Int = 0, requests_held: Int = 0 }
pub data Entry { id: Text, outcome: Text, reason: Text = "", ruled: Bool = false }

pub fn report_of(result: CommandResult) -> Report {
  json.decode<Report>(result.stdout) catch e { panic("a bad report: {e}") }
}

pub fn Report.outcomes(self) -> Text {
  @decisions
    .map(entry => if entry.outcome == "undecided" { entry.reason } else { entry.outcome })
    .join(", ")
}

pub fn expect_one_at_a_time(result: CommandResult, samples: [Sample], rulings: Map<Text, Bool>) {
  var seats: Seats = []
  approvals = one_at_a_time(edit seats, to_requests(samples), rulings)
  expect result.exit_code == 0

  report = report_of(result)
  expect report.outcomes()
    == approvals.map(yes => if yes { "approved" } else { "denied" }).join(", ")
  for entry in report.decisions { expect entry.ruled == rulings.has(entry.id) }
  for class in Class.all {
    expect report.rosters[class.name] == roster_in(seats, class.name)
  }

  for id, _ in rulings { expect not Lab.events().has("ask {id}") }
}

pub fn journal_bytes() -> List<u8> { read_file_bytes("j") else panic("there's no journal") }

pub fn expect_refusal(message: Str, options: Str = "") {
  (before, seen) = (journal_bytes(), Lab.events())
  expect journaled(options) == CommandResult { exit_code: 2, stderr: "lanes: {message}\n" }
  expect journal_bytes() == before and Lab.events() == seen
}

// The requests that must be safe once a run has ended: those that it reported as decided, and those
// ahead of any that a checker has seen.
pub fn promised(output: Str, samples: [Sample]) -> List<Text> {
  var ids = List<Text>()
  if json.try_decode<Report>(output) is some(report) {
    for entry in report.decisions {
      if entry.outcome != "undecided" { ids.push(entry.id) }
    }
  }

  requests = to_requests(samples)
  for index, request in requests {
    if not Lab.events().has("ask {request.id}") { continue }
    for earlier in requests[..index] {
      if share_something(earlier, request) { ids.push(earlier.id) }
    }
  }

  ids
}

// Runs these after `full_art`, and returns their outcomes and which of them a checker was asked
// about.
pub fn reusing(samples: List<Sample>, options: Str = "") -> (Text, Text) {
  write_file("r", request_lines(full_art + samples))
  seen = Lab.events().size
  report = report_of(lanes("--reuse-denials {options}"))
  outcomes = Report { ..report, decisions: copy report.decisions[2..] }.outcomes()
  (outcomes, asked_since(seen).filter(id => id != "0" and id != "1").sorted().join(" "))
}
