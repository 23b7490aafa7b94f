// These tests run the real main on a simulated machine, with a checker that's written in Stet.
import exec
import io
import json { Json }
import sim
import tasks
import server/scenarios {
  CommandResult, HostProcess, read_file_bytes, run_command, start_command, write_file,
}
import ./protocol { Answer, Question }
import ./requests { Request }
import ./samples {
  Class, Sample, Seats, allows, one_at_a_time, roster_in, share_something, to_requests, unspared,
}

// What the checker does about a request, besides applying `samples.allows`.
type Quirk = sleeps(Duration) | crashes | babbles | rambles | quits_afterward

shared port Lab = LabState { plan, begin, answer, events, check_time }

// The quirks that have yet to be used for each id, and what the checkers have done, in order.
type LabState {
  quirks: Map<Text, Deque<Quirk>> = Map(),
  log: List<Text> = [],
  first_asked: Map<Text, MonotonicTime> = Map(),
  answered: Map<Text, MonotonicTime> = Map(),
}

fn LabState.plan(edit self, id: Str, quirk: Quirk) {
  @quirks.get_or_insert(id, Deque()).push_back(quirk)
}

fn LabState.events(self) -> List<Text> { @log }

fn LabState.begin(edit self, id: Str, now: MonotonicTime) -> Quirk {
  @log.push("ask {id}")
  _ = @first_asked.get_or_insert(id, now)
  _ = @answered.swap_remove(id)  // It's being asked again, so an earlier answer didn't count.
  @quirks.get_or_insert(id, Deque()).pop_front() else :sleeps(1s)
}

fn LabState.answer(edit self, id: Str, now: MonotonicTime) {
  @log.push("answer {id}")
  @answered[id] = now
}

// How long the checkers have had this request for, if they've seen it.
fn LabState.check_time(self, id: Str, now: MonotonicTime) -> Duration? {
  (@answered.get(id) else now) - try @first_asked.get(id)
}

fn checker(_name: Str) -> u8 {
  var reader = io.stdin()
  while (reader.read_line() catch _ { return 1 }) is some(line) {
    question = json.decode<Question>(line) catch e { panic("a bad question: {e}") }
    quirk = Lab.begin(question.id, Clock.monotonic())
    match quirk {
      :sleeps(time) => { _ = tasks.sleep(time) }
      :crashes => return 9
      :babbles => io.write_stdout("thinking\n") catch _ { return 1 }
      :rambles => {
        io.write_stdout("x".repeat(1000)) catch _ { return 1 }
        _ = tasks.sleep(1000h)
      }
      :quits_afterward => {}
    }

    request = Request {
      id: question.id,
      student: question.student.name,
      drop: question.drop?.name,
      add: question.add?.name,
    }

    approved = allows(request, question.add?.roster.size else 0, question.student.classes.size)
    Lab.answer(question.id, Clock.monotonic())
    answer = Answer { id: question.id, approved, reason: if approved { none } else { "no room" } }
    io.write_stdout(json.encode(answer) + "\n") catch _ { return 1 }
    if quirk is :quits_afterward { break }
  }

  0
}

const university = `{"students": {"ann": 1, "bo": 2, "cy": 3, "di": 4},`
  + `"classes": {"art": 1, "bio": 2, "chem": 3, "drama": 4}}`

fn request_lines(samples: [Sample]) -> Text {
  to_requests(samples).map(request => json.encode(request)).join("\n")
}

fn with_requests(samples: [Sample], scene: fn()) {
  lines = request_lines(samples)
  files = [("u", university.bytes), ("r", lines.bytes)]
  scenarios.run(main, autostart: false, files: files, other_programs: checker, scene)
}

fn lanes(options: Str = "") -> CommandResult { run_command("-u u -r r {options} checker") }

fn start_lanes(options: Str) -> HostProcess { start_command("-u u -r r {options} checker") }

// Starts a run, and sends it SIGTERM after `delay` unless it has ended. It has `limit` to exit.
fn run_for(delay: Duration, options: Str, limit: Duration = 10s) -> CommandResult {
  process = start_lanes(options)
  scenarios.wait(delay)
  if process.exit_code() is none { process.signal(:term) }
  exit_code = process.wait_for_exit(limit) else panic("the run outlasted SIGTERM by {limit}")
  CommandResult { exit_code, stdout: process.stdout(), stderr: process.stderr() }
}

// Like `run_for`, but the signal has to be what ends the run.
fn interrupted(delay: Duration, options: Str = "", limit: Duration = 10s) -> CommandResult {
  result = run_for(delay, options, limit)
  expect result.exit_code == 143
  result
}

data Report is Json {
  decisions: List<Entry>,
  rosters: Map<Text, List<Text>>,
  bottlenecks: List<Bottleneck>,
}

data Bottleneck { class: Text, waiting_ms: Int = 0, requests_held: Int = 0 }
data Entry { id: Text, outcome: Text, reason: Text = "", ruled: Bool = false }

fn report_of(result: CommandResult) -> Report {
  json.decode<Report>(result.stdout) catch e { panic("a bad report: {e}") }
}

fn Report.outcomes(self) -> Text {
  @decisions
    .map(entry => if entry.outcome == "undecided" { entry.reason } else { entry.outcome })
    .join(", ")
}

const last_seat: List<Sample> = [
  :add(:ann, :art),
  :add(:bo, :art),
  :add(:cy, :art),
  :add(:di, :bio),
]

test "the last seat goes to the earlier request" with scenarios, Lab = LabState {} {
  sim.set_max_delay(0ms)
  with_requests(last_seat, () => {
    expect lanes() == CommandResult {
      stdout: """
        \{
          "decisions": [
            \{"id":"0","outcome":"approved"},
            \{"id":"1","outcome":"approved"},
            \{"id":"2","outcome":"denied","reason":"no room"},
            \{"id":"3","outcome":"approved"}
          ],
          "rosters": \{
            "art":["ann","bo"],
            "bio":["di"],
            "chem":[],
            "drama":[]
          },
          "bottlenecks": [
            \{"class":"art","waiting_ms":3000,"requests_held":2}
          ]
        }

        """,
    }
  })
}

test "a slow request holds up only those that it conflicts with" with scenarios, Lab = LabState {} {
  Lab.plan("0", :sleeps(10s))
  with_requests([:add(:ann, :art), :add(:bo, :art), :add(:cy, :bio), :add(:di, :bio)], () => {
    expect lanes().exit_code == 0
    expect Lab.events()[2..].join(", ") == "answer 2, ask 3, answer 3, answer 0, ask 1, answer 1"
    expect Exec.calls.size == 2
  })
}

test "one checker takes the longest chain first" with scenarios, Lab = LabState {} {
  with_requests([:add(:ann, :art), :add(:bo, :bio), :add(:cy, :bio)], () => {
    expect lanes("-j 1").exit_code == 0
    expect Lab.events().join(", ") == "ask 1, answer 1, ask 0, answer 0, ask 2, answer 2"
  })
}

test "a request keeps its place while it's tried again" with scenarios, Lab = LabState {} {
  quirk: Quirk = each(:crashes, :babbles, :sleeps(1h))
  for _ in 0..2 { Lab.plan("1", quirk) }
  with_requests(last_seat, () => {
    result = lanes("--timeout 10s")
    expect result.exit_code == 0 and result.stderr.count("; trying again\n") == 2
    expect report_of(result).outcomes() == "approved, approved, denied, approved"
    expect Lab.events().last_items(4) == ["ask 1", "answer 1", "ask 2", "answer 2"]
  })
}

test "giving up on a request doesn't give its seat to a later one"
    with scenarios, Lab = LabState {} {
  for _ in 0..3 { Lab.plan("1", :crashes) }
  with_requests(last_seat, () => {
    result = lanes()
    expect result.exit_code == 1 and not Lab.events().has("ask 2")
    expect result.stderr.contains("lanes: request 1: the checker exited with code 9; giving up\n")
    expect report_of(result).outcomes()
      == "approved, the checker exited with code 9, held behind 1, approved"
    expect report_of(result).rosters["art"] == ["ann"]
  })
}

test "with no retries, a request is asked about once" with scenarios, Lab = LabState {} {
  Lab.plan("0", :crashes)
  with_requests([:add(:ann, :art)], () => {
    expect lanes("--retries 0").exit_code == 1 and Lab.events() == ["ask 0"]
  })
}

test "a checker may exit after each answer" with scenarios, Lab = LabState {} {
  for id in 0..4 { Lab.plan("{id}", :quits_afterward) }
  with_requests(last_seat, () => {
    expect report_of(lanes("--retries 1")).outcomes() == "approved, approved, denied, approved"
  })
}

// How a try goes. Each kind of failure is here, and answers that overtake each other.
table Try | quirk: Quirk {
  quick   | :sleeps(1ms)
  slow    | :sleeps(5s)
  hang    | :sleeps(1h)
  crash   | :crashes
  babble  | :babbles
  ramble  | :rambles
  quit    | :quits_afterward
}

// Each request has a first and a second try.
type Batch = List<(Sample, Try, Try)> where it.size <= 12

type PoolSize = Int where 1 <= it <= 4

// How many requests arrive in a day.
type Arrivals = Int where 1 <= it <= 4

test "whatever the checkers do, the report matches one at a time" (batch: Batch, size: PoolSize)
    with scenarios, Lab = LabState {} {
  for index, (_, first, second) in batch {
    for attempt in [first, second] { Lab.plan("{index}", attempt.quirk) }
  }

  samples = batch.map(item => item.0)
  with_requests(samples, () => {
    // Besides its own two failures, a request may meet a checker that's on its way out.
    expect_one_at_a_time(lanes("-j {size} --timeout 10s --retries 3"), samples, Map())
  })
}

// A try that ends with no timeout, and can't cost the next request a try.
type IsolatedTry = Try where it is not :hang | :quit

type OneTryBatch = List<(Sample, IsolatedTry)> where it.size <= 12

test "giving up holds back just what's behind, and a second run finishes the job" (
  batch: OneTryBatch,
  size: PoolSize,
) with scenarios, Lab = LabState {} {
  samples = batch.map(item => item.0)
  requests = to_requests(samples)
  var seats: Seats = [], left = List<Request>(), held = List<Text>()
  outcomes = one_at_a_time(edit seats, requests).map(yes => if yes { "approved" } else { "denied" })
  for index, (_, attempt) in batch {
    request = requests[index]
    if left.any(earlier => share_something(earlier, request)) {
      held.push(request.id)
      left.push(request)
    } else {
      Lab.plan(request.id, attempt.quirk)
      if attempt is :crash | :babble | :ramble { left.push(request) }
    }
  }

  with_requests(samples, () => {
    result = lanes("-j {size} --retries 0 --max-answer 100")
    first = report_of(result)
    expect result.exit_code == if left.is_empty() { 0 } else { 1 }
    expect not held.any(id => Lab.events().has("ask {id}"))
    for index, request in requests {
      expected = if left.has(request) { "undecided" } else { outcomes[index] }
      expect first.decisions[index].outcome == expected
    }

    // This is how README.md says to finish an incomplete run.
    write_file("u", "{university.trim_suffix("}")}, \"rosters\": {json.encode(first.rosters)}}")
    write_file("r", left.map(request => json.encode(request)).join("\n"))
    second = report_of(lanes("-j {size}"))
    expect second.decisions.size == left.size
    for entry in second.decisions {
      expect entry.outcome == outcomes[entry.id.to_int() else panic("an id is a position")]
    }

    for class in Class.all {
      expect second.rosters[class.name] == roster_in(seats, class.name)
    }
  })
}

test "a signal stops the run, and what was decided is reported" with scenarios, Lab = LabState {} {
  Lab.plan("1", :sleeps(1h))
  with_requests(last_seat, () => {
    report = report_of(interrupted(1m))
    expect report.outcomes() == "approved, the run stopped early, held behind 1, approved"
    expect report.rosters["art"] == ["ann"]
  })
}

test "the class with the slowest queue is listed first" with scenarios, Lab = LabState {} {
  Lab.plan("2", :sleeps(5s))
  with_requests([:add(:ann, :art), :add(:bo, :art), :add(:cy, :bio), :add(:di, :bio)], () => {
    output = lanes("--top 1").stdout
    expect output.contains(`{"class":"bio",`) and not output.contains(`{"class":"art",`)
  })
}

test "--top 0 lists no bottlenecks" with scenarios, Lab = LabState {} {
  with_requests(last_seat, () => {
    expect lanes("--top 0").stdout.ends_with("  \"bottlenecks\": []\n}\n")
    expect lanes("--top {Int.max_value()}").stdout.contains(`{"class":"art",`)
    expect lanes("--top -1").exit_code == 2
  })
}

test "a check that a signal cuts short has still caused waiting" with scenarios, Lab = LabState {} {
  sim.set_max_delay(0ms)
  Lab.plan("0", :sleeps(1h))
  with_requests(last_seat, () => {
    output = interrupted(1m).stdout
    expect output.contains(`{"class":"art","waiting_ms":120000,"requests_held":2}`)
  })
}

type Seconds = Int where 0 <= it <= 30

test "however far a run gets, the bottlenecks add up the waiting that the checkers saw" (
  batch: Batch,
  size: PoolSize,
  seconds: Seconds,
) with scenarios, Lab = LabState {} {
  sim.set_max_delay(0ms)
  for index, (_, first, second) in batch {
    for attempt in [first, second] { Lab.plan("{index}", attempt.quirk) }
  }

  samples = batch.map(item => item.0)
  with_requests(samples, () => {
    delay = 1s * seconds + 500ms
    stopped = Clock.monotonic() + delay
    listed = report_of(run_for(delay, "-j {size} --timeout 10s --retries 3")).bottlenecks
    for class in Class.all {
      queue = to_requests(samples)
        .filter(request => { request.add == class.name or request.drop == class.name })

      var expected = Bottleneck { class: class.name }
      for position in 0..queue.size {
        ahead = queue[..position].filter_map(request => Lab.check_time(request.id, stopped))
        expected.waiting_ms += ahead.sum(time => time.ms())
        expected.requests_held += Int(not ahead.is_empty())
      }

      expect listed.filter(entry => entry.class == class.name)
        == if expected.requests_held > 0 { [expected] } else { [] }
    }
  })
}

test "no requests need no checker" with scenarios, Lab = LabState {} {
  with_requests([], () => {
    expect report_of(lanes()).decisions.is_empty() and Exec.calls.is_empty()
  })
}

test "a checker that can't start decides nothing" with scenarios, Lab = LabState {} {
  with_requests([:add(:ann, :art)], () => {
    Exec.only_scripts = true
    result = lanes()
    expect result.exit_code == 1 and report_of(result).outcomes() == "the run stopped early"
    expect result.stderr
      == "lanes: can't start checker: no such file or folder\nlanes: undecided requests: 1 of 1\n"
  })
}

test "a request causes no more waiting once it's given up on" with scenarios, Lab = LabState {} {
  sim.set_max_delay(0ms)
  Lab.plan("0", :rambles)
  Lab.plan("3", :sleeps(1m))
  with_requests(last_seat, () => {
    expect report_of(lanes("--retries 0 --max-answer 100")).bottlenecks
      == [Bottleneck { class: "art", waiting_ms: 0, requests_held: 2 }]
  })
}

test "a request that reached no checker has caused no waiting" with scenarios, Lab = LabState {} {
  with_requests(last_seat, () => {
    Exec.only_scripts = true
    expect report_of(lanes()).bottlenecks.is_empty()
  })
}

test "bad input is refused before any checker starts" with scenarios, Lab = LabState {} {
  with_requests(last_seat, () => {
    for option in ["-j 0", "--retries -1", "--timeout 0s", "--max-answer 0"] {
      expect lanes(option).exit_code == 2
    }

    expect run_command("-u x -r r checker")
      == CommandResult { exit_code: 2, stderr: "lanes: x: no such file or folder\n" }
    write_file("r", "\n" + `{"id": "a", "student": "zed", "add": "art"}`)
    expect lanes()
      == CommandResult { exit_code: 2, stderr: "lanes: r:2: unknown student \"zed\"\n" }
    expect Exec.calls.is_empty()
  })
}

test "an option that's given twice is refused by name, in any spelling"
    with scenarios, Lab = LabState {} {
  // `lanes` has already given -u and -r.
  (options, name): (Str, Str) = each(
    ("-u u", "--university"),
    ("--university u", "--university"),
    ("-rr", "--requests"),
    ("--requests late", "--requests"),
    ("--journal j --journal j", "--journal"),
    ("--journal j --rulings mon --rulings=tue", "--rulings"),
    ("--checkers 4 -j4", "--checkers"),
    ("-j 1 --checkers 2", "--checkers"),
    ("--retries 2 --retries 2", "--retries"),
    ("--timeout 5s --timeout 6s", "--timeout"),
    ("--max-answer 99 --max-answer 99", "--max-answer"),
    ("--top 0 --top 1", "--top"),
  )
  with_requests(last_seat, () => {
    for file in ["late", "mon", "tue"] { write_file(file, "") }
    result = lanes(options)
    expect result.exit_code == 2 and result.stdout.is_empty()
    expect result.stderr.contains("lanes: {name} was given twice")
    expect Exec.calls.is_empty() and read_file_bytes("j") is none
  })
}

test "the checker's own arguments may repeat" with scenarios, Lab = LabState {} {
  with_requests(last_seat, () => {
    write_file("mon", `{"id":"1","approved":false}`)
    result = run_command("-u u -r r --rulings mon checker --rulings a --rulings b")
    expect report_of(result).outcomes() == "approved, denied, approved, approved"
    expect Exec.calls[0].join(" ") == "checker --rulings a --rulings b"
  })
}

test "whatever fails on the machine, nobody jumps the queue" with scenarios, Lab = LabState {} {
  Lab.plan("1", :crashes)
  with_requests(last_seat, () => {
    result = simulate(() => lanes("--timeout 1m"))
    if result.stdout.is_empty() {
      expect result.exit_code != 0
      return
    }

    // The queue for art may have stopped anywhere, but what was decided is the front of it.
    report = report_of(result)
    art = report.decisions[..3].map(entry => entry.outcome)
    decided = art.count(outcome => outcome != "undecided")
    expect art[..decided].join(" ") == ["approved", "approved", "denied"][..decided].join(" ")
    expect report.rosters["art"].join(" ") == ["ann", "bo"].first_items(decided).join(" ")

    // SIGKILL or SIGTERM may come once everything is decided, and the run then ends by that signal.
    if result.exit_code is not 137 | 143 {
      expect (result.exit_code == 0) == report.decisions.all(entry => entry.outcome != "undecided")
    }
  })
}

fn write_rulings(rulings: Map<Text, Bool>) {
  lines = rulings.map((id, approved) => json.encode(Answer { id, approved, reason: none }))
  write_file("rulings", lines.join("\n"))
}

test "a ruling frees those behind a request that crashes every checker"
    with scenarios, Lab = LabState {} {
  for _ in 0..3 { Lab.plan("1", :crashes) }
  with_requests(last_seat, () => {
    write_file("rulings", `{"id":"1","approved":false,"reason":"too late"}`)
    result = lanes("--rulings rulings")
    expect result.exit_code == 0 and not Lab.events().has("ask 1")
    expect report_of(result).outcomes() == "approved, denied, approved, approved"
    expect result.stdout.contains(`{"id":"1","outcome":"denied","reason":"too late","ruled":true}`)
    expect result.stdout.count("ruled") == 1
  })
}

test "a ruling waits for its turn, but not for a checker" with scenarios, Lab = LabState {} {
  Lab.plan("1", :sleeps(1h))
  samples: List<Sample> = [
    :add(:ann, :art),
    :add(:bo, :art),
    :add(:cy, :art),
    :add(:ann, :bio),
    :add(:di, :chem),
  ]
  with_requests(samples, () => {
    write_rulings(Map.of_pairs([("2", true), ("3", true), ("4", false)]))
    report = report_of(interrupted(1m, "-j 1 --rulings rulings"))
    expect report.outcomes() == "approved, the run stopped early, held behind 1, approved, denied"
    expect report.decisions.map(entry => entry.ruled) == [false, false, false, true, true]
  })
}

test "rulings start no checker and cause no waiting, and can't do the impossible"
    with scenarios, Lab = LabState {} {
  with_requests([:add(:ann, :art), :add(:ann, :art)], () => {
    write_rulings(Map.of_pairs([("1", true), ("0", true)]))
    report = report_of(lanes("--rulings rulings"))
    expect report.decisions[1] == Entry {
      id: "1",
      outcome: "denied",
      reason: "the student is already in the class to add",
      ruled: true,
    }

    expect report.bottlenecks.is_empty() and Exec.calls.is_empty()
  })
}

test "bad rulings are refused before any checker starts" with scenarios, Lab = LabState {} {
  with_requests(last_seat, () => {
    expect lanes("--rulings rulings")
      == CommandResult { exit_code: 2, stderr: "lanes: rulings: no such file or folder\n" }
    write_rulings(Map.of_pairs([("0", true), ("9", true)]))
    expect lanes("--rulings rulings")
      == CommandResult { exit_code: 2, stderr: "lanes: rulings:2: unknown request \"9\"\n" }
    expect Exec.calls.is_empty()
  })
}

// Each request has a first try, and may have a ruling.
type RuledBatch = List<(Sample, Try, Bool?)> where it.size <= 12

fn rulings_in(batch: [(Sample, Try, Bool?)]) -> Map<Text, Bool> {
  var rulings = Map<Text, Bool>()
  for index, (_, _, ruling) in batch {
    if ruling is some(approved) { rulings["{index}"] = approved }
  }

  rulings
}

fn expect_one_at_a_time(result: CommandResult, samples: [Sample], rulings: Map<Text, Bool>) {
  var seats: Seats = []
  approvals = one_at_a_time(edit seats, to_requests(samples), rulings)
  expect result.exit_code == 0

  report = report_of(result)
  expect report.outcomes()
    == approvals.map(yes => if yes { "approved" } else { "denied" }).join(", ")
  for entry in report.decisions { expect entry.ruled == rulings.has(entry.id) }
  for class in Class.all {
    expect report.rosters[class.name] == roster_in(seats, class.name)
  }

  for id, _ in rulings { expect not Lab.events().has("ask {id}") }
}

test "with any rulings, the report matches one at a time" (batch: RuledBatch, size: PoolSize)
    with scenarios, Lab = LabState {} {
  for index, (_, attempt, _) in batch { Lab.plan("{index}", attempt.quirk) }

  samples = batch.map(item => item.0)
  with_requests(samples, () => {
    write_rulings(rulings_in(batch))
    result = lanes("-j {size} --timeout 10s --rulings rulings")
    expect_one_at_a_time(result, samples, rulings_in(batch))
  })
}

fn journaled(options: Str = "") -> CommandResult { lanes("--journal j --top 0 {options}") }

fn journal_bytes() -> List<u8> { read_file_bytes("j") else panic("there's no journal") }

fn asked_since(event_count: Size) -> List<Text> {
  Lab.events()[event_count..].filter_map(event => event.strip_prefix("ask ").map(id => "{id}"))
}

test "a later run asks about just the unsaved requests, with fresh tries"
    with scenarios, Lab = LabState {} {
  sim.set_max_delay(0ms)
  for _ in 0..5 { Lab.plan("1", :crashes) }
  with_requests(last_seat, () => {
    if each(false, true) { write_file("j", "") }
    expect journaled().exit_code == 1
    seen = Lab.events().size
    second = lanes("--journal j")
    expect_one_at_a_time(second, last_seat, Map())
    expect asked_since(seen) == ["1", "1", "1", "2"]

    // That's this run's check of request 1, and the 2 ms that the simulated disk takes to save it.
    expect report_of(second).bottlenecks
      == [Bottleneck { class: "art", waiting_ms: 1002, requests_held: 1 }]

    // Now nothing needs a checker.
    (started, saved) = (Exec.calls.size, journal_bytes())
    third = report_of(lanes("--journal j"))
    expect third.decisions == report_of(second).decisions and third.bottlenecks.is_empty()
    expect Exec.calls.size == started and journal_bytes() == saved
  })
}

test "a damaged last save is discarded with a warning" with scenarios, Lab = LabState {} {
  with_requests(last_seat[..3], () => {
    first = journaled()
    (whole, seen) = (journal_bytes(), Lab.events().size)
    write_file("j", whole[..whole.size - 40])
    expect journaled() == CommandResult {
      stdout: first.stdout,
      stderr: "lanes: j: discarding a damaged last save; its requests will be handled again\n",
    }

    expect asked_since(seen) == ["2"] and journal_bytes() == whole
  })
}

fn expect_refusal(message: Str, options: Str = "") {
  (before, seen) = (journal_bytes(), Lab.events())
  expect journaled(options) == CommandResult { exit_code: 2, stderr: "lanes: {message}\n" }
  expect journal_bytes() == before and Lab.events() == seen
}

test "a refusal leaves the journal as it was, torn end and all" with scenarios, Lab = LabState {} {
  with_requests(last_seat[..3], () => {
    expect journaled().exit_code == 0
    started = Exec.calls.size
    torn = copy journal_bytes()[..journal_bytes().size - 40]
    write_file("j", torn)
    write_rulings(Map.of_pairs([("1", true)]))
    expect_refusal(
      `j: the decision on "1" has to stand, but a new ruling would replace it`,
      "--rulings rulings",
    )

    write_file("r", request_lines(last_seat[..1]))
    expect_refusal(`j: the decision on "1" has to stand, but its request is missing`)
    write_file("j", concat([torn[..60], "?", torn[61..]]))
    expect_refusal("j: save 1 is damaged, and not by a crash")
    write_file("j", university)
    expect_refusal("j: it isn't a journal")
    expect lanes("--journal missing/j")
      == CommandResult { exit_code: 2, stderr: "lanes: missing/j: no such file or folder\n" }
    expect Exec.calls.size == started
  })
}

test "a journal is refused while another run has it, and not once that's killed"
    with scenarios, Lab = LabState {} {
  Lab.plan("1", :sleeps(1h))
  with_requests(last_seat, () => {
    first = start_lanes("--journal j")
    scenarios.wait(1m)
    expect_refusal("j: another run is using it")
    first.signal(:kill)
    expect first.wait_for_exit(1s) == 137

    seen = Lab.events().size
    expect_one_at_a_time(journaled(), last_seat, Map())
    expect asked_since(seen) == ["1", "2"]
  })
}

test "a save that fails stops the run, and only what was saved is reported"
    with scenarios, Lab = LabState {} {
  Lab.plan("1", :sleeps(2m))
  Lab.plan("3", :sleeps(1h))
  with_requests(last_seat, () => {
    process = start_lanes("--journal j")
    scenarios.wait(1m)
    scenarios.set_disk_fault(each(:full, :error))
    expect process.wait_for_exit(2m) == 3 and not Lab.events().has("ask 2")
    expect process.stderr().starts_with("lanes: can't save to j: ")
    report = report_of(CommandResult { stdout: process.stdout() })
    expect report.outcomes()
      == "approved, the run stopped early, held behind 1, the run stopped early"
    expect report.rosters["art"] == ["ann"]

    scenarios.set_disk_fault(:ok)
    expect_one_at_a_time(journaled(), last_seat, Map())
  })
}

test "a ruling that can't be saved decides nothing" with scenarios, Lab = LabState {} {
  with_requests(last_seat[..1], () => {
    expect journaled().exit_code == 0
    write_file("r", request_lines(last_seat[..2]))
    write_rulings(Map.of_pairs([("1", true)]))
    scenarios.set_disk_fault(:full)
    result = journaled("--rulings rulings")
    expect result.exit_code == 3 and not result.stdout.contains("ruled")
    expect report_of(result).outcomes() == "approved, the run stopped early"
  })
}

// The requests that must be safe once a run has ended: those that it reported as decided, and those
// ahead of any that a checker has seen.
fn promised(output: Str, samples: [Sample]) -> List<Text> {
  var ids = List<Text>()
  if json.try_decode<Report>(output) is some(report) {
    for entry in report.decisions {
      if entry.outcome != "undecided" { ids.push(entry.id) }
    }
  }

  requests = to_requests(samples)
  for index, request in requests {
    if not Lab.events().has("ask {request.id}") { continue }
    for earlier in requests[..index] {
      if share_something(earlier, request) { ids.push(earlier.id) }
    }
  }

  ids
}

test "whatever fails on the machine, what was reported or built on survives a power cut"
    with scenarios, Lab = LabState {} {
  set_time_limit(120s)
  samples = last_seat + [:add(:di, :art)]
  rulings = Map<Text, Bool>.of_pairs([("1", false)])
  with_requests(samples, () => {
    // The run under test starts a journal, or else takes over one with a torn end.
    if each(false, true) {
      write_file("r", request_lines(samples[..1]))
      expect journaled().exit_code == 0
      write_file("j", concat([journal_bytes(), "#2\t"]))
      write_file("r", request_lines(samples))
    }

    write_rulings(rulings)
    first = simulate(() => journaled("--timeout 1m --rulings rulings"))
    (safe, seen) = (promised(first.stdout, samples), Lab.events().size)
    scenarios.power_loss()

    // A ruling that's safe no longer needs its file.
    second = journaled(if safe.has("1") { "" } else { "--rulings rulings" })
    expect_one_at_a_time(second, samples, rulings)
    expect not asked_since(seen).any(id => safe.has(id))
  })
}

test "a save that a killed run didn't sync is synced before the next reports it"
    with scenarios, Lab = LabState {} {
  with_requests(last_seat[..1], () => {
    _ = simulate(only: [:process_crash, :crash], () => journaled())
    Exec.only_scripts = true  // From here on no checker starts, so there's no save to sync it.
    reported = journaled().stdout
    scenarios.power_loss()
    expect journaled().stdout == reported
  })
}

type Stop = sigterm | sigkill | power_cut | full_disk

// Each day some more requests arrive, and a run is stopped after some time.
type Days = List<(Arrivals, Stop, Seconds)> where it.size <= 4

test "any series of stopped and resumed runs ends as one at a time does" (
  batch: RuledBatch,
  days: Days,
  size: PoolSize,
) with scenarios, Lab = LabState {} {
  for index, (_, attempt, _) in batch { Lab.plan("{index}", attempt.quirk) }

  samples = batch.map(item => item.0)
  options = "-j {size} --timeout 10s --rulings rulings"
  with_requests([], () => {
    var count = 0, safe = List<Text>()
    for (arrivals, stop, seconds) in days {
      count += arrivals
      write_file("r", request_lines(samples.first_items(count)))
      write_rulings(rulings_in(batch.first_items(count)))
      seen = Lab.events().size
      process = start_lanes("--journal j --retries 0 {options}")
      scenarios.wait(1ms * seconds * seconds * seconds)
      if process.exit_code() is none {
        match stop {
          :sigterm => process.signal(:term)
          :sigkill => process.signal(:kill)
          :power_cut => scenarios.power_loss()
          :full_disk => scenarios.set_disk_fault(:full, optional: true)
        }
      }

      expect process.wait_for_exit(10m) is some(code) and code != 2
      scenarios.set_disk_fault(:ok)
      expect not asked_since(seen).any(id => safe.has(id))
      safe.append(promised(process.stdout(), samples))
    }

    write_file("r", request_lines(samples))
    write_rulings(rulings_in(batch))
    seen = Lab.events().size
    last = journaled(options)
    expect_one_at_a_time(last, samples, rulings_in(batch))
    expect journaled() == CommandResult { stdout: last.stdout }
    expect not asked_since(seen).any(id => safe.has(id))
  })
}

test "of two runs that start together, only one gets the journal"
    with scenarios, Lab = LabState {} {
  Lab.plan("0", :sleeps(1m))  // The runs overlap, however late the simulation starts one.
  with_requests(last_seat, () => {
    codes = simulate(only: [], () => tasks.map_index(2, _ => journaled().exit_code))
    expect codes.sorted() == [0, 2] and asked_since(0).sorted() == ["0", "1", "2", "3"]
    expect_one_at_a_time(journaled(), last_seat, Map())
  })
}

// Art is full once these are approved.
const full_art: List<Sample> = [:add(:ann, :art), :add(:bo, :art)]

// Runs these after `full_art`, and returns their outcomes and which of them a checker was asked
// about.
fn reusing(samples: List<Sample>, options: Str = "") -> (Text, Text) {
  write_file("r", request_lines(full_art + samples))
  seen = Lab.events().size
  report = report_of(lanes("--reuse-denials {options}"))
  outcomes = Report { ..report, decisions: copy report.decisions[2..] }.outcomes()
  (outcomes, asked_since(seen).filter(id => id != "0" and id != "1").sorted().join(" "))
}

test "repeats of a denied request get its reason, and no checker is asked"
    with scenarios, Lab = LabState {} {
  with_requests(full_art + List<Sample>.filled(4, :add(:cy, :art)), () => {
    spared = lanes("--reuse-denials --top 0")
    expect asked_since(0) == ["0", "1", "2"]
    expect spared.stdout.contains(`{"id":"5","outcome":"denied","reason":"no room"}`)

    seen = Lab.events().size
    expect lanes("--top 0") == spared and asked_since(seen).size == 6
  })
}

test "a seat that has opened goes to the repeat, and not to a later request"
    with scenarios, Lab = LabState {} {
  with_requests([], () => {
    expect reusing([:add(:cy, :art), :drop(:ann, :art), :add(:cy, :art), :add(:di, :art)])
      == ("denied, approved, approved, denied", "2 3 4 5")
  })
}

test "a denial is reused just if the repeat's facts are the same"
    with scenarios, Lab = LabState {} {
  (between, asked) = each<(List<Sample>, Str)>(
    ([:add(:di, :bio), :add(:ann, :bio)], "2 3 4"),     // The question shows neither.
    ([:drop(:ann, :art), :add(:ann, :art)], "2 3 4"),   // The roster has changed back.
    ([:drop(:ann, :art), :add(:di, :art)], "2 3 4 5"),  // It's as full, but with someone else.
    ([:add(:di, :bio), :add(:cy, :chem)], "2 3 4 5"),   // The student has another class.
  )
  again: List<Sample> = [:add(:cy, :art)]
  with_requests([], () => {
    expect reusing(again + between + again + again)
      == ("denied, approved, approved, denied, denied", asked)
  })
}

test "a denial of the impossible is only reused if it was the checker's"
    with scenarios, Lab = LabState {} {
  with_requests([], () => {
    expect reusing([:add(:ann, :art), :add(:ann, :art)]) == ("denied, denied", "2")
    expect reusing([:drop(:cy, :art), :drop(:cy, :art)]) == ("denied, denied", "2 3")
  })
}

test "a ruling decides a repeat, and isn't reused" with scenarios, Lab = LabState {} {
  samples = List<Sample>.filled(4, :add(:cy, :art))
  with_requests([], () => {
    write_rulings(Map.of_pairs([("3", false)]))
    expect reusing(samples, "--rulings rulings") == ("denied, denied, denied, denied", "2 4")
    write_rulings(Map.of_pairs([("5", true)]))
    expect reusing(samples, "--rulings rulings") == ("denied, denied, denied, approved", "2")
  })
}

test "a repeat waits for its turn, but not for a checker" with scenarios, Lab = LabState {} {
  // The only checker gets stuck on 4, which heads a longer chain than the repeat 3 does.
  Lab.plan("4", :sleeps(1h))
  samples: List<Sample> = [
    :add(:cy, :art),
    :add(:cy, :art),
    :add(:di, :bio),
    :add(:di, :chem),
    :add(:di, :art),
    :add(:cy, :art),
  ]
  with_requests(full_art + samples, () => {
    expect report_of(interrupted(1m, "-j 1 --reuse-denials")).outcomes()
      == "approved, approved, denied, denied, "
        + "the run stopped early, held behind 4, held behind 5, held behind 6"
  })
}

test "a reused denial causes no waiting, even while it's saved" with scenarios, Lab = LabState {} {
  with_requests([], () => {
    expect reusing([:add(:cy, :art)], "--journal j") == ("denied", "2")
    write_file("r", request_lines(full_art + List<Sample>.filled(3, :add(:cy, :art))))
    started = Exec.calls.size
    result = lanes("--journal j --reuse-denials")
    expect result.exit_code == 0 and report_of(result).bottlenecks.is_empty()
    expect Exec.calls.size == started
  })
}

// A step makes a new request or else repeats an earlier one, which generated samples seldom do.
type Step = fresh(Sample) | again(u8) | again_last

// A step's ruling is only used if its last part is true, so that most have none.
type Steps = List<(Step, Try, Bool?, Bool)> where it.size <= 14

fn with_repeats(steps: Steps) -> List<(Sample, Try, Bool?)> {
  var batch: List<(Sample, Try, Bool?)> = []
  for sample in full_art + [:add(:cy, :art)] { batch.push((sample, :quick, none)) }
  for (step, attempt, ruling, is_used) in steps {
    sample = match step {
      :fresh(new) => new
      :again(pick) => batch[Int(pick) % batch.size].0
      :again_last => batch[batch.size - 1].0
    }

    batch.push((sample, attempt, if is_used { ruling } else { none }))
  }

  batch
}

test "reusing denials matches one at a time, and spares just the repeats on the same facts" (
  steps: Steps,
  size: PoolSize,
) with scenarios, Lab = LabState {} {
  batch = with_repeats(steps)
  for index, (_, attempt, _) in batch { Lab.plan("{index}", attempt.quirk) }

  (samples, rulings) = (batch.map(item => item.0), rulings_in(batch))
  with_requests(samples, () => {
    write_rulings(rulings)
    result = lanes("-j {size} --timeout 10s --rulings rulings --reuse-denials")
    expect_one_at_a_time(result, samples, rulings)
    expect Set.of(asked_since(0)) == Set.of(unspared(to_requests(samples), rulings))
  })
}

// Each day some more requests arrive, and there's a run with or without the option.
type ReusingDays = List<(Arrivals, Bool)> where it.size <= 5

test "a saved denial is reused, and a reused one stays, through any series of runs" (
  steps: Steps,
  days: ReusingDays,
) with scenarios, Lab = LabState {} {
  batch = with_repeats(steps)
  with_requests([], () => {
    var count = 0
    for (arrivals, reuses) in days + [(4, true)] {
      saved_count = min(count, batch.size)
      count += arrivals
      arrived = batch.first_items(count)
      (samples, rulings) = (arrived.map(item => item.0), rulings_in(arrived))
      requests = to_requests(samples)
      write_file("r", request_lines(samples))

      // A saved ruling is left out of the file, and still isn't taken for a checker's denial.
      late = requests[saved_count..].map(request => "{request.id}")
      var new_rulings = copy rulings
      new_rulings.retain((id, _) => late.has(id))
      write_rulings(new_rulings)

      seen = Lab.events().size
      result = journaled("--rulings rulings {if reuses { "--reuse-denials" } else { "" }}")
      expect_one_at_a_time(result, samples, rulings)
      needed = if reuses { unspared(requests, rulings) } else { late }
      expect asked_since(seen).sorted()
        == late.filter(id => needed.has(id) and not rulings.has(id)).sorted()
    }
  })
}

test "a reused denial that can't be saved decides nothing" with scenarios, Lab = LabState {} {
  with_requests([], () => {
    expect reusing([:add(:cy, :art)], "--journal j") == ("denied", "2")
    write_file("r", request_lines(full_art + [:add(:cy, :art), :add(:cy, :art)]))
    scenarios.set_disk_fault(:full)
    result = journaled("--reuse-denials")
    expect result.exit_code == 3
    expect report_of(result).outcomes() == "approved, approved, denied, the run stopped early"
  })
}

test "a saved reused denial takes no ruling" with scenarios, Lab = LabState {} {
  with_requests([], () => {
    expect reusing([:add(:cy, :art), :add(:cy, :art)], "--journal j") == ("denied, denied", "2")
    write_rulings(Map.of_pairs([("3", true)]))
    expect_refusal(
      `j: the decision on "3" has to stand, but a new ruling would replace it`,
      "--reuse-denials --rulings rulings",
    )
  })
}

test "whatever fails on the machine, a reused denial that was reported or built on survives"
    with scenarios, Lab = LabState {} {
  set_time_limit(120s)
  samples = full_art + [:add(:cy, :art), :add(:cy, :art), :add(:cy, :art), :drop(:ann, :art)]
  with_requests(samples, () => {
    first = simulate(() => journaled("--timeout 1m --reuse-denials"))
    expect not asked_since(0).any(id => id == "3" or id == "4")
    (safe, seen) = (promised(first.stdout, samples), Lab.events().size)
    scenarios.power_loss()

    // Without the option, a checker is asked about every repeat that wasn't saved.
    expect_one_at_a_time(journaled(), samples, Map())
    expect not asked_since(seen).any(id => safe.has(id))
  })
}

const chain_size = 400

// A chain of repeats. The first so many have rulings, and the rest reuse one denial.
table Chain | ruled_count: Int {
  ruled     | chain_size
  reused    | 0
  mixed     | 20
}

type Unrelated = List<(Bool, Try)> where 1 <= it.size <= 3
type Pause = Int where 0 <= it <= 20

// Only saves take time on the simulated machine, so this has a journal. test/long_chains.py also
// goes without.
test "no chain that needs no checker holds up another, an unrelated request or a signal" (
  chains: (Chain, Chain),
  unrelated: Unrelated,
  size: PoolSize,
  pause: Pause,
) with scenarios, Lab = LabState {} {
  set_time_limit(120s)
  sim.set_max_delay(0ms)

  // Ann and bo fill art and bio, so every request in these chains is denied.
  var samples = full_art + [:add(:ann, :bio), :add(:bo, :bio)]
  var rulings = Map<Text, Bool>(), chain_starts = List<Int>()
  repeated: List<(Chain, Sample)> = [(chains.0, :add(:cy, :art)), (chains.1, :add(:bo, :bio))]
  for (chain, sample) in repeated {
    chain_starts.push(samples.size)
    for step in 0..chain_size {
      if step < chain.ruled_count { rulings["{samples.size}"] = false }
      samples.push(sample)
    }
  }

  for index in 0..samples.size { Lab.plan("{index}", :sleeps(1ms)) }
  for (is_add, attempt) in unrelated {
    for quirk in [attempt.quirk, :sleeps(1ms * pause)] { Lab.plan("{samples.size}", quirk) }
    samples.push(if is_add { :add(:di, :chem) } else { :drop(:di, :chem) })
  }

  with_requests(samples, () => {
    write_rulings(rulings)
    options = "-j {size} --timeout 25ms --journal j --rulings rulings --reuse-denials"
    report = report_of(interrupted(600ms, options, limit: 100ms))
    is_decided = report.decisions.map(entry => entry.outcome != "undecided")
    expect not is_decided.last_items(unrelated.size).has(false)
    for start in chain_starts {
      expect is_decided[start + 100] and not is_decided[start + chain_size - 1]
    }
  })
}

test "a short chain that needs no checker doesn't cost a longer one its checker"
    with scenarios, Lab = LabState {} {
  sim.set_max_delay(0ms)
  with_requests(full_art + [:add(:di, :bio), :drop(:ann, :art), :add(:cy, :art)], () => {
    write_rulings(Map.of_pairs([("0", true), ("1", true)]))
    expect journaled("-j 1 --rulings rulings").exit_code == 0
    expect asked_since(0) == ["3", "2", "4"]
  })
}

// The other generated chains are too short for a check to start or end during one.
test "checks that go on during a long chain still match one at a time" (
  steps: Steps,
  size: PoolSize,
  is_ruled: Bool,
) with scenarios, Lab = LabState {} {
  set_time_limit(120s)
  var batch = with_repeats(steps)
  for _ in 0..30 {
    batch.insert(3, (:add(:cy, :art), :quick, if is_ruled { false } else { none }))
  }

  for index, (_, attempt, _) in batch {
    Lab.plan("{index}", if attempt is :slow { :sleeps(30ms) } else { attempt.quirk })
  }

  (samples, rulings) = (batch.map(item => item.0), rulings_in(batch))
  with_requests(samples, () => {
    write_rulings(rulings)
    result = journaled("-j {size} --timeout 10s --rulings rulings --reuse-denials")
    expect_one_at_a_time(result, samples, rulings)
    expect Set.of(asked_since(0)) == Set.of(unspared(to_requests(samples), rulings))
    expect journaled() == CommandResult { stdout: result.stdout }
  })
}

test "questions that are too large for a pipe arrive whole" with scenarios, Lab = LabState {} {
  with_requests(last_seat, () => {
    write_file("u", university.replace("1", json.quote("x".repeat(200_000))))
    expect_one_at_a_time(lanes("--retries 0 --timeout 2s"), last_seat, Map())
  })
}
