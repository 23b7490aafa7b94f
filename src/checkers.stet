// The checker processes. Each works on one request at a time, and is kept for the next.
import children { Children }
import exec
import net
import streams { LineReader }
import system
import tasks
import ./jobs { Job, Judgment }
import ./outbox { Outbox }
import ./protocol
import ./registry { Decision }

// How long a checker has to exit, once its input has closed or it has been sent SIGTERM.
const grace = 2s

// How often the pipes are looked at, since `Children` has no event for the end of one.
const inspection_interval = 1s

// The most that one `poll` adds to the clock for timeouts.
const max_poll_charge = 1ms

pub type Count = Int where it >= 1

pub data Options {
  command: Command,
  max_checkers: Count,
  timeout: Duration = forever,
  // A line is held in memory until it ends, so without a limit one checker could use it all.
  max_answer_bytes: Size,
}

// Every job gets one reply. A checker that failed is gone by then, with all that it started.
pub data Reply { job: Job, outcome: Outcome }
pub type Outcome = answered(Decision) | failed(Text)

// Returns none if the checker failed.
pub fn Reply.judgment(self) -> Judgment? {
  :answered(verdict) = @outcome else return none
  Judgment { job: @job, verdict }
}

pub data CannotStart { reason: Text }

type State =
  | idle
  | busy(job: Job, deadline: Duration)  // The deadline is a value of `Checkers.listened`.
  // It broke the protocol and is being stopped. Its job fails once it's gone.
  | stopping(job: Job?, problem: Text)

type Checker {
  state: State,
  input: Outbox,
  output: LineReader,
  output_pipe: net.ConnId,
  had_closed_pipe: Bool = false,  // at the last inspection
}

pub type Checkers {
  options: Options,
  processes: Children<Int>,
  checkers: Map<Int, Checker> = Map(),
  next_key: Int = 0,
  next_inspection: MonotonicTime,
  // The clock for timeouts. It runs while `wait` listens to the checkers, since a delay at any
  // other time isn't their fault. Each `poll` also adds the time since `last_listen`, up to
  // `max_poll_charge`, or a hung checker would never time out while it's only polled.
  listened: Duration = 0s,
  last_listen: MonotonicTime,  // when `wait` or `poll` last finished with the pipes
}
  claim every key, _ in @checkers { key < @next_key }

// How many replies are still to come for this job.
pub spec fn Checkers.owes(self, job: Job) -> Int {
  @checkers.entry_list().count(entry => job_in(entry.value.state) == job)
}

pub fn Checkers.new(options: Options) -> Checkers {
  claim every job: Job { result.owes(job) == 0 }

  Checkers {
    options,
    processes: Children<Int>.new(max_queued_bytes: 0),  // Questions go through each `Outbox`.
    next_inspection: Clock.monotonic() + inspection_interval,
    last_listen: Clock.monotonic(),
  }
}

pub fn Checkers.has_room(self) -> Bool {
  @checkers.size < @options.max_checkers or @find_idle() is not none
}

pub fn Checkers.are_idle(self) -> Bool {
  claim if result {
    @has_room() and every job: Job { @owes(job) == 0 }
  }

  @checkers.all((_, checker) => checker.state is :idle)
}

// Gives the job to an idle checker, or else to a new one.
pub fn Checkers.ask(edit self, take job: Job) {
  claim if succeeds {
    every other: Job {
      @owes(other) == (old self).owes(other) + Int(other == old job)
    }
  }

  key = @find_idle() else @start()
  @send(key, job)
}

// Gives the job to a new checker, which takes the place of one that failed. An idle one might be
// about to exit, and that would cost the job another try.
pub fn Checkers.ask_again(edit self, take job: Job) {
  claim if succeeds {
    every other: Job {
      @owes(other) == (old self).owes(other) + Int(other == old job)
    }
  }

  key = @start()
  @send(key, job)
}

// Waits until there may be replies to take, or the task is canceled, but for no more than a small
// part of the timeout.
pub fn Checkers.wait(edit self) {
  claim every job: Job { @owes(job) == (old self).owes(job) }

  limit = (@options.timeout / 10).clamp(1ms, inspection_interval)
  before = Clock.monotonic()
  tasks.limit_waits(limit, () => @exchange())

  // If it took longer than its limit, this process wasn't running, as after Ctrl-Z.
  @listened += min(Clock.monotonic() - before, limit)
  @last_listen = Clock.monotonic()
}

// Writes and reads what it can without waiting. There may then be replies to take.
pub fn Checkers.poll(edit self) {
  claim every job: Job { @owes(job) == (old self).owes(job) }
  claim Checkers.wait never called

  _ = tasks.yield_now()  // This lets the runtime notice a signal, or a pipe that's ready.
  tasks.limit_waits(0s, () => @exchange())
  @listened += min(@time_unheard(), max_poll_charge)
  @last_listen = Clock.monotonic()
}

// How long it has been since the last `wait` or `poll`.
pub fn Checkers.time_unheard(self) -> Duration { Clock.monotonic() - @last_listen }

// Returns the replies that `wait` or `poll` has brought in, and dismisses any broken checkers.
pub fn Checkers.take_replies(edit self) -> List<Reply> {
  // No job is lost or answered twice, and no reply is for a job that wasn't given.
  claim every job: Job { @owes(job) + replies_to(job, result) == (old self).owes(job) }

  // A failure is never passed off as a verdict.
  claim every reply in result { is_genuine(reply) }

  var replies = List<Reply>()
  while @processes.next() is some(event) {
    // A job leaves the checkers only as its reply joins the list.
    invariant every job: Job {
      @owes(job) + replies_to(job, replies) == (old self).owes(job)
    }

    found = match take event {
      :output(key, bytes) => @handle_output(key, bytes)
      :exited(key, result) => @handle_exit(key, result.status)
      :error(_, _) | :writable(_) => none
    }

    if found is some(reply) { replies.push(reply) }
  }

  @dismiss_overdue()
  if Clock.monotonic() >= @next_inspection { @inspect_pipes() }
  replies
}

// Writes what it can, and then waits for an event or for room to write more.
fn Checkers.exchange(edit self) {
  var full_pipes = List<net.ConnId>()
  for _, edit checker in @checkers {
    if checker.input.write() is some(pipe) { full_pipes.push(pipe) }
  }

  if full_pipes.is_empty() {
    @processes.wait()
  } else {
    _ = tasks.race(() => @processes.wait(), () => Net.wait_for_any([], full_pipes))
  }
}

pub spec fn replies_to(job: Job, replies: [Reply]) -> Int {
  replies.count(reply => reply.job == job)
}

// A verdict was read from a line that had its job's id.
spec fn is_genuine(reply: Reply) -> Bool {
  if reply.outcome is :answered(verdict) {
    any protocol.read_answer(_, id) returned decision { id == reply.job.id and decision == verdict }
  }
}

// Asks the checkers to exit by closing their input, and stops those that don't.
pub fn Checkers.shut_down(edit self) {
  if @are_idle() {
    for key, edit checker in @checkers {
      checker.input.close()
      @processes.set_time_limit(key, grace)
    }

    while not @processes.is_empty() and not tasks.is_canceled() {
      @exchange()
      while @processes.next() is not none {}
    }
  }

  @processes.stop_all()
}

fn Checkers.find_idle(self) -> Int? {
  for key, checker in @checkers {
    if checker.state is :idle { return key }
  }

  none
}

fn Checkers.start(edit self) -> Int {
  require @checkers.size < @options.max_checkers
  claim if succeeds {
    @checkers.get(result) is some(checker) and checker.state is :idle
  }

  claim every job: Job { @owes(job) == (old self).owes(job) }

  started = exec.start(@options.command, exec.Start {
    input: :pipe,
    output: :pipe,
    error: :inherit,
    // Whatever a checker starts ends with it, and none of them gets the terminal's Ctrl-C.
    group: :tree(0s),
    input_permit: exec.any_input(),
  })

  child = match started {
    :started(child) => child.id()
    :not_runnable => fail CannotStart { reason: "it isn't a program" }
    :failed(cause) => fail CannotStart { reason: "{cause}" }
  }

  checker = Checker {
    state: :idle,
    input: Outbox.new(Exec.stream(child, :input) else panic("the input is a pipe")),
    output: LineReader.new_fail_fast(@options.max_answer_bytes),
    output_pipe: Exec.stream(child, :output) else panic("the output is a pipe"),
  }

  key = @next_key
  @next_key += 1
  if not @processes.add(key, started, forever, exec.StopOptions { grace }) {
    panic("a key is only used once")
  }

  @checkers[key] = checker
  key
}

fn Checkers.send(edit self, key: Int, take job: Job) {
  proved require @checkers.get(key) is some(checker) and checker.state is :idle

  // The question goes, as it is, to the checker that then has the job.
  claim before Outbox.add(input, question) {
    identical(input, (old @checkers)[key].input) and question == old job.question
  }

  claim job_in(@checkers[key].state) == old job
  claim every other: Job {
    @owes(other) == (old self).owes(other) + Int(other == old job)
  }

  @checkers[key].input.add(job.question)
  @checkers[key].state = :busy(job, @listened + @options.timeout)
  if not @checkers[key].input.is_open() { @dismiss(key, "closed its input") }
}

fn Checkers.handle_output(edit self, key: Int, take bytes: List<u8>) -> Reply? {
  claim every job: Job { @owes(job) + Int(result?.job == job) == (old self).owes(job) }
  claim if result is some(reply) { is_genuine(reply) }

  var unread = bytes
  reply = try @read_reply(key, edit unread)
  _ = @read_reply(key, edit unread)  // It's idle now, so another line gets it dismissed.
  reply
}

// Takes the checker's next line, if it has finished one. Anything but its answer gets it dismissed.
fn Checkers.read_reply(edit self, key: Int, edit unread: List<u8>) -> Reply? {
  // A checker only answers for the job that it has, and not once it has been dismissed.
  claim if result is some(reply) {
    (old @checkers)[key].state is :busy(job, _)
      and reply.job == job
      and is_genuine(reply)
      and @checkers[key].state is :idle
  }

  claim every job: Job { @owes(job) + Int(result?.job == job) == (old self).owes(job) }

  edit checker = @checkers[key]
  if checker.state is :stopping(_, _) { return none }  // Nothing more that it writes is kept.

  has_line = checker.output.next_from_buffer(edit unread, false) catch _ {
    @dismiss(key, "wrote a line of more than {@options.max_answer_bytes} bytes")
    return none
  }

  if not has_line { return none }

  reply = reply_from(checker.output.line(), checker.state) catch e {
    @dismiss(key, e.problem)
    return none
  }

  checker.state = :idle
  reply
}

data BadLine { problem: Text }

fn reply_from(line: [u8], state: State) -> Reply {
  :busy(job, _) = state else fail BadLine { problem: "wrote a line that wasn't asked for" }

  decision = protocol.read_answer(line, job.id) catch e {
    fail BadLine { problem: "gave a bad answer ({e.problem})" }
  }

  Reply { job, outcome: :answered(decision) }
}

fn Checkers.dismiss_overdue(edit self) {
  claim every job: Job { @owes(job) == (old self).owes(job) }

  for key in @checkers.keys() {
    if @checkers[key].state is :busy(_, deadline) and deadline <= @listened {
      @dismiss(key, describe(:timed_out))
    }
  }
}

// Dismisses the checkers that can never answer. The pipes of one that's exiting close a moment
// before it's gone, and its exit status says more, so each is given until the next inspection.
fn Checkers.inspect_pipes(edit self) {
  claim every job: Job { @owes(job) == (old self).owes(job) }

  @next_inspection = Clock.monotonic() + inspection_interval
  for key in @checkers.keys() {
    invariant every job: Job { @owes(job) == (old self).owes(job) }

    edit checker = @checkers[key]
    if checker.state is :stopping(_, _) { continue }
    pipe = checker.closed_pipe() else continue
    if replace(edit checker.had_closed_pipe, true) { @dismiss(key, "closed its {pipe}") }
  }
}

// Our end of the output is closed once it has all been read, and of the input once a write has
// failed. So a checker that closes its input after it has its question may still answer.
fn Checker.closed_pipe(self) -> Text? {
  if not Net.is_open(@output_pipe) { return "output" }
  if not @input.is_open() { return "input" }
  none
}

fn Checkers.dismiss(edit self, key: Int, problem: Str) {
  claim every job: Job { @owes(job) == (old self).owes(job) }

  edit state = @checkers[key].state
  if state is :idle { log_idle(problem) }
  state = :stopping(job_in(state), problem)
  @processes.stop(key)
}

fn Checkers.handle_exit(edit self, key: Int, status: exec.ExitStatus) -> Reply? {
  claim every job: Job { @owes(job) + Int(result?.job == job) == (old self).owes(job) }
  claim if result is some(reply) { reply.outcome is :failed(_) }

  checker = @checkers.swap_remove(key) else panic("a checker only exits once")
  problem = if checker.state is :stopping(_, reason) { reason } else { describe(status) }
  if checker.state is :idle { log_idle(problem) }
  Reply { job: try job_in(checker.state), outcome: :failed("the checker {problem}") }
}

fn job_in(state: State) -> Job? {
  match state {
    :idle => none
    :busy(job, _) => job
    :stopping(job, _) => job
  }
}

fn log_idle(problem: Str) {
  Log.line("lanes: an idle checker {system.unquoted_line(problem)}")
}

fn describe(status: exec.ExitStatus) -> Text {
  match status {
    :exited(code) => "exited with code {code}"
    :killed(signal) => "was killed by signal {signal}"
    :timed_out => "took too long"
    :needs_terminal => "needed the terminal"
    :canceled | :too_large => "was stopped"
    :not_runnable => "isn't a program"
    :failed(cause) => "failed ({cause})"
  }
}
