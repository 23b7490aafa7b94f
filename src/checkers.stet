// The checker processes. Each works on one request at a time, and is kept for the next.
import children { Children }
import exec
import net
import streams { LineReader }
import system
import tasks
import ./protocol
import ./registry { Decision }

// How long a checker has to exit, once its input has closed or it has been sent SIGTERM.
pub const grace = 2s

// How often the pipes are looked at, since `Children` has no event for the end of one.
const inspection_interval = 1s

pub data Options {
  command: Command,
  max_checkers: Int,
  timeout: Duration = forever,
  // A line is held in memory until it ends, so without a limit one checker could use it all.
  max_answer_bytes: Size,
}

// Every job gets one reply. A checker that failed is gone by then, with all that it started.
pub data Reply { index: Size, outcome: Outcome }
pub type Outcome = answered(Decision) | failed(Text)

pub data Job { index: Size, id: Text, question: Text }
pub data CannotStart { reason: Text }

type State =
  | idle
  | busy(index: Size, id: Text, since: MonotonicTime)
  // It broke the protocol and is being stopped. This reply is held until it's gone.
  | stopping(Reply?)

type Checker {
  state: State,
  output: LineReader,
  input_pipe: net.ConnId,
  output_pipe: net.ConnId,
  had_closed_pipe: Bool = false,  // at the last inspection
}

pub type Checkers {
  options: Options,
  processes: Children<Int>,
  checkers: Map<Int, Checker> = Map(),
  replies: Deque<Reply> = Deque(),
  next_key: Int = 0,
  next_inspection: MonotonicTime,
}

pub fn Checkers.new(options: Options) -> Checkers {
  Checkers {
    options,
    processes: Children<Int>.new(system.no_limit),  // A question may be any size.
    next_inspection: Clock.monotonic() + inspection_interval,
  }
}

pub fn Checkers.has_room(self) -> Bool {
  @checkers.size < @options.max_checkers or @find_idle() is not none
}

pub fn Checkers.are_idle(self) -> Bool {
  @replies.is_empty() and @checkers.all((_, checker) => checker.state is :idle)
}

// Gives the job to an idle checker, or else to a new one.
pub fn Checkers.ask(edit self, job: Job) {
  key = @find_idle() else @start()
  @send(key, job)
}

// Gives the job to a new checker, which takes the place of one that failed. An idle one might be
// about to exit, and that would cost the job another try.
pub fn Checkers.ask_again(edit self, job: Job) {
  key = @start()
  @send(key, job)
}

// Waits until something may have happened, or the task is canceled, and returns any replies.
pub fn Checkers.wait(edit self) -> Deque<Reply> {
  tasks.limit_waits(inspection_interval, () => @processes.wait())
  while @processes.next() is some(event) {
    match take event {
      :output(key, bytes) => @handle_output(key, bytes)
      :exited(key, result) => @handle_exit(key, result.status)
      :error(_, _) | :writable(_) => {}
    }
  }

  if Clock.monotonic() >= @next_inspection { @inspect_pipes() }
  replace(edit @replies, Deque())
}

// Asks the checkers to exit by closing their input, and stops those that don't.
pub fn Checkers.shut_down(edit self) {
  if @are_idle() {
    for key, _ in @checkers {
      @processes.close(key)
      @processes.set_time_limit(key, grace)
    }

    while not @processes.is_empty() and not tasks.is_canceled() {
      @processes.wait()
      while @processes.next() is not none {}
    }
  }

  @processes.stop_all()
}

fn Checkers.find_idle(self) -> Int? {
  for key, checker in @checkers {
    if checker.state is :idle { return key }
  }

  none
}

fn Checkers.start(edit self) -> Int {
  require @checkers.size < @options.max_checkers

  started = exec.start(@options.command, exec.Start {
    input: :pipe,
    output: :pipe,
    error: :inherit,
    // Whatever a checker starts ends with it, and none of them gets the terminal's Ctrl-C.
    group: :tree(0s),
    input_permit: exec.any_input(),
  })

  child = match started {
    :started(child) => child.id()
    :not_runnable => fail CannotStart { reason: "it isn't a program" }
    :failed(cause) => fail CannotStart { reason: "{cause}" }
  }

  checker = Checker {
    state: :idle,
    output: LineReader.new_fail_fast(@options.max_answer_bytes),
    input_pipe: Exec.stream(child, :input) else panic("the input is a pipe"),
    output_pipe: Exec.stream(child, :output) else panic("the output is a pipe"),
  }

  key = @next_key
  @next_key += 1
  if not @processes.add(key, started, forever, exec.StopOptions { grace }) {
    panic("a key is only used once")
  }

  @checkers[key] = checker
  key
}

fn Checkers.send(edit self, key: Int, job: Job) {
  @checkers[key].state = :busy(job.index, job.id, Clock.monotonic())
  @processes.set_time_limit(key, @options.timeout)
  match @processes.send(key, job.question) {
    :queued => {}
    :closed => @dismiss(key, "closed its input")
    :full => panic("the queue has no limit")
  }
}

fn Checkers.handle_output(edit self, key: Int, take bytes: List<u8>) {
  var unread = bytes
  loop {
    edit checker = @checkers[key]
    if checker.state is :stopping(_) { return }  // Nothing more that it writes is kept.

    has_line = checker.output.next_from_buffer(edit unread, false) catch _ {
      return @dismiss(key, "wrote a line of more than {@options.max_answer_bytes} bytes")
    }

    if not has_line { return }

    match checker.state {
      // It may have been signaled by now, and what it says as it's interrupted isn't a verdict.
      :busy(_, _, since) if Clock.monotonic() - since >= @options.timeout =>
        return @dismiss(key, describe(:timed_out))
      :busy(index, id, _) => {
        decision = protocol.read_answer(checker.output.line(), id) catch e {
          return @dismiss(key, "gave a bad answer ({e.problem})")
        }

        @replies.push_back(Reply { index, outcome: :answered(decision) })
        checker.state = :idle
        @processes.set_time_limit(key, forever)
      }
      else => return @dismiss(key, "wrote a line that wasn't asked for")
    }
  }
}

// Dismisses the checkers that can never answer. The pipes of one that's exiting close a moment
// before it's gone, and its exit status says more, so each is given until the next inspection.
fn Checkers.inspect_pipes(edit self) {
  @next_inspection = Clock.monotonic() + inspection_interval
  for key in @checkers.keys() {
    edit checker = @checkers[key]
    if checker.state is :stopping(_) { continue }
    pipe = checker.closed_pipe() else continue
    if replace(edit checker.had_closed_pipe, true) { @dismiss(key, "closed its {pipe}") }
  }
}

// `Children` closes our end of the output once it has read it all, and of the input once a write
// has failed. So a checker that closes its input after it has its question may still answer.
fn Checker.closed_pipe(self) -> Text? {
  if not Net.is_open(@output_pipe) { return "output" }
  if not Net.is_open(@input_pipe) { return "input" }
  none
}

fn Checkers.dismiss(edit self, key: Int, problem: Str) {
  edit state = @checkers[key].state
  state = :stopping(failure(state, problem))
  @processes.stop(key)
}

fn Checkers.handle_exit(edit self, key: Int, status: exec.ExitStatus) {
  checker = @checkers.swap_remove(key) else panic("a checker only exits once")
  if failure(checker.state, describe(status)) is some(reply) { @replies.push_back(reply) }
}

// The reply that's owed for a checker that went wrong in this state, if any is.
fn failure(state: State, problem: Str) -> Reply? {
  match state {
    :busy(index, _, _) => Reply { index, outcome: :failed("the checker {problem}") }
    :stopping(reply) => reply
    :idle => {
      Log.line("lanes: an idle checker {system.unquoted_line(problem)}")
      none
    }
  }
}

fn describe(status: exec.ExitStatus) -> Text {
  match status {
    :exited(code) => "exited with code {code}"
    :killed(signal) => "was killed by signal {signal}"
    :timed_out => "took too long"
    :needs_terminal => "needed the terminal"
    :canceled | :too_large => "was stopped"
    :not_runnable => "isn't a program"
    :failed(cause) => "failed ({cause})"
  }
}
