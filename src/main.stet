// lanes --university FILE --requests FILE [OPTIONS] CHECKER [ARGUMENT...]
//
// Has several copies of CHECKER judge the requests, and prints a report. README.md has the formats.
import children
import cli
import exec
import io
import sockets
import system
import tasks
import ./checkers
import ./dispatcher { Dispatcher }
import ./input
import ./journal { Journal }
import ./outbox
import ./registry
import ./report
import ./saves

// Requests are only started and decided by the dispatcher's `run` and `restore`, which the proofs
// are about.
claim never uses registry.Registry.start_next except [dispatcher.Dispatcher.next_job]
claim never uses registry.Registry.start_one except [dispatcher.Dispatcher.start_one]
claim never uses registry.Registry.decide except [dispatcher.Dispatcher.decide]

claim never uses dispatcher.Dispatcher.decide except [
  dispatcher.Dispatcher.record,
  dispatcher.Dispatcher.decide_known,
  dispatcher.Dispatcher.restore_one,
]

// The dispatcher only waits for answers where it's proved to have nothing else to do.
claim never uses checkers.Checkers.wait except [dispatcher.Dispatcher.wait_for_checkers]

// Nothing is written until the run has got past every refusal.
claim never uses io.Appender.add except [dispatcher.Dispatcher.run]
claim never uses io.Appender.cut_to except [dispatcher.Dispatcher.run]

// A checker is told nothing but its jobs' questions.
claim never uses outbox.Outbox.add except [checkers.Checkers.send]

// A checker that's stopped would get no time to clean up if `Children` had input for it.
claim never uses children.Children.send

// Checks enrollment requests on several checker processes, with no queue jumping.
data Options {
  university: cli.File,         // the students, classes and rosters, as JSON
  requests: cli.File,           // a JSON request on each line, in arrival order
  journal: cli.File?,           // where to save decisions, and to resume from
  rulings: cli.File?,           // verdicts to use in place of a checker's, one on each line
  reuse_denials: Bool,          // spare the checker a denied request's repeats on the same facts
  checkers: Count = 4,          // how many checkers to run at once
  retries: Retries = 2,         // how many more tries a request gets if its checker fails
  timeout: Timeout?,            // how long a checker may take over one request, as in 30s
  max_answer: Bytes = 1 << 20,  // how long a checker's answer may be
  top: Limit = 10,              // how many of the classes that caused the most waiting to list
  checker: cli.Setting,         // the program that judges requests
  arguments: cli.Rest,          // its arguments
}

Options is cli.Cli {
  university as "-u --university FILE"
  requests as "-r --requests FILE"
  journal as "--journal FILE"
  rulings as "--rulings FILE"
  reuse_denials as "--reuse-denials"
  checkers as "-j --checkers N"
  retries as "--retries N"
  timeout as "--timeout DURATION"
  max_answer as "--max-answer BYTES"
  top as "--top N"
  checker as "CHECKER"
  arguments as "ARGUMENT"
}

type Count = Int where it >= 1
type Limit = Int where it >= 0
type Bytes = Size where it >= 1
type Retries = Int where it >= 0
type Timeout = Duration where it > 0s, "must be more than 0s"

data BadInput { message: Text }

fn read_file<T: Owned>(path: Path, name: Str, parse: fn([u8]) -> T fails input.Mistake) -> T {
  source = io.reader(path).read_all() catch e { fail BadInput { message: e.unquoted() } }
  parse(source) catch mistake {
    place = if mistake.line is some(line) { "{name}:{line}" } else { name }
    fail BadInput { message: "{place}: {mistake.message}" }
  }
}

fn load(options: Options) -> Dispatcher {
  university = read_file(options.university.path(), options.university.text(), source => {
    input.read_university(source)
  })

  requests = read_file(options.requests.path(), options.requests.text(), source => {
    input.read_requests(source, university.catalog)
  })

  rulings = if options.rulings is some(file) {
    read_file(file.path(), file.text(), source => input.read_rulings(source, requests))
  } else {
    Map<Size, registry.Decision>()
  }

  Dispatcher.new(university, requests, rulings, options.reuse_denials)
}

// Opens any journal, and restores its decisions.
fn resume(edit run: Dispatcher, options: Options) -> Journal {
  proved require not run.registry.schedule.stages.has(:started)
  claim if succeeds { not run.registry.schedule.stages.has(:started) }

  file = options.journal else return Journal.absent()
  (opened, saved) = journal.open(file.path()) catch e {
    problem: Text = match e {
      io.Error { reason: :busy, .. } => "another run is using it"
      io.Error(cause) => fail BadInput { message: cause.unquoted() }
      saves.Unreadable(:not_a_journal) => "it isn't a journal"
      saves.Unreadable(:damaged(number)) => "save {number} is damaged, and not by a crash"
    }

    fail BadInput { message: "{file.text()}: {problem}" }
  }

  run.restore(saved) catch e { fail BadInput { message: "{file.text()}: {e.message}" } }
  opened
}

// Returns false if a save failed.
fn check_requests(edit run: Dispatcher, edit opened: Journal, options: Options) -> Bool {
  proved require not run.registry.schedule.stages.has(:started)

  command = exec.any_program(options.checker.setting(), options.arguments.texts())
  pool = checkers.Options {
    command,
    max_checkers: options.checkers,
    timeout: options.timeout else forever,
    max_answer_bytes: options.max_answer,
  }

  run.run(edit opened, pool, options.retries) catch e {
    match e {
      checkers.CannotStart(_) if tasks.is_canceled() => {}  // A signal interrupted the start.
      checkers.CannotStart { reason } => {
        Log.line("lanes: can't start {options.checker.text()}: {system.unquoted_line(reason)}")
      }
      io.Error(cause) => {
        Log.line("lanes: can't save to {system.unquoted_line(cause.unquoted())}")
        return false
      }
    }
  }

  true
}

// Prints the report, and returns the exit code.
fn finish(run: Dispatcher, top: Int) -> u8 {
  // A run that left a request undecided never looks like a success.
  claim if result == 0 { not run.registry.decisions.has(none) }

  io.write_stdout(report.render(run, top)) catch e {
    return io.report(3, "lanes: the report is incomplete: {e}")
  }

  undecided = run.registry.decisions.count(decision => decision is none)
  if undecided == 0 { return 0 }
  io.report(1, "lanes: undecided requests: {undecided} of {run.registry.decisions.size}")
}

fn refuse(problem: BadInput) -> u8 {
  io.report(2, "lanes: {system.unquoted_line(problem.message)}")
}

fn main() -> u8 {
  options = cli.read<Options>("lanes", reject_repeats: true) catch e { return cli.report(e) }
  var run = load(options) catch e { return refuse(e) }
  var opened = resume(edit run, options) catch e { return refuse(e) }

  // A signal cancels the checking, but not the report, however slowly that's read. It may be the
  // only record of what was decided.
  (exit_code, received) = sockets.until_signal([:int, :term, :hup], forever, () => {
    is_saved = check_requests(edit run, edit opened, options)
    code = tasks.uncanceled(forever, () => finish(run, options.top))
    if is_saved { code } else { 3 }
  })

  if received is some(signal) { Signals.exit_with_signal(signal) }
  exit_code
}
