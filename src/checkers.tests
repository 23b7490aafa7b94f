import exec { FakeExec, FakeStreams, Script, ScriptStep, Scripts }
import net
import system { FakeLog }
import tasks

with Exec, Scripts = FakeExec.new(), Net = FakeStreams.new(), Log = FakeLog.new()

const approved = Decision { is_approved: true }

fn checkers_that(steps: [ScriptStep], max_checkers: Count = 1) -> Checkers {
  Exec.register("checker", Script { steps, code: 3 })
  Checkers.new(Options { command: "checker", max_checkers, timeout: 1m, max_answer_bytes: 100 })
}

fn job(index: Size) -> Job {
  Job { index, id: "r{index}", question: "question {index}\n" }
}

fn approval(index: Size) -> Text { "\{\"id\":\"r{index}\",\"approved\":true}\n" }

fn Checkers.collect(edit self) -> List<Reply> {
  var replies = List<Reply>()
  while not @are_idle() {
    @wait()
    for reply in @take_replies() { replies.push(reply) }
  }

  replies
}

test "a checker is kept for the next job, and its answer may come in pieces" {
  var checkers = checkers_that([
    :read_until("0\n"),
    :stdout(approval(0)[..5]),
    :sleep(1s),
    :stdout(approval(0)[5..]),
    :read_until("1\n"),
    :stdout(approval(1)),
    :read_to_end,
  ])
  for index in 0..2 {
    checkers.ask(job(index))
    expect not checkers.has_room()
    expect checkers.collect() == [Reply { job: job(index), outcome: :answered(approved) }]
      and checkers.has_room()
  }

  checkers.shut_down()
  expect Exec.calls.size == 1 and not Exec.signals.has(:term)
}

test "each way of failing is a failure of the checker's job" {
  (last_step, problem): (ScriptStep, Str) = each(
    (:sleep(1s), "exited with code 3"),
    (:stdout(approval(0).trim()), "exited with code 3"),
    (:sleep(1h), "took too long"),
    (:stdout(approval(7)), `gave a bad answer (it's for "r7")`),
    (:stdout("x".repeat(200)), "wrote a line of more than 100 bytes"),
  )
  var checkers = checkers_that([:read_until("\n"), last_step])
  checkers.ask(job(0))
  expect checkers.collect() == [Reply { job: job(0), outcome: :failed("the checker {problem}") }]
    and checkers.has_room()
}

test "an answer may be as long as the limit, counting its line ending" {
  (size, outcome): (Size, Outcome) = each(
    (100, :answered(approved)),
    (101, :failed("the checker wrote a line of more than 100 bytes")),
  )
  line = approval(0).trim().pad_end(size - 1) + "\n"
  var checkers = checkers_that([:read_until("\n"), :stdout(line), :read_to_end])
  checkers.ask(job(0))
  expect checkers.collect() == [Reply { job: job(0), outcome }]
}

test "what a dismissed checker goes on to write doesn't count" {
  var checkers = checkers_that([])
  steps: List<ScriptStep> = [
    :read_until("\n"),
    :stdout(approval(7)),
    :sleep(1s),
    :stdout(approval(0) + "x".repeat(200)),
    :sleep(1h),
  ]
  Exec.register("checker", Script { steps, ignores_signals: true })
  checkers.ask(job(0))
  problem = `the checker gave a bad answer (it's for "r7")`
  expect checkers.collect() == [Reply { job: job(0), outcome: :failed(problem) }]
}

test "an answer that comes after the timeout's signal doesn't count" {
  var checkers = checkers_that([])
  steps: List<ScriptStep> = [:read_until("\n"), :sleep(61s), :stdout(approval(0)), :sleep(1h)]
  Exec.register("checker", Script { steps, ignores_signals: true })
  checkers.ask(job(0))
  expect checkers.collect()
    == [Reply { job: job(0), outcome: :failed("the checker took too long") }]
}

test "the time spent starting other checkers isn't charged to the first" {
  var checkers = checkers_that([:read_until("\n"), :stdout(approval(0)), :read_to_end])
  checkers.ask(job(0))
  _ = tasks.sleep(2m)
  expect checkers.collect() == [Reply { job: job(0), outcome: :answered(approved) }]
}

type Seconds = Int where 0 <= it <= 200
type Thinking = Int where 0 <= it <= 55
type Delays = List<Seconds> where it.size <= 8

// Waits for one reply. The dispatcher is busy elsewhere for each of the delays, before a wait.
// Also returns the time that it spent in the waits.
fn Checkers.collect_despite(edit self, delays: [Seconds]) -> (List<Reply>, Duration) {
  var replies = List<Reply>(), waited = 0s, round = 0
  while replies.is_empty() {
    _ = tasks.sleep(1s * (delays.get(round) else 0))
    round += 1
    before = Clock.monotonic()
    @wait()
    replies = @take_replies()
    waited += Clock.monotonic() - before
  }

  (replies, waited)
}

test "an answer within the timeout counts, whenever the dispatcher is held up" (
  thinking: Thinking,
  delays: Delays,
) {
  var checkers = checkers_that([
    :read_until("\n"),
    :stdout(approval(0)[..5]),
    :sleep(1s * thinking),
    :stdout(approval(0)[5..]),
    :read_to_end,
  ])
  checkers.ask(job(0))
  expect checkers.collect_despite(delays).0 == [Reply { job: job(0), outcome: :answered(approved) }]
}

test "a silent checker is waited for as long as the timeout, and no longer" (delays: Delays) {
  var checkers = checkers_that([:read_until("\n"), :sleep(1000h)])
  checkers.ask(job(0))
  (replies, waited) = checkers.collect_despite(delays)
  expect replies == [Reply { job: job(0), outcome: :failed("the checker took too long") }]
  expect 60s <= waited <= 62s
}

// A script can't close a pipe, so this closes our end, as `Children` would.
// test/broken_checkers.py has real ones.
test "a checker whose output closes has a moment to exit, and is then dismissed" {
  (lifetime, problem): (Duration, Str) =
    each((1500ms, "exited with code 3"), (5s, "closed its output"))
  var checkers = checkers_that([:read_until("\n"), :sleep(lifetime)])
  checkers.ask(job(0))
  Net.close(checkers.checkers[0].output_pipe)
  expect checkers.collect() == [Reply { job: job(0), outcome: :failed("the checker {problem}") }]
}

test "a checker that answers twice is dismissed, and its first answer stands" {
  var checkers = checkers_that([:read_until("\n"), :stdout(approval(0) + approval(1)), :sleep(1h)])
  checkers.ask(job(0))
  expect checkers.collect() == [Reply { job: job(0), outcome: :answered(approved) }]
  expect Exec.signals.has(:term) and Log.lines.size == 1
}

test "a checker that doesn't exit at the end of its input is stopped" {
  var checkers = checkers_that([:read_until("\n"), :stdout(approval(0)), :sleep(1h)])
  checkers.ask(job(0))
  _ = checkers.collect()
  checkers.shut_down()
  expect Exec.signals.has(:term)
}

test "a missing program can't start" {
  var checkers =
    Checkers.new(Options { command: "missing", max_checkers: 1, max_answer_bytes: 100 })
  expect checkers.ask(job(0)) fails CannotStart { reason: "no such file or folder" }
}
