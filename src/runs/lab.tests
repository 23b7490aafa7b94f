// A checker that's written in Stet. Tests plan how it misbehaves, and see what it was asked.
import io
import json
import tasks
import ../protocol { Answer, Question }
import ../requests { Request }
import ../samples { allows }

// What the checker does about a request, besides applying `samples.allows`.
pub type Quirk = sleeps(Duration) | crashes | babbles | rambles | quits_afterward

pub shared port Lab = LabState { plan, begin, answer, events, check_time }

// The quirks that have yet to be used for each id, and what the checkers have done, in order.
pub data LabState {
  quirks: Map<Text, Deque<Quirk>> = Map(),
  log: List<Text> = [],
  first_asked: Map<Text, MonotonicTime> = Map(),
  answered: Map<Text, MonotonicTime> = Map(),
}

pub fn LabState.plan(edit self, id: Str, quirk: Quirk) {
  @quirks.get_or_insert(id, Deque()).push_back(quirk)
}

pub fn LabState.events(self) -> List<Text> { @log }

pub fn LabState.begin(edit self, id: Str, now: MonotonicTime) -> Quirk {
  @log.push("ask {id}")
  _ = @first_asked.get_or_insert(id, now)
  _ = @answered.swap_remove(id)  // It's being asked again, so an earlier answer didn't count.
  @quirks.get_or_insert(id, Deque()).pop_front() else :sleeps(1s)
}

pub fn LabState.answer(edit self, id: Str, now: MonotonicTime) {
  @log.push("answer {id}")
  @answered[id] = now
}

// How long the checkers have had this request for, if they've seen it.
pub fn LabState.check_time(self, id: Str, now: MonotonicTime) -> Duration? {
  (@answered.get(id) else now) - try @first_asked.get(id)
}

pub fn asked_since(event_count: Size) -> List<Text> {
  Lab.events()[event_count..].filter_map(event => event.strip_prefix("ask ").map(id => "{id}"))
}

pub fn checker(_name: Str) -> u8 {
  var reader = io.stdin()
  while (reader.read_line() catch _ { return 1 }) is some(line) {
    question = json.decode<Question>(line) catch e { panic("a bad question: {e}") }
    quirk = Lab.begin(question.id, Clock.monotonic())
    match quirk {
      :sleeps(time) => { _ = tasks.sleep(time) }
      :crashes => return 9
      :babbles => io.write_stdout("thinking\n") catch _ { return 1 }
      :rambles => {
        io.write_stdout("x".repeat(1000)) catch _ { return 1 }
        _ = tasks.sleep(1000h)
      }
      :quits_afterward => {}
    }

    request = Request {
      id: question.id,
      student: question.student.name,
      drop: question.drop?.name,
      add: question.add?.name,
    }

    approved = allows(request, question.add?.roster.size else 0, question.student.classes.size)
    Lab.answer(question.id, Clock.monotonic())
    answer = Answer { id: question.id, approved, reason: if approved { none } else { "no room" } }
    io.write_stdout(json.encode(answer) + "\n") catch _ { return 1 }
    if quirk is :quits_afterward { break }
  }

  0
}
