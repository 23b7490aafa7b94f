// Reads the university, the requests and the rulings. Any mistake is found before a checker starts.
import json { Json, RawJson }
import ./enrollment { Enrollment }
import ./protocol { Answer }
import ./registry { Decision }
import ./requests { Name, Request, positions_by_id }

// The facts that no request changes. Only the checker knows what they mean.
pub data Catalog { students: Map<Name, RawJson>, classes: Map<Name, RawJson> }

pub data University { catalog: Catalog, enrollment: Enrollment }
pub data Mistake { line: Int?, message: Text }

data UniversityFile is Json {
  students: Map<Name, RawJson>,
  classes: Map<Name, RawJson>,
  rosters: Map<Name, List<Name>> = Map(),
}

pub fn read_university(source: [u8]) -> University {
  file = json.decode_strict<UniversityFile>(source) catch e { fail json_mistake(e, source, 1) }

  var enrollment = Enrollment.new()
  for class, roster in file.rosters {
    if not file.classes.has(class) { fail roster_mistake(class, "is for an unknown class") }
    for student in roster {
      if not file.students.has(student) {
        fail roster_mistake(class, "has the unknown student {json.quote(student)}")
      }

      if enrollment.has(student, class) {
        fail roster_mistake(class, "has {json.quote(student)} twice")
      }

      enrollment.enroll(student, class)
    }
  }

  University { catalog: Catalog { students: file.students, classes: file.classes }, enrollment }
}

fn json_mistake(e: json.Error, source: [u8], first_line: Int) -> Mistake {
  lines_before = source[..e.offset else 0].count(byte => byte == '\n')

  // The reason for an unknown field names it, after a line number that counts from `source`'s
  // start.
  reason = "{e.reason}"
  message: Text = reason.strip_prefix("line {lines_before + 1}: ") else e.public_message()
  Mistake { line: first_line + lines_before, message }
}

fn roster_mistake(class: Str, problem: Str) -> Mistake {
  Mistake { line: none, message: "the roster of {json.quote(class)} {problem}" }
}

// Reads a request from each line that isn't blank.
pub fn read_requests(source: [u8], catalog: Catalog) -> List<Request> {
  // An answer names its request by the id, so no two may share one.
  claim if succeeds { have_distinct_ids(result) }

  var requests = List<Request>(), ids = Set<Text>(), line = 0
  for text in source.split('\n') {
    invariant have_distinct_ids(requests) and every request in requests { ids.has(request.id) }

    line += 1
    if text.trim().is_empty() { continue }
    request = json.decode_strict<Request>(text) catch e { fail json_mistake(e, text, line) }

    if catalog.unknown_name(request) is some(message) { fail Mistake { line, message } }
    if not ids.add(request.id) {
      fail Mistake { line, message: "the id {json.quote(request.id)} has already been used" }
    }

    requests.push(request)
  }

  requests
}

// Reads a ruling from each line that isn't blank, and returns them by their requests' positions.
pub fn read_rulings(source: [u8], requests: [Request]) -> Map<Size, Decision> {
  positions = positions_by_id(requests)
  var rulings = Map<Size, Decision>(), line = 0
  for text in source.split('\n') {
    line += 1
    if text.trim().is_empty() { continue }
    ruling = json.decode_strict<Answer>(text) catch e { fail json_mistake(e, text, line) }

    id = json.quote(ruling.id)
    index = positions.get(ruling.id) else fail Mistake { line, message: "unknown request {id}" }
    if rulings.has(index) {
      fail Mistake { line, message: "{id} has already been ruled on" }
    }

    rulings[index] = Decision { is_approved: ruling.approved, reason: ruling.reason else "" }
  }

  rulings
}

spec fn have_distinct_ids(requests: [Request]) -> Bool {
  every later in 0..requests.size {
    every earlier in 0..later { requests[earlier].id != requests[later].id }
  }
}

fn Catalog.unknown_name(self, request: Request) -> Text? {
  if not @students.has(request.student) { return "unknown student {json.quote(request.student)}" }
  for class in request.classes() {
    if not @classes.has(class) { return "unknown class {json.quote(class)}" }
  }

  none
}
