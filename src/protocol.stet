// What's said to a checker and what it answers: one line of JSON each way for each request.
import json { Json, RawJson }
import ./enrollment { Enrollment }
import ./input { Catalog }
import ./registry { Decision }
import ./requests { Request }

pub data Question is Json { id: Text, student: Student, drop: Class?, add: Class? }
pub data Student { name: Text, facts: RawJson, classes: List<TakenClass> }
pub data Class { name: Text, facts: RawJson, roster: List<Text> }

// This mustn't have a roster. The request isn't in the lanes of the student's other classes, so
// their rosters depend on timing.
pub data TakenClass { name: Text, facts: RawJson }

pub data Answer is Json { id: Text, approved: Bool, reason: Text? }
pub data BadAnswer { problem: Text }

// Returns the line that asks about a request, with its line ending.
pub fn question(request: Request, catalog: Catalog, enrollment: Enrollment) -> Text {
  classes = enrollment.timetable(request.student)
    .map(name => TakenClass { name, facts: catalog.classes[name] })
  text = json.encode(Question {
    id: request.id,
    student: Student { name: request.student, facts: catalog.students[request.student], classes },
    drop: request.drop.map(name => describe_class(name, catalog, enrollment)),
    add: request.add.map(name => describe_class(name, catalog, enrollment)),
  })

  text + "\n"
}

fn describe_class(name: Str, catalog: Catalog, enrollment: Enrollment) -> Class {
  Class { name, facts: catalog.classes[name], roster: enrollment.roster(name) }
}

// An answer has to repeat the request's id, so that a stray line can't decide the wrong request.
pub fn read_answer(line: [u8], id: Str) -> Decision {
  answer = json.decode<Answer>(line) catch e { fail BadAnswer { problem: e.public_message() } }
  if answer.id != id {
    fail BadAnswer { problem: "it's for {json.quote(answer.id)}" }
  }

  Decision { is_approved: answer.approved, reason: answer.reason else "" }
}
