// What's said to a checker and what it answers: one line of JSON each way for each request.
import json { Json, RawJson }
import ./enrollment { Enrollment }
import ./input { Catalog }
import ./registry { Decision }
import ./requests { Request }

pub data Question is Json { id: Text, student: Student, drop: Class?, add: Class? }
pub data Student { name: Text, facts: RawJson, classes: List<TakenClass> }
pub data Class { name: Text, facts: RawJson, roster: List<Text> }

// This mustn't have a roster. The request isn't in the lanes of the student's other classes, so
// their rosters depend on timing.
pub data TakenClass { name: Text, facts: RawJson }

pub data Answer is Json { id: Text, approved: Bool, reason: Text? }
pub data BadAnswer { problem: Text }

// Returns the line that asks about a request, with its line ending.
pub fn question(request: Request, catalog: Catalog, enrollment: Enrollment) -> Text {
  classes = enrollment.timetable(request.student)
    .map(name => TakenClass { name, facts: catalog.classes[name] })
  text = json.encode(Question {
    id: request.id,
    student: Student { name: request.student, facts: catalog.students[request.student], classes },
    drop: request.drop.map(name => describe_class(name, catalog, enrollment)),
    add: request.add.map(name => describe_class(name, catalog, enrollment)),
  })

  text + "\n"
}

fn describe_class(name: Str, catalog: Catalog, enrollment: Enrollment) -> Class {
  Class { name, facts: catalog.classes[name], roster: enrollment.roster(name) }
}

// The two enrollments agree on the request's student and on its classes.
pub spec fn same_facts(request: Request, a: Enrollment, b: Enrollment) -> Bool {
  every student: Text {
    every class: Text {
      if request.student == student or request.drop == class or request.add == class {
        a.has(student, class) == b.has(student, class)
      }
    }
  }
}

// Nothing else in the rosters shows in a question, and nor does the order that students joined in.
// Those depend on timing.
pub proof fn uses_only_own_lanes(request: Request, catalog: Catalog, a: Enrollment, b: Enrollment) {
  require same_facts(request, a, b)
  claim if question(request, catalog, a) returns asked {
    if question(request, catalog, b) returns other { asked == other }
  }

  enrollment.same_timetable(a, b, request.student)
  if request.drop is some(class) { enrollment.same_roster(a, b, class) }
  if request.add is some(class) { enrollment.same_roster(a, b, class) }
}

// An answer has to repeat the request's id, so that a stray line can't decide the wrong request.
pub fn read_answer(line: [u8], id: Str) -> Decision {
  claim if json.decode<Answer>(line) fails _ { fails BadAnswer }
  claim if json.decode<Answer>(line) returns answer {
    succeeds == (answer.id == id)
      and if succeeds {
        result.is_approved == answer.approved and result.reason == (answer.reason else "")
      }
  }

  answer = json.decode<Answer>(line) catch e { fail BadAnswer { problem: e.public_message() } }
  if answer.id != id {
    fail BadAnswer { problem: "it's for {json.quote(answer.id)}" }
  }

  Decision { is_approved: answer.approved, reason: answer.reason else "" }
}
