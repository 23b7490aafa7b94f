// Who is in which class, and how a request changes that.
import ./requests { Request }

pub type Enrollment {
  students_by_class: Map<Text, Set<Text>> = Map(),
  classes_by_student: Map<Text, Set<Text>> = Map(),
}
  // A class lists a student exactly when the student lists the class.
  claim every student: Text {
    every class: Text {
      lists(@students_by_class, class, student) == lists(@classes_by_student, student, class)
    }
  }

// Why a request can't be carried out, whatever the rules say.
pub table Obstacle | message: Str {
  not_enrolled     | "the student isn't in the class to drop"
  already_enrolled | "the student is already in the class to add"
}

pub fn Enrollment.new() -> Enrollment { Enrollment {} }

pub fn Enrollment.has(self, student: Str, class: Str) -> Bool {
  lists(@students_by_class, class, student)
}

// The class's students, sorted by name.
pub fn Enrollment.roster(self, class: Str) -> List<Text> {
  claim every student: Text { result.has(student) == @has(student, class) }

  sorted_members(@students_by_class, class)
}

// The student's classes, sorted by name.
pub fn Enrollment.timetable(self, student: Str) -> List<Text> {
  claim every class: Text { result.has(class) == @has(student, class) }

  sorted_members(@classes_by_student, student)
}

pub fn Enrollment.enroll(edit self, student: Str, class: Str) {
  claim every s: Text {
    every c: Text {
      @has(s, c) == ((old self).has(s, c) or (s == student and c == class))
    }
  }

  @students_by_class.get_or_insert(class, Set()).add(student)
  @classes_by_student.get_or_insert(student, Set()).add(class)
}

fn Enrollment.withdraw(edit self, student: Str, class: Str) {
  claim every s: Text {
    every c: Text {
      @has(s, c) == ((old self).has(s, c) and not (s == student and c == class))
    }
  }

  if edit @students_by_class.get(class) is some(students) { students.swap_remove(student) }
  if edit @classes_by_student.get(student) is some(classes) { classes.swap_remove(class) }
}

// Carries out the whole request, or changes nothing and returns what's in the way.
pub fn Enrollment.apply(edit self, request: Request) -> Obstacle? {
  claim (result is none) == is_possible(old self, request)
  claim if result is not none { identical(self, old self) }
  claim if result is none {
    every student: Text {
      every class: Text {
        @has(student, class)
          == enrolled_after(request, student, class, (old self).has(student, class))
      }
    }
  }

  if request.drop is some(class) and not @has(request.student, class) { return :not_enrolled }
  if request.add is some(class) and @has(request.student, class) { return :already_enrolled }

  if request.drop is some(class) { @withdraw(request.student, class) }
  if request.add is some(class) { @enroll(request.student, class) }
  none
}

pub spec fn is_possible(enrollment: Enrollment, request: Request) -> Bool {
  (if request.drop is some(class) { enrollment.has(request.student, class) })
    and (if request.add is some(class) { not enrollment.has(request.student, class) })
}

// Whether the student is in the class once the request has been carried out.
pub spec fn enrolled_after(request: Request, student: Text, class: Text, before: Bool) -> Bool {
  if student != request.student { return before }
  request.add == class or (before and request.drop != class)
}

// A roster depends only on who is in the class.
pub proof fn same_roster(a: Enrollment, b: Enrollment, class: Text) {
  require every student: Text { a.has(student, class) == b.has(student, class) }
  claim a.roster(class) == b.roster(class)

  same_members_sorted(a.roster(class), b.roster(class), (x, y) => x < y)
}

pub proof fn same_timetable(a: Enrollment, b: Enrollment, student: Text) {
  require every class: Text { a.has(student, class) == b.has(student, class) }
  claim a.timetable(student) == b.timetable(student)

  same_members_sorted(a.timetable(student), b.timetable(student), (x, y) => x < y)
}

fn lists(groups: Map<Text, Set<Text>>, key: Str, member: Str) -> Bool {
  groups.get(key) is some(members) and members.has(member)
}

fn sorted_members(groups: Map<Text, Set<Text>>, key: Str) -> List<Text> {
  claim result.strictly_sorted((x, y) => x < y)

  members = groups.get(key) else return []
  members.keys().sorted()
}
