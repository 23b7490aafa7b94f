fn ann_in(classes: [Str]) -> Enrollment {
  var enrollment = Enrollment.new()
  for class in classes { enrollment.enroll("ann", class) }
  enrollment
}

const art_for_math = Request { id: "1", student: "ann", drop: "art", add: "math" }

test "a swap changes both classes" {
  var enrollment = ann_in(["zoology", "art"])
  enrollment.enroll("bo", "math")
  expect enrollment.apply(art_for_math) is none
  expect enrollment.roster("art").is_empty() and enrollment.roster("math") == ["ann", "bo"]
  expect enrollment.timetable("ann") == ["math", "zoology"]
}

test "a swap out of a class that the student isn't in adds nothing" {
  var enrollment = ann_in([])
  expect enrollment.apply(art_for_math) == :not_enrolled
  expect enrollment.timetable("ann").is_empty()
}

test "a swap into a class that the student is in drops nothing" {
  var enrollment = ann_in(["art", "math"])
  expect enrollment.apply(art_for_math) == :already_enrolled
  expect enrollment.timetable("ann") == ["art", "math"]
}

test "a class can be added once and dropped once" {
  var enrollment = ann_in([])
  add = Request { id: "1", student: "ann", add: "art" }
  drop = Request { id: "2", student: "ann", drop: "art" }
  expect enrollment.apply(add) is none and enrollment.roster("art") == ["ann"]
  expect enrollment.apply(add) == :already_enrolled
  expect enrollment.apply(drop) is none and enrollment.roster("art").is_empty()
  expect enrollment.apply(drop) == :not_enrolled
}
