// Requests for tests. There are few students and classes, so that generated ones often collide.
import ./requests { Request }

pub type Student = ann | bo | cy | di
pub type Class = art | bio | chem | drama
pub type Sample = add(Student, Class) | drop(Student, Class) | swap(Student, Class, Class)

// Each request's id is its position. A swap of a class for itself stands for an add.
pub fn to_requests(samples: [Sample]) -> List<Request> {
  List.filled_by(samples.size, index => {
    id = "{index}"
    match samples[index] {
      :swap(student, from, to) if from != to => Request {
        id,
        student: student.name,
        drop: from.name,
        add: to.name,
      }
      :add(student, class) | :swap(student, _, class) => Request {
        id,
        student: student.name,
        add: class.name,
      }
      :drop(student, class) => Request { id, student: student.name, drop: class.name }
    }
  })
}

// The spec's rule, written without the program's lanes.
pub fn share_something(a: Request, b: Request) -> Bool {
  a.student == b.student
    or [a.drop, a.add].any(class => { class is not none and (class == b.drop or class == b.add) })
}

// The length of the longest chain of conflicts from each request, found by comparing every pair.
pub fn slow_chain_lengths(requests: [Request]) -> List<Int> {
  var lengths = List.filled(requests.size, 1)
  for first in reverse 0..requests.size {
    for second in first + 1..requests.size {
      if share_something(requests[first], requests[second]) {
        lengths[first] = max(lengths[first], 1 + lengths[second])
      }
    }
  }

  lengths
}
