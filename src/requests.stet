// Requests, and which of them can affect each other.
import json { Json }

pub type Name = Text where it.size > 0, "can't be empty"

// A request that has both a class to drop and a class to add is a swap.
pub data Request { id: Name, student: Name, drop: Name? = none, add: Name? = none }
  where drop is not none or add is not none, "needs a class to add or to drop",
    drop != add, "can't add and drop the same class"

pub Request is Json

// Requests queue up in a lane for each student and a lane for each class.
pub type Lane = student(Text) | class(Text)

pub fn Request.classes(self) -> List<Text> {
  var classes = List<Text>()
  if @drop is some(class) { classes.push(class) }
  if @add is some(class) { classes.push(class) }
  classes
}

pub fn Request.lanes(self) -> List<Lane> {
  claim every lane: Lane { result.has(lane) == is_in(self, lane) }

  var lanes: List<Lane> = [:student(@student)]
  if @drop is some(class) { lanes.push(:class(class)) }
  if @add is some(class) { lanes.push(:class(class)) }
  lanes
}

pub fn positions_by_id(requests: [Request]) -> Map<Text, Size> {
  claim every id, index in result { index < requests.size and requests[index].id == id }

  var positions = Map<Text, Size>()
  for index, request in requests { positions[request.id] = index }
  positions
}

pub spec fn is_in(request: Request, lane: Lane) -> Bool {
  match lane {
    :student(student) => request.student == student
    :class(class) => request.drop == class or request.add == class
  }
}

// Two requests conflict if they share a student or a class.
pub spec fn conflict(a: Request, b: Request) -> Bool {
  a.student == b.student
    or (a.drop is not none and (a.drop == b.drop or a.drop == b.add))
    or (a.add is not none and (a.add == b.drop or a.add == b.add))
}

// Returns a lane that both requests are in, if they conflict.
pub spec fn shared_lane(a: Request, b: Request) -> Lane {
  claim conflict(a, b) == (is_in(a, result) and is_in(b, result))

  if a.drop is some(class) and is_in(b, :class(class)) { return :class(class) }
  if a.add is some(class) and is_in(b, :class(class)) { return :class(class) }
  :student(a.student)
}
