import ./input

const university = """
  \{
    "students": \{"ann": \{"year":\r\n2}, "bo": null},
    "classes": \{"art": "a\\nb", "bio": \{"seats": 1.50}, "law": []},
    "rosters": \{"art": ["bo", "ann"], "law": ["ann", "bo"]}
  }
  """

fn ask(request: Request) -> Text {
  parsed = input.read_university(university)
  question(request, parsed.catalog, parsed.enrollment)
}

test "a question is one line, with the rosters of just the request's classes" {
  expect ask(Request { id: "r1", student: "ann", drop: "art", add: "bio" })
    == `{"id":"r1","student":{"name":"ann","facts":{"year":2},`
      + `"classes":[{"name":"art","facts":"a\nb"},{"name":"law","facts":[]}]},`
      + `"drop":{"name":"art","facts":"a\nb","roster":["ann","bo"]},`
      + `"add":{"name":"bio","facts":{"seats":1.50},"roster":[]}}`
      + "\n"
}

test "an add has no class to drop" {
  expect not ask(Request { id: "r1", student: "bo", add: "bio" }).contains("drop")
}

test "an answer may have a reason, and other fields" {
  expect read_answer(`{"id":"r1","approved":true,"took":3}`, "r1") == Decision { is_approved: true }
  expect read_answer(`{"id":"r1","approved":false,"reason":"full"}`, "r1")
    == Decision { is_approved: false, reason: "full" }
}

test "nothing else is taken for a decision" {
  line = each(
    "",
    "yes",
    `{"id":"r2","approved":true}`,
    `{"id":"r1"}`,
    `{"approved":true}`,
    `{"id":"r1","approved":"no"}`,
    `{"id":"r1","approved":false,"approved":true}`,
    `{"id":"r1","approved":true`,
  )
  expect read_answer(line, "r1") fails BadAnswer { .. }
}
