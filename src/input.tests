const names = `"students": {"ann": {"year": 2}, "bo": null}, "classes": {"art": 1, "bio": {}}`

fn university_problem(source: Str) -> Text {
  _ = read_university(source) catch e { return e.message }
  "none"
}

fn requests_problem(source: Str) -> Text {
  catalog = read_university("\{{names}}").catalog
  _ = read_requests(source, catalog) catch e { return "{e.line else 0}: {e.message}" }
  "none"
}

test "a university has any facts, and rosters if it likes" {
  university = read_university("\{{names}, " + `"rosters": {"art": ["bo", "ann"]}}`)
  expect university.catalog.students["ann"].text() == `{"year": 2}`
  expect university.enrollment.roster("art") == ["ann", "bo"]
  expect read_university("\{{names}}").enrollment.roster("art").is_empty()
}

test "mistakes in a university" {
  start = "\{{names}, "
  expect university_problem(start + `"rosters": {"law": []}}`)
    == `the roster of "law" is for an unknown class`
  expect university_problem(start + `"rosters": {"art": ["cy"]}}`)
    == `the roster of "art" has the unknown student "cy"`
  expect university_problem(start + `"rosters": {"art": ["bo", "bo"]}}`)
    == `the roster of "art" has "bo" twice`
  expect university_problem(start + `"rosters": {"art": ["bo"], "art": []}}`)
    == `"rosters.art": appears twice`
  expect university_problem(start + `"roster": {}}`)
    == "roster isn't allowed here. Did you mean rosters?"
  expect university_problem(start) == "must be JSON, but ends too soon"
}

test "a syntax error in a university has its line" {
  expect read_university("\{\n\n?") fails Mistake { line: some(3), .. }
}

test "requests are read in order, past blank lines and CR LF" {
  source = `{"id": "a", "student": "bo", "add": "art", "drop": null}`
    + "\r\n\r\n"
    + `{"id": "b", "student": "ann", "drop": "art", "add": "bio"}`
  expect read_requests(source, read_university("\{{names}}").catalog) == [
    Request { id: "a", student: "bo", add: "art" },
    Request { id: "b", student: "ann", drop: "art", add: "bio" },
  ]
}

test "mistakes in requests" {
  good = `{"id": "a", "student": "bo", "add": "art"}`
  expect requests_problem("") == "none"
  expect requests_problem("{good}\n\n{good}") == `3: the id "a" has already been used`
  expect requests_problem(good.replace("bo", "cy")) == `1: unknown student "cy"`
  expect requests_problem(good.replace("art", "law")) == `1: unknown class "law"`
  expect requests_problem(`{"id": "a", "student": "bo"}`) == "1: needs a class to add or to drop"
  expect requests_problem(`{"id": "a", "student": "bo", "add": "art", "drop": "art"}`)
    == "1: can't add and drop the same class"
  expect requests_problem(`{"id": "", "student": "bo", "add": "art"}`) == `1: "id": can't be empty`
}

test "a misspelled field doesn't turn a swap into an add" {
  expect requests_problem(`{"id": "a", "student": "bo", "add": "art", "dorp": "bio"}`)
    == "1: dorp isn't allowed here. Did you mean drop?"
}

const two_requests: List<Request> = [
  Request { id: "a", student: "bo", add: "art" },
  Request { id: "b", student: "ann", add: "art" },
]

fn rulings_problem(source: Str) -> Text {
  _ = read_rulings(source, two_requests) catch e { return "{e.line else 0}: {e.message}" }
  "none"
}

test "rulings are read in any order, past blank lines and CR LF" {
  source = `{"id": "b", "approved": true, "reason": "by phone"}`
    + "\r\n \r\n"
    + `{"id": "a", "approved": false, "reason": null}`
  rulings = read_rulings(source, two_requests)
  expect rulings.size == 2 and rulings[0] == Decision { is_approved: false }
  expect rulings[1] == Decision { is_approved: true, reason: "by phone" }
}

test "mistakes in rulings" {
  good = `{"id": "a", "approved": true}`
  expect rulings_problem("") == "none"
  expect rulings_problem("{good}\n\n{good}") == `3: "a" has already been ruled on`
  expect rulings_problem(`{"id": "c", "approved": true}`) == `1: unknown request "c"`
  expect rulings_problem("\n" + `{"id": "a", "approved": true, "raeson": "x"}`)
    == "2: raeson isn't allowed here. Did you mean reason?"
  for line in [
    "yes",
    `{"id": "b"}`,
    `{"id": "b", "approved": "no"}`,
    `{"id": "b", "approved": false, "approved": true}`,
    `{"id": "b", "approved": true`,
  ] {
    expect rulings_problem("{good}\n{line}\n").starts_with("2: ")
  }
}
