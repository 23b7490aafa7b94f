// Which requests go first, and what they and their checkers get.
import json
import sim
import server/scenarios { CommandResult, write_file }
import ../main { expect_one_at_a_time, lanes, report_of, university, with_requests }
import ./batches { last_seat }
import ./lab { Lab, LabState }

test "the last seat goes to the earlier request" with scenarios, Lab = LabState {} {
  sim.set_max_delay(0ms)
  with_requests(last_seat, () => {
    expect lanes() == CommandResult {
      stdout: """
        \{
          "decisions": [
            \{"id":"0","outcome":"approved"},
            \{"id":"1","outcome":"approved"},
            \{"id":"2","outcome":"denied","reason":"no room"},
            \{"id":"3","outcome":"approved"}
          ],
          "rosters": \{
            "art":["ann","bo"],
            "bio":["di"],
            "chem":[],
            "drama":[]
          },
          "bottlenecks": [
            \{"class":"art","waiting_ms":3000,"requests_held":2}
          ]
        }

        """,
    }
  })
}

test "a slow request holds up only those that it conflicts with" with scenarios, Lab = LabState {} {
  Lab.plan("0", :sleeps(10s))
  with_requests([:add(:ann, :art), :add(:bo, :art), :add(:cy, :bio), :add(:di, :bio)], () => {
    expect lanes().exit_code == 0
    expect Lab.events()[2..].join(", ") == "answer 2, ask 3, answer 3, answer 0, ask 1, answer 1"
    expect Exec.calls.size == 2
  })
}

test "one checker takes the longest chain first" with scenarios, Lab = LabState {} {
  with_requests([:add(:ann, :art), :add(:bo, :bio), :add(:cy, :bio)], () => {
    expect lanes("-j 1").exit_code == 0
    expect Lab.events().join(", ") == "ask 1, answer 1, ask 0, answer 0, ask 2, answer 2"
  })
}

test "no requests need no checker" with scenarios, Lab = LabState {} {
  with_requests([], () => {
    expect report_of(lanes()).decisions.is_empty() and Exec.calls.is_empty()
  })
}

test "questions that are too large for a pipe arrive whole" with scenarios, Lab = LabState {} {
  with_requests(last_seat, () => {
    write_file("u", university.replace("1", json.quote("x".repeat(200_000))))
    expect_one_at_a_time(lanes("--retries 0 --timeout 2s"), last_seat, Map())
  })
}
