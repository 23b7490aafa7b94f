// Options, input and journals that are refused before any checker starts.
import tasks
import server/scenarios { CommandResult, read_file_bytes, run_command, write_file }
import ../main {
  expect_one_at_a_time, expect_refusal, journal_bytes, journaled, lanes, report_of, request_lines,
  start_lanes, university, with_requests, write_rulings,
}
import ./batches { last_seat }
import ./lab { Lab, LabState, asked_since }

test "bad input is refused before any checker starts" with scenarios, Lab = LabState {} {
  with_requests(last_seat, () => {
    for option in ["-j 0", "--retries -1", "--timeout 0s", "--max-answer 0"] {
      expect lanes(option).exit_code == 2
    }

    expect run_command("-u x -r r checker")
      == CommandResult { exit_code: 2, stderr: "lanes: x: no such file or folder\n" }
    write_file("r", "\n" + `{"id": "a", "student": "zed", "add": "art"}`)
    expect lanes()
      == CommandResult { exit_code: 2, stderr: "lanes: r:2: unknown student \"zed\"\n" }
    expect Exec.calls.is_empty()
  })
}

test "an option that's given twice is refused by name, in any spelling"
    with scenarios, Lab = LabState {} {
  // `lanes` has already given -u and -r.
  (options, name): (Str, Str) = each(
    ("-u u", "--university"),
    ("--university u", "--university"),
    ("-rr", "--requests"),
    ("--requests late", "--requests"),
    ("--journal j --journal j", "--journal"),
    ("--journal j --rulings mon --rulings=tue", "--rulings"),
    ("--checkers 4 -j4", "--checkers"),
    ("-j 1 --checkers 2", "--checkers"),
    ("--retries 2 --retries 2", "--retries"),
    ("--timeout 5s --timeout 6s", "--timeout"),
    ("--max-answer 99 --max-answer 99", "--max-answer"),
    ("--top 0 --top 1", "--top"),
  )
  with_requests(last_seat, () => {
    for file in ["late", "mon", "tue"] { write_file(file, "") }
    result = lanes(options)
    expect result.exit_code == 2 and result.stdout.is_empty()
    expect result.stderr.contains("lanes: {name} was given twice")
    expect Exec.calls.is_empty() and read_file_bytes("j") is none
  })
}

test "the checker's own arguments may repeat" with scenarios, Lab = LabState {} {
  with_requests(last_seat, () => {
    write_file("mon", `{"id":"1","approved":false}`)
    result = run_command("-u u -r r --rulings mon checker --rulings a --rulings b")
    expect report_of(result).outcomes() == "approved, denied, approved, approved"
    expect Exec.calls[0].join(" ") == "checker --rulings a --rulings b"
  })
}

test "bad rulings are refused before any checker starts" with scenarios, Lab = LabState {} {
  with_requests(last_seat, () => {
    expect lanes("--rulings rulings")
      == CommandResult { exit_code: 2, stderr: "lanes: rulings: no such file or folder\n" }
    write_rulings(Map.of_pairs([("0", true), ("9", true)]))
    expect lanes("--rulings rulings")
      == CommandResult { exit_code: 2, stderr: "lanes: rulings:2: unknown request \"9\"\n" }
    expect Exec.calls.is_empty()
  })
}

test "a refusal leaves the journal as it was, torn end and all" with scenarios, Lab = LabState {} {
  with_requests(last_seat[..3], () => {
    expect journaled().exit_code == 0
    started = Exec.calls.size
    torn = copy journal_bytes()[..journal_bytes().size - 40]
    write_file("j", torn)
    write_rulings(Map.of_pairs([("1", true)]))
    expect_refusal(
      `j: the decision on "1" has to stand, but a new ruling would replace it`,
      "--rulings rulings",
    )

    write_file("r", request_lines(last_seat[..1]))
    expect_refusal(`j: the decision on "1" has to stand, but its request is missing`)
    write_file("j", concat([torn[..60], "?", torn[61..]]))
    expect_refusal("j: save 1 is damaged, and not by a crash")
    write_file("j", university)
    expect_refusal("j: it isn't a journal")
    expect lanes("--journal missing/j")
      == CommandResult { exit_code: 2, stderr: "lanes: missing/j: no such file or folder\n" }
    expect Exec.calls.size == started
  })
}

test "a journal is refused while another run has it, and not once that's killed"
    with scenarios, Lab = LabState {} {
  Lab.plan("1", :sleeps(1h))
  with_requests(last_seat, () => {
    first = start_lanes("--journal j")
    scenarios.wait(1m)
    expect_refusal("j: another run is using it")
    first.signal(:kill)
    expect first.wait_for_exit(1s) == 137

    seen = Lab.events().size
    expect_one_at_a_time(journaled(), last_seat, Map())
    expect asked_since(seen) == ["1", "2"]
  })
}

test "of two runs that start together, only one gets the journal"
    with scenarios, Lab = LabState {} {
  Lab.plan("0", :sleeps(1m))  // The runs overlap, however late the simulation starts one.
  with_requests(last_seat, () => {
    codes = simulate(only: [], () => tasks.map_index(2, _ => journaled().exit_code))
    expect codes.sorted() == [0, 2] and asked_since(0).sorted() == ["0", "1", "2", "3"]
    expect_one_at_a_time(journaled(), last_seat, Map())
  })
}
