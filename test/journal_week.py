#!/usr/bin/env python3
"""Takes one journal through a week of edits and rulings, with real files, locks and checkers."""
import contextlib
import json
import os
import resource
import signal
from pathlib import Path

from helpers import (
    carry_over, command, expect, run, running, seat_checker, wait_for_file, write_lines,
)

MONDAY = [
    {"id": "r1", "student": "ann", "drop": "art", "add": "bio"},
    {"id": "r2", "student": "bo", "add": "art"},
    {"id": "r3", "student": "cy", "add": "art"},
    {"id": "r4", "student": "di", "add": "law"},
    {"id": "r5", "student": "bo", "add": "law"},
    {"id": "r6", "student": "cy", "add": "bio"},
]
TUESDAY = MONDAY + [
    {"id": "r7", "student": "cy", "drop": "bio"},
    {"id": "r8", "student": "ann", "add": "law"},
]
CONSENT = {"id": "r5", "approved": True, "reason": "dean's consent"}

MONDAY_REPORT = """\
{
  "decisions": [
    {"id":"r1","outcome":"approved"},
    {"id":"r2","outcome":"approved"},
    {"id":"r3","outcome":"denied","reason":"art is full"},
    {"id":"r4","outcome":"undecided","reason":"the checker exited with code 1"},
    {"id":"r5","outcome":"undecided","reason":"held behind r4"},
    {"id":"r6","outcome":"approved"}
  ],
  "rosters": {
    "art":["bo"],
    "bio":["ann","cy"],
    "law":[]
  },
  "bottlenecks": []
}
"""

TUESDAY_REPORT = """\
{
  "decisions": [
    {"id":"r1","outcome":"approved"},
    {"id":"r2","outcome":"approved"},
    {"id":"r3","outcome":"denied","reason":"art is full"},
    {"id":"r4","outcome":"undecided","reason":"the checker exited with code 1"},
    {"id":"r5","outcome":"undecided","reason":"held behind r4"},
    {"id":"r6","outcome":"approved"},
    {"id":"r7","outcome":"approved"},
    {"id":"r8","outcome":"undecided","reason":"held behind r5"}
  ],
  "rosters": {
    "art":["bo"],
    "bio":["ann"],
    "law":[]
  },
  "bottlenecks": []
}
"""

FINAL_REPORT = """\
{
  "decisions": [
    {"id":"r1","outcome":"approved"},
    {"id":"r2","outcome":"approved"},
    {"id":"r3","outcome":"denied","reason":"art is full"},
    {"id":"r4","outcome":"approved"},
    {"id":"r5","outcome":"approved","reason":"dean's consent","ruled":true},
    {"id":"r6","outcome":"approved"},
    {"id":"r7","outcome":"approved"},
    {"id":"r8","outcome":"denied","reason":"law is full"}
  ],
  "rosters": {
    "art":["bo"],
    "bio":["ann"],
    "law":["bo","di"]
  },
  "bottlenecks": []
}
"""

RULED_REPORT = """\
{
  "decisions": [
    {"id":"r1","outcome":"approved"},
    {"id":"r2","outcome":"denied","ruled":true},
    {"id":"r3","outcome":"approved"},
    {"id":"r4","outcome":"undecided","reason":"the checker exited with code 1"},
    {"id":"r5","outcome":"undecided","reason":"held behind r4"},
    {"id":"r6","outcome":"approved"},
    {"id":"r9","outcome":"denied","reason":"the student isn't in the class to drop","ruled":true}
  ],
  "rosters": {
    "art":["cy"],
    "bio":["ann","cy"],
    "law":[]
  },
  "bottlenecks": []
}
"""


def university(bio_seats=2, **students):
    return {
        "students": {"ann": {}, "bo": {}, "cy": {}, "di": {"bad": True}, **students},
        "classes": {"art": {"seats": 1}, "bio": {"seats": bio_seats}, "law": {"seats": 1}},
        "rosters": {"art": ["ann"]},
    }


def prepare(facts, requests, rest, journal="j", rulings=None):
    """Writes the inputs, and returns the command that reads them."""
    write_lines("u", [facts])
    write_lines("r", requests)
    options = ["--journal", journal] if journal else []
    if rulings is not None:
        write_lines("rulings", rulings)
        options += ["--rulings", "rulings"]
    return command("--top", "0", *options, *rest)


def expect_refusal(text, facts, requests, journal="j", rulings=None):
    before = Path(journal).read_bytes()
    result = run(prepare(facts, requests, ["touch", "started"], journal, rulings))
    assert (result.returncode, result.stdout) == (2, "") and text in result.stderr, result
    assert Path(journal).read_bytes() == before and not os.path.exists("started")


def check_week():
    expect(1, MONDAY_REPORT, prepare(university(), MONDAY, seat_checker()))
    expect(1, TUESDAY_REPORT, prepare(university(), TUESDAY, seat_checker("r1", "r2", "r3", "r6")))

    slipped = TUESDAY[:5] + [{"id": "x1", "student": "di", "add": "bio"}] + TUESDAY[5:]
    expect_refusal('"r1"', university(bio_seats=3), TUESDAY)
    expect_refusal('"r6"', university(), slipped)
    expect_refusal('"r3"', university(), TUESDAY, rulings=[{"id": "r3", "approved": True}])

    mended = university(di={}, ed={})
    picky = seat_checker("r1", "r2", "r3", "r5", "r6", "r7")
    expect(0, FINAL_REPORT, prepare(mended, TUESDAY, picky, rulings=[CONSENT]))
    expect(0, FINAL_REPORT, prepare(mended, TUESDAY, ["./no-such-checker"]))
    expect(0, FINAL_REPORT, prepare(mended, TUESDAY, ["./no-such-checker"], rulings=[CONSENT]))


def check_rulings_alone():
    requests = MONDAY + [{"id": "r9", "student": "ann", "drop": "art"}]
    rulings = [
        {"id": "r9", "approved": True, "reason": "by phone"},
        {"id": "r5", "approved": True},
        {"id": "r2", "approved": False},
    ]
    picky = seat_checker("r2", "r9")
    expect(1, RULED_REPORT, prepare(university(), requests, picky, None, rulings))


def check_new_journal():
    """This is how README.md says to raise a class's seats."""
    rulings = [{"id": "r1", "approved": True}, CONSENT]
    assert run(prepare(university(), TUESDAY, seat_checker(), "old", rulings)).returncode == 1
    report = run(prepare(university(), TUESDAY, ["--retries", "0", "false"], "old")).stdout
    Path("report").write_text(report)
    carry_over("next", "report", "u", "r", "rulings")

    facts = json.loads(Path("next/university.json").read_text())
    facts["classes"]["law"]["seats"], facts["students"]["di"] = 3, {}
    Path("next/university.json").write_text(json.dumps(facts))
    inputs = {"university": "university.json", "requests": "requests.jsonl"}
    words = command("--rulings", "rulings.jsonl", "--journal", "j", *seat_checker(), **inputs)
    result = json.loads(run(words, cwd="next").stdout)
    assert [entry["id"] for entry in result["decisions"]] == ["r4", "r5", "r8"], result
    assert result["rosters"] == {"art": ["bo"], "bio": ["ann"], "law": ["ann", "bo", "di"]}


def check_lock():
    """The checker, and what cleans up after it, are frozen so that they outlive the killed run."""
    hanging = ["sh", "-c", "echo $$ $PPID > pids.new; mv pids.new pids; exec sleep 60"]
    with running(prepare(university(), MONDAY, ["-j", "1", *hanging], "locked")) as first:
        wait_for_file(first, "pids")
        survivors = {int(pid) for pid in Path("pids").read_text().split()} - {first.pid}
        try:
            expect_refusal("another run", university(), MONDAY, "locked")
            for pid in survivors:
                os.kill(pid, signal.SIGSTOP)
            first.kill()
            first.wait()
            expect(1, MONDAY_REPORT, prepare(university(), MONDAY, seat_checker(), "locked"))
        finally:
            for pid in survivors:
                with contextlib.suppress(ProcessLookupError):
                    os.kill(pid, signal.SIGKILL)


def check_failed_save(room):
    """What's reported after a failed save is just what the journal has."""
    journal, mended = f"small-{room}", university(di={})
    words = prepare(mended, MONDAY, seat_checker(), journal)
    failed = run(words, preexec_fn=lambda: resource.setrlimit(resource.RLIMIT_FSIZE, (room, room)))
    assert failed.returncode == 3 and f"can't save to {journal}" in failed.stderr, failed
    expect(1, failed.stdout, prepare(mended, MONDAY, ["./no-such-checker"], journal))
    expect(0, run(prepare(mended, MONDAY, seat_checker(), None)).stdout, words)


check_week()
check_rulings_alone()
check_new_journal()
check_lock()
for size in [0, 5, 100, 300, 500]:
    check_failed_save(size)
