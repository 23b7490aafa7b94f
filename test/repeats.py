#!/usr/bin/env python3
"""Tries --reuse-denials with real checkers and journals, on a few requests and then on many."""
import random
from pathlib import Path

from helpers import (
    APPROVED, add, command, denied, expect, numbered, report_text, run, seat_checker, undecided,
    write_lines,
)

UNIVERSITY = {
    "students": {"ann": {}, "bo": {}, "cy": {}, "di": {}, "ed": {"hold": True}},
    "classes": {"art": {"seats": 1}, "bio": {"seats": 2}, "gym": {"seats": 9}, "law": {"seats": 1}},
    "rosters": {"art": ["ann"], "law": ["cy"]},
}

REUSE = "--reuse-denials"
CRASHED = undecided("the checker exited with code 1")
FULL = denied("art is full")


def prepare(requests, words, university=UNIVERSITY):
    """Writes the inputs, and returns the command that reads them."""
    write_lines("u", [university])
    write_lines("r", numbered(requests))
    write_lines("asked", [])
    return command("--top", "0", *words)


def report(decisions, **changed):
    """The whole output. `changed` has the rosters that aren't as they began."""
    return report_text(decisions, {"art": ["ann"], "bio": [], "gym": [], "law": ["cy"], **changed})


def check_repeats():
    bo, ed, held = add("bo", "art"), add("ed", "gym"), {"outcome": "denied"}
    requests = [bo, bo, add("cy", "art"), add("di", "bio"), bo, ed, ed]
    spared = report([FULL, FULL, FULL, APPROVED, FULL, held, held], bio=["di"])
    expect(0, spared, prepare(requests, [REUSE, *seat_checker("r2", "r5", "r7")]))
    asked = report([FULL, FULL, FULL, APPROVED, CRASHED, held, CRASHED], bio=["di"])
    expect(1, asked, prepare(requests, seat_checker("r5", "r7")))


def check_swaps_and_approvals():
    swap, di = add("cy", "art", drop="law"), add("di", "bio")
    requests = [add("cy", "art"), swap, swap, add("cy", "art", drop=None), di, di, add("bo", "art")]
    stay = denied("art is full, so stay in law")
    output = report([FULL, stay, stay, FULL, APPROVED, CRASHED, CRASHED], bio=["di"])
    expect(1, output, prepare(requests, [REUSE, *seat_checker("r3", "r4", "r6", "r7")]))


def check_rulings():
    bo, di, ann = add("bo", "art"), add("di", "law"), {"student": "ann", "drop": "bio"}
    write_lines("rulings", [
        {"id": "r2", "approved": True, "reason": "dean's consent"},
        {"id": "r3", "approved": False, "reason": "see the registrar"},
    ])
    decisions = [
        FULL,
        {**APPROVED, "reason": "dean's consent", "ruled": True},
        {**denied("see the registrar"), "ruled": True},
        denied("law is full"),
        denied("the student isn't in the class to drop"),
        CRASHED,
    ]
    words = ["--rulings", "rulings", REUSE, *seat_checker("r2", "r3", "r6")]
    expect(1, report(decisions, art=["ann", "bo"]), prepare([bo, bo, di, di, ann, ann], words))


def check_journal():
    bo, cy, journal = add("bo", "art"), add("cy", "art"), ["--journal", "week"]
    monday = [bo, cy, bo, add("di", "bio")]
    held = undecided("held behind r2")
    stuck = report([FULL, CRASHED, held, APPROVED], bio=["di"])
    expect(1, stuck, prepare(monday, [*journal, REUSE, *seat_checker("r2", "r3")]))
    done = report([FULL, FULL, FULL, APPROVED], bio=["di"])
    expect(0, done, prepare(monday, [*journal, REUSE, *seat_checker("r1", "r3", "r4")]))

    final = report([FULL, FULL, FULL, APPROVED, FULL, FULL], bio=["di"])
    expect(0, final, prepare(monday + [cy, bo], [*journal, REUSE, "./no-such-checker"]))
    expect(0, final, prepare(monday + [cy, bo], [*journal, "./no-such-checker"]))


def check_many():
    """Seats come and go among 30,000 requests, and the option changes nothing in the report."""
    rng = random.Random(1)
    students, classes = [f"s{n}" for n in range(2_000)], [f"c{n}" for n in range(300)]
    university = {
        "students": {name: {} for name in students},
        "classes": {name: {"seats": 3} for name in classes},
    }
    requests = []
    while len(requests) < 30_000:
        student, name = rng.choice(students), rng.choice(classes)
        earlier = rng.choice(requests[-500:] or [add(student, name)])
        if rng.random() < 0.1 and "add" in earlier:
            requests.append({"student": earlier["student"], "drop": earlier["add"]})
        else:
            requests.append(earlier if rng.random() < 0.7 else add(student, name))

    plain = run(prepare(requests, seat_checker(), university), timeout=None)
    assert plain.returncode == 0
    reusing = prepare(requests, [REUSE, "--journal", "many", *seat_checker()], university)
    expect(0, plain.stdout, reusing, timeout=None)
    assert len(Path("asked").read_text().split()) < 20_000
    expect(0, plain.stdout, prepare(requests, ["--journal", "many", "./no-such-checker"], university))


check_repeats()
check_swaps_and_approvals()
check_rulings()
check_journal()
check_many()
