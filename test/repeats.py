#!/usr/bin/env python3
"""Tries --reuse-denials with real checkers and journals, on a few requests and then on many."""
import json
import os
import random
import signal
import subprocess
import sys
import time
from pathlib import Path

# This denies a student with a hold, and an add to a full class. It logs the ids that it's asked
# about, and crashes on those in its arguments.
CHECKER = """
import json, sys
log = open("asked", "a", buffering=1)
for line in sys.stdin:
    q = json.loads(line)
    log.write(q["id"] + "\\n")
    if q["id"] in sys.argv[1:]:
        sys.exit(1)
    add, drop = q.get("add"), q.get("drop")
    approved, reason = not q["student"]["facts"].get("hold"), None
    if approved and add and len(add["roster"]) >= add["facts"]["seats"]:
        approved, reason = False, add["name"] + " is full" + (", so stay in " + drop["name"] if drop else "")
    print(json.dumps({"id": q["id"], "approved": approved, "reason": reason}), flush=True)
"""

UNIVERSITY = {
    "students": {"ann": {}, "bo": {}, "cy": {}, "di": {}, "ed": {"hold": True}},
    "classes": {"art": {"seats": 1}, "bio": {"seats": 2}, "gym": {"seats": 9}, "law": {"seats": 1}},
    "rosters": {"art": ["ann"], "law": ["cy"]},
}

REUSE = "--reuse-denials"
APPROVED = {"outcome": "approved"}
CRASHED = {"outcome": "undecided", "reason": "the checker exited with code 1"}


def denied(reason):
    return {"outcome": "denied", "reason": reason}


FULL = denied("art is full")


def add(student, name, **rest):
    return {"student": student, "add": name, **rest}


def numbered(items):
    return [{"id": f"r{number}", **item} for number, item in enumerate(items, 1)]


def write_lines(name, values):
    Path(name).write_text("".join(json.dumps(value) + "\n" for value in values))


def checker(*crashing_ids):
    return [sys.executable, "-c", CHECKER, *crashing_ids]


def command(requests, words, university):
    write_lines("u", [university])
    write_lines("r", numbered(requests))
    write_lines("asked", [])
    return [os.environ["PROGRAM"], "-u", "u", "-r", "r", "--top", "0", *words]


def run(requests, words, university=UNIVERSITY):
    result = subprocess.run(command(requests, words, university), capture_output=True, text=True)
    return result.returncode, result.stdout


def report(decisions, **changed):
    """The whole output. `changed` has the rosters that aren't as they began."""
    def compact(value):
        return json.dumps(value, separators=(",", ":"))

    rosters = {"art": ["ann"], "bio": [], "gym": [], "law": ["cy"], **changed}
    entries = ",\n    ".join(compact(entry) for entry in numbered(decisions))
    classes = ",\n    ".join(f'"{name}":{compact(roster)}' for name, roster in rosters.items())
    return (
        f'{{\n  "decisions": [\n    {entries}\n  ],\n'
        f'  "rosters": {{\n    {classes}\n  }},\n  "bottlenecks": []\n}}\n'
    )


def expect(code, output, requests, words):
    actual = run(requests, words)
    assert actual == (code, output), actual


def check_repeats():
    bo, ed, held = add("bo", "art"), add("ed", "gym"), {"outcome": "denied"}
    requests = [bo, bo, add("cy", "art"), add("di", "bio"), bo, ed, ed]
    spared = report([FULL, FULL, FULL, APPROVED, FULL, held, held], bio=["di"])
    expect(0, spared, requests, [REUSE, *checker("r2", "r5", "r7")])
    asked = report([FULL, FULL, FULL, APPROVED, CRASHED, held, CRASHED], bio=["di"])
    expect(1, asked, requests, checker("r5", "r7"))


def check_swaps_and_approvals():
    swap, di = add("cy", "art", drop="law"), add("di", "bio")
    requests = [add("cy", "art"), swap, swap, add("cy", "art", drop=None), di, di, add("bo", "art")]
    stay = denied("art is full, so stay in law")
    output = report([FULL, stay, stay, FULL, APPROVED, CRASHED, CRASHED], bio=["di"])
    expect(1, output, requests, [REUSE, *checker("r3", "r4", "r6", "r7")])


def check_rulings():
    bo, di, ann = add("bo", "art"), add("di", "law"), {"student": "ann", "drop": "bio"}
    write_lines("rulings", [
        {"id": "r2", "approved": True, "reason": "dean's consent"},
        {"id": "r3", "approved": False, "reason": "see the registrar"},
    ])
    decisions = [
        FULL,
        {**APPROVED, "reason": "dean's consent", "ruled": True},
        {**denied("see the registrar"), "ruled": True},
        denied("law is full"),
        denied("the student isn't in the class to drop"),
        CRASHED,
    ]
    words = ["--rulings", "rulings", REUSE, *checker("r2", "r3", "r6")]
    expect(1, report(decisions, art=["ann", "bo"]), [bo, bo, di, di, ann, ann], words)


def check_journal():
    bo, cy, journal = add("bo", "art"), add("cy", "art"), ["--journal", "week"]
    monday = [bo, cy, bo, add("di", "bio")]
    held = {"outcome": "undecided", "reason": "held behind r2"}
    stuck = report([FULL, CRASHED, held, APPROVED], bio=["di"])
    expect(1, stuck, monday, [*journal, REUSE, *checker("r2", "r3")])
    done = report([FULL, FULL, FULL, APPROVED], bio=["di"])
    expect(0, done, monday, [*journal, REUSE, *checker("r1", "r3", "r4")])

    final = report([FULL, FULL, FULL, APPROVED, FULL, FULL], bio=["di"])
    expect(0, final, monday + [cy, bo], [*journal, REUSE, "./no-such-checker"])
    expect(0, final, monday + [cy, bo], [*journal, "./no-such-checker"])


def check_many():
    """Seats come and go among 30,000 requests, and the option changes nothing in the report."""
    rng = random.Random(1)
    students, classes = [f"s{n}" for n in range(2_000)], [f"c{n}" for n in range(300)]
    university = {
        "students": {name: {} for name in students},
        "classes": {name: {"seats": 3} for name in classes},
    }
    requests = []
    while len(requests) < 30_000:
        student, name = rng.choice(students), rng.choice(classes)
        earlier = rng.choice(requests[-500:] or [add(student, name)])
        if rng.random() < 0.1 and "add" in earlier:
            requests.append({"student": earlier["student"], "drop": earlier["add"]})
        else:
            requests.append(earlier if rng.random() < 0.7 else add(student, name))

    plain = run(requests, checker(), university)
    assert plain[0] == 0
    assert run(requests, [REUSE, "--journal", "many", *checker()], university) == plain
    assert len(Path("asked").read_text().split()) < 20_000
    assert run(requests, ["--journal", "many", "./no-such-checker"], university) == plain


def check_signal():
    """The roster is so long that these repeats would take a minute, and a signal cuts them short."""
    students = [f"s{n}" for n in range(20_000)]
    university = {
        "students": {name: {} for name in ["bo", *students]},
        "classes": {"art": {"seats": 1}},
        "rosters": {"art": students},
    }
    words = command([add("bo", "art")] * 50_000, [REUSE, *checker()], university)
    process = subprocess.Popen(words, stdout=subprocess.PIPE)
    while not Path("asked").read_text():
        assert process.poll() is None
        time.sleep(0.02)

    time.sleep(0.5)
    process.terminate()
    decisions = json.loads(process.communicate()[0])["decisions"]
    assert process.returncode == -signal.SIGTERM and decisions[-1]["outcome"] == "undecided"


check_repeats()
check_swaps_and_approvals()
check_rulings()
check_journal()
check_many()
check_signal()
