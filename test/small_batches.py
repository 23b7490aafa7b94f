#!/usr/bin/env python3
"""The exact questions, reports and exit codes for a few requests, with real checkers."""
from pathlib import Path

from helpers import (
    APPROVED, add, command, denied, expect, numbered, python, report_text, undecided, write_lines,
)

UNIVERSITY = """\
{
  "students": {"ann": {"gpa": 3.50}, "bo": {}, "cy": {}, "di": {}, "Zed": null},
  "classes": {"law": {"seats": 3}, "art": {"seats": 1}, "bio": {"seats": 2}},
  "rosters": {"law": ["ann", "Zed"], "bio": ["ann"]}
}
"""

# This approves each request. It first runs the code in its argument, which may change the answer.
CHECKER = """
import json, os, sys, time
for count, line in enumerate(sys.stdin, 1):
    q = json.loads(line)
    answer, width = {"id": q["id"], "approved": True}, 0
    exec(sys.argv[1])
    print(json.dumps(answer).ljust(width), flush=True)
"""

# This crashes on the first try of r1 and the first two of r3.
CRASH_AT_FIRST = """
with open("tries-" + q["id"], "a") as tries:
    tries.write("x")
if os.path.getsize("tries-" + q["id"]) <= {"r1": 1, "r3": 2}.get(q["id"], 0):
    os.kill(os.getpid(), 9)
if len(q["add"]["roster"]) >= q["add"]["facts"]["seats"]:
    answer.update(approved=False, reason="full")
"""

HANG_OR_MISLABEL = """
if q["id"] == "r1":
    time.sleep(8)
if q["id"] == "r3":
    answer["id"] = "r1"
"""


def lanes(options="", code=""):
    return command("--top", "0", *options.split(), *python(CHECKER, code))


def approved(reason):
    return {**APPROVED, "reason": reason}


def report(decisions, **changed):
    return report_text(decisions, {"law": ["Zed", "ann"], "art": [], "bio": ["ann"], **changed})


def check_questions():
    Path("r").write_text(
        '{"id":"r1","student":"ann","add":"art","drop":"law"}\n\n'
        '{"id":"r2","student":"Zed","add":"art","drop":null}\n'
    )
    first = (
        '{"id":"r1","student":{"name":"ann","facts":{"gpa":3.50},'
        '"classes":[{"name":"bio","facts":{"seats":2}},{"name":"law","facts":{"seats":3}}]},'
        '"drop":{"name":"law","facts":{"seats":3},"roster":["Zed","ann"]},'
        '"add":{"name":"art","facts":{"seats":1},"roster":[]}}'
    )
    second = (
        '{"id":"r2","student":{"name":"Zed","facts":null,'
        '"classes":[{"name":"law","facts":{"seats":3}}]},'
        '"add":{"name":"art","facts":{"seats":1},"roster":["ann"]}}'
    )
    output = report([approved(first), approved(second)], law=["Zed"], art=["Zed", "ann"])
    expect(0, output, lanes(code='answer["reason"] = line.strip()'))


def check_order():
    requests = [add("bo", "art"), add("cy", "bio"), add("di", "bio"), add("di", "law")]
    write_lines("r", numbered(requests))
    decisions = [approved(f"question {count}") for count in [3, 1, 2, 4]]
    output = report(decisions, law=["Zed", "ann", "di"], art=["bo"], bio=["ann", "cy", "di"])
    expect(0, output, lanes("-j 1", 'answer["reason"] = f"question {count}"'))


def check_retries():
    requests = [add("bo", "art"), add("cy", "art"), add("di", "bio"), add("di", "law")]
    write_lines("r", numbered(requests))
    killed = undecided("the checker was killed by signal 9")
    output = report([APPROVED, denied("full"), killed, undecided("held behind r3")], art=["bo"])
    assert "trying again" in expect(1, output, lanes("--retries 1", CRASH_AT_FIRST)).stderr


def check_late_and_mislabeled_answers():
    drop = {"student": "Zed", "drop": "law"}
    write_lines("r", numbered([add("bo", "art"), add("cy", "art"), add("di", "bio"), drop]))
    decisions = [
        undecided("the checker took too long"),
        undecided("held behind r1"),
        undecided("""the checker gave a bad answer (it's for "r1")"""),
        APPROVED,
    ]
    words = lanes("--timeout 3s --retries 0", HANG_OR_MISLABEL)
    assert "giving up" in expect(1, report(decisions, law=["ann"]), words).stderr


def check_longest_answer():
    write_lines("r", numbered([add("bo", "art"), add("cy", "bio")]))
    too_long = undecided("the checker wrote a line of more than 60 bytes")
    words = lanes("--max-answer 60 --retries 0", 'width = 59 if q["id"] == "r1" else 60')
    expect(1, report([APPROVED, too_long], art=["bo"]), words)


def check_impossible_swaps():
    wishes = [("ann", "bio"), ("bo", "art"), ("Zed", "bio")]
    write_lines("r", numbered(add(student, name, drop="law") for student, name in wishes))
    decisions = [
        denied("the student is already in the class to add"),
        denied("the student isn't in the class to drop"),
        APPROVED,
    ]
    expect(0, report(decisions, law=["ann"], bio=["Zed", "ann"]), lanes())


def check_misspelled_field():
    Path("requests.jsonl").write_text(
        '{"id":"r1","student":"bo","add":"art"}\n\n'
        '{"id":"r2","student":"ann","dorp":"law","add":"art"}\n'
    )
    words = command("--top", "0", *python(CHECKER, ""), requests="requests.jsonl")
    assert "requests.jsonl:3" in expect(2, "", words).stderr


def check_no_requests():
    write_lines("r", [])
    expect(0, """\
{
  "decisions": [],
  "rosters": {
    "law":["Zed","ann"],
    "art":[],
    "bio":["ann"]
  },
  "bottlenecks": []
}
""", command("--top", "0", "./no-such-checker"))


Path("u").write_text(UNIVERSITY)
check_questions()
check_order()
check_retries()
check_late_and_mislabeled_answers()
check_longest_answer()
check_impossible_swaps()
check_misspelled_field()
check_no_requests()
