#!/usr/bin/env python3
"""Runs a large batch through real checkers that crash now and then, and compares the report with
handling the requests one at a time. Then it does so with a journal, and kills the run on the way.
With the argument `checker`, this file is the checker."""
import hashlib
import json
import os
import random
import sys
from pathlib import Path

from helpers import command, run, running, wait_until, write_lines

STUDENTS, CLASSES, REQUESTS = 10_000, 800, 50_000
CHECKERS = 8
CHECKER = [sys.executable, os.path.abspath(__file__), "checker"]


def judge(question):
    """The reason is a hash of all the facts, so any that's out of date shows in the report."""
    digest = hashlib.sha256(json.dumps(question, sort_keys=True).encode()).hexdigest()[:12]
    return int(digest, 16) % 4 != 0, digest


def be_checker():
    log = os.open("asked", os.O_WRONLY | os.O_APPEND) if os.path.exists("asked") else None
    for line in sys.stdin:
        question = json.loads(line)
        if log is not None:
            os.write(log, f"{question['id']}\n".encode())
        approved, reason = judge(question)
        answer = json.dumps({"id": question["id"], "approved": approved, "reason": reason})
        marker = "crashed-" + question["id"]
        if question["id"].endswith("777") and not os.path.exists(marker):
            open(marker, "w").close()
            print(answer[:10], end="", flush=True)
            os.kill(os.getpid(), 9)
        print(answer, flush=True)


def make_week():
    """Returns a university, its requests, and the decisions and rosters from one at a time."""
    rng = random.Random(1)
    students = {f"s{n}": {"year": n % 4} for n in range(STUDENTS)}
    classes = {f"c{n}": {"room": n} for n in range(CLASSES)}
    student_names, class_names = list(students), list(classes)
    timetables = {student: set(rng.sample(class_names, 2)) for student in students}
    rosters = {name: set() for name in classes}
    for student, timetable in timetables.items():
        for name in timetable:
            rosters[name].add(student)
    university = {"students": students, "classes": classes, "rosters": in_order(rosters)}

    requests, decisions = [], []
    for n in range(REQUESTS):
        student = rng.choice(student_names)
        timetable = timetables[student]
        request = {"id": f"r{n}", "student": student}
        kind = rng.choice(["add", "drop", "swap"])
        if kind != "add":
            request["drop"] = rng.choice(sorted(timetable) or class_names)
        if kind != "drop":
            popular = class_names[int(CLASSES * rng.random() ** 2)]
            if popular != request.get("drop"):
                request["add"] = popular
        requests.append(request)

        taken = [{"name": name, "facts": classes[name]} for name in sorted(timetable)]
        question = {
            "id": request["id"],
            "student": {"name": student, "facts": students[student], "classes": taken},
        }
        for side in ["drop", "add"]:
            if name := request.get(side):
                question[side] = {"name": name, "facts": classes[name], "roster": sorted(rosters[name])}

        approved, reason = judge(question)
        drop, add = request.get("drop"), request.get("add")
        if approved and drop and drop not in timetable:
            approved, reason = False, "the student isn't in the class to drop"
        if approved and add in timetable:
            approved, reason = False, "the student is already in the class to add"
        if approved and drop:
            timetable.remove(drop)
            rosters[drop].remove(student)
        if approved and add:
            timetable.add(add)
            rosters[add].add(student)
        outcome = "approved" if approved else "denied"
        decisions.append({"id": request["id"], "outcome": outcome, "reason": reason})

    return university, requests, decisions, in_order(rosters)


def in_order(rosters):
    return {name: sorted(roster) for name, roster in rosters.items()}


def check_resuming(decisions, rosters):
    words = command("-j", str(CHECKERS), "--journal", "j")
    saved = set()
    for asked_bytes in [1, 1_000, 100_000, None]:
        with open("asked", "w+") as log, running(words + CHECKER) as process:
            if asked_bytes:
                wait_until(process, lambda: os.path.getsize("asked") >= asked_bytes, "its kill")
                process.kill()
            process.communicate()
            asked = set(log.read().split())
        os.remove("asked")
        assert process.returncode == (-9 if asked_bytes else 0) and not asked & saved

        # With no checker, a run reports just what's saved.
        report = json.loads(run(words + ["./missing"]).stdout)
        decided = [entry for entry in report["decisions"] if entry["outcome"] != "undecided"]
        assert all(entry == decisions[int(entry["id"][1:])] for entry in decided)
        assert saved <= {entry["id"] for entry in decided}
        saved = {entry["id"] for entry in decided}
        assert len(asked - saved) <= CHECKERS  # Only the checks in progress are lost.

    assert report["decisions"] == decisions and report["rosters"] == rosters


def main():
    university, requests, decisions, rosters = make_week()
    Path("u").write_text(json.dumps(university, indent=2))
    write_lines("r", requests)

    result = run(command("-j", str(CHECKERS), *CHECKER), timeout=None)
    assert result.returncode == 0, result.stderr
    assert result.stderr.count("killed by signal 9; trying again") == REQUESTS // 1000, result.stderr

    report = json.loads(result.stdout)
    for actual, expected in zip(report["decisions"], decisions, strict=True):
        assert actual == expected, (actual, expected)
    assert report["rosters"] == rosters
    assert len(report["bottlenecks"]) == 10
    assert report["bottlenecks"][0]["class"] == "c0", report["bottlenecks"]

    check_resuming(decisions, rosters)


if sys.argv[1:] == ["checker"]:
    be_checker()
else:
    main()
