#!/usr/bin/env python3
"""Whenever a signal comes, the run prints a whole report of what was decided, and then ends by that
signal. The report is too long for a pipe to hold, and its reader is slow."""
import json
import select
import signal
import subprocess
import time
from concurrent.futures import ThreadPoolExecutor

from helpers import add, command, new_folder, python, running, wait_until, write_lines

STUDENTS = ["ann", "bo", "cy", "di"]
REASON_BYTES = 900_000

# This approves every request. At the stage that it's given, it says so and hangs.
CHECKER = f"""
import json, signal, sys, time

def reach(stage):
    if stage == sys.argv[1]:
        signal.signal(signal.SIGTERM, signal.SIG_IGN)
        open("reached", "w").close()
        time.sleep(100)

reach("starting")
for line in sys.stdin:
    id = json.loads(line)["id"]
    reach("checking " + id)
    print(json.dumps(dict(id=id, approved=True, reason="x" * {REASON_BYTES})), flush=True)
reach("exiting")
"""

# Each stage of a run, and how many requests have been decided by then.
STAGES = {"starting": 0, "checking di": 3, "exiting": 4, "reporting": 4}
SIGNALS = [signal.SIGINT, signal.SIGTERM, signal.SIGHUP]


def has_reached(stage, process, folder):
    if stage == "reporting":
        return select.select([process.stdout], [], [], 0)[0]
    return (folder / "reached").exists()


def check(stage, kind):
    folder = new_folder()
    words = command(*python(CHECKER, stage), university="../u", requests="../r")
    with running(words, cwd=folder, stderr=subprocess.DEVNULL) as process:
        wait_until(process, lambda: has_reached(stage, process, folder), stage)
        process.send_signal(kind)
        time.sleep(5)  # This outlasts the checker's grace, and then what a canceled write is allowed.
        output = process.communicate(timeout=60)[0]

    assert output.endswith("\n}\n"), f"{kind.name} while {stage}: cut at {len(output)} bytes"

    report, decided = json.loads(output), STAGES[stage]
    outcomes = ["approved"] * decided + ["undecided"] * (len(STUDENTS) - decided)
    assert [entry["outcome"] for entry in report["decisions"]] == outcomes, (stage, kind)
    assert report["rosters"] == {"art": STUDENTS[:decided]}, (stage, kind)
    assert process.returncode == -kind, (stage, kind, process.returncode)


write_lines("u", [{"students": dict.fromkeys(STUDENTS), "classes": {"art": None}}])
write_lines("r", [add(student, "art", id=student) for student in STUDENTS])

# A signal that this script was told to ignore would be ignored by the runs too.
for kind in SIGNALS:
    signal.signal(kind, signal.SIG_DFL)

cases = [(stage, kind) for stage in STAGES for kind in SIGNALS]
with ThreadPoolExecutor(len(cases)) as pool:
    list(pool.map(check, *zip(*cases)))
