#!/usr/bin/env python3
"""Whenever a signal comes, the run prints a whole report of what was decided, and then ends by that
signal. The report is too long for a pipe to hold, and its reader is slow."""
import json
import os
import select
import signal
import subprocess
import sys
import tempfile
import time
from concurrent.futures import ThreadPoolExecutor

STUDENTS = ["ann", "bo", "cy", "di"]
REASON_BYTES = 900_000

# This approves every request. At the stage that it's given, it says so and hangs.
CHECKER = f"""
import json, signal, sys, time

def reach(stage):
    if stage == sys.argv[1]:
        signal.signal(signal.SIGTERM, signal.SIG_IGN)
        open("reached", "w").close()
        time.sleep(100)

reach("starting")
for line in sys.stdin:
    id = json.loads(line)["id"]
    reach("checking " + id)
    print(json.dumps(dict(id=id, approved=True, reason="x" * {REASON_BYTES})), flush=True)
reach("exiting")
"""

# Each stage of a run, and how many requests have been decided by then.
STAGES = {"starting": 0, "checking di": 3, "exiting": 4, "reporting": 4}
SIGNALS = [signal.SIGINT, signal.SIGTERM, signal.SIGHUP]


def has_reached(stage, run, folder):
    if stage == "reporting":
        return select.select([run.stdout], [], [], 0)[0]
    return os.path.exists(f"{folder}/reached")


def check(stage, kind):
    folder = tempfile.mkdtemp(dir=".")
    options = ["-u", os.path.abspath("u"), "-r", os.path.abspath("r")]
    command = [os.environ["PROGRAM"], *options, sys.executable, "-c", CHECKER, stage]
    run = subprocess.Popen(command, cwd=folder, stdout=subprocess.PIPE, stderr=subprocess.DEVNULL)
    while not has_reached(stage, run, folder):
        assert run.poll() is None, (stage, run.returncode)
        time.sleep(0.02)

    run.send_signal(kind)
    time.sleep(5)  # This outlasts the checker's grace, and then what a canceled write is allowed.
    output = run.communicate(timeout=60)[0]
    assert output.endswith(b"\n}\n"), f"{kind.name} while {stage}: cut at {len(output)} bytes"

    report, decided = json.loads(output), STAGES[stage]
    outcomes = ["approved"] * decided + ["undecided"] * (len(STUDENTS) - decided)
    assert [entry["outcome"] for entry in report["decisions"]] == outcomes, (stage, kind)
    assert report["rosters"] == {"art": STUDENTS[:decided]}, (stage, kind)
    assert run.returncode == -kind, (stage, kind, run.returncode)


with open("u", "w") as file:
    json.dump({"students": dict.fromkeys(STUDENTS), "classes": {"art": None}}, file)
with open("r", "w") as file:
    for student in STUDENTS:
        print(json.dumps({"id": student, "student": student, "add": "art"}), file=file)

# A signal that this script was told to ignore would be ignored by the runs too.
for kind in SIGNALS:
    signal.signal(kind, signal.SIG_DFL)

cases = [(stage, kind) for stage in STAGES for kind in SIGNALS]
with ThreadPoolExecutor(len(cases)) as pool:
    list(pool.map(check, *zip(*cases)))
