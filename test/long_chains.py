#!/usr/bin/env python3
"""A chain of rulings or reused denials holds up neither unrelated requests nor a signal. The roster
is so long that each chain would take a minute, and everything else has to be done before it ends."""
import json
import os
import signal
import subprocess
import time

from helpers import command, python, running, wait_for_file, write_lines

# This denies every request, but hangs on the last. It makes a file for each that it's asked about.
CHECKER = """
import json, sys, time
for line in sys.stdin:
    id = json.loads(line)["id"]
    open("asked-" + id, "w").close()
    time.sleep(100 if id == "last" else 0.05)
    print(json.dumps({"id": id, "approved": False}), flush=True)
"""

ENROLLED = [f"s{n}" for n in range(20_000)]
CHAIN = [{"id": f"r{n}", "student": "bo", "add": "art"} for n in range(50_000)]
UNRELATED = [
    {"id": name, "student": "di", "add": name} for name in ["first", "second", "third", "last"]
]

# The unrelated questions are too large for a pipe to hold.
UNIVERSITY = {
    "students": {**dict.fromkeys(["bo", *ENROLLED]), "di": "x" * 200_000},
    "classes": dict.fromkeys(["art", *(request["add"] for request in UNRELATED)]),
    "rosters": {"art": ENROLLED},
}


def outcomes_at_signal(options, awaited_id, pause=0):
    """Sends SIGTERM `pause` seconds after a checker is asked about the request."""
    with running(command(*options, *python(CHECKER)), stderr=subprocess.DEVNULL) as process:
        wait_for_file(process, f"asked-{awaited_id}", timeout=20)
        time.sleep(pause)
        process.terminate()
        decisions = json.loads(process.communicate(timeout=10)[0])["decisions"]

    assert process.returncode == -signal.SIGTERM, (options, process.returncode)
    os.remove(f"asked-{awaited_id}")
    return [entry["outcome"] for entry in decisions]


def check_alone():
    """Every checker is idle when this signal comes, whereas one is busy in the checks below."""
    write_lines("r", CHAIN)
    assert outcomes_at_signal(["--reuse-denials"], "r0", pause=0.5)[-1] == "undecided"


def check_beside_unrelated(*options):
    write_lines("r", CHAIN + UNRELATED)
    outcomes = outcomes_at_signal(options, "last")
    assert outcomes[:2] == ["denied", "denied"], options
    assert outcomes[-5:] == ["undecided", "denied", "denied", "denied", "undecided"], options


write_lines("u", [UNIVERSITY])
write_lines("rulings", [{"id": request["id"], "approved": False} for request in CHAIN])
check_alone()
check_beside_unrelated("--rulings", "rulings")
check_beside_unrelated("--rulings", "rulings", "--journal", "ruled")
check_beside_unrelated("--reuse-denials")
check_beside_unrelated("--reuse-denials", "--journal", "reused")
