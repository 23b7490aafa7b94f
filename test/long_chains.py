#!/usr/bin/env python3
"""A chain of rulings or reused denials holds up neither unrelated requests nor a signal. The roster
is so long that each chain would take a minute, and everything else has to be done before it ends."""
import json
import os
import signal
import subprocess
import sys
import time
from pathlib import Path

# This denies every request. It leaves a mark when it's asked about the last, and hangs.
CHECKER = """
import json, sys, time
for line in sys.stdin:
    id = json.loads(line)["id"]
    if id == "last":
        open("reached", "w").close()
    time.sleep(100 if id == "last" else 0.05)
    print(json.dumps({"id": id, "approved": False}), flush=True)
"""

ENROLLED = [f"s{n}" for n in range(20_000)]
CHAIN = [{"id": f"r{n}", "student": "bo", "add": "art"} for n in range(50_000)]
UNRELATED = [
    {"id": name, "student": "di", "add": name} for name in ["first", "second", "third", "last"]
]

# The unrelated questions are too large for a pipe to hold.
UNIVERSITY = {
    "students": {**dict.fromkeys(["bo", *ENROLLED]), "di": "x" * 200_000},
    "classes": dict.fromkeys(["art", *(request["add"] for request in UNRELATED)]),
    "rosters": {"art": ENROLLED},
}


def write_lines(name, values):
    Path(name).write_text("".join(json.dumps(value) + "\n" for value in values))


def check(options):
    words = [os.environ["PROGRAM"], "-u", "u", "-r", "r", *options, sys.executable, "-c", CHECKER]
    run = subprocess.Popen(words, stdout=subprocess.PIPE, stderr=subprocess.DEVNULL)
    try:
        deadline = time.monotonic() + 20
        while not os.path.exists("reached"):
            assert time.monotonic() < deadline, f"{options}: unrelated requests are held up"
            time.sleep(0.02)

        run.terminate()
        decisions = json.loads(run.communicate(timeout=10)[0])["decisions"]
    finally:
        run.kill()

    outcomes = [entry["outcome"] for entry in decisions]
    assert run.returncode == -signal.SIGTERM, (options, run.returncode)
    assert outcomes[:2] == ["denied", "denied"], options
    assert outcomes[-5:] == ["undecided", "denied", "denied", "denied", "undecided"], options
    os.remove("reached")


write_lines("u", [UNIVERSITY])
write_lines("r", CHAIN + UNRELATED)
write_lines("rulings", [{"id": request["id"], "approved": False} for request in CHAIN])
check(["--rulings", "rulings"])
check(["--rulings", "rulings", "--journal", "ruled"])
check(["--reuse-denials"])
check(["--reuse-denials", "--journal", "reused"])
