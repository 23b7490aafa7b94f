"""What the scripts in this folder share. It has no #! line, so it isn't run as a test."""
import contextlib
import json
import os
import subprocess
import sys
import tempfile
import time
from pathlib import Path

EXAMPLE = Path(__file__).resolve().parent.parent / "example"

# This denies a student with a hold, and an add to a full class. It crashes on bad facts, and on the
# ids in its arguments. If there's a file named `asked`, it logs each id there.
SEAT_CHECKER = """
import json, os, sys
log = open("asked" if os.path.exists("asked") else os.devnull, "a", buffering=1)
for line in sys.stdin:
    q = json.loads(line)
    log.write(q["id"] + "\\n")
    if q["student"]["facts"].get("bad") or q["id"] in sys.argv[1:]:
        sys.exit(1)
    add, drop = q.get("add"), q.get("drop")
    approved, reason = not q["student"]["facts"].get("hold"), None
    if approved and add and len(add["roster"]) >= add["facts"]["seats"]:
        approved, reason = False, add["name"] + " is full" + (", so stay in " + drop["name"] if drop else "")
    print(json.dumps({"id": q["id"], "approved": approved, "reason": reason}), flush=True)
"""

APPROVED = {"outcome": "approved"}


def denied(reason):
    return {"outcome": "denied", "reason": reason}


def undecided(reason):
    return {"outcome": "undecided", "reason": reason}


def add(student, name, **rest):
    return {"student": student, "add": name, **rest}


def numbered(items):
    """Gives requests, or their entries in a report, the ids r1, r2 and so on."""
    return [{"id": f"r{number}", **item} for number, item in enumerate(items, 1)]


def write_lines(path, values):
    Path(path).write_text("".join(json.dumps(value) + "\n" for value in values))


def new_folder():
    return Path(tempfile.mkdtemp(dir="."))


def python(source, *arguments):
    return [sys.executable, "-c", source, *arguments]


def seat_checker(*crashing_ids):
    return python(SEAT_CHECKER, *crashing_ids)


def command(*words, university="u", requests="r"):
    """The built program's command line. The words are more options, and then the checker."""
    return [os.environ["PROGRAM"], "-u", university, "-r", requests, *words]


def run(words, timeout=60, **options):
    return subprocess.run(words, capture_output=True, encoding="utf-8", timeout=timeout, **options)


def expect(code, output, words, **options):
    result = run(words, **options)
    assert (result.returncode, result.stdout) == (code, output), result
    return result


@contextlib.contextmanager
def running(words, **options):
    """Starts a run whose output is a pipe. It's killed if it outlasts the block."""
    with subprocess.Popen(words, stdout=subprocess.PIPE, encoding="utf-8", **options) as process:
        try:
            yield process
        finally:
            process.kill()


def wait_until(process, is_reached, goal, timeout=60):
    """Fails if the run ends, or the time is up, before it reaches the goal."""
    deadline = time.monotonic() + timeout
    while not is_reached():
        assert process.poll() is None, f"the run ended with {process.returncode} before {goal}"
        assert time.monotonic() < deadline, f"{timeout} s went by before {goal}"
        time.sleep(0.01)


def wait_for_file(process, path, timeout=60):
    wait_until(process, Path(path).exists, f"{path} was made", timeout)


def carry_over(*arguments, **options):
    subprocess.run([sys.executable, EXAMPLE / "carry_over.py", *arguments], check=True, **options)


def report_text(decisions, rosters):
    """The whole output of a run with `--top 0`, whose requests were `numbered`."""
    def compact(value):
        return json.dumps(value, separators=(",", ":"))

    entries = ",\n    ".join(compact(entry) for entry in numbered(decisions))
    classes = ",\n    ".join(f'"{name}":{compact(roster)}' for name, roster in rosters.items())
    return (
        f'{{\n  "decisions": [\n    {entries}\n  ],\n'
        f'  "rosters": {{\n    {classes}\n  }},\n  "bottlenecks": []\n}}\n'
    )
