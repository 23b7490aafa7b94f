"""What the scripts in this folder share. It has no #! line, so it isn't run as a test."""
import json
import os
import subprocess
import sys
from pathlib import Path

APPROVED = {"outcome": "approved"}


def denied(reason):
    return {"outcome": "denied", "reason": reason}


def undecided(reason):
    return {"outcome": "undecided", "reason": reason}


def add(student, name, **rest):
    return {"student": student, "add": name, **rest}


def numbered(items):
    """Gives requests, or their entries in a report, the ids r1, r2 and so on."""
    return [{"id": f"r{number}", **item} for number, item in enumerate(items, 1)]


def write_lines(path, values):
    Path(path).write_text("".join(json.dumps(value) + "\n" for value in values))


def python(source, *arguments):
    return [sys.executable, "-c", source, *arguments]


def command(*words, university="u", requests="r"):
    """The built program's command line. The words are more options, and then the checker."""
    return [os.environ["PROGRAM"], "-u", university, "-r", requests, *words]


def run(words, timeout=60, **options):
    return subprocess.run(words, capture_output=True, encoding="utf-8", timeout=timeout, **options)


def expect(code, output, words):
    result = run(words)
    assert (result.returncode, result.stdout) == (code, output), result
    return result


def report_text(decisions, rosters):
    """The whole output of a run with `--top 0`, whose requests were `numbered`."""
    def compact(value):
        return json.dumps(value, separators=(",", ":"))

    entries = ",\n    ".join(compact(entry) for entry in numbered(decisions))
    classes = ",\n    ".join(f'"{name}":{compact(roster)}' for name, roster in rosters.items())
    return (
        f'{{\n  "decisions": [\n    {entries}\n  ],\n'
        f'  "rosters": {{\n    {classes}\n  }},\n  "bottlenecks": []\n}}\n'
    )
