#!/usr/bin/env python3
"""After "Going on with a new journal" in README.md, with no edit, the requests that are left get
byte for byte the questions that they would from the original files."""
import os
import subprocess
import sys
import tempfile
from pathlib import Path

SCRIPT = Path(__file__).resolve().parent / "../example/carry_over.py"

# This approves r1. It keeps the question of r2 in the file that it's given, and crashes.
CHECKER = """
read -r line
case $line in '{"id":"r1"'*) echo '{"id":"r1","approved":true}'; read -r line;; esac
printf '%s' "$line" > "$0"
"""

REQUESTS = '{"id":"r1","student":"ann","add":"art"}\n{"id":"r2","student":"bo","add":"art"}\n'


def run(folder, university, requests, journal, question):
    options = ["-u", university, "-r", requests, "--journal", journal, "--retries", "0"]
    command = [os.environ["PROGRAM"], *options, "sh", "-c", CHECKER, question]
    result = subprocess.run(command, cwd=folder, capture_output=True, timeout=60)
    assert result.returncode == 1, result
    return result.stdout


def check(university, requests=REQUESTS):
    folder = Path(tempfile.mkdtemp(dir="."))
    (folder / "u").write_bytes(university.encode())
    (folder / "r").write_bytes(requests.encode())
    (folder / "report").write_bytes(run(folder, "u", "r", "j", "before"))
    subprocess.run([sys.executable, SCRIPT, "new", "report", "u", "r"], cwd=folder, check=True)
    run(folder, "new/university.json", "new/requests.jsonl", "new/j", "after")

    before, after = (folder / "before").read_bytes(), (folder / "after").read_bytes()
    assert b'"roster":["ann"' in before and after == before, (before, after)


for number in ["2.9999999999999999", "10.50", "1E2", "1e999"]:
    check('{"students":{"ann":{},"bo":{"gpa":%s}},"classes":{"art":{}}}' % number)
