#!/usr/bin/env python3
"""A checker that's stopped gets SIGTERM and time to clean up, whatever its question's size."""
import json
import os
import subprocess
import tempfile
from pathlib import Path

APPROVE = """echo '{"id":"r1","approved":true}'"""


def start(size, options, script):
    folder = Path(tempfile.mkdtemp(dir="."))
    (folder / "u").write_text(json.dumps({"students": {"s": 0}, "classes": {"c": "x" * size}}))
    (folder / "r").write_text('{"id":"r1","student":"s","add":"c"}')
    command = [os.environ["PROGRAM"], "-u", "u", "-r", "r", *options, "sh", "-c", script]
    return folder, subprocess.Popen(command, cwd=folder, stdout=subprocess.PIPE, text=True)


def check_retry(size):
    """The second try only gets the lock if the first, which hangs, has freed it."""
    folder, run = start(size, ["--timeout", "2s"], f"""
        mkdir lock || exit 1
        trap 'rmdir lock; exit' TERM
        if mkdir first; then sleep 60 & wait; fi
        read -r line; {APPROVE}; rmdir lock
    """)
    report = run.communicate(timeout=30)[0]
    assert run.returncode == 0 and not (folder / "lock").exists(), (size, report)


check_retry(60_000)
check_retry(70_000)
