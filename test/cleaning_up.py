#!/usr/bin/env python3
"""A checker that's stopped gets SIGTERM and time to clean up, whatever its question's size."""
import json
import os
import signal
import subprocess
import tempfile
import time
from concurrent.futures import ThreadPoolExecutor
from pathlib import Path

APPROVE = """echo '{"id":"r1","approved":true}'"""

# Cleaning up takes a while. Each SIGTERM adds a line to the log, and so does finishing.
CLEAN_UP = "trap 'echo term >> log; sleep 0.5; echo clean >> log; exit' TERM; touch ready"
HANG = "sleep 60 & wait"

# Each reason to stop a checker: what it does, the options, and the file at which the run is sent a
# signal, if any. Last is what the report has to say.
STOPS = [
    (":", ["--timeout", "2s"], None, "took too long"),
    ("kill -STOP $$", ["--timeout", "2s"], None, "took too long"),
    ("echo nonsense", [], None, "gave a bad answer"),
    ("echo nonsense", ["--max-answer", "5"], None, "more than 5 bytes"),
    ("exec >&-", [], None, "closed its output"),
    ("read -r line < /dev/tty", [], None, "needed the terminal"),
    (APPROVE, [], None, '"approved"'),
    (":", [], "ready", "the run stopped early"),
    ("echo nonsense", [], "log", '"undecided"'),
]


def start(size, options, script, terminal=None):
    folder = Path(tempfile.mkdtemp(dir="."))
    (folder / "u").write_text(json.dumps({"students": {"s": 0}, "classes": {"c": "x" * size}}))
    (folder / "r").write_text('{"id":"r1","student":"s","add":"c"}')
    command = [os.environ["PROGRAM"], "-u", "u", "-r", "r", *options, "sh", "-c", script]
    if terminal:
        command = ["setsid", "--ctty", *command]
    run = subprocess.Popen(command, cwd=folder, stdin=terminal, stdout=subprocess.PIPE, text=True)
    return folder, run


def check_retry(size):
    """The second try only gets the lock if the first, which hangs, has freed it."""
    folder, run = start(size, ["--timeout", "2s"], f"""
        mkdir lock || exit 1
        trap 'rmdir lock; exit' TERM
        if mkdir first; then sleep 60 & wait; fi
        read -r line; {APPROVE}; rmdir lock
    """)
    report = run.communicate(timeout=30)[0]
    assert run.returncode == 0 and not (folder / "lock").exists(), (size, report)


def check_stop(size, stop):
    action, options, signal_at, outcome = stop
    _, terminal = os.openpty()
    script = f"{CLEAN_UP}; {action}; {HANG}"
    folder, run = start(size, ["--retries", "0", *options], script, terminal)
    if signal_at:
        while not (folder / signal_at).exists() and run.poll() is None:
            time.sleep(0.02)
        run.send_signal(signal.SIGTERM)

    report, log = run.communicate(timeout=30)[0], folder / "log"
    assert outcome in report, (size, stop, report)
    assert log.exists() and log.read_text() == "term\nclean\n", (size, stop)


check_retry(60_000)
check_retry(70_000)
cases = [(size, stop) for size in [10, 70_000, 3_000_000] for stop in STOPS]
cases.append((70_000, ("exec <&-", [], None, "closed its input")))
with ThreadPoolExecutor(len(cases)) as pool:
    list(pool.map(check_stop, *zip(*cases)))
