#!/usr/bin/env python3
"""A checker that's stopped gets SIGTERM and time to clean up, whatever its question's size."""
import os
from concurrent.futures import ThreadPoolExecutor

from helpers import add, command, new_folder, numbered, run, running, wait_for_file, write_lines

APPROVE = """echo '{"id":"r1","approved":true}'"""

# Cleaning up takes a while. Each SIGTERM adds a line to the log, and so does finishing.
CLEAN_UP = "trap 'echo term >> log; sleep 0.5; echo clean >> log; exit' TERM; touch ready"
HANG = "sleep 60 & wait"

# Each reason to stop a checker: what it does, the options, and the file at which the run is sent a
# signal, if any. Last is what the report has to say.
STOPS = [
    (":", ["--timeout", "2s"], None, "took too long"),
    ("kill -STOP $$", ["--timeout", "2s"], None, "took too long"),
    ("echo nonsense", [], None, "gave a bad answer"),
    ("echo nonsense", ["--max-answer", "5"], None, "more than 5 bytes"),
    ("exec >&-", [], None, "closed its output"),
    ("read -r line < /dev/tty", [], None, "needed the terminal"),
    (APPROVE, [], None, '"approved"'),
    (":", [], "ready", "the run stopped early"),
    ("echo nonsense", [], "log", '"undecided"'),
]


def folder_with_question(size):
    folder = new_folder()
    write_lines(folder / "u", [{"students": {"s": 0}, "classes": {"c": "x" * size}}])
    write_lines(folder / "r", numbered([add("s", "c")]))
    return folder


def check_retry(size):
    """The second try only gets the lock if the first, which hangs, has freed it."""
    script = f"""
        mkdir lock || exit 1
        trap 'rmdir lock; exit' TERM
        if mkdir first; then sleep 60 & wait; fi
        read -r line; {APPROVE}; rmdir lock
    """
    folder = folder_with_question(size)
    result = run(command("--timeout", "2s", "sh", "-c", script), cwd=folder, timeout=30)
    assert result.returncode == 0 and not (folder / "lock").exists(), (size, result)


def check_stop(size, stop):
    action, options, signal_at, outcome = stop
    folder = folder_with_question(size)
    _, terminal = os.openpty()
    words = command("--retries", "0", *options, "sh", "-c", f"{CLEAN_UP}; {action}; {HANG}")
    with running(["setsid", "--ctty", *words], cwd=folder, stdin=terminal) as process:
        if signal_at:
            wait_for_file(process, folder / signal_at)
            process.terminate()
        report = process.communicate(timeout=30)[0]

    log = folder / "log"
    assert outcome in report, (size, stop, report)
    assert log.exists() and log.read_text() == "term\nclean\n", (size, stop)


check_retry(60_000)
check_retry(70_000)
cases = [(size, stop) for size in [10, 70_000, 3_000_000] for stop in STOPS]
cases.append((70_000, ("exec <&-", [], None, "closed its input")))
with ThreadPoolExecutor(len(cases)) as pool:
    list(pool.map(check_stop, *zip(*cases)))
