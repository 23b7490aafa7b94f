#!/usr/bin/env python3
"""A checker that answers promptly isn't timed out because the dispatcher was held up meanwhile."""
import json
import os
import signal
import subprocess
import time

from helpers import add, command, numbered, running, wait_for_file, write_lines

TIMEOUT = 3

# This approves r1 as soon as the dispatcher is held up. With r2, it fills standard error and exits.
CHECKER = """
read -r line
case $line in *r2*) timeout 0.3 yes >&2; exit 1;; esac
touch asked
until [ -e held ]; do sleep 0.02; done
echo '{"id": "r1", "approved": true}'
cat > /dev/null
"""


def check(name, request_count, hold_up):
    os.mkdir(name)
    os.chdir(name)
    write_lines("u", [{"students": {"s1": 0, "s2": 0}, "classes": {"c1": 0, "c2": 0}}])
    write_lines("r", numbered([add("s1", "c1"), add("s2", "c2")][:request_count]))

    words = command("--retries", "0", "--timeout", f"{TIMEOUT}s", "sh", "-c", CHECKER)
    with running(words, stderr=subprocess.PIPE) as process:
        wait_for_file(process, "asked")
        hold_up(process)
        report = json.loads(process.communicate(timeout=30)[0])

    assert report["decisions"][0] == {"id": "r1", "outcome": "approved"}, (name, report)
    os.chdir("..")


def answer_and_outlast_timeout():
    open("held", "w").close()
    time.sleep(TIMEOUT + 0.5)


def suspend(process):
    """Ctrl-Z doesn't reach the checkers, which are in process groups of their own."""
    process.send_signal(signal.SIGSTOP)
    answer_and_outlast_timeout()
    process.send_signal(signal.SIGCONT)


def leave_log_unread(_process):
    """The dispatcher blocks as it logs the failure of r2."""
    time.sleep(1)
    answer_and_outlast_timeout()


check("suspended", 1, suspend)
check("unread-log", 2, leave_log_unread)
