#!/usr/bin/env python3
"""A checker that answers promptly isn't timed out because the dispatcher was held up meanwhile."""
import json
import os
import signal
import subprocess
import time

TIMEOUT = 3

# This approves r1 as soon as the dispatcher is held up. With r2, it fills standard error and exits.
CHECKER = """
read -r line
case $line in *r2*) timeout 0.3 yes >&2; exit 1;; esac
touch asked
until [ -e held ]; do sleep 0.02; done
echo '{"id": "r1", "approved": true}'
cat > /dev/null
"""


def check(name, request_count, hold_up):
    os.mkdir(name)
    os.chdir(name)
    with open("u", "w") as file:
        json.dump({"students": {"s1": 0, "s2": 0}, "classes": {"c1": 0, "c2": 0}}, file)
    with open("r", "w") as file:
        for n in range(1, request_count + 1):
            print(json.dumps({"id": f"r{n}", "student": f"s{n}", "add": f"c{n}"}), file=file)

    options = ["-u", "u", "-r", "r", "--retries", "0", "--timeout", f"{TIMEOUT}s"]
    command = [os.environ["PROGRAM"], *options, "sh", "-c", CHECKER]
    run = subprocess.Popen(command, stdout=subprocess.PIPE, stderr=subprocess.PIPE)
    while not os.path.exists("asked"):
        assert run.poll() is None, run.communicate()
        time.sleep(0.02)

    hold_up(run)
    report = json.loads(run.communicate(timeout=30)[0])
    assert report["decisions"][0] == {"id": "r1", "outcome": "approved"}, (name, report)
    os.chdir("..")


def answer_and_outlast_timeout():
    open("held", "w").close()
    time.sleep(TIMEOUT + 0.5)


def suspend(run):
    """Ctrl-Z doesn't reach the checkers, which are in process groups of their own."""
    run.send_signal(signal.SIGSTOP)
    answer_and_outlast_timeout()
    run.send_signal(signal.SIGCONT)


def leave_log_unread(_run):
    """The dispatcher blocks as it logs the failure of r2."""
    time.sleep(1)
    answer_and_outlast_timeout()


check("suspended", 1, suspend)
check("unread-log", 2, leave_log_unread)
