#!/usr/bin/env python3
"""Checkers that answer one request and then break down, in ways that only real pipes show. With no
--timeout, each run has to end, in little memory, with a report that keeps the first decision."""
import json
import resource
from concurrent.futures import ThreadPoolExecutor

from helpers import APPROVED, add, command, numbered, run, undecided, write_lines

APPROVAL = """echo '{"id": "r1", "approved": true}'"""
APPROVE_FIRST = f"read -r line; {APPROVAL}"
TOO_LONG = "wrote a line of more than 1048576 bytes"

# Each checker's script, and the failure that the second request has to end with.
CASES = [
    (f"{APPROVE_FIRST}; read -r line; cat /dev/zero", TOO_LONG),
    # These go on writing for the whole of their grace period.
    (f"trap '' TERM; {APPROVE_FIRST}; read -r line; cat /dev/zero", TOO_LONG),
    (
        f"""trap '' TERM; {APPROVE_FIRST}; read -r line; yes '{{"id": "x", "approved": true}}'""",
        """gave a bad answer (it's for "x")""",
    ),
    (f"{APPROVE_FIRST}; read -r line; exec >&-; sleep 100", "closed its output"),
    (f"{APPROVE_FIRST}; exec >&-; sleep 100", "closed its output"),
    (f"{APPROVE_FIRST}; read -r line; printf '{{'; exec >&-; sleep 100", "closed its output"),
    # Closing its input doesn't cost it the request that it has, however long it thinks.
    (f"read -r line; exec <&-; sleep 4; {APPROVAL}; sleep 100", "closed its input"),
]


def check(case):
    script, problem = case
    result = run(command("--retries", "0", "sh", "-c", script), timeout=30)
    assert result.returncode == 1, result

    report = json.loads(result.stdout)
    decisions = [APPROVED, undecided(f"the checker {problem}"), undecided("held behind r2")]
    assert report["decisions"] == numbered(decisions), result
    assert report["rosters"] == {"art": ["ann"]}, result


students = ["ann", "bo", "cy"]
write_lines("u", [{"students": dict.fromkeys(students), "classes": {"art": None}}])
write_lines("r", numbered(add(student, "art") for student in students))

with ThreadPoolExecutor(len(CASES)) as pool:
    list(pool.map(check, CASES))

peak_kb = resource.getrusage(resource.RUSAGE_CHILDREN).ru_maxrss
assert peak_kb < 200_000, f"a run used {peak_kb} KB"
