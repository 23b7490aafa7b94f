#!/usr/bin/env python3
"""A signal doesn't cost the run its report, even if that's too long for a pipe to hold."""
import json
import os
import select
import signal
import subprocess
import sys
import time

REASON_BYTES = 900_000

CHECKER = f"""
import json, sys
for line in sys.stdin:
    answer = dict(id=json.loads(line)["id"], approved=True, reason="x" * {REASON_BYTES})
    print(json.dumps(answer), flush=True)
"""

students = ["ann", "bo", "cy", "di"]
with open("u", "w") as file:
    json.dump({"students": dict.fromkeys(students), "classes": {"art": None}}, file)
with open("r", "w") as file:
    for student in students:
        print(json.dumps({"id": student, "student": student, "add": "art"}), file=file)

command = [os.environ["PROGRAM"], "-u", "u", "-r", "r", sys.executable, "-c", CHECKER]
run = subprocess.Popen(command, stdout=subprocess.PIPE)
assert select.select([run.stdout], [], [], 60)[0]
run.send_signal(signal.SIGTERM)
time.sleep(0.5)
output = run.communicate(timeout=60)[0]
assert output.endswith(b"\n}\n"), f"the report stops after {len(output)} bytes"
assert json.loads(output)["rosters"] == {"art": students}
assert run.returncode == -signal.SIGTERM, run.returncode
