"""A slow rules checker, for seats, prerequisites and clashes."""
import json
import sys
import time


def objection(question):
    student, add, drop = question["student"], question.get("add"), question.get("drop")
    if not add:
        return None
    if len(add["roster"]) >= add["facts"]["seats"]:
        return f"{add['name']} is full"
    for needed in add["facts"]["needs"]:
        if needed not in student["facts"]["passed"]:
            return f"{add['name']} needs {needed}"
    for taken in student["classes"]:
        is_kept = not drop or taken["name"] != drop["name"]
        if is_kept and taken["facts"]["meets"] == add["facts"]["meets"]:
            return f"{add['name']} clashes with {taken['name']}"
    return None


for line in sys.stdin:
    question = json.loads(line)
    time.sleep(0.2)
    reason = objection(question)
    answer = {"id": question["id"], "approved": reason is None, "reason": reason}
    print(json.dumps(answer), flush=True)
