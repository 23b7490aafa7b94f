#!/usr/bin/env python3
"""The examples in README.md run as they're shown, in order, and do what it says."""
import json
import os
import re
import shutil

from helpers import EXAMPLE, run

README = (EXAMPLE.parent / "README.md").read_text()
BUILD = "stet build -o tmp/lanes\n"


def blocks(language):
    return re.findall(f"```{language}\n(.*?) *```", README, re.DOTALL)


def output_of(commands, code=0):
    result = run(["sh", "-ec", commands])
    assert result.returncode == code, result
    return result.stdout


def without_times(output):
    report = json.loads(output)
    held = {entry["class"]: entry["requests_held"] for entry in report["bottlenecks"]}
    return {**report, "bottlenecks": held}


shutil.copytree(EXAMPLE, "example")
os.makedirs("tmp", exist_ok=True)
os.symlink(os.environ["PROGRAM"], "tmp/lanes")
first, resuming, ruling, so_far, carrying, going_on = blocks("sh")

shown = without_times(blocks("json")[0])
assert without_times(output_of(first.removeprefix(BUILD))) == shown
assert re.findall(r'"id":"(\w+)"', output_of(resuming)) == ["r1", "r2", "r1", "r2", "r3"]

ruled = {"id": "r4", "outcome": "denied", "reason": "see the registrar", "ruled": True}
assert json.loads(output_of(ruling))["decisions"] == [*shown["decisions"][:3], ruled]

output_of(so_far, code=1)
output_of(carrying)
assert json.loads(output_of(going_on))["decisions"] == [{"id": "r5", "outcome": "approved"}]
