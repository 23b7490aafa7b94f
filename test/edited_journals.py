#!/usr/bin/env python3
"""A journal that has been edited is refused and left alone, and one that a crash tore is resumed."""
from pathlib import Path

from helpers import command, run, seat_checker

UNIVERSITY = """\
{"students":{"ann":{},"cy":{},"di":{}},"classes":{"art":{"seats":1},"bio":{"seats":2}},"rosters":{"art":["ann"]}}
"""

REQUESTS = """\
{"id":"r1","student":"ann","drop":"art","add":"bio"}
{"id":"r2","student":"cy","add":"art"}
{"id":"r3","student":"di","add":"art"}
"""

# An earlier version wrote this, so it also shows that such journals still open.
JOURNAL = """\
#lanes journal 1
#1\t581dd826\t40a5d6f8
[{"id":"r1","fingerprint":"47e61180a3fcf33f74f7d76c975fe6929fac1b8b21e33407b671ebe417c10e2f","verdict":{"is_approved":true,"reason":""},"is_ruled":false}]
#1\t581dd826\t40a5d6f8
#2\tb43fba0c\t91fc11c6
[{"id":"r2","fingerprint":"127df3068f68bdb7c380de0145fff597a9eb929d7e190ec0b7c52f76eb4635c6","verdict":{"is_approved":false,"reason":"see the registrar"},"is_ruled":true}]
#2\tb43fba0c\t91fc11c6
#3\t022b7e81\t7b46a354
[{"id":"r3","fingerprint":"13daa1cdbe06d6a01314095fc840793e3bda83bf3938cdcfe797281b5c700470","verdict":{"is_approved":true,"reason":""},"is_ruled":false}]
#3\t022b7e81\t7b46a354
"""

REPORT = """\
{
  "decisions": [
    {"id":"r1","outcome":"approved"},
    {"id":"r2","outcome":"denied","reason":"see the registrar","ruled":true},
    {"id":"r3","outcome":"approved"}
  ],
  "rosters": {
    "art":["di"],
    "bio":["ann"]
  },
  "bottlenecks": []
}
"""


def resume(journal, *crashing_ids):
    Path("j").write_bytes(journal.encode())
    return run(command("--journal", "j", "--top", "0", *seat_checker(*crashing_ids)))


def edited(kept_lines, change):
    lines = JOURNAL.splitlines(keepends=True)
    return "".join(lines[:kept_lines] + [change(line) for line in lines[kept_lines:]])


def expect_refusal(save, journal):
    result = resume(journal)
    assert (result.returncode, result.stdout) == (2, ""), (journal, result.stderr)
    assert result.stderr == f"lanes: j: save {save} is damaged, and not by a crash\n", result.stderr
    assert Path("j").read_bytes() == journal.encode()


Path("u").write_text(UNIVERSITY)
Path("r").write_text(REQUESTS)
expect_refusal(1, JOURNAL.expandtabs())
expect_refusal(1, edited(1, lambda line: line.replace("\n", "\r\n")))
expect_refusal(1, edited(1, lambda line: line.replace("\n", " \n")))
expect_refusal(1, edited(1, lambda line: "" if line.startswith("#") else line))
expect_refusal(2, edited(4, lambda line: line.replace("\n", "\r\n"))[:-10])
expect_refusal(3, edited(7, lambda line: line.replace("true", "false")))

torn = resume(JOURNAL[: JOURNAL.rindex('":true')] + "\0" * 16, "r1", "r2")
assert (torn.returncode, torn.stdout) == (0, REPORT) and "discarding" in torn.stderr, torn
assert Path("j").read_bytes() == JOURNAL.encode()
