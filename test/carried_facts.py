#!/usr/bin/env python3
"""After "Going on with a new journal" in README.md, with no edit, the requests that are left get
byte for byte the questions that they would from the original files."""
import random

from helpers import carry_over, command, new_folder, run

# This approves r1. It keeps the question of r2 in the file that it's given, and crashes.
CHECKER = """
read -r line
case $line in '{"id":"r1"'*) echo '{"id":"r1","approved":true}'; read -r line;; esac
printf '%s' "$line" > "$0"
"""

REQUESTS = '{"id":"r1","student":"ann","add":"art"}\n{"id":"r2","student":"bo","add":"art"}\n'


def run_to_crash(folder, university, requests, journal, question):
    words = ["--journal", journal, "--retries", "0", "sh", "-c", CHECKER, question]
    result = run(command(*words, university=university, requests=requests), cwd=folder)
    assert result.returncode == 1, result
    return result.stdout


def check(university, requests=REQUESTS):
    folder = new_folder()
    (folder / "u").write_bytes(university.encode())
    (folder / "r").write_bytes(requests.encode())
    (folder / "report").write_bytes(run_to_crash(folder, "u", "r", "j", "before").encode())
    carry_over("new", "report", "u", "r", cwd=folder)
    run_to_crash(folder, "new/university.json", "new/requests.jsonl", "new/j", "after")

    before, after = (folder / "before").read_bytes(), (folder / "after").read_bytes()
    assert b'"roster":["ann"' in before and after == before, (before, after)


# Reading these and writing them again would change them, or fail. Some look like JSON's own marks.
NUMBERS = ["-0", "-0.0", "0.10", "1e-999", "12E+3", "0.1234567890123456789012", "9" * 5_000]
STRINGS = ['"rosters"', '"é😀\u2028"', r'"\u00E9\/"', r'"\\"', r'"\"}],\"rosters\":{"', '" a "']
OTHERS = ["true", "null", r'"\ud800"', "[" * 2_000 + "]" * 2_000]

rng = random.Random(1)


def spaced(text, spaces=("", "", " ", "\t", "\r", "\r\n")):
    return rng.choice(spaces) + text + rng.choice(spaces)


def an_object(members):
    pairs = [spaced(name) + ":" + spaced(value) for name, value in members.items()]
    return "{" + ",".join(rng.sample(pairs, len(pairs))) + "}"


def facts(depth=3):
    kind = rng.randrange(5 if depth else 3)
    if kind == 3:
        return "[" + ",".join(spaced(facts(depth - 1)) for _ in range(rng.randrange(4))) + "]"
    if kind == 4:
        return an_object({name: facts(depth - 1) for name in rng.sample(STRINGS, rng.randrange(4))})
    return rng.choice([NUMBERS, STRINGS, OTHERS][kind])


def a_university():
    members = {
        '"students"': an_object({name: facts() for name in ['"ann"', '"bo"', '"rosters"']}),
        '"classes"': an_object({name: facts() for name in ['"art"', '"é"']}),
    }
    if name := rng.choice([None, '"rosters"', r'"r\u006fsters"']):
        members[name] = an_object({'"art"': '["rosters"]', r'"\u00e9"': '["bo"]'})
    return rng.choice(["", "\ufeff"]) + spaced(an_object(members))


for _ in range(100):
    lines = REQUESTS.replace(",", spaced(",", ["", " ", "\r"])).replace("\n", spaced("\n"))
    check(a_university(), rng.choice(["", "\ufeff"]) + lines)

for number in ["2.9999999999999999", "10.50", "1E2", "1e999"]:
    check('{"students":{"ann":{},"bo":{"gpa":%s}},"classes":{"art":{}}}' % number)
