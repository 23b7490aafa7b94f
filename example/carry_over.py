"""usage: carry_over.py NEW_FOLDER REPORT UNIVERSITY REQUESTS [RULINGS]

Writes the inputs for a new journal: the university with the report's rosters, and the requests and
rulings that the report hasn't decided."""
import json
import re
import sys
from pathlib import Path

STRING = rb'"[^"\\]*(?:\\.[^"\\]*)*"'


def members(source):
    """Yields each `"name": value` of a JSON object as it's written. Decoding the facts and encoding
    them again would change their numbers and escapes."""
    depth, start = 0, source.index(b"{") + 1
    for token in re.finditer(STRING + rb"|[\[\]{},]", source):
        if depth == 1 and token[0] in (b",", b"}"):
            yield source[start : token.start()].strip()
            start = token.end()
        depth += (token[0] in (b"[", b"{")) - (token[0] in (b"]", b"}"))


def with_rosters(university, rosters):
    kept = [text for text in members(university) if json.loads(re.match(STRING, text)[0]) != "rosters"]
    added = '"rosters": ' + json.dumps(rosters, indent=2).replace("\n", "\n  ")
    return b"{\n  " + b",\n  ".join([*kept, added.encode()]) + b"\n}\n"


if len(sys.argv) not in (5, 6):
    sys.exit(__doc__)

folder, report_file, university_file, *line_files = map(Path, sys.argv[1:])
report = json.loads(report_file.read_bytes())
decided = {entry["id"] for entry in report["decisions"] if entry["outcome"] != "undecided"}
university = with_rosters(university_file.read_bytes(), report["rosters"])

folder.mkdir()
(folder / "university.json").write_bytes(university)
for name, source in zip(["requests.jsonl", "rulings.jsonl"], line_files):
    with source.open("rb") as lines:
        left = [line for line in lines if line.strip() and json.loads(line)["id"] not in decided]
    (folder / name).write_bytes(b"".join(left))
