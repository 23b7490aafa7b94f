"""usage: carry_over.py NEW_FOLDER REPORT UNIVERSITY REQUESTS [RULINGS]

Writes the inputs for a new journal: the university with the report's rosters, and the requests and
rulings that the report hasn't decided."""
import json
import sys
from pathlib import Path

if len(sys.argv) not in (5, 6):
    sys.exit(__doc__)

folder, report_file, university_file, *line_files = map(Path, sys.argv[1:])
report = json.loads(report_file.read_bytes())
decided = {entry["id"] for entry in report["decisions"] if entry["outcome"] != "undecided"}
university = json.loads(university_file.read_bytes()) | {"rosters": report["rosters"]}

folder.mkdir()
(folder / "university.json").write_text(json.dumps(university, indent=2) + "\n")
for name, source in zip(["requests.jsonl", "rulings.jsonl"], line_files):
    lines = [line for line in source.read_bytes().splitlines(keepends=True) if line.strip()]
    left = [line for line in lines if json.loads(line)["id"] not in decided]
    (folder / name).write_bytes(b"".join(left))
