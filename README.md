# lanes

Checks a batch of requests to add, drop or swap classes on several copies of your rules checker. A
request is held back only while an earlier one that shares its student or a class is undecided. Of
the rest, those that unblock the longest chains go first. It runs on Linux.

    stet build -o tmp/lanes
    tmp/lanes -u example/university.json -r example/requests.jsonl python3 example/checker.py

| Option, before the checker's command | |
|-|-|
| `-u`, `--university FILE` | The students, classes and starting rosters |
| `-r`, `--requests FILE` | The requests, in arrival order |
| `-j`, `--checkers N` | How many checkers to run at once, 4 by default |
| `--retries N` | How many more tries a request gets if its checker fails, 2 by default |
| `--timeout DURATION` | How long one try may take, as in `30s`, including a new checker's start-up. There's no limit by default |
| `--max-answer BYTES` | How long a checker's line may be, with its line ending. It's 1048576 (1 MiB) by default |
| `--top N` | How many classes to list as bottlenecks, 10 by default |

It exits with 0 if every request was decided, 1 if some weren't, 2 for a bad option or input, and 3
if the report couldn't be written.

## Input
The university is a JSON object. `students` and `classes` map each name to its facts, which may be
any JSON and are only passed on to the checker. `rosters` is optional.

    {"students": {"di": {"passed": []}, "bo": {}}, "classes": {"drama": {"seats": 2}}, "rosters": {"drama": ["bo"]}}

Each line of the requests has a unique `id`, a `student`, and a class to `add`, one to `drop`, or
both for a swap.

    {"id": "r3", "student": "di", "add": "drama"}

## The checker
It reads a line of JSON for each request. `add` and `drop` are there if the request has them, and
the student's `classes` lists the `name` and `facts` of each class that they're in now.

    {"id":"r3","student":{"name":"di","facts":{"passed":[]},"classes":[]},"add":{"name":"drama","facts":{"seats":2},"roster":["bo"]}}

It answers with one whole line, flushes its output, and reads the next. `reason` is optional.

    {"id": "r3", "approved": false, "reason": "drama is full"}

If it exits, times out, closes its output, writes too long a line or writes anything else, it's
stopped along with whatever it started, and the request goes to a new checker. So asking twice has to
be harmless. Once its retries are used up, the request stays undecided, and so does everything that's
held behind it. The rest carry on. A checker that's silent can't be told from a slow one, so only
`--timeout` stops it.

## Output
One JSON object, on standard output. It's also printed after Ctrl-C, SIGTERM or SIGHUP.

- `decisions` has each request's `id`, its `outcome` (`approved`, `denied` or `undecided`) and any
  `reason`, in arrival order.
- `rosters` has every class's students. To finish an incomplete run, put these in the university's
  file, and run again with just the undecided requests.
- `bottlenecks` has the classes that caused the most waiting. While a request is being checked, each
  later request for one of its classes is waiting. `waiting_ms` adds up that time over all of them,
  and `requests_held` counts them. This part depends on timing, so it varies between runs.

## What's proved and what's tested
Proved of the scheduling and the rosters, for any requests and any order of answers:
- A request isn't handed out until every earlier one that shares its student or a class has been
  decided, and nothing else holds it back. A decision is never changed.
- The rosters are always those from carrying out the approved requests one at a time in arrival
  order. While a request is being checked, its student's classes and its classes' rosters are what
  they would be in its turn. So a repeatable checker has the same facts to go on.
- An approved swap changes both classes and nothing else, and a denied one changes nothing. A request
  is approved exactly if the verdict was to approve it and it can be carried out.
- Of the requests that are free to go, the one with the greatest chain length is handed out, and
  between equals the earliest. Measuring the chains is only tested.

Only tested: reading the input, writing the facts into a question, reading answers, the processes,
retries, timeouts, signals, the bottlenecks and the report. That includes that a crash is never taken
for a decision. That only a request that's being checked gets decided is checked on every call. The
tests compare whole runs with a one-at-a-time model, on a simulated machine and with 50,000 requests
on real checkers that crash.
