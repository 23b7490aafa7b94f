# lanes

Checks a batch of requests to add, drop or swap classes on several copies of your rules checker. A
request is held back only while an earlier one that shares its student or a class is undecided. Of
the rest, those that unblock the longest chains go first. It runs on Linux.

    stet build -o tmp/lanes
    tmp/lanes -u example/university.json -r example/requests.jsonl python3 example/checker.py

| Option, before the checker's command | |
|-|-|
| `-u`, `--university FILE` | The students, classes and starting rosters |
| `-r`, `--requests FILE` | The requests, in arrival order |
| `--journal FILE` | Where to save each decision as it's made, and to resume from |
| `--rulings FILE` | Verdicts to use in place of the checker's |
| `--reuse-denials` | Deny a repeat of a denied request without a checker, if its facts are the same. Only for a checker that's repeatable and pays no heed to a request's id |
| `-j`, `--checkers N` | How many checkers to run at once, 4 by default |
| `--retries N` | How many more tries a request gets if its checker fails, 2 by default |
| `--timeout DURATION` | How long one try may take, as in `30s`, including a new checker's start-up but not the dispatcher's own delays. There's no limit by default |
| `--max-answer BYTES` | How long a checker's line may be, with its line ending. It's 1048576 (1 MiB) by default |
| `--top N` | How many classes to list as bottlenecks, 10 by default. With 0, reports can be compared |

An option that's given twice is refused. The checker's own arguments may repeat.

It exits with 0 if every request was decided, 1 if some weren't, 2 for a bad option, input or
journal, and 3 if a save failed or the report couldn't be written. With 2, no checker has started,
there's no report, and an existing journal is unchanged.

## Input
The university is a JSON object. `students` and `classes` map each name to its facts, which may be
any JSON and are only passed on to the checker. `rosters` is optional.

    {"students": {"di": {"passed": []}, "bo": {}}, "classes": {"drama": {"seats": 2}}, "rosters": {"drama": ["bo"]}}

Each line of the requests has a unique `id`, a `student`, and a class to `add`, one to `drop`, or
both for a swap.

    {"id": "r3", "student": "di", "add": "drama"}

## The checker
It reads a line of JSON for each request. `add` and `drop` are there if the request has them, and
the student's `classes` lists the `name` and `facts` of each class that they're in now.

    {"id":"r3","student":{"name":"di","facts":{"passed":[]},"classes":[]},"add":{"name":"drama","facts":{"seats":2},"roster":["bo"]}}

It answers with one whole line, flushes its output, and reads the next. `reason` is optional.

    {"id": "r3", "approved": false, "reason": "drama is full"}

If it exits, times out, closes its output, writes too long a line or writes anything else, it's
stopped along with whatever it started, and the request goes to a new checker. So asking twice has to
be harmless. Once its retries are used up, the request stays undecided, and so does everything that's
held behind it. The rest carry on. A checker that's silent can't be told from a slow one, so only
`--timeout` stops it. In a very busy run, a timeout can come many times late.

A checker that's stopped gets SIGTERM, and 2 seconds to clean up. A checker can't use the terminal.
One that asks for a password there, or writes to it after `stty tostop`, fails its try.

## Output
One JSON object, on standard output. It's also printed in full after Ctrl-C, SIGTERM or SIGHUP, which
may take a few seconds while the checkers stop. Ctrl-C after any earlier signal quits at once, and
loses the report.

- `decisions` has each request's `id`, its `outcome` (`approved`, `denied` or `undecided`) and any
  `reason`, in arrival order. One that a ruling decided ends with `"ruled":true`.
- `rosters` has every class's students. To finish an incomplete run that had no journal, put these in
  the university's file, and run again with just the undecided requests.
- `bottlenecks` has the classes that caused the most waiting. While a request is being checked, each
  later request for one of its classes is waiting. `waiting_ms` adds up that time over all of them,
  and `requests_held` counts them. This part depends on timing, so it varies between runs. It
  counts only this run's checks.

## Resuming
Give the run a journal. A missing or empty file starts a new one. After a kill, a power cut or a run
that left requests undecided, run the same command again.

    lanes -u university.json -r requests.jsonl --journal week.journal python3 checker.py

Saved requests are never asked about again, the others get fresh tries, and the report covers them
all. Leave the starting rosters in the university's file. You may edit both inputs between runs, say
to append late requests or mend a student's facts, so long as every saved decision stands:

- its request is still there,
- every earlier request that shares its student or a class is saved too, and
- the question that it would get in its turn is unchanged.

Otherwise the run is refused, and names a missing request or else the earliest that doesn't stand.
A journal that another run is using is refused too. If a save fails, the run stops checking, reports
only the saved decisions and exits with 3.

Only what a crash leaves is discarded: a last save that's cut short or has zero bytes in it, with no
trace of another after it. There's a warning, and its requests are handled again. Other damage is
refused, even in the last save, so don't let an editor change a journal's tabs or line endings.
**A journal whose end was cut off or zeroed looks like an older one, however many saves it lost.**

## Ruling by hand
Each line of the rulings has the form of a checker's answer, with no other fields. To deny a request
that crashes every checker, and so free those behind it:

    echo '{"id":"r4","approved":false,"reason":"see the registrar"}' >> rulings.jsonl
    lanes -u university.json -r requests.jsonl --journal week.journal --rulings rulings.jsonl python3 checker.py

A ruling takes the place of the checker's verdict when its request's turn comes, and until then the
request stays undecided. Approving the impossible is still a denial. Rulings also work without a
journal. With one, a ruling that has decided its request is saved, and may then stay in the file or
be left out. Any other ruling on a saved request is refused.

## Sparing the checker repeats
A request repeats the latest earlier one that has the same student, the same `add` and the same
`drop`. With `--reuse-denials`, a repeat of a request that the checker denied is denied in its turn,
with the same reason, and no checker is asked. **Only use it with a checker that's repeatable and
pays no heed to a request's id.** The report then has the same decisions and rosters as without it.

- The repeat's question has to be the same but for its id. If a seat has opened, or its classes'
  rosters or the student's classes differ in any other way, it goes to a checker.
- A reused denial counts as the checker's own, and so does a checker's denial in the journal.
- An approval is never reused, even of the impossible, and nor is a ruling. A ruling on the repeat
  itself decides it.
- A reused denial causes no waiting, and has no mark in the report. It's saved like any decision, and
  stays in later runs with or without the option.

## Going on with a new journal
Raising a class's seats changes the questions of its saved requests, so it's refused. To make such an
edit for just the requests that are left:

1. Undo the edit, and get a report of what's saved. With `false` as the checker, nothing more is
   decided.

       lanes -u university.json -r requests.jsonl --journal week.journal --retries 0 false > so-far.json

2. Make new inputs, with that report's rosters as the starting ones, and without the requests that it
   decided or their rulings. This script writes them to the folder part2, and copies all facts byte
   for byte. The rulings are optional.

       python3 example/carry_over.py part2 so-far.json university.json requests.jsonl rulings.jsonl

3. Make the edit in part2/university.json, and start a new journal. Keep so-far.json, since later
   reports don't have its decisions.

       lanes -u part2/university.json -r part2/requests.jsonl --rulings part2/rulings.jsonl \
         --journal part2/week.journal python3 checker.py

## What's proved and what's tested
These are proved for any requests, any order of replies and any failures of checkers.
- **The queue.** A request isn't handed out, ruled on, denied as a repeat or restored from the journal
  until every earlier one that shares its student or a class has been decided. The dispatcher never
  waits for answers while a request that's free to go has a ruling, or could have a checker. Counting
  the free checkers is only tested. So is how soon a free request goes, and that a long chain of
  rulings or reused denials holds up no unrelated request, answer or signal.
- **The order.** Of the requests that are free to go to a checker, the one at the head of the longest
  chain is handed out, and between equals the earliest. A chain is a series of requests in arrival
  order, each sharing a student or a class with the one before.
- **One at a time.** If the checker gives the same answer to the same question, then every question is
  byte for byte the one that it would get if the requests were handled one at a time, and every
  decision is the one that would be made then. Once all are decided, the rosters match too. Rulings
  and saved verdicts are taken as given. With `--reuse-denials`, the checker must also pay no heed to
  ids. That a question has the right facts in it is only tested, and so is the reason given for
  denying the impossible.
- **Repeats.** Only a denial is reused, never an approval or a ruling, and only if the repeat's
  question is the same but for its id. The repeat gets the same reason, and changes no roster. It's
  only tested that every such repeat is spared, needs no free checker and isn't counted as causing
  waiting.
- **Rulings.** A request with a ruling is decided by no other verdict, and no checker is asked about
  it. Its entry for the report is marked as ruled exactly when it has been decided.
- **Saving.** With a journal, a checker's verdict, a ruling or a reused denial decides nothing until
  its save has succeeded. A save to an open journal only succeeds once the file has been written and
  synced. It's only tested that the journal is opened and stays open, and that the right bytes are
  written and read back after a crash.
- **Resuming.** If restoring the saved verdicts succeeds, each has decided the request with its id,
  that request's question is unchanged, and no checker is asked about it. Restoring decides nothing
  else. It's only tested that a run restores all that its journal holds, that it's refused just when
  it should be, and which request is named. So is a whole series of runs.
- **The rosters** are always those from carrying out the approved requests in arrival order, whatever
  the checker answers. An approved swap changes both classes and nothing else, and a denied request
  changes nothing. A request is approved exactly if its verdict approves it and it can be carried out.
- **Failures.** A checker's failure decides nothing, changes no roster and lets no request go. A
  request that's neither saved nor ruled on is only decided by a reused denial or by a verdict that
  was read from a line with its id, and no two requests share an id. A decision is never changed
  during a run. Noticing a failure, writing each whole question to its checker and cutting each
  checker's output into lines are only tested.
- **No request is lost.** If a run ends without a signal, a failed save or a checker that can't
  start, each request has been decided, has been given up on, or is behind an undecided one. That a
  run ends is only tested, and so is the number of tries.
- **The result.** A request's entry for the report has its own id and outcome, and its decision's
  reason. Exit code 0 is never chosen for a run that leaves a request undecided. Putting the report
  together, printing it and exiting with the chosen code are only tested.

The proofs start from the options and the input as they were handed to the dispatcher. Reading those
and passing them on are only tested, as is refusing an unknown student or class. Two questions count
as the same if their SHA-256 hashes are. That no more than `--checkers` run at once is checked
whenever one is started. It's only tested that the dispatcher itself doesn't crash, and that a good
answer is never taken for a failure.

Also only tested: the processes, timeouts, the limit on a line, closed pipes, signals, the
bottlenecks, the journal's lock and telling its kinds of damage apart. The tests compare whole runs
with a one-at-a-time model, on a simulated machine and with 50,000 requests on real checkers that
crash. Other real checkers flood their output or close their pipes, and real runs are suspended, or
get a signal at each stage. Runs with a journal are killed and resumed on both. Power cuts are only
simulated. Questions after going on with a new journal are compared with the original ones.
