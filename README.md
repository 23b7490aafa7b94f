# lanes

`lanes` is a Linux program that decides a batch of students' requests to add, drop or swap classes. It
doesn't know your university's rules. You give it a *checker*, which is a program of your own that
judges one request at a time, and may be slow.

To save time, `lanes` runs several copies of the checker at once, and yet nobody jumps the queue: a
request waits until every earlier one that shares its student or a class has been decided. If the
checker is *repeatable*, always giving the same answer to the same question, the results are those of
handling the requests one at a time in arrival order.

Requests that have to wait for one another form a *chain*, in which each shares a student or a class
with the one before. Of the requests that are free to go, the one at the head of the longest chain gets
the next checker.

## Running it
The folder example/ has a small university, five requests and a checker written in Python. Run these
commands from the top of the project.

```sh
stet build -o tmp/lanes
tmp/lanes -u example/university.json -r example/requests.jsonl python3 example/checker.py
```

The report has each decision, the final rosters and the classes that caused the most waiting. The
times vary, and so may the order of those classes.

```json
{
  "decisions": [
    {"id":"r1","outcome":"approved"},
    {"id":"r2","outcome":"approved"},
    {"id":"r3","outcome":"approved"},
    {"id":"r4","outcome":"denied","reason":"calculus is full"},
    {"id":"r5","outcome":"denied","reason":"pottery is full"}
  ],
  "rosters": {
    "calculus":["ann"],
    "drama":["bo","di"],
    "pottery":["cy"]
  },
  "bottlenecks": [
    {"class":"pottery","waiting_ms":664,"requests_held":2},
    {"class":"drama","waiting_ms":232,"requests_held":1},
    {"class":"calculus","waiting_ms":232,"requests_held":1}
  ]
}
```

The later examples go on from this one, in order, and keep their files in tmp/. To start them again,
remove that folder.

## Options and exit codes
| Option, before the checker's command | |
|-|-|
| `-u`, `--university FILE` | The students, classes and starting rosters |
| `-r`, `--requests FILE` | The requests, in arrival order |
| `--journal FILE` | Where to save each decision as it's made, and to resume from |
| `--rulings FILE` | Verdicts to use in place of the checker's |
| `--reuse-denials` | Deny a repeat of a denied request without a checker, if its facts are the same. Only for a checker that's repeatable and pays no heed to a request's id |
| `-j`, `--checkers N` | How many checkers to run at once, 4 by default |
| `--retries N` | How many more tries a request gets if its checker fails, 2 by default |
| `--timeout DURATION` | How long one try may take, as in `30s`, including a new checker's start-up but not delays in `lanes` itself. There's no limit by default |
| `--max-answer BYTES` | How long a checker's line may be, with its line ending. It's 1048576 (1 MiB) by default |
| `--top N` | How many classes to list as bottlenecks, 10 by default. With 0, reports can be compared |

An option that's given twice is refused. The checker's own arguments may repeat.

The program exits with 0 if every request was decided, 1 if some weren't, 2 for a bad option, input or
journal, and 3 if a save failed or the report couldn't be written. With 2, no checker has started,
there's no report, and an existing journal is unchanged.

## Input
The university is a JSON object. `students` and `classes` map each name to its facts, which may be
any JSON and are only passed on to the checker. `rosters` is optional.

    {"students": {"di": {"passed": []}, "bo": {}}, "classes": {"drama": {"seats": 2}}, "rosters": {"drama": ["bo"]}}

Each line of the requests has a unique `id`, a `student`, and a class to `add`, one to `drop`, or
both for a swap.

    {"id": "r3", "student": "di", "add": "drama"}

## The checker
A checker reads a *question* for each request, which is a line of JSON. `add` and `drop` are there if
the request has them, and the student's `classes` lists the `name` and `facts` of each class that
they're in now.

    {"id":"r3","student":{"name":"di","facts":{"passed":[]},"classes":[]},"add":{"name":"drama","facts":{"seats":2},"roster":["bo"]}}

It answers with one whole line, flushes its output, and reads the next. `reason` is optional.

    {"id": "r3", "approved": false, "reason": "drama is full"}

A request that's impossible, such as dropping a class that the student isn't in, is denied even if the
checker approves it.

If a checker exits, times out, closes its output, writes too long a line or writes anything else, it's
stopped along with whatever it started, and the request goes to a new checker. So asking twice has to
be harmless. Once its retries are used up, the request stays undecided, and so does everything that's
held behind it. The rest carry on. A checker that's silent can't be told from a slow one, so only
`--timeout` stops it. In a very busy run, a timeout can come many times late.

A checker that's stopped gets SIGTERM, and 2 seconds to clean up. A checker can't use the terminal.
One that asks for a password there, or writes to it after `stty tostop`, fails its try.

## Output
The report is one JSON object, on standard output. It's also printed in full after Ctrl-C, SIGTERM or
SIGHUP, which may take a few seconds while the checkers stop. Ctrl-C after any earlier signal quits at
once, and loses the report.

- `decisions` has each request's `id`, its `outcome` (`approved`, `denied` or `undecided`) and any
  `reason`, in arrival order. One that a ruling decided ends with `"ruled":true`.
- `rosters` has every class's students. To finish an incomplete run that had no journal, put these in
  the university's file, and run again with just the undecided requests.
- `bottlenecks` has the classes that caused the most waiting. While a request is being checked, each
  later request for one of its classes is waiting. `waiting_ms` adds up that time over all of them,
  and `requests_held` counts them. This part depends on timing, so it varies between runs. It
  counts only this run's checks.

## Resuming
A *journal* is a file in which each decision is saved as it's made. A missing or empty file starts a new
one. After a kill, a power cut or a run that left requests undecided, run the same command again. Here
the first run gets two of the example's requests. Then a third arrives, and only that one is checked.

```sh
head -n 2 example/requests.jsonl > tmp/requests.jsonl
tmp/lanes -u example/university.json -r tmp/requests.jsonl --journal tmp/week.journal \
  python3 example/checker.py
head -n 3 example/requests.jsonl > tmp/requests.jsonl
tmp/lanes -u example/university.json -r tmp/requests.jsonl --journal tmp/week.journal \
  python3 example/checker.py
```

Saved requests are never asked about again, the others get fresh tries, and the report covers them
all. Leave the starting rosters in the university's file. You may edit both inputs between runs, say
to append late requests or mend a student's facts, so long as every saved decision stands:

- its request is still there,
- every earlier request that shares its student or a class is saved too, and
- the question that it would get in its turn is unchanged.

Otherwise the run is refused, and names a missing request or else the earliest that doesn't stand.
A journal that another run is using is refused too. If a save fails, the run stops checking, reports
only the saved decisions and exits with 3.

Only what a crash leaves is discarded: a last save that's cut short or has zero bytes in it, with no
trace of another after it. There's a warning, and its requests are handled again. Other damage is
refused, even in the last save, so don't let an editor change a journal's tabs or line endings.
**A journal whose end was cut off or zeroed looks like an older one, however many saves it lost.**

## Ruling by hand
A *ruling* is a verdict that you give yourself, say to deny a request that crashes every checker, and so
free those behind it. Each line of the rulings has the form of a checker's answer, with no other
fields. Here a fourth request arrives, and a ruling denies it.

```sh
head -n 4 example/requests.jsonl > tmp/requests.jsonl
echo '{"id":"r4","approved":false,"reason":"see the registrar"}' >> tmp/rulings.jsonl
tmp/lanes -u example/university.json -r tmp/requests.jsonl --journal tmp/week.journal \
  --rulings tmp/rulings.jsonl python3 example/checker.py
```

A ruling takes the place of the checker's verdict when its request's turn comes, and until then the
request stays undecided. Approving the impossible is still a denial. Rulings also work without a
journal. With one, a ruling that has decided its request is saved, and may then stay in the file or
be left out. Any other ruling on a saved request is refused.

## Sparing the checker repeats
A request repeats the latest earlier one that has the same student, the same `add` and the same
`drop`. With `--reuse-denials`, a repeat of a request that the checker denied is denied in its turn,
with the same reason, and no checker is asked. **Only use it with a checker that's repeatable and
pays no heed to a request's id.** The report then has the same decisions and rosters as without it.

- The repeat's question has to be the same but for its id. If a seat has opened, or its classes'
  rosters or the student's classes differ in any other way, it goes to a checker.
- A reused denial counts as the checker's own, and so does a checker's denial in the journal.
- An approval is never reused, even of the impossible, and nor is a ruling. A ruling on the repeat
  itself decides it.
- A reused denial causes no waiting, and has no mark in the report. It's saved like any decision, and
  stays in later runs with or without the option.

## Going on with a new journal
Raising a class's seats changes the questions of its saved requests, so it's refused. These steps make
such an edit for just the requests that are left. Here they give pottery a second seat, in time for
the example's fifth request.

1. Undo the edit if you've made it, and get a report of what's saved. With `false` as the checker,
   nothing more is decided, so this run exits with 1.

   ```sh
   cp example/requests.jsonl tmp/requests.jsonl
   tmp/lanes -u example/university.json -r tmp/requests.jsonl --journal tmp/week.journal \
     --retries 0 false > tmp/so-far.json
   ```

2. Make new inputs, with that report's rosters as the starting ones, and without the requests that it
   decided or their rulings. This script writes them to a new folder, and copies all facts byte for
   byte. The rulings are optional.

   ```sh
   python3 example/carry_over.py tmp/part2 tmp/so-far.json example/university.json \
     tmp/requests.jsonl tmp/rulings.jsonl
   ```

3. Make the edit in the new university.json, and start a new journal. Keep so-far.json, since later
   reports don't have its decisions.

   ```sh
   sed -i 's/"pottery": {"seats": 1/"pottery": {"seats": 2/' tmp/part2/university.json
   tmp/lanes -u tmp/part2/university.json -r tmp/part2/requests.jsonl \
     --rulings tmp/part2/rulings.jsonl --journal tmp/part2/week.journal python3 example/checker.py
   ```

## What's proved
These hold for any requests, any order of answers and any failures of checkers. The proofs start once
the options and the input have been read, and stop short of printing the report. They take two
questions to be the same if their SHA-256 hashes are.

- **The queue.** No request is checked, ruled on, denied as a repeat or restored from the journal until
  every earlier one that shares its student or a class has been decided. A run never waits for answers
  while a request that's free to go has a ruling, or could have a checker that's counted as free.
- **The order.** Of the requests that are free to go to a checker, the head of the longest chain goes
  first, and between equals the earliest.
- **One at a time.** With a repeatable checker, every question and decision is that of handling the
  requests one at a time. Once all are decided, so are the rosters. Rulings and saved verdicts are
  taken as given. With `--reuse-denials`, the checker must also pay no heed to ids.
- **The rosters.** They're always those from carrying out the approved requests in arrival order. A
  request is approved exactly if its verdict approves it and it's possible. An approved swap changes
  both classes and nothing else, and a denial changes nothing.
- **Failures.** A checker's failure decides nothing and lets no request go. A checker's verdict only
  counts if it was read from a line with the request's id, which no other request has. No decision is
  changed during a run.
- **Rulings.** A request with a ruling goes to no checker, and gets no other verdict.
- **Repeats.** Only a checker's denial is reused, with its reason, and only if the repeat's question is
  the same but for its id.
- **Saving.** While a journal is open, no new verdict decides anything until its save has been written
  and synced.
- **Resuming.** If restoring succeeds, each verdict that it was given has decided its own request, whose
  question is unchanged and goes to no checker. It decides nothing else.
- **No request is lost.** If a run ends without a signal, a failed save or a checker that can't start,
  each request is decided, given up on, or behind an undecided one.
- **The result.** A request's entry for the report has its own id and outcome, and its decision's
  reason. It's marked as ruled exactly if a ruling decided it. Exit code 0 is never chosen while a
  request is undecided.

That no more than `--checkers` run at once isn't proved, but is checked whenever one is started.

## What's only tested
No proof covers these jobs.

- **Input:** reading the options and files, passing them on, and refusing an unknown student or class.
- **Questions:** putting the right facts in each, and writing all of it to its checker.
- **Checkers:** starting and stopping them, counting the free ones, and cutting their output into lines.
- **Failures:** noticing each kind, including timeouts, long lines and closed pipes, never taking a good
  answer for one, and giving the right number of tries.
- **Progress:** ending every run without a crash, heeding signals, and sending a free request promptly,
  even during a long chain of rulings or reused denials, which mustn't hold up answers either.
- **Repeats:** sparing every one that can be spared, with no need for a free checker.
- **The journal:** opening and locking it, keeping it open, writing the right bytes, reading them back
  after a crash, and telling its kinds of damage apart.
- **Resuming:** restoring all that a journal holds, refusing a run just when it should be refused,
  naming the right request, and matching one at a time over a whole series of runs.
- **The report:** the reason for denying the impossible, the bottlenecks, putting it all together,
  printing it, and exiting with the chosen code.
- **A new journal:** carrying the facts over, so that no question changes.

The tests compare whole runs with a one-at-a-time model, on a simulated machine and with 50,000 requests
on real checkers that crash. Other real checkers flood their output or close their pipes, and real runs
are suspended, or get a signal at each stage. Runs with a journal are killed and resumed on both. Power
cuts are only simulated.
