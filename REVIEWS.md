# Reviews

## 2027-01-07, at 966ff39
Three bugs, each on unusual input. None was found in the queue or in which denials are reused.

### Bugs, worst first
1. **A journal whose tabs have become spaces is erased, where it should be refused.** An editor or a
   copy from a terminal can do that to it. In a copy of example/:

       echo '{"id":"r2","approved":false}' > rulings.jsonl
       lanes -u university.json -r requests.jsonl -j 1 --journal j --rulings rulings.jsonl python3 checker.py
       expand j > j2 && mv j2 j
       lanes -u university.json -r requests.jsonl --journal j python3 checker.py

   - Right: exit 2, with the journal unchanged. All five saves are damaged, though each can still be
     read by eye, and README.md says "Earlier damage is refused" (and see rule 7 in NOTES.md).
   - Seen: it warns of just "a damaged last save", discards all five and exits with 0. The ruling is
     lost, r2 is now approved, and di's reported seat in pottery goes to cy. A journal of 500 saves
     was cut from 101,191 bytes to 17.
2. **example/carry_over.py changes the numbers in facts, with no warning.** Give a student the facts
   `{"gpa":2.9999999999999999}` and one undecided request, and use a checker that reads exact decimals
   and approves a gpa of 3 or more. Then follow "Going on with a new journal", making no edit.
   - Right: denied, as it is with the original files. Facts "are only passed on to the checker", and
     the script is only meant to change the university's rosters.
   - Seen: approved, since the new file has `3.0`. Also `10.50` becomes `10.5`, and `1E2` `100.0`.
3. **Without a journal, a signal doesn't stop a long chain of rulings.** Have 30,000 students each add
   the same class, with a ruling that approves each, and send SIGTERM after a second.
   - Right: it stops and reports within the "few seconds" that README.md gives. With `--journal` that
     takes 0.01 s.
   - Seen: it goes on for 23 s, until all are decided. Two Ctrl-Cs end it, but lose the report. Such a
     chain is slow too: with no checker asked, 5,000 take 0.6 s and 50,000 take 79 s.

### For the owner to decide
README.md or NOTES.md names each of these gaps, and each was tried.
- **Should a denial be reused once its facts have changed?** It isn't, though the ticket makes no
  exception. Bo is refused a full class, ann drops it, and bo's repeat goes to a checker and gets the
  seat, as SPEC.md requires. The cost is that a student with a hold is asked about again whenever
  someone else has joined the class, so a busy class's repeats may seldom be spared.
- **May a chain of reused denials hold up unrelated requests?** Rule 4 says that nothing unrelated
  holds a request back, but NOTES.md excepts such a chain with a journal. Beside 100,000 repeats, a
  request for another student and class went to a checker after 7.3 s, against 0.08 s without the
  option, and its class was charged 14,489 ms of waiting, against 54. It also happens with no journal,
  which NOTES.md doesn't say: 3.8 s beside 20,000 repeats for a class of 2,000, with `-j 1`.
- **Should a journal that has lost many saves be accepted?** With its last 4,096 bytes zeroed, one lost
  21 saves, with a warning about just the last. Cut off between two saves, it lost 400 of 500 with no
  warning. Their requests are open again, even if they've been reported or ruled on.
- **Should Ctrl-C lose the report after another signal?** README.md warns of a second Ctrl-C, but a
  first one does it too if it follows SIGTERM or SIGHUP. Without a journal, every decision is lost.
- Already settled by the owner, and still so: a silent checker is waited for unless there's a
  `--timeout`; one checker that can't start stops the run (`-j 30` with 64 open files decided
  nothing); with `--retries 0`, a checker that exits after each answer leaves requests undecided; and
  100 MB of reasons take 400 MB of memory.

### Also tried, and right
- 800 random series of runs against a separate one-at-a-time model, with odd names, repeats, rulings,
  late requests, crashing checkers, SIGKILL, SIGTERM and SIGHUP, and `--reuse-denials` on and off.
  Decisions and rosters matched, and so did which requests the last run asked about.
- A journal cut short, with a bit flipped and with a byte removed, each at every position. One that
  was doubled, reached through links, used by two runs, over a size limit, or moved, replaced or
  emptied in a run. A device, a pipe or an input file given as the journal.
- Input with repeated keys, a byte order mark, deep nesting, half a surrogate pair, huge numbers or a
  missing end, input from a slow pipe, and the options at their limits.
- Checkers that flood, answer twice, echo, stop themselves, close a pipe or leave a child behind.
  Runs under nohup, with SIGCHLD ignored, and with standard output or error closed or full.
- 200,000 requests from 50,000 students for 3,000 classes: 3.5 s, 10 s with a journal, 2 s to resume.
