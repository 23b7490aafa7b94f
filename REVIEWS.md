# Reviews

## 2027-01-07, at 966ff39
Three bugs, each on unusual input. None was found in the queue or in which denials are reused.

### Bugs, worst first
1. **A journal whose tabs have become spaces is erased, where it should be refused.** An editor or a
   copy from a terminal can do that to it. In a copy of example/:

       echo '{"id":"r2","approved":false}' > rulings.jsonl
       lanes -u university.json -r requests.jsonl -j 1 --journal j --rulings rulings.jsonl python3 checker.py
       expand j > j2 && mv j2 j
       lanes -u university.json -r requests.jsonl --journal j python3 checker.py

   - Right: exit 2, with the journal unchanged. All five saves are damaged, though each can still be
     read by eye, and README.md says "Earlier damage is refused" (and see rule 7 in NOTES.md).
   - Seen: it warns of just "a damaged last save", discards all five and exits with 0. The ruling is
     lost, r2 is now approved, and di's reported seat in pottery goes to cy. A journal of 500 saves
     was cut from 101,191 bytes to 17.
2. **example/carry_over.py changes the numbers in facts, with no warning.** Give a student the facts
   `{"gpa":2.9999999999999999}` and one undecided request, and use a checker that reads exact decimals
   and approves a gpa of 3 or more. Then follow "Going on with a new journal", making no edit.
   - Right: denied, as it is with the original files. Facts "are only passed on to the checker", and
     the script is only meant to change the university's rosters.
   - Seen: approved, since the new file has `3.0`. Also `10.50` becomes `10.5`, and `1E2` `100.0`.
3. **Without a journal, a signal doesn't stop a long chain of rulings.** Have 30,000 students each add
   the same class, with a ruling that approves each, and send SIGTERM after a second.
   - Right: it stops and reports within the "few seconds" that README.md gives. With `--journal` that
     takes 0.01 s.
   - Seen: it goes on for 23 s, until all are decided. Two Ctrl-Cs end it, but lose the report. Such a
     chain is slow too: with no checker asked, 5,000 take 0.6 s and 50,000 take 79 s.

### For the owner to decide
README.md or NOTES.md names each of these gaps, and each was tried.
- **Should a denial be reused once its facts have changed?** It isn't, though the ticket makes no
  exception. Bo is refused a full class, ann drops it, and bo's repeat goes to a checker and gets the
  seat, as SPEC.md requires. The cost is that a student with a hold is asked about again whenever
  someone else has joined the class, so a busy class's repeats may seldom be spared.
- **May a chain of reused denials hold up unrelated requests?** Rule 4 says that nothing unrelated
  holds a request back, but NOTES.md excepts such a chain with a journal. Beside 100,000 repeats, a
  request for another student and class went to a checker after 7.3 s, against 0.08 s without the
  option, and its class was charged 14,489 ms of waiting, against 54. It also happens with no journal,
  which NOTES.md doesn't say: 3.8 s beside 20,000 repeats for a class of 2,000, with `-j 1`.
- **Should a journal that has lost many saves be accepted?** With its last 4,096 bytes zeroed, one lost
  21 saves, with a warning about just the last. Cut off between two saves, it lost 400 of 500 with no
  warning. Their requests are open again, even if they've been reported or ruled on.
- **Should Ctrl-C lose the report after another signal?** README.md warns of a second Ctrl-C, but a
  first one does it too if it follows SIGTERM or SIGHUP. Without a journal, every decision is lost.
- Already settled by the owner, and still so: a silent checker is waited for unless there's a
  `--timeout`; one checker that can't start stops the run (`-j 30` with 64 open files decided
  nothing); with `--retries 0`, a checker that exits after each answer leaves requests undecided; and
  100 MB of reasons take 400 MB of memory.

### Also tried, and right
- 800 random series of runs against a separate one-at-a-time model, with odd names, repeats, rulings,
  late requests, crashing checkers, SIGKILL, SIGTERM and SIGHUP, and `--reuse-denials` on and off.
  Decisions and rosters matched, and so did which requests the last run asked about.
- A journal cut short, with a bit flipped and with a byte removed, each at every position. One that
  was doubled, reached through links, used by two runs, over a size limit, or moved, replaced or
  emptied in a run. A device, a pipe or an input file given as the journal.
- Input with repeated keys, a byte order mark, deep nesting, half a surrogate pair, huge numbers or a
  missing end, input from a slow pipe, and the options at their limits.
- Checkers that flood, answer twice, echo, stop themselves, close a pipe or leave a child behind.
  Runs under nohup, with SIGCHLD ignored, and with standard output or error closed or full.
- 200,000 requests from 50,000 students for 3,000 classes: 3.5 s, 10 s with a journal, 2 s to resume.

## 2027-01-07, at 2580ac0
A second review of the same code, which looked where the first didn't. It found one more bug, a small
one, and no wrong decision or lost save. The three above weren't tried again.

### Bug
1. **A checker that's stopped before it has read a large question gets SIGKILL at once, with no
   SIGTERM.** This checker.sh holds a lock, which it frees on SIGTERM. Only its first start hangs.

       mkdir lock || exit 1
       trap 'rmdir lock; exit' TERM
       if mkdir first; then sleep 60 & wait; fi
       read -r line; echo '{"id":"r1","approved":true}'; rmdir lock

   In an otherwise empty folder, ask it about a class with 70,000 bytes of facts:

       python3 -c 'print("{\"students\":{\"s\":0},\"classes\":{\"c\":\"%s\"}}" % ("x" * 70000))' > u
       echo '{"id":"r1","student":"s","add":"c"}' > r
       lanes -u u -r r --timeout 1s sh checker.sh

   - Right: r1 is approved on its second try, as it is with 60,000 bytes. NOTES.md says that a
     checker "that's stopped gets SIGTERM, and SIGKILL 2 seconds later".
   - Seen: the trap never runs, so the lock stays, both retries fail and r1 is undecided, with exit
     code 1. A roster of 9,000 short names does the same. The lock also stays if the checker is
     stopped by a SIGTERM to lanes, and not by the timeout.

### For the owner to decide
- **Should an option that's given twice be refused?** The last one counts, as in many tools, but here
  a file is dropped with no warning and exit code 0. With `--rulings mon --rulings tue`, where mon
  denies the example's r2, the checker approved r2 and cy got di's seat. The journal saved that, so
  the ruling was refused from then on. With the example's first two requests in a and the rest in b,
  `-r a -r b` left r1 and r2 out of the report and gave ann's seat in calculus to bo.
- **May a timeout come ten times late?** NOTES.md says just that it "comes later" when the dispatcher
  is very busy. Beside 30,000 quick checks for two classes of 5,000, `--timeout 1s` stopped a silent
  checker after 6.4 s, and after 11.5 s with a journal, when the rest were nearly done.
- **Should a checker be able to use the terminal?** One that asks for a password there fails every
  try with "needed the terminal". After `stty tostop`, so does one that only writes a line to
  standard error. Nothing is decided wrongly, but neither README.md nor NOTES.md mentions it.

### Also tried, and right
- "Going on with a new journal", followed for 250 random batches with odd names, byte order marks,
  CR LF, rulings, repeats and crashes. The two parts always added up to one whole run.
- 20,000 randomly damaged inputs: no panic, and nothing malformed was accepted. 5,000 random facts,
  with odd spacing, escapes and numbers, reached the checker exactly, but for the spacing.
- 23 odd answers, such as a repeated key, `"approved":"false"` and Latin-1, and answers of 1 MB from
  checkers that exit at once. Ids with a line break or an escape code are quoted in the log.
- The checker's arguments, environment and signal mask, and paths that aren't UTF-8. Checkers that
  ignore SIGTERM, signal their own group or their parent, or make standard error non-blocking.
- Closed standard streams with a journal, Ctrl-C at a real terminal, SIGTERM with the log unread, the
  program's file replaced in a run, and 60 resumes straight after SIGKILL, which left no checker behind.
- A journal that's touched, linked, copied, deleted or written over in a run, or whose folder is moved.
- 18,000 failed checkers with only 64 open files, and `-j 6000`. A million rulings in one save take
  4 s and 1.3 GB, and 3 s to resume.
