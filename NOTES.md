# Notes

## Open questions about the spec
None.

## Rules that must always hold
1. Nobody jumps the queue. A request isn't checked, ruled on or denied as a repeat until every earlier
   one that shares its student or one of its classes has been decided, even if a checker crashes or a
   run is resumed.
2. With a repeatable checker, the decisions and rosters are those of handling the requests one at a
   time in arrival order, with the rulings in place of those verdicts. That holds for the final
   requests after any series of stopped and resumed runs, and with `--reuse-denials` if the checker
   also pays no heed to ids.
3. A swap changes both classes or neither, and only an approved request changes anything.
4. A request waits only for a free checker, or for earlier ones that share its student or a class. Of
   those that are free to go to a checker, the one at the head of the longest chain goes first.
5. No request is lost or decided twice, and a checker's failure is never taken for a decision.
6. A checker that breaks down costs its request a try, and doesn't cost the run its report.
7. A saved decision is never lost, changed or asked about again, wherever a run is killed. None is
   discarded unless a crash could explain the damage.
8. With a journal, a decision is safe from a power cut before anything held behind it is checked,
   and before it's reported.
9. A refusal exits with 2 before a checker starts, prints no report and leaves an existing journal
   unchanged.
10. `--reuse-denials` never approves a request by itself, and every repeat has its own entry in the
    report.
11. No request, ruling or fact that's given is silently dropped or changed.

## Other rules
### Input
- An unknown student, class or field, a repeated id or a swap of a class for itself refuses the whole
  batch. Blank lines among the requests are skipped, and a null `add` or `drop` counts as left out.
- The input is read once. Requests that arrive during a run wait for the next one.
- Names are compared exactly. Rosters and a student's classes are sorted by name, byte by byte.

### Checkers
- A request that can't be carried out still goes to a checker.
- A question has no rosters for the student's other classes, since those depend on timing.
- Checkers are started only as they're needed, and share the dispatcher's standard error. If one can't
  be started, the run stops and reports what was decided, even if others work.
- A closed output is noticed within a few seconds, and so is a closed input that keeps a question from
  being sent. A checker that closes its input after it has its question may still answer. One that
  exits or closes a pipe just after an answer may cost the next request one try.
- A try is only timed while the dispatcher waits for its checkers, and for up to 1 ms each time that
  it looks for answers during a chain of rulings or reused denials. Unless the run is very busy, a
  timeout comes up to a tenth late, or a second if that's less.
- An answer doesn't count once its checker is being stopped, as after the timeout.
- At the end of a run, a checker has 2 seconds to exit after its input closes, and is then stopped.

### Rulings and reused denials
- Each is applied as soon as its request's turn comes, even if every checker is busy.
- Checks start and end, and signals are heeded, during a chain of them. A free checker is first kept
  for 10 ms, in case the chain ends and frees a request that should go first.
- A denial is still reused if its facts have changed and then changed back, or if the request that the
  checker denied couldn't have been carried out.

### The journal
- Checkers' verdicts that arrive together are one save. So are reused denials whose turns come
  together, and so are such rulings.
- For a ruling to match the saved one, what counts is what the registrar wrote, even if it approved
  the impossible. A reason that's missing, null or empty is the same reason.
- A question is unchanged only if it's the same byte for byte, as the checker would read it. So
  spacing in the university's file doesn't matter, but reordering a class's facts or writing `2.0`
  for `2` is refused. That goes for a saved ruling or reused denial too, though no checker saw it.
- A journal that opens, but can't be written or synced at the start of a run, is a failed save and
  not a refusal. One that's moved, replaced or added to during a run makes the next save fail.
- Even a blank line at a journal's end is refused, and so is a save with zeros inside it if more zeros
  follow its end. An edit within a line that a crash has also torn may go unnoticed, and is then
  discarded with that save.
- A new journal's name is synced too, unless it's made through a link or in an unreadable folder.

### The report
- Reasons are kept whole, and the report takes about four times their size in memory.
- After a signal, the program waits for its report to be read, however long that takes, and then
  ends by that signal. There's no report after SIGKILL or SIGQUIT, or after a signal that comes while
  the input or the journal is being read.
- A check causes waiting through all its tries and its save, until its request is decided or given up
  on, or the run stops. A request behind it counts as waiting even if it will need no checker. A class
  that held up no request isn't listed as a bottleneck.
