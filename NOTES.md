# Notes

## Open questions about the spec
- **What becomes of a request that crashes every checker it's given to?** Denying it would hand its
  seat to a later request because of a crash. So it stays undecided, everything behind it stays
  undecided too, unrelated requests carry on, and the run exits with 1.
- **Do requests arrive during a run?** Here they don't. A run takes a whole batch, in arrival order,
  since it can only favor long chains that it can see.
- **What if the checker approves the impossible,** such as a swap out of a class that the student
  isn't in? Every request goes to the checker, but such a one is denied whatever the checker says.
- **What is "waiting" that a class causes?** The spec gives no measure. README.md gives ours.
- **How long may an answer be?** The spec gives no limit, but a line that never ends would use up the
  memory. So it's 1 MiB, and `--max-answer` changes that. Reasons are kept whole for the report,
  which takes about four times their size in memory: 1.9 GB for 500 reasons of 1 MB. They could be
  cut short instead.
- **Should a run go on with fewer checkers if one can't be started?** It stops and reports what was
  decided, even if the others are working, as when `-j 400` meets a hard limit of 1,024 open files or
  the checker's file is being rewritten. Going on would finish the batch, but more slowly than asked.
- **Should there be a default timeout?** Any limit could cut off a checker that's just slow, so
  there's none. Without `--timeout`, a checker that hangs, even one that has closed its input unread,
  keeps the run waiting until it gets a signal.
- **Should a request lose a try to a checker that was already leaving?** One that exits or closes a
  pipe just after an answer looks like a crash on the next request. A retry gets a new checker, so it
  costs at most one try, but with `--retries 0` that leaves the request undecided. A free retry would
  mend that, but `--retries 0` would no longer mean that nothing is asked twice.
- **Should a second Ctrl-C lose the report?** It does, since it's the way out if nobody is reading
  the output. Saving each decision as it's made would keep them, even through SIGKILL.

## Rules that must always hold
1. Nobody jumps the queue. A request isn't checked until every earlier one that shares its student
   or one of its classes has been decided, even if a checker crashes.
2. With a repeatable checker, the decisions and rosters are those of handling the requests one at a
   time in arrival order.
3. A swap changes both classes or neither, and only an approved request changes anything.
4. A request is held back only by an earlier undecided one that shares its student or a class. Of
   those that are free to go, the one at the head of the longest chain goes first.
5. No request is lost or decided twice, and a checker's failure is never taken for a decision.
6. A checker that breaks down costs its request a try, and doesn't cost the run its report.

## Other rules
- Any mistake in the input refuses the whole batch before a checker starts, with exit code 2. That
  includes an unknown student, class or field, a repeated id, and a swap of a class for itself.
- Blank lines among the requests are skipped, and a null `add` or `drop` counts as left out.
- Names are compared exactly. Rosters and a student's classes are sorted by name, byte by byte.
- A question has no rosters for the student's other classes, since those depend on timing.
- Checkers are started only as they're needed. They share the dispatcher's standard error.
- A checker that closes its output is stopped within a few seconds, and so is one that can't be sent
  its question because it has closed its input. One that closes its input later may still answer.
- A try is only timed while the dispatcher waits for its checkers, and not while it starts others,
  is suspended or is stuck writing to its log. So the timeout comes later when it's very busy, and
  otherwise up to a tenth late, or a second if that's less.
- An answer doesn't count once its checker is being stopped, as after the timeout.
- At the end, a checker has 2 seconds to exit after its input closes. One that's stopped gets SIGTERM,
  and SIGKILL 2 seconds later.
- After a signal, the program waits for its report to be read, however long that takes, and then
  ends by that signal. There's no report after SIGKILL, SIGQUIT or a second Ctrl-C, or after a signal
  that comes while the input is being read, and nothing has been saved.
- A class that held up no request isn't listed as a bottleneck. A check causes waiting through all
  its tries, until its request is decided or given up on, or the run stops.
