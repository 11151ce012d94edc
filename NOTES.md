# Notes

## Open questions
None.

## Rules that must always hold
1. Every cleanup that I registered runs exactly once, newest first, before my thread finishes.
2. If my thread is canceled in a condition wait, it has its lock back before any cleanup runs.
3. A canceled thread never swallows a wakeup or a message that another waiter could have used.
4. My thread is canceled only on request, at a cancellation point, and never in a protected section. A request that has to wait is acted on at its next cancellation point outside one.
5. Canceling a sleeper takes the same time however many others sleep, and they keep their order.
6. My thread is never left waiting for a lock that's free.
7. No unit appears or vanishes, except by `produce` and `consume`.
8. An audit always reports a thread that's left asleep beside a unit that it's waiting for, a canceled thread that threw a unit away, and a thread that added to a `wait_for`'s pool without its lock.
9. An audit lists every thread that ran out of steps with a protected section open, and says that of no other thread.
10. Neither marking a pool as an inbox, nor reporting a lost message or an unlocked sender, ever changes how my threads run.
11. A rehearsal misses no step that my thread reaches, and lists everything that was left held. If it's clean, it tried a request before my thread's first step and after every one of its steps.
12. A finished survey lists every finding that any run can leave, and one that stopped at its limit is never clean.
13. If I replay a survey's example, no thread can then move, and the audit has its finding.

## Other rules

### Threads and requests
- All threads start together, in the order that they were added. Scripts have no loops, branches or timers.
- A misused step, such as unlocking a lock that isn't held, isn't a cancellation point, and its thread goes on.
- A thread that reaches its end with a request still waiting completes, and a request has no effect on a thread that's already unwinding.
- A thread that has been woken is still inside its wait until its next turn, so a request in between can cancel it. In the one exception, which README.md gives, the thread takes the unit that's set aside for it, and the request waits.
- A signal that's passed on goes to whoever has waited longest by then, even if they began after it was sent. With no waiter it's dropped. A broadcast is never passed on.
- A cleanup that has been dismissed no longer counts as registered.
- Any number of threads may join one thread, any number of times.
- Thread-local values are destroyed newest first. Overwriting a value doesn't make it newer.

### Audits
- Open sections get one finding for each thread, with their number, in the order that the threads were added.
- A thread that's stuck or idle in a step hasn't run out of steps, even if that's its last step and is a `pop_cleanup`, so its sections aren't listed as left open. One that's stuck in a cleanup or a destructor after its last step has run out.
- The finding of a thread that's stuck regaining a lock ends by naming the condition, as in `, in its wait on ready`.

### Rehearsals and surveys
- A rehearsal leaves out a trial that differs from the one before only in its turn.
- The same survey always gives the same examples. A target that's listed twice counts once.
- A survey lists its findings by their requests, then by kind in an audit's order, and then by thread. Stuck threads and missed wakeups are one kind. Units that were thrown away then go by pool, and each different count is a finding. Additions without a lock then go by pool and by lock.
- A target that the script has asked to stop can still get the survey's one request, until it starts to unwind.
- A step is tried even if its target only gets that far after a request to another target.
- A survey that needs exactly as many moves as its limit finishes. Retracing moves that it has already tried doesn't count toward the limit.
- An unfinished survey lists a finding only if it reached the end of a run that leaves it.
