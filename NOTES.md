# Notes

## Open questions
SPEC.md is silent on these. The first four follow POSIX threads with deferred cancellation until the owner says otherwise.
- Should closing the last protected section act on a waiting request? Here it doesn't: the request waits for the next cancellation point, and a thread that reaches its end first completes.
- Should a thread that's waiting for a plain lock be cancelable? Here it isn't, so a request can't break a deadlock between locks.
- May a script withdraw a cleanup without running it? Here it may, as with `pthread_cleanup_pop(0)`, and that cleanup no longer counts as registered.
- What should a request do if the thread's unit would go back to a pool that someone sleeps for in `wait_for`? Here the thread takes the unit, and the request waits. It could instead be canceled, and wake those sleepers with a signal that no script sent.
- Should an audit list a protected section that's never closed? Here it doesn't, though such a thread ignores every request from then on.
- Should another script's handle be refused even if it's in range? Here it names this script's item of the same number. To refuse it, handles would have to carry their script's identity.

## Rules that must always hold
1. Every cleanup that I registered runs exactly once, newest first, before my thread finishes.
2. If my thread is canceled in a condition wait, it has its lock back before any cleanup runs.
3. A canceled thread never swallows a wakeup or a message that another waiter could have used.
4. My thread is canceled only on request, at a cancellation point, and never in a protected section.
5. Canceling a sleeper takes the same time however many others sleep, and they keep their order.
6. A rehearsal misses no step that my thread reaches, and lists everything that was left held.
7. A request that has to wait is acted on at my thread's next cancellation point outside a protected section.
8. My thread is never left waiting for a lock that's free.
9. No unit appears or vanishes, except by `produce` and `consume`.
10. If a rehearsal is clean, it tried a request before my thread's first step and after every one of its steps.

## Other rules
- All threads start together, in the order that they were added. Scripts have no loops, branches or timers, so every run ends.
- A misused step, such as unlocking a lock that isn't held, changes nothing and isn't a cancellation point. The thread goes on, and the audit lists it.
- A thread that has been woken is still inside its wait until its next turn, and a request in between cancels it, unless it has to take its unit as above.
- A signal that's passed on goes to whoever has waited longest by then, even if they began after it was sent. With no waiter it's dropped. A broadcast is never passed on.
- A request has no effect on a thread that's already unwinding.
- Any number of threads may join one thread, any number of times.
- Thread-local values are destroyed newest first. Overwriting a value doesn't make it newer.
- An audit lists every thread that's asleep at the end, even an idle one.
- A rehearsal leaves out a trial that differs from the one before only in its turn.
