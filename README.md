# orderly

This Stet package tells you whether canceling a thread could strand a lock or swallow a message. You write a library's locking as a script, and the package runs that script's threads and cancels them at safe points. A canceled thread runs its cleanups in reverse order, and passes on any wakeup that it can no longer use. The threads are simulated, so every run repeats exactly.

There are three ways to check a script, and each reports the same [findings](#findings):
- An [audit](#running) lists what one run has left behind.
- A [rehearsal](#rehearsing) cancels one thread at each of its steps in turn, under one schedule.
- A [survey](#surveying) covers every schedule of a small script, and can cancel several threads.

The rules by which threads run and are canceled are mostly [proved](#whats-proved). That a rehearsal or a survey finds every fault is [only tested](#whats-only-tested), so "clean" isn't a proof that your script is safe.

## Start here

Make a project with `stet new try tool empty`. In its folder, add this package with `stet add PATH/TO/THIS/FOLDER threads/orderly`. Then put this program in src/main.stet, and run it with `stet run`. It rehearses a worker that takes a lock and a buffer.

```stet
import threads/orderly { Narrator, Rehearsal, Script }

fn main() {
  var script = Script()
  door = script.add_lock("door")
  buffers = script.add_pool("buffers", 1)
  worker = script.add_thread("worker", [
    :lock(door),
    :push_cleanup(:unlock(door)),
    :acquire(buffers),
    :test_cancel,
    :release(buffers),
  ])

  Console.print(Narrator(script).rehearsal(Rehearsal(script, worker)))
}
```
```text
With no request: clean
Cancel worker before it starts:
  worker still holds 1 of buffers
Cancel worker after step 1, lock(door):
  worker still holds 1 of buffers
Cancel worker after step 2, push_cleanup(unlock(door)):
  worker still holds 1 of buffers
Cancel worker after step 3, acquire(buffers):
  worker still holds 1 of buffers
Cancel worker after step 4, test_cancel: clean
Cancel worker after step 5, release(buffers): clean
```

The lock is safe, but the buffer leaks. Put `:push_cleanup(:release(buffers))` after the `:acquire`, and `:pop_cleanup` in place of the `:release`, and every line is clean.

[demo/main.stet](demo/main.stet) has two readers and a mailbox, and prints [demo/output.txt](demo/output.txt). To run it, use `stet build demo/main.stet -o tmp/demo && tmp/demo`.

## Scripts

`add_thread`, `add_lock`, `add_condition`, `add_pool` and `add_local` each return a handle, which is only for that script. A handle that's out of range causes a panic in the script, machine, rehearsal or survey that's given it. One from another script that happens to be in range isn't caught.

`add_steps` appends to a thread, so that two threads can name each other. A pool counts interchangeable units, such as buffers or messages. If threads wait at one for work, mark it as an [inbox](#waiting-for-work).

| Step | What it does | Cancellation point |
|-|-|-|
| `lock`, `unlock` | Takes a lock, or hands it to the longest waiter | No |
| `wait(condition)` | Gives up the condition's lock, sleeps, and regains the lock | Yes |
| `wait_for(condition, pool)` | Waits for as long as the pool is empty | If the pool is empty |
| `signal`, `broadcast` | Wakes the longest waiter, or all of them | No |
| `acquire` | Takes a unit and holds it, sleeping until there is one | If the pool is empty |
| `release`, `consume` | Puts a held unit back, or uses it up | No |
| `produce` | Adds a new unit | No |
| `join` | Sleeps until a thread has finished, and learns its outcome | Yes |
| `cancel` | Asks a thread to stop | No |
| `test_cancel` | Nothing | Yes |
| `work(number)` | Nothing | No |
| `protect`, `unprotect` | Opens or closes a protected section. Sections nest | No |
| `push_cleanup(cleanup)` | Registers a cleanup | No |
| `pop_cleanup`, `dismiss_cleanup` | Runs the newest cleanup now, or withdraws it | No |
| `set_local`, `clear_local` | Sets or removes a thread-local value | No |

A cleanup, or a local's destructor, is a `lock`, `unlock`, `signal`, `broadcast`, `produce`, `release`, `consume`, `join`, `cancel` or `work`. It's never canceled, even if it sleeps. Whether a thread is canceled or runs out of steps, it runs its remaining cleanups, then destroys its thread-local values, and then wakes its joiners. Nothing else is released for it.

## Running

A machine is one run of a script. A thread does one thing in each turn, and you can make a request, which asks a thread to stop, between any two turns.

| Call | What it does |
|-|-|
| `Machine(script, schedule)` | Starts a run. The schedule is `:round_robin`, the default, or `:seeded(number)` |
| `machine.next()`, `machine.step(thread)` | Takes one turn, of the schedule's thread or of yours, and returns its event |
| `machine.cancel(thread)` | Makes a request, and says what became of it |
| `machine.run()`, `machine.run_with_trace()` | Takes turns until all threads are finished or asleep |
| `machine.run_and_audit()` | Does the same, and lists the findings |
| `status`, `outcome`, `owner`, `available`, `held`, `local` | Read a machine between turns |
| `Narrator(script)` | Puts an `event`, a `finding`, a `rehearsal`, a `move` or a `survey` into words |

## Findings

These are all the kinds of `Finding`. An audit lists them in this order, except that stuck threads and missed wakeups come together, by thread.

| Finding | What it means | How it reads |
|-|-|-|
| `lock_held` | A thread holds a lock when the run ends | `ann still holds door` |
| `units_held` | A thread holds units when the run ends | `ann still holds 1 of buffers` |
| `sections_open` | A thread ran out of steps inside protected sections | `ann left 1 protected section open` |
| `stuck` | A thread is still asleep, and isn't [idle](#waiting-for-work) | `ann is stuck waiting to lock door` |
| `missed_wakeup` | A thread sleeps in `wait_for` although its pool has a unit | `ann is waiting on ready although letters isn't empty` |
| `refused` | A step, a cleanup or a destructor was misused, and so did nothing | `ann: unlock(door), refused because it doesn't hold the lock` |
| `units_thrown_away` | A canceled thread consumed units, which are [lost messages](#lost-messages) | `ann threw away 1 of letters` |
| `unlocked_addition` | An [unlocked sender](#unlocked-senders) added to a `wait_for`'s pool without its lock | `sender added to letters without holding door` |

An audit gives each finding once, except that it lists a refusal each time that it happened.

### Waiting for work

Mark a pool as an inbox if threads wait there for work, and it may stay empty for good, as when there are more workers than jobs, or a sender can be canceled. Leave a pool unmarked if a unit should always come, as with buffers or a reply, so that a thread that never gets one is reported.

```stet
import threads/orderly { Narrator, Script, Survey }

fn main() {
  var script = Script()
  jobs = script.add_pool("jobs", is_inbox: true)
  workers = List.filled_by(3, _ => script.add_thread("worker", [:acquire(jobs), :consume(jobs)]))
  _ = script.add_thread("boss", [:produce(jobs), :produce(jobs)])

  Console.print(Narrator(script).survey(Survey(script, workers)))
}
```
```text
Every schedule: clean
```

Without the mark, the worker that gets no job is reported as stuck. With it, that worker is idle, and audits, rehearsals and surveys leave it out. A thread is idle if, at the end of a run:
- it's asleep in an `acquire` of an inbox, or on the condition of a `wait_for` whose pool is an inbox,
- that inbox is empty, and
- neither the caller nor the script has asked it to stop.

Every other sleeper is reported, even one that's joining an idle thread. So are an idle thread's held locks, held units and refusals. A target's steps still have to be tried, so a rehearsal isn't clean if its own target ends idle. Rehearse a worker that gets a job, or use a survey, which only needs each target to get one in some run.

In all else an inbox is like any other pool. It may start with units, as in `add_pool("jobs", 2, is_inbox: true)`.

### Lost messages

A unit that a canceled thread consumes, in a cleanup or a destructor, is thrown away. An audit gives the count for each such thread and pool, in the order that the threads and then the pools were added. Any other `consume` is proper use, even while a request is waiting.

A script can't show whether the work was done, so a cleanup that consumes a message which has been handled is reported too. Consume a handled message before the next cancellation point.

### Unlocked senders

If any `wait_for` in the script names a pool, reached or not, a thread must hold that condition's lock when it adds a unit to the pool. Adding means a `produce`, or a `release` that isn't refused, as a step, a cleanup or a destructor. A unit that a request passes on doesn't count. The unit is still added, and an audit lists the addition once for each thread, pool and lock, in the order that those were added.

With real threads, that's the classic lost wakeup: a reader finds no letter, the sender adds one and signals nobody, and the reader sleeps beside it. Here `wait_for` looks and sleeps in one turn, so no schedule has that race, and this rule stands in for it. So it also reports a sender that's safe because it locks afterward, to signal.

## Rehearsing

`Rehearsal(script, thread, schedule)` tries a request to that thread, its target, before every turn, and audits each of those trials. Read its `baseline`, which is the audit with no request, its `trials` and its `untried_steps`, or ask `is_clean()`.

A rehearsal follows one schedule, so try many seeds, as the demo does, or use a survey. The narrator gives a moment more than one line if its result changes as the other threads move. To replay a trial, call `next()` on a new machine `trial.turn` times, and then `cancel`.

A step counts as tried once there's a trial after it, and trials inside its wait aren't enough. So if the script itself cancels the target in a step, or the target is stuck or idle in one, that step and all later ones are in `untried_steps`, numbered from 1. The rehearsal then isn't clean, and the narrator ends with a line such as `Not tried: steps 2 to 5 of worker`.

## Surveying

`Survey(script, targets, limit)` covers every way that a script can run, and gives each finding once, with a run that leaves it. Read its `examples`, `untried` and `is_finished`, or ask `is_clean()`.

Choose a survey when the script is small enough to finish, since a rehearsal misses what takes a rare schedule or requests to two threads. Choose a rehearsal for a larger script, or to see what a request at each step would leave.

```stet
import threads/orderly { Narrator, Script, Survey }

fn main() {
  var script = Script()
  door = script.add_lock("door")
  ready = script.add_condition("ready", door)
  worker = script.add_thread("worker", [:lock(door), :wait(ready), :unlock(door)])

  Console.print(Narrator(script).survey(Survey(script, [worker])))
}
```
```text
With no request: worker is stuck waiting on ready
  worker: lock(door)
  worker: wait(ready), sleeps
With 1 request: worker still holds door
  worker: lock(door)
  worker: wait(ready), sleeps
  Cancel worker in step 2, wait(ready), waiting on ready
  worker: resume, is canceled
  worker: finish as canceled
Not tried: steps 2 to 3 of worker
```

A run is a series of moves, each a turn of any ready thread or a request to a target. Each target gets one request or none, at any moment until it starts to unwind. The script's own `cancel` steps don't count as requests. An example has as few requests as any run that leaves its finding, so the first finding here isn't cancellation's fault, and the second is. A step is untried if no run has a request after it. A survey that finished with no finding and no untried step is clean, and its text is `Every schedule: clean`.

An example has a `finding`, a `request_count` and its `moves`, each a `:turn(event)` or a `:request(request)`. To replay it, call `move.replay(edit machine)` for each, on a new machine. That returns false if the move went differently.

The narrator prints each run once. If an earlier finding's example has the same moves, one line stands in their place and names the first such finding, as in `Same run as: ann still holds door`. Every example still holds its moves. Many different examples can still take much memory, whatever the limit, since each is a whole run: 8,000 long ones took 1.6 GB.

A survey tries at most 5,000,000 moves, unless you pass another `limit`. One that needs more stops with `is_finished` false, and isn't clean. It lists what it has found, perhaps with needless requests, and no untried steps. It goes depth first, so it reaches the ends of runs, but on a large script those differ only in their last moves.

The default limit is enough for about five threads. These were measured on one core, with readers of six steps, and a sender that has four steps for each reader:

| Readers | Targets | Moves | Time | Memory |
|-|-|-|-|-|
| 3 | 3 | 112,049 | 0.1 s | 13 MB |
| 4 | 1 | 163,930 | 0.2 s | 13 MB |
| 4 | 4 | 2,789,110 | 3 s | 80 MB |
| 5 | 2 | 4,482,000 | 6 s | 160 MB |
| 6 | 0 | Stops at the limit | 7 s | 230 MB |
| 30 | 30 | Stops at the limit | 15 s | 210 MB |

Of 300 random scripts the size of the first two, none took a million moves. A move takes time in proportion to the script's threads, locks and pools, and about 50 µs with 1,000 readers, so give a script that large a lower limit.

## Speed

A request unlinks its sleeper from a doubly linked queue, with no loop. On one core, [bench/main.stet](bench/main.stet) measures about 20 ns a request among a thousand sleepers, and 50 ns among a million, which no longer fit in the cache. A cleanup record is a tag and a 32-bit operand, and pushing or running one takes about 12 ns. Setting or clearing a local takes constant time on average, and adding a unit takes time in proportion to the locks that its pool needs. A rehearsal may replay the rest of the run for each turn, so its time can grow with the square of the run's length: 100 threads of 100 steps take about a second.

## What's proved

Everything in this section is proved, for any script, any order of turns and any requests. The proofs are about calls that return.

**Cleanups**
- A registered cleanup starts at most once, and only when it's the newest. A thread finishes only when each has been started or dismissed.
- When a cleanup or a destructor starts, it has the effect that the table of steps gives it, and so does the step of the same name. If it's misused, it's refused, and no lock or unit moves.

**Requests**
- A thread is canceled only on request, only at a cancellation point, and never in a protected section.
- A request cancels an unprotected thread at once if it's inside a cancellation point. The exception is a thread that has been woken for a unit, if the unit would go back to a pool that someone sleeps for in `wait_for`.
- A request that has to wait is acted on at the next cancellation point outside a protected section. Until then the thread takes its steps in order.
- A thread that's canceled in a condition wait takes no turn until it has the lock back, and keeps the lock as it leaves the wait.
- A thread keeps the signal or unit that woke it until it resumes or is canceled. If it's canceled first, that goes to the longest waiter, and with no waiter a unit goes back to the pool. Once the thread has resumed, passing either on is up to its cleanups.
- A request takes no wakeup from anyone else, and leaves nobody asleep beside a unit who wasn't already.
- A request allocates no memory. The compiler checks that in this package's own native builds, and not in an importer's.

**Sleepers and units**
- Sleepers keep their order, and a newcomer goes behind them. Nobody leaves a queue ahead of an earlier sleeper, except by being canceled.
- Nobody sleeps for a lock that's free or is its own, to acquire from a pool that has a unit, or to join a thread that has finished. A lock's owner may still never unlock it.
- A thread loses a lock only by unlocking it or waiting on its condition, and a held unit only by releasing or consuming it. So neither a request nor a thread's end hides a leak.
- A pool's units that are available, set aside and held add up to those given and produced, less those consumed.

**Runs and audits**
- Every run ends, and only when no thread can move. `run_with_trace` returns each of its events.
- An audit lists every [finding](#findings) that's true of its run, and nothing else. Whichever pools are inboxes, it reports every thread that's left asleep beside a unit that it's waiting for, or after being asked to stop.
- If an audit is empty, every thread is idle or has finished with no section open, every lock is free, and every unit that wasn't consumed is back in its pool.
- A canceled thread's turn never costs a pool a unit without that being reported. Nor does any thread give a pool a unit unreported, without the lock under which a reader is about to look there.
- No turn or request reads what has been recorded for the audit. Neither they nor starting a machine ask whether a pool is an inbox, and `add_pool` marks just the pools that you ask it to.

**What a rehearsal or a survey says of itself**
- A rehearsal is clean exactly when no step is untried, and neither its baseline nor any trial has a finding.
- It lists a trial before the target's first step. Each step then has a trial after it, or else is untried, which happens only if the baseline's run leaves the target canceled, stuck or idle in that step or an earlier one.
- A survey is clean exactly when it's finished, with no finding and no untried step.
- Its `moves_tried` is never over the limit. It's unfinished exactly when the limit cuts it short, and then lists no untried steps.
- No example skips a replay on a new machine, which checks on every call that no thread can then move, and that the audit has the finding.

## What's only tested

Nothing in this section is proved.

| What | How it's tested |
|-|-|
| **A finished survey covers every schedule, and lists every finding,** once and in order. Its examples have the fewest requests and the right `request_count`, and its untried steps are right | Surveys are compared with a plain search of a model on 2,400 random scripts. Their shortcuts are checked on 5,000 more |
| **Each of a rehearsal's trials makes its request, and has the right findings.** Every turn within a step is tried, the baseline is the run with no request, and the untried steps are in order | Rehearsals are compared with canceling a new run at every turn |
| A step has no further effect, so that a `signal` wakes just one waiter. The rest of what steps do is right: how a `lock` or a `join` ends after it has slept, what `acquire` and the waits do when they aren't canceled, the order in which a broadcast wakes threads, thread-local values, and which destructors run in what order | Machines are compared with a plain model on thousands of random scripts |
| A misused `wait`, `wait_for`, `unprotect`, `pop_cleanup` or `dismiss_cleanup` is refused. The methods that read a machine are right, and so are an audit's order and how often it lists each finding | They're compared with the same model |
| Whole runs are the same whatever is recorded for the audit, and whichever pools are inboxes | Runs are compared with the model, and 500 are compared turn by turn with and without inboxes |
| Building a script, the schedules' order, replaying a move, `moves_tried` and the narrator's words are right | They have written cases. Random scripts also check that each run is told once, and that different findings don't read the same |
| A call with valid handles doesn't panic | Every test checks that |
| A request takes constant time | [test/constant_time.stet](test/constant_time.stet) fails if it takes 20 times as long among 200 times the threads |
| A small survey is quick | [test/survey_size.stet](test/survey_size.stet) fails if either of the first two in [the table of sizes](#surveying) takes 10 seconds |
| A long thread stays quick if it undoes what it does, as by clearing its locals | [test/long_threads.stet](test/long_threads.stet) fails if a survey or a rehearsal of 120,000 such rounds takes 10 seconds |

To check all of this, run `stet prove --thorough` and `stet test --thorough --scripts`. [AGENTS.md](AGENTS.md) says where the code and the tests are.
