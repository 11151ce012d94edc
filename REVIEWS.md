# Reviews

## 2027-01-08, at 097cbb6
No bug found.

### What I tried
All of it went through a separate project that imports the package.
- 32,000 random scripts of one to four threads, with every kind of step, inboxes, destructors and misuses, against a new model in Python. It was written after reading the code, so it could share a misreading. Their traces, 82,000 rehearsals and 32,000 surveys agreed with it, down to the words. Surveys were compared with a search that tries every move, and each example was replayed in the model.
- 82,000 seeded rehearsals against a request at every turn, with seeds that include 0, -1 and both ends of Int.
- README.md's three examples, an empty script, a thread with no steps, a limit of 0, repeated targets, and producing into a pool of 4,294,967,295.
- An audit of a million readers (2 s), and surveys of a thread with 120,000 steps (1 s), 40,000 cleanups (1 s) or 40,000 refusals (5 s).

### For the owner to decide
README.md or NOTES.md allows each of these, but they could hurt a user. The worst is first. A *taker* is `acquire(letters)`, `consume(letters)`, and `letters` and `replies` are empty inboxes.

1. **A cleanup can throw a message away, and the script is clean.** `ann` is `acquire(letters)`, `push_cleanup(consume(letters))`, `test_cancel`, `work(1)`, `pop_cleanup`. `bo` is a taker, and `sender` is `produce(letters)`. Canceling `ann` at step 3 uses the letter up with its work undone, and leaves `bo` idle. The rehearsal and the survey of `ann` are both clean, since any `consume` counts as proper use. README.md opens by saying that they tell you whether canceling could swallow a message. Should a `consume` by a canceled thread be a finding?
2. **A rehearsal takes minutes if its target sleeps in a long run.** README.md does warn that the time can grow with the square, but it also recommends rehearsals for large scripts, and they have no limit. Is that good enough? These ran three at a time on four cores:
   - A taker, whose sender is 120,000 of `work(1)` and then `produce(letters)`: 111 s, for six lines of text. A survey of the same script takes 0.1 s.
   - README.md's workers with two jobs, rehearsing the first: 3 s for 10,000 workers and 13 s for 20,000. I stopped 100,000 after five minutes.
   - 10,000 readers and as many sendings, as in README.md's table: 63 s for the first reader, and 147 s for the last.
3. **A survey can be clean though an idle thread's steps never ran,** unless that thread is a target. `ann` is a taker and then `produce(replies)`. `bo` is `acquire(replies)`, `consume(replies)`, `produce(letters)`. They deadlock at their first steps, yet the audit is empty, and a survey with no targets is `Every schedule: clean`. So is one of a thread that's `protect` and then a taker twice over, with one letter sent and no `unprotect`. With that thread as a target, neither is clean. Should a survey list steps that no run reaches?
4. **Another script's handle can hide a leak.** `gate` is one script's first lock, and `door` is another's. In the second, `lock(door)`, `unlock(gate)` is `Every schedule: clean`. The owner has already accepted this limit.
5. **A survey can print the same line twice.** `ready` and `room` are conditions of `door`. `ann` is `lock(door)`, `wait(ready)`, `wait(room)`, `unlock(door)`. `bo` is `signal(ready)`, `lock(door)`, `signal(ready)`, `signal(room)`. A survey with no targets has `With no request: ann is stuck waiting to regain door after a signal` twice. The two findings differ in their condition, but only their examples show that. Should the line name it?

## 2027-01-08, at cf5a3c3
One bug, of speed. I found no wrong answer.

### What I tried
The last review leaned on a model, so these checks use none. All went through a separate project that imports the package.
- 2,787 random scripts of three to six threads, each surveyed again with its items added in other orders, and with up to 405 unused ones between them. The findings, request counts and untried steps never changed. I left out 213 more, which needed over 150,000 moves.
- On the same scripts, 139,000 runs steered by hand and 84,000 rehearsal trials had no finding that the survey lacked. Each trial replayed, and each forked run went on by itself.
- 3,000 mixes of readers, takers, senders, supervisors and destructors that are correct by design, with every thread a target. None had a finding. These three checks did fail on a scratch copy with two planted slips.
- Empty, repeated and multi-line names, a script that's added to after a machine starts, 400 rehearsals as concurrent tasks, an importer's `stet release`, 100,000 locals, 4,000 pools, and a cancellation that's passed along 500,000 joined threads.

### Bug
1. **Setting and clearing one local, over and over, makes a survey or a rehearsal take minutes.** `worker` alone, the target, is 250,000 rounds of `set_local(job, 1)`, `test_cancel`, `clear_local(job)`. `job` has no destructor, and any values will do. That's large, but shorter than the thread that bench/main.stet rehearses.

   Both should take about a second, as they do with `set_local(job, 0)` in place of the `clear_local`. The thread never has more than one value, and a request ends it within a round. README.md says that a survey's move takes time in proportion to the script's threads, locks and pools, and this has one thread and nothing else. Its warning about rehearsals is of replaying the rest of the run, which here is a few turns.

   Both are rightly clean, but a move takes 92 µs where it took 0.7, and the time grows with the square. The slow ones ran three at a time on four cores:

   | Rounds | Survey | Rehearsal | Survey, never clearing | Rehearsal, never clearing |
   |-|-|-|-|-|
   | 40,000 | 4 s | 3 s | 0.2 s | 0.02 s |
   | 120,000 | 30 s | 39 s | 0.5 s | 0.06 s |
   | 250,000 | 161 s | 149 s | 1.2 s | 0.1 s |

### For the owner to decide
The last review's five are still open. These are new, and the worst is first.

1. **A sender that forgets the lock is clean.** `ann` is `lock(door)`, `push_cleanup(unlock(door))`, `wait_for(ready, letters)`, `acquire(letters)`, `pop_cleanup`, `consume(letters)`. `sender` is just `produce(letters)`, `signal(ready)`, and `letters` is unmarked and empty. With both as targets, the survey is `Every schedule: clean`. With real threads this is the classic lost wakeup: `ann` finds no letter, `sender` adds one and signals nobody, and `ann` sleeps beside it. Here `wait_for` looks and sleeps in one turn, so no schedule has that race, and README.md doesn't warn of it. Should a survey find it, or README.md say that it can't?
2. **A survey's limit doesn't keep its memory or its text small,** since each finding has a whole run. One thread, the target, is 8,000 of `acquire(buffers)`, `test_cancel`, and then 8,000 of `release(buffers)`, with 8,000 buffers. Its survey has 8,000 findings and takes 1.6 GB, where README.md's table goes up to 230 MB. 4,000 takers of an empty, unmarked pool, with no targets and a limit of 4,010, give 570 MB of text that prints one run 4,000 times. Both grow with the square. Should there be a limit on examples, or a shared run be told once?
3. **A rehearsal can print the same line twice.** `ann`, the target, is a taker. `bo` is `lock(door)`, `wait_for(ready, letters)`, `unlock(door)`, `sender` is `produce(letters)`, and `letters` is an empty inbox. With `:seeded(7)`, `Cancel ann in step 1, acquire(letters), woken for one of letters: clean` comes twice in a row. The trials differ in whether `ann` ends up canceled, which the narrator never says. Should it?
