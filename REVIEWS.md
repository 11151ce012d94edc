# Reviews

## 2027-01-08, at 097cbb6
No bug found.

### What I tried
All of it went through a separate project that imports the package.
- 32,000 random scripts of one to four threads, with every kind of step, inboxes, destructors and misuses, against a new model in Python. It was written after reading the code, so it could share a misreading. Their traces, 82,000 rehearsals and 32,000 surveys agreed with it, down to the words. Surveys were compared with a search that tries every move, and each example was replayed in the model.
- 82,000 seeded rehearsals against a request at every turn, with seeds that include 0, -1 and both ends of Int.
- README.md's three examples, an empty script, a thread with no steps, a limit of 0, repeated targets, and producing into a pool of 4,294,967,295.
- An audit of a million readers (2 s), and surveys of a thread with 120,000 steps (1 s), 40,000 cleanups (1 s) or 40,000 refusals (5 s).

### For the owner to decide
README.md or NOTES.md allows each of these, but they could hurt a user. The worst is first. A *taker* is `acquire(letters)`, `consume(letters)`, and `letters` and `replies` are empty inboxes.

1. **A cleanup can throw a message away, and the script is clean.** `ann` is `acquire(letters)`, `push_cleanup(consume(letters))`, `test_cancel`, `work(1)`, `pop_cleanup`. `bo` is a taker, and `sender` is `produce(letters)`. Canceling `ann` at step 3 uses the letter up with its work undone, and leaves `bo` idle. The rehearsal and the survey of `ann` are both clean, since any `consume` counts as proper use. README.md opens by saying that they tell you whether canceling could swallow a message. Should a `consume` by a canceled thread be a finding?
2. **A rehearsal takes minutes if its target sleeps in a long run.** README.md does warn that the time can grow with the square, but it also recommends rehearsals for large scripts, and they have no limit. Is that good enough? These ran three at a time on four cores:
   - A taker, whose sender is 120,000 of `work(1)` and then `produce(letters)`: 111 s, for six lines of text. A survey of the same script takes 0.1 s.
   - README.md's workers with two jobs, rehearsing the first: 3 s for 10,000 workers and 13 s for 20,000. I stopped 100,000 after five minutes.
   - 10,000 readers and as many sendings, as in README.md's table: 63 s for the first reader, and 147 s for the last.
3. **A survey can be clean though an idle thread's steps never ran,** unless that thread is a target. `ann` is a taker and then `produce(replies)`. `bo` is `acquire(replies)`, `consume(replies)`, `produce(letters)`. They deadlock at their first steps, yet the audit is empty, and a survey with no targets is `Every schedule: clean`. So is one of a thread that's `protect` and then a taker twice over, with one letter sent and no `unprotect`. With that thread as a target, neither is clean. Should a survey list steps that no run reaches?
4. **Another script's handle can hide a leak.** `gate` is one script's first lock, and `door` is another's. In the second, `lock(door)`, `unlock(gate)` is `Every schedule: clean`. The owner has already accepted this limit.
5. **A survey can print the same line twice.** `ready` and `room` are conditions of `door`. `ann` is `lock(door)`, `wait(ready)`, `wait(room)`, `unlock(door)`. `bo` is `signal(ready)`, `lock(door)`, `signal(ready)`, `signal(room)`. A survey with no targets has `With no request: ann is stuck waiting to regain door after a signal` twice. The two findings differ in their condition, but only their examples show that. Should the line name it?
