import orderly { Machine, Rehearsal, Schedule, Script, Step, Thread }
import random
import ./support/helpers { headings, told_audit, told_survey }
import ./support/office {
  ann, bo, buffers, careless_waiter, door, first_threads, gate, letters, office, reader, ready,
  sendings, taker, with_inbox,
}
import ./support/samples { markings, sample, thread_count }

const protected_taker: List<Step> = [Step.protect] + taker + [Step.unprotect]

test "three readers with two letters are clean, but only if their pool is an inbox" {
  sender = sendings(2)
  threads: List<(Str, [Step])> = [
    ("ann", reader),
    ("bo", reader),
    ("cy", reader),
    ("sender", sender),
  ]
  expect told_survey(with_inbox(threads), first_threads(3)) == "Every schedule: clean"
  expect headings(office(threads, buffer_count: 0), first_threads(3)) == [
    "With no request: ann is stuck waiting on ready",
    "With no request: bo is stuck waiting on ready",
    "With no request: cy is stuck waiting on ready",
  ]
}

test "a reader whose sender was canceled is idle" {
  sending = sendings(1) + [Step.test_cancel]
  script = with_inbox([("ann", reader + reader), ("sender", sending + sending)])
  sender = Thread(1)
  expect Rehearsal(script, sender).is_clean()
  expect told_survey(script, [sender]) == "Every schedule: clean"
}

test "an idle thread keeps its status, and one that waits for an unmarked pool is stuck" {
  script = with_inbox([("ann", taker), ("bo", [:acquire(buffers)])])
  expect told_audit(script) == ["bo is stuck waiting to acquire buffers"]
  var machine = Machine(script)
  _ = machine.run_and_audit()
  expect machine.status(ann) == :acquiring(letters)
}

test "a reader that sleeps beside a letter in its inbox has missed a wakeup" {
  jumpy_reader = reader[..3] + [Step.test_cancel] + reader[3..]
  script = with_inbox([("ann", jumpy_reader), ("bo", reader), ("sender", sendings(1))])
  expect headings(script, [ann])
    == ["With 1 request: bo is waiting on ready although letters isn't empty"]
}

test "a thread that sleeps on after the caller's request is stuck" {
  script = with_inbox([("ann", protected_taker), ("bo", taker), ("sender", [:produce(letters)])])
  expect told_survey(script, []) == "Every schedule: clean"
  expect headings(script, [ann]) == ["With 1 request: ann is stuck waiting to acquire letters"]
}

test "a thread that sleeps on after the script's request is stuck" {
  expect told_audit(with_inbox([("ann", protected_taker), ("boss", [:cancel(ann)])]))
    == ["ann is stuck waiting to acquire letters"]
  expect told_audit(with_inbox([("ann", [Step.protect, :cancel(ann)] + reader)]))
    == ["ann is stuck waiting on ready"]
}

test "a plain wait is stuck, and so is a join of an idle thread" {
  script = with_inbox([("ann", reader), ("bo", careless_waiter), ("boss", [:join(ann)])])

  expect told_audit(script) == ["bo is stuck waiting on ready", "boss is stuck waiting to join ann"]
}

test "a reader that can't regain its lock is stuck" {
  expect told_audit(with_inbox([("ann", reader), ("sender", [:lock(door), :signal(ready)])])) == [
    "sender still holds door",
    "ann is stuck waiting to regain door after a signal, in its wait on ready",
  ]
}

test "an inbox may start with units" {
  var script = Script()
  jobs = script.add_pool("jobs", 2, is_inbox: true)
  workers = List.filled_by(3, _ => script.add_thread("worker", [:acquire(jobs), :consume(jobs)]))
  var machine = Machine(script)
  expect machine.run_and_audit() == []
  expect workers.map(worker => machine.status(worker)) == [:finished, :finished, :acquiring(jobs)]
  expect told_survey(script, workers) == "Every schedule: clean"
}

test "an idle thread's locks, units and refusals are still listed" {
  steps: List<Step> = [:unlock(door), :lock(gate), :produce(buffers), :acquire(buffers)]
  expect told_audit(with_inbox([("ann", steps + each(taker, reader))])) == [
    "ann still holds gate",
    "ann still holds 1 of buffers",
    "ann: unlock(door), refused because it doesn't hold the lock",
  ]
}

test "a target that never gets work has no finding, but its steps are untried" {
  script = with_inbox([("ann", taker)])
  rehearsal = Rehearsal(script, ann)
  expect rehearsal.baseline == [] and rehearsal.trials.all(trial => trial.findings == [])
  expect rehearsal.untried_steps == [1, 2] and not rehearsal.is_clean()
  expect told_survey(script, [ann]) == "Not tried: steps 1 to 2 of ann"
}

test "threads that wait at inboxes for each other are idle, which only a target's steps show" {
  var script = office([("ann", taker), ("bo", [])], has_inbox: true)
  replies = script.add_pool("replies", is_inbox: true)
  script.add_steps(ann, [:produce(replies)])
  script.add_steps(bo, [:acquire(replies), :consume(replies), :produce(letters)])
  expect told_survey(script, []) == "Every schedule: clean"
  expect told_survey(script, [ann]) == "Not tried: steps 1 to 3 of ann"
}

test "marking pools changes no turn, request or status" {
  inboxes = each(markings)
  for seed in 0..500 {
    var rng = random.new(seed), same_rng = random.new(seed)
    schedule = if seed % 2 == 0 { Schedule.round_robin } else { Schedule.seeded(seed) }
    var unmarked = Machine(sample(edit rng).0, schedule)
    var marked = Machine(sample(edit same_rng, inboxes: inboxes).0, schedule)
    for _ in 0..150 {
      thread = Thread(rng.below(thread_count))
      if rng.chance(0.03) { expect marked.cancel(thread) == unmarked.cancel(thread) }
      expect marked.next() == unmarked.next()
      expect marked.status(thread) == unmarked.status(thread)
    }
  }
}
