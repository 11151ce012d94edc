import orderly { Machine, Step, Thread }
import ./support/helpers { cleanups, effects, run_alone }
import ./support/office { ann, bo, cy, door, office, ready }

const ringer = Thread(3)

const waiter: [Step] = [:lock(door), :push_cleanup(:unlock(door)), :wait(ready), :pop_cleanup]

fn waiting_room(ringer_steps: [Step], ann_steps: [Step] = waiter) -> Machine {
  Machine(office([("ann", ann_steps), ("bo", waiter), ("cy", waiter), ("ringer", ringer_steps)]))
}

// Ann, Bo and Cy are waiting on `ready`, in that order, and the ringer hasn't started.
fn three_asleep(ringer_steps: [Step], ann_steps: [Step] = waiter) -> Machine {
  var machine = waiting_room(ringer_steps, ann_steps)
  for thread in [ann, bo, cy] { run_alone(edit machine, thread) }
  machine
}

test "a signal wakes only the longest waiter" {
  var machine = three_asleep([:signal(ready)])
  machine.run()
  expect [ann, bo, cy].map(thread => machine.status(thread))
    == [:finished, :waiting(ready), :waiting(ready)]
}

test "a canceled waiter regains its lock before its cleanup" {
  var machine = three_asleep([:lock(door), :unlock(door)])
  machine.step(ringer)
  expect machine.cancel(bo) == :interrupted
  expect machine.step(bo) is none

  machine.step(ringer)
  expect machine.owner(door) == bo
  events = run_alone(edit machine, bo)
  expect effects(events) == [:canceled, :done, :done]
  expect cleanups(events) == [:unlock(door)]
}

test "a thread that reaches a wait with a request pending keeps its lock" {
  var machine = waiting_room([])
  machine.cancel(ann)
  for _ in 0..2 { machine.step(ann) }
  expect machine.step(ann)?.effect == :canceled
  expect machine.owner(door) == ann
}

test "a signal skips a waiter that was canceled before it" {
  var machine = three_asleep([:signal(ready)])
  machine.cancel(ann)
  machine.step(ringer)
  machine.run()
  expect [ann, bo, cy].map(thread => machine.outcome(thread)) == [:canceled, :completed, none]
}

test "a signal passes down the queue as its holders are canceled" {
  var machine = three_asleep([:signal(ready)])
  machine.step(ringer)
  expect machine.status(ann) == :woken(ready, :signal)
  expect machine.cancel(ann) == :passed_wakeup(bo)
  expect machine.cancel(ann) == :too_late
  expect machine.status(bo) == :relocking(ready, :signal)
  expect machine.cancel(bo) == :passed_wakeup(cy)
  machine.run()
  expect [ann, bo, cy].map(thread => machine.outcome(thread)) == [:canceled, :canceled, :completed]
  expect machine.owner(door) is none
}

test "a signal is passed on even to a thread that began to wait after it" {
  var machine = Machine(office([("ann", waiter), ("bo", waiter), ("sender", [:signal(ready)])]))
  sender = Thread(2)
  for thread in [ann, ann, ann, bo, sender, bo, bo] { machine.step(thread) }
  expect machine.cancel(ann) == :passed_wakeup(bo)
  expect machine.run_and_audit() == []
  expect machine.outcome(ann) == :canceled and machine.outcome(bo) == :completed
}

test "a broadcast isn't passed on to a thread that began to wait after it" {
  var machine = waiting_room([:broadcast(ready)])
  run_alone(edit machine, ann)
  machine.step(bo)
  machine.step(ringer)
  run_alone(edit machine, bo)
  expect machine.cancel(ann) == :interrupted
  expect machine.status(bo) == :waiting(ready)
}

test "a protected waiter sleeps through a request, and uses its wakeup" {
  var machine = three_asleep([:signal(ready)], [Step.protect] + waiter + [:unprotect, :test_cancel])
  expect machine.cancel(ann) == :pending
  expect machine.status(ann) == :waiting(ready)
  machine.step(ringer)
  expect effects(run_alone(edit machine, ann)) == [:done, :done, :done, :canceled, :done]
  expect machine.status(bo) == :waiting(ready)
}
