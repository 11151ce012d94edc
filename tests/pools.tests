import orderly { Machine, Script, Step, Thread }
import ./support/helpers { effects, run_alone }
import ./support/office { ann, bo, door, letters, office, reader, ready }

const sender = Thread(2)

// A reader that stops as soon as it holds its letter.
const keeper: List<Step> = copy reader[..4]

// Ann and Bo have gone as far as they can without a letter, and the sender hasn't started.
fn two_readers(steps: [Step], sender_steps: [Step]) -> Machine {
  var machine = Machine(office([("ann", steps), ("bo", steps), ("sender", sender_steps)]))
  for thread in [ann, bo] { run_alone(edit machine, thread) }
  machine
}

test "a unit skips a sleeper that was canceled before it came" {
  var machine = two_readers([:acquire(letters)], [:produce(letters)])
  expect machine.cancel(ann) == :interrupted
  expect machine.step(ann)?.effect == :canceled
  machine.run()
  expect machine.held(ann, letters) == 0 and machine.held(bo, letters) == 1
}

test "a unit that was set aside for a canceled thread goes to the next, or back to the pool" {
  var machine = two_readers([:acquire(letters)], [:produce(letters)])
  machine.step(sender)
  expect machine.cancel(ann) == :passed_wakeup(bo)
  expect machine.available(letters) == 0
  expect machine.cancel(bo) == :interrupted
  expect machine.available(letters) == 1
}

test "a letter whose reader is canceled reaches the other reader" {
  var machine = two_readers(keeper, [:produce(letters), :signal(ready)])
  run_alone(edit machine, sender)
  expect machine.cancel(ann) == :passed_wakeup(bo)
  machine.run()
  expect machine.held(bo, letters) == 1
}

test "a reader that has used its wakeup can't be canceled before it takes its letter" {
  var machine = two_readers(keeper, [:produce(letters), :signal(ready)])
  run_alone(edit machine, sender)
  machine.step(ann)
  expect machine.cancel(ann) == :pending
  machine.run()
  expect machine.held(ann, letters) == 1
}

test "a reader that's woken for nothing waits again" {
  var machine = two_readers(keeper, [:produce(letters), :broadcast(ready)])
  machine.run()
  expect machine.status(ann) == :finished and machine.status(bo) == :waiting(ready)
}

test "a unit can be given up only once" {
  second: Step = each(Step.release(letters), Step.consume(letters))
  var machine = two_readers([], [:produce(letters), :acquire(letters), :release(letters), second])
  expect effects(run_alone(edit machine, sender))[2..4] == [:done, :refused(:unit_not_held)]
  expect machine.available(letters) == 1
}

// Ann sleeps in `acquire` and Bo in `wait_for`. Whoever adds a letter or puts it back also signals.
fn mixed_readers() -> Script {
  putting_back: List<Step> = [:release(letters), :signal(ready)]
  office([
    ("ann", [Step.acquire(letters)] + putting_back + [:test_cancel]),
    ("bo", keeper + putting_back),
    ("sender", [:produce(letters), :signal(ready)]),
  ])
}

test "a reader that found its letter set aside for a canceled thread still gets it" {
  var machine = Machine(mixed_readers())
  for thread in [ann, bo, sender, bo] { run_alone(edit machine, thread) }
  expect machine.status(ann) == :granted(letters) and machine.status(bo) == :waiting(ready)
  expect machine.cancel(ann) == :pending
  expect machine.run_and_audit()
    == [:unlocked_addition(ann, letters, door), :unlocked_addition(sender, letters, door)]
  expect machine.outcome(ann) == :canceled and machine.outcome(bo) == :completed
}
