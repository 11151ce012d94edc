import orderly { Condition, Lock, Machine, Pool, Script, Step, Thread }
import ./support/helpers { effects, run_alone }

const mailbox = Lock(0)
const has_mail = Condition(0)
const letters = Pool(0)
const ann = Thread(0)
const bo = Thread(1)
const sender = Thread(2)

const reader: [Step] = [
  :lock(mailbox),
  :push_cleanup(:unlock(mailbox)),
  :wait_for(has_mail, letters),
  :acquire(letters),
]

// Ann and Bo have gone as far as they can without a letter, and the sender hasn't started.
fn two_readers(reader_steps: [Step], sender_steps: [Step]) -> Machine {
  var script = Script()
  _ = script.add_condition("has_mail", script.add_lock("mailbox"))
  _ = script.add_pool("letters")
  for name in ["ann", "bo"] { _ = script.add_thread(name, reader_steps) }
  _ = script.add_thread("sender", sender_steps)
  var machine = Machine(script)
  for thread in [ann, bo] { run_alone(edit machine, thread) }
  machine
}

test "a unit skips a sleeper that was canceled before it came" {
  var machine = two_readers([:acquire(letters)], [:produce(letters)])
  expect machine.cancel(ann) == :interrupted
  expect machine.step(ann)?.effect == :canceled
  machine.run()
  expect machine.held(ann, letters) == 0 and machine.held(bo, letters) == 1
}

test "a unit that was set aside for a canceled thread goes to the next, or back to the pool" {
  var machine = two_readers([:acquire(letters)], [:produce(letters)])
  machine.step(sender)
  expect machine.cancel(ann) == :passed_wakeup(bo)
  expect machine.available(letters) == 0
  expect machine.cancel(bo) == :interrupted
  expect machine.available(letters) == 1
}

test "a letter whose reader is canceled reaches the other reader" {
  var machine = two_readers(reader, [:produce(letters), :signal(has_mail)])
  run_alone(edit machine, sender)
  expect machine.cancel(ann) == :passed_wakeup(bo)
  machine.run()
  expect machine.held(bo, letters) == 1
}

test "a reader that has used its wakeup can't be canceled before it takes its letter" {
  var machine = two_readers(reader, [:produce(letters), :signal(has_mail)])
  run_alone(edit machine, sender)
  machine.step(ann)
  expect machine.cancel(ann) == :pending
  machine.run()
  expect machine.held(ann, letters) == 1
}

test "a reader that's woken for nothing waits again" {
  var machine = two_readers(reader, [:produce(letters), :broadcast(has_mail)])
  machine.run()
  expect machine.status(ann) == :finished and machine.status(bo) == :waiting(has_mail)
}

test "a unit can be given up only once" {
  second: Step = each(Step.release(letters), Step.consume(letters))
  var machine = two_readers([], [:produce(letters), :acquire(letters), :release(letters), second])
  expect effects(run_alone(edit machine, sender))[2..4] == [:done, :refused(:unit_not_held)]
  expect machine.available(letters) == 1
}

// Ann sleeps in `acquire` and Bo in `wait_for`. Whoever adds a letter or puts it back also signals.
fn mixed_readers() -> Script {
  var script = Script()
  _ = script.add_condition("has_mail", script.add_lock("mailbox"))
  _ = script.add_pool("letters")
  putting_back: List<Step> = [:release(letters), :signal(has_mail)]
  _ = script.add_thread("ann", [Step.acquire(letters)] + putting_back + [:test_cancel])
  _ = script.add_thread("bo", reader + putting_back)
  _ = script.add_thread("sender", [:produce(letters), :signal(has_mail)])
  script
}

test "a reader that found its letter set aside for a canceled thread still gets it" {
  var machine = Machine(mixed_readers())
  for thread in [ann, bo, sender, bo] { run_alone(edit machine, thread) }
  expect machine.status(ann) == :granted(letters) and machine.status(bo) == :waiting(has_mail)
  expect machine.cancel(ann) == :pending
  expect machine.run_and_audit()
    == [:unlocked_addition(ann, letters, mailbox), :unlocked_addition(sender, letters, mailbox)]
  expect machine.outcome(ann) == :canceled and machine.outcome(bo) == :completed
}
