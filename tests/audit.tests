import orderly { Script }
import ./support/helpers { audit, told_audit }

test "a tidy thread leaves nothing to find" {
  var script = Script()
  door = script.add_lock("door")
  buffers = script.add_pool("buffers", 2)
  _ = script.add_thread("ann", [:lock(door), :acquire(buffers), :release(buffers), :unlock(door)])
  expect audit(script) == []
}

test "held locks, held units, stuck threads and refusals are all listed" {
  var script = Script()
  door = script.add_lock("door")
  buffers = script.add_pool("buffers", 2)
  ann = script.add_thread("ann", [:lock(door), :acquire(buffers), :acquire(buffers), :unprotect])
  bo = script.add_thread("bo", [:lock(door)])
  expect audit(script) == [
    :lock_held(ann, door),
    :units_held(ann, buffers, 2),
    :stuck(bo, :locking(door)),
    :refused(ann, :step(:unprotect), :no_open_section),
  ]
}

test "a reader that sleeps beside a letter has missed a wakeup" {
  var script = Script()
  mailbox = script.add_lock("mailbox")
  has_mail = script.add_condition("has_mail", mailbox)
  letters = script.add_pool("letters")
  reader = script.add_thread("reader", [:lock(mailbox), :wait_for(has_mail, letters)])
  expect audit(script) == [:stuck(reader, :waiting(has_mail))]
  sender = script.add_thread("sender")
  for _ in 0..3 {
    script.add_steps(sender, [:lock(mailbox), :produce(letters), :unlock(mailbox)])
    expect audit(script) == [:missed_wakeup(reader, has_mail, letters)]
  }
}

test "a refused cleanup or destructor is listed, in the order of the turns" {
  var script = Script()
  door = script.add_lock("door")
  buffers = script.add_pool("buffers")
  scratch = script.add_local("scratch", destructor: :release(buffers))
  ann = script.add_thread("ann", [
    :set_local(scratch, 7),
    :push_cleanup(:unlock(door)),
    :push_cleanup(:consume(buffers)),
    :pop_cleanup,
  ])

  expect audit(script) == [
    :refused(ann, :cleanup(:consume(buffers)), :unit_not_held),
    :refused(ann, :cleanup(:unlock(door)), :lock_not_held),
    :refused(ann, :destroy(scratch, 7), :unit_not_held),
  ]
}

test "open sections are listed between holdings and sleepers, even if a cleanup then gets stuck" {
  var script = Script()
  door = script.add_lock("door")
  jobs = script.add_pool("jobs")
  buffers = script.add_pool("buffers", 1)
  worker = script.add_thread("worker", [:acquire(jobs)])
  helper = script.add_thread("helper", [:unlock(door), :protect, :protect, :lock(door)])
  script.add_steps(helper, [:acquire(buffers), :push_cleanup(:join(worker))])
  expect told_audit(script) == [
    "helper still holds door",
    "helper still holds 1 of buffers",
    "helper left 2 protected sections open",
    "worker is stuck waiting to acquire jobs",
    "helper is stuck waiting to join worker",
    "helper: unlock(door), refused because it doesn't hold the lock",
  ]
}

test "open sections are listed in the order that their threads were added, whichever ends first" {
  var script = Script()
  ann = script.add_thread("ann", [:protect, :protect, :protect, :unprotect])
  _ = script.add_thread("tidy", [:protect, :unprotect])
  bo = script.add_thread("bo", [:protect])
  expect audit(script) == [:sections_open(ann, 2), :sections_open(bo, 1)]
}

test "a thread that's stuck in a destructor has run out of steps, and one in its last step hasn't" {
  var script = Script()
  jobs = script.add_pool("jobs")
  ann = script.add_thread("ann", [:protect, :acquire(jobs)])
  bo = script.add_thread("bo", [:protect, :push_cleanup(:join(ann)), :pop_cleanup])
  scratch = script.add_local("scratch", destructor: :join(ann))
  cy = script.add_thread("cy", [:protect, :set_local(scratch, 7)])
  expect audit(script) == [
    :sections_open(cy, 1),
    :stuck(ann, :acquiring(jobs)),
    :stuck(bo, :joining(ann)),
    :stuck(cy, :joining(ann)),
  ]
}
