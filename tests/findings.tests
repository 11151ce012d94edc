import orderly { Finding, Machine, Script }

fn audit(script: Script) -> List<Finding> {
  var machine = Machine(script)
  machine.run_and_audit()
}

test "a tidy thread leaves nothing to find" {
  var script = Script()
  door = script.add_lock("door")
  buffers = script.add_pool("buffers", 2)
  _ = script.add_thread("ann", [:lock(door), :acquire(buffers), :release(buffers), :unlock(door)])
  expect audit(script) == []
}

test "held locks, held units, stuck threads and refusals are all listed" {
  var script = Script()
  door = script.add_lock("door")
  buffers = script.add_pool("buffers", 2)
  ann = script.add_thread("ann", [:lock(door), :acquire(buffers), :acquire(buffers), :unprotect])
  bo = script.add_thread("bo", [:lock(door)])
  expect audit(script) == [
    :lock_held(ann, door),
    :units_held(ann, buffers, 2),
    :stuck(bo, :locking(door)),
    :refused(ann, :step(:unprotect), :no_open_section),
  ]
}

test "a reader that sleeps beside a letter has missed a wakeup" {
  var script = Script()
  mailbox = script.add_lock("mailbox")
  has_mail = script.add_condition("has_mail", mailbox)
  letters = script.add_pool("letters")
  reader = script.add_thread("reader", [:lock(mailbox), :wait_for(has_mail, letters)])
  expect audit(script) == [:stuck(reader, :waiting(has_mail))]
  _ = script.add_thread("sender", [:lock(mailbox), :produce(letters), :unlock(mailbox)])
  expect audit(script) == [:missed_wakeup(reader, has_mail, letters)]
}
