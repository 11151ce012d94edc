test "only a whole run has an audit" {
  var script = Script()
  door = script.add_lock("door")
  thread = script.add_thread("worker", [:lock(door)])
  locks: Move = :turn(Event { thread, action: :step(:lock(door)), effect: :done })
  ends: Move = :turn(Event { thread, action: :finish(:completed), effect: :done })
  expect audit_after(script, [locks, ends]) is some([finding])
    and finding == :lock_held(thread, door)
  expect audit_after(script, [locks]) is none
  expect audit_after(script, [ends, locks]) is none
  expect audit_after(script, [locks, ends, ends]) is none
}
