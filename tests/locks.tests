import orderly { Machine, Script }
import ./support/helpers { effects, run_alone }

test "a script with no threads has no turns" {
  var machine = Machine(Script())
  expect machine.next() is none
}

test "threads take turns in the order that they were added" {
  var script = Script()
  ann = script.add_thread("ann", [:work(1), :work(2)])
  bo = script.add_thread("bo", [:work(3)])
  var machine = Machine(script)
  expect machine.run_with_trace().map(event => event.thread) == [ann, bo, ann, bo, ann]
  expect machine.step(ann) is none
}

test "a lock goes to the thread that has waited longest" {
  var script = Script()
  door = script.add_lock("door")
  threads = ["ann", "bo", "cy"].map(name => script.add_thread(name, [:lock(door), :unlock(door)]))
  var machine = Machine(script)
  for index in [0, 2, 1] { machine.step(threads[index]) }
  expect machine.status(threads[1]) == :locking(door)
  expect machine.step(threads[1]) is none

  for index in [0, 2, 1] {
    expect machine.owner(door) == threads[index]
    run_alone(edit machine, threads[index])
  }

  expect machine.owner(door) is none
}

test "a lock can't be taken twice, or unlocked by another thread" {
  var script = Script()
  door = script.add_lock("door")
  ann = script.add_thread("ann", [:lock(door), :lock(door)])
  bo = script.add_thread("bo", [:unlock(door)])
  var machine = Machine(script)
  expect effects(run_alone(edit machine, ann)) == [:done, :refused(:lock_already_held), :done]
  expect effects(run_alone(edit machine, bo)) == [:refused(:lock_not_held), :done]
  expect machine.owner(door) == ann
}
