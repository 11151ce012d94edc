import orderly { Machine, Script }
import ./support/helpers { run_alone }

test "each thread has its own value" {
  var script = Script()
  id = script.add_local("id")
  threads = [1, 2].map(number => script.add_thread("worker", [:set_local(id, number)]))
  var machine = Machine(script)
  for thread in threads { machine.step(thread) }
  expect threads.map(thread => machine.local(thread, id)) == [1, 2]
  run_alone(edit machine, threads[0])
  expect threads.map(thread => machine.local(thread, id)) == [none, 2]
}

test "values that are still set are destroyed after the cleanups, newest first" {
  var script = Script()
  buffers = script.add_pool("buffers", 1)
  scratch = script.add_local("scratch", destructor: :release(buffers))
  id = script.add_local("id")
  gone = script.add_local("gone")
  ann = script.add_thread("ann", [
    :push_cleanup(:work(1)),
    :set_local(id, 1),
    :clear_local(id),
    :acquire(buffers),
    :set_local(scratch, 2),
    :set_local(id, 3),
    :set_local(scratch, 4),
    :set_local(gone, 5),
    :clear_local(gone),
    :test_cancel,
  ])

  var machine = Machine(script)
  machine.cancel(ann)
  expect machine.run_with_trace()[10..].map(event => event.action)
    == [:cleanup(:work(1)), :destroy(id, 3), :destroy(scratch, 4), :finish(:canceled)]
  expect machine.available(buffers) == 1
}
