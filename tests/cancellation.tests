import orderly { Event, Machine, Script, Step }
import ./support/helpers { cleanups, effects, run_alone }

// Returns the turns of a lone thread that's asked to stop before its first step.
fn run_canceled(steps: [Step]) -> List<Event> {
  var script = Script()
  thread = script.add_thread("ann", steps)
  var machine = Machine(script)
  expect machine.cancel(thread) == :pending
  machine.run_with_trace()
}

test "a thread runs to a cancellation point, and then runs its cleanups in reverse" {
  events = run_canceled([:push_cleanup(:work(1)), :push_cleanup(:work(2)), :test_cancel, :work(3)])
  expect events[2].effect == :canceled
  expect events[3..].map(event => event.action)
    == [:cleanup(:work(2)), :cleanup(:work(1)), :finish(:canceled)]
}

test "a thread that meets no cancellation point completes, and still cleans up" {
  events = run_canceled([:push_cleanup(:work(1))])
  expect events[1..].map(event => event.action) == [:cleanup(:work(1)), :finish(:completed)]
}

test "a popped cleanup doesn't run again, and a dismissed one never runs" {
  events = run_canceled([
    :push_cleanup(:work(1)),
    :push_cleanup(:work(2)),
    :pop_cleanup,
    :push_cleanup(:work(3)),
    :dismiss_cleanup,
    :test_cancel,
  ])

  expect cleanups(events) == [:work(2), :work(1)]
}

test "a request waits for the outermost protected section" {
  events = run_canceled([:protect, :protect, :unprotect, :test_cancel, :unprotect, :test_cancel])
  expect effects(events) == [:done, :done, :done, :done, :done, :canceled, :done]
}

test "closing what was never opened is refused" {
  expect effects(run_canceled([:unprotect, :pop_cleanup, :dismiss_cleanup]))
    == [:refused(:no_open_section), :refused(:no_cleanup), :refused(:no_cleanup), :done]
}

test "a thread can cancel itself" {
  var script = Script()
  ann = script.add_thread("ann")
  script.add_steps(ann, [:cancel(ann), :test_cancel])
  var machine = Machine(script)
  machine.run()
  expect machine.outcome(ann) == :canceled
}

test "a second request doesn't disturb a cleanup that's asleep" {
  var script = Script()
  door = script.add_lock("door")
  ann = script.add_thread("ann", [
    :push_cleanup(:unlock(door)),
    :push_cleanup(:lock(door)),
    :test_cancel,
  ])
  bo = script.add_thread("bo", [:lock(door), :unlock(door)])
  var machine = Machine(script)
  machine.step(bo)
  machine.cancel(ann)
  expect cleanups(run_alone(edit machine, ann)) == [:lock(door)]
  expect machine.cancel(ann) == :too_late
  expect machine.status(ann) == :locking(door)
  expect cleanups(machine.run_with_trace()) == [:unlock(door)]
  expect machine.owner(door) is none
}
