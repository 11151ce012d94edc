import orderly { Machine, Script }
import ./support/helpers { effects, run_alone }

test "a join returns only after the thread's cleanups, and says that it was canceled" {
  var script = Script()
  worker = script.add_thread("worker", [:push_cleanup(:work(1)), :test_cancel])
  boss = script.add_thread("boss", [:cancel(worker), :join(worker), :join(worker)])
  var machine = Machine(script)
  run_alone(edit machine, boss)
  for _ in 0..4 {
    expect machine.status(boss) == :joining(worker)
    machine.step(worker)
  }

  expect effects(run_alone(edit machine, boss)) == [:joined(:canceled), :joined(:canceled), :done]
}

test "canceling a joiner leaves the thread for others to join" {
  var script = Script()
  worker = script.add_thread("worker")
  ann = script.add_thread("ann", [:join(worker)])
  bo = script.add_thread("bo", [:join(worker)])
  var machine = Machine(script)
  for joiner in [ann, bo] { machine.step(joiner) }
  if each(false, true) { machine.step(worker) }
  expect machine.cancel(ann) == :interrupted
  machine.step(worker)
  expect machine.step(ann)?.effect == :canceled
  expect machine.step(bo)?.effect == :joined(:completed)
}

test "cleanups can cancel a helper and wait for it" {
  var script = Script()
  jobs = script.add_pool("jobs")
  helper = script.add_thread("helper", [:acquire(jobs)])
  boss = script.add_thread("boss")
  script.add_steps(boss, [
    :push_cleanup(:join(helper)),
    :push_cleanup(:cancel(helper)),
    :test_cancel,
  ])
  var machine = Machine(script)
  machine.cancel(boss)
  finishes = machine.run_with_trace().filter(event => event.action == :finish(:canceled))
  expect finishes.map(event => event.thread) == [helper, boss]
}

test "a thread can't join itself" {
  var script = Script()
  ann = script.add_thread("ann")
  script.add_steps(ann, [:join(ann)])
  var machine = Machine(script)
  expect machine.next()?.effect == :refused(:joins_itself)
}

test "a request can't cut short a join that runs as a popped cleanup" {
  var script = Script()
  helper = script.add_thread("helper")
  boss = script.add_thread("boss", [:push_cleanup(:join(helper)), :pop_cleanup, :test_cancel])
  var machine = Machine(script)
  for _ in 0..each(0..=2) { machine.step(boss) }
  expect machine.cancel(boss) == :pending
  run_alone(edit machine, boss)
  expect machine.status(boss) == :joining(helper)
  machine.step(helper)
  expect machine.cancel(boss) == :pending
  expect effects(run_alone(edit machine, boss)) == [:joined(:completed), :canceled, :done]
}
