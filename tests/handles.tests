import orderly {
  Cleanup, Condition, Local, Lock, Machine, Pool, Rehearsal, Script, Step, Survey, Thread,
}
import sim
import tasks
import ./support/model { as_step }

// Each kind has its own count, so a handle that's checked against the wrong list is noticed.
fn small_script() -> Script {
  var script = Script()
  _ = script.add_thread("thread")
  for _ in 0..2 { _ = script.add_lock("lock") }
  for _ in 0..3 { _ = script.add_condition("condition", Lock(0)) }
  for _ in 0..4 { _ = script.add_pool("pool") }
  for _ in 0..5 { _ = script.add_local("local") }
  script
}

// With an excess of 0 these name the last handle of each kind, and with 1 the first that's missing.
fn cleanups_at_edge(excess: Int) -> List<Cleanup> {
  (thread, lock, condition, pool) =
    (Thread(excess), Lock(1 + excess), Condition(2 + excess), Pool(3 + excess))
  [
    :lock(lock),
    :unlock(lock),
    :signal(condition),
    :broadcast(condition),
    :produce(pool),
    :release(pool),
    :consume(pool),
    :join(thread),
    :cancel(thread),
  ]
}

fn steps_at_edge(excess: Int) -> List<Step> {
  (condition, pool, local) = (Condition(2 + excess), Pool(3 + excess), Local(4 + excess))
  var steps: List<Step> = [
    :wait(condition),
    :wait_for(condition, Pool(0)),
    :wait_for(Condition(0), pool),
    :acquire(pool),
    :set_local(local, 1),
    :clear_local(local),
  ]

  for cleanup in cleanups_at_edge(excess) {
    steps.append([as_step(cleanup), :push_cleanup(cleanup)])
  }

  steps
}

fn panics(call: concurrent fn()) -> Bool {
  sim.allow_panics(1)
  tasks.isolated(() => call()) catch tasks.StopReport(_) { return true }
  false
}

test "a script takes each of its own handles, and none beyond them" {
  excess = each(0, 1)
  for step in steps_at_edge(excess) {
    expect panics(() => {
      var script = small_script()
      script.add_steps(Thread(0), [:test_cancel, step, :test_cancel])
    }) == (excess > 0)
  }

  for cleanup in cleanups_at_edge(excess) {
    expect panics(() => {
      var script = small_script()
      _ = script.add_local("local", cleanup)
    }) == (excess > 0)
  }

  expect panics(() => {
    var script = small_script()
    _ = script.add_condition("condition", Lock(1 + excess))
  }) == (excess > 0)
}

type Call =
  | add_steps
  | rehearse
  | survey
  | step
  | cancel
  | status
  | steps_begun
  | outcome
  | owner
  | available
  | held_by
  | held_of
  | local_by
  | local_of

fn call_at_edge(call: Call, excess: Int) {
  (thread, lock, pool, local) =
    (Thread(excess), Lock(1 + excess), Pool(3 + excess), Local(4 + excess))
  var script = small_script(), machine = Machine(small_script())
  match call {
    :add_steps => script.add_steps(thread, [])
    :rehearse => _ = Rehearsal(script, thread)
    :survey => _ = Survey(script, [Thread(0), thread], 0)
    :step => machine.step(thread)
    :cancel => machine.cancel(thread)
    :status => _ = machine.status(thread)
    :steps_begun => _ = machine.steps_begun(thread)
    :outcome => _ = machine.outcome(thread)
    :owner => _ = machine.owner(lock)
    :available => _ = machine.available(pool)
    :held_by => _ = machine.held(thread, Pool(0))
    :held_of => _ = machine.held(Thread(0), pool)
    :local_by => _ = machine.local(thread, Local(0))
    :local_of => _ = machine.local(Thread(0), local)
  }
}

test "every call panics on a handle that's out of range" {
  call = each(Call.all)
  excess = each(0, 1)
  expect panics(() => call_at_edge(call, excess)) == (excess > 0)
}
