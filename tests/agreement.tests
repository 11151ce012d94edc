import orderly { Finding, Local, Lock, Machine, Pool, Thread }
import random
import ./model { Model, ModelThread }
import ./samples { sample, thread_count }

// Gives the same random turns and requests to a machine and to the model.
fn compare_one_run(seed: Int) {
  var rng = random.new(seed)
  (script, start) = sample(edit rng)
  var machine = Machine(script), model = start
  for _ in 0..200 {
    id = rng.below(thread_count)

    // The moments between a wakeup and its use are the hardest, so they get the most requests.
    is_woken =
      machine.status(Thread(id)) is :relocking(_, _) | :woken(_, _) | :granted(_) | :joined(_)
    if rng.chance(if is_woken { 0.4 } else { 0.02 }) {
      expect machine.cancel(Thread(id)) == model.cancel(id)
    } else {
      expect machine.step(Thread(id)) == model.step(id)
    }

    expect_same_holdings(machine, model, id)
  }
}

fn expect_same_holdings(machine: Machine, model: Model, id: Int) {
  thread = model.threads[id]
  expect machine.outcome(Thread(id)) == thread.outcome
  for index in 0..2 {
    expect (machine.owner(Lock(index)) == Thread(id)) == thread.locks.has(Lock(index))
    expect machine.available(Pool(index)) == model.units[index]
    expect machine.held(Thread(id), Pool(index)) == thread.units.count(pool => pool == Pool(index))
    expect machine.local(Thread(id), Local(index))
      == thread.values.first_where(pair => pair.0 == Local(index)).map(pair => pair.1)
  }
}

test "the machine agrees with the model on 2,000 scripts" {
  for seed in 0..2000 { compare_one_run(seed) }
}

test "the machine agrees with the model on any script" (seed: Int) { compare_one_run(seed) }

test "a run ends only when nobody can move, and its audit lists what the model has left" {
  for seed in 0..1000 {
    var rng = random.new(seed)
    (script, start) = sample(edit rng)
    var machine = Machine(script, :seeded(seed)), model = start
    for event in machine.run_with_trace() { expect model.step(Int(event.thread)) == event }
    findings = machine.run_and_audit()
    for id in 0..thread_count {
      expect model.step(id) is none
      expect_listed(findings, Thread(id), model.threads[id])
    }
  }
}

fn expect_listed(findings: [Finding], thread: Thread, left: ModelThread) {
  var locks = List<Lock>(), units = List<Pool>(), sleeps = 0
  for finding in findings {
    match finding {
      :lock_held(owner, lock) => if owner == thread { locks.push(lock) }
      :units_held(owner, pool, count) => if owner == thread { units.grow_by(count, pool) }
      :stuck(sleeper, _) | :missed_wakeup(sleeper, _, _) => if sleeper == thread { sleeps += 1 }
      :refused(_, _, _) => {}
    }
  }

  expect locks == left.locks.sorted() and units == left.units.sorted()
  expect sleeps == Int(not left.is_finished)
}
