// Compares a machine's turns, requests and audits with the plain model's, on random scripts.

import orderly { Finding, Local, Lock, Machine, Pool, Script, Thread }
import random
import ./support/model { Model }
import ./support/samples { markings, sample, thread_count, trading_sample }

// Gives the same random turns and requests to a machine and to the model.
fn compare_one_run(seed: Int) {
  var rng = random.new(seed)
  (script, start) = sample(edit rng)
  var machine = Machine(script), model = start
  for _ in 0..200 {
    id = rng.below(thread_count)

    // The moments between a wakeup and its use are the hardest, so they get the most requests.
    is_woken =
      machine.status(Thread(id)) is :relocking(_, _) | :woken(_, _) | :granted(_) | :joined(_)
    if rng.chance(if is_woken { 0.4 } else { 0.02 }) {
      expect machine.cancel(Thread(id)) == model.cancel(id)
    } else {
      expect machine.step(Thread(id)) == model.step(id)
    }

    for other in 0..thread_count { expect machine.status(Thread(other)) == model.status(other) }
    expect_same_holdings(machine, model, id)
  }
}

fn expect_same_holdings(machine: Machine, model: Model, id: Int) {
  thread = model.threads[id]
  expect machine.outcome(Thread(id)) == thread.outcome
  for index in 0..2 {
    expect (machine.owner(Lock(index)) == Thread(id)) == thread.locks.has(Lock(index))
    expect machine.available(Pool(index)) == model.units[index]
    expect machine.held(Thread(id), Pool(index)) == thread.units.count(pool => pool == Pool(index))
    expect machine.local(Thread(id), Local(index))
      == thread.values.first_where(pair => pair.0 == Local(index)).map(pair => pair.1)
  }
}

test "the machine agrees with the model on 2,000 scripts" {
  for seed in 0..2000 { compare_one_run(seed) }
}

test "the machine agrees with the model on any script" (seed: Int) { compare_one_run(seed) }

test "a run ends only when nobody can move, and its audit lists what the model has left" {
  inboxes = each(markings + [List<Pool>()])
  for seed in 0..1000 {
    var rng = random.new(seed)
    (script, start) = sample(edit rng, inboxes: inboxes)
    compare_audits(script, start, seed)
  }
}

test "an audit agrees with the model on 3,000 scripts that trade units" {
  for seed in 0..3000 {
    var rng = random.new(seed)
    (script, start) = trading_sample(edit rng, thread_count, 4)
    compare_audits(script, start, seed)
  }
}

fn compare_audits(script: Script, take model: Model, seed: Int) {
  var machine = Machine(script, :seeded(seed)), refusals = List<Finding>()
  for event in machine.run_with_trace() {
    expect model.step(Int(event.thread)) == event
    if event.effect is :refused(misuse) {
      refusals.push(:refused(event.thread, event.action, misuse))
    }
  }

  for id in 0..thread_count { expect model.step(id) is none }
  expect machine.run_and_audit() == model.audit(refusals)
}
