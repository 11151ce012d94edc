import orderly { Finding, Local, Lock, Machine, Pool, Script, Thread }
import random
import ./model { Model }
import ./samples { markings, sample, thread_count, trading_sample }

// Gives the same random turns and requests to a machine and to the model.
fn compare_one_run(seed: Int) {
  var rng = random.new(seed)
  (script, start) = sample(edit rng)
  var machine = Machine(script), model = start
  for _ in 0..200 {
    id = rng.below(thread_count)

    // The moments between a wakeup and its use are the hardest, so they get the most requests.
    is_woken =
      machine.status(Thread(id)) is :relocking(_, _) | :woken(_, _) | :granted(_) | :joined(_)
    if rng.chance(if is_woken { 0.4 } else { 0.02 }) {
      expect machine.cancel(Thread(id)) == model.cancel(id)
    } else {
      expect machine.step(Thread(id)) == model.step(id)
    }

    for other in 0..thread_count { expect machine.status(Thread(other)) == model.status(other) }
    expect_same_holdings(machine, model, id)
  }
}

fn expect_same_holdings(machine: Machine, model: Model, id: Int) {
  thread = model.threads[id]
  expect machine.outcome(Thread(id)) == thread.outcome
  for index in 0..2 {
    expect (machine.owner(Lock(index)) == Thread(id)) == thread.locks.has(Lock(index))
    expect machine.available(Pool(index)) == model.units[index]
    expect machine.held(Thread(id), Pool(index)) == thread.units.count(pool => pool == Pool(index))
    expect machine.local(Thread(id), Local(index))
      == thread.values.first_where(pair => pair.0 == Local(index)).map(pair => pair.1)
  }
}

test "the machine agrees with the model on 2,000 scripts" {
  for seed in 0..2000 { compare_one_run(seed) }
}

test "the machine agrees with the model on any script" (seed: Int) { compare_one_run(seed) }

test "a run ends only when nobody can move, and its audit lists what the model has left" {
  inboxes = each(markings + [List<Pool>()])
  for seed in 0..1000 {
    var rng = random.new(seed)
    (script, start) = sample(edit rng, inboxes: inboxes)
    compare_audits(script, start, seed)
  }
}

test "an audit agrees with the model on 3,000 scripts that trade units" {
  for seed in 0..3000 {
    var rng = random.new(seed)
    (script, start) = trading_sample(edit rng, thread_count, 4)
    compare_audits(script, start, seed)
  }
}

fn compare_audits(script: Script, take model: Model, seed: Int) {
  var machine = Machine(script, :seeded(seed)), refusals = List<Finding>()
  for event in machine.run_with_trace() {
    expect model.step(Int(event.thread)) == event
    if event.effect is :refused(misuse) {
      refusals.push(:refused(event.thread, event.action, misuse))
    }
  }

  for id in 0..thread_count { expect model.step(id) is none }
  expect machine.run_and_audit() == plain_audit(model, refusals)
}

pub fn plain_audit(model: Model, refusals: [Finding]) -> List<Finding> {
  holdings(model)
    + open_sections(model)
    + sleepers(model)
    + refusals
    + thrown_away(model)
    + unlocked_additions(model)
}

fn holdings(model: Model) -> List<Finding> {
  var findings = List<Finding>()
  for lock in [Lock(0), Lock(1)] {
    for id, thread in model.threads {
      if thread.locks.has(lock) { findings.push(:lock_held(Thread(id), lock)) }
    }
  }

  for id, thread in model.threads {
    for pool in [Pool(0), Pool(1)] {
      count = thread.units.count(unit => unit == pool)
      if count > 0 { findings.push(:units_held(Thread(id), pool, count)) }
    }
  }

  findings
}

fn open_sections(model: Model) -> List<Finding> {
  var findings = List<Finding>()
  for id, thread in model.threads {
    if thread.steps.is_empty() and thread.outcome is not none and thread.sections != 0 {
      findings.push(:sections_open(Thread(id), thread.sections))
    }
  }

  findings
}

fn sleepers(model: Model) -> List<Finding> {
  var findings = List<Finding>()
  for id, thread in model.threads {
    if thread.is_finished or is_idle(model, id) { continue }
    status = model.status(id)
    if status is :waiting(_)
        and thread.inside is some(:wait_for(condition, pool))
        and model.units[Int(pool)] != 0 {
      findings.push(:missed_wakeup(Thread(id), condition, pool))
    } else {
      findings.push(:stuck(Thread(id), status))
    }
  }

  findings
}

fn is_idle(model: Model, id: Int) -> Bool {
  thread = model.threads[id]
  model.status(id) is :acquiring(_) | :waiting(_)
    and thread.inside is some(:acquire(pool) | :wait_for(_, pool))
    and model.inboxes.has(pool)
    and model.units[Int(pool)] == 0
    and not thread.is_asked
}

fn thrown_away(model: Model) -> List<Finding> {
  var findings = List<Finding>()
  for id, thread in model.threads {
    for pool in [Pool(0), Pool(1)] {
      count = thread.thrown_away.count(unit => unit == pool)
      if count > 0 { findings.push(:units_thrown_away(Thread(id), pool, count)) }
    }
  }

  findings
}

fn unlocked_additions(model: Model) -> List<Finding> {
  var findings = List<Finding>()
  for id, thread in model.threads {
    for (pool, lock) in thread.unlocked.sorted() {
      findings.push(:unlocked_addition(Thread(id), pool, lock))
    }
  }

  findings
}
