// Compares rehearsals with canceling a new run at every turn, on random scripts.

import orderly { Machine, Pool, Rehearsal, Schedule, Script, Thread, Trial }
import random
import ./support/samples { markings, sample, thread_count, trading_sample }
import ./careful { borrower_count, careful_script, is_as_careful }

// Starts a new machine for every turn, with no forks and no shortcuts.
fn plain_trials(script: Script, target: Thread, schedule: Schedule) -> List<Trial> {
  var trials = List<Trial>(), undisturbed = Machine(script, schedule)
  for turn in 0..=undisturbed.run_with_trace().size {
    var machine = Machine(script, schedule)
    for _ in 0..turn { machine.next() }
    (steps_begun, status) = (machine.steps_begun(target), machine.status(target))
    if machine.cancel(target) == :too_late { break }
    findings = machine.run_and_audit()
    trials.push(Trial { turn, steps_begun, status, outcome: machine.outcome(target), findings })
  }

  trials.dedup_by(trial => Trial { ..trial, turn: 0 })
  trials
}

test "a rehearsal agrees with canceling a new run at every turn" {
  set_time_limit(120s)
  inboxes = each(markings + [List<Pool>()])
  for seed in 0..500 {
    var rng = random.new(seed)
    (script, model) = sample(edit rng, inboxes: inboxes)
    schedule = if seed % 2 == 0 { Schedule.round_robin } else { Schedule.seeded(seed) }
    target = Thread(seed % thread_count)
    var undisturbed = Machine(script, schedule)
    rehearsal = Rehearsal(script, target, schedule)
    expect rehearsal.target == target
    expect rehearsal.trials == plain_trials(script, target, schedule)
    expect rehearsal.baseline == undisturbed.run_and_audit()

    steps = List.filled_by(model.threads[Int(target)].steps.size, index => Size(index + 1))
    tried =
      rehearsal.trials.filter(trial => trial.status is :running).map(trial => trial.steps_begun)
    expect rehearsal.untried_steps == steps.filter(step => not tried.has(step))
  }
}

test "a rehearsal agrees too on scripts that trade units" {
  for seed in 0..300 {
    var rng = random.new(seed)
    (script, _) = trading_sample(edit rng, 3, 4)
    target = Thread(seed % 3)
    expect Rehearsal(script, target, :seeded(seed)).trials
      == plain_trials(script, target, :seeded(seed))
  }
}

// Here a request that has to wait at one turn may be acted on at once at the next.
test "a rehearsal agrees too where a pool is waited for in both ways" {
  is_locked = each(true, false)
  for seed in 0..300 {
    var rng = random.new(seed)
    script = careful_script(edit rng, 1, is_locked)
    target = Thread(seed % borrower_count)
    rehearsal = Rehearsal(script, target, :seeded(seed))
    expect rehearsal.trials == plain_trials(script, target, :seeded(seed))
    expect is_as_careful(rehearsal.baseline, is_locked) and rehearsal.untried_steps == []
    expect rehearsal.trials.all(trial => is_as_careful(trial.findings, is_locked))
  }
}
