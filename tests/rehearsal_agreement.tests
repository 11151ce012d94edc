// Compares rehearsals with canceling a new run at every turn, on random scripts.

import orderly { Machine, Pool, Rehearsal, Schedule, Script, Thread, Trial }
import random
import ./support/careful_scripts { Adding, borrower_count, careful_script }
import ./support/samples { markings, sample, thread_count, trading_sample }

// Starts a new machine for every turn, with no forks and no shortcuts.
fn plain_trials(script: Script, target: Thread, schedule: Schedule) -> List<Trial> {
  var trials = List<Trial>(), undisturbed = Machine(script, schedule)
  for turn in 0..=undisturbed.run_with_trace().size {
    var machine = Machine(script, schedule)
    for _ in 0..turn { machine.next() }
    (steps_begun, status) = (machine.steps_begun(target), machine.status(target))
    if machine.cancel(target) == :too_late { break }
    findings = machine.run_and_audit()
    trials.push(Trial { turn, steps_begun, status, outcome: machine.outcome(target), findings })
  }

  trials.dedup_by(trial => Trial { ..trial, turn: 0 })
  trials
}

test "a rehearsal agrees with canceling a new run at every turn" {
  set_time_limit(120s)
  inboxes = each(markings + [List<Pool>()])
  for seed in 0..500 {
    var rng = random.new(seed)
    (script, model) = sample(edit rng, inboxes: inboxes)
    schedule = if seed % 2 == 0 { Schedule.round_robin } else { Schedule.seeded(seed) }
    target = Thread(seed % thread_count)
    var undisturbed = Machine(script, schedule)
    rehearsal = Rehearsal(script, target, schedule)
    expect rehearsal.target == target
    expect rehearsal.trials == plain_trials(script, target, schedule)
    expect rehearsal.baseline == undisturbed.run_and_audit()

    steps = List.filled_by(model.threads[Int(target)].steps.size, index => Size(index + 1))
    tried =
      rehearsal.trials.filter(trial => trial.status is :running).map(trial => trial.steps_begun)
    expect rehearsal.untried_steps == steps.filter(step => not tried.has(step))
  }
}

test "a rehearsal agrees too on scripts that trade units" {
  for seed in 0..300 {
    var rng = random.new(seed)
    (script, _) = trading_sample(edit rng, 3, 4)
    target = Thread(seed % 3)
    expect Rehearsal(script, target, :seeded(seed)).trials
      == plain_trials(script, target, :seeded(seed))
  }
}

// Rehearses a random careful script, and checks its trials. Here a request that has to wait at one
// turn may be acted on at once at the next.
fn rehearse_careful_script(seed: Int, adding: Adding) -> Rehearsal {
  var rng = random.new(seed)
  script = careful_script(edit rng, 1, adding)
  target = Thread(seed % borrower_count)
  rehearsal = Rehearsal(script, target, :seeded(seed))
  expect rehearsal.trials == plain_trials(script, target, :seeded(seed))
  expect rehearsal.untried_steps == []
  rehearsal
}

test "a rehearsal agrees too where a pool is waited for in both ways" {
  for seed in 0..300 {
    rehearsal = rehearse_careful_script(seed, :with_locks)
    expect rehearsal.baseline == [] and rehearsal.trials.all(trial => trial.findings == [])
  }
}

test "it still agrees if units are added without the locks, and finds only that" {
  for seed in 0..300 {
    rehearsal = rehearse_careful_script(seed, :without_locks)
    findings = rehearsal.baseline + rehearsal.trials.flat_map(trial => trial.findings)
    expect findings.all(finding => finding is :unlocked_addition(_, _, _))
  }
}
