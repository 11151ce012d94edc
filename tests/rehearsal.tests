import orderly { Machine, Pool, Rehearsal, Schedule, Script, Step, Thread, Trial }
import random
import ./careful { borrower_count, careful_script, is_as_careful }
import ./support/samples { markings, sample, thread_count, trading_sample }

test "a rehearsal finds the steps at which a buffer would leak" {
  var script = Script()
  buffers = script.add_pool("buffers", 1)
  ann = script.add_thread("ann", [
    :test_cancel,
    :acquire(buffers),
    :test_cancel,
    :push_cleanup(:release(buffers)),
    :test_cancel,
  ])

  rehearsal = Rehearsal(script, ann)
  expect rehearsal.baseline == [] and not rehearsal.is_clean()
  expect rehearsal.trials.map(trial => trial.steps_begun) == [0, 1, 2, 3, 4, 5]
  expect rehearsal.trials.map(trial => trial.findings.size) == [0, 1, 1, 0, 0, 0]
  expect rehearsal.trials[1].findings == [:units_held(ann, buffers, 1)]
  expect rehearsal.trials[4..].map(trial => trial.outcome) == [:canceled, :completed]
}

test "a protected section makes the same steps safe" {
  var script = Script()
  buffers = script.add_pool("buffers", 1)
  ann = script.add_thread("ann", [:protect, :acquire(buffers), :test_cancel])
  script.add_steps(ann, [:push_cleanup(:release(buffers)), :unprotect, :test_cancel])
  expect Rehearsal(script, ann).is_clean()
}

test "a section that's never closed is listed by every trial whose request it puts off" {
  var script = Script()
  door = script.add_lock("door")
  worker = script.add_thread("worker", [:test_cancel, :protect])
  script.add_steps(worker, [:lock(door), :test_cancel, :unlock(door)])
  rehearsal = Rehearsal(script, worker)
  expect rehearsal.baseline == [:sections_open(worker, 1)] and not rehearsal.is_clean()
  expect rehearsal.trials.size == 6 and rehearsal.untried_steps == []
  expect rehearsal.trials[0].findings == []
  for trial in rehearsal.trials[1..] { expect trial.findings == [:sections_open(worker, 1)] }
}

test "a rehearsal isn't clean if only the run with no request leaves something behind" {
  var script = Script()
  jobs = script.add_pool("jobs")
  ann = script.add_thread("ann", [:acquire(jobs)])
  rehearsal = Rehearsal(script, ann)
  expect rehearsal.trials.map(trial => trial.findings.size) == [0, 0]
  expect rehearsal.baseline == [:stuck(ann, :acquiring(jobs))] and not rehearsal.is_clean()
}

test "a rehearsal tries each stage of a condition wait" {
  var script = Script()
  door = script.add_lock("door")
  bell = script.add_condition("bell", door)
  ann = script.add_thread("ann", [:lock(door), :wait(bell), :unlock(door)])
  _ = script.add_thread("ringer", [:lock(door), :signal(bell), :unlock(door)])
  stages = Rehearsal(script, ann).trials.filter(trial => trial.steps_begun == 2)
  expect stages.map(trial => trial.status)
    == [:waiting(bell), :relocking(bell, :signal), :woken(bell, :signal), :running]
  expect stages.map(trial => trial.findings.has(:lock_held(ann, door))) == [true, true, true, false]
}

test "a request that can never be acted on is reported" {
  var script = Script()
  jobs = script.add_pool("jobs")
  ann = script.add_thread("ann", [:protect, :acquire(jobs)])
  trials = Rehearsal(script, ann).trials
  expect trials.size == 3
  for trial in trials {
    expect trial.outcome is none and trial.findings == [:stuck(ann, :acquiring(jobs))]
  }
}

test "a rehearsal finds a leak at the end of a long script" {
  var script = Script()
  buffers = script.add_pool("buffers", 1)
  worker = script.add_thread("worker", List.filled(120_000, Step.test_cancel))
  script.add_steps(worker, [:acquire(buffers), :test_cancel, :release(buffers)])
  rehearsal = Rehearsal(script, worker)
  expect rehearsal.trials.size == 120_004 and rehearsal.untried_steps == []
  leaks = rehearsal.trials.filter(trial => not trial.findings.is_empty())
  expect leaks.map(trial => trial.steps_begun) == [120_000, 120_001]
  for trial in leaks { expect trial.findings == [:units_held(worker, buffers, 1)] }
}

// Starts a new machine for every turn, with no forks and no shortcuts.
fn plain_trials(script: Script, target: Thread, schedule: Schedule) -> List<Trial> {
  var trials = List<Trial>(), undisturbed = Machine(script, schedule)
  for turn in 0..=undisturbed.run_with_trace().size {
    var machine = Machine(script, schedule)
    for _ in 0..turn { machine.next() }
    (steps_begun, status) = (machine.steps_begun(target), machine.status(target))
    if machine.cancel(target) == :too_late { break }
    findings = machine.run_and_audit()
    trials.push(Trial { turn, steps_begun, status, outcome: machine.outcome(target), findings })
  }

  trials.dedup_by(trial => Trial { ..trial, turn: 0 })
  trials
}

test "a rehearsal agrees with canceling a new run at every turn" {
  set_time_limit(120s)
  inboxes = each(markings + [List<Pool>()])
  for seed in 0..500 {
    var rng = random.new(seed)
    (script, model) = sample(edit rng, inboxes: inboxes)
    schedule = if seed % 2 == 0 { Schedule.round_robin } else { Schedule.seeded(seed) }
    target = Thread(seed % thread_count)
    var undisturbed = Machine(script, schedule)
    rehearsal = Rehearsal(script, target, schedule)
    expect rehearsal.target == target
    expect rehearsal.trials == plain_trials(script, target, schedule)
    expect rehearsal.baseline == undisturbed.run_and_audit()

    steps = List.filled_by(model.threads[Int(target)].steps.size, index => Size(index + 1))
    tried =
      rehearsal.trials.filter(trial => trial.status is :running).map(trial => trial.steps_begun)
    expect rehearsal.untried_steps == steps.filter(step => not tried.has(step))
  }
}

test "a rehearsal agrees too on scripts that trade units" {
  for seed in 0..300 {
    var rng = random.new(seed)
    (script, _) = trading_sample(edit rng, 3, 4)
    target = Thread(seed % 3)
    expect Rehearsal(script, target, :seeded(seed)).trials
      == plain_trials(script, target, :seeded(seed))
  }
}

// Here a request that has to wait at one turn may be acted on at once at the next.
test "a rehearsal agrees too where a pool is waited for in both ways" {
  is_locked = each(true, false)
  for seed in 0..300 {
    var rng = random.new(seed)
    script = careful_script(edit rng, 1, is_locked)
    target = Thread(seed % borrower_count)
    rehearsal = Rehearsal(script, target, :seeded(seed))
    expect rehearsal.trials == plain_trials(script, target, :seeded(seed))
    expect is_as_careful(rehearsal.baseline, is_locked) and rehearsal.untried_steps == []
    expect rehearsal.trials.all(trial => is_as_careful(trial.findings, is_locked))
  }
}
