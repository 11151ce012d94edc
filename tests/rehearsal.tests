// What a rehearsal finds, and what it leaves untried. rehearsal_agreement.tests has the random
// scripts.

import orderly { Narrator, Rehearsal, Step }
import ./support/office {
  alone, ann, buffers, careless_locker, careless_waiter, door, letters, office, ready, with_boss,
}

// Findings.

test "a rehearsal finds the steps at which a buffer would leak" {
  script = alone([
    :test_cancel,
    :acquire(buffers),
    :test_cancel,
    :push_cleanup(:release(buffers)),
    :test_cancel,
  ])

  rehearsal = Rehearsal(script, ann)
  expect rehearsal.baseline == [] and not rehearsal.is_clean()
  expect rehearsal.trials.map(trial => trial.steps_begun) == [0, 1, 2, 3, 4, 5]
  expect rehearsal.trials.map(trial => trial.findings.size) == [0, 1, 1, 0, 0, 0]
  expect rehearsal.trials[1].findings == [:units_held(ann, buffers, 1)]
  expect rehearsal.trials[4..].map(trial => trial.outcome) == [:canceled, :completed]
}

test "a protected section makes the same steps safe" {
  var script = alone([:protect, :acquire(buffers), :test_cancel])
  script.add_steps(ann, [:push_cleanup(:release(buffers)), :unprotect, :test_cancel])
  expect Rehearsal(script, ann).is_clean()
}

test "a section that's never closed is listed by every trial whose request it puts off" {
  script = alone([:test_cancel, :protect, :lock(door), :test_cancel, :unlock(door)])
  rehearsal = Rehearsal(script, ann)
  expect rehearsal.baseline == [:sections_open(ann, 1)] and not rehearsal.is_clean()
  expect rehearsal.trials.size == 6 and rehearsal.untried_steps == []
  expect rehearsal.trials[0].findings == []
  for trial in rehearsal.trials[1..] { expect trial.findings == [:sections_open(ann, 1)] }
}

test "a rehearsal isn't clean if only the run with no request leaves something behind" {
  script = alone([:acquire(letters)])
  rehearsal = Rehearsal(script, ann)
  expect rehearsal.trials.map(trial => trial.findings.size) == [0, 0]
  expect rehearsal.baseline == [:stuck(ann, :acquiring(letters))] and not rehearsal.is_clean()
}

test "a rehearsal tries each stage of a condition wait" {
  script = office([("ann", careless_waiter), ("bo", [:lock(door), :signal(ready), :unlock(door)])])
  stages = Rehearsal(script, ann).trials.filter(trial => trial.steps_begun == 2)
  expect stages.map(trial => trial.status)
    == [:waiting(ready), :relocking(ready, :signal), :woken(ready, :signal), :running]
  expect stages.map(trial => trial.findings.has(:lock_held(ann, door))) == [true, true, true, false]
}

test "a request that can never be acted on is reported" {
  script = alone([:protect, :acquire(letters)])
  trials = Rehearsal(script, ann).trials
  expect trials.size == 3
  for trial in trials {
    expect trial.outcome is none and trial.findings == [:stuck(ann, :acquiring(letters))]
  }
}

test "a rehearsal finds a leak at the end of a long script" {
  var script = alone(List.filled(120_000, Step.test_cancel))
  script.add_steps(ann, [:acquire(buffers), :test_cancel, :release(buffers)])
  rehearsal = Rehearsal(script, ann)
  expect rehearsal.trials.size == 120_004 and rehearsal.untried_steps == []
  leaks = rehearsal.trials.filter(trial => not trial.findings.is_empty())
  expect leaks.map(trial => trial.steps_begun) == [120_000, 120_001]
  for trial in leaks { expect trial.findings == [:units_held(ann, buffers, 1)] }
}

// Untried steps.

test "the step in which the script cancels its target is untried, and so are the later ones" {
  script = with_boss(careless_locker)
  rehearsal = Rehearsal(script, ann)
  expect rehearsal.untried_steps == [2, 3, 4, 5] and not rehearsal.is_clean()
  expect Narrator(script).rehearsal(rehearsal) == """
    With no request: clean
    Cancel ann before it starts: clean
    Cancel ann after step 1, work(1): clean
    Not tried: steps 2 to 5 of ann
    """
}

test "a trial inside a step's wait doesn't make that step tried" {
  script = with_boss([:acquire(letters)])
  rehearsal = Rehearsal(script, ann)
  expect rehearsal.untried_steps == [1] and not rehearsal.is_clean()
  expect Narrator(script).rehearsal(rehearsal) == """
    With no request: clean
    Cancel ann before it starts: clean
    Cancel ann in step 1, acquire(letters), waiting to acquire letters: clean
    Not tried: step 1 of ann
    """
}

test "a request of the script's that's never acted on leaves no step untried" {
  script = with_boss([:lock(door), :work(1), :unlock(door)])
  rehearsal = Rehearsal(script, ann)
  expect rehearsal.untried_steps == [] and rehearsal.is_clean()
  expect Narrator(script).rehearsal(rehearsal) == """
    With no request: clean
    Cancel ann before it starts: clean
    Cancel ann after step 1, lock(door): clean
    Cancel ann after step 2, work(1): clean
    Cancel ann after step 3, unlock(door): clean
    """
}

test "a target with no steps has none untried" {
  rehearsal = Rehearsal(with_boss([]), ann)
  expect rehearsal.trials.size == 1 and rehearsal.untried_steps == [] and rehearsal.is_clean()
}

test "the step in which the target is stuck is untried, and so are the later ones" {
  script = alone([:protect, :acquire(letters), :unprotect])
  expect Narrator(script).rehearsal(Rehearsal(script, ann)) == """
    With no request:
      ann is stuck waiting to acquire letters
    Cancel ann before it starts:
      ann is stuck waiting to acquire letters
    Cancel ann after step 1, protect:
      ann is stuck waiting to acquire letters
    Cancel ann in step 2, acquire(letters), waiting to acquire letters:
      ann is stuck waiting to acquire letters
    Not tried: steps 2 to 3 of ann
    """
}

test "a target that cancels itself has untried steps too" {
  rehearsal = Rehearsal(alone([:cancel(ann), :test_cancel]), ann)
  expect rehearsal.untried_steps == [2] and not rehearsal.is_clean()
}
