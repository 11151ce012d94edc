import orderly { Finding, Script, Step, Survey, Untried }
import ./support/helpers { checked_survey }
import ./support/office {
  alone, ann, bo, buffers, cy, door, gate, letters, office, ready, with_boss,
}

// Each finding, after the number of requests in its example.
fn found(survey: Survey) -> List<(Size, Finding)> {
  survey.examples.map(example => (example.request_count, example.finding))
}

test "a run may end with its request unmade, or have it while every thread sleeps" {
  script = alone([:lock(door), :wait(ready), :unlock(door)])
  expect found(checked_survey(script, [ann]))
    == [(0, :stuck(ann, :waiting(ready))), (1, :lock_held(ann, door))]
  expect found(checked_survey(script, [])) == [(0, :stuck(ann, :waiting(ready)))]
}

test "the script's own cancel isn't a request" {
  steps: List<Step> = [:work(1), :test_cancel, :lock(door), :test_cancel, :unlock(door)]
  survey = checked_survey(with_boss(steps), [ann])
  expect found(survey) == [(0, :lock_held(ann, door))] and not survey.is_clean()
}

test "a refusal that takes a request is found" {
  steps: List<Step> = [:push_cleanup(:unlock(door)), :test_cancel, :lock(door), :pop_cleanup]
  expect found(checked_survey(alone(steps), [ann]))
    == [(1, :refused(ann, :cleanup(:unlock(door)), :lock_not_held))]
}

test "a finding is given once, however often a run repeats it" {
  script = alone([:unlock(door), :unlock(door)])
  expect found(checked_survey(script, [ann, ann]))
    == [(0, :refused(ann, :step(:unlock(door)), :lock_not_held))]
}

test "findings go by their requests, then by kind, and then by thread" {
  script = office([
    ("ann", [:unprotect, :lock(gate), :acquire(buffers), :test_cancel, :release(buffers)]),
    ("bo", [:lock(door), :protect]),
    ("cy", [:acquire(letters)]),
  ])

  expect found(checked_survey(script, [ann])) == [
    (0, :lock_held(ann, gate)),
    (0, :lock_held(bo, door)),
    (0, :sections_open(bo, 1)),
    (0, :stuck(cy, :acquiring(letters))),
    (0, :refused(ann, :step(:unprotect), :no_open_section)),
    (1, :units_held(ann, buffers, 1)),
  ]
}

test "a survey finishes if it needs just its limit, and one that stops isn't clean" {
  script = alone([:lock(door), :unlock(door)])
  expect Survey(script, [], 3).is_clean()
  limit = each(0..3)
  stopped = Survey(script, [], limit)
  expect not stopped.is_finished and stopped.moves_tried == limit and not stopped.is_clean()
}

test "a step is tried if any run has a request after it" {
  steps: List<Step> = [:work(1), :test_cancel, :lock(door), :test_cancel, :unlock(door)]
  expect Survey(with_boss(steps), [ann]).untried == []
}

test "a request inside a step's wait doesn't make that step tried" {
  survey = Survey(with_boss([:acquire(letters)]), [ann])
  expect survey.untried == [Untried { target: ann, steps: [1] }]
  expect survey.examples.is_empty() and survey.is_finished and not survey.is_clean()
}

test "the step that a target is always stuck in is untried, and so are the later ones" {
  script = alone([:work(1), :acquire(letters), :work(3)])
  expect Survey(script, [ann]).untried == [Untried { target: ann, steps: [2, 3] }]
}

test "a step is tried if it takes a request to another target to get there" {
  script = office([("ann", [:join(bo)]), ("bo", [:acquire(letters)])])
  expect Survey(script, [ann]).untried == [Untried { target: ann, steps: [1] }]
  expect Survey(script, [ann, bo]).untried == [Untried { target: bo, steps: [1] }]
}

test "untried steps go by the script's order, and an unfinished survey has none" {
  script = office([("ann", [:acquire(letters)]), ("bo", [:acquire(letters), :work(2)])])
  survey = Survey(script, [bo, ann, bo])
  expect survey.untried
    == [Untried { target: ann, steps: [1] }, Untried { target: bo, steps: [1, 2] }]
  expect Survey(script, [bo, ann], survey.moves_tried - 1).untried == []
}

test "steps that no other thread can see don't multiply the moves" {
  pushes = List.filled(6, Step.push_cleanup(:work(1)))
  script = office([("a", pushes), ("b", pushes), ("c", pushes), ("d", pushes)])
  expect Survey(script, [ann], 100_000).is_clean()
}

test "a long run is wound back without replaying all of it for each request" {
  var steps = List.filled(40_000, Step.test_cancel)
  steps[20] = :lock(door)
  steps[22] = :unlock(door)
  survey = checked_survey(alone(steps), [ann])
  expect found(survey) == [(1, :lock_held(ann, door))]
  expect survey.is_finished and survey.untried.is_empty()
}

test "runs that differ only in which cleanup is waiting are told apart" {
  var steps = List<Step>()
  for lock in [door, gate] {
    steps.append([:push_cleanup(:lock(lock)), :test_cancel, :dismiss_cleanup])
  }

  expect Set.of(found(checked_survey(alone(steps), [ann])))
    == Set.of([(1, :lock_held(ann, door)), (1, :lock_held(ann, gate))])
}

test "runs that differ only in a request of the script's are told apart" {
  script = office([
    ("ann", [:protect, :join(bo), :unprotect, :test_cancel, :lock(door)]),
    ("bo", [:test_cancel, :cancel(ann)]),
  ])

  expect found(checked_survey(script, [bo])) == [(1, :lock_held(ann, door))]
}

test "a script with no threads is clean, without a move" {
  expect Survey(Script(), [], 0).is_clean()
}

test "the default limit is 5,000,000 moves" { expect Survey(Script(), []).limit == 5_000_000 }
