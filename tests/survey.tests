import orderly { Finding, Script, Step, Survey, Thread, Untried }
import ./support/office {
  boss, buffers, checked_survey, door, gate, letters, office, ready, worker,
}

const other = Thread(1)

// Each finding, after the number of requests in its example.
fn found(survey: Survey) -> List<(Size, Finding)> {
  survey.examples.map(example => (example.request_count, example.finding))
}

test "a run may end with its request unmade, or have it while every thread sleeps" {
  script = office([("worker", [:lock(door), :wait(ready), :unlock(door)])])
  expect found(checked_survey(script, [worker]))
    == [(0, :stuck(worker, :waiting(ready))), (1, :lock_held(worker, door))]
  expect found(checked_survey(script, [])) == [(0, :stuck(worker, :waiting(ready)))]
}

test "the script's own cancel isn't a request" {
  steps: List<Step> = [:work(1), :test_cancel, :lock(door), :test_cancel, :unlock(door)]
  survey = checked_survey(office([("worker", steps), ("boss", boss)]), [worker])
  expect found(survey) == [(0, :lock_held(worker, door))] and not survey.is_clean()
}

test "a refusal that takes a request is found" {
  steps: List<Step> = [:push_cleanup(:unlock(door)), :test_cancel, :lock(door), :pop_cleanup]
  expect found(checked_survey(office([("worker", steps)]), [worker]))
    == [(1, :refused(worker, :cleanup(:unlock(door)), :lock_not_held))]
}

test "a finding is given once, however often a run repeats it" {
  script = office([("worker", [:unlock(door), :unlock(door)])])
  expect found(checked_survey(script, [worker, worker]))
    == [(0, :refused(worker, :step(:unlock(door)), :lock_not_held))]
}

test "findings go by their requests, then by kind, and then by thread" {
  script = office([
    ("worker", [:unprotect, :lock(gate), :acquire(buffers), :test_cancel, :release(buffers)]),
    ("other", [:lock(door), :protect]),
    ("idler", [:acquire(letters)]),
  ])

  expect found(checked_survey(script, [worker])) == [
    (0, :lock_held(worker, gate)),
    (0, :lock_held(other, door)),
    (0, :sections_open(other, 1)),
    (0, :stuck(Thread(2), :acquiring(letters))),
    (0, :refused(worker, :step(:unprotect), :no_open_section)),
    (1, :units_held(worker, buffers, 1)),
  ]
}

test "a survey finishes if it needs just its limit, and one that stops isn't clean" {
  script = office([("worker", [:lock(door), :unlock(door)])])
  expect Survey(script, [], 3).is_clean()
  limit = each(0..3)
  stopped = Survey(script, [], limit)
  expect not stopped.is_finished and stopped.moves_tried == limit and not stopped.is_clean()
}

test "a step is tried if any run has a request after it" {
  steps: List<Step> = [:work(1), :test_cancel, :lock(door), :test_cancel, :unlock(door)]
  expect Survey(office([("worker", steps), ("boss", boss)]), [worker]).untried == []
}

test "a request inside a step's wait doesn't make that step tried" {
  survey = Survey(office([("worker", [:acquire(letters)]), ("boss", boss)]), [worker])
  expect survey.untried == [Untried { target: worker, steps: [1] }]
  expect survey.examples.is_empty() and survey.is_finished and not survey.is_clean()
}

test "the step that a target is always stuck in is untried, and so are the later ones" {
  script = office([("worker", [:work(1), :acquire(letters), :work(3)])])
  expect Survey(script, [worker]).untried == [Untried { target: worker, steps: [2, 3] }]
}

test "a step is tried if it takes a request to another target to get there" {
  script = office([("worker", [:join(other)]), ("other", [:acquire(letters)])])
  expect Survey(script, [worker]).untried == [Untried { target: worker, steps: [1] }]
  expect Survey(script, [worker, other]).untried == [Untried { target: other, steps: [1] }]
}

test "untried steps go by the script's order, and an unfinished survey has none" {
  script = office([("worker", [:acquire(letters)]), ("other", [:acquire(letters), :work(2)])])
  survey = Survey(script, [other, worker, other])
  expect survey.untried
    == [Untried { target: worker, steps: [1] }, Untried { target: other, steps: [1, 2] }]
  expect Survey(script, [other, worker], survey.moves_tried - 1).untried == []
}

test "steps that no other thread can see don't multiply the moves" {
  pushes = List.filled(6, Step.push_cleanup(:work(1)))
  script = office([("a", pushes), ("b", pushes), ("c", pushes), ("d", pushes)])
  expect Survey(script, [worker], 100_000).is_clean()
}

test "a long run is wound back without replaying all of it for each request" {
  var steps = List.filled(40_000, Step.test_cancel)
  steps[20] = :lock(door)
  steps[22] = :unlock(door)
  survey = checked_survey(office([("worker", steps)]), [worker])
  expect found(survey) == [(1, :lock_held(worker, door))]
  expect survey.is_finished and survey.untried.is_empty()
}

test "runs that differ only in which cleanup is waiting are told apart" {
  var steps = List<Step>()
  for lock in [door, gate] {
    steps.append([:push_cleanup(:lock(lock)), :test_cancel, :dismiss_cleanup])
  }

  expect Set.of(found(checked_survey(office([("worker", steps)]), [worker])))
    == Set.of([(1, :lock_held(worker, door)), (1, :lock_held(worker, gate))])
}

test "runs that differ only in a request of the script's are told apart" {
  script = office([
    ("worker", [:protect, :join(other), :unprotect, :test_cancel, :lock(door)]),
    ("other", [:test_cancel, :cancel(worker)]),
  ])

  expect found(checked_survey(script, [other])) == [(1, :lock_held(worker, door))]
}

test "a script with no threads is clean, without a move" {
  expect Survey(Script(), [], 0).is_clean()
}

test "the default limit is 5,000,000 moves" { expect Survey(Script(), []).limit == 5_000_000 }
