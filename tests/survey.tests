// What a survey finds, what it leaves untried, and when it stops. survey_agreement.tests has the
// random scripts.

import orderly { Finding, Lock, Script, Step, Survey, Untried }
import ./support/helpers { checked_survey, headings, told_survey }
import ./support/office {
  alone, ann, bo, buffers, careless_locker, careless_waiter, cy, door, first_threads, gate,
  hasty_locker, letters, office, post_office, reader, ready, sendings, with_boss,
}

// Each finding, after the number of requests in its example.
fn found(survey: Survey) -> List<(Size, Finding)> {
  survey.examples.map(example => (example.request_count, example.finding))
}

// Findings.

test "a run may end with its request unmade, or have it while every thread sleeps" {
  script = alone(careless_waiter)
  expect found(checked_survey(script, [ann]))
    == [(0, :stuck(ann, :waiting(ready))), (1, :lock_held(ann, door))]
  expect found(checked_survey(script, [])) == [(0, :stuck(ann, :waiting(ready)))]
}

test "the script's own cancel isn't a request" {
  survey = checked_survey(with_boss(careless_locker), [ann])
  expect found(survey) == [(0, :lock_held(ann, door))] and not survey.is_clean()
}

test "a refusal that takes a request is found" {
  expect found(checked_survey(alone(hasty_locker), [ann]))
    == [(1, :refused(ann, :cleanup(:unlock(door)), :lock_not_held))]
}

test "a finding is given once, however often a run repeats it" {
  script = alone([:unlock(door), :unlock(door)])
  expect found(checked_survey(script, [ann, ann]))
    == [(0, :refused(ann, :step(:unlock(door)), :lock_not_held))]
}

test "findings go by their requests, then by kind, and then by thread" {
  script = office([
    ("ann", [:unprotect, :lock(gate), :acquire(buffers), :test_cancel, :release(buffers)]),
    ("bo", [:lock(door), :protect]),
    ("cy", [:acquire(letters)]),
  ])

  expect found(checked_survey(script, [ann])) == [
    (0, :lock_held(ann, gate)),
    (0, :lock_held(bo, door)),
    (0, :sections_open(bo, 1)),
    (0, :stuck(cy, :acquiring(letters))),
    (0, :refused(ann, :step(:unprotect), :no_open_section)),
    (1, :units_held(ann, buffers, 1)),
  ]
}

// If it's canceled, its cleanups take both locks in this order, and then give them up.
fn locks_when_canceled(first: Lock, second: Lock) -> List<Step> {
  pushes: List<Step> = [
    :push_cleanup(:unlock(first)),
    :push_cleanup(:unlock(second)),
    :push_cleanup(:lock(second)),
    :push_cleanup(:lock(first)),
    :test_cancel,
  ]
  pushes + List.filled(4, Step.dismiss_cleanup)
}

fn deadlock(requests: Str) -> List<Text> {
  [
    "With {requests}: ann still holds gate",
    "With {requests}: bo still holds door",
    "With {requests}: ann is stuck waiting to lock door",
    "With {requests}: bo is stuck waiting to lock gate",
  ]
}

test "cleanups that deadlock only under a rare schedule are found" {
  late: List<Step> =
    List.filled(40, Step.work(1)) + [:lock(door), :lock(gate), :unlock(gate), :unlock(door)]
  script = office([("ann", locks_when_canceled(gate, door)), ("bo", late)])
  expect headings(script, [ann]) == deadlock("1 request")
}

test "a deadlock that takes two requests is found only with two targets" {
  script =
    office([("ann", locks_when_canceled(gate, door)), ("bo", locks_when_canceled(door, gate))])
  expect told_survey(script, [ann]) == "Every schedule: clean"
  expect told_survey(script, [ann, ann]) == "Every schedule: clean"
  expect headings(script, [ann, bo]) == deadlock("2 requests")
}

test "a reader that's canceled after its wait leaves another asleep beside the letter" {
  var careless = copy reader
  careless.insert(3, :test_cancel)
  script = office([("ann", careless), ("bo", reader), ("sender", sendings(1))])
  expect headings(script, [ann]) == [
    "With no request: ann is stuck waiting on ready",
    "With no request: bo is stuck waiting on ready",
    "With 1 request: bo is waiting on ready although letters isn't empty",
  ]
}

test "runs that differ only in which cleanup is waiting are told apart" {
  var steps = List<Step>()
  for lock in [door, gate] {
    steps.append([:push_cleanup(:lock(lock)), :test_cancel, :dismiss_cleanup])
  }

  expect Set.of(found(checked_survey(alone(steps), [ann])))
    == Set.of([(1, :lock_held(ann, door)), (1, :lock_held(ann, gate))])
}

test "runs that differ only in a request of the script's are told apart" {
  script = office([
    ("ann", [:protect, :join(bo), :unprotect, :test_cancel, :lock(door)]),
    ("bo", [:test_cancel, :cancel(ann)]),
  ])

  expect found(checked_survey(script, [bo])) == [(1, :lock_held(ann, door))]
}

// Untried steps.

test "a step is tried if any run has a request after it" {
  expect Survey(with_boss(careless_locker), [ann]).untried == []
}

test "a request inside a step's wait doesn't make that step tried" {
  survey = Survey(with_boss([:acquire(letters)]), [ann])
  expect survey.untried == [Untried { target: ann, steps: [1] }]
  expect survey.examples.is_empty() and survey.is_finished and not survey.is_clean()
}

test "the step that a target is always stuck in is untried, and so are the later ones" {
  script = alone([:work(1), :acquire(letters), :work(3)])
  expect Survey(script, [ann]).untried == [Untried { target: ann, steps: [2, 3] }]
}

test "a step is tried if it takes a request to another target to get there" {
  script = office([("ann", [:join(bo)]), ("bo", [:acquire(letters)])])
  expect Survey(script, [ann]).untried == [Untried { target: ann, steps: [1] }]
  expect Survey(script, [ann, bo]).untried == [Untried { target: bo, steps: [1] }]
}

test "untried steps go by the script's order, and an unfinished survey has none" {
  script = office([("ann", [:acquire(letters)]), ("bo", [:acquire(letters), :work(2)])])
  survey = Survey(script, [bo, ann, bo])
  expect survey.untried
    == [Untried { target: ann, steps: [1] }, Untried { target: bo, steps: [1, 2] }]
  expect Survey(script, [bo, ann], survey.moves_tried - 1).untried == []
}

// Limits and sizes.

test "a survey finishes if it needs just its limit, and one that stops isn't clean" {
  script = alone([:lock(door), :unlock(door)])
  expect Survey(script, [], 3).is_clean()
  limit = each(0..3)
  stopped = Survey(script, [], limit)
  expect not stopped.is_finished and stopped.moves_tried == limit and not stopped.is_clean()
}

test "a survey that stops before a run's end doesn't list what that run has done so far" {
  steps: List<Step> = [:produce(letters), :lock(door), :wait_for(ready, letters), :unlock(door)]
  script = office([("ann", steps)], has_inbox: true)
  expect told_survey(script, [], 4) == "Stopped at the limit of 4 moves"
  expect Survey(script, [], 5).is_finished
  expect told_survey(script, [], 5) == """
    With no request: ann added to letters without holding door
      ann: produce(letters)
      ann: lock(door)
      ann: wait_for(ready, letters)
      ann: unlock(door)
      ann: finish as completed
    """
}

test "a script with no threads is clean, without a move" {
  expect Survey(Script(), [], 0).is_clean()
}

test "the default limit is 5,000,000 moves" { expect Survey(Script(), []).limit == 5_000_000 }

test "three readers are clean with all as targets, and four with one" {
  (reader_count, target_count) = each((3, 3), (4, 1))
  (script, targets) = (post_office(reader_count), first_threads(target_count))
  expect told_survey(script, targets) == "Every schedule: clean"
  expect told_survey(script, targets, 1) == "Stopped at the limit of 1 move"
  expect not checked_survey(script, targets, 1).is_clean()
}

test "an unfinished survey of a large script reaches the ends of runs" {
  var script = post_office(30)
  _ = script.add_thread("hoarder", [:acquire(buffers)])

  expect headings(script, first_threads(30), 100_000)
    == ["With no request: hoarder still holds 1 of buffers", "Stopped at the limit of 100000 moves"]
}

test "steps that no other thread can see don't multiply the moves" {
  pushes = List.filled(6, Step.push_cleanup(:work(1)))
  script = office([("a", pushes), ("b", pushes), ("c", pushes), ("d", pushes)])
  expect Survey(script, [ann], 100_000).is_clean()
}

test "a long run is wound back without replaying all of it for each request" {
  var steps = List.filled(40_000, Step.test_cancel)
  steps[20] = :lock(door)
  steps[22] = :unlock(door)
  survey = checked_survey(alone(steps), [ann])
  expect found(survey) == [(1, :lock_held(ann, door))]
  expect survey.is_finished and survey.untried.is_empty()
}
