import orderly { Lock, Narrator, Request, Step }
import ./support/helpers { checked_survey, headings, told_survey }
import ./support/office {
  alone, ann, bo, buffers, door, first_threads, gate, letters, office, post_office, reader, ready,
  sendings, with_boss,
}

test "each finding is told with its example, and then the untried steps" {
  script = alone([:lock(door), :wait(ready), :unlock(door)])
  expect told_survey(script, [ann]) == """
    With no request: ann is stuck waiting on ready
      ann: lock(door)
      ann: wait(ready), sleeps
    With 1 request: ann still holds door
      ann: lock(door)
      ann: wait(ready), sleeps
      Cancel ann in step 2, wait(ready), waiting on ready
      ann: resume, is canceled
      ann: finish as canceled
    Not tried: steps 2 to 3 of ann
    """

  expect told_survey(script, []) == """
    With no request: ann is stuck waiting on ready
      ann: lock(door)
      ann: wait(ready), sleeps
    """
}

test "what the script's own cancel leaves is told as needing no request" {
  steps: List<Step> = [:work(1), :test_cancel, :lock(door), :test_cancel, :unlock(door)]
  expect headings(with_boss(steps), [ann]) == ["With no request: ann still holds door"]
}

test "a survey with no finding may still have an untried step" {
  expect told_survey(with_boss([:acquire(letters)]), [ann]) == "Not tried: step 1 of ann"
}

test "a refusal is told as in an audit" {
  steps: List<Step> = [:push_cleanup(:unlock(door)), :test_cancel, :lock(door), :pop_cleanup]
  expect headings(alone(steps), [ann])
    == ["With 1 request: ann: cleanup unlock(door), refused because it doesn't hold the lock"]
}

test "requests are counted, and each target has its own line of untried steps" {
  script = office([
    ("ann", [:push_cleanup(:unlock(door)), :acquire(letters), :work(3)]),
    ("bo", [:acquire(letters)]),
    ("heir", [:join(ann), :join(bo), :lock(door)]),
  ])

  expect headings(script, [bo, ann]).last_items(3) == [
    "With 2 requests: heir still holds door",
    "Not tried: steps 2 to 3 of ann",
    "Not tried: step 1 of bo",
  ]
}

test "a clean survey is one line, and an unfinished one ends with its limit" {
  script = alone([:test_cancel])
  expect told_survey(script, [ann]) == "Every schedule: clean"
  expect told_survey(script, [ann], 0) == "Stopped at the limit of 0 moves"
  expect told_survey(script, [ann], 1) == "Stopped at the limit of 1 move"
  expect told_survey(alone([:lock(door)]), [ann], 2) == """
    With no request: ann still holds door
      ann: lock(door)
      ann: finish as completed
    Stopped at the limit of 2 moves
    """
}

// If it's canceled, its cleanups take both locks in this order, and then give them up.
fn locks_when_canceled(first: Lock, second: Lock) -> List<Step> {
  pushes: List<Step> = [
    :push_cleanup(:unlock(first)),
    :push_cleanup(:unlock(second)),
    :push_cleanup(:lock(second)),
    :push_cleanup(:lock(first)),
    :test_cancel,
  ]
  pushes + List.filled(4, Step.dismiss_cleanup)
}

fn deadlock(requests: Str) -> List<Text> {
  [
    "With {requests}: ann still holds gate",
    "With {requests}: bo still holds door",
    "With {requests}: ann is stuck waiting to lock door",
    "With {requests}: bo is stuck waiting to lock gate",
  ]
}

test "cleanups that deadlock only under a rare schedule are found" {
  late: List<Step> =
    List.filled(40, Step.work(1)) + [:lock(door), :lock(gate), :unlock(gate), :unlock(door)]
  script = office([("ann", locks_when_canceled(gate, door)), ("bo", late)])
  expect headings(script, [ann]) == deadlock("1 request")
}

test "a deadlock that takes two requests is found only with two targets" {
  script =
    office([("ann", locks_when_canceled(gate, door)), ("bo", locks_when_canceled(door, gate))])
  expect told_survey(script, [ann]) == "Every schedule: clean"
  expect told_survey(script, [ann, ann]) == "Every schedule: clean"
  expect headings(script, [ann, bo]) == deadlock("2 requests")
}

test "a reader that's canceled after its wait leaves another asleep beside the letter" {
  var careless = copy reader
  careless.insert(3, :test_cancel)
  script = office([("ann", careless), ("bo", reader), ("sender", sendings(1))])
  expect headings(script, [ann]) == [
    "With no request: ann is stuck waiting on ready",
    "With no request: bo is stuck waiting on ready",
    "With 1 request: bo is waiting on ready although letters isn't empty",
  ]
}

test "three readers are clean with all as targets, and four with one" {
  (reader_count, target_count) = each((3, 3), (4, 1))
  (script, targets) = (post_office(reader_count), first_threads(target_count))
  expect told_survey(script, targets) == "Every schedule: clean"
  expect told_survey(script, targets, 1) == "Stopped at the limit of 1 move"
  expect not checked_survey(script, targets, 1).is_clean()
}

test "an unfinished survey of a large script reaches the ends of runs" {
  var script = post_office(30)
  _ = script.add_thread("hoarder", [:acquire(buffers)])

  expect headings(script, first_threads(30), 100_000)
    == ["With no request: hoarder still holds 1 of buffers", "Stopped at the limit of 100000 moves"]
}

test "a thread that's stuck regaining its lock is told with its condition" {
  var script = office([("ann", []), ("bo", [])])
  room = script.add_condition("room", door)
  script.add_steps(ann, [:lock(door), :wait(ready), :wait(room), :unlock(door)])
  script.add_steps(bo, [:signal(ready), :lock(door), :signal(ready), :signal(room)])
  lines = headings(script, [])
  expect lines[0] == "With no request: bo still holds door"
  expect lines[1..].sorted() == [
    "With no request: ann is stuck waiting to lock door",
    "With no request: ann is stuck waiting to regain door after a signal, in its wait on ready",
    "With no request: ann is stuck waiting to regain door after a signal, in its wait on room",
  ]
}

test "a request's moment doesn't name the condition twice" {
  script = alone([:lock(door), :wait(ready)])
  request = Request { target: ann, steps_begun: 2, status: :relocking(ready, :signal) }
  expect Narrator(script).move(:request(request))
    == "Cancel ann in step 2, wait(ready), waiting to regain door after a signal"
}
