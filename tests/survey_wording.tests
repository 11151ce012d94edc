import orderly { Lock, Narrator, Request, Script, Step, Thread }
import ./support/office {
  boss, buffers, checked_survey, door, first_threads, gate, headings, letters, office, post_office,
  reader, ready, sendings, told, worker,
}

const other = Thread(1)

test "each finding is told with its example, and then the untried steps" {
  script = office([("worker", [:lock(door), :wait(ready), :unlock(door)])])
  expect told(script, [worker]) == """
    With no request: worker is stuck waiting on ready
      worker: lock(door)
      worker: wait(ready), sleeps
    With 1 request: worker still holds door
      worker: lock(door)
      worker: wait(ready), sleeps
      Cancel worker in step 2, wait(ready), waiting on ready
      worker: resume, is canceled
      worker: finish as canceled
    Not tried: steps 2 to 3 of worker
    """

  expect told(script, []) == """
    With no request: worker is stuck waiting on ready
      worker: lock(door)
      worker: wait(ready), sleeps
    """
}

test "what the script's own cancel leaves is told as needing no request" {
  steps: List<Step> = [:work(1), :test_cancel, :lock(door), :test_cancel, :unlock(door)]
  expect headings(office([("worker", steps), ("boss", boss)]), [worker])
    == ["With no request: worker still holds door"]
}

test "a survey with no finding may still have an untried step" {
  expect told(office([("worker", [:acquire(letters)]), ("boss", boss)]), [worker])
    == "Not tried: step 1 of worker"
}

test "a refusal is told as in an audit" {
  steps: List<Step> = [:push_cleanup(:unlock(door)), :test_cancel, :lock(door), :pop_cleanup]
  expect headings(office([("worker", steps)]), [worker])
    == ["With 1 request: worker: cleanup unlock(door), refused because it doesn't hold the lock"]
}

test "requests are counted, and each target has its own line of untried steps" {
  script = office([
    ("worker", [:push_cleanup(:unlock(door)), :acquire(letters), :work(3)]),
    ("other", [:acquire(letters)]),
    ("heir", [:join(worker), :join(other), :lock(door)]),
  ])

  expect headings(script, [other, worker]).last_items(3) == [
    "With 2 requests: heir still holds door",
    "Not tried: steps 2 to 3 of worker",
    "Not tried: step 1 of other",
  ]
}

test "a clean survey is one line, and an unfinished one ends with its limit" {
  script = office([("worker", [:test_cancel])])
  expect told(script, [worker]) == "Every schedule: clean"
  expect told(script, [worker], 0) == "Stopped at the limit of 0 moves"
  expect told(script, [worker], 1) == "Stopped at the limit of 1 move"
  expect told(office([("worker", [:lock(door)])]), [worker], 2) == """
    With no request: worker still holds door
      worker: lock(door)
      worker: finish as completed
    Stopped at the limit of 2 moves
    """
}

// If it's canceled, its cleanups take both locks in this order, and then give them up.
fn locks_when_canceled(first: Lock, second: Lock) -> List<Step> {
  pushes: List<Step> = [
    :push_cleanup(:unlock(first)),
    :push_cleanup(:unlock(second)),
    :push_cleanup(:lock(second)),
    :push_cleanup(:lock(first)),
    :test_cancel,
  ]
  pushes + List.filled(4, Step.dismiss_cleanup)
}

fn deadlock(requests: Str) -> List<Text> {
  [
    "With {requests}: worker still holds gate",
    "With {requests}: other still holds door",
    "With {requests}: worker is stuck waiting to lock door",
    "With {requests}: other is stuck waiting to lock gate",
  ]
}

test "cleanups that deadlock only under a rare schedule are found" {
  late: List<Step> =
    List.filled(40, Step.work(1)) + [:lock(door), :lock(gate), :unlock(gate), :unlock(door)]
  script = office([("worker", locks_when_canceled(gate, door)), ("other", late)])
  expect headings(script, [worker]) == deadlock("1 request")
}

test "a deadlock that takes two requests is found only with two targets" {
  script = office([
    ("worker", locks_when_canceled(gate, door)),
    ("other", locks_when_canceled(door, gate)),
  ])
  expect told(script, [worker]) == "Every schedule: clean"
  expect told(script, [worker, worker]) == "Every schedule: clean"
  expect headings(script, [worker, other]) == deadlock("2 requests")
}

test "a reader that's canceled after its wait leaves another asleep beside the letter" {
  var careless = copy reader
  careless.insert(3, :test_cancel)
  script = office([("ann", careless), ("bo", reader), ("sender", sendings(1))])
  expect headings(script, [Thread(0)]) == [
    "With no request: ann is stuck waiting on ready",
    "With no request: bo is stuck waiting on ready",
    "With 1 request: bo is waiting on ready although letters isn't empty",
  ]
}

test "three readers are clean with all as targets, and four with one" {
  (reader_count, target_count) = each((3, 3), (4, 1))
  (script, targets) = (post_office(reader_count), first_threads(target_count))
  expect told(script, targets) == "Every schedule: clean"
  expect told(script, targets, 1) == "Stopped at the limit of 1 move"
  expect not checked_survey(script, targets, 1).is_clean()
}

test "an unfinished survey of a large script reaches the ends of runs" {
  var script = post_office(30)
  _ = script.add_thread("hoarder", [:acquire(buffers)])

  expect headings(script, first_threads(30), 100_000)
    == ["With no request: hoarder still holds 1 of buffers", "Stopped at the limit of 100000 moves"]
}

test "a thread that's stuck regaining its lock is told with its condition" {
  var script = office([("worker", []), ("other", [])])
  room = script.add_condition("room", door)
  script.add_steps(worker, [:lock(door), :wait(ready), :wait(room), :unlock(door)])
  script.add_steps(other, [:signal(ready), :lock(door), :signal(ready), :signal(room)])
  lines = headings(script, [])
  expect lines[0] == "With no request: other still holds door"
  expect lines[1..].sorted() == [
    "With no request: worker is stuck waiting to lock door",
    "With no request: worker is stuck waiting to regain door after a signal, in its wait on ready",
    "With no request: worker is stuck waiting to regain door after a signal, in its wait on room",
  ]
}

test "a request's moment doesn't name the condition twice" {
  script = office([("worker", [:lock(door), :wait(ready)])])
  request = Request { target: worker, steps_begun: 2, status: :relocking(ready, :signal) }
  expect Narrator(script).move(:request(request))
    == "Cancel worker in step 2, wait(ready), waiting to regain door after a signal"
}
