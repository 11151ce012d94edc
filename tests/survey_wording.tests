import orderly { Narrator, Script, Step, Thread }
import ./office { boss, checked_survey, door, letters, office, ready, worker }

const other = Thread(1)

fn told(script: Script, targets: [Thread], limit: Size = 5_000_000) -> Text {
  Narrator(script).survey(checked_survey(script, targets, limit))
}

// The lines of a survey's text, without its examples.
fn headings(script: Script, targets: [Thread], limit: Size = 5_000_000) -> List<Text> {
  told(script, targets, limit)
    .lines()
    .filter(line => not line.starts_with("  "))
    .map(line => copy line)
}

test "each finding is told with its example, and then the untried steps" {
  script = office([("worker", [:lock(door), :wait(ready), :unlock(door)])])
  expect told(script, [worker]) == """
    With no request: worker is stuck waiting on ready
      worker: lock(door)
      worker: wait(ready), sleeps
    With 1 request: worker still holds door
      worker: lock(door)
      worker: wait(ready), sleeps
      Cancel worker in step 2, wait(ready), waiting on ready
      worker: resume, is canceled
      worker: finish as canceled
    Not tried: steps 2 to 3 of worker
    """

  expect told(script, []) == """
    With no request: worker is stuck waiting on ready
      worker: lock(door)
      worker: wait(ready), sleeps
    """
}

test "what the script's own cancel leaves is told as needing no request" {
  steps: List<Step> = [:work(1), :test_cancel, :lock(door), :test_cancel, :unlock(door)]
  expect headings(office([("worker", steps), ("boss", boss)]), [worker])
    == ["With no request: worker still holds door"]
}

test "a survey with no finding may still have an untried step" {
  expect told(office([("worker", [:acquire(letters)]), ("boss", boss)]), [worker])
    == "Not tried: step 1 of worker"
}

test "a refusal is told as in an audit" {
  steps: List<Step> = [:push_cleanup(:unlock(door)), :test_cancel, :lock(door), :pop_cleanup]
  expect headings(office([("worker", steps)]), [worker])
    == ["With 1 request: worker: cleanup unlock(door), refused because it doesn't hold the lock"]
}

test "requests are counted, and each target has its own line of untried steps" {
  script = office([
    ("worker", [:push_cleanup(:unlock(door)), :acquire(letters), :work(3)]),
    ("other", [:acquire(letters)]),
    ("heir", [:join(worker), :join(other), :lock(door)]),
  ])

  expect headings(script, [other, worker]).last_items(3) == [
    "With 2 requests: heir still holds door",
    "Not tried: steps 2 to 3 of worker",
    "Not tried: step 1 of other",
  ]
}

test "a clean survey is one line, and an unfinished one ends with its limit" {
  script = office([("worker", [:test_cancel])])
  expect told(script, [worker]) == "Every schedule: clean"
  expect told(script, [worker], 0) == "Stopped at the limit of 0 moves"
  expect told(script, [worker], 1) == "Stopped at the limit of 1 move"
  expect told(office([("worker", [:lock(door)])]), [worker], 2) == """
    With no request: worker still holds door
      worker: lock(door)
      worker: finish as completed
    Stopped at the limit of 2 moves
    """
}
