// Rehearsals whose target never gets to the end of its steps.

import orderly { Lock, Narrator, Pool, Rehearsal, Script, Step, Thread }

const worker = Thread(0)
const door = Lock(0)
const jobs = Pool(0)

fn alone(steps: [Step]) -> Script {
  var script = Script()
  _ = script.add_lock("door")
  _ = script.add_pool("jobs")
  _ = script.add_thread("worker", steps)
  script
}

fn with_boss(steps: [Step]) -> Script {
  var script = alone(steps)
  _ = script.add_thread("boss", [:cancel(worker), :join(worker)])
  script
}

test "the step in which the script cancels its target is untried, and so are the later ones" {
  script = with_boss([:work(1), :test_cancel, :lock(door), :test_cancel, :unlock(door)])
  rehearsal = Rehearsal(script, worker)
  expect not rehearsal.is_clean()
  expect Narrator(script).rehearsal(rehearsal) == """
    With no request: clean
    Cancel worker before it starts: clean
    Cancel worker after step 1, work(1): clean
    Not tried: steps 2 to 5 of worker
    """
}

test "a trial inside a step's wait doesn't make that step tried" {
  script = with_boss([:acquire(jobs)])
  rehearsal = Rehearsal(script, worker)
  expect not rehearsal.is_clean()
  expect Narrator(script).rehearsal(rehearsal) == """
    With no request: clean
    Cancel worker before it starts: clean
    Cancel worker in step 1, acquire(jobs), waiting to acquire jobs: clean
    Not tried: step 1 of worker
    """
}
