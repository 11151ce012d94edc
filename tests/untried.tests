// Rehearsals whose target may not get to the end of its steps.

import orderly { Lock, Narrator, Pool, Rehearsal, Script, Step, Thread }

const worker = Thread(0)
const door = Lock(0)
const jobs = Pool(0)

fn alone(steps: [Step]) -> Script {
  var script = Script()
  _ = script.add_lock("door")
  _ = script.add_pool("jobs")
  _ = script.add_thread("worker", steps)
  script
}

fn with_boss(steps: [Step]) -> Script {
  var script = alone(steps)
  _ = script.add_thread("boss", [:cancel(worker), :join(worker)])
  script
}

test "the step in which the script cancels its target is untried, and so are the later ones" {
  script = with_boss([:work(1), :test_cancel, :lock(door), :test_cancel, :unlock(door)])
  rehearsal = Rehearsal(script, worker)
  expect rehearsal.untried_steps == [2, 3, 4, 5] and not rehearsal.is_clean()
  expect Narrator(script).rehearsal(rehearsal) == """
    With no request: clean
    Cancel worker before it starts: clean
    Cancel worker after step 1, work(1): clean
    Not tried: steps 2 to 5 of worker
    """
}

test "a trial inside a step's wait doesn't make that step tried" {
  script = with_boss([:acquire(jobs)])
  rehearsal = Rehearsal(script, worker)
  expect rehearsal.untried_steps == [1] and not rehearsal.is_clean()
  expect Narrator(script).rehearsal(rehearsal) == """
    With no request: clean
    Cancel worker before it starts: clean
    Cancel worker in step 1, acquire(jobs), waiting to acquire jobs: clean
    Not tried: step 1 of worker
    """
}

test "a request of the script's that's never acted on leaves no step untried" {
  script = with_boss([:lock(door), :work(1), :unlock(door)])
  rehearsal = Rehearsal(script, worker)
  expect rehearsal.untried_steps == [] and rehearsal.is_clean()
  expect Narrator(script).rehearsal(rehearsal) == """
    With no request: clean
    Cancel worker before it starts: clean
    Cancel worker after step 1, lock(door): clean
    Cancel worker after step 2, work(1): clean
    Cancel worker after step 3, unlock(door): clean
    """
}

test "a target with no steps has none untried" {
  rehearsal = Rehearsal(with_boss([]), worker)
  expect rehearsal.trials.size == 1 and rehearsal.untried_steps == [] and rehearsal.is_clean()
}

test "the step in which the target is stuck is untried, and so are the later ones" {
  script = alone([:protect, :acquire(jobs), :unprotect])
  expect Narrator(script).rehearsal(Rehearsal(script, worker)) == """
    With no request:
      worker is stuck waiting to acquire jobs
    Cancel worker before it starts:
      worker is stuck waiting to acquire jobs
    Cancel worker after step 1, protect:
      worker is stuck waiting to acquire jobs
    Cancel worker in step 2, acquire(jobs), waiting to acquire jobs:
      worker is stuck waiting to acquire jobs
    Not tried: steps 2 to 3 of worker
    """
}

test "a target that cancels itself has untried steps too" {
  rehearsal = Rehearsal(alone([:cancel(worker), :test_cancel]), worker)
  expect rehearsal.untried_steps == [2] and not rehearsal.is_clean()
}
