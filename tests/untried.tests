// Rehearsals whose target may not get to the end of its steps.

import orderly { Narrator, Rehearsal }
import ./support/office { alone, ann, careless_locker, door, letters, with_boss }

test "the step in which the script cancels its target is untried, and so are the later ones" {
  script = with_boss(careless_locker)
  rehearsal = Rehearsal(script, ann)
  expect rehearsal.untried_steps == [2, 3, 4, 5] and not rehearsal.is_clean()
  expect Narrator(script).rehearsal(rehearsal) == """
    With no request: clean
    Cancel ann before it starts: clean
    Cancel ann after step 1, work(1): clean
    Not tried: steps 2 to 5 of ann
    """
}

test "a trial inside a step's wait doesn't make that step tried" {
  script = with_boss([:acquire(letters)])
  rehearsal = Rehearsal(script, ann)
  expect rehearsal.untried_steps == [1] and not rehearsal.is_clean()
  expect Narrator(script).rehearsal(rehearsal) == """
    With no request: clean
    Cancel ann before it starts: clean
    Cancel ann in step 1, acquire(letters), waiting to acquire letters: clean
    Not tried: step 1 of ann
    """
}

test "a request of the script's that's never acted on leaves no step untried" {
  script = with_boss([:lock(door), :work(1), :unlock(door)])
  rehearsal = Rehearsal(script, ann)
  expect rehearsal.untried_steps == [] and rehearsal.is_clean()
  expect Narrator(script).rehearsal(rehearsal) == """
    With no request: clean
    Cancel ann before it starts: clean
    Cancel ann after step 1, lock(door): clean
    Cancel ann after step 2, work(1): clean
    Cancel ann after step 3, unlock(door): clean
    """
}

test "a target with no steps has none untried" {
  rehearsal = Rehearsal(with_boss([]), ann)
  expect rehearsal.trials.size == 1 and rehearsal.untried_steps == [] and rehearsal.is_clean()
}

test "the step in which the target is stuck is untried, and so are the later ones" {
  script = alone([:protect, :acquire(letters), :unprotect])
  expect Narrator(script).rehearsal(Rehearsal(script, ann)) == """
    With no request:
      ann is stuck waiting to acquire letters
    Cancel ann before it starts:
      ann is stuck waiting to acquire letters
    Cancel ann after step 1, protect:
      ann is stuck waiting to acquire letters
    Cancel ann in step 2, acquire(letters), waiting to acquire letters:
      ann is stuck waiting to acquire letters
    Not tried: steps 2 to 3 of ann
    """
}

test "a target that cancels itself has untried steps too" {
  rehearsal = Rehearsal(alone([:cancel(ann), :test_cancel]), ann)
  expect rehearsal.untried_steps == [2] and not rehearsal.is_clean()
}
