// Cancels one thread at each moment of a run, and collects what each cancellation leaves behind.

import ./events { Outcome, Status }
import ./findings { Finding }
import ./machine { Machine, Schedule }
import ./script { Script, Thread }

pub data Rehearsal {
  target: Thread,
  // What the script leaves behind without the rehearsal's request.
  baseline: List<Finding>,
  // In order of their turns. One that would differ from the last only in its turn is left out.
  trials: List<Trial>,
  // The steps that have no trial after them, in order and numbered from 1. If the script itself
  // cancels the target in a step, or it's stuck or idle in one, they're that step and all later
  // ones.
  untried_steps: List<Size>,
}

// A run in which the target was asked to stop.
pub data Trial {
  // How many turns the machine had taken when the request came, and where the target was then.
  turn: Size,
  steps_begun: Size,
  status: Status,
  // This is none if the target got stuck before it was canceled or ran out of steps. If it got
  // stuck after that, only the findings say so.
  outcome: Outcome?,
  findings: List<Finding>,
}

pub fn Rehearsal.is_clean(self) -> Bool {
  claim result
    == (@baseline.size == 0
      and @untried_steps.size == 0
      and every trial in @trials { trial.findings.size == 0 })

  @baseline.is_empty()
    and @untried_steps.is_empty()
    and @trials.all(trial => trial.findings.is_empty())
}

// Tries a request before each turn of the run, until the target starts to unwind. That covers each
// step that it reaches, and each stage of each of its waits.
pub fn Rehearsal.new(
  script: Script,
  target: Thread,
  schedule: Schedule = :round_robin,
) -> Rehearsal {
  spec step_count = script.threads[target].steps.size

  claim result.target == target and skips_no_step(result.trials) and result.trials.size > 0

  // A clean rehearsal has tried a request before the first step, and after every one.
  claim if result.is_clean() {
    every step in 0..=step_count { has_trial_after(result.trials, step) }
  }

  // It lists each step that it hasn't tried, and no other.
  claim every step: Size {
    result.untried_steps.has(step)
      == (step <= step_count and not has_trial_after(result.trials, step))
  }

  // It never gives up early. A step is untried only if the baseline's run, which goes on to its
  // end, leaves the target canceled or asleep in that step or an earlier one.
  claim last Machine.run_and_audit(ended) returned baseline
    and baseline == result.baseline
    and every step: Size {
      result.untried_steps.has(step)
        == (ended.outcome(target) != :completed and ended.steps_begun(target) <= step <= step_count)
    }

  var machine = Machine(script, schedule), trials = List<Trial>()
  var ending = end_with_request(machine, target)
  while machine.outcome(target) is none {
    invariant machine.outcome(target) is not none or follows_on(machine, target, trials)
    invariant if machine.outcome(target) is some(outcome) {
      first_untried_step(trials) == machine.steps_begun(target) + Int(outcome is :completed)
    }

    invariant every step: Size {
      has_trial_after(trials, step) == (step < first_untried_step(trials))
    }

    if machine.turns > ending.same_until { ending = end_with_request(machine, target) }
    trial = Trial {
      turn: machine.turns,
      steps_begun: machine.steps_begun(target),
      status: machine.status(target),
      outcome: ending.outcome,
      findings: ending.findings,
    }

    if not (trials.last() is some(last) and trial.repeats(last)) { trials.push(trial) }
    if machine.next() is none { break }
  }

  untried_steps = script.step_numbers_from(target, first_untried_step(trials))
  Rehearsal { target, baseline: machine.run_and_audit(), trials, untried_steps }
}

fn first_untried_step(trials: [Trial]) -> Int {
  last = trials.last() else return 0
  last.steps_begun + Int(last.status is :running)
}

// The trials begin before the target's first step, and each is in the same step or the next.
spec fn skips_no_step(trials: [Trial]) -> Bool {
  (if trials.first() is some(first) { first.steps_begun == 0 }) and every at in 1..trials.size {
    0 <= trials[at].steps_begun - trials[at - 1].steps_begun <= 1
  }
}

// Steps are numbered from 1, so a trial after step 0 is one before the target starts.
spec fn has_trial_after(trials: [Trial], step: Int) -> Bool {
  any trial in trials { trial.steps_begun == step and trial.status is :running }
}

// Since the last trial, the target has begun at most one step, and only if it was between steps.
spec fn follows_on(machine: Machine, target: Thread, trials: [Trial]) -> Bool {
  steps_begun = machine.steps_begun(target)
  is_running = machine.status(target) is :running
  last = trials.last() else return steps_begun == 0 and is_running
  if last.status is not :running { return steps_begun == last.steps_begun }
  steps_begun == last.steps_begun + 1 or (steps_begun == last.steps_begun and is_running)
}

fn Trial.repeats(self, other: Trial) -> Bool {
  (@steps_begun, @status, @outcome) == (other.steps_begun, other.status, other.outcome)
    and @findings == other.findings
}

// A pending request changes nothing until it's acted on, so a request at any later turn up to
// `same_until` ends in the same way, and needs no run of its own.
type Ending { outcome: Outcome?, findings: List<Finding>, same_until: Size }

fn end_with_request(take machine: Machine, target: Thread) -> Ending {
  // Whether a request takes back a unit depends on who else is waiting, which any turn can change.
  is_granted = machine.status(target) is :granted(_)
  var same_until = machine.turns
  machine.cancel(target)
  while not is_granted and machine.next() is not none and machine.outcome(target) is none {
    same_until = machine.turns
  }

  findings = machine.run_and_audit()
  Ending { outcome: machine.outcome(target), findings, same_until }
}
