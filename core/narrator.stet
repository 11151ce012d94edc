// Puts events, findings, rehearsals and surveys into words, with a script's names for its handles.

import ./events { Action, Effect, Event, Misuse, Status }
import ./findings { Finding }
import ./moves { Move }
import ./rehearsal { Rehearsal }
import ./script { Script, Step, Thread }
import ./survey { Example, Survey }

pub type Narrator { script: read Script }

pub fn Narrator.new(script: Script) -> Narrator { Narrator { script } }

// Returns a line for the baseline and for each trial, with their findings indented below them. A
// last line gives the steps that weren't tried, if there are any.
pub fn Narrator.rehearsal(self, rehearsal: Rehearsal) -> Text {
  var text = @section("With no request", rehearsal.baseline)
  for trial in rehearsal.trials {
    heading = @request(rehearsal.target, trial.steps_begun, trial.status)
    text.add("\n{@section(heading, trial.findings)}")
  }

  if @not_tried(rehearsal.target, rehearsal.untried_steps) is some(line) { text.add("\n{line}") }
  text
}

// Returns a line for each finding, with its example indented below it, or else the first finding
// that had the same run. The last lines give the steps that weren't tried, or say that the survey
// is unfinished.
pub fn Narrator.survey(self, survey: Survey) -> Text {
  if survey.is_clean() { return "Every schedule: clean" }
  var first_findings = Map<Frozen<List<Move>>, Finding>(), parts = List<Text>()
  for example in survey.examples {
    parts.push(@heading(example))
    if first_findings.get(example.moves) is some(first) {
      parts.push("  Same run as: {@finding(first)}")
    } else {
      first_findings[example.moves] = example.finding
      for move in example.moves { parts.push("  {@move(move)}") }
    }
  }

  parts.append(survey.untried.filter_map(untried => @not_tried(untried.target, untried.steps)))
  if not survey.is_finished {
    parts.push("Stopped at the limit of {counted(survey.limit, "move")}")
  }

  parts.join("\n")
}

fn Narrator.heading(self, example: Example) -> Text {
  requests = if example.request_count == 0 {
    "no request"
  } else {
    counted(example.request_count, "request")
  }

  "With {requests}: {@finding(example.finding)}"
}

// Unlike `with_noun`, this puts no commas in the number.
fn counted(count: Size, noun: Str) -> Text {
  if count == 1 { "1 {noun}" } else { "{count} {noun}s" }
}

fn Narrator.not_tried(self, target: Thread, untried_steps: [Size]) -> Text? {
  (first, last) = (try untried_steps.first(), try untried_steps.last())
  steps = if first == last { "step {first}" } else { "steps {first} to {last}" }
  "Not tried: {steps} of {target.name}"
}

fn Narrator.section(self, heading: Str, findings: [Finding]) -> Text {
  if findings.is_empty() { return "{heading}: clean" }
  "{heading}:" + findings.map(finding => "\n  {@finding(finding)}").join("")
}

pub fn Narrator.move(self, move: Move) -> Text {
  match move {
    :turn(event) => @event(event)
    :request(request) => @request(request.target, request.steps_begun, request.status)
  }
}

fn Narrator.request(self, target: Thread, steps_begun: Size, status: Status) -> Text {
  "Cancel {target.name} {@moment(target, steps_begun, status)}"
}

// Steps are numbered from 1.
fn Narrator.moment(self, target: Thread, number: Size, status: Status) -> Text {
  if number == 0 { return "before it starts" }
  step = "step {number}, {@step(target.steps[number - 1])}"
  if status is :running { "after {step}" } else { "in {step}, {@status(status)}" }
}

pub fn Narrator.finding(self, finding: Finding) -> Text {
  match finding {
    :lock_held(thread, lock) => "{thread.name} still holds {lock.name}"
    :units_held(thread, pool, count) => "{thread.name} still holds {count} of {pool.name}"
    :sections_open(thread, count) =>
      "{thread.name} left {count} protected {if count == 1 { "section" } else { "sections" }} open"
    :stuck(thread, status) if status is :relocking(condition, _) =>
      "{thread.name} is stuck {@status(status)}, in its wait on {condition.name}"
    :stuck(thread, status) => "{thread.name} is stuck {@status(status)}"
    :missed_wakeup(thread, condition, pool) =>
      "{thread.name} is waiting on {condition.name} although {pool.name} isn't empty"
    :refused(thread, action, misuse) => @event(Event { thread, action, effect: :refused(misuse) })
    :units_thrown_away(thread, pool, count) => "{thread.name} threw away {count} of {pool.name}"
    :unlocked_addition(thread, pool, lock) =>
      "{thread.name} added to {pool.name} without holding {lock.name}"
  }
}

pub fn Narrator.event(self, event: Event) -> Text {
  "{event.thread.name}: {@action(event.action)}{effect_suffix(event.effect)}"
}

fn Narrator.action(self, action: Action) -> Text {
  match action {
    :step(step) => @step(step)
    :resume => "resume"
    :cleanup(cleanup) => "cleanup {@step(cleanup.step())}"
    :destroy(local, value) => "destroy {local.name} = {value}"
    :finish(outcome) => "finish as {outcome}"
  }
}

fn effect_suffix(effect: Effect) -> Text {
  match effect {
    :done => ""
    :slept => ", sleeps"
    :joined(outcome) => ", finds it {outcome}"
    :canceled => ", is canceled"
    :refused(misuse) => ", refused because {reason(misuse)}"
  }
}

table reason(misuse: Misuse) -> Str {
  :lock_already_held => "it already holds the lock"
  :lock_not_held     => "it doesn't hold the lock"
  :unit_not_held     => "it holds none"
  :no_open_section   => "no protected section is open"
  :no_cleanup        => "no cleanup is registered"
  :joins_itself      => "it would wait for itself"
}

fn Narrator.status(self, status: Status) -> Text {
  match status {
    :running | :interrupted | :finished => "{status}"
    :locking(lock) => "waiting to lock {lock.name}"
    :waiting(condition) => "waiting on {condition.name}"
    :relocking(condition, wakeup) => "waiting to regain {condition.lock.name} after a {wakeup}"
    :woken(_, wakeup) => "woken by a {wakeup}"
    :acquiring(pool) => "waiting to acquire {pool.name}"
    :granted(pool) => "woken for one of {pool.name}"
    :joining(thread) => "waiting to join {thread.name}"
    :joined(thread) => "woken by the end of {thread.name}"
  }
}

fn Narrator.step(self, step: Step) -> Text {
  decreases Int(step is :push_cleanup(_))

  match step {
    :test_cancel | :protect | :unprotect | :pop_cleanup | :dismiss_cleanup | :work(_) => "{step}"
    :lock(lock) => "lock({lock.name})"
    :unlock(lock) => "unlock({lock.name})"
    :wait(condition) => "wait({condition.name})"
    :wait_for(condition, pool) => "wait_for({condition.name}, {pool.name})"
    :signal(condition) => "signal({condition.name})"
    :broadcast(condition) => "broadcast({condition.name})"
    :produce(pool) => "produce({pool.name})"
    :acquire(pool) => "acquire({pool.name})"
    :release(pool) => "release({pool.name})"
    :consume(pool) => "consume({pool.name})"
    :join(thread) => "join({thread.name})"
    :cancel(thread) => "cancel({thread.name})"
    :push_cleanup(cleanup) => "push_cleanup({@step(cleanup.step())})"
    :set_local(local, value) => "set_local({local.name}, {value})"
    :clear_local(local) => "clear_local({local.name})"
  }
}
