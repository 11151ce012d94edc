// Ways to run a script, and to read what came of it.

import orderly { Cleanup, Effect, Event, Finding, Machine, Narrator, Script, Survey, Thread }

// Runs one thread until it's finished or asleep.
pub fn run_alone(edit machine: Machine, thread: Thread) -> ignorable List<Event> {
  var events = List<Event>()
  while machine.step(thread) is some(event) { events.push(event) }
  events
}

pub fn effects(events: [Event]) -> List<Effect> { events.map(event => event.effect) }

pub fn cleanups(events: [Event]) -> List<Cleanup> {
  events.filter_map(event => if event.action is :cleanup(cleanup) { some(cleanup) } else { none })
}

pub fn audit(script: Script) -> List<Finding> {
  var machine = Machine(script)
  machine.run_and_audit()
}

pub fn told_audit(script: Script) -> List<Text> {
  audit(script).map(finding => Narrator(script).finding(finding))
}

// Returns a survey, once each of its examples has been replayed.
pub fn checked_survey(script: Script, targets: [Thread], limit: Size = 5_000_000) -> Survey {
  survey = Survey(script, targets, limit)
  for example in survey.examples {
    var machine = Machine(script), asked = List<Thread>()
    for move in example.moves {
      if move is :request(request) {
        expect targets.has(request.target) and not asked.has(request.target)
        expect machine.outcome(request.target) is none
        asked.push(request.target)
      }

      expect move.replay(edit machine)
    }

    expect asked.size == example.request_count
    expect machine.next() is none and machine.run_and_audit().has(example.finding)
  }

  survey
}

pub fn told_survey(script: Script, targets: [Thread], limit: Size = 5_000_000) -> Text {
  Narrator(script).survey(checked_survey(script, targets, limit))
}

// The lines of a survey's text, without its examples.
pub fn headings(script: Script, targets: [Thread], limit: Size = 5_000_000) -> List<Text> {
  told_survey(script, targets, limit)
    .lines()
    .filter(line => not line.starts_with("  "))
    .map(line => copy line)
}
