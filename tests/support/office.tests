// The scripts that surveys are tested on.

import orderly { Condition, Lock, Machine, Narrator, Pool, Script, Step, Survey, Thread }

pub const door = Lock(0)
pub const gate = Lock(1)
pub const ready = Condition(0)
pub const buffers = Pool(0)
pub const letters = Pool(1)

// The first thread, in a script that has one of this name.
pub const worker = Thread(0)
pub const boss: List<Step> = [:cancel(worker), :join(worker)]

pub const reader: List<Step> = [
  :lock(door),
  :push_cleanup(:unlock(door)),
  :wait_for(ready, letters),
  :acquire(letters),
  :pop_cleanup,
  :consume(letters),
]

pub const taker: List<Step> = [:acquire(letters), :consume(letters)]

pub fn sendings(count: Size) -> List<Step> {
  sending: List<Step> = [:lock(door), :produce(letters), :signal(ready), :unlock(door)]
  List.filled(count, sending).join([])
}

// The readers come first, and then a sender with a letter for each.
pub fn post_office(reader_count: Size) -> Script {
  var script = office([])
  for _ in 0..reader_count { _ = script.add_thread("reader", reader) }
  _ = script.add_thread("sender", sendings(reader_count))
  script
}

pub fn first_threads(count: Size) -> List<Thread> { List.filled_by(count, index => Thread(index)) }

pub fn office(threads: [(Str, [Step])], buffer_count: u32 = 1, has_inbox: Bool = false) -> Script {
  var script = Script()
  _ = script.add_lock("door")
  _ = script.add_lock("gate")
  _ = script.add_condition("ready", door)
  _ = script.add_pool("buffers", buffer_count)
  _ = script.add_pool("letters", is_inbox: has_inbox)
  handles = threads.map(((name, _)) => script.add_thread(name))
  for index, (_, steps) in threads { script.add_steps(handles[index], steps) }
  script
}

// `letters` is an inbox, and `buffers` is unmarked. Both start empty.
pub fn with_inbox(threads: [(Str, [Step])]) -> Script {
  office(threads, buffer_count: 0, has_inbox: true)
}

pub fn audit(script: Script) -> List<Text> {
  var machine = Machine(script)
  machine.run_and_audit().map(finding => Narrator(script).finding(finding))
}

// Returns a survey, once each of its examples has been replayed.
pub fn checked_survey(script: Script, targets: [Thread], limit: Size = 5_000_000) -> Survey {
  survey = Survey(script, targets, limit)
  for example in survey.examples {
    var machine = Machine(script), asked = List<Thread>()
    for move in example.moves {
      if move is :request(request) {
        expect targets.has(request.target) and not asked.has(request.target)
        expect machine.outcome(request.target) is none
        asked.push(request.target)
      }

      expect move.replay(edit machine)
    }

    expect asked.size == example.request_count
    expect machine.next() is none and machine.run_and_audit().has(example.finding)
  }

  survey
}

pub fn told(script: Script, targets: [Thread], limit: Size = 5_000_000) -> Text {
  Narrator(script).survey(checked_survey(script, targets, limit))
}

// The lines of a survey's text, without its examples.
pub fn headings(script: Script, targets: [Thread], limit: Size = 5_000_000) -> List<Text> {
  told(script, targets, limit)
    .lines()
    .filter(line => not line.starts_with("  "))
    .map(line => copy line)
}
