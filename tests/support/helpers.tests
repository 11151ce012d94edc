import orderly { Cleanup, Effect, Event, Machine, Thread }

// Runs one thread until it's finished or asleep.
pub fn run_alone(edit machine: Machine, thread: Thread) -> ignorable List<Event> {
  var events = List<Event>()
  while machine.step(thread) is some(event) { events.push(event) }
  events
}

pub fn effects(events: [Event]) -> List<Effect> { events.map(event => event.effect) }

pub fn cleanups(events: [Event]) -> List<Cleanup> {
  events.filter_map(event => if event.action is :cleanup(cleanup) { some(cleanup) } else { none })
}
