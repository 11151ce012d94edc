// A run, written down so that it can be read and made again.

import ./events { Event, Status }
import ./findings { Finding }
import ./machine { Machine }
import ./script { Script, Thread }

pub type Move = turn(Event) | request(Request)

// A request to cancel a thread, and where that thread was when it came.
pub data Request { target: Thread, steps_begun: Size, status: Status }

// Gives the same turn or request to a machine. Returns false if the turn goes differently there, or
// the request finds its target somewhere else.
pub fn Move.replay(self, edit machine: Machine) -> Bool {
  match self {
    :turn(event) => machine.step(event.thread) == event
    :request(request) => make_request(edit machine, request.target) == request
  }
}

// Replays a run on a new machine, and returns its audit. Returns none if a move goes differently,
// or if some thread can still move at the end.
internal fn audit_after(script: Script, moves: [Move]) -> List<Finding>? {
  var machine = Machine(script)
  if not replay_all(moves, edit machine) or machine.next() is not none { return none }
  machine.run_and_audit()
}

internal fn replay_all(moves: [Move], edit machine: Machine) -> Bool {
  for move in moves {
    if not move.replay(edit machine) { return false }
  }

  true
}

internal fn make_request(edit machine: Machine, target: Thread) -> Request {
  request = Request {
    target,
    steps_begun: machine.steps_begun(target),
    status: machine.status(target),
  }

  machine.cancel(target)
  request
}
