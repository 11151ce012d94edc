import orderly { Event, Machine, Move, Request, Script, Status }
import ./support/office { ann, buffers, office }

const falls_asleep: Move =
  :turn(Event { thread: ann, action: :step(:acquire(buffers)), effect: :slept })

fn with_buffers(count: u32) -> Script {
  office([("ann", [:acquire(buffers), :consume(buffers)])], buffer_count: count)
}

fn request(steps_begun: Size, status: Status) -> Move {
  :request(Request { target: ann, steps_begun, status })
}

test "replaying a move gives a machine its turn or its request" {
  var machine = Machine(with_buffers(0))
  expect falls_asleep.replay(edit machine) and machine.status(ann) == :acquiring(buffers)
  expect request(1, :acquiring(buffers)).replay(edit machine) and machine.outcome(ann) == :canceled
}

test "a replay says when a move goes differently" {
  var machine = Machine(with_buffers(1))
  expect not each(falls_asleep, request(1, :running), request(0, :interrupted)).replay(edit machine)
}
