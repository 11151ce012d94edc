// The run that a survey is following. It can be wound back, to go another way from an earlier move.

import ./machine { Fact, Machine }
import ./moves { Move, make_request, replay_all }
import ./script { Script, Thread }

// A move that has yet to be made. The turns are numbered first, by thread, and then the requests.
pub type Choice = distinct Int

pub type Trail {
  pub readonly machine: Machine,
  pub readonly moves: List<Move> = [],
  pub readonly request_count: Size = 0,
  // Whether each thread is a target that hasn't had its request.
  is_unasked: SideTable<Thread, Bool>,
  // Earlier machines of this run, oldest first. The first is always the one that it started with.
  checkpoints: List<Checkpoint>,
}

type Checkpoint { depth: Size, machine: Machine }

// Replaying this many moves costs about as much as copying a small machine.
const short_replay = 8

pub fn Trail.new(script: Script, targets: [Thread]) -> Trail {
  var is_unasked = SideTable<Thread, Bool>.filled(script.threads, false)
  for target in targets { is_unasked[target] = true }
  machine = Machine(script)
  Trail { machine, is_unasked, checkpoints: [Checkpoint { depth: 0, machine }] }
}

pub fn Trail.may_request(self, thread: Thread) -> Bool {
  @is_unasked[thread] and @machine.outcome(thread) is none
}

pub fn Trail.snapshot(self) -> List<Fact> { @machine.snapshot(@is_unasked) }

// Returns the first move that can be made, or the first after a given one.
pub fn Trail.next_choice(self, after: Choice? = none) -> Choice? {
  thread_count = @is_unasked.items.size
  first = if after is some(choice) { Int(choice) + 1 } else { 0 }
  for number in first..2 * thread_count {
    is_possible = if number < thread_count {
      @machine.status(Thread(number)).is_ready()
    } else {
      @may_request(Thread(number - thread_count))
    }

    if is_possible { return Choice(number) }
  }

  none
}

// Returns a move that can be made ahead of all others, without changing how any run ends.
pub fn Trail.private_choice(self) -> Choice? { Choice(Int(try @machine.find_private_turn())) }

// Whether no thread can move. The run may end here, or go on with a request.
pub fn Trail.is_at_rest(self) -> Bool {
  not (@next_choice() is some(choice) and Int(choice) < @is_unasked.items.size)
}

pub fn Trail.make(edit self, choice: Choice) -> Move {
  (number, thread_count) = (Int(choice), @is_unasked.items.size)
  move: Move = if number < thread_count {
    :turn(@machine.step(Thread(number)) else panic("a chosen thread is ready"))
  } else {
    target = Thread(number - thread_count)
    @is_unasked[target] = false
    @request_count += 1
    :request(make_request(edit @machine, target))
  }

  @moves.push(move)
  move
}

// Takes back all but the first `depth` moves.
pub fn Trail.rewind(edit self, depth: Size) {
  if depth == @moves.size { return }
  for move in @moves[depth..] {
    if move is :request(request) {
      @is_unasked[request.target] = true
      @request_count -= 1
    }
  }

  @moves.truncate(depth)
  while @checkpoints[@checkpoints.size - 1].depth > depth { _ = @checkpoints.pop() }
  @catch_up()
}

// Remakes the machine from the last checkpoint. A copy at every move wouldn't fit in memory for a
// large script, so this leaves one halfway, another halfway from there, and so on.
fn Trail.catch_up(edit self) {
  var depth = @checkpoints[@checkpoints.size - 1].depth
  @machine = @checkpoints[@checkpoints.size - 1].machine
  while @moves.size - depth > short_replay {
    halfway = (depth + @moves.size) / 2
    retrace(@moves[depth..halfway], edit @machine)
    @checkpoints.push(Checkpoint { depth: halfway, machine: @machine })
    depth = halfway
  }

  retrace(@moves[depth..], edit @machine)
}

fn retrace(moves: [Move], edit machine: Machine) {
  if not replay_all(moves, edit machine) { panic("a run repeats exactly") }
}
