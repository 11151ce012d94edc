// The run that a survey is following. It can be wound back, to go another way from an earlier move.

import ./machine { Fact, Machine }
import ./moves { Move, make_request, replay_all }
import ./script { Script, Thread }

// A move that has yet to be made.
pub type Choice = turn(Thread) | request(Thread)

pub type Trail {
  pub readonly machine: Machine,
  pub readonly moves: List<Move> = [],
  pub readonly request_count: Size = 0,
  // Whether each thread is a target that hasn't had its request.
  is_unasked: SideTable<Thread, Bool>,
  // Earlier machines of this run, oldest first. The first is always the one that it started with.
  checkpoints: List<Checkpoint>,
}

type Checkpoint { depth: Size, machine: Machine }

// Replaying this many moves costs about as much as copying a small machine.
const short_replay = 8

pub fn Trail.new(script: Script, targets: [Thread]) -> Trail {
  var is_unasked = SideTable<Thread, Bool>.filled(script.threads, false)
  for target in targets { is_unasked[target] = true }
  machine = Machine(script)
  Trail { machine, is_unasked, checkpoints: [Checkpoint { depth: 0, machine }] }
}

pub fn Trail.may_request(self, thread: Thread) -> Bool {
  @is_unasked[thread] and @machine.outcome(thread) is none
}

pub fn Trail.snapshot(self) -> List<Fact> { @machine.snapshot(@is_unasked) }

// Returns the first move that can be made, or the first after a given one. The turns come first, by
// thread, and then the requests.
pub fn Trail.next_choice(self, after: Choice? = none) -> Choice? {
  match after {
    none => @turn_from(0) else @request_from(0)
    some(:turn(thread)) => @turn_from(Int(thread) + 1) else @request_from(0)
    some(:request(target)) => @request_from(Int(target) + 1)
  }
}

fn Trail.turn_from(self, first: Size) -> Choice? {
  for index in first..@is_unasked.items.size {
    if @machine.status(Thread(index)).is_ready() { return :turn(Thread(index)) }
  }

  none
}

fn Trail.request_from(self, first: Size) -> Choice? {
  for index in first..@is_unasked.items.size {
    if @may_request(Thread(index)) { return :request(Thread(index)) }
  }

  none
}

// Returns a move that can be made ahead of all others, without changing how any run ends.
pub fn Trail.private_choice(self) -> Choice? { :turn(try @machine.find_private_turn()) }

// Whether no thread can move. The run may end here, or go on with a request.
pub fn Trail.is_at_rest(self) -> Bool { @turn_from(0) is none }

pub fn Trail.make(edit self, choice: Choice) -> Move {
  move: Move = match choice {
    :turn(thread) => :turn(@machine.step(thread) else panic("a chosen thread is ready"))
    :request(target) => {
      @is_unasked[target] = false
      @request_count += 1
      :request(make_request(edit @machine, target))
    }
  }

  @moves.push(move)
  move
}

// Takes back all but the first `depth` moves.
pub fn Trail.rewind(edit self, depth: Size) {
  if depth == @moves.size { return }
  for move in @moves[depth..] {
    if move is :request(request) {
      @is_unasked[request.target] = true
      @request_count -= 1
    }
  }

  @moves.truncate(depth)
  while @checkpoints[@checkpoints.size - 1].depth > depth { _ = @checkpoints.pop() }
  @catch_up()
}

// Remakes the machine from the last checkpoint. A copy at every move wouldn't fit in memory for a
// large script, so this leaves one halfway, another halfway from there, and so on.
fn Trail.catch_up(edit self) {
  var depth = @checkpoints[@checkpoints.size - 1].depth
  @machine = @checkpoints[@checkpoints.size - 1].machine
  while @moves.size - depth > short_replay {
    halfway = (depth + @moves.size) / 2
    retrace(@moves[depth..halfway], edit @machine)
    @checkpoints.push(Checkpoint { depth: halfway, machine: @machine })
    depth = halfway
  }

  retrace(@moves[depth..], edit @machine)
}

fn retrace(moves: [Move], edit machine: Machine) {
  if not replay_all(moves, edit machine) { panic("a run repeats exactly") }
}
