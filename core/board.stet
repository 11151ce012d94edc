// Where every thread stands. A thread's status decides its queue, and the two only change together.

import ./events { Status }
import ./queues { Queues }
import ./script { Condition, Lock, Pool, Script, Thread }

pub type Queue = ready | lock(Lock) | condition(Condition) | pool(Pool) | join(Thread)

// The number of the first queue of each kind. The ready queue is 0.
type Numbering { locks: Int, conditions: Int, pools: Int, joins: Int, count: Int }

pub type Board {
  statuses: List<Status>,
  queues: Queues,
  numbering: Numbering,
  script: Frozen<Script>,
}

// Every thread starts out ready, in the script's order.
pub fn Board.new(script: Frozen<Script>) -> Board {
  thread_count = script.threads.size
  numbering = Numbering(script)
  var board = Board {
    statuses: List.filled(thread_count, Status.running),
    queues: Queues(thread_count, numbering.count),
    numbering,
    script,
  }

  for index in 0..thread_count { board.move(Thread(index), :running) }
  board
}

pub fn Board.status(self, thread: Thread) -> Status { @statuses[Int(thread)] }

// Returns the thread that has been in the queue longest.
pub fn Board.first(self, queue: Queue) -> Thread? {
  Thread(try @queues.first(@numbering.of_queue(queue)))
}

// Gives a thread a status, and puts it at the back of that status's queue.
pub fn Board.move(edit self, thread: Thread, status: Status) {
  @statuses[Int(thread)] = status
  if @queue_for(status) is some(queue) {
    @queues.move_to_back(u32(thread), @numbering.of_queue(queue))
  } else {
    @queues.remove(u32(thread))
  }
}

// Gives a thread another status that has the same queue, in which it keeps its place.
pub fn Board.relabel(edit self, thread: Thread, status: Status) {
  require @queue_for(status) == @queue_for(@status(thread))

  @statuses[Int(thread)] = status
}

fn Board.queue_for(self, status: Status) -> Queue? {
  match status {
    :running | :woken(_, _) | :granted(_) | :joined(_) | :interrupted => :ready
    :locking(lock) => :lock(lock)
    :waiting(condition) => :condition(condition)
    :relocking(condition, _) => :lock(@script.conditions[condition].lock)
    :acquiring(pool) => :pool(pool)
    :joining(target) => :join(target)
    :finished => none
  }
}

fn Numbering.new(script: Script) -> Numbering {
  locks = 1
  conditions = locks + script.locks.size
  pools = conditions + script.conditions.size
  joins = pools + script.pools.size
  Numbering { locks, conditions, pools, joins, count: joins + script.threads.size }
}

fn Numbering.of_queue(self, queue: Queue) -> Int {
  match queue {
    :ready => 0
    :lock(lock) => @locks + Int(lock)
    :condition(condition) => @conditions + Int(condition)
    :pool(pool) => @pools + Int(pool)
    :join(target) => @joins + Int(target)
  }
}
