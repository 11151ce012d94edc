// Where every thread stands. A thread's status decides its queue, and the two only change together.

import ./events { Status }
import ./queues { Queues }
import ./script { Condition, Lock, Pool, Script, Thread }

pub type Queue = ready | lock(Lock) | condition(Condition) | pool(Pool)

pub type Board { statuses: List<Status>, queues: Queues, script: Frozen<Script> }

// Every thread starts out ready, in the script's order.
pub fn Board.new(script: Frozen<Script>) -> Board {
  thread_count = script.threads.size
  queue_count = 1 + script.locks.size + script.conditions.size + script.pools.size
  var board = Board {
    statuses: List.filled(thread_count, Status.running),
    queues: Queues(thread_count, queue_count),
    script,
  }

  for index in 0..thread_count { board.move(Thread(index), :running) }
  board
}

pub fn Board.status(self, thread: Thread) -> Status { @statuses[Int(thread)] }

// Returns the thread that has been in the queue longest.
pub fn Board.first(self, queue: Queue) -> Thread? { Thread(try @queues.first(@number_of(queue))) }

// Gives a thread a status, and puts it at the back of that status's queue.
pub fn Board.move(edit self, thread: Thread, status: Status) {
  @statuses[Int(thread)] = status
  if @queue_for(status) is some(queue) {
    @queues.move_to_back(u32(thread), @number_of(queue))
  } else {
    @queues.remove(u32(thread))
  }
}

// Gives a thread another status that has the same queue, in which it keeps its place.
pub fn Board.relabel(edit self, thread: Thread, status: Status) {
  require @queue_for(status) == @queue_for(@status(thread))

  @statuses[Int(thread)] = status
}

fn Board.queue_for(self, status: Status) -> Queue? {
  match status {
    :running | :woken(_, _) | :granted(_) | :interrupted => :ready
    :locking(lock) => :lock(lock)
    :waiting(condition) => :condition(condition)
    :relocking(condition, _) => :lock(@script.conditions[condition].lock)
    :acquiring(pool) => :pool(pool)
    :finished => none
  }
}

fn Board.number_of(self, queue: Queue) -> Int {
  match queue {
    :ready => 0
    :lock(lock) => 1 + Int(lock)
    :condition(condition) => 1 + @script.locks.size + Int(condition)
    :pool(pool) => 1 + @script.locks.size + @script.conditions.size + Int(pool)
  }
}
