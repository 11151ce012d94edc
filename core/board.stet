// Where every thread stands. A thread's status decides its queue, and the two only change together.

import ./events { Status }
import ./queues { Queues }
import ./script { Condition, Lock, Pool, Script, Thread }

pub type Queue = ready | lock(Lock) | condition(Condition) | pool(Pool) | join(Thread)

// The number of the first queue of each kind. The ready queue is 0.
type Numbering { locks: Int, conditions: Int, pools: Int, joins: Int, count: Int }
  where 0 < locks <= conditions <= pools <= joins <= count

pub type Board {
  internal readonly statuses: List<Status>,
  queues: Queues,
  numbering: Numbering,
  internal readonly script: Frozen<Script>,
}
  claim @queues.member_count == @statuses.size and @statuses.size == @script.threads.size
  claim every index, status in @statuses { @is_queued_for(index, status) }

// Every thread starts out ready, in the script's order.
pub fn Board.new(script: Frozen<Script>) -> Board {
  claim identical(result.script, script)
  claim result.statuses.size == script.threads.size
  claim every status in result.statuses { status is :running }

  thread_count = script.threads.size
  numbering = Numbering(script)
  var board = Board {
    statuses: List.filled(thread_count, Status.finished),
    queues: Queues(thread_count, numbering.count),
    numbering,
    script,
  }

  for index in 0..thread_count { board.move(Thread(index), :running) }
  board
}

pub fn Board.status(self, thread: Thread) -> Status { @statuses[Int(thread)] }

// Returns the thread that has been in the queue longest.
pub fn Board.first(self, queue: Queue) -> Thread? {
  claim if result is some(first) {
    Int(first) < @statuses.size and queue_for(@script, @status(first)) == queue
  }

  claim if result is none {
    every status in @statuses { queue_for(@script, status) != queue }
  }

  claim if result is some(first) { @is_first(first, queue) }

  Thread(try @queues.first(@numbering.of_queue(queue)))
}

// Returns the thread that's next in line after this one.
pub fn Board.behind(self, thread: Thread) -> Thread? { Thread(try @queues.behind(u32(thread))) }

// Gives a thread a status, and puts it at the back of that status's queue.
pub fn Board.move(edit self, thread: Thread, status: Status) {
  claim @statuses == (old @statuses).with_item_at(Int(thread), status)
  claim every other: Thread {
    other == thread or @ticket(other) == (old self).ticket(other)
  }

  claim status is :finished or @ticket(thread) > (old self).last_ticket()
  claim @last_ticket() >= (old self).last_ticket()

  @statuses[Int(thread)] = status
  if queue_for(@script, status) is some(queue) {
    @queues.move_to_back(u32(thread), @numbering.of_queue(queue))
  } else {
    @queues.remove(u32(thread))
  }
}

// Gives a thread another status that has the same queue, in which it keeps its place.
pub fn Board.relabel(edit self, thread: Thread, status: Status) {
  require queue_for(@script, status) == queue_for(@script, @status(thread))

  @statuses[Int(thread)] = status
}

fn queue_for(script: Script, status: Status) -> Queue? {
  match status {
    :running | :woken(_, _) | :granted(_) | :joined(_) | :interrupted => :ready
    :locking(lock) => :lock(lock)
    :waiting(condition) => :condition(condition)
    :relocking(condition, _) => :lock(script.conditions[condition].lock)
    :acquiring(pool) => :pool(pool)
    :joining(target) => :join(target)
    :finished => none
  }
}

fn Numbering.new(script: Script) -> Numbering {
  locks = 1
  conditions = locks + script.locks.size
  pools = conditions + script.conditions.size
  joins = pools + script.pools.size
  Numbering { locks, conditions, pools, joins, count: joins + script.threads.size }
}

fn Numbering.of_queue(self, queue: Queue) -> Int {
  claim @names(result, queue)

  match queue {
    :ready => 0
    :lock(lock) => number_within(@locks, @conditions, Int(lock))
    :condition(condition) => number_within(@conditions, @pools, Int(condition))
    :pool(pool) => number_within(@pools, @joins, Int(pool))
    :join(target) => number_within(@joins, @count, Int(target))
  }
}

fn number_within(start: Int, end: Int, index: Int) -> Int {
  require index < end - start

  start + index
}

// Whether a number stands for a queue. No number stands for two.
spec fn Numbering.names(self, number: Int, queue: Queue) -> Bool {
  match queue {
    :ready => number == 0
    :lock(lock) => @locks + Int(lock) == number and number < @conditions
    :condition(condition) => @conditions + Int(condition) == number and number < @pools
    :pool(pool) => @pools + Int(pool) == number and number < @joins
    :join(target) => @joins + Int(target) == number
  }
}

spec fn Board.is_queued_for(self, index: Int, status: Status) -> Bool {
  if status is :relocking(condition, _) and Int(condition) >= @script.conditions.size {
    return false
  }

  number = @queues.queue_of(index)
  if queue_for(@script, status) is some(queue) {
    @numbering.names(number, queue)
  } else {
    number < 0
  }
}

// The claims about order are written in terms of these definitions. A thread gets a new ticket each
// time that it joins a queue, and the lowest ticket is at the front.

pub spec fn Board.ticket(self, thread: Thread) -> Int { @queues.ticket(Int(thread)) }

pub spec fn Board.last_ticket(self) -> Int { @queues.last_ticket() }

pub spec fn Board.queue_of(self, thread: Thread) -> Queue? {
  match @statuses.get(Int(thread)) else :finished {
    :running | :woken(_, _) | :granted(_) | :joined(_) | :interrupted => :ready
    :locking(lock) => :lock(lock)
    :waiting(condition) => :condition(condition)
    :relocking(condition, _) => :lock((try @script.conditions.get(Int(condition))).lock)
    :acquiring(pool) => :pool(pool)
    :joining(target) => :join(target)
    :finished => none
  }
}

pub spec fn Board.has_nobody_in(self, queue: Queue) -> Bool {
  every thread: Thread { @queue_of(thread) != queue }
}

pub spec fn Board.is_ahead(self, thread: Thread, other: Thread) -> Bool {
  @queue_of(thread) == @queue_of(other) and @ticket(thread) < @ticket(other)
}

pub spec fn Board.is_first(self, thread: Thread, queue: Queue) -> Bool {
  @queue_of(thread) == queue and every other: Thread {
    if other != thread and @queue_of(other) == queue { @ticket(thread) < @ticket(other) }
  }
}
