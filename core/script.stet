// A script says what there is to share, and what each thread does with it.

// A handle belongs to the script that returned it.
pub type Thread = index of Script.threads
pub type Lock = index of Script.locks
pub type Condition = index of Script.conditions
pub type Pool = index of Script.pools
pub type Local = index of Script.locals

pub type Step =
  // Does nothing. The number tells it apart in a trace.
  | work(u32)
  // Sleeps until the lock is free, and takes it.
  | lock(Lock)
  // Hands the lock to the thread that has waited longest.
  | unlock(Lock)
  // Gives up the condition's lock, sleeps until woken, and regains the lock. A cancellation point.
  | wait(Condition)
  // Waits again and again while the pool is empty, as a reader does for a message.
  | wait_for(Condition, Pool)
  // Wakes the thread that has waited longest, if any.
  | signal(Condition)
  | broadcast(Condition)
  // Adds a new unit to a pool.
  | produce(Pool)
  // Takes a unit and holds it. If the pool is empty, this sleeps, and is a cancellation point.
  | acquire(Pool)
  // Puts back a unit that the thread holds.
  | release(Pool)
  // Uses up a unit that the thread holds.
  | consume(Pool)
  // Sleeps until a thread has finished, and learns its outcome. A cancellation point.
  | join(Thread)
  // Asks a thread to stop, as `Machine.cancel` does.
  | cancel(Thread)
  // A cancellation point that does nothing else.
  | test_cancel
  // Opens a protected section, in which the thread can't be canceled. Sections nest.
  | protect
  | unprotect
  // Registers a cleanup.
  | push_cleanup(Cleanup)
  // Runs the newest cleanup now.
  | pop_cleanup
  // Withdraws the newest cleanup without running it.
  | dismiss_cleanup
  // Sets this thread's own value of a local.
  | set_local(Local, Int)
  // Removes that value without running its destructor.
  | clear_local(Local)

// A step that can be registered for later, and is then never canceled. Its record is just a tag and
// a 32-bit operand.
pub type Cleanup =
  | work(u32)
  | lock(Lock)
  | unlock(Lock)
  | signal(Condition)
  | broadcast(Condition)
  | produce(Pool)
  | release(Pool)
  | consume(Pool)
  | join(Thread)
  | cancel(Thread)

internal fn Cleanup.step(self) -> Step {
  match self {
    :work(number) => :work(number)
    :lock(lock) => :lock(lock)
    :unlock(lock) => :unlock(lock)
    :signal(condition) => :signal(condition)
    :broadcast(condition) => :broadcast(condition)
    :produce(pool) => :produce(pool)
    :release(pool) => :release(pool)
    :consume(pool) => :consume(pool)
    :join(thread) => :join(thread)
    :cancel(thread) => :cancel(thread)
  }
}

// Whether a step changes nothing that another thread can see, and does the same whatever other
// threads and requests have done.
internal fn Step.is_private(self) -> Bool {
  match self {
    :work(_) | :consume(_) | :protect | :unprotect | :push_cleanup(_) | :dismiss_cleanup => true
    :set_local(_, _) | :clear_local(_) => true
    :lock(_) | :unlock(_) | :wait(_) | :wait_for(_, _) | :signal(_) | :broadcast(_) => false
    :produce(_) | :acquire(_) | :release(_) | :join(_) | :cancel(_) | :test_cancel => false
    :pop_cleanup => false
  }
}

internal data ThreadEntry { name: Text, steps: List<Step> = [] }
internal data LockEntry { name: Text }
internal data ConditionEntry { name: Text, lock: Lock }

internal type PoolEntry {
  internal name: Text,
  internal units: u32,
  is_inbox: Bool,
  // The lock of each `wait_for` that names the pool. Whoever adds a unit has to hold them all.
  internal locks: Set<Lock> = Set(),
}

internal data LocalEntry { name: Text, destructor: Cleanup? }

pub type Script {
  internal readonly threads: List<ThreadEntry> = [],
  internal readonly locks: List<LockEntry> = [],
  internal readonly conditions: List<ConditionEntry> = [],
  internal readonly pools: List<PoolEntry> = [],
  internal readonly locals: List<LocalEntry> = [],
}
  claim every thread in @threads {
    every step in thread.steps {
      if step is :wait_for(condition, pool) {
        Int(condition) < @conditions.size and Int(pool) < @pools.size
      }
    }
  }
  claim every pool: Pool {
    every lock: Lock { @lists_lock(pool, lock) == @needs_lock(pool, lock) }
  }

pub fn Script.new() -> Script { Script {} }

pub fn Script.add_thread(edit self, name: Str, steps: [Step] = []) -> Thread {
  thread = Thread(@threads.size)
  @threads.push(ThreadEntry { name })
  @add_steps(thread, steps)
  thread
}

// Appends steps to a thread, which lets them name a thread that was added after it.
pub fn Script.add_steps(edit self, thread: Thread, steps: [Step]) {
  if not steps.all(step => @has_handles_of(step)) { panic("a step has another script's handle") }
  @threads[thread].steps.extend(steps)
  for at, step in steps {
    invariant every pool: Pool {
      every lock: Lock {
        @lists_lock(pool, lock)
          == ((old self).lists_lock(pool, lock)
            or any earlier in steps[..at] { @waits_under(earlier, pool, lock) })
      }
    }

    if step is :wait_for(condition, pool) { @pools[pool].locks.add(@conditions[condition].lock) }
  }
}

pub fn Script.add_lock(edit self, name: Str) -> Lock {
  @locks.push(LockEntry { name })
  Lock(@locks.size - 1)
}

// Adds a condition variable. A thread has to hold its lock in order to wait on it.
pub fn Script.add_condition(edit self, name: Str, lock: Lock) -> Condition {
  require Int(lock) < @locks.size

  @conditions.push(ConditionEntry { name, lock })
  Condition(@conditions.size - 1)
}

// Adds a pool of interchangeable units, such as buffers, connections or messages.
//
// An inbox is a pool where threads wait for work, and which may stay empty for good. An audit
// doesn't call a thread stuck for sleeping on an empty inbox, unless it has been asked to stop.
pub fn Script.add_pool(edit self, name: Str, units: u32 = 0, is_inbox: Bool = false) -> Pool {
  claim every pool: Pool {
    @is_inbox(pool) == if pool == result { is_inbox } else { (old self).is_inbox(pool) }
  }

  @pools.push(PoolEntry { name, units, is_inbox })
  Pool(@pools.size - 1)
}

// This is the only way to read the mark. Starting a machine, a turn and a request each claim never
// to call it, so the mark can't change how threads run.
internal fn Script.is_inbox(self, pool: Pool) -> Bool {
  @pools.get(Int(pool)) is some(entry) and entry.is_inbox
}

// Adds a thread-local value. After its cleanups, each thread that still has one runs the
// destructor.
pub fn Script.add_local(edit self, name: Str, destructor: Cleanup? = none) -> Local {
  require if destructor is some(cleanup) { @has_handles_of(cleanup.step()) }

  @locals.push(LocalEntry { name, destructor })
  Local(@locals.size - 1)
}

// Returns the numbers of a thread's steps, from `first` to its last. Steps are numbered from 1.
internal fn Script.step_numbers_from(self, thread: Thread, first: Int) -> List<Size> {
  claim every step: Size {
    result.has(step) == (first <= step <= @threads[thread].steps.size)
  }

  var steps = List<Size>()
  for step in first..@threads[thread].steps.size + 1 { steps.push(step) }

  steps
}

fn Script.has_handles_of(self, step: Step) -> Bool {
  decreases Int(step is :push_cleanup(_))

  match step {
    :work(_) | :test_cancel | :protect | :unprotect | :pop_cleanup | :dismiss_cleanup => true
    :push_cleanup(cleanup) => @has_handles_of(cleanup.step())
    :join(thread) | :cancel(thread) => Int(thread) < @threads.size
    :set_local(local, _) | :clear_local(local) => Int(local) < @locals.size
    :lock(lock) | :unlock(lock) => Int(lock) < @locks.size
    :wait(condition) | :signal(condition) | :broadcast(condition) =>
      Int(condition) < @conditions.size
    :wait_for(condition, pool) => Int(condition) < @conditions.size and Int(pool) < @pools.size
    :produce(pool) | :acquire(pool) | :release(pool) | :consume(pool) => Int(pool) < @pools.size
  }
}

spec fn Script.lists_lock(self, pool: Pool, lock: Lock) -> Bool {
  @pools.get(Int(pool)) is some(entry) and entry.locks.has(lock)
}

// Some `wait_for` names the pool, with one of the lock's conditions.
internal spec fn Script.needs_lock(self, pool: Pool, lock: Lock) -> Bool {
  any thread in @threads {
    any step in thread.steps { @waits_under(step, pool, lock) }
  }
}

spec fn Script.waits_under(self, step: Step, pool: Pool, lock: Lock) -> Bool {
  step is :wait_for(condition, awaited)
    and awaited == pool
    and @conditions.get(Int(condition))?.lock == lock
}
