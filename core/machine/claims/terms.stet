// The basic terms of every claim about a machine. Each has an answer for any handle, even one
// that's out of range.
//
// Nothing in this folder is compiled. Some of it looks like the code that it checks, as `deed_of`
// and `waits_for_work` do. Keep the two apart, so that one slip can't change both.

part of machine

// Threads.

spec fn Machine.status_of(self, thread: Thread) -> Status {
  @board.statuses.get(Int(thread)) else :finished
}

spec fn Machine.lifecycle_of(self, thread: Thread) -> Lifecycle {
  @lifecycles.items.get(Int(thread)) else Lifecycle()
}

spec fn Machine.next_step(self, thread: Thread) -> Step? {
  lifecycle = @lifecycle_of(thread)
  if lifecycle.outcome is not none { return none }
  (try @script.threads.get(Int(thread))).steps.get(lifecycle.steps_begun)
}

// The thread has begun all of its steps, and has left them to unwind.
spec fn Machine.is_past_last_step(self, thread: Thread) -> Bool {
  lifecycle = @lifecycle_of(thread)
  lifecycle.outcome is not none
    and @script.threads.get(Int(thread)) is some(entry)
    and lifecycle.steps_begun >= entry.steps.size
}

// Every thread has finished or is asleep.
spec fn Machine.is_at_rest(self) -> Bool {
  every thread: Thread { not is_ready(@status_of(thread)) }
}

// Locks.

spec fn Machine.owner_of(self, lock: Lock) -> Thread? { try @owners.items.get(Int(lock)) }

spec fn Machine.holds(self, thread: Thread, lock: Lock) -> Bool { @owner_of(lock) == thread }

spec fn Machine.holds_lock_of(self, thread: Thread, condition: Condition) -> Bool {
  @script.conditions.get(Int(condition)) is some(entry) and @holds(thread, entry.lock)
}

// Pools.

spec fn Machine.available_of(self, pool: Pool) -> Int {
  @available_units.items.get(Int(pool)) else 0
}

spec fn Machine.held_of(self, thread: Thread, pool: Pool) -> Int {
  @held_units.get((thread, pool)) else 0
}

// All of a pool's units: those that are available, set aside and held.
spec fn Machine.units_of(self, pool: Pool) -> Int {
  @available_of(pool)
    + @board.statuses.count(status => status == :granted(pool))
    + @held_units.entry_list().sum(entry => if entry.key.1 == pool { entry.value } else { 0 })
}

// The pool that a thread sleeps for in `wait_for`, if any.
spec fn Machine.watched_pool(self, thread: Thread) -> Pool? {
  steps = (try @script.threads.get(Int(thread))).steps
  :wait_for(_, pool) = try steps.get(@lifecycle_of(thread).steps_begun - 1) else return none
  if @status_of(thread) is :waiting(_) { pool } else { none }
}

// The pool that a thread sleeps for in `wait_for`, if that has a unit.
spec fn Machine.unnoticed_pool(self, thread: Thread) -> Pool? {
  pool = try @watched_pool(thread)
  if @available_of(pool) > 0 { pool } else { none }
}

// Requests.

// The thread has been asked to stop, hasn't started to unwind, and has no protected section open.
spec fn must_stop(lifecycle: Lifecycle) -> Bool {
  lifecycle.is_requested and lifecycle.outcome is none and lifecycle.open_sections == 0
}

// A request would cancel the thread at once.
spec fn Machine.is_cancelable(self, thread: Thread) -> Bool {
  lifecycle = @lifecycle_of(thread)
  lifecycle.outcome is none
    and lifecycle.open_sections == 0
    and not lifecycle.is_cleaning
    and is_interruptible(@status_of(thread))
    and not @would_strand_unit(thread)
}

// Canceling the thread would put its unit back in a pool that somebody sleeps for in `wait_for`.
spec fn Machine.would_strand_unit(self, thread: Thread) -> Bool {
  @status_of(thread) is :granted(pool)
    and @board.has_nobody_in(:pool(pool))
    and any watcher: Thread { @watched_pool(watcher) == pool }
}

// Statuses.

spec fn is_asleep(status: Status) -> Bool {
  status is :locking(_) | :waiting(_) | :relocking(_, _) | :acquiring(_) | :joining(_)
}

spec fn is_ready(status: Status) -> Bool { not is_asleep(status) and status is not :finished }

spec fn is_interruptible(status: Status) -> Bool {
  condition_of(status) is not none
    or status is :acquiring(_) | :granted(_) | :joining(_) | :joined(_)
}

spec fn is_leaving_canceled(status: Status) -> Bool {
  status is :relocking(_, :cancel) | :woken(_, :cancel)
}

// The condition whose wait a thread is inside, at any stage.
spec fn condition_of(status: Status) -> Condition? {
  match status {
    :waiting(condition) | :relocking(condition, _) | :woken(condition, _) => condition
    else => none
  }
}

// The condition whose signal a thread has been woken by, and has yet to use.
spec fn signal_of(status: Status) -> Condition? {
  if status is :relocking(condition, :signal) | :woken(condition, :signal) {
    condition
  } else {
    none
  }
}

// Actions and events.

// The cleanup that an action runs, or that does the same as its step.
spec fn deed_of(script: Script, action: Action) -> Cleanup? {
  match action {
    :cleanup(cleanup) => cleanup
    :destroy(local, _) => (try script.locals.get(Int(local))).destructor
    :step(:work(number)) => :work(number)
    :step(:lock(lock)) => :lock(lock)
    :step(:unlock(lock)) => :unlock(lock)
    :step(:signal(condition)) => :signal(condition)
    :step(:broadcast(condition)) => :broadcast(condition)
    :step(:produce(pool)) => :produce(pool)
    :step(:release(pool)) => :release(pool)
    :step(:consume(pool)) => :consume(pool)
    :step(:join(target)) => :join(target)
    :step(:cancel(target)) => :cancel(target)
    :step(_) | :resume | :finish(_) => none
  }
}

spec fn units_gained(script: Script, pool: Pool, action: Action, effect: Effect) -> Int {
  deed = deed_of(script, action)
  Int(deed == :produce(pool)) - Int(deed == :consume(pool) and effect == :done)
}

spec fn refusal_in(event: Event) -> [Finding] {
  if event.effect is :refused(misuse) {
    [Finding.refused(event.thread, event.action, misuse)]
  } else {
    []
  }
}
