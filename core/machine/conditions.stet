// Condition waits. A waiter that's woken while the lock is held moves straight to the lock's queue,
// so it takes no turn until it has the lock again.

part of machine

fn Machine.wait(edit self, thread: Thread, condition: Condition) -> Effect {
  proved require @status_of(thread) is :running

  lock = @lock_of(condition)
  if @owners[lock] != thread { return :refused(:lock_not_held) }
  if @lifecycles[thread].act_on_request() { return :canceled }
  @hand_on_lock(lock)
  @watchers.set(thread, @awaited_pool(thread))
  @board.move(thread, :waiting(condition))
  :slept
}

fn Machine.wait_for(edit self, thread: Thread, condition: Condition, pool: Pool) -> Effect {
  proved require @status_of(thread) is :running

  if @owners[@lock_of(condition)] != thread { return :refused(:lock_not_held) }
  if @available(pool) > 0 { :done } else { @wait(thread, condition) }
}

// For a thread in a condition wait, returns the pool that it waits for, if any.
fn Machine.awaited_pool(self, thread: Thread) -> Pool? {
  step = @script.threads[thread].steps[@steps_begun(thread) - 1]
  if step is :wait_for(_, pool) { pool } else { none }
}

// Wakes the thread that has waited longest, and returns it.
fn Machine.signal(edit self, condition: Condition) -> Thread? {
  waiter = try @board.first(:condition(condition))
  @wake(waiter, condition, :signal)
  waiter
}

fn Machine.broadcast(edit self, condition: Condition) {
  claim @keeps_order(old self)
  claim @has_same_units(old self)
  claim @has_broadcast(old self, condition)

  while @board.first(:condition(condition)) is some(waiter) {
    decreases @board.statuses.count(status => status == :waiting(condition))
    invariant @has_same_units(old self)
    invariant @board.last_ticket() >= (old @board).last_ticket()
    invariant every thread: Thread {
      if @status_of(thread) == (old self).status_of(thread) {
        @board.ticket(thread) == (old @board).ticket(thread)
      } else {
        (old self).status_of(thread) == :waiting(condition)
          and (@status_of(thread) == :relocking(condition, :broadcast)
            or @status_of(thread) == :woken(condition, :broadcast))
          and @board.ticket(thread) > (old @board).last_ticket()
      }
    }

    @wake(waiter, condition, :broadcast)
  }
}

// This is the only way out of a condition's queue, so a canceled waiter regains its lock too.
fn Machine.wake(edit self, waiter: Thread, condition: Condition, wakeup: Wakeup) {
  proved require @status_of(waiter) == :waiting(condition)
  proved require wakeup != :cancel or @lifecycle_of(waiter).outcome == :canceled

  lock = @lock_of(condition)
  @watchers.set(waiter, none)
  if @owners[lock] is none {
    @owners[lock] = waiter
    @board.move(waiter, :woken(condition, wakeup))
  } else {
    @board.move(waiter, :relocking(condition, wakeup))
  }
}

// A signal was meant for one waiter, so it goes to the next. A broadcast has reached them all.
fn Machine.pass_on_wakeup(edit self, condition: Condition, wakeup: Wakeup) -> Thread? {
  if wakeup == :signal { @signal(condition) } else { none }
}

fn Machine.lock_of(self, condition: Condition) -> Lock { @script.conditions[condition].lock }
