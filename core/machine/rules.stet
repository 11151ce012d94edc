// The terms in which the claims on a machine, its requests and its turns are written. None of this
// is compiled.

part of machine

// A thread that has been woken from a condition wait holds the lock, and one that waits doesn't.
spec fn Machine.has_due_lock(self, thread: Thread) -> Bool {
  match @status_of(thread) {
    :woken(condition, _) => @holds_lock_of(thread, condition)
    :waiting(condition) => not @holds_lock_of(thread, condition)
    else => true
  }
}

// Nobody sleeps for a lock that's free or is its own, for a pool that has a unit, or for a thread
// that has finished.
spec fn Machine.sleeps_for_a_reason(self, thread: Thread) -> Bool {
  match @board.queue_of(thread) {
    some(:lock(lock)) => @owner_of(lock) is some(owner) and owner != thread
    some(:pool(pool)) => @available_of(pool) == 0
    some(:join(target)) => @status_of(target) is not :finished
    else => true
  }
}

// No thread stays inside a cancellation point with a request that it's free to act on, and none is
// on its way out of one without having been canceled. But one with a unit set aside may have to
// take it first.
spec fn Machine.has_heeded_request(self, thread: Thread) -> Bool {
  lifecycle = @lifecycle_of(thread)
  status = @status_of(thread)
  if status is :interrupted or is_leaving_canceled(status) {
    lifecycle.outcome == :canceled
  } else {
    status is :granted(_)
      or not (is_interruptible(status) and must_stop(lifecycle) and not lifecycle.is_cleaning)
  }
}

// A request would cancel the thread at once.
spec fn Machine.is_cancelable(self, thread: Thread) -> Bool {
  lifecycle = @lifecycle_of(thread)
  lifecycle.outcome is none
    and lifecycle.open_sections == 0
    and not lifecycle.is_cleaning
    and is_interruptible(@status_of(thread))
    and not @would_strand_unit(thread)
}

// Canceling the thread would put its unit back in a pool that somebody sleeps for in `wait_for`.
spec fn Machine.would_strand_unit(self, thread: Thread) -> Bool {
  @status_of(thread) is :granted(pool)
    and @is_empty(:pool(pool))
    and any watcher: Thread { @watched_pool(watcher) == pool }
}

// A thread that has finished has an outcome, and no cleanups left.
spec fn Machine.has_finished_cleanly(self, thread: Thread) -> Bool {
  lifecycle = @lifecycle_of(thread)
  if @board.statuses.get(Int(thread)) is some(:finished) {
    lifecycle.outcome is not none and lifecycle.cleanups.is_empty()
  }
}

// The thread has begun all of its steps, and has left them to unwind.
spec fn Machine.is_past_last_step(self, thread: Thread) -> Bool {
  lifecycle = @lifecycle_of(thread)
  lifecycle.outcome is not none
    and @script.threads.get(Int(thread)) is some(entry)
    and lifecycle.steps_begun >= entry.steps.size
}

// Everything that's claimed of one turn, whoever chose its thread.
spec fn Machine.took_turn(self, before: Machine, event: Event) -> Bool {
  Event { thread, action, effect } = event
  was = before.status_of(thread)
  is_ready(was)
    and identical(@script, before.script)
    and @turns == before.turns + 1
    and @history == before.history + [event]
    and @keeps_ledger(before, event)
    and @spares_all_but(before, thread)
    and @keeps_order(before)
    and @shows_turn(before, thread, action, effect)
    and @has_effect(before, thread, action, effect)
    and @conserves_units(before, action, effect)
    and if was is :running {
      @follows_script(before, thread, action, effect)
    } else {
      // Resuming never cancels a thread, which would swallow the wakeup that it was given.
      action == :resume
        and @lifecycle_of(thread).outcome == before.lifecycle_of(thread).outcome
        and (effect == :canceled) == (was is :interrupted | :woken(_, :cancel))
        and @stays_in_step(before, thread)
        and @wakeups_left() < before.wakeups_left()
    }
}

// Every thread has finished or is asleep.
spec fn Machine.is_at_rest(self) -> Bool {
  every thread: Thread { not is_ready(@status_of(thread)) }
}

// A thread that was unwinding, or whose run was over, has got no further in its steps.
spec fn Machine.stays_stopped(self, before: Machine, thread: Thread) -> Bool {
  was = before.lifecycle_of(thread)
  now = @lifecycle_of(thread)
  if was.outcome is not none or before.is_at_rest() {
    now.outcome == was.outcome and now.steps_begun == was.steps_begun
  }
}

// A request, or another thread's turn, leaves a thread's cleanups, sections and units alone, and
// cancels it only inside a cancellation point.
spec fn Machine.spares(self, before: Machine, thread: Thread) -> Bool {
  was = before.lifecycle_of(thread)
  now = @lifecycle_of(thread)
  now.cleanups == was.cleanups
    and now.open_sections == was.open_sections
    and now.is_cleaning == was.is_cleaning
    and now.steps_begun == was.steps_begun
    and (now.is_requested or not was.is_requested)
    and (now.outcome == was.outcome
      or (was.outcome is none
        and now.outcome == :canceled
        and is_interruptible(before.status_of(thread))
        and not was.is_cleaning))
    and @spares_locks(before, thread)
    and every pool: Pool { @held_of(thread, pool) == before.held_of(thread, pool) }
}

spec fn Machine.spares_all_but(self, before: Machine, thread: Thread) -> Bool {
  every other: Thread { other == thread or @spares(before, other) }
}

// The thread loses no lock and isn't made to finish, and if it's in a condition wait, it stays
// there, and becomes ready only once it has the lock.
spec fn Machine.spares_locks(self, before: Machine, thread: Thread) -> Bool {
  was = before.status_of(thread)
  now = @status_of(thread)
  (every lock: Lock {
    if before.holds(thread, lock) { @holds(thread, lock) }
  })
    and (now is :finished) == (was is :finished)
    and condition_of(now) == condition_of(was)
    and (is_leaving_canceled(now) or not is_leaving_canceled(was))
    and if now is :woken(condition, _) { was is :woken(_, _) or @holds_lock_of(thread, condition) }
}

spec fn Machine.keeps_order(self, before: Machine) -> Bool {
  @board.last_ticket() >= before.board.last_ticket()
    and (every thread: Thread { @keeps_place(before, thread) })
    and every thread: Thread {
      every other: Thread { not @is_overtaken(before, thread, other) }
    }
}

// A sleeper keeps its place for as long as it stays in its queue, and a newcomer goes to the back.
spec fn Machine.keeps_place(self, before: Machine, thread: Thread) -> Bool {
  if is_asleep(@status_of(thread)) {
    if @board.queue_of(thread) == before.board.queue_of(thread) {
      @board.ticket(thread) == before.board.ticket(thread)
    } else {
      @board.ticket(thread) > before.board.last_ticket()
    }
  }
}

// The thread sleeps on, while another that was behind it has left without being canceled.
spec fn Machine.is_overtaken(self, before: Machine, thread: Thread, other: Thread) -> Bool {
  is_asleep(before.status_of(thread))
    and before.board.is_ahead(thread, other)
    and @board.queue_of(thread) == before.board.queue_of(thread)
    and @board.queue_of(other) != before.board.queue_of(other)
    and @lifecycle_of(other).outcome == before.lifecycle_of(other).outcome
}

// What a thread's own turn does to it, given the action that the turn reports.
spec fn Machine.shows_turn(
  self,
  before: Machine,
  thread: Thread,
  action: Action,
  effect: Effect,
) -> Bool {
  was = before.lifecycle_of(thread)
  now = @lifecycle_of(thread)
  cleanups_follow(action, was.cleanups, now.cleanups)
    and (action is not :cleanup(_) or now.is_cleaning)
    and now.open_sections == sections_after(action, was.open_sections)
    and (@status_of(thread) is :finished) == (action is :finish(_))
    and (now.outcome == was.outcome or now.outcome == :completed or is_cancellation_point(action))
    and (now.is_requested or not was.is_requested)
    and (was.outcome is none or now.outcome == was.outcome)
    and (effect != :canceled or now.outcome == :canceled)
    and (effect != :canceled or @owners.items == before.owners.items)
    and @waits_properly(thread, action, effect)
    and @keeps_holdings(before, thread, action)
}

// Nothing is released for a thread, which would hide a leak from the audit. It loses a lock only by
// unlocking it or waiting on its condition, and a unit only by releasing or consuming it.
spec fn Machine.keeps_holdings(self, before: Machine, thread: Thread, action: Action) -> Bool {
  deed = deed_of(before.script, action)
  (every lock: Lock {
    if before.holds(thread, lock) and not @holds(thread, lock) {
      deed == :unlock(lock)
        or (@status_of(thread) is :waiting(condition)
          and @script.conditions.get(Int(condition))?.lock == lock)
    }
  })
    and every pool: Pool {
      if @held_of(thread, pool) < before.held_of(thread, pool) {
        deed == :release(pool) or deed == :consume(pool)
      }
    }
}

// A running thread takes its next step, and is canceled there if, and only if, that's a
// cancellation point and it must stop. Once it's canceled or out of steps, it only unwinds.
spec fn Machine.follows_script(
  self,
  before: Machine,
  thread: Thread,
  action: Action,
  effect: Effect,
) -> Bool {
  was = before.lifecycle_of(thread)
  now = @lifecycle_of(thread)
  step = before.next_step(thread)
    else return action is :cleanup(_) | :destroy(_, _) | :finish(_)
      and now.steps_begun == was.steps_begun
      and now.outcome == (was.outcome else :completed)
      and (if action is :finish(outcome) { now.outcome == outcome })
      and effect != :canceled

  stops = must_stop(was) and before.can_cancel_at(thread, step)
  pops = step is :pop_cleanup and was.cleanups.size > 0
  (if pops { action is :cleanup(_) } else { action == :step(step) })
    and now.steps_begun == was.steps_begun + 1
    and now.is_cleaning == pops
    and (effect == :canceled) == stops
    and now.outcome == if stops { some(Outcome.canceled) } else { none }
}

// The thread hasn't begun another step, or started or ended a cleanup.
spec fn Machine.stays_in_step(self, before: Machine, thread: Thread) -> Bool {
  was = before.lifecycle_of(thread)
  now = @lifecycle_of(thread)
  now.steps_begun == was.steps_begun and now.is_cleaning == was.is_cleaning
}

spec fn Machine.next_step(self, thread: Thread) -> Step? {
  lifecycle = @lifecycle_of(thread)
  if lifecycle.outcome is not none { return none }
  (try @script.threads.get(Int(thread))).steps.get(lifecycle.steps_begun)
}

// The thread has been asked to stop, hasn't started to unwind, and has no protected section open.
spec fn must_stop(lifecycle: Lifecycle) -> Bool {
  lifecycle.is_requested and lifecycle.outcome is none and lifecycle.open_sections == 0
}

// The cancellation points of README.md's table. A step that's refused isn't one.
spec fn Machine.can_cancel_at(self, thread: Thread, step: Step) -> Bool {
  match step {
    :test_cancel => true
    :wait(condition) => @holds_lock_of(thread, condition)
    :wait_for(condition, pool) => @holds_lock_of(thread, condition) and @available_of(pool) == 0
    :acquire(pool) => @available_of(pool) == 0
    :join(target) => target != thread
    else => false
  }
}

// A condition wait sleeps in that condition's queue, or else is canceled with the lock still held.
spec fn Machine.waits_properly(self, thread: Thread, action: Action, effect: Effect) -> Bool {
  if action is :step(:wait(condition) | :wait_for(condition, _)) {
    (effect != :slept or @status_of(thread) == :waiting(condition))
      and (effect != :canceled or @holds_lock_of(thread, condition))
  }
}

// A cleanup runs only by leaving the top of the stack, and a thread finishes only with none left.
spec fn cleanups_follow(action: Action, before: [Cleanup], after: [Cleanup]) -> Bool {
  match action {
    :cleanup(cleanup) => before == after + [cleanup]
    :step(:push_cleanup(cleanup)) => after == before + [cleanup]
    :step(:dismiss_cleanup) => after == before[..max(before.size - 1, 0)]
    :step(_) | :resume => after == before
    :destroy(_, _) | :finish(_) => before.is_empty() and after.is_empty()
  }
}

spec fn sections_after(action: Action, open_sections: Int) -> Int {
  match action {
    :step(:protect) => open_sections + 1
    :step(:unprotect) => max(open_sections - 1, 0)
    else => open_sections
  }
}

// A thread that resumes in `wait_for` may wait again, which is a cancellation point.
spec fn is_cancellation_point(action: Action) -> Bool {
  action is :resume | :step(:test_cancel | :wait(_) | :wait_for(_, _) | :acquire(_) | :join(_))
}

spec fn is_asleep(status: Status) -> Bool {
  status is :locking(_) | :waiting(_) | :relocking(_, _) | :acquiring(_) | :joining(_)
}

spec fn is_ready(status: Status) -> Bool { not is_asleep(status) and status is not :finished }

spec fn is_interruptible(status: Status) -> Bool {
  condition_of(status) is not none
    or status is :acquiring(_) | :granted(_) | :joining(_) | :joined(_)
}

spec fn condition_of(status: Status) -> Condition? {
  match status {
    :waiting(condition) | :relocking(condition, _) | :woken(condition, _) => condition
    else => none
  }
}

spec fn is_leaving_canceled(status: Status) -> Bool {
  status is :relocking(_, :cancel) | :woken(_, :cancel)
}

spec fn signal_of(status: Status) -> Condition? {
  if status is :relocking(condition, :signal) | :woken(condition, :signal) {
    condition
  } else {
    none
  }
}

spec fn Machine.holds(self, thread: Thread, lock: Lock) -> Bool { @owner_of(lock) == thread }

spec fn Machine.owner_of(self, lock: Lock) -> Thread? { try @owners.items.get(Int(lock)) }

spec fn Machine.available_of(self, pool: Pool) -> Int {
  @available_units.items.get(Int(pool)) else 0
}

spec fn Machine.holds_lock_of(self, thread: Thread, condition: Condition) -> Bool {
  @script.conditions.get(Int(condition)) is some(entry) and @holds(thread, entry.lock)
}

spec fn Machine.status_of(self, thread: Thread) -> Status {
  @board.statuses.get(Int(thread)) else :finished
}

spec fn Machine.lifecycle_of(self, thread: Thread) -> Lifecycle {
  @lifecycles.items.get(Int(thread)) else Lifecycle()
}
