// What each cleanup, destructor or step is claimed to do.

part of machine

// An action does what its deed says. Beyond that, it asks nobody to stop and takes nobody's wakeup.
// One that's refused does nothing.
spec fn Machine.has_effect(
  self,
  before: Machine,
  thread: Thread,
  action: Action,
  effect: Effect,
) -> Bool {
  deed = deed_of(before.script, action)
  (if deed is some(cleanup) { @carries_out(before, thread, cleanup, effect) })
    and (every other: Thread { deed == :cancel(other) or @has_same_request(before, other) })
    and (every other: Thread {
      other == thread or deed == :cancel(other) or @keeps_wakeup(before, other)
    })
    and @counts_locals(before, action)
    and if effect is :refused(_) { @shares_the_same(before, thread) }
}

// Units only move about, apart from the one that an action produces or consumes.
spec fn Machine.conserves_units(self, before: Machine, action: Action, effect: Effect) -> Bool {
  every pool: Pool {
    @units_of(pool) == before.units_of(pool) + units_gained(@script, pool, action, effect)
  }
}

spec fn Machine.has_same_units(self, before: Machine) -> Bool {
  every pool: Pool { @units_of(pool) == before.units_of(pool) }
}

spec fn Machine.carries_out(
  self,
  before: Machine,
  thread: Thread,
  deed: Cleanup,
  effect: Effect,
) -> Bool {
  match deed {
    :work(_) => effect == :done and @shares_the_same(before, thread)
    :lock(lock) if before.holds(thread, lock) => effect == :refused(:lock_already_held)
    :lock(lock) if before.owner_of(lock) is none => effect == :done and @holds(thread, lock)
    :lock(lock) => effect == :slept and @status_of(thread) == :locking(lock)
    :unlock(lock) if not before.holds(thread, lock) => effect == :refused(:lock_not_held)
    :unlock(lock) => effect == :done and @has_handed_on(before, lock)
    :signal(condition) => effect == :done and @has_signaled(before, condition)
    :broadcast(condition) => effect == :done and @has_broadcast(before, condition)
    // Adding a unit moves no lock. `harm_of` relies on that, since it looks after the turn for the
    // locks that were held during it.
    :produce(pool) => effect == :done and @has_offered(before, pool) and @has_same_owners(before)
    :release(pool) | :consume(pool) if before.held_of(thread, pool) == 0 =>
      effect == :refused(:unit_not_held)
    :release(pool) => effect == :done
      and @holds_one_less(before, thread, pool)
      and @has_offered(before, pool)
      and @has_same_owners(before)
    :consume(pool) => effect == :done and @holds_one_less(before, thread, pool)
    :join(target) if target == thread => effect == :refused(:joins_itself)
    // `follows_script` says when a join is canceled, and that a cleanup never is.
    :join(_) if effect == :canceled => true
    :join(target) if before.status_of(target) is :finished =>
      effect is :joined(outcome) and before.lifecycle_of(target).outcome == outcome
    :join(target) => effect == :slept and @status_of(thread) == :joining(target)
    :cancel(target) => effect == :done
      and (@lifecycle_of(target).is_requested or @lifecycle_of(target).outcome is not none)
      and (target == thread or @has_delivered(before, target))
  }
}

// A script's own request does what a caller's would.
spec fn Machine.has_delivered(self, before: Machine, target: Thread) -> Bool {
  was = before.status_of(target)
  if not before.is_cancelable(target) { return @status_of(target) == was }
  @lifecycle_of(target).outcome == :canceled
    and (if signal_of(was) is some(condition) { @has_signaled(before, condition) })
    and if was is :granted(pool) { @has_offered(before, pool) and @has_same_owners(before) }
}

// The thread isn't put back to sleep, and still has any signal or unit that it was woken with.
spec fn Machine.keeps_wakeup(self, before: Machine, thread: Thread) -> Bool {
  was = before.status_of(thread)
  now = @status_of(thread)
  (signal_of(was) is none or signal_of(now) == signal_of(was))
    and (was is :waiting(_) or now is not :waiting(_))
    and (not is_ready(was) or now == was)
}

spec fn Machine.has_handed_on(self, before: Machine, lock: Lock) -> Bool {
  heir = @owner_of(lock) else return before.board.has_nobody_in(:lock(lock))
  before.board.is_first(heir, :lock(lock)) and is_ready(@status_of(heir))
}

spec fn Machine.has_signaled(self, before: Machine, condition: Condition) -> Bool {
  before.board.has_nobody_in(:condition(condition)) or any heir: Thread {
    before.board.is_first(heir, :condition(condition)) and signal_of(@status_of(heir)) == condition
  }
}

spec fn Machine.has_broadcast(self, before: Machine, condition: Condition) -> Bool {
  every waiter: Thread {
    if before.status_of(waiter) == :waiting(condition) {
      @status_of(waiter) == :relocking(condition, :broadcast)
        or @status_of(waiter) == :woken(condition, :broadcast)
    }
  }
}

// A unit has been set aside for the longest waiter, or else has become available.
spec fn Machine.has_offered(self, before: Machine, pool: Pool) -> Bool {
  if before.board.has_nobody_in(:pool(pool)) {
    return @available_of(pool) == before.available_of(pool) + 1
  }

  any heir: Thread {
    before.board.is_first(heir, :pool(pool)) and @status_of(heir) == :granted(pool)
  }
}

spec fn Machine.holds_one_less(self, before: Machine, thread: Thread, pool: Pool) -> Bool {
  @held_of(thread, pool) == before.held_of(thread, pool) - 1
}

spec fn Machine.has_same_request(self, before: Machine, thread: Thread) -> Bool {
  @lifecycle_of(thread).is_requested == before.lifecycle_of(thread).is_requested
}

spec fn Machine.has_same_owners(self, before: Machine) -> Bool {
  @owners.items == before.owners.items
}

// No lock or unit has moved, and no other thread has been woken.
spec fn Machine.shares_the_same(self, before: Machine, thread: Thread) -> Bool {
  @has_same_owners(before)
    and @available_units.items == before.available_units.items
    and identical(@held_units, before.held_units)
    and every other: Thread {
      other == thread or @status_of(other) == before.status_of(other)
    }
}
