// What's claimed of a turn.

part of machine

// Everything that's claimed of one turn, whoever chose its thread.
//
// Five of its parts, from `spares_all_but` to `conserves_units`, hold of every action, and each
// function that takes one claims them in turn. They're written out there because the prover has to
// take them one at a time. Under a single name, it finds no proof for `perform` or `advance`.
spec fn Machine.took_turn(self, before: Machine, event: Event) -> Bool {
  Event { thread, action, effect } = event
  was = before.status_of(thread)
  is_ready(was)
    and identical(@script, before.script)
    and @turns == before.turns + 1
    and @history == before.history + [event]
    and @keeps_ledger(before, event)
    and @spares_all_but(before, thread)
    and @keeps_order(before)
    and @acts_as_reported(before, thread, action, effect)
    and @has_effect(before, thread, action, effect)
    and @conserves_units(before, action, effect)
    and if was is :running {
      @follows_script(before, thread, action, effect)
    } else {
      // Resuming never cancels a thread, which would swallow the wakeup that it was given.
      action == :resume
        and @lifecycle_of(thread).outcome == before.lifecycle_of(thread).outcome
        and (effect == :canceled) == (was is :interrupted | :woken(_, :cancel))
        and @stays_in_step(before, thread)
        and @wakeups_left() < before.wakeups_left()
    }
}

// Which action a thread takes, and when it's canceled.

// A running thread takes its next step, and is canceled there if, and only if, that's a
// cancellation point and it must stop. Once it's canceled or out of steps, it only unwinds.
spec fn Machine.follows_script(
  self,
  before: Machine,
  thread: Thread,
  action: Action,
  effect: Effect,
) -> Bool {
  was = before.lifecycle_of(thread)
  now = @lifecycle_of(thread)
  step = before.next_step(thread)
    else return action is :cleanup(_) | :destroy(_, _) | :finish(_)
      and now.steps_begun == was.steps_begun
      and now.outcome == (was.outcome else :completed)
      and (if action is :finish(outcome) { now.outcome == outcome })
      and effect != :canceled

  stops = must_stop(was) and before.can_cancel_at(thread, step)
  pops = step is :pop_cleanup and was.cleanups.size > 0
  (if pops { action is :cleanup(_) } else { action == :step(step) })
    and now.steps_begun == was.steps_begun + 1
    and now.is_cleaning == pops
    and (effect == :canceled) == stops
    and now.outcome == if stops { some(Outcome.canceled) } else { none }
}

// The cancellation points of README.md's table. A step that's refused isn't one.
spec fn Machine.can_cancel_at(self, thread: Thread, step: Step) -> Bool {
  match step {
    :test_cancel => true
    :wait(condition) => @holds_lock_of(thread, condition)
    :wait_for(condition, pool) => @holds_lock_of(thread, condition) and @available_of(pool) == 0
    :acquire(pool) => @available_of(pool) == 0
    :join(target) => target != thread
    else => false
  }
}

// The thread hasn't begun another step, or started or ended a cleanup.
spec fn Machine.stays_in_step(self, before: Machine, thread: Thread) -> Bool {
  was = before.lifecycle_of(thread)
  now = @lifecycle_of(thread)
  now.steps_begun == was.steps_begun and now.is_cleaning == was.is_cleaning
}

// What that action does to the thread itself. effects.stet has what it does to the things that
// threads share.

// What a thread's own turn does to it, given the action that the turn reports.
spec fn Machine.acts_as_reported(
  self,
  before: Machine,
  thread: Thread,
  action: Action,
  effect: Effect,
) -> Bool {
  was = before.lifecycle_of(thread)
  now = @lifecycle_of(thread)
  cleanups_follow(action, was.cleanups, now.cleanups)
    and (action is not :cleanup(_) or now.is_cleaning)
    and now.open_sections == sections_after(action, was.open_sections)
    and (@status_of(thread) is :finished) == (action is :finish(_))
    and (now.outcome == was.outcome or now.outcome == :completed or is_cancellation_point(action))
    and (now.is_requested or not was.is_requested)
    and (was.outcome is none or now.outcome == was.outcome)
    and (effect != :canceled or now.outcome == :canceled)
    and (effect != :canceled or @has_same_owners(before))
    and @waits_properly(thread, action, effect)
    and @keeps_holdings(before, thread, action)
}

// Nothing is released for a thread, which would hide a leak from the audit. It loses a lock only by
// unlocking it or waiting on its condition, and a unit only by releasing or consuming it.
spec fn Machine.keeps_holdings(self, before: Machine, thread: Thread, action: Action) -> Bool {
  deed = deed_of(before.script, action)
  (every lock: Lock {
    if before.holds(thread, lock) and not @holds(thread, lock) {
      deed == :unlock(lock)
        or (@status_of(thread) is :waiting(condition)
          and @script.conditions.get(Int(condition))?.lock == lock)
    }
  })
    and every pool: Pool {
      if @held_of(thread, pool) < before.held_of(thread, pool) {
        deed == :release(pool) or deed == :consume(pool)
      }
    }
}

// A condition wait sleeps in that condition's queue, or else is canceled with the lock still held.
spec fn Machine.waits_properly(self, thread: Thread, action: Action, effect: Effect) -> Bool {
  if action is :step(:wait(condition) | :wait_for(condition, _)) {
    (effect != :slept or @status_of(thread) == :waiting(condition))
      and (effect != :canceled or @holds_lock_of(thread, condition))
  }
}

// A cleanup runs only by leaving the top of the stack, and a thread finishes only with none left.
spec fn cleanups_follow(action: Action, before: [Cleanup], after: [Cleanup]) -> Bool {
  match action {
    :cleanup(cleanup) => before == after + [cleanup]
    :step(:push_cleanup(cleanup)) => after == before + [cleanup]
    :step(:dismiss_cleanup) => after == before[..max(before.size - 1, 0)]
    :step(_) | :resume => after == before
    :destroy(_, _) | :finish(_) => before.is_empty() and after.is_empty()
  }
}

spec fn sections_after(action: Action, open_sections: Int) -> Int {
  match action {
    :step(:protect) => open_sections + 1
    :step(:unprotect) => max(open_sections - 1, 0)
    else => open_sections
  }
}

// A thread that resumes in `wait_for` may wait again, which is a cancellation point.
spec fn is_cancellation_point(action: Action) -> Bool {
  action is :resume | :step(:test_cancel | :wait(_) | :wait_for(_, _) | :acquire(_) | :join(_))
}
