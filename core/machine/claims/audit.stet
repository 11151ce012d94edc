// What's claimed of an audit.

part of machine

// Whether a finding is true of the machine as it stands. What past turns did is in its ledger.
spec fn Machine.bears_out(self, finding: Finding) -> Bool {
  match finding {
    :lock_held(thread, lock) => @holds(thread, lock)
    :units_held(thread, pool, count) => count > 0 and count == @held_of(thread, pool)
    :sections_open(thread, count) =>
      count > 0 and count == @lifecycle_of(thread).open_sections and @is_past_last_step(thread)
    :stuck(thread, status) => status is not :finished
      and status == @status_of(thread)
      and @unnoticed_pool(thread) is none
      and not @waits_for_work(thread)
    :missed_wakeup(thread, condition, pool) =>
      @status_of(thread) == :waiting(condition) and @unnoticed_pool(thread) == pool
    :refused(_, _, _) | :units_thrown_away(_, _, _) | :unlocked_addition(_, _, _) => false
  }
}

// What it means for a thread to be idle.
spec fn Machine.waits_for_work(self, thread: Thread) -> Bool {
  not @lifecycle_of(thread).is_requested
    and ((@status_of(thread) is :acquiring(wanted) and @is_empty_inbox(wanted))
      or (@watched_pool(thread) is some(watched) and @is_empty_inbox(watched)))
}

spec fn Machine.is_empty_inbox(self, pool: Pool) -> Bool {
  @script.is_inbox(pool) and @available_of(pool) == 0
}

// Sleepers that must be reported.

// The thread is asleep in an `acquire`, or at any stage of a `wait_for`, and that pool has a unit.
spec fn Machine.sleeps_beside_unit(self, thread: Thread) -> Bool {
  status = @status_of(thread)
  if status is :acquiring(wanted) { return @available_of(wanted) > 0 }
  status is :waiting(_) | :relocking(_, _)
    and @script.threads.get(Int(thread)) is some(entry)
    and entry.steps.get(@lifecycle_of(thread).steps_begun - 1) is some(:wait_for(_, pool))
    and @available_of(pool) > 0
}

spec fn Machine.is_reported_asleep(self, thread: Thread, findings: [Finding]) -> Bool {
  status = @status_of(thread)
  findings.has(:stuck(thread, status))
    or (status is :waiting(condition)
      and @watched_pool(thread) is some(pool)
      and findings.has(:missed_wakeup(thread, condition, pool)))
}

// What an empty audit means.

spec fn Machine.has_left_nothing(self) -> Bool {
  (every thread: Thread { @status_of(thread) is :finished or @waits_for_work(thread) })
    and (every thread: Thread { @has_closed_sections(thread) or @waits_for_work(thread) })
    and (every lock: Lock { @owner_of(lock) is none })
    and every pool: Pool { @available_of(pool) == @units_of(pool) }
}

spec fn Machine.has_closed_sections(self, thread: Thread) -> Bool {
  if Int(thread) < @script.threads.size { @lifecycle_of(thread).open_sections == 0 }
}
