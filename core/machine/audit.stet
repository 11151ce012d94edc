// The audit, which lists what a run has left behind.

part of machine

// Runs until all threads are finished or asleep, and lists what's wrong by then: the locks and the
// units that are held, the protected sections that were left open, the sleepers that aren't idle,
// every action that was refused, the units that were thrown away, and additions without a lock.
pub fn Machine.run_and_audit(edit self) -> List<Finding> {
  claim terminates
  claim @is_at_rest() and (old @history).is_prefix_of(@history)
  claim every thread: Thread { @stays_stopped(old self, thread) }

  // It lists all that's wrong, and nothing else.
  claim every finding: Finding {
    result.has(finding) == (@shows(finding) or @ledger.has(finding))
  }

  // Whichever pools are inboxes, nobody is left asleep beside a unit that it's waiting for without
  // being reported. Nor is anybody who has been asked to stop.
  claim every thread: Thread {
    if @sleeps_beside_unit(thread) { @is_reported_asleep(thread, result) }
  }

  claim every thread: Thread {
    if @lifecycle_of(thread).is_requested and @status_of(thread) is not :finished {
      @is_reported_asleep(thread, result)
    }
  }

  // A clean audit can be trusted.
  claim if result.is_empty() { @has_left_nothing() } by { nothing_to_find(self) }

  @run()
  var findings = @held_locks() + @held_pools() + @unclosed_sections() + @sleepers()
  @ledger.report(edit findings)
  findings
}

fn Machine.held_locks(self) -> List<Finding> {
  claim every finding: Finding {
    result.has(finding) == (finding is :lock_held(_, _) and @shows(finding))
  }

  var findings = List<Finding>()
  for index, owner in @owners.items {
    invariant every finding: Finding {
      findings.has(finding)
        == (finding is :lock_held(_, lock) and Int(lock) < index and @shows(finding))
    }

    if owner is some(thread) { findings.push(:lock_held(thread, Lock(index))) }
  }

  findings
}

fn Machine.held_pools(self) -> List<Finding> {
  claim every finding: Finding {
    result.has(finding) == (finding is :units_held(_, _, _) and @shows(finding))
  }

  @holdings().map(holding => Finding.units_held(holding.thread, holding.pool, holding.count))
}

fn Machine.unclosed_sections(self) -> List<Finding> {
  claim every finding: Finding {
    result.has(finding) == (finding is :sections_open(_, _) and @shows(finding))
  }

  var findings = List<Finding>()
  for index, lifecycle in @lifecycles.items {
    if lifecycle.outcome == :completed and lifecycle.open_sections > 0 {
      findings.push(:sections_open(Thread(index), lifecycle.open_sections))
    }
  }

  findings
}

fn Machine.sleepers(self) -> List<Finding> {
  claim every finding: Finding {
    result.has(finding) == (finding is :stuck(_, _) | :missed_wakeup(_, _, _) and @shows(finding))
  }

  var findings = List<Finding>()
  for thread: Thread, _ in @script.threads {
    invariant every finding: Finding {
      findings.has(finding)
        == (finding is :stuck(sleeper, _) | :missed_wakeup(sleeper, _, _)
          and Int(sleeper) < thread
          and @shows(finding))
    }

    status = @status(thread)
    if status is :waiting(condition)
        and @awaited_pool(thread) is some(pool)
        and @available(pool) > 0 {
      findings.push(:missed_wakeup(thread, condition, pool))
    } else if status is not :finished and not @is_idle(thread) {
      findings.push(:stuck(thread, status))
    }
  }

  findings
}

// Whether a thread sleeps for an empty inbox, and nobody has asked it to stop.
fn Machine.is_idle(self, thread: Thread) -> Bool {
  pool = match @status(thread) {
    :acquiring(wanted) => wanted
    :waiting(_) => @awaited_pool(thread) else return false
    else => return false
  }

  @script.is_inbox(pool) and @available(pool) == 0 and not @lifecycles[thread].is_requested
}

// The thread is asleep in an `acquire`, or at any stage of a `wait_for`, and that pool has a unit.
spec fn Machine.sleeps_beside_unit(self, thread: Thread) -> Bool {
  status = @status_of(thread)
  if status is :acquiring(wanted) { return @available_of(wanted) > 0 }
  status is :waiting(_) | :relocking(_, _)
    and @script.threads.get(Int(thread)) is some(entry)
    and entry.steps.get(@lifecycle_of(thread).steps_begun - 1) is some(:wait_for(_, pool))
    and @available_of(pool) > 0
}

spec fn Machine.is_reported_asleep(self, thread: Thread, findings: [Finding]) -> Bool {
  status = @status_of(thread)
  findings.has(:stuck(thread, status))
    or (status is :waiting(condition)
      and @watched_pool(thread) is some(pool)
      and findings.has(:missed_wakeup(thread, condition, pool)))
}

spec fn Machine.has_left_nothing(self) -> Bool {
  (every thread: Thread { @status_of(thread) is :finished or @waits_for_work(thread) })
    and (every thread: Thread { @has_closed_sections(thread) or @waits_for_work(thread) })
    and (every lock: Lock { @owner_of(lock) is none })
    and every pool: Pool { @available_of(pool) == @units_of(pool) }
}

spec fn Machine.has_closed_sections(self, thread: Thread) -> Bool {
  if Int(thread) < @script.threads.size { @lifecycle_of(thread).open_sections == 0 }
}

// Whether a finding is true of the machine as it stands. What past turns did is in its ledger.
spec fn Machine.shows(self, finding: Finding) -> Bool {
  match finding {
    :lock_held(thread, lock) => @holds(thread, lock)
    :units_held(thread, pool, count) => count > 0 and count == @held_of(thread, pool)
    :sections_open(thread, count) =>
      count > 0 and count == @lifecycle_of(thread).open_sections and @is_past_last_step(thread)
    :stuck(thread, status) => status is not :finished
      and status == @status_of(thread)
      and @unnoticed_pool(thread) is none
      and not @waits_for_work(thread)
    :missed_wakeup(thread, condition, pool) =>
      @status_of(thread) == :waiting(condition) and @unnoticed_pool(thread) == pool
    :refused(_, _, _) | :units_thrown_away(_, _, _) | :unlocked_addition(_, _, _) => false
  }
}

// What it means for a thread to be idle.
spec fn Machine.waits_for_work(self, thread: Thread) -> Bool {
  not @lifecycle_of(thread).is_requested
    and ((@status_of(thread) is :acquiring(wanted) and @is_empty_inbox(wanted))
      or (@watched_pool(thread) is some(watched) and @is_empty_inbox(watched)))
}

spec fn Machine.is_empty_inbox(self, pool: Pool) -> Bool {
  @script.is_inbox(pool) and @available_of(pool) == 0
}

// The pool that a thread sleeps for in `wait_for`, if that has a unit.
spec fn Machine.unnoticed_pool(self, thread: Thread) -> Pool? {
  pool = try @watched_pool(thread)
  if @available_of(pool) > 0 { pool } else { none }
}

spec fn Machine.watched_pool(self, thread: Thread) -> Pool? {
  steps = (try @script.threads.get(Int(thread))).steps
  :wait_for(_, pool) = try steps.get(@lifecycle_of(thread).steps_begun - 1) else return none
  if @status_of(thread) is :waiting(_) { pool } else { none }
}
