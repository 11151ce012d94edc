// The audit, which lists what a run has left behind.

part of machine

// Runs until all threads are finished or asleep, and lists what's wrong by then: the locks and the
// units that are held, the protected sections that were left open, the sleepers that aren't idle,
// every action that was refused, the units that were thrown away, and additions without a lock.
pub fn Machine.run_and_audit(edit self) -> List<Finding> {
  claim terminates
  claim @is_at_rest() and (old @history).is_prefix_of(@history)
  claim every thread: Thread { @stays_stopped(old self, thread) }

  // It lists all that's wrong, and nothing else.
  claim every finding: Finding {
    result.has(finding) == (@bears_out(finding) or @ledger.has(finding))
  }

  // Whichever pools are inboxes, nobody is left asleep beside a unit that it's waiting for without
  // being reported. Nor is anybody who has been asked to stop.
  claim every thread: Thread {
    if @sleeps_beside_unit(thread) { @is_reported_asleep(thread, result) }
  }

  claim every thread: Thread {
    if @lifecycle_of(thread).is_requested and @status_of(thread) is not :finished {
      @is_reported_asleep(thread, result)
    }
  }

  // A clean audit can be trusted.
  claim if result.is_empty() { @has_left_nothing() } by { nothing_to_find(self) }

  @run()
  var findings = @held_locks() + @held_pools() + @unclosed_sections() + @sleepers()
  @ledger.report(edit findings)
  findings
}

fn Machine.held_locks(self) -> List<Finding> {
  claim every finding: Finding {
    result.has(finding) == (finding is :lock_held(_, _) and @bears_out(finding))
  }

  var findings = List<Finding>()
  for index, owner in @owners.items {
    invariant every finding: Finding {
      findings.has(finding)
        == (finding is :lock_held(_, lock) and Int(lock) < index and @bears_out(finding))
    }

    if owner is some(thread) { findings.push(:lock_held(thread, Lock(index))) }
  }

  findings
}

fn Machine.held_pools(self) -> List<Finding> {
  claim every finding: Finding {
    result.has(finding) == (finding is :units_held(_, _, _) and @bears_out(finding))
  }

  @holdings().map(holding => Finding.units_held(holding.thread, holding.pool, holding.count))
}

fn Machine.unclosed_sections(self) -> List<Finding> {
  claim every finding: Finding {
    result.has(finding) == (finding is :sections_open(_, _) and @bears_out(finding))
  }

  var findings = List<Finding>()
  for index, lifecycle in @lifecycles.items {
    if lifecycle.outcome == :completed and lifecycle.open_sections > 0 {
      findings.push(:sections_open(Thread(index), lifecycle.open_sections))
    }
  }

  findings
}

fn Machine.sleepers(self) -> List<Finding> {
  claim every finding: Finding {
    result.has(finding)
      == (finding is :stuck(_, _) | :missed_wakeup(_, _, _) and @bears_out(finding))
  }

  var findings = List<Finding>()
  for thread: Thread, _ in @script.threads {
    invariant every finding: Finding {
      findings.has(finding)
        == (finding is :stuck(sleeper, _) | :missed_wakeup(sleeper, _, _)
          and Int(sleeper) < thread
          and @bears_out(finding))
    }

    status = @status(thread)
    if status is :waiting(condition)
        and @awaited_pool(thread) is some(pool)
        and @available(pool) > 0 {
      findings.push(:missed_wakeup(thread, condition, pool))
    } else if status is not :finished and not @is_idle(thread) {
      findings.push(:stuck(thread, status))
    }
  }

  findings
}

// Whether a thread sleeps for an empty inbox, and nobody has asked it to stop.
fn Machine.is_idle(self, thread: Thread) -> Bool {
  pool = match @status(thread) {
    :acquiring(wanted) => wanted
    :waiting(_) => @awaited_pool(thread) else return false
    else => return false
  }

  @script.is_inbox(pool) and @available(pool) == 0 and not @lifecycles[thread].is_requested
}
