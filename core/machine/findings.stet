// What a run has left behind.

part of machine

pub type Finding =
  | lock_held(Thread, Lock)
  | units_held(Thread, Pool, Size)
  // The thread is asleep, with this status.
  | stuck(Thread, Status)
  // The thread sleeps in `wait_for` although the pool has a unit, because nobody signaled it.
  | missed_wakeup(Thread, Condition, Pool)
  | refused(Thread, Action, Misuse)

// Runs until all threads are finished or asleep, and lists what's wrong by then: the locks and the
// units that are held, the threads that sleep, and every action that was refused.
pub fn Machine.run_and_audit(edit self) -> List<Finding> {
  @run()
  @held_locks() + @held_pools() + @sleepers() + @refusals
}

fn Machine.held_locks(self) -> List<Finding> {
  var findings = List<Finding>()
  for index, owner in @owners.items {
    if owner is some(thread) { findings.push(:lock_held(thread, Lock(index))) }
  }

  findings
}

fn Machine.held_pools(self) -> List<Finding> {
  var entries = @held_units.entry_list().filter(entry => entry.value > 0)
  entries.sort_by(entry => entry.key)
  entries.map(entry => Finding.units_held(entry.key.0, entry.key.1, entry.value))
}

fn Machine.sleepers(self) -> List<Finding> {
  var findings = List<Finding>()
  for thread: Thread, _ in @script.threads {
    status = @status(thread)
    if status is :waiting(condition)
        and @awaited_pool(thread) is some(pool)
        and @available(pool) > 0 {
      findings.push(:missed_wakeup(thread, condition, pool))
    } else if status is not :finished {
      findings.push(:stuck(thread, status))
    }
  }

  findings
}
