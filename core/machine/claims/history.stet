// What's claimed of a whole run, in terms of its events so far.

part of machine

spec fn Machine.matches_history(self) -> Bool {
  @turns == @history.size
    and @ledger.refused() == @history.flat_map(event => refusal_in(event))
    and (every pool: Pool { @units_of(pool) == units_after(@script, @history, pool) })
    and every thread: Thread { @unwinds_in_order(thread) }
}

// The units that the script gave the pool and that were produced, less those that were consumed.
spec fn units_after(script: Script, events: [Event], pool: Pool) -> Int {
  given = if script.pools.get(Int(pool)) is some(entry) { Int(entry.units) } else { 0 }
  given + events.sum(event => units_gained(script, pool, event.action, event.effect))
}

spec fn Machine.unwinds_in_order(self, thread: Thread) -> Bool {
  cleanups_owed(@history, thread) is some(owed) and owed == @lifecycle_of(thread).cleanups
}

// The cleanups that a thread has registered and has yet to run or dismiss. This is none if it ever
// ran one that wasn't the newest of those, or moved on to its destructors or its end with any left.
spec fn cleanups_owed(events: [Event], thread: Thread) -> [Cleanup]? {
  event = events.last() else return []
  owed = try cleanups_owed(events[..events.size - 1], thread)
  if event.thread != thread { return owed }
  older = owed[..max(owed.size - 1, 0)]
  match event.action {
    :step(:push_cleanup(cleanup)) => owed + [cleanup]
    :step(:dismiss_cleanup) => older
    :step(_) | :resume => owed
    :cleanup(cleanup) => if owed.last() == cleanup { older } else { none }
    :destroy(_, _) | :finish(_) => if owed.is_empty() { owed } else { none }
  }
}

// A thread that was unwinding, or whose run was over, has got no further in its steps.
spec fn Machine.stays_stopped(self, before: Machine, thread: Thread) -> Bool {
  was = before.lifecycle_of(thread)
  now = @lifecycle_of(thread)
  if was.outcome is not none or before.is_at_rest() {
    now.outcome == was.outcome and now.steps_begun == was.steps_begun
  }
}
