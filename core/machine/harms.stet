// The one place that decides what a turn leaves for the audit.
//
// Every turn comes through here, so the functions on its way are inline. As calls, they made a turn
// up to a fifth slower.

part of machine

inline fn Machine.note_harm(edit self, event: Event) {
  proved require if deed_of(@script, event.action) is some(:produce(_)) { event.effect == :done }
  claim @keeps_ledger(old self, event)

  if @harm_of(event) is some(harm) { @ledger.note(harm) }
}

// Returns the harm, if any, of the turn that has just been taken. A survey asks this too.
internal inline fn Machine.harm_of(self, event: Event) -> Harm? {
  Event { thread, action, effect } = event

  // A refused action moves no unit, so a refused `release` or `consume` is only a refusal.
  if effect is :refused(misuse) { return :refusal(thread, action, misuse) }
  match try @transfer_by(action) {
    :added(pool) => {
      lacked = @locks_lacked(thread, pool)
      if lacked.is_empty() { none } else { :unlocked_addition(thread, pool, lacked) }
    }
    // A canceled thread has left its steps, so this was a cleanup or a destructor.
    :consumed(pool) => if @outcome(thread) == :canceled {
      :unit_thrown_away(thread, pool)
    } else {
      none
    }
  }
}

type Transfer = added(Pool) | consumed(Pool)

// Returns what a step, a cleanup or a destructor does to a pool's units, if it isn't refused.
inline fn Machine.transfer_by(self, action: Action) -> Transfer? {
  match action {
    :step(:produce(pool) | :release(pool)) => :added(pool)
    :step(:consume(pool)) => :consumed(pool)
    :cleanup(cleanup) => transfer_by_cleanup(cleanup)
    :destroy(local, _) => transfer_by_cleanup(try @script.locals[local].destructor)
    :step(_) | :resume | :finish(_) => none
  }
}

fn transfer_by_cleanup(cleanup: Cleanup) -> Transfer? {
  match cleanup {
    :produce(pool) | :release(pool) => :added(pool)
    :consume(pool) => :consumed(pool)
    else => none
  }
}

// Returns the locks that a thread needs in order to add to a pool, and doesn't hold.
fn Machine.locks_lacked(self, thread: Thread, pool: Pool) -> List<Lock> {
  claim every lock: Lock {
    result.has(lock) == (@script.needs_lock(pool, lock) and not @holds(thread, lock))
  }

  var lacked = List<Lock>()
  for lock in @script.pools[pool].locks {
    if @owners[lock] != thread { lacked.push(lock) }
  }

  lacked
}
