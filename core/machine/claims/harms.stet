// What a turn is claimed to note in the ledger: refusals, lost messages and unlocked senders.

part of machine

// A turn notes its refusal, what it threw away and what it added without a lock, and nothing else.
spec fn Machine.keeps_ledger(self, before: Machine, event: Event) -> Bool {
  @ledger.refused() == before.ledger.refused() + refusal_in(event)
    and (every thread: Thread {
      every pool: Pool {
        @ledger.thrown_count(thread, pool)
          == before.ledger.thrown_count(thread, pool)
            + Int(thread == event.thread and before.throws_away(event, pool))
      }
    })
    and every thread: Thread {
      every pool: Pool {
        every lock: Lock {
          @ledger.has_addition(thread, pool, lock)
            == (before.ledger.has_addition(thread, pool, lock)
              or (thread == event.thread and before.adds_without(event, pool, lock)))
        }
      }
    }
}

// Whether the next turn throws away one of a pool's units, if this is its event.
spec fn Machine.throws_away(self, event: Event, pool: Pool) -> Bool {
  @lifecycle_of(event.thread).outcome == :canceled
    and deed_of(@script, event.action) == :consume(pool)
    and event.effect is not :refused(_)
}

// Whether the next turn adds to a pool without a lock that it needs, if this is its event.
spec fn Machine.adds_without(self, event: Event, pool: Pool, lock: Lock) -> Bool {
  deed = deed_of(@script, event.action)
  (deed == :produce(pool) or (deed == :release(pool) and event.effect is not :refused(_)))
    and @script.needs_lock(pool, lock)
    and not @holds(event.thread, lock)
}

// Whatever a canceled thread does, each unit that the pool loses by it is put down to that thread.
spec fn Machine.hides_no_loss(self, before: Machine, thread: Thread) -> Bool {
  if before.lifecycle_of(thread).outcome == :canceled {
    every pool: Pool {
      before.units_of(pool) - @units_of(pool)
        <= @ledger.thrown_count(thread, pool) - before.ledger.thrown_count(thread, pool)
    }
  }
}

// However a thread gives a pool a unit, it's reported unless it holds the lock under which a reader
// is about to look there.
spec fn Machine.hides_no_race(self, before: Machine, thread: Thread) -> Bool {
  every reader: Thread {
    if before.next_step(reader) is some(:wait_for(condition, pool))
        and @script.conditions.get(Int(condition)) is some(entry)
        and @units_of(pool) - @held_of(thread, pool)
          > before.units_of(pool) - before.held_of(thread, pool) {
      before.holds(thread, entry.lock) or @ledger.has_addition(thread, pool, entry.lock)
    }
  }
}
