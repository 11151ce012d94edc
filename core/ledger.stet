// The harm that threads have done with units, which would leave no other trace for an audit.
//
// Only `thrown_away` and `unlocked_additions` read it. A turn and a request each claim never to
// call those, so the ledger can't change how threads run.

import ./script { Lock, Pool, Thread }

pub type Ledger {
  thrown_counts: Map<(Thread, Pool), Size> = Map(),
  additions: Set<(Thread, Pool, Lock)> = Set(),
}
  claim every _, count in @thrown_counts { count > 0 }

pub fn Ledger.new() -> Ledger { Ledger {} }

pub fn Ledger.note_thrown_away(edit self, thread: Thread, pool: Pool) {
  @thrown_counts.get_or_insert((thread, pool), 0) += 1
}

pub fn Ledger.note_addition(edit self, thread: Thread, pool: Pool, lacked: [Lock]) {
  claim every key: (Thread, Pool, Lock) {
    @additions.has(key)
      == ((old @additions).has(key) or (key.0 == thread and key.1 == pool and lacked.has(key.2)))
  }

  for lock in lacked { @additions.add((thread, pool, lock)) }
}

// Returns each count of units that were thrown away, by thread and then by pool.
pub fn Ledger.thrown_away(self) -> List<(Thread, Pool, Size)> {
  var entries = @thrown_counts.entry_list()
  entries.sort_by(entry => entry.key)
  entries.map(entry => (entry.key.0, entry.key.1, entry.value))
}

// Returns each different one, by thread, then pool, and then lock.
pub fn Ledger.unlocked_additions(self) -> List<(Thread, Pool, Lock)> { @additions.keys().sorted() }

pub spec fn Ledger.thrown_count(self, thread: Thread, pool: Pool) -> Int {
  @thrown_counts.get((thread, pool)) else 0
}

pub spec fn Ledger.has_addition(self, thread: Thread, pool: Pool, lock: Lock) -> Bool {
  @additions.has((thread, pool, lock))
}

pub spec fn Ledger.is_empty(self) -> Bool { @thrown_counts.is_empty() and @additions.is_empty() }

// It has all that an earlier one had.
pub spec fn Ledger.includes(self, earlier: Ledger) -> Bool {
  (every thread: Thread {
    every pool: Pool {
      @thrown_count(thread, pool) >= earlier.thrown_count(thread, pool)
    }
  })
    and every thread: Thread {
      every pool: Pool {
        every lock: Lock {
          if earlier.has_addition(thread, pool, lock) { @has_addition(thread, pool, lock) }
        }
      }
    }
}
