// The harm that threads have done with units, which would leave no other trace for an audit.

import ./script { Lock, Pool, Thread }

pub type Ledger {
  thrown_counts: Map<(Thread, Pool), Size> = Map(),
  additions: Set<(Thread, Pool, Lock)> = Set(),
}
  claim every _, count in @thrown_counts { count > 0 }

pub fn Ledger.new() -> Ledger { Ledger {} }

pub fn Ledger.note_thrown_away(edit self, thread: Thread, pool: Pool) {
  @thrown_counts.get_or_insert((thread, pool), 0) += 1
}

pub fn Ledger.note_unlocked_addition(edit self, thread: Thread, pool: Pool, lock: Lock) {
  @additions.add((thread, pool, lock))
}

// Returns each count of units that were thrown away, by thread and then by pool.
pub fn Ledger.thrown_away(self) -> List<(Thread, Pool, Size)> {
  var entries = @thrown_counts.entry_list()
  entries.sort_by(entry => entry.key)
  entries.map(entry => (entry.key.0, entry.key.1, entry.value))
}

// Returns each different one, by thread, then pool, and then lock.
pub fn Ledger.unlocked_additions(self) -> List<(Thread, Pool, Lock)> { @additions.keys().sorted() }

pub spec fn Ledger.thrown_count(self, thread: Thread, pool: Pool) -> Int {
  @thrown_counts.get((thread, pool)) else 0
}

pub spec fn Ledger.has_addition(self, thread: Thread, pool: Pool, lock: Lock) -> Bool {
  @additions.has((thread, pool, lock))
}

pub spec fn Ledger.is_empty(self) -> Bool { @thrown_counts.is_empty() and @additions.is_empty() }
