// The harm that turns have done, which would leave no other trace for an audit. `Machine.harm_of`
// decides what each turn did, and the ledger only adds it up.
//
// Only `report` and `thrown_away` read it. A turn and a request each claim never to call those,
// so the ledger can't change how threads run.

import ./events { Action, Misuse }
import ./findings { Finding }
import ./script { Lock, Pool, Thread }

// What one turn leaves for the audit.
pub type Harm =
  | refusal(Thread, Action, Misuse)
  | unit_thrown_away(Thread, Pool)
  // The thread didn't hold any of these locks.
  | unlocked_addition(Thread, Pool, List<Lock>)

// Returns the findings that an audit is now sure to have, whatever moves follow.
pub fn Harm.lasting_findings(self) -> List<Finding> {
  match self {
    :refusal(thread, action, misuse) => [:refused(thread, action, misuse)]
    // Its finding has a count, which may yet grow.
    :unit_thrown_away(_, _) => []
    :unlocked_addition(thread, pool, lacked) =>
      lacked.map(lock => Finding.unlocked_addition(thread, pool, lock))
  }
}

pub type Ledger {
  refusals: List<Finding> = [],
  thrown_counts: Map<(Thread, Pool), Size> = Map(),
  additions: Set<(Thread, Pool, Lock)> = Set(),
}
  claim every _, count in @thrown_counts { count > 0 }
  claim every finding in @refusals { finding is :refused(_, _, _) }

pub fn Ledger.new() -> Ledger { Ledger {} }

pub inline fn Ledger.note(edit self, harm: Harm) {
  match harm {
    :refusal(thread, action, misuse) => @refusals.push(:refused(thread, action, misuse))
    :unit_thrown_away(thread, pool) => @thrown_counts.get_or_insert((thread, pool), 0) += 1
    :unlocked_addition(thread, pool, lacked) => @note_addition(thread, pool, lacked)
  }
}

fn Ledger.note_addition(edit self, thread: Thread, pool: Pool, lacked: [Lock]) {
  claim every key: (Thread, Pool, Lock) {
    @additions.has(key)
      == ((old @additions).has(key) or (key.0 == thread and key.1 == pool and lacked.has(key.2)))
  }

  for lock in lacked { @additions.add((thread, pool, lock)) }
}

// Appends the refusals as they happened, and then each other kind by thread, pool and lock.
pub fn Ledger.report(self, edit findings: List<Finding>) {
  claim every finding: Finding {
    findings.has(finding) == ((old findings).has(finding) or @has(finding))
  }

  findings.extend(@refusals)
  findings.append(@thrown_findings())
  findings.append(@addition_findings())
}

fn Ledger.thrown_findings(self) -> List<Finding> {
  claim every finding: Finding {
    result.has(finding) == (finding is :units_thrown_away(_, _, _) and @has(finding))
  }

  @thrown_away().map(((thread, pool, count)) => Finding.units_thrown_away(thread, pool, count))
}

fn Ledger.addition_findings(self) -> List<Finding> {
  claim every finding: Finding {
    result.has(finding) == (finding is :unlocked_addition(_, _, _) and @has(finding))
  }

  @additions.keys()
    .sorted()
    .map(((thread, pool, lock)) => Finding.unlocked_addition(thread, pool, lock))
}

// Returns each count of units that were thrown away, by thread and then by pool.
pub fn Ledger.thrown_away(self) -> List<(Thread, Pool, Size)> {
  var entries = @thrown_counts.entry_list()
  entries.sort_by(entry => entry.key)
  entries.map(entry => (entry.key.0, entry.key.1, entry.value))
}

// The claims about a ledger are written in terms of these definitions.

pub spec fn Ledger.has(self, finding: Finding) -> Bool {
  match finding {
    :refused(_, _, _) => @refusals.has(finding)
    :units_thrown_away(thread, pool, count) => count > 0 and count == @thrown_count(thread, pool)
    :unlocked_addition(thread, pool, lock) => @has_addition(thread, pool, lock)
    else => false
  }
}

pub spec fn Ledger.refused(self) -> [Finding] { @refusals }

pub spec fn Ledger.thrown_count(self, thread: Thread, pool: Pool) -> Int {
  @thrown_counts.get((thread, pool)) else 0
}

pub spec fn Ledger.has_addition(self, thread: Thread, pool: Pool, lock: Lock) -> Bool {
  @additions.has((thread, pool, lock))
}

pub spec fn Ledger.is_empty(self) -> Bool {
  @refusals.is_empty() and @thrown_counts.is_empty() and @additions.is_empty()
}

// It has all that an earlier one had.
pub spec fn Ledger.includes(self, earlier: Ledger) -> Bool {
  (every thread: Thread {
    every pool: Pool {
      @thrown_count(thread, pool) >= earlier.thrown_count(thread, pool)
    }
  })
    and every thread: Thread {
      every pool: Pool {
        every lock: Lock {
          if earlier.has_addition(thread, pool, lock) { @has_addition(thread, pool, lock) }
        }
      }
    }
}
