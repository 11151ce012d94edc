// What an audit can find, and the order in which a survey lists it.

import ./events { Action, Misuse, Status }
import ./script { Condition, Lock, Pool, Thread }

pub type Finding =
  | lock_held(Thread, Lock)
  | units_held(Thread, Pool, Size)
  // The thread ran out of steps with this many protected sections open.
  | sections_open(Thread, Size)
  // The thread is asleep, with this status, and isn't idle.
  | stuck(Thread, Status)
  // The thread sleeps in `wait_for` although the pool has a unit, because nobody signaled it.
  | missed_wakeup(Thread, Condition, Pool)
  | refused(Thread, Action, Misuse)
  // The thread's cleanups and destructors consumed this many units after it was canceled.
  | units_thrown_away(Thread, Pool, Size)
  // The thread added a unit to a pool without holding the lock of a `wait_for` that names it.
  | unlocked_addition(Thread, Pool, Lock)

// The parts of an audit's list, in order.
type Kind =
  | held_locks
  | held_units
  | open_sections
  | sleepers
  | refusals
  | thrown_away
  | unlocked_additions

// A survey's order is by kind and then by thread. The last two kinds go on by pool and by lock.
internal fn Finding.goes_before(self, other: Finding) -> Bool {
  ((kind, thread), (other_kind, other_thread)) = (@kind_and_thread(), other.kind_and_thread())
  if kind != other_kind { return Int(kind) < Int(other_kind) }
  if thread != other_thread { return thread < other_thread }
  match (self, other) {
    (:units_thrown_away(_, pool, _), :units_thrown_away(_, other_pool, _)) => pool < other_pool
    (:unlocked_addition(_, pool, lock), :unlocked_addition(_, other_pool, other_lock)) =>
      (pool, lock) < (other_pool, other_lock)
    else => false
  }
}

fn Finding.kind_and_thread(self) -> (Kind, Thread) {
  match self {
    :lock_held(thread, _) => (:held_locks, thread)
    :units_held(thread, _, _) => (:held_units, thread)
    :sections_open(thread, _) => (:open_sections, thread)
    :stuck(thread, _) | :missed_wakeup(thread, _, _) => (:sleepers, thread)
    :refused(thread, _, _) => (:refusals, thread)
    :units_thrown_away(thread, _, _) => (:thrown_away, thread)
    :unlocked_addition(thread, _, _) => (:unlocked_additions, thread)
  }
}
