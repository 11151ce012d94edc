// Random scripts that make no mistakes, or just one that's known.

import orderly { Lock, Script, Step }
import random { Rng }

pub const borrower_count = 5

// How a thread adds a unit to a pool.
pub type Adding =
  | with_locks
  // This is the script's one mistake, and lets its threads meet in more ways.
  | without_locks

// Borrowers wait for units in either way, and put them back. Whoever adds a unit to a pool wakes
// those who wait for it. Two pools that share a condition have to do that with a broadcast.
pub fn careful_script(edit rng: Rng, pool_count: Size, adding: Adding) -> Script {
  var script = Script()
  borrowers = List.filled_by(borrower_count, _ => script.add_thread("borrower"))
  locks = List.filled_by(2, _ => script.add_lock("lock"))
  conditions = locks.map(lock => script.add_condition("condition", lock))
  pools = List.filled_by(pool_count, _ => script.add_pool("pool"))
  waking = conditions.map(condition => if pool_count == 1 {
    Step.signal(condition)
  } else {
    Step.broadcast(condition)
  })

  held_locks: List<Lock> = if adding is :with_locks { locks } else { [] }
  locking = held_locks.map(lock => Step.lock(lock))
  unlocking = held_locks.map(lock => Step.unlock(lock))
  for borrower in borrowers {
    pool = pools[rng.below(pool_count)]
    if rng.chance(0.5) {
      side = rng.below(2)
      script.add_steps(borrower, [
        :lock(locks[side]),
        :push_cleanup(:unlock(locks[side])),
        :wait_for(conditions[side], pool),
        :pop_cleanup,
      ])
    }

    script.add_steps(
      borrower,
      [Step.acquire(pool)] + locking + [:release(pool)] + unlocking + waking,
    )
  }

  for pool in pools {
    delay = List.filled(rng.below(6), Step.work(0))
    _ = script.add_thread("supplier", delay + locking + [:produce(pool)] + unlocking + waking)
  }

  script
}
