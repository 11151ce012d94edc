// Scripts that make no mistakes, so anything that their audits find is the machine's fault. These
// need no model, and so share no misreading with one.

import orderly { Finding, Lock, Machine, Script, Step, Thread }
import random { Rng }

pub const borrower_count = 5

// Borrowers wait for units in either way, and put them back. Whoever adds a unit to a pool wakes
// those who wait for it. Two pools that share a condition have to do that with a broadcast.
//
// If `is_locked` is false, the script's one mistake is to add units without the locks, which lets
// its threads meet in more ways.
pub fn careful_script(edit rng: Rng, pool_count: Size, is_locked: Bool) -> Script {
  var script = Script()
  borrowers = List.filled_by(borrower_count, _ => script.add_thread("borrower"))
  locks = List.filled_by(2, _ => script.add_lock("lock"))
  conditions = locks.map(lock => script.add_condition("condition", lock))
  pools = List.filled_by(pool_count, _ => script.add_pool("pool"))
  waking = conditions.map(condition => if pool_count == 1 {
    Step.signal(condition)
  } else {
    Step.broadcast(condition)
  })

  held_locks: List<Lock> = if is_locked { locks } else { [] }
  locking = held_locks.map(lock => Step.lock(lock))
  unlocking = held_locks.map(lock => Step.unlock(lock))
  for borrower in borrowers {
    pool = pools[rng.below(pool_count)]
    if rng.chance(0.5) {
      side = rng.below(2)
      script.add_steps(borrower, [
        :lock(locks[side]),
        :push_cleanup(:unlock(locks[side])),
        :wait_for(conditions[side], pool),
        :pop_cleanup,
      ])
    }

    script.add_steps(
      borrower,
      [Step.acquire(pool)] + locking + [:release(pool)] + unlocking + waking,
    )
  }

  for pool in pools {
    delay = List.filled(rng.below(6), Step.work(0))
    _ = script.add_thread("supplier", delay + locking + [:produce(pool)] + unlocking + waking)
  }

  script
}

// Whether an audit has nothing but what a careful script's lack of locks would leave.
pub fn is_as_careful(findings: [Finding], is_locked: Bool) -> Bool {
  findings.all(finding => not is_locked and finding is :unlocked_addition(_, _, _))
}

test "whoever is canceled, and whenever, a careful script leaves nothing behind" {
  is_locked = each(true, false)
  for seed in 0..3000 {
    pool_count = 1 + seed % 2
    var rng = random.new(seed), machine = Machine(careful_script(edit rng, pool_count, is_locked))

    // One thread is slow, so that the others get far ahead while it has a wakeup to use.
    slow = rng.below(borrower_count)
    for _ in 0..200 {
      id = rng.below(borrower_count + pool_count)
      is_woken = machine.status(Thread(id)) is :relocking(_, _) | :woken(_, _) | :granted(_)
      if is_woken and id == slow and rng.chance(0.8) { continue }
      if id < borrower_count and rng.chance(if is_woken { 0.4 } else { 0.01 }) {
        machine.cancel(Thread(id))
      } else {
        machine.step(Thread(id))
      }
    }

    expect is_as_careful(machine.run_and_audit(), is_locked)
  }
}
