// A careful script makes no mistakes, so anything that its audit finds is the machine's fault.
// These tests need no model, and so share no misreading with one.

import orderly { Finding, Machine, Thread }
import random
import ./support/careful_scripts { Adding, borrower_count, careful_script }

// Audits a random careful script, after random turns and requests.
fn audit_after_requests(seed: Int, adding: Adding) -> List<Finding> {
  pool_count = 1 + seed % 2
  var rng = random.new(seed), machine = Machine(careful_script(edit rng, pool_count, adding))

  // One thread is slow, so that the others get far ahead while it has a wakeup to use.
  slow = rng.below(borrower_count)
  for _ in 0..200 {
    id = rng.below(borrower_count + pool_count)
    is_woken = machine.status(Thread(id)) is :relocking(_, _) | :woken(_, _) | :granted(_)
    if is_woken and id == slow and rng.chance(0.8) { continue }
    if id < borrower_count and rng.chance(if is_woken { 0.4 } else { 0.01 }) {
      machine.cancel(Thread(id))
    } else {
      machine.step(Thread(id))
    }
  }

  machine.run_and_audit()
}

test "whoever is canceled, and whenever, a careful script leaves nothing behind" {
  for seed in 0..3000 { expect audit_after_requests(seed, :with_locks) == [] }
}

test "if it adds its units without the locks, that's all that an audit finds" {
  for seed in 0..3000 {
    findings = audit_after_requests(seed, :without_locks)
    expect findings.all(finding => finding is :unlocked_addition(_, _, _))
  }
}
