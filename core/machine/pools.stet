// Pools of interchangeable units, such as buffers or messages. A unit is available, set aside for a
// thread that has been woken for it, or held.

part of machine

// Returns how many of a pool's units can be acquired without sleeping.
pub fn Machine.available(self, pool: Pool) -> Size { @available_units[pool] }

// Returns how many units a thread has acquired, and has neither released nor consumed.
pub fn Machine.held(self, thread: Thread, pool: Pool) -> Size {
  require Int(thread) < @script.threads.size and Int(pool) < @script.pools.size

  @held_units.get((thread, pool)) else 0
}

fn Machine.acquire(edit self, thread: Thread, pool: Pool) -> Effect {
  proved require @status_of(thread) is :running

  // There's no cancellation point here, so a thread that has left `wait_for` gets its unit.
  if @available_units[pool] > 0 {
    @available_units[pool] -= 1
    @hold_unit(thread, pool)
    return :done
  }

  if @lifecycles[thread].act_on_request() { return :canceled }
  @board.move(thread, :acquiring(pool))
  :slept
}

fn Machine.release(edit self, thread: Thread, pool: Pool) -> Effect {
  effect = @drop_unit(thread, pool)
  if effect is :done { _ = @offer_unit(pool) }
  effect
}

fn Machine.hold_unit(edit self, thread: Thread, pool: Pool) {
  @held_units.get_or_insert((thread, pool), 0) += 1
}

fn Machine.drop_unit(edit self, thread: Thread, pool: Pool) -> Effect {
  if edit @held_units.get((thread, pool)) is some(count) and count > 0 {
    count -= 1
    return :done
  }

  :refused(:unit_not_held)
}

// Sets a unit aside for the thread that has waited longest, and returns that thread. If nobody is
// waiting, the unit becomes available.
fn Machine.offer_unit(edit self, pool: Pool) -> Thread? {
  heir = @board.first(:pool(pool)) else {
    @available_units[pool] += 1
    return none
  }

  @board.move(heir, :granted(pool))
  heir
}

type Transfer = added(Pool) | consumed(Pool)

// Returns what a step, a cleanup or a destructor does to a pool's units, if it isn't refused.
fn Machine.transfer_by(self, action: Action) -> Transfer? {
  match action {
    :step(:produce(pool) | :release(pool)) => :added(pool)
    :step(:consume(pool)) => :consumed(pool)
    :cleanup(cleanup) => transfer_by_cleanup(cleanup)
    :destroy(local, _) => transfer_by_cleanup(try @script.locals[local].destructor)
    :step(_) | :resume | :finish(_) => none
  }
}

fn transfer_by_cleanup(cleanup: Cleanup) -> Transfer? {
  match cleanup {
    :produce(pool) | :release(pool) => :added(pool)
    :consume(pool) => :consumed(pool)
    else => none
  }
}

fn Machine.note_transfer(edit self, thread: Thread, transfer: Transfer) {
  claim every other: Thread {
    every pool: Pool {
      @ledger.thrown_count(other, pool)
        == (old @ledger).thrown_count(other, pool) + Int(
          other == thread
            and transfer == :consumed(pool)
            and @lifecycle_of(thread).outcome == :canceled
        )
    }
  }

  claim every other: Thread {
    every pool: Pool {
      every lock: Lock {
        @ledger.has_addition(other, pool, lock)
          == ((old @ledger).has_addition(other, pool, lock)
            or (other == thread
              and transfer == :added(pool)
              and @script.needs_lock(pool, lock)
              and not @holds(thread, lock)))
      }
    }
  }

  match transfer {
    :added(pool) => @ledger.note_addition(thread, pool, @locks_lacked(thread, pool))
    // A canceled thread has left its steps, so this was a cleanup or a destructor.
    :consumed(pool) => if @outcome(thread) == :canceled { @ledger.note_thrown_away(thread, pool) }
  }
}

// Returns the locks that a thread needs in order to add to a pool, and doesn't hold.
fn Machine.locks_lacked(self, thread: Thread, pool: Pool) -> List<Lock> {
  claim every lock: Lock {
    result.has(lock) == (@script.needs_lock(pool, lock) and not @holds(thread, lock))
  }

  var lacked = List<Lock>()
  for lock in @script.pools[pool].locks {
    if @owners[lock] != thread { lacked.push(lock) }
  }

  lacked
}
