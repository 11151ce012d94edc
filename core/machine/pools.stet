// Pools of interchangeable units, such as buffers or messages. A unit is available, set aside for a
// thread that has been woken for it, or held.

part of machine

// Returns how many of a pool's units can be acquired without sleeping.
pub fn Machine.available(self, pool: Pool) -> Size { @available_units[pool] }

// Returns how many units a thread has acquired, and has neither released nor consumed.
pub fn Machine.held(self, thread: Thread, pool: Pool) -> Size {
  require Int(thread) < @script.threads.size and Int(pool) < @script.pools.size

  @held_units.get((thread, pool)) else 0
}

type Holding { thread: Thread, pool: Pool, count: Size }

// Returns each count of units that are held, by thread and then by pool.
fn Machine.holdings(self) -> List<Holding> {
  var entries = @held_units.entry_list().filter(entry => entry.value > 0)
  entries.sort_by(entry => entry.key)
  entries.map(entry => Holding { thread: entry.key.0, pool: entry.key.1, count: entry.value })
}

fn Machine.acquire(edit self, thread: Thread, pool: Pool) -> Effect {
  proved require @status_of(thread) is :running

  // There's no cancellation point here, so a thread that has left `wait_for` gets its unit.
  if @available_units[pool] > 0 {
    @available_units[pool] -= 1
    @hold_unit(thread, pool)
    return :done
  }

  if @lifecycles[thread].act_on_request() { return :canceled }
  @board.move(thread, :acquiring(pool))
  :slept
}

fn Machine.release(edit self, thread: Thread, pool: Pool) -> Effect {
  effect = @drop_unit(thread, pool)
  if effect is :done { _ = @offer_unit(pool) }
  effect
}

fn Machine.hold_unit(edit self, thread: Thread, pool: Pool) {
  @held_units.get_or_insert((thread, pool), 0) += 1
}

fn Machine.drop_unit(edit self, thread: Thread, pool: Pool) -> Effect {
  if edit @held_units.get((thread, pool)) is some(count) and count > 0 {
    count -= 1
    return :done
  }

  :refused(:unit_not_held)
}

// Sets a unit aside for the thread that has waited longest, and returns that thread. If nobody is
// waiting, the unit becomes available.
fn Machine.offer_unit(edit self, pool: Pool) -> Thread? {
  heir = @board.first(:pool(pool)) else {
    @available_units[pool] += 1
    return none
  }

  @board.move(heir, :granted(pool))
  heir
}
