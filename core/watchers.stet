// The threads that sleep in `wait_for`. They're in a condition's queue, so this says which pool
// each is watching.

import ./script { Pool, Thread }

pub type Watchers { pools: List<Pool?>, counts: List<Size> }
  claim @pools.size <= 1 << 32
  claim every pool: Pool {
    (@counts.get(Int(pool)) else 0) == @pools.count(watched => watched == pool)
  }

pub fn Watchers.new(thread_count: Size, pool_count: Size) -> Watchers {
  require thread_count <= 1 << 32
  claim every thread: Thread { result.pool_of(thread) is none }

  Watchers { pools: List.filled(thread_count, none), counts: List.filled(pool_count, 0) }
}

pub fn Watchers.is_watched(self, pool: Pool) -> Bool {
  claim result == any thread: Thread { @pool_of(thread) == pool }

  @counts[Int(pool)] > 0
}

// Records which pool a thread now watches, if any.
pub fn Watchers.set(edit self, thread: Thread, pool: Pool?) {
  claim every other: Thread {
    @pool_of(other) == if other == thread { pool } else { (old self).pool_of(other) }
  }

  if @pools[Int(thread)] is some(before) { @counts[Int(before)] -= 1 }
  if pool is some(after) { @counts[Int(after)] += 1 }
  @pools[Int(thread)] = pool
}

pub spec fn Watchers.pool_of(self, thread: Thread) -> Pool? { try @pools.get(Int(thread)) }
