// What's claimed of every thread, between any two calls.

part of machine

// A thread that has been woken from a condition wait holds the lock, and one that waits doesn't.
spec fn Machine.has_due_lock(self, thread: Thread) -> Bool {
  match @status_of(thread) {
    :woken(condition, _) => @holds_lock_of(thread, condition)
    :waiting(condition) => not @holds_lock_of(thread, condition)
    else => true
  }
}

// Nobody sleeps for a lock that's free or is its own, for a pool that has a unit, or for a thread
// that has finished.
spec fn Machine.sleeps_for_a_reason(self, thread: Thread) -> Bool {
  match @board.queue_of(thread) {
    some(:lock(lock)) => @owner_of(lock) is some(owner) and owner != thread
    some(:pool(pool)) => @available_of(pool) == 0
    some(:join(target)) => @status_of(target) is not :finished
    else => true
  }
}

// No thread stays inside a cancellation point with a request that it's free to act on, and none is
// on its way out of one without having been canceled. But one with a unit set aside may have to
// take it first.
spec fn Machine.has_heeded_request(self, thread: Thread) -> Bool {
  lifecycle = @lifecycle_of(thread)
  status = @status_of(thread)
  if status is :interrupted or is_leaving_canceled(status) {
    lifecycle.outcome == :canceled
  } else {
    status is :granted(_)
      or not (is_interruptible(status) and must_stop(lifecycle) and not lifecycle.is_cleaning)
  }
}

// A thread that has finished has an outcome, and no cleanups left.
spec fn Machine.has_finished_cleanly(self, thread: Thread) -> Bool {
  lifecycle = @lifecycle_of(thread)
  if @board.statuses.get(Int(thread)) is some(:finished) {
    lifecycle.outcome is not none and lifecycle.cleanups.is_empty()
  }
}
