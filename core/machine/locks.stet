// Locks. An unlock hands the lock straight to the first waiter, so nobody can jump the queue.

part of machine

fn Machine.lock(edit self, thread: Thread, lock: Lock) -> Effect {
  owner = @owners[lock] else {
    @owners[lock] = thread
    return :done
  }

  if owner == thread { return :refused(:lock_already_held) }
  @board.move(thread, :locking(lock))
  :slept
}

fn Machine.unlock(edit self, thread: Thread, lock: Lock) -> Effect {
  if @owners[lock] != thread { return :refused(:lock_not_held) }
  @hand_on_lock(lock)
  :done
}

fn Machine.hand_on_lock(edit self, lock: Lock) {
  @owners[lock] = @board.first(:lock(lock))
  heir = @owners[lock] else return
  if @status(heir) is :relocking(condition, wakeup) {
    @board.move(heir, :woken(condition, wakeup))
  } else {
    @board.move(heir, :running)
  }
}
