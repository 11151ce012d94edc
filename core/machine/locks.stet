// Locks. An unlock hands the lock straight to the first waiter, so nobody can jump the queue.

part of machine

fn Machine.lock(edit self, thread: Thread, lock: Lock) -> Effect {
  proved require @status_of(thread) is :running

  owner = @owners[lock] else {
    @owners[lock] = thread
    return :done
  }

  if owner == thread { return :refused(:lock_already_held) }
  @board.move(thread, :locking(lock))
  :slept
}

fn Machine.unlock(edit self, thread: Thread, lock: Lock) -> Effect {
  proved require @status_of(thread) is :running

  if @owners[lock] != thread { return :refused(:lock_not_held) }
  @hand_on_lock(lock)
  :done
}

fn Machine.hand_on_lock(edit self, lock: Lock) {
  proved require @owner_of(lock) is some(owner) and @status_of(owner) is :running

  @owners[lock] = @board.first(:lock(lock))
  heir = @owners[lock] else return
  if @board.status(heir) is :relocking(condition, wakeup) {
    @board.move(heir, :woken(condition, wakeup))
  } else {
    @board.move(heir, :running)
  }
}
