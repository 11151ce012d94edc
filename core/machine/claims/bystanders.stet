// What a turn or a request is claimed to leave alone.

part of machine

// Other threads' cleanups, sections, locks and units.

// A request, or another thread's turn, leaves a thread's cleanups, sections and units alone, and
// cancels it only inside a cancellation point.
spec fn Machine.spares(self, before: Machine, thread: Thread) -> Bool {
  was = before.lifecycle_of(thread)
  now = @lifecycle_of(thread)
  now.cleanups == was.cleanups
    and now.open_sections == was.open_sections
    and now.is_cleaning == was.is_cleaning
    and now.steps_begun == was.steps_begun
    and (now.is_requested or not was.is_requested)
    and (now.outcome == was.outcome
      or (was.outcome is none
        and now.outcome == :canceled
        and is_interruptible(before.status_of(thread))
        and not was.is_cleaning))
    and @spares_locks(before, thread)
    and every pool: Pool { @held_of(thread, pool) == before.held_of(thread, pool) }
}

spec fn Machine.spares_all_but(self, before: Machine, thread: Thread) -> Bool {
  every other: Thread { other == thread or @spares(before, other) }
}

// The thread loses no lock and isn't made to finish, and if it's in a condition wait, it stays
// there, and becomes ready only once it has the lock.
spec fn Machine.spares_locks(self, before: Machine, thread: Thread) -> Bool {
  was = before.status_of(thread)
  now = @status_of(thread)
  (every lock: Lock {
    if before.holds(thread, lock) { @holds(thread, lock) }
  })
    and (now is :finished) == (was is :finished)
    and condition_of(now) == condition_of(was)
    and (is_leaving_canceled(now) or not is_leaving_canceled(was))
    and if now is :woken(condition, _) { was is :woken(_, _) or @holds_lock_of(thread, condition) }
}

// The order of sleepers.

spec fn Machine.keeps_order(self, before: Machine) -> Bool {
  @board.last_ticket() >= before.board.last_ticket()
    and (every thread: Thread { @keeps_place(before, thread) })
    and every thread: Thread {
      every other: Thread { not @is_overtaken(before, thread, other) }
    }
}

// A sleeper keeps its place for as long as it stays in its queue, and a newcomer goes to the back.
spec fn Machine.keeps_place(self, before: Machine, thread: Thread) -> Bool {
  if is_asleep(@status_of(thread)) {
    if @board.queue_of(thread) == before.board.queue_of(thread) {
      @board.ticket(thread) == before.board.ticket(thread)
    } else {
      @board.ticket(thread) > before.board.last_ticket()
    }
  }
}

// The thread sleeps on, while another that was behind it has left without being canceled.
spec fn Machine.is_overtaken(self, before: Machine, thread: Thread, other: Thread) -> Bool {
  is_asleep(before.status_of(thread))
    and before.board.is_ahead(thread, other)
    and @board.queue_of(thread) == before.board.queue_of(thread)
    and @board.queue_of(other) != before.board.queue_of(other)
    and @lifecycle_of(other).outcome == before.lifecycle_of(other).outcome
}
