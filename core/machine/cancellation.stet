// Requests to cancel a thread, and the unwinding that follows.

part of machine

// Asks a thread to stop, in constant time. Unless it's in a protected section, it's canceled at
// once if it's inside a cancellation point, and otherwise when it reaches one. But it first takes a
// unit that's set aside for it, if that would go back to a pool that a `wait_for` sleeps for.
pub fn Machine.cancel(edit self, thread: Thread) -> ignorable Delivery {
  spec was = (old self).status_of(thread)
  spec lifecycle = (old @lifecycles)[thread]
  spec is_due = (old self).is_cancelable(thread)

  claim never allocates
  claim Script.is_inbox never called
  claim Ledger.report never called and Ledger.thrown_away never called
  claim identical(@ledger, old @ledger)
  claim every other: Thread { @spares(old self, other) }
  claim @keeps_order(old self)
  claim @has_same_units(old self)

  // A canceled thread is out of its wait queue, and has no wakeup. Otherwise nobody moves.
  claim if is_due {
    @outcome(thread) == :canceled
      and @status(thread) is :interrupted | :relocking(_, :cancel) | :woken(_, :cancel)
  } else {
    @outcome(thread) == (old self).outcome(thread) and identical(@board, old @board)
  }

  // A request that has to wait is remembered, and reaches no other thread.
  claim @outcome(thread) is not none or @lifecycles[thread].is_requested
  claim every other: Thread { other == thread or @has_same_request(old self, other) }

  // The answer says which of those happened.
  claim (result is :too_late) == (lifecycle.outcome is not none)
  claim (result is :interrupted | :passed_wakeup(_)) == is_due

  // Its signal goes to the longest waiter, if there is one.
  claim if is_due and signal_of(was) is some(condition) {
    if result is :passed_wakeup(heir) {
      (old @board).is_first(heir, :condition(condition)) and signal_of(@status(heir)) == condition
    } else {
      every status in @board.statuses { status != :waiting(condition) }
    }
  }

  // So does its unit, which otherwise goes back to the pool.
  claim if is_due and was is :granted(pool) {
    if result is :passed_wakeup(heir) {
      (old @board).is_first(heir, :pool(pool)) and @status(heir) == :granted(pool)
    } else {
      @available(pool) == (old self).available(pool) + 1
        and every status in @board.statuses { status != :acquiring(pool) }
    }
  }

  // Nobody is left asleep beside a unit that it's waiting for, unless it already was.
  claim every other: Thread {
    @unnoticed_pool(other) is none or @unnoticed_pool(other) == (old self).unnoticed_pool(other)
  }

  // A thread that was ready keeps its place in line.
  claim if is_ready(was) { @board.ticket(thread) == (old @board).ticket(thread) }

  // Nobody else loses or gains a wakeup.
  claim every other: Thread {
    other == thread
      or result == :passed_wakeup(other)
      or @status_of(other) == (old self).status_of(other)
  }

  if @lifecycles[thread].outcome is not none { return :too_late }
  can_interrupt = @status(thread).is_in_cancellation_point() and not @must_take_unit(thread)
  @lifecycles[thread].request_cancel()
  if not can_interrupt { return :pending }
  if not @lifecycles[thread].act_on_request() { return :pending }
  if @interrupt(thread) is some(heir) { :passed_wakeup(heir) } else { :interrupted }
}

// Whether a thread has a unit set aside that nobody is in line for, in a pool that's being watched.
// The watchers may have spent their wakeups on finding that pool empty, so they'd never learn that
// the unit was back. Waking them all wouldn't take constant time.
fn Machine.must_take_unit(self, thread: Thread) -> Bool {
  @status(thread) is :granted(pool)
    and @board.first(:pool(pool)) is none
    and @watchers.is_watched(pool)
}

// Ends the wait of a thread that has just been canceled. Returns the thread that inherits its
// wakeup, if any.
fn Machine.interrupt(edit self, thread: Thread) -> Thread? {
  proved require @lifecycle_of(thread).outcome == :canceled
  claim @has_same_units(old self)

  match @status(thread) {
    :waiting(condition) => {
      @wake(thread, condition, :cancel)
      none
    }
    :relocking(condition, wakeup) => {
      @board.relabel(thread, :relocking(condition, :cancel))
      @pass_on_wakeup(condition, wakeup)
    }
    :woken(condition, wakeup) => {
      @board.relabel(thread, :woken(condition, :cancel))
      @pass_on_wakeup(condition, wakeup)
    }
    :acquiring(_) | :joining(_) => {
      @board.move(thread, :interrupted)
      none
    }
    :granted(pool) => {
      @board.relabel(thread, :interrupted)
      @offer_unit(pool)
    }
    :joined(_) => {
      @board.relabel(thread, :interrupted)
      none
    }
    :running | :locking(_) | :interrupted | :finished =>
      panic("only a cancellation point can be interrupted")
  }
}

// Takes one turn of a thread that has left its steps.
fn Machine.unwind(edit self, thread: Thread, outcome: Outcome) -> (Action, Effect) {
  proved require @lifecycle_of(thread).outcome == outcome
  proved require @status_of(thread) is :running

  // The five claims of every action. See `took_turn`.
  claim @spares_all_but(old self, thread)
  claim @keeps_order(old self)
  claim @acts_as_reported(old self, thread, result.0, result.1)
  claim @has_effect(old self, thread, result.0, result.1)
  claim @conserves_units(old self, result.0, result.1)

  // The thread takes no more steps, and keeps its outcome.
  claim @follows_script(old self, thread, result.0, result.1)

  if @run_cleanup(thread) is some(turn) { return turn }
  if @destroy_local(thread) is some(turn) { return turn }
  @wake_joiners(thread)
  @board.move(thread, :finished)
  (:finish(outcome), :done)
}

// The record is removed first, so a cleanup that sleeps or is refused can't run a second time.
fn Machine.run_cleanup(edit self, thread: Thread) -> (Action, Effect)? {
  proved require @status_of(thread) is :running

  // The five claims of every action. See `took_turn`.
  claim @spares_all_but(old self, thread)
  claim @keeps_order(old self)
  claim if result is some((action, effect)) { @acts_as_reported(old self, thread, action, effect) }
  claim if result is some((action, effect)) { @has_effect(old self, thread, action, effect) }
  claim if result is some((action, effect)) { @conserves_units(old self, action, effect) }

  // With no cleanup left, nothing changes.
  claim if result is none { identical(self, old self) }

  cleanup = try @lifecycles[thread].begin_cleanup()
  (:cleanup(cleanup), @perform(thread, cleanup.step()))
}

fn Machine.destroy_local(edit self, thread: Thread) -> (Action, Effect)? {
  proved require @status_of(thread) is :running
  proved require @lifecycle_of(thread).outcome is not none
  proved require @lifecycle_of(thread).cleanups.is_empty()

  // The five claims of every action. See `took_turn`.
  claim @spares_all_but(old self, thread)
  claim @keeps_order(old self)
  claim if result is some((action, effect)) { @acts_as_reported(old self, thread, action, effect) }
  claim if result is some((action, effect)) { @has_effect(old self, thread, action, effect) }
  claim if result is some((action, effect)) { @conserves_units(old self, action, effect) }

  (local, value) = try @locals.remove_newest(thread)
  destructor = @script.locals[local].destructor else return (:destroy(local, value), :done)
  (:destroy(local, value), @perform(thread, destructor.step()))
}
