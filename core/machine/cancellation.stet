// Requests to cancel a thread, and the unwinding that follows.

part of machine

// Asks a thread to stop, in constant time. Unless it's in a protected section, it's canceled at
// once if it's inside a cancellation point, and otherwise when it reaches one.
pub fn Machine.cancel(edit self, thread: Thread) -> ignorable Delivery {
  if @lifecycles[thread].outcome is not none { return :too_late }
  @lifecycles[thread].request_cancel()
  if not @status(thread).is_in_cancellation_point() { return :pending }
  if not @lifecycles[thread].act_on_request() { return :pending }
  if @interrupt(thread) is some(heir) { :passed_wakeup(heir) } else { :interrupted }
}

// Ends the wait of a thread that has just been canceled. Returns the thread that inherits its
// wakeup, if any.
fn Machine.interrupt(edit self, thread: Thread) -> Thread? {
  match @status(thread) {
    :waiting(condition) => {
      @wake(thread, condition, :cancel)
      none
    }
    :relocking(condition, wakeup) => {
      @board.relabel(thread, :relocking(condition, :cancel))
      @pass_on_wakeup(condition, wakeup)
    }
    :woken(condition, wakeup) => {
      @board.relabel(thread, :woken(condition, :cancel))
      @pass_on_wakeup(condition, wakeup)
    }
    :acquiring(_) | :joining(_) => {
      @board.move(thread, :interrupted)
      none
    }
    :granted(pool) => {
      @board.relabel(thread, :interrupted)
      @offer_unit(pool)
    }
    :joined(_) => {
      @board.relabel(thread, :interrupted)
      none
    }
    :running | :locking(_) | :interrupted | :finished =>
      panic("only a cancellation point can be interrupted")
  }
}

// Takes one turn of a thread that has left its steps.
fn Machine.unwind(edit self, thread: Thread, outcome: Outcome) -> (Action, Effect) {
  if @run_cleanup(thread) is some(turn) { return turn }
  if @destroy_local(thread) is some(turn) { return turn }
  @board.move(thread, :finished)
  @wake_joiners(thread)
  (:finish(outcome), :done)
}

// The record is removed first, so a cleanup that sleeps or is refused can't run a second time.
fn Machine.run_cleanup(edit self, thread: Thread) -> (Action, Effect)? {
  cleanup = try @lifecycles[thread].begin_cleanup()
  (:cleanup(cleanup), @perform(thread, cleanup.step()))
}

fn Machine.destroy_local(edit self, thread: Thread) -> (Action, Effect)? {
  (local, value) = try @locals.remove_newest(thread)
  destructor = @script.locals[local].destructor else return (:destroy(local, value), :done)
  (:destroy(local, value), @perform(thread, destructor.step()))
}
