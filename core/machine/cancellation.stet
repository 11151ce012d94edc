// Requests to cancel a thread, and the unwinding that follows.

part of machine

// Asks a thread to stop. It does so at its next cancellation point outside a protected section.
pub fn Machine.cancel(edit self, thread: Thread) -> ignorable Delivery {
  if @lifecycles[thread].outcome is not none { return :too_late }
  @lifecycles[thread].request_cancel()
  :pending
}

// Takes one turn of a thread that has left its steps.
fn Machine.unwind(edit self, thread: Thread, outcome: Outcome) -> (Action, Effect) {
  if @run_cleanup(thread) is some(turn) { return turn }
  @board.move(thread, :finished)
  (:finish(outcome), :done)
}

// The record is removed first, so a cleanup that sleeps or is refused can't run a second time.
fn Machine.run_cleanup(edit self, thread: Thread) -> (Action, Effect)? {
  cleanup = try @lifecycles[thread].pop_cleanup()
  (:cleanup(cleanup), @perform(thread, cleanup.step()))
}
