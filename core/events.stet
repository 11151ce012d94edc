// What a machine tells its caller about its threads.

import ./script { Cleanup, Lock, Step, Thread }

// What a thread did with one turn.
pub data Event { thread: Thread, action: Action, effect: Effect }

pub type Action = step(Step) | cleanup(Cleanup) | finish(Outcome)

pub type Effect =
  | done
  | slept
  // The thread was canceled instead, and will now unwind.
  | canceled
  // The action changed nothing, and the thread goes on to its next one.
  | refused(Misuse)

pub type Misuse = lock_already_held | lock_not_held | no_open_section | no_cleanup

pub type Outcome = completed | canceled

// What became of a request to cancel a thread.
pub type Delivery =
  // The thread will act on it at its next cancellation point outside a protected section.
  | pending
  // The thread is already unwinding, or has finished.
  | too_late

pub type Status = running | locking(Lock) | finished

// Whether a thread with this status can take a turn.
pub fn Status.is_ready(self) -> Bool {
  match self {
    :running => true
    :locking(_) | :finished => false
  }
}
