// What a machine tells its caller about its threads.

import ./script { Cleanup, Condition, Local, Lock, Pool, Step, Thread }

// What a thread did with one turn.
pub data Event { thread: Thread, action: Action, effect: Effect }

pub type Action =
  | step(Step)
  // Finishes the step or cleanup that the thread slept in.
  | resume
  | cleanup(Cleanup)
  // Removes a thread-local value, and runs its destructor if it has one.
  | destroy(Local, Int)
  | finish(Outcome)

pub type Effect =
  | done
  | slept
  | joined(Outcome)
  // The thread was canceled instead, and will now unwind.
  | canceled
  // The action changed nothing, and the thread goes on to its next one.
  | refused(Misuse)

pub type Misuse =
  | lock_already_held
  | lock_not_held
  | unit_not_held
  | no_open_section
  | no_cleanup
  | joins_itself

pub type Outcome = completed | canceled

// What became of a request to cancel a thread.
pub type Delivery =
  // The thread will act on it at its next cancellation point outside a protected section.
  | pending
  // The thread was inside a cancellation point, and has been canceled.
  | interrupted
  // The same, and the wakeup that it could no longer use went to this thread.
  | passed_wakeup(Thread)
  // The thread is already unwinding, or has finished.
  | too_late

pub type Status =
  | running
  // Asleep in a lock's queue.
  | locking(Lock)
  // Asleep in a condition's queue.
  | waiting(Condition)
  // Woken from a condition wait, but asleep until it gets the lock back.
  | relocking(Condition, Wakeup)
  // Has the lock back, and leaves the wait in its next turn.
  | woken(Condition, Wakeup)
  // Asleep in a pool's queue.
  | acquiring(Pool)
  // Has a unit set aside for it, and takes it in its next turn.
  | granted(Pool)
  // Asleep until this thread finishes.
  | joining(Thread)
  // Learns this thread's outcome in its next turn.
  | joined(Thread)
  // Was canceled in a wait that has no lock to regain, and leaves it in its next turn.
  | interrupted
  | finished

// What ended a condition wait.
pub type Wakeup = signal | broadcast | cancel

// Whether a thread with this status can take a turn.
pub fn Status.is_ready(self) -> Bool {
  match self {
    :running | :woken(_, _) | :granted(_) | :joined(_) | :interrupted => true
    :locking(_) | :waiting(_) | :relocking(_, _) | :acquiring(_) | :joining(_) | :finished => false
  }
}

// A thread stays inside a wait until the turn in which it resumes, even after it has been woken.
internal fn Status.is_in_cancellation_point(self) -> Bool {
  match self {
    :waiting(_) | :relocking(_, _) | :woken(_, _) | :acquiring(_) | :granted(_) => true
    :joining(_) | :joined(_) => true
    :running | :locking(_) | :interrupted | :finished => false
  }
}
