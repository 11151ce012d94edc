// What a machine tells its caller about its threads.

import ./script { Lock, Step, Thread }

// What a thread did with one turn.
pub data Event { thread: Thread, action: Action, effect: Effect }

pub type Action = step(Step) | finish

pub type Effect =
  | done
  | slept
  // The action changed nothing, and the thread goes on to its next one.
  | refused(Misuse)

pub type Misuse = lock_already_held | lock_not_held

pub type Status = running | locking(Lock) | finished

// Whether a thread with this status can take a turn.
pub fn Status.is_ready(self) -> Bool {
  match self {
    :running => true
    :locking(_) | :finished => false
  }
}
