// A script says what there is to share, and what each thread does with it.

// A handle belongs to the script that returned it.
pub type Thread = index of Script.threads
pub type Lock = index of Script.locks

pub type Step =
  // Does nothing. The number tells it apart in a trace.
  | work(u32)
  // Sleeps until the lock is free, and takes it.
  | lock(Lock)
  // Hands the lock to the thread that has waited longest.
  | unlock(Lock)

internal data ThreadEntry { name: Text, steps: List<Step> = [] }
internal data LockEntry { name: Text }

pub type Script {
  internal readonly threads: List<ThreadEntry> = [],
  internal readonly locks: List<LockEntry> = [],
}

pub fn Script.new() -> Script { Script {} }

pub fn Script.add_thread(edit self, name: Str, steps: [Step] = []) -> Thread {
  thread = Thread(@threads.size)
  @threads.push(ThreadEntry { name })
  @add_steps(thread, steps)
  thread
}

// Appends steps to a thread, which lets them name a thread that was added after it.
pub fn Script.add_steps(edit self, thread: Thread, steps: [Step]) {
  require steps.all(step => @has_handles_of(step))

  @threads[thread].steps.extend(steps)
}

pub fn Script.add_lock(edit self, name: Str) -> Lock {
  @locks.push(LockEntry { name })
  Lock(@locks.size - 1)
}

fn Script.has_handles_of(self, step: Step) -> Bool {
  match step {
    :work(_) => true
    :lock(lock) | :unlock(lock) => Int(lock) < @locks.size
  }
}
