// One thread from its start to its end: when a request may cancel it, and what it must clean up.

import ./events { Outcome }
import ./script { Cleanup }

pub type Lifecycle {
  pub readonly steps_begun: Size = 0,
  // The registered cleanups, oldest first.
  pub readonly cleanups: List<Cleanup> = [],
  pub readonly open_sections: Size = 0,
  // A cleanup is protected from its start until the next step, or a request could cut it short.
  pub readonly is_cleaning: Bool = false,
  pub readonly is_requested: Bool = false,
  // This is set when the thread leaves its steps and starts to unwind.
  pub readonly outcome: Outcome? = none,
}
  claim if @outcome == :canceled { @is_requested and @open_sections == 0 }
  // A thread unwinds only once, and a request is never forgotten.
  claim every method {
    (old @outcome is none or @outcome == old @outcome) and (@is_requested or not old @is_requested)
  }

pub fn Lifecycle.new() -> Lifecycle {
  claim result.steps_begun == 0 and result.cleanups.is_empty() and result.open_sections == 0
  claim not result.is_cleaning and not result.is_requested and result.outcome is none

  Lifecycle {}
}

pub fn Lifecycle.begin_step(edit self) {
  @steps_begun += 1
  @is_cleaning = false
}

pub fn Lifecycle.request_cancel(edit self) { @is_requested = true }

// Call this at a cancellation point. It returns true if the thread has just been canceled.
pub fn Lifecycle.act_on_request(edit self) -> Bool {
  claim result
    == (@is_requested and @open_sections == 0 and not @is_cleaning and old @outcome is none)
  claim @outcome == if result { some(Outcome.canceled) } else { old @outcome }

  if not @is_requested or @open_sections > 0 or @is_cleaning or @outcome is not none {
    return false
  }

  @outcome = :canceled
  true
}

// Call this when the thread has run out of steps.
pub fn Lifecycle.complete(edit self) {
  require @outcome is none

  @outcome = :completed
}

pub fn Lifecycle.open_section(edit self) {
  require @outcome is none

  @open_sections += 1
}

// Returns false if no section is open.
pub fn Lifecycle.close_section(edit self) -> Bool {
  if @open_sections == 0 { return false }
  @open_sections -= 1
  true
}

pub fn Lifecycle.push_cleanup(edit self, cleanup: Cleanup) { @cleanups.push(cleanup) }

// Removes the newest cleanup, and returns it to be run.
pub fn Lifecycle.begin_cleanup(edit self) -> Cleanup? {
  cleanup = try @cleanups.pop()
  @is_cleaning = true
  cleanup
}

// Returns false if there's none to dismiss.
pub fn Lifecycle.dismiss_cleanup(edit self) -> Bool { @cleanups.pop() is not none }
