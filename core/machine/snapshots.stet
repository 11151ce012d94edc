// How a survey tells that two runs have come to the same place, or are bound to.

part of machine

// One item of a snapshot.
pub type Fact =
  | thread(Standing)
  | owner(Thread?)
  | available(Size)
  | held(Thread, Pool, Size)
  // The thread was canceled, and has yet to finish. That only matters while it holds a unit.
  | may_throw_away(Thread)
  | thrown_away(Thread, Pool, Size)

// Scripts have no branches, so `steps_begun` settles which cleanups and locals a thread has, and
// whether its step is a cleanup. Unwinding only removes the newest, so it's enough to count them.
pub data Standing {
  status: Status,
  // The next thread in its queue, if their order matters.
  behind: Thread?,
  steps_begun: Size,
  cleanup_count: Size,
  local_count: Size,
  open_sections: Size,
  stage: Stage,
  may_get_request: Bool,
}

pub type Stage = undisturbed | requested | unwinding

// Two machines of one script that have the same snapshot can make the same moves, with the same
// lasting findings, and end with the same other findings. Their earlier lasting ones may differ.
//
// `is_target` says which threads may get a request from outside, unless they're unwinding.
internal fn Machine.snapshot(self, is_target: SideTable<Thread, Bool>) -> List<Fact> {
  var facts = List<Fact>()
  for index in 0..@script.threads.size {
    facts.push(:thread(@standing(Thread(index), is_target[Thread(index)])))
  }

  for owner in @owners.items { facts.push(:owner(owner)) }
  for count in @available_units.items { facts.push(:available(count)) }
  for finding in @held_pools() {
    :units_held(thread, pool, count) = finding else continue
    facts.push(:held(thread, pool, count))
    if @outcome(thread) == :canceled and @status(thread) is not :finished {
      facts.push(:may_throw_away(thread))
    }
  }

  for (thread, pool, count) in @ledger.thrown_away() {
    facts.push(:thrown_away(thread, pool, count))
  }

  facts
}

fn Machine.standing(self, thread: Thread, is_target: Bool) -> Standing {
  status = @status(thread)
  lifecycle = @lifecycles[thread]
  is_unwinding = lifecycle.outcome is not none
  Standing {
    status,
    // Any ready thread may go next, and joiners are all woken at once.
    behind: if status.is_ready() or status is :joining(_) { none } else { @board.behind(thread) },
    // Once a thread has finished, only what it left matters, and not how it got there.
    steps_begun: if status is :finished { 0 } else { lifecycle.steps_begun },
    cleanup_count: lifecycle.cleanups.size,
    local_count: @locals.entry_count(thread),
    open_sections: lifecycle.open_sections,
    stage: if is_unwinding {
      :unwinding
    } else if lifecycle.is_requested {
      :requested
    } else {
      :undisturbed
    },
    may_get_request: is_target and not is_unwinding,
  }
}

// Returns a thread whose next turn is a private step. Every run from here takes that turn sooner or
// later, and would leave the same findings if it took it first.
internal fn Machine.find_private_turn(self) -> Thread? {
  for thread: Thread, entry in @script.threads {
    if @status(thread) is :running
        and @outcome(thread) is none
        and entry.steps.get(@steps_begun(thread)) is some(step)
        and step.is_private() {
      return thread
    }
  }

  none
}
