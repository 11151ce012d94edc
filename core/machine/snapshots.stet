// How a survey tells that two runs have come to the same place, or are bound to.

part of machine

// One item of a snapshot.
pub type Fact =
  | thread(Standing)
  | owner(Thread?)
  | available(Size)
  | held(Thread, Pool, Size)
  | thrown_away(Thread, Pool, Size)

// Scripts have no branches, so `steps_begun` settles which cleanups and locals a thread has, and
// whether its step is a cleanup. Unwinding only removes the newest, so it's enough to count them.
pub data Standing {
  status: Status,
  // The next thread in its queue, if their order matters.
  behind: Thread?,
  steps_begun: Size,
  cleanup_count: Size,
  local_count: Size,
  open_sections: Size,
  stage: Stage,
  may_get_request: Bool,
}

pub type Stage =
  | undisturbed
  | requested
  // It's unwinding or has finished, and whether it was canceled can't change what's found.
  | unwinding
  // It was canceled, and is unwinding with a unit held, so it may yet throw that away.
  | may_throw_away

// Two machines of one script that have the same snapshot can make the same moves, with the same
// lasting findings, and end with the same other findings. Their earlier lasting ones may differ.
//
// So refusals and unlocked additions are left out. They're lasting: nothing later depends on them,
// and a survey notices each in the turn that makes it. The counts of units that were thrown away
// are kept, since later turns add to them, and each different total is a finding of its own.
//
// `is_target` says which threads may get a request from outside, unless they're unwinding.
internal fn Machine.snapshot(self, is_target: SideTable<Thread, Bool>) -> List<Fact> {
  holdings = @holdings()
  var facts = List<Fact>()
  facts.reserve(@script.threads.size + @script.locks.size + @script.pools.size + holdings.size)
  for index in 0..@script.threads.size {
    facts.push(:thread(@standing(Thread(index), is_target[Thread(index)], holdings)))
  }

  for owner in @owners.items { facts.push(:owner(owner)) }
  for count in @available_units.items { facts.push(:available(count)) }
  for Holding { thread, pool, count } in holdings { facts.push(:held(thread, pool, count)) }
  for (thread, pool, count) in @ledger.thrown_away() {
    facts.push(:thrown_away(thread, pool, count))
  }

  facts
}

fn Machine.standing(self, thread: Thread, is_target: Bool, holdings: [Holding]) -> Standing {
  status = @status(thread)
  lifecycle = @lifecycles[thread]
  Standing {
    status,
    // Any ready thread may go next, and joiners are all woken at once.
    behind: if status.is_ready() or status is :joining(_) { none } else { @board.behind(thread) },
    // Once a thread has finished, only what it left matters, and not how it got there.
    steps_begun: if status is :finished { 0 } else { lifecycle.steps_begun },
    cleanup_count: lifecycle.cleanups.size,
    local_count: @locals.count_for(thread),
    open_sections: lifecycle.open_sections,
    stage: match lifecycle.outcome {
      none => if lifecycle.is_requested { :requested } else { :undisturbed }
      some(:canceled) if status is not :finished and has_holding(holdings, thread) =>
        :may_throw_away
      some(_) => :unwinding
    },
    may_get_request: is_target and lifecycle.outcome is none,
  }
}

// The holdings are in order of their threads.
fn has_holding(holdings: [Holding], thread: Thread) -> Bool {
  holdings.get(holdings.partition_point(holding => holding.thread < thread))?.thread == thread
}

// Returns a thread whose next turn is a private step. Every run from here takes that turn sooner or
// later, and would leave the same findings if it took it first.
internal fn Machine.find_private_turn(self) -> Thread? {
  for thread: Thread, entry in @script.threads {
    if @status(thread) is :running
        and @outcome(thread) is none
        and entry.steps.get(@steps_begun(thread)) is some(step)
        and step.is_private() {
      return thread
    }
  }

  none
}
