// Help for the proofs. Nothing here changes what's claimed.

part of machine

// The two differ only in the order of the ready queue, and in what no rule about a turn reads.
spec fn Machine.is_shuffle_of(self, before: Machine) -> Bool {
  identical(@script, before.script)
    and @board.statuses == before.board.statuses
    and identical(@lifecycles, before.lifecycles)
    and identical(@locals, before.locals)
    and @owners.items == before.owners.items
    and @available_units.items == before.available_units.items
    and identical(@held_units, before.held_units)
    and @board.last_ticket() >= before.board.last_ticket()
    and every thread: Thread {
      if is_asleep(@status_of(thread)) { @board.ticket(thread) == before.board.ticket(thread) }
    }
}

proof fn shuffle_keeps_queues(before: Machine, shuffled: Machine) {
  require shuffled.is_shuffle_of(before)
  claim every thread: Thread {
    shuffled.board.queue_of(thread) == before.board.queue_of(thread)
  }

  claim every thread: Thread {
    every queue: Queue {
      if queue != :ready and shuffled.board.is_first(thread, queue) {
        before.board.is_first(thread, queue)
      }
    }
  }
}

proof fn shuffle_keeps_effect(before: Machine, shuffled: Machine, after: Machine, event: Event) {
  require shuffled.is_shuffle_of(before)
  require after.has_effect(shuffled, event.thread, event.action, event.effect)
  claim after.has_effect(before, event.thread, event.action, event.effect)

  shuffle_keeps_queues(before, shuffled)
}

proof fn shuffle_keeps_order(before: Machine, shuffled: Machine, after: Machine) {
  require shuffled.is_shuffle_of(before), after.keeps_order(shuffled)
  claim after.keeps_order(before)

  shuffle_keeps_queues(before, shuffled)
}

proof fn shuffle_keeps_turn(before: Machine, shuffled: Machine, after: Machine, event: Event) {
  require shuffled.is_shuffle_of(before), shuffled.turns == before.turns
  require shuffled.history == before.history
  require identical(shuffled.ledger, before.ledger)
  require after.took_turn(shuffled, event)
  claim after.took_turn(before, event)

  shuffle_keeps_effect(before, shuffled, after, event)
  shuffle_keeps_order(before, shuffled, after)
}

proof fn turn_keeps_history(before: Machine, after: Machine, event: Event) {
  require after.took_turn(before, event)
  claim if before.matches_history() { after.matches_history() }
}

proof fn nothing_to_find(machine: Machine) {
  claim if every finding: Finding { not machine.bears_out(finding) } { machine.has_left_nothing() }

  if every finding: Finding { not machine.bears_out(finding) } {
    prove every lock: Lock { machine.owner_of(lock) is none } by {
      if machine.owner_of(lock) is some(owner) { prove machine.bears_out(:lock_held(owner, lock)) }
    }

    prove every thread: Thread {
      machine.status_of(thread) is :finished or machine.waits_for_work(thread)
    } by {
      prove not machine.bears_out(:stuck(thread, machine.status_of(thread)))
      if machine.status_of(thread) is :waiting(condition)
          and machine.unnoticed_pool(thread) is some(pool) {
        prove machine.bears_out(:missed_wakeup(thread, condition, pool))
      }
    }

    prove every thread: Thread {
      machine.has_closed_sections(thread) or machine.waits_for_work(thread)
    } by {
      prove not machine.bears_out(
        :sections_open(thread, machine.lifecycle_of(thread).open_sections)
      )
    }

    prove every entry in machine.held_units.entry_list() { entry.value == 0 } by {
      prove not machine.bears_out(:units_held(entry.key.0, entry.key.1, entry.value))
    }
  }
}
