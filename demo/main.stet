// Two readers share a mailbox. A rehearsal shows what canceling a careless one would cost, and that
// a careful one is safe. Then a trace shows a canceled reader passing its wakeup on.

import orderly { Machine, Narrator, Rehearsal, Script, Step, Thread }

type Manners = careless | careful
type PostOffice { script: Script, ann: Thread, bo: Thread, sender: Thread }

fn post_office(manners: Manners, letter_count: Int) -> PostOffice {
  var script = Script()
  mailbox = script.add_lock("mailbox")
  has_mail = script.add_condition("has_mail", mailbox)
  letters = script.add_pool("letters")
  reading: List<Step> = match manners {
    :careless => [
      :lock(mailbox),
      :wait_for(has_mail, letters),
      :acquire(letters),
      :unlock(mailbox),
      :test_cancel,  // This stands for a slow call that can be canceled.
      :consume(letters),
    ]
    :careful => [
      :lock(mailbox),
      :push_cleanup(:unlock(mailbox)),
      :wait_for(has_mail, letters),
      :protect,
      :acquire(letters),
      :pop_cleanup,
      :test_cancel,
      :consume(letters),
      :unprotect,
    ]
  }

  ann = script.add_thread("ann", reading)
  bo = script.add_thread("bo", reading)
  sender = script.add_thread("sender")
  sending: List<Step> = [:lock(mailbox), :produce(letters), :signal(has_mail), :unlock(mailbox)]
  for _ in 0..letter_count { script.add_steps(sender, sending) }
  PostOffice { script, ann, bo, sender }
}

fn rehearse_careless_reader() {
  PostOffice { script, ann, .. } = post_office(:careless, 2)
  Console.print(Narrator(script).rehearsal(Rehearsal(script, ann)))
}

fn rehearse_careful_reader() {
  PostOffice { script, ann, .. } = post_office(:careful, 2)
  rehearsals = List.filled_by(100, seed => Rehearsal(script, ann, :seeded(seed)))
  clean_count = rehearsals.count(rehearsal => rehearsal.is_clean())
  Console.print("Clean under {clean_count} of {rehearsals.size} schedules")
}

fn trace_passed_wakeup() {
  PostOffice { script, ann, bo, sender } = post_office(:careful, 1)
  var machine = Machine(script)
  for thread in [ann, bo, sender] {
    while machine.step(thread) is not none {}
  }

  if machine.cancel(ann) == :passed_wakeup(bo) { Console.print("ann's wakeup goes to bo") }
  for event in machine.run_with_trace() { Console.print(Narrator(script).event(event)) }
}

fn main() {
  Console.print("# A careless reader")
  rehearse_careless_reader()
  Console.print("\n# A careful reader")
  rehearse_careful_reader()
  Console.print("\n# Canceling ann just after she's signaled")
  trace_passed_wakeup()
}
