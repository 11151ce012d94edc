// Fails unless a thread of 120,000 rounds is surveyed and rehearsed as clean, each within 10
// seconds. Every round undoes what it did, in one of the ways that a thread can. If that left
// anything behind in the machine, each fork would copy it, and the time would grow with the square.

import orderly { Rehearsal, Script, Step, Survey, Thread }

const round_count = 120_000

type Habit =
  | clears_a_local
  | clears_the_older_local
  | clears_a_new_local
  // It sets a local for each round, and clears them all before the first.
  | clears_many_locals
  // It does the same with cleanups.
  | dismisses_many_cleanups
  | dismisses_a_cleanup
  | pops_a_cleanup
  | closes_a_section
  | unlocks
  | releases
  | consumes

fn script_with(habit: Habit) -> (Script, Thread) {
  var script = Script()
  worker = script.add_thread("worker")
  door = script.add_lock("door")
  buffers = script.add_pool("buffers", 1)
  locals = List.filled_by(round_count, _ => script.add_local("job"))
  (job, other) = (locals[0], locals[1])
  if habit is :clears_many_locals {
    script.add_steps(worker, locals.map(local => Step.set_local(local, 1)))
    script.add_steps(worker, locals.map(local => Step.clear_local(local)))
  } else if habit is :dismisses_many_cleanups {
    script.add_steps(worker, List.filled(round_count, Step.push_cleanup(:work(1))))
    script.add_steps(worker, List.filled(round_count, Step.dismiss_cleanup))
  }

  for local in locals {
    round: List<Step> = match habit {
      :clears_a_local => [:set_local(job, 1), :test_cancel, :clear_local(job)]
      :clears_the_older_local => [
        :set_local(job, 1),
        :clear_local(other),
        :test_cancel,
        :set_local(other, 1),
        :clear_local(job),
      ]
      :clears_a_new_local => [:set_local(local, 1), :test_cancel, :clear_local(local)]
      :clears_many_locals | :dismisses_many_cleanups => [:test_cancel]
      :dismisses_a_cleanup => [:push_cleanup(:work(1)), :test_cancel, :dismiss_cleanup]
      :pops_a_cleanup => [:push_cleanup(:work(1)), :test_cancel, :pop_cleanup]
      :closes_a_section => [:protect, :unprotect, :test_cancel]
      :unlocks => [:lock(door), :unlock(door), :test_cancel]
      :releases => [:acquire(buffers), :release(buffers), :test_cancel]
      :consumes => [:produce(buffers), :acquire(buffers), :consume(buffers), :test_cancel]
    }

    script.add_steps(worker, round)
  }

  (script, worker)
}

fn is_clean_in_time(label: Str, check: fn() -> Bool) -> Bool {
  start = Clock.monotonic()
  is_clean = check()
  elapsed = Clock.monotonic() - start
  Console.print("{label}: {elapsed}")
  is_clean and elapsed < 10s
}

fn main() -> u8 {
  var status: u8 = 0
  for habit in Habit.all {
    (script, worker) = script_with(habit)
    results = [
      is_clean_in_time("{habit}, survey", () => Survey(script, [worker]).is_clean()),
      is_clean_in_time("{habit}, rehearsal", () => Rehearsal(script, worker).is_clean()),
    ]

    if results.has(false) { status = 1 }
  }

  status
}
