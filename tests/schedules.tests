import orderly { Event, Machine, Script, Step, Thread }
import random
import ./support/office { office, reader, sendings, taker }
import ./support/samples { sample, thread_count }

test "a seed repeats its run, and seeds reach every interleaving" {
  var script = Script()
  for name in ["ann", "bo"] { _ = script.add_thread(name, [:work(1)]) }
  var traces = List<List<Event>>()
  for seed in 0..100 {
    var machine = Machine(script, :seeded(seed)), twin = Machine(script, :seeded(seed))
    events = machine.run_with_trace()
    expect twin.run_with_trace() == events
    traces.push_unique(events)
  }

  expect traces.size == 6
}

test "different seeds give different runs" {
  var script = Script(), traces = List<List<Event>>()
  for _ in 0..8 {
    _ = script.add_thread("worker", List.filled(8, Step.work(1)))
  }

  seeds = List.filled_by(300, seed => Int(seed)) + [-1, 1 << 16, 1 << 32, Int.min_value()]
  for seed in seeds {
    var machine = Machine(script, :seeded(seed))
    traces.push_unique(machine.run_with_trace())
  }

  expect traces.size == seeds.size
}

test "round robin runs the thread that has been ready longest, whoever is canceled" {
  for seed in 0..500 {
    var rng = random.new(seed)
    (script, _) = sample(edit rng)
    var machine = Machine(script), ready_since = List.filled(thread_count, 0)
    for now in 1..100 {
      was_ready = List.filled_by(thread_count, id => machine.status(Thread(id)).is_ready())
      if rng.chance(0.1) {
        machine.cancel(Thread(rng.below(thread_count)))
      } else if machine.next() is some(event) {
        since = ready_since[Int(event.thread)]
        for id in 0..thread_count { expect not was_ready[id] or ready_since[id] >= since }
        ready_since[Int(event.thread)] = now
      }

      for id in 0..thread_count {
        if not was_ready[id] { ready_since[id] = now }
      }
    }
  }
}

test "however careful readers are canceled, no lock is stranded and no letter is swallowed" {
  for seed in 0..2000 {
    var rng = random.new(seed), script = office([])

    // Most scripts wait for the letter as a reader does, and keep the lock until they finish.
    steps = if rng.chance(0.7) { reader[..3] + taker } else { taker }
    readers = List.filled_by(4, _ => script.add_thread("reader", steps))
    for _ in 0..2 { _ = script.add_thread("sender", sendings(1)) }

    var machine = Machine(script, :seeded(seed))
    for _ in 0..2 {
      for _ in 0..rng.below(20) { machine.next() }
      machine.cancel(readers[rng.below(4)])
    }

    // At least two readers are left for the two letters. Any others go on waiting.
    expect machine.run_and_audit().all(finding => finding is :stuck(_, :waiting(_) | :acquiring(_)))
    expect readers.count(thread => machine.outcome(thread) == :completed) == 2
  }
}
