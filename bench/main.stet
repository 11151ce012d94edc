// Times requests, unwinding and rehearsals at growing sizes, and checks what they leave behind.

import orderly { Machine, Rehearsal, Script, Step }
import random

fn report(label: Str, start: MonotonicTime, count: Int, unit: Str) {
  elapsed = Clock.monotonic() - start
  nanoseconds = elapsed.float_seconds() * 1e9 / F64(count)
  Console.print(
    "{label.pad_end(48)} {nanoseconds.to_fixed(1).pad_start(10)} ns a {unit}, {elapsed}"
  )
}

// Adds a lock and a condition, and returns the steps of a thread that waits on them.
fn add_waiting_room(edit script: Script) -> List<Step> {
  door = script.add_lock("door")
  bell = script.add_condition("bell", door)
  [:lock(door), :push_cleanup(:unlock(door)), :wait(bell)]
}

// The sleepers share one queue, and are canceled in a random order.
fn cancel_sleepers(count: Size) {
  var script = Script(), rng = random.new(1)
  waiting = add_waiting_room(edit script)
  var sleepers = List.filled_by(count, _ => script.add_thread("sleeper", waiting))
  rng.shuffle(edit sleepers)
  var machine = Machine(script)
  machine.run()

  var start = Clock.monotonic()
  for sleeper in sleepers { machine.cancel(sleeper) }
  report("cancel {count.with_commas()} sleepers", start, count, "request")
  start = Clock.monotonic()
  if not machine.run_and_audit().is_empty() { panic("a sleeper left something behind") }
  report("  and unwind them", start, count, "thread")
}

fn unwind_cleanups(count: Size) {
  var script = Script()
  thread = script.add_thread("deep", List.filled(count, Step.push_cleanup(:work(0))))
  script.add_steps(thread, [:test_cancel])
  var machine = Machine(script)
  machine.cancel(thread)

  start = Clock.monotonic()
  machine.run()
  report("push and unwind {count.with_commas()} cleanups", start, machine.turns, "turn")
}

fn rehearse_workers(worker_count: Size, rounds: Size) {
  var script = Script(), steps = List<Step>()
  buffers = script.add_pool("buffers", 2)
  for _ in 0..rounds {
    steps.append([:acquire(buffers), :push_cleanup(:release(buffers)), :test_cancel, :pop_cleanup])
  }

  workers = List.filled_by(worker_count, _ => script.add_thread("worker", steps))
  start = Clock.monotonic()
  rehearsal = Rehearsal(script, workers[0])
  if not rehearsal.is_clean() { panic("a worker left something behind") }
  label =
    "rehearse {steps.size.with_commas()} steps, with {worker_count.with_noun("thread", "threads")}"
  report(label, start, rehearsal.trials.size, "trial")
}

fn main() {
  for count in [1000, 10_000, 100_000, 1_000_000] { cancel_sleepers(count) }
  unwind_cleanups(1_000_000)
  rehearse_workers(1, 250_000)
  rehearse_workers(4, 250)
  rehearse_workers(100, 25)
}
