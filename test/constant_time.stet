// Fails if a request takes longer among many threads than among few.
//
// Both sizes time the same number of requests, to threads that are side by side in the middle of
// their queue, so the cache treats them alike. A request that looked at the other threads would
// take hundreds of times as long. Noise only adds time, so each size keeps its best round.

import orderly { Delivery, Machine, Script, Step, Thread }

const request_count = 500
const few = 2 * request_count
const many = 200 * few
const rounds = 5
const allowed_ratio = 20

// Where the threads are when they're canceled.
type Stage =
  | running
  | locking
  | waiting
  | relocking
  | woken
  | acquiring
  | granted
  // Granted a unit of a pool that the threads behind sleep for in `wait_for`.
  | watched
  | joining
  | joined

// Returns a machine in which the first `count` threads have reached the stage. As many again are
// behind them, to inherit their wakeups, and as many again have finished.
fn crowd(stage: Stage, count: Size) -> Machine {
  var script = Script()
  door = script.add_lock("door")
  bell = script.add_condition("bell", door)
  jobs = script.add_pool("jobs")
  members = List.filled_by(2 * count, _ => script.add_thread("member"))
  bystanders = List.filled_by(count, _ => script.add_thread("bystander"))
  host = script.add_thread("host")
  for index, member in members {
    steps: List<Step> = match stage {
      :running => [:work(0), :work(0), :work(0), :work(0)]
      :locking => [:lock(door)]
      :waiting | :relocking => [:lock(door), :wait(bell)]
      :woken => {
        // A woken thread holds its lock, so each needs its own.
        own_door = script.add_lock("door")
        own_bell = script.add_condition("bell", own_door)
        script.add_steps(host, [:signal(own_bell)])
        [:lock(own_door), :wait(own_bell)]
      }
      :watched if index >= count => [:lock(door), :wait_for(bell, jobs)]
      :acquiring | :granted | :watched => [:acquire(jobs)]
      :joining | :joined => [:join(host)]
    }

    script.add_steps(member, steps)
  }

  if stage is :relocking {
    script.add_steps(host, List.filled(count, Step.signal(bell)))
  }

  if stage is :granted | :watched {
    script.add_steps(host, List.filled(count, Step.produce(jobs)))
  }

  var machine = Machine(script)
  for thread in members + bystanders {
    for _ in 0..3 { machine.step(thread) }
  }

  if stage is :relocking | :woken | :granted | :watched | :joined {
    while machine.step(host) is not none {}
  }

  machine
}

fn is_expected(stage: Stage, delivery: Delivery) -> Bool {
  match stage {
    :running | :locking | :watched => delivery is :pending
    :waiting | :woken | :acquiring | :joining | :joined => delivery is :interrupted
    :relocking | :granted => delivery is :passed_wakeup(_)
  }
}

fn best_time(stage: Stage, count: Size) -> Duration {
  prepared = crowd(stage, count)
  first = (count - request_count) / 2
  times = List.filled_by(rounds, _ => {
    var machine = copy prepared
    start = Clock.monotonic()
    for index in first..first + request_count {
      if not is_expected(stage, machine.cancel(Thread(index))) { panic("the stage wasn't reached") }
    }

    elapsed = Clock.monotonic() - start

    // This use keeps the machine from being freed while the clock runs.
    if machine.turns != prepared.turns { panic("a request took a turn") }
    elapsed
  })

  times.min() else panic("there's at least one round")
}

fn main() -> u8 {
  var status: u8 = 0
  for stage in Stage.all {
    (small, large) = (best_time(stage, few), best_time(stage, many))
    Console.print("{stage}: {small} among {few} threads, and {large} among {many}")

    // The clock counts whole microseconds.
    if large > (small + 1us) * allowed_ratio { status = 1 }
  }

  status
}
