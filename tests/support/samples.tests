// Random scripts. They have few locks and pools, so that threads meet, and are full of mistakes.

import orderly { Cleanup, Condition, Local, Lock, Pool, Script, Step, Thread }
import random { Rng }
import ./model { Model, ModelThread, as_step }

pub const thread_count = 5

// Each way to mark some of a sample's pools as inboxes.
pub const markings: List<List<Pool>> = [[Pool(0)], [Pool(1)], [Pool(0), Pool(1)]]

// Returns the same script in two forms. It has two each of locks, conditions, pools and locals,
// and `count` threads with fewer than `phrase_limit` phrases each.
pub fn sample(
  edit rng: Rng,
  count: Size = thread_count,
  phrase_limit: Size = 8,
  inboxes: [Pool] = [],
) -> (Script, Model) {
  threads = List.filled_by(count, _ => random_steps(edit rng, count, phrase_limit))
  with_threads(threads, edit rng, inboxes)
}

// The same, but with loose steps and many cancellation points, so that a thread can end in many
// ways.
pub fn jumpy_sample(edit rng: Rng, count: Size, step_count: Size) -> (Script, Model) {
  threads = List.filled_by(count, _ => List.filled_by(step_count, _ => loose_step(edit rng, count)))
  with_threads(threads, edit rng)
}

// The same, but the threads take and give units in every way, often in a cleanup or a destructor,
// and often cancel each other.
pub fn trading_sample(edit rng: Rng, count: Size, phrase_count: Size) -> (Script, Model) {
  threads =
    List.filled_by(count, _ => List.filled_by(phrase_count, _ => trade(edit rng, count)).join([]))
  destructor = random_transfer(edit rng, Pool(0))
  with_threads(threads, edit rng, first_destructor: destructor)
}

fn trade(edit rng: Rng, count: Size) -> List<Step> {
  pool = Pool(usually_zero(edit rng))
  transfer = random_transfer(edit rng, pool)
  holding: List<Step> = [:produce(pool), :acquire(pool)]
  match rng.below(12) {
    0..=2 => holding + [:push_cleanup(transfer), :test_cancel]
    3 => holding + [:set_local(Local(0), 1), :test_cancel]
    4 => holding + [as_step(transfer)]
    5 => [:acquire(pool), :push_cleanup(transfer)]
    6 => [:pop_cleanup]
    7 | 8 => [:cancel(Thread(rng.below(count)))]
    9 => [:lock(Lock(0)), :wait_for(Condition(rng.below(2)), pool), :push_cleanup(:unlock(Lock(0)))]
    else => random_phrase(edit rng, count)
  }
}

fn random_transfer(edit rng: Rng, pool: Pool) -> Cleanup {
  [Cleanup.consume(pool), :consume(pool), :release(pool), :produce(pool)][rng.below(4)]
}

fn loose_step(edit rng: Rng, count: Size) -> Step {
  if rng.chance(0.3) { return :test_cancel }
  phrase = random_phrase(edit rng, count)
  phrase[rng.below(phrase.size)]
}

fn with_threads(
  step_lists: [List<Step>],
  edit rng: Rng,
  inboxes: [Pool] = [],
  first_destructor: Cleanup? = none,
) -> (Script, Model) {
  count = step_lists.size
  model = Model {
    threads: step_lists.map(steps => ModelThread { steps }),
    waits: step_lists.join([]).filter(step => step is :wait_for(_, _)),
    condition_locks: [Lock(0), Lock(rng.below(2))],
    units: [0, rng.below(3)],
    inboxes,
    destructors: [first_destructor else random_cleanup(edit rng, count), none],
  }

  var script = Script()
  threads = List.filled_by(count, id => script.add_thread("thread {id}"))
  for index in 0..2 { _ = script.add_lock("lock {index}") }
  for index, lock in model.condition_locks { _ = script.add_condition("condition {index}", lock) }
  for index, units in model.units {
    _ = script.add_pool("pool {index}", u32(units), is_inbox: inboxes.has(Pool(index)))
  }

  for index, destructor in model.destructors { _ = script.add_local("local {index}", destructor) }
  for id, thread in threads { script.add_steps(thread, model.threads[id].steps) }
  (script, model)
}

fn random_steps(edit rng: Rng, count: Size, phrase_limit: Size) -> List<Step> {
  var steps = List<Step>()
  for _ in 0..rng.below(phrase_limit) { steps.append(random_phrase(edit rng, count)) }
  steps
}

fn random_phrase(edit rng: Rng, count: Size) -> List<Step> {
  lock = Lock(usually_zero(edit rng))
  condition = Condition(usually_zero(edit rng))
  pool = Pool(usually_zero(edit rng))
  match rng.below(20) {
    0..=2 => [:lock(lock), :push_cleanup(:unlock(lock)), :wait(condition), :pop_cleanup]
    3 | 4 => [:lock(lock), :push_cleanup(:unlock(lock)), :wait_for(condition, pool), :pop_cleanup]
    5 | 6 => [:lock(lock), :produce(pool), :signal(condition), :unlock(lock)]
    7 | 8 => [:acquire(pool)]
    9 => [:test_cancel]
    10 => [:protect]
    11 => [:unprotect]
    12 => [:pop_cleanup]
    13 => [:dismiss_cleanup]
    14 => [:set_local(Local(rng.below(2)), rng.below(100))]
    15 => [:clear_local(Local(rng.below(2)))]
    16 => [:push_cleanup(random_cleanup(edit rng, count))]
    else => [as_step(random_cleanup(edit rng, count))]
  }
}

fn random_cleanup(edit rng: Rng, count: Size) -> Cleanup {
  index = usually_zero(edit rng)
  match rng.below(10) {
    0 => :lock(Lock(index))
    1 => :unlock(Lock(index))
    2 => :signal(Condition(index))
    3 => :broadcast(Condition(index))
    4 => :produce(Pool(index))
    5 => :release(Pool(index))
    6 => :consume(Pool(index))
    7 => :join(Thread(rng.below(count)))
    8 => :cancel(Thread(rng.below(count)))
    else => :work(u32(rng.below(100)))
  }
}

fn usually_zero(edit rng: Rng) -> Int { Int(rng.chance(0.2)) }
