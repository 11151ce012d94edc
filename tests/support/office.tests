// The one setting that hand-written tests share: its handles, its usual threads and its scripts.

import orderly { Condition, Lock, Pool, Script, Step, Thread }

pub const door = Lock(0)
pub const gate = Lock(1)
pub const ready = Condition(0)
pub const buffers = Pool(0)
pub const letters = Pool(1)

// A script's first three threads, which it should give these names.
pub const ann = Thread(0)
pub const bo = Thread(1)
pub const cy = Thread(2)

pub fn first_threads(count: Size) -> List<Thread> { List.filled_by(count, index => Thread(index)) }

// Waits for a letter on `ready`, and can be canceled safely at any step.
pub const reader: List<Step> = [
  :lock(door),
  :push_cleanup(:unlock(door)),
  :wait_for(ready, letters),
  :acquire(letters),
  :pop_cleanup,
  :consume(letters),
]

// Waits for a letter in the pool's own queue.
pub const taker: List<Step> = [:acquire(letters), :consume(letters)]

// Waits with no cleanup, so a request in its wait strands the lock.
pub const careless_waiter: List<Step> = [:lock(door), :wait(ready), :unlock(door)]

// Has a cancellation point before it takes the lock, and another while it holds it.
pub const careless_locker: List<Step> = [
  :work(1),
  :test_cancel,
  :lock(door),
  :test_cancel,
  :unlock(door),
]

// Registers its unlock before it has the lock, so a request in between gets the cleanup refused.
pub const hasty_locker: List<Step> = [
  :push_cleanup(:unlock(door)),
  :test_cancel,
  :lock(door),
  :pop_cleanup,
]

pub fn sendings(count: Size) -> List<Step> {
  sending: List<Step> = [:lock(door), :produce(letters), :signal(ready), :unlock(door)]
  List.filled(count, sending).join([])
}

// Returns a script with the handles above, and these threads. `letters` starts empty.
pub fn office(threads: [(Str, [Step])], buffer_count: u32 = 1, has_inbox: Bool = false) -> Script {
  var script = Script()
  _ = script.add_lock("door")
  _ = script.add_lock("gate")
  _ = script.add_condition("ready", door)
  _ = script.add_pool("buffers", buffer_count)
  _ = script.add_pool("letters", is_inbox: has_inbox)
  handles = threads.map(((name, _)) => script.add_thread(name))
  for index, (_, steps) in threads { script.add_steps(handles[index], steps) }
  script
}

// `letters` is an inbox, and `buffers` is unmarked. Both start empty.
pub fn with_inbox(threads: [(Str, [Step])]) -> Script {
  office(threads, buffer_count: 0, has_inbox: true)
}

pub fn alone(steps: [Step]) -> Script { office([("ann", steps)]) }

// Ann has these steps, and a boss cancels her and then joins her.
pub fn with_boss(steps: [Step]) -> Script {
  office([("ann", steps), ("boss", [:cancel(ann), :join(ann)])])
}

// The readers come first, and then a sender with a letter for each.
pub fn post_office(reader_count: Size) -> Script {
  var script = office([])
  for _ in 0..reader_count { _ = script.add_thread("reader", reader) }
  _ = script.add_thread("sender", sendings(reader_count))
  script
}
