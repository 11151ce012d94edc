// A slow, plain machine to compare the real one with. It has no queues: each sleeper notes what it
// waits for and since when. It shares the package's types, and calls none of its code.

import orderly {
  Action, Cleanup, Condition, Delivery, Effect, Event, Finding, Local, Lock, Outcome, Pool, Status,
  Step, Thread, Wakeup,
}

type Cause = lock(Lock) | condition(Condition) | pool(Pool) | thread(Thread)

pub data ModelThread {
  steps: List<Step>,
  // The step that it has begun and not finished, unless that's a plain lock.
  inside: Step? = none,
  sleeps_on: Cause? = none,
  since: Int = 0,
  // Whether it was given a signal or a unit that nobody else got.
  has_wakeup: Bool = false,
  sections: Int = 0,
  is_in_cleanup: Bool = false,
  is_asked: Bool = false,
  is_interrupted: Bool = false,
  outcome: Outcome? = none,
  is_finished: Bool = false,
  cleanups: List<Cleanup> = [],
  values: List<(Local, Int)> = [],
  locks: List<Lock> = [],
  units: List<Pool> = [],
  thrown_away: List<Pool> = [],
  // Each pool that it has added to without a lock that it needed.
  unlocked: List<(Pool, Lock)> = [],
}

pub data Model {
  threads: List<ModelThread>,
  // All of the script's `wait_for` steps.
  waits: List<Step>,
  condition_locks: List<Lock>,
  units: List<Int>,
  inboxes: List<Pool>,
  destructors: List<Cleanup?>,
  clock: Int = 0,
}

pub fn Model.status(self, id: Int) -> Status {
  thread = @threads[id]
  if thread.is_finished { return :finished }
  wakeup: Wakeup = if thread.is_interrupted {
    :cancel
  } else if thread.has_wakeup {
    :signal
  } else {
    :broadcast
  }

  match (thread.inside, thread.sleeps_on) {
    (_, some(:condition(condition))) => :waiting(condition)
    (_, some(:pool(pool))) => :acquiring(pool)
    (_, some(:thread(other))) => :joining(other)
    (some(:wait(condition) | :wait_for(condition, _)), some(_)) => :relocking(condition, wakeup)
    (some(:wait(condition) | :wait_for(condition, _)), none) => :woken(condition, wakeup)
    (_, some(:lock(lock))) => :locking(lock)
    _ if thread.is_interrupted => :interrupted
    (some(:acquire(pool)), none) => :granted(pool)
    (some(:join(other)), none) => :joined(other)
    else => :running
  }
}

pub fn Model.cancel(edit self, id: Int) -> Delivery {
  if @threads[id].outcome is not none { return :too_late }
  @threads[id].is_asked = true
  step = @threads[id].inside else return :pending
  if step is :acquire(pool) and @threads[id].has_wakeup and @is_only_watched(pool) {
    return :pending
  }

  if not @stops(id) { return :pending }

  @threads[id].is_interrupted = true
  var heir: Int? = none
  if step is :wait(condition) | :wait_for(condition, _) {
    if @threads[id].sleeps_on == :condition(condition) { @regain_lock(id, condition) }
    if @threads[id].has_wakeup { heir = @signal(condition) }
  } else {
    @threads[id].sleeps_on = none
    if step is :acquire(pool) and @threads[id].has_wakeup { heir = @add_unit(pool) }
  }

  if heir is some(other) { :passed_wakeup(Thread(other)) } else { :interrupted }
}

// Some thread sleeps for the pool in `wait_for`, and none in `acquire`.
fn Model.is_only_watched(self, pool: Pool) -> Bool {
  var is_watched = false
  for thread in @threads {
    if thread.sleeps_on == :pool(pool) { return false }
    if thread.sleeps_on is some(:condition(condition))
        and thread.inside == :wait_for(condition, pool) {
      is_watched = true
    }
  }

  is_watched
}

pub fn Model.step(edit self, id: Int) -> Event? {
  if @threads[id].is_finished or @threads[id].sleeps_on is not none { return none }
  (action, effect) = @turn(id)
  Event { thread: Thread(id), action, effect }
}

fn Model.turn(edit self, id: Int) -> (Action, Effect) {
  if @threads[id].inside.take() is some(step) { return (:resume, @resume(id, step)) }
  if @threads[id].outcome is none and not @threads[id].steps.is_empty() {
    step = @threads[id].steps.remove(0)
    @threads[id].is_in_cleanup = step == :pop_cleanup
    if step != :pop_cleanup or @threads[id].cleanups.is_empty() {
      return (:step(step), @perform(id, step))
    }
  } else if @threads[id].outcome is none {
    @threads[id].outcome = :completed
  }

  if @threads[id].cleanups.pop() is some(cleanup) {
    return (:cleanup(cleanup), @perform(id, as_step(cleanup)))
  }

  if @threads[id].values.pop() is some((local, value)) {
    destructor = @destructors[Int(local)] else :work(0)
    return (:destroy(local, value), @perform(id, as_step(destructor)))
  }

  @threads[id].is_finished = true
  while @wake_first(:thread(Thread(id))) is not none {}
  (:finish(@threads[id].outcome else panic("it has been set above")), :done)
}

fn Model.resume(edit self, id: Int, step: Step) -> Effect {
  @threads[id].has_wakeup = false
  if replace(edit @threads[id].is_interrupted, false) { return :canceled }
  match step {
    :wait_for(_, _) => return @perform(id, step)
    :join(other) => return :joined(@threads[Int(other)].outcome else panic("it has finished"))
    :acquire(pool) => @threads[id].units.push(pool)
    else => {}
  }

  :done
}

fn Model.perform(edit self, id: Int, step: Step) -> Effect {
  match step {
    :work(_) => {}
    :lock(lock) if @threads[id].locks.has(lock) => return :refused(:lock_already_held)
    :lock(lock) => @lock(id, lock)
    :unlock(lock) if not @threads[id].locks.has(lock) => return :refused(:lock_not_held)
    :unlock(lock) => @unlock(id, lock)
    :wait(condition) | :wait_for(condition, _) => {
      lock = @condition_locks[Int(condition)]
      if not @threads[id].locks.has(lock) { return :refused(:lock_not_held) }
      if step is :wait_for(_, pool) and @units[Int(pool)] > 0 { return :done }
      if @stops(id) { return :canceled }
      @unlock(id, lock)
      @sleep_inside(id, step, :condition(condition))
    }
    :signal(condition) => _ = @signal(condition)
    :broadcast(condition) => while @wake_first(:condition(condition)) is some(other) {
      @regain_lock(other, condition)
    }
    :produce(pool) => @send(id, pool)
    :acquire(pool) if @units[Int(pool)] > 0 => {
      @units[Int(pool)] -= 1
      @threads[id].units.push(pool)
    }
    :acquire(pool) => {
      if @stops(id) { return :canceled }
      @sleep_inside(id, step, :pool(pool))
    }
    :release(pool) | :consume(pool) => {
      at = @threads[id].units.find(pool) else return :refused(:unit_not_held)
      @threads[id].units.remove(at)
      if step is :release(_) {
        @send(id, pool)
      } else if @threads[id].outcome == :canceled {
        @threads[id].thrown_away.push(pool)
      }
    }
    :join(other) => {
      if Int(other) == id { return :refused(:joins_itself) }
      if @stops(id) { return :canceled }
      if @threads[Int(other)].is_finished and @threads[Int(other)].outcome is some(outcome) {
        return :joined(outcome)
      }

      @sleep_inside(id, step, :thread(other))
    }
    :cancel(other) => _ = @cancel(Int(other))
    :test_cancel => if @stops(id) { return :canceled }
    :protect => @threads[id].sections += 1
    :unprotect if @threads[id].sections == 0 => return :refused(:no_open_section)
    :unprotect => @threads[id].sections -= 1
    :push_cleanup(cleanup) => @threads[id].cleanups.push(cleanup)
    :pop_cleanup | :dismiss_cleanup => if @threads[id].cleanups.pop() is none {
      return :refused(:no_cleanup)
    }
    :set_local(local, value) => {
      edit values = @threads[id].values
      if values.find_where(pair => pair.0 == local) is some(at) {
        values[at] = (local, value)
      } else {
        values.push((local, value))
      }
    }
    :clear_local(local) => @threads[id].values.retain(pair => pair.0 != local)
  }

  if @threads[id].sleeps_on is none { :done } else { :slept }
}

// Cancels the thread if it has been asked to stop and is free to.
fn Model.stops(edit self, id: Int) -> Bool {
  edit thread = @threads[id]
  stops =
    thread.is_asked and thread.sections == 0 and not thread.is_in_cleanup and thread.outcome is none
  if stops { thread.outcome = :canceled }
  stops
}

fn Model.sleep(edit self, id: Int, cause: Cause) {
  @clock += 1
  @threads[id].since = @clock
  @threads[id].sleeps_on = cause
}

fn Model.sleep_inside(edit self, id: Int, step: Step, cause: Cause) {
  @threads[id].inside = step
  @sleep(id, cause)
}

fn Model.wake_first(edit self, cause: Cause) -> Int? {
  ids = List.filled_by(@threads.size, id => Int(id))
  sleepers = ids.filter(id => @threads[id].sleeps_on == cause)
  first = try sleepers.min_by(id => @threads[id].since)
  @threads[first].sleeps_on = none
  first
}

fn Model.lock(edit self, id: Int, lock: Lock) {
  if @threads.any(thread => thread.locks.has(lock)) {
    @sleep(id, :lock(lock))
  } else {
    @threads[id].locks.push(lock)
  }
}

fn Model.unlock(edit self, id: Int, lock: Lock) {
  @threads[id].locks.retain(held => held != lock)
  if @wake_first(:lock(lock)) is some(other) { @threads[other].locks.push(lock) }
}

fn Model.regain_lock(edit self, id: Int, condition: Condition) {
  @threads[id].sleeps_on = none
  @lock(id, @condition_locks[Int(condition)])
}

fn Model.signal(edit self, condition: Condition) -> Int? {
  other = try @wake_first(:condition(condition))
  @threads[other].has_wakeup = true
  @regain_lock(other, condition)
  other
}

fn Model.send(edit self, id: Int, pool: Pool) {
  for index, lock in @condition_locks {
    if @waits.has(:wait_for(Condition(index), pool)) and not @threads[id].locks.has(lock) {
      @threads[id].unlocked.push_unique((pool, lock))
    }
  }

  _ = @add_unit(pool)
}

fn Model.add_unit(edit self, pool: Pool) -> Int? {
  heir = @wake_first(:pool(pool))
  if heir is some(other) { @threads[other].has_wakeup = true } else { @units[Int(pool)] += 1 }
  heir
}

pub fn as_step(cleanup: Cleanup) -> Step {
  match cleanup {
    :work(number) => :work(number)
    :lock(lock) => :lock(lock)
    :unlock(lock) => :unlock(lock)
    :signal(condition) => :signal(condition)
    :broadcast(condition) => :broadcast(condition)
    :produce(pool) => :produce(pool)
    :release(pool) => :release(pool)
    :consume(pool) => :consume(pool)
    :join(thread) => :join(thread)
    :cancel(thread) => :cancel(thread)
  }
}

// What an audit should list once no thread can move. The model doesn't keep its own refusals.
pub fn Model.audit(self, refusals: [Finding]) -> List<Finding> {
  @holdings() + @open_sections() + @sleepers() + refusals + @thrown_away() + @unlocked_additions()
}

fn Model.holdings(self) -> List<Finding> {
  var findings = List<Finding>()
  for lock in [Lock(0), Lock(1)] {
    for id, thread in @threads {
      if thread.locks.has(lock) { findings.push(:lock_held(Thread(id), lock)) }
    }
  }

  for id, thread in @threads {
    for pool in [Pool(0), Pool(1)] {
      count = thread.units.count(unit => unit == pool)
      if count > 0 { findings.push(:units_held(Thread(id), pool, count)) }
    }
  }

  findings
}

fn Model.open_sections(self) -> List<Finding> {
  var findings = List<Finding>()
  for id, thread in @threads {
    if thread.steps.is_empty() and thread.outcome is not none and thread.sections != 0 {
      findings.push(:sections_open(Thread(id), thread.sections))
    }
  }

  findings
}

fn Model.sleepers(self) -> List<Finding> {
  var findings = List<Finding>()
  for id, thread in @threads {
    if thread.is_finished or @is_idle(id) { continue }
    status = @status(id)
    if status is :waiting(_)
        and thread.inside is some(:wait_for(condition, pool))
        and @units[Int(pool)] != 0 {
      findings.push(:missed_wakeup(Thread(id), condition, pool))
    } else {
      findings.push(:stuck(Thread(id), status))
    }
  }

  findings
}

fn Model.is_idle(self, id: Int) -> Bool {
  thread = @threads[id]
  @status(id) is :acquiring(_) | :waiting(_)
    and thread.inside is some(:acquire(pool) | :wait_for(_, pool))
    and @inboxes.has(pool)
    and @units[Int(pool)] == 0
    and not thread.is_asked
}

fn Model.thrown_away(self) -> List<Finding> {
  var findings = List<Finding>()
  for id, thread in @threads {
    for pool in [Pool(0), Pool(1)] {
      count = thread.thrown_away.count(unit => unit == pool)
      if count > 0 { findings.push(:units_thrown_away(Thread(id), pool, count)) }
    }
  }

  findings
}

fn Model.unlocked_additions(self) -> List<Finding> {
  var findings = List<Finding>()
  for id, thread in @threads {
    for (pool, lock) in thread.unlocked.sorted() {
      findings.push(:unlocked_addition(Thread(id), pool, lock))
    }
  }

  findings
}
