// Runs a script's threads, one turn at a time.

part machine/audit
part machine/cancellation
part machine/conditions
part machine/harms
part machine/joins
part machine/locks
part machine/pools
part machine/snapshots

// What the claims mean. Start with terms.stet.
part machine/claims/audit
part machine/claims/bystanders
part machine/claims/effects
part machine/claims/harms
part machine/claims/history
part machine/claims/invariants
part machine/claims/lemmas
part machine/claims/progress
part machine/claims/terms
part machine/claims/turns

import random
import ./board { Board, Queue }
import ./events { Action, Delivery, Effect, Event, Misuse, Outcome, Status, Wakeup }
import ./findings { Finding }
import ./ledger { Harm, Ledger }
import ./lifecycle { Lifecycle }
import ./locals { Locals }
import ./script { Cleanup, Condition, Local, Lock, Pool, Script, Step, Thread }
import ./watchers { Watchers }

// How a machine chooses among the threads that are ready.
pub type Schedule =
  // Each takes one turn, and goes to the back of the line.
  | round_robin
  // The same, but threads miss turns at random. A seed always gives the same run.
  | seeded(Int)

// One run of a script. A copy of a machine goes on by itself, so a run can be forked at any turn.
pub type Machine {
  script: Frozen<Script>,
  board: Board,
  rng: random.Rng?,
  lifecycles: SideTable<Thread, Lifecycle>,
  locals: Locals,
  owners: SideTable<Lock, Thread?>,
  available_units: SideTable<Pool, Size>,
  held_units: Map<(Thread, Pool), Size> = Map(),
  watchers: Watchers,
  ledger: Ledger = Ledger(),
  // How many turns the threads have taken in all.
  pub readonly turns: Size = 0,
  // Every event so far. Only proofs keep this.
  history: ProofOnly<List<Event>> = proof_only([]),
}
  claim identical(@board.script, @script)
  claim every thread: Thread { @has_due_lock(thread) }
  claim every thread: Thread { @sleeps_for_a_reason(thread) }
  claim every thread: Thread { @has_heeded_request(thread) }
  claim every thread: Thread { @has_finished_cleanly(thread) }
  claim every thread: Thread {
    if @lifecycle_of(thread).outcome == :completed { @is_past_last_step(thread) }
  }
  claim every thread: Thread { @watchers.pool_of(thread) == @watched_pool(thread) }
  // A new machine matches its history, so every machine does between calls.
  claim every pub method {
    if (old self).matches_history() { @matches_history() }
  }
  claim every pub method { @ledger.includes(old @ledger) }

pub fn Machine.new(take script: Script, schedule: Schedule = :round_robin) -> Machine {
  claim result.history == [] and result.matches_history()
  claim identical(result.script, Frozen.of(script))
  claim result.ledger.is_empty()
  claim Script.is_inbox never called

  // Every thread is ready for its first step, and no lock is held.
  claim every thread: Thread {
    identical(result.lifecycle_of(thread), Lifecycle())
      and (result.status_of(thread) is :running) == (Int(thread) < script.threads.size)
  }

  claim every lock: Lock { result.owner_of(lock) is none }

  frozen = Frozen.of(script)
  Machine {
    board: Board(frozen),
    rng: if schedule is :seeded(seed) { random.new(seed) } else { none },
    lifecycles: SideTable.filled(frozen.threads, Lifecycle()),
    locals: Locals(frozen.threads.size),
    owners: SideTable.filled(frozen.locks, none),
    available_units: SideTable.filled_by(frozen.pools, pool => Size(pool.units)),
    watchers: Watchers(frozen.threads.size, frozen.pools.size),
    script: frozen,
  }
}

pub fn Machine.status(self, thread: Thread) -> Status { @board.status(thread) }

// Returns how many of its steps a thread has begun, including one that it sleeps in.
pub fn Machine.steps_begun(self, thread: Thread) -> Size { @lifecycles[thread].steps_begun }

// Returns how a thread ends, or none until it's canceled or out of steps. It may not have finished.
pub fn Machine.outcome(self, thread: Thread) -> Outcome? { @lifecycles[thread].outcome }

pub fn Machine.owner(self, lock: Lock) -> Thread? { @owners[lock] }

pub fn Machine.local(self, thread: Thread, local: Local) -> Int? {
  require Int(thread) < @script.threads.size and Int(local) < @script.locals.size

  @locals.get(thread, local)
}

// Gives a turn to the next thread, or returns none if all are finished or asleep.
pub fn Machine.next(edit self) -> ignorable Event? {
  claim (result is none) == (old self).is_at_rest()
  claim result is none or @is_nearer_the_end(old self)
  claim if result is some(event) { @took_turn(old self, event) } else { identical(self, old self) }
  claim Script.is_inbox never called
  claim Ledger.report never called and Ledger.thrown_away never called

  // Without a seed, the turn goes to the thread that has been ready longest.
  claim if old @rng is none and result is some(event) {
    (old @board).is_first(event.thread, :ready)
  }

  if @board.first(:ready) is none { return none }

  // Each thread that reaches the front has an even chance of being sent to the back.
  skipped = if edit @rng is some(rng) { rng.next().trailing_zeros() } else { 0 }
  for _ in 0..skipped {
    invariant @board.statuses == (old @board).statuses
    invariant every other: Thread {
      if skipped == 0 or is_asleep(@status_of(other)) {
        @board.ticket(other) == (old @board).ticket(other)
      }
    }

    thread = try @board.first(:ready)
    @board.move(thread, @status(thread))
  }

  spec shuffled = self
  event = try @step(try @board.first(:ready))
  proof shuffle_keeps_turn(old self, shuffled, self, event)
  proof turn_makes_progress(old self, self, event)
  proof turn_keeps_history(old self, self, event)
  event
}

// Takes turns until all threads are finished or asleep.
pub fn Machine.run(edit self) {
  claim terminates
  claim @is_at_rest() and (old @history).is_prefix_of(@history)
  claim every thread: Thread { @stays_stopped(old self, thread) }

  while @next() is not none {
    decreases (@work_left(), @wakeups_left())
    invariant every thread: Thread { @stays_stopped(old self, thread) }
    invariant if (old self).is_at_rest() { @is_at_rest() }
  }
}

// Does what `run` does, and returns each turn's event.
pub fn Machine.run_with_trace(edit self) -> List<Event> {
  claim terminates
  claim @is_at_rest() and @history == old @history + result

  var events = List<Event>()
  while @next() is some(event) {
    decreases (@work_left(), @wakeups_left())

    events.push(event)
  }

  events
}

// Gives a turn to a thread of the caller's choice, or returns none if it's finished or asleep.
pub fn Machine.step(edit self, thread: Thread) -> ignorable Event? {
  spec was = (old self).status_of(thread)

  claim (result is not none) == is_ready(was)
  claim if result is none { identical(self, old self) }
  claim if result is some(event) { event.thread == thread and @took_turn(old self, event) }
  claim @hides_no_loss(old self, thread)
  claim @hides_no_race(old self, thread)
  claim Script.is_inbox never called
  claim Ledger.report never called and Ledger.thrown_away never called

  // A thread that's canceled in a condition wait does nothing until it has the lock, and then
  // leaves the wait before any cleanup.
  claim if was is :waiting(_) | :relocking(_, _) { result is none }
  claim if was is :woken(_, :cancel) { result?.action == :resume and result?.effect == :canceled }

  status = @status(thread)
  if not status.is_ready() { return none }
  @turns += 1
  @board.move(thread, :running)
  spec started = self
  (action, effect) = if status is :running {
    @advance(thread)
  } else {
    (:resume, @resume(thread, status))
  }

  event = Event { thread, action, effect }
  @note_harm(event)
  @history = proof_only(@history + [event])
  proof if status is :running {
    shuffle_keeps_effect(old self, started, self, event)
    shuffle_keeps_order(old self, started, self)
  }

  // The proof is much quicker when it takes the largest parts of `took_turn` one at a time.
  proof {
    prove (old self).has_heeded_request(thread)
    prove @spares_all_but(old self, thread)
    prove @keeps_order(old self)
    prove @acts_as_reported(old self, thread, action, effect)
    prove @has_effect(old self, thread, action, effect)
    prove @conserves_units(old self, action, effect)
    prove @keeps_ledger(old self, event)
    turn_keeps_history(old self, self, event)
  }

  event
}

// Finishes the wait that a thread was woken from.
fn Machine.resume(edit self, thread: Thread, status: Status) -> Effect {
  spec was = (old self).lifecycle_of(thread)

  proved require @status_of(thread) is :running
  proved require if status is :interrupted | :woken(_, :cancel) {
    @lifecycle_of(thread).outcome == :canceled
  }

  claim @spares_all_but(old self, thread)
  claim @keeps_order(old self)
  claim @acts_as_reported(old self, thread, :resume, result)
  claim @has_effect(old self, thread, :resume, result)
  claim @wakeups_left() <= (old self).wakeups_left()
  claim every pool: Pool {
    @units_of(pool) == (old self).units_of(pool) + Int(status == :granted(pool))
  }

  claim @stays_in_step(old self, thread)
  claim if was.is_cleaning or not must_stop(was) or status is :granted(_) {
    @lifecycle_of(thread).outcome == was.outcome
      and (result == :canceled) == (status is :interrupted | :woken(_, :cancel))
  }

  match status {
    :woken(_, :cancel) | :interrupted => :canceled
    :woken(condition, _) => {
      if @awaited_pool(thread) is some(pool) { @wait_for(thread, condition, pool) } else { :done }
    }
    :granted(pool) => {
      @hold_unit(thread, pool)
      :done
    }
    :joined(target) => @joined(target)
    :running
      | :locking(_)
      | :waiting(_)
      | :relocking(_, _)
      | :acquiring(_)
      | :joining(_)
      | :finished => panic("only a thread that has been woken can resume")
  }
}

// Takes one turn of a thread that isn't in a wait.
fn Machine.advance(edit self, thread: Thread) -> (Action, Effect) {
  proved require @status_of(thread) is :running

  // The five claims of every action. See `took_turn`.
  claim @spares_all_but(old self, thread)
  claim @keeps_order(old self)
  claim @acts_as_reported(old self, thread, result.0, result.1)
  claim @has_effect(old self, thread, result.0, result.1)
  claim @conserves_units(old self, result.0, result.1)

  // The action is the one that the thread has to take next.
  claim @follows_script(old self, thread, result.0, result.1)

  if @outcome(thread) is some(outcome) { return @unwind(thread, outcome) }
  step = @script.threads[thread].steps.get(@steps_begun(thread)) else {
    @lifecycles[thread].complete()
    return @unwind(thread, :completed)
  }

  @lifecycles[thread].begin_step()
  if step is :pop_cleanup and @run_cleanup(thread) is some(turn) { return turn }
  (:step(step), @perform(thread, step))
}

// Carries out a step, or the step that a cleanup or a destructor stands for.
fn Machine.perform(edit self, thread: Thread, step: Step) -> Effect {
  spec was = (old self).lifecycle_of(thread)
  spec stops = must_stop(was) and not was.is_cleaning and (old self).can_cancel_at(thread, step)

  proved require @status_of(thread) is :running

  // The five claims of every action. See `took_turn`.
  claim @spares_all_but(old self, thread)
  claim @keeps_order(old self)
  claim @acts_as_reported(old self, thread, :step(step), result)
  claim @has_effect(old self, thread, :step(step), result)
  claim @conserves_units(old self, :step(step), result)

  // It stays in this step, and is canceled exactly if it has to stop here.
  claim @stays_in_step(old self, thread)
  claim (result == :canceled) == stops
  claim stops or @lifecycle_of(thread).outcome == was.outcome

  match step {
    :work(_) => {}
    :lock(lock) => return @lock(thread, lock)
    :unlock(lock) => return @unlock(thread, lock)
    :wait(condition) => return @wait(thread, condition)
    :wait_for(condition, pool) => return @wait_for(thread, condition, pool)
    :signal(condition) => _ = @signal(condition)
    :broadcast(condition) => @broadcast(condition)
    :produce(pool) => _ = @offer_unit(pool)
    :acquire(pool) => return @acquire(thread, pool)
    :release(pool) => return @release(thread, pool)
    :consume(pool) => return @drop_unit(thread, pool)
    :join(target) => return @join(thread, target)
    :cancel(target) => {
      _ = @cancel(target)

      // This is the hardest case, and the proof is much quicker when it's taken alone.
      prove @has_effect(old self, thread, :step(step), :done)
      return :done
    }
    :test_cancel => if @lifecycles[thread].act_on_request() { return :canceled }
    :protect => @lifecycles[thread].open_section()
    :unprotect => if not @lifecycles[thread].close_section() { return :refused(:no_open_section) }
    :push_cleanup(cleanup) => @lifecycles[thread].push_cleanup(cleanup)
    :pop_cleanup => return :refused(:no_cleanup)  // If there were one, `advance` would have run it.
    :dismiss_cleanup => if not @lifecycles[thread].dismiss_cleanup() {
      return :refused(:no_cleanup)
    }
    :set_local(local, value) => @locals.set(thread, local, value)
    :clear_local(local) => _ = @locals.remove(thread, local)
  }

  :done
}
