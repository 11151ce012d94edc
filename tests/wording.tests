// The narrator's words for each finding, status, effect and step.

import orderly {
  Action, Condition, Effect, Event, Finding, Local, Lock, Narrator, Pool, Script, Status, Step,
  Thread,
}

// None of these is the first of its kind, so a narrator that ignored a handle would misname it.
const ann = Thread(1)
const bo = Thread(2)
const door = Lock(2)
const bell = Condition(1)
const jobs = Pool(1)
const id = Local(1)

fn cast() -> Script {
  var script = Script()
  for name in ["decoy", "ann", "bo"] { _ = script.add_thread(name) }
  for name in ["decoy", "decoy", "door"] { _ = script.add_lock(name) }
  _ = script.add_condition("decoy", Lock(0))
  _ = script.add_condition("bell", door)
  for name in ["decoy", "jobs"] { _ = script.add_pool(name) }
  for name in ["decoy", "id"] { _ = script.add_local(name) }
  script
}

fn told_finding(finding: Finding) -> Text {
  script = cast()
  Narrator(script).finding(finding)
}

fn told_turn(action: Action, effect: Effect) -> Text {
  script = cast()
  Narrator(script).event(Event { thread: ann, action, effect })
}

fn told_step(step: Step) -> Text { told_turn(:step(step), :done) }

fn told_status(status: Status) -> Text { told_finding(:stuck(ann, status)) }

test told_finding {
  :lock_held(ann, door)                         => "ann still holds door"
  :units_held(ann, jobs, 1)                     => "ann still holds 1 of jobs"
  :units_held(bo, jobs, 12)                     => "bo still holds 12 of jobs"
  :sections_open(ann, 1)                        => "ann left 1 protected section open"
  :sections_open(bo, 2)                         => "bo left 2 protected sections open"
  :sections_open(bo, 1000)                      => "bo left 1000 protected sections open"
  :missed_wakeup(ann, bell, jobs)               => "ann is waiting on bell although jobs isn't empty"
  :refused(bo, :destroy(id, 4), :unit_not_held) => "bo: destroy id = 4, refused because it holds none"
  :units_thrown_away(bo, jobs, 1000)            => "bo threw away 1000 of jobs"
  :unlocked_addition(ann, jobs, door)           => "ann added to jobs without holding door"
}

test told_status {
  :locking(door)            => "ann is stuck waiting to lock door"
  :waiting(bell)            => "ann is stuck waiting on bell"
  :relocking(bell, :cancel) => "ann is stuck waiting to regain door after a cancel, in its wait on bell"
  :woken(bell, :broadcast)  => "ann is stuck woken by a broadcast"
  :acquiring(jobs)          => "ann is stuck waiting to acquire jobs"
  :granted(jobs)            => "ann is stuck woken for one of jobs"
  :joining(bo)              => "ann is stuck waiting to join bo"
  :joined(bo)               => "ann is stuck woken by the end of bo"
  :interrupted              => "ann is stuck interrupted"
}

test told_turn {
  :resume, :canceled                    => "ann: resume, is canceled"
  :resume, :joined(:canceled)           => "ann: resume, finds it canceled"
  :cleanup(:lock(door)), :slept         => "ann: cleanup lock(door), sleeps"
  :finish(:canceled), :done             => "ann: finish as canceled"
  :resume, :refused(:lock_already_held) => "ann: resume, refused because it already holds the lock"
  :resume, :refused(:lock_not_held)     => "ann: resume, refused because it doesn't hold the lock"
  :resume, :refused(:no_open_section)   => "ann: resume, refused because no protected section is open"
  :resume, :refused(:no_cleanup)        => "ann: resume, refused because no cleanup is registered"
  :resume, :refused(:joins_itself)      => "ann: resume, refused because it would wait for itself"
}

test told_step {
  :work(9)                   => "ann: work(9)"
  :lock(door)                => "ann: lock(door)"
  :unlock(door)              => "ann: unlock(door)"
  :wait(bell)                => "ann: wait(bell)"
  :wait_for(bell, jobs)      => "ann: wait_for(bell, jobs)"
  :signal(bell)              => "ann: signal(bell)"
  :broadcast(bell)           => "ann: broadcast(bell)"
  :produce(jobs)             => "ann: produce(jobs)"
  :acquire(jobs)             => "ann: acquire(jobs)"
  :release(jobs)             => "ann: release(jobs)"
  :consume(jobs)             => "ann: consume(jobs)"
  :join(bo)                  => "ann: join(bo)"
  :cancel(bo)                => "ann: cancel(bo)"
  :test_cancel               => "ann: test_cancel"
  :protect                   => "ann: protect"
  :unprotect                 => "ann: unprotect"
  :push_cleanup(:cancel(bo)) => "ann: push_cleanup(cancel(bo))"
  :pop_cleanup               => "ann: pop_cleanup"
  :dismiss_cleanup           => "ann: dismiss_cleanup"
  :set_local(id, 5)          => "ann: set_local(id, 5)"
  :clear_local(id)           => "ann: clear_local(id)"
}
