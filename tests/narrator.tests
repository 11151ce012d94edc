// The narrator's words.

import orderly {
  Action, Condition, Effect, Event, Example, Finding, Local, Lock, Machine, Move, Narrator, Pool,
  Rehearsal, Request, Script, Status, Step, Survey, Thread,
}
import random
import ./support/helpers { checked_survey, headings, told_survey }
import ./support/office {
  alone, ann, bo, buffers, careless_locker, careless_waiter, door, hasty_locker, letters, office,
  ready, taker, with_boss, with_inbox,
}
import ./support/samples { sample, thread_count, trading_sample }

// Each finding, status, effect and step.

// None of these is the first of its kind, so a narrator that ignored a handle would misname it.
const dee = Thread(1)
const ed = Thread(2)
const safe = Lock(2)
const bell = Condition(1)
const jobs = Pool(1)
const id = Local(1)

fn cast() -> Script {
  var script = Script()
  for name in ["decoy", "dee", "ed"] { _ = script.add_thread(name) }
  for name in ["decoy", "decoy", "safe"] { _ = script.add_lock(name) }
  _ = script.add_condition("decoy", Lock(0))
  _ = script.add_condition("bell", safe)
  for name in ["decoy", "jobs"] { _ = script.add_pool(name) }
  for name in ["decoy", "id"] { _ = script.add_local(name) }
  script
}

fn finding_words(finding: Finding) -> Text {
  script = cast()
  Narrator(script).finding(finding)
}

fn turn_words(action: Action, effect: Effect) -> Text {
  script = cast()
  Narrator(script).event(Event { thread: dee, action, effect })
}

fn step_words(step: Step) -> Text { turn_words(:step(step), :done) }

fn status_words(status: Status) -> Text { finding_words(:stuck(dee, status)) }

test finding_words {
  :lock_held(dee, safe)                         => "dee still holds safe"
  :units_held(dee, jobs, 1)                     => "dee still holds 1 of jobs"
  :units_held(ed, jobs, 12)                     => "ed still holds 12 of jobs"
  :sections_open(dee, 1)                        => "dee left 1 protected section open"
  :sections_open(ed, 2)                         => "ed left 2 protected sections open"
  :sections_open(ed, 1000)                      => "ed left 1000 protected sections open"
  :missed_wakeup(dee, bell, jobs)               => "dee is waiting on bell although jobs isn't empty"
  :refused(ed, :destroy(id, 4), :unit_not_held) => "ed: destroy id = 4, refused because it holds none"
  :units_thrown_away(ed, jobs, 1000)            => "ed threw away 1000 of jobs"
  :unlocked_addition(dee, jobs, safe)           => "dee added to jobs without holding safe"
}

test status_words {
  :locking(safe)            => "dee is stuck waiting to lock safe"
  :waiting(bell)            => "dee is stuck waiting on bell"
  :relocking(bell, :cancel) => "dee is stuck waiting to regain safe after a cancel, in its wait on bell"
  :woken(bell, :broadcast)  => "dee is stuck woken by a broadcast"
  :acquiring(jobs)          => "dee is stuck waiting to acquire jobs"
  :granted(jobs)            => "dee is stuck woken for one of jobs"
  :joining(ed)              => "dee is stuck waiting to join ed"
  :joined(ed)               => "dee is stuck woken by the end of ed"
  :interrupted              => "dee is stuck interrupted"
}

test turn_words {
  :resume, :canceled                    => "dee: resume, is canceled"
  :resume, :joined(:canceled)           => "dee: resume, finds it canceled"
  :cleanup(:lock(safe)), :slept         => "dee: cleanup lock(safe), sleeps"
  :finish(:canceled), :done             => "dee: finish as canceled"
  :resume, :refused(:lock_already_held) => "dee: resume, refused because it already holds the lock"
  :resume, :refused(:lock_not_held)     => "dee: resume, refused because it doesn't hold the lock"
  :resume, :refused(:no_open_section)   => "dee: resume, refused because no protected section is open"
  :resume, :refused(:no_cleanup)        => "dee: resume, refused because no cleanup is registered"
  :resume, :refused(:joins_itself)      => "dee: resume, refused because it would wait for itself"
}

test step_words {
  :work(9)                   => "dee: work(9)"
  :lock(safe)                => "dee: lock(safe)"
  :unlock(safe)              => "dee: unlock(safe)"
  :wait(bell)                => "dee: wait(bell)"
  :wait_for(bell, jobs)      => "dee: wait_for(bell, jobs)"
  :signal(bell)              => "dee: signal(bell)"
  :broadcast(bell)           => "dee: broadcast(bell)"
  :produce(jobs)             => "dee: produce(jobs)"
  :acquire(jobs)             => "dee: acquire(jobs)"
  :release(jobs)             => "dee: release(jobs)"
  :consume(jobs)             => "dee: consume(jobs)"
  :join(ed)                  => "dee: join(ed)"
  :cancel(ed)                => "dee: cancel(ed)"
  :test_cancel               => "dee: test_cancel"
  :protect                   => "dee: protect"
  :unprotect                 => "dee: unprotect"
  :push_cleanup(:cancel(ed)) => "dee: push_cleanup(cancel(ed))"
  :pop_cleanup               => "dee: pop_cleanup"
  :dismiss_cleanup           => "dee: dismiss_cleanup"
  :set_local(id, 5)          => "dee: set_local(id, 5)"
  :clear_local(id)           => "dee: clear_local(id)"
}

test "events and findings are told with the script's names" {
  var script =
    office([("ann", []), ("bo", [:push_cleanup(:work(3)), :join(ann), :acquire(letters)])])
  script.add_steps(ann, [:set_local(script.add_local("id"), -7), :release(letters)])
  narrator = Narrator(script)
  var machine = Machine(script)
  expect machine.run_with_trace().map(event => narrator.event(event)) == [
    "ann: set_local(id, -7)",
    "bo: push_cleanup(work(3))",
    "ann: release(letters), refused because it holds none",
    "bo: join(ann), sleeps",
    "ann: destroy id = -7",
    "ann: finish as completed",
    "bo: resume, finds it completed",
    "bo: acquire(letters), sleeps",
  ]

  expect machine.run_and_audit().map(finding => narrator.finding(finding)) == [
    "bo is stuck waiting to acquire letters",
    "ann: release(letters), refused because it holds none",
  ]
}

// Samples all have the same names for the same handles, and no name twice.
test "different findings never read the same" {
  var meanings = Map<Text, Finding>()
  for seed in 0..10_000 {
    var rng = random.new(seed)
    (script, _) = if seed % 2 == 0 {
      sample(edit rng)
    } else {
      trading_sample(edit rng, thread_count, 4)
    }

    var machine = Machine(script, :seeded(seed))
    for finding in machine.run_and_audit() {
      expect meanings.get_or_insert(Narrator(script).finding(finding), finding) == finding
    }
  }
}

// Moves and rehearsals.

test "a turn is told as its event is, and a request as a rehearsal's heading is" {
  script = alone(taker)
  moves: List<Move> = [
    :turn(Event { thread: ann, action: :step(:acquire(letters)), effect: :slept }),
    :request(Request { target: ann, steps_begun: 0, status: :running }),
    :request(Request { target: ann, steps_begun: 1, status: :acquiring(letters) }),
    :request(Request { target: ann, steps_begun: 1, status: :running }),
  ]

  expect moves.map(move => Narrator(script).move(move)) == [
    "ann: acquire(letters), sleeps",
    "Cancel ann before it starts",
    "Cancel ann in step 1, acquire(letters), waiting to acquire letters",
    "Cancel ann after step 1, acquire(letters)",
  ]
}

test "a request's moment doesn't name the condition twice" {
  script = alone([:lock(door), :wait(ready)])
  request = Request { target: ann, steps_begun: 2, status: :relocking(ready, :signal) }
  expect Narrator(script).move(:request(request))
    == "Cancel ann in step 2, wait(ready), waiting to regain door after a signal"
}

test "a rehearsal is told with every finding, however many there are" {
  var script = alone([]), lines = ""
  for number in 0..300 {
    lock = script.add_lock("door {number}")
    _ = script.add_thread("bo", [:lock(lock)])
    lines.add("\n  bo still holds door {number}")
  }

  expect Narrator(script).rehearsal(Rehearsal(script, ann))
    == "With no request:{lines}\nCancel ann before it starts:{lines}"
}

// Surveys.

test "each finding is told with its example, and then the untried steps" {
  script = alone(careless_waiter)
  expect told_survey(script, [ann]) == """
    With no request: ann is stuck waiting on ready
      ann: lock(door)
      ann: wait(ready), sleeps
    With 1 request: ann still holds door
      ann: lock(door)
      ann: wait(ready), sleeps
      Cancel ann in step 2, wait(ready), waiting on ready
      ann: resume, is canceled
      ann: finish as canceled
    Not tried: steps 2 to 3 of ann
    """

  expect told_survey(script, []) == """
    With no request: ann is stuck waiting on ready
      ann: lock(door)
      ann: wait(ready), sleeps
    """
}

test "what the script's own cancel leaves is told as needing no request" {
  expect headings(with_boss(careless_locker), [ann]) == ["With no request: ann still holds door"]
}

test "a survey with no finding may still have an untried step" {
  expect told_survey(with_boss([:acquire(letters)]), [ann]) == "Not tried: step 1 of ann"
}

test "a refusal is told as in an audit" {
  expect headings(alone(hasty_locker), [ann])
    == ["With 1 request: ann: cleanup unlock(door), refused because it doesn't hold the lock"]
}

test "requests are counted, and each target has its own line of untried steps" {
  script = office([
    ("ann", [:push_cleanup(:unlock(door)), :acquire(letters), :work(3)]),
    ("bo", [:acquire(letters)]),
    ("heir", [:join(ann), :join(bo), :lock(door)]),
  ])

  expect headings(script, [bo, ann]).last_items(3) == [
    "With 2 requests: heir still holds door",
    "Not tried: steps 2 to 3 of ann",
    "Not tried: step 1 of bo",
  ]
}

test "a clean survey is one line, and an unfinished one ends with its limit" {
  script = alone([:test_cancel])
  expect told_survey(script, [ann]) == "Every schedule: clean"
  expect told_survey(script, [ann], 0) == "Stopped at the limit of 0 moves"
  expect told_survey(script, [ann], 1) == "Stopped at the limit of 1 move"
  expect told_survey(alone([:lock(door)]), [ann], 2) == """
    With no request: ann still holds door
      ann: lock(door)
      ann: finish as completed
    Stopped at the limit of 2 moves
    """
}

test "a thread that's stuck regaining its lock is told with its condition" {
  var script = office([("ann", []), ("bo", [])])
  room = script.add_condition("room", door)
  script.add_steps(ann, [:lock(door), :wait(ready), :wait(room), :unlock(door)])
  script.add_steps(bo, [:signal(ready), :lock(door), :signal(ready), :signal(room)])
  lines = headings(script, [])
  expect lines[0] == "With no request: bo still holds door"
  expect lines[1..].sorted() == [
    "With no request: ann is stuck waiting to lock door",
    "With no request: ann is stuck waiting to regain door after a signal, in its wait on ready",
    "With no request: ann is stuck waiting to regain door after a signal, in its wait on room",
  ]
}

test "a run is told once, and a later finding refers to it" {
  expect told_survey(with_inbox([("ann", [:lock(door), :acquire(buffers)])]), []) == """
    With no request: ann still holds door
      ann: lock(door)
      ann: acquire(buffers), sleeps
    With no request: ann is stuck waiting to acquire buffers
      Same run as: ann still holds door
    """
}

test "4,000 threads that are stuck in one run take 12,000 lines" {
  set_time_limit(120s)
  var script = with_inbox([])
  for number in 0..4000 {
    _ = script.add_thread("t{number}", [:acquire(buffers), :consume(buffers)])
  }

  survey = Survey(script, [], 4010)
  expect survey.examples.size == 4000 and survey.examples.all(example => example.moves.size == 4000)

  text = Narrator(script).survey(survey)
  lines = text.lines()
  expect lines.size == 12_000
  expect lines[0] == "With no request: t0 is stuck waiting to acquire buffers"
  for number in 0..4000 {
    expect lines[1 + number] == "  t{number}: acquire(buffers), sleeps"
  }

  for number in 1..4000 {
    expect lines[3999 + 2 * number]
      == "With no request: t{number} is stuck waiting to acquire buffers"
    expect lines[4000 + 2 * number] == "  Same run as: t0 is stuck waiting to acquire buffers"
  }

  expect lines[11_999] == "Stopped at the limit of 4010 moves"
}

test "every finding of 500 random surveys has its moves, or names the first finding that has them" {
  for seed in 0..500 {
    var rng = random.new(seed)
    (script, _) = sample(edit rng, 3, 4)
    (narrator, survey) = (Narrator(script), checked_survey(script, [Thread(0)]))
    var expected = List<Text>()
    for index, example in survey.examples {
      if survey.examples[..index].first_where(earlier => earlier.moves == example.moves)
          is some(first) {
        expected.push("  Same run as: {narrator.finding(first.finding)}")
      } else {
        expected.append(example.moves.map(move => "  {narrator.move(move)}"))
      }
    }

    text = narrator.survey(survey)
    expect text.lines().filter(line => line.starts_with("  ")).join("\n") == expected.join("\n")

    // Runs are the same if their moves are, whether or not they're stored together.
    examples = survey.examples.map(example => Example {
      ..example,
      moves: Frozen.of(copy example.moves[..]),
    })

    expect narrator.survey(Survey { ..survey, examples }) == text
  }
}
