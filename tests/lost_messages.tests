import orderly { Machine, Narrator, Rehearsal, Script, Step }
import ./support/helpers { cleanups, headings, told_audit, told_survey }
import ./support/office { alone, ann, bo, buffers, door, letters, office, taker, with_inbox }

fn careless_mail() -> Script {
  careless: List<Step> = [
    :acquire(letters),
    :push_cleanup(:consume(letters)),
    :test_cancel,
    :work(1),
    :pop_cleanup,
  ]

  with_inbox([("ann", careless), ("bo", taker), ("sender", [:produce(letters)])])
}

test "a survey finds the letter that a canceled thread's cleanup uses up" {
  expect told_survey(careless_mail(), []) == "Every schedule: clean"
  expect headings(careless_mail(), [ann]) == ["With 1 request: ann threw away 1 of letters"]
}

test "a rehearsal finds the steps at which a request would lose the letter" {
  script = careless_mail()
  expect Narrator(script).rehearsal(Rehearsal(script, ann)) == """
    With no request: clean
    Cancel ann before it starts: clean
    Cancel ann in step 1, acquire(letters), waiting to acquire letters: clean
    Cancel ann in step 1, acquire(letters), woken for one of letters: clean
    Cancel ann after step 1, acquire(letters):
      ann threw away 1 of letters
    Cancel ann after step 2, push_cleanup(consume(letters)):
      ann threw away 1 of letters
    Cancel ann after step 3, test_cancel: clean
    Cancel ann after step 4, work(1): clean
    Cancel ann after step 5, pop_cleanup: clean
    """
}

test "cleanups and destructors are counted together, and only if their thread was canceled" {
  var script = office([("ann", [:acquire(buffers), :acquire(buffers)])], buffer_count: 2)
  job = script.add_local("job", destructor: :consume(buffers))
  script.add_steps(ann, [:push_cleanup(:consume(buffers)), :set_local(job, 1)])
  script.add_steps(ann, [:lock(door), :test_cancel])
  expect told_audit(script) == ["ann still holds door"]
  _ = script.add_thread("boss", [:cancel(ann)])
  expect told_audit(script) == ["ann still holds door", "ann threw away 2 of buffers"]
}

test "a unit is thrown away even if a later cleanup is stuck" {
  cleanups: List<Step> = [:push_cleanup(:lock(door)), :push_cleanup(:consume(buffers))]
  script = office([
    ("ann", [Step.acquire(buffers)] + cleanups + [:cancel(ann), :test_cancel]),
    ("bo", [:lock(door)]),
  ])

  expect told_audit(script)
    == ["bo still holds door", "ann is stuck waiting to lock door", "ann threw away 1 of buffers"]
}

test "what a copy of a machine throws away isn't lost to the original" {
  var script = alone([:acquire(buffers)])
  job = script.add_local("job", destructor: :consume(buffers))
  script.add_steps(ann, [:set_local(job, 1), :test_cancel, :clear_local(job), :release(buffers)])
  var original = Machine(script)
  for _ in 0..2 { original.next() }

  var fork = copy original
  fork.cancel(ann)
  expect fork.run_and_audit().map(finding => Narrator(script).finding(finding))
    == ["ann threw away 1 of buffers"]
  expect fork.available(buffers) == 0

  expect original.local(ann, job) == 1
  expect original.run_and_audit() == [] and original.available(buffers) == 1
}

test "a consume is proper use while a request is only waiting" {
  cleanup = Step.push_cleanup(:consume(buffers))
  endings: List<List<Step>> = [
    [:consume(buffers), :test_cancel],
    [cleanup, :pop_cleanup, :test_cancel],
    [cleanup],
  ]

  expect told_audit(office([("ann", [Step.cancel(ann), :acquire(buffers)] + each(endings))])) == []
}

test "a consume that's refused throws nothing away, and refusals are listed first" {
  steps: List<Step> = [:acquire(buffers), :cancel(ann), :test_cancel]
  expect told_audit(office([("ann", List.filled(2, Step.push_cleanup(:consume(buffers))) + steps)]))
    == [
      "ann: cleanup consume(buffers), refused because it holds none",
      "ann threw away 1 of buffers",
    ]
}

test "units that were thrown away go by thread and then by pool, whichever went first" {
  var waste = List<Step>()
  for pool in [buffers, letters] {
    waste.append([:produce(pool), :acquire(pool), :push_cleanup(:consume(pool))])
  }

  script = office([
    ("ann", waste + [:join(bo), :cancel(ann), :test_cancel]),
    ("bo", waste + [:cancel(bo), :test_cancel]),
  ])

  lines = [
    "ann threw away 1 of buffers",
    "ann threw away 1 of letters",
    "bo threw away 1 of buffers",
    "bo threw away 1 of letters",
  ]

  expect told_audit(script) == lines.map(line => copy line)
  expect headings(script, []) == lines.map(line => "With no request: {line}")
}

test "a survey tells a thread that's canceled in its last step from one that completes" {
  script = office([
    (
      "ann",
      [:acquire(buffers), :push_cleanup(:consume(buffers)), :push_cleanup(:work(1)), :test_cancel],
    ),
  ])

  expect headings(script, [ann]) == ["With 1 request: ann threw away 1 of buffers"]
}

test "a survey lists each count that a thread can throw away" {
  round: List<Step> = [:acquire(buffers), :push_cleanup(:consume(buffers)), :test_cancel]
  expect headings(office([("ann", round + round)], buffer_count: 2), [ann]).sorted() == [
    "With 1 request: ann threw away 1 of buffers",
    "With 1 request: ann threw away 2 of buffers",
  ]
}
