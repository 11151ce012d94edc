import orderly { Finding, Machine, Narrator, Rehearsal, Script }
import random
import ./support/samples { sample, thread_count, trading_sample }

test "events and findings are told with the script's names" {
  var script = Script()
  jobs = script.add_pool("jobs")
  id = script.add_local("id")
  ann = script.add_thread("ann", [:set_local(id, -7), :release(jobs)])
  _ = script.add_thread("bo", [:push_cleanup(:work(3)), :join(ann), :acquire(jobs)])
  narrator = Narrator(script)
  var machine = Machine(script)
  expect machine.run_with_trace().map(event => narrator.event(event)) == [
    "ann: set_local(id, -7)",
    "bo: push_cleanup(work(3))",
    "ann: release(jobs), refused because it holds none",
    "bo: join(ann), sleeps",
    "ann: destroy id = -7",
    "ann: finish as completed",
    "bo: resume, finds it completed",
    "bo: acquire(jobs), sleeps",
  ]

  expect machine.run_and_audit().map(finding => narrator.finding(finding))
    == ["bo is stuck waiting to acquire jobs", "ann: release(jobs), refused because it holds none"]
}

test "a rehearsal is told with every finding, however many there are" {
  var script = Script(), lines = ""
  ann = script.add_thread("ann")
  for number in 0..300 {
    lock = script.add_lock("door {number}")
    _ = script.add_thread("bo", [:lock(lock)])
    lines.add("\n  bo still holds door {number}")
  }

  expect Narrator(script).rehearsal(Rehearsal(script, ann))
    == "With no request:{lines}\nCancel ann before it starts:{lines}"
}

// Samples all have the same names for the same handles, and no name twice.
test "different findings never read the same" {
  var meanings = Map<Text, Finding>()
  for seed in 0..10_000 {
    var rng = random.new(seed)
    (script, _) = if seed % 2 == 0 {
      sample(edit rng)
    } else {
      trading_sample(edit rng, thread_count, 4)
    }

    var machine = Machine(script, :seeded(seed))
    for finding in machine.run_and_audit() {
      expect meanings.get_or_insert(Narrator(script).finding(finding), finding) == finding
    }
  }
}
