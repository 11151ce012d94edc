import orderly { Machine, Narrator, Rehearsal, Step, Thread }
import ./support/helpers { cleanups, headings, run_alone, told_audit }
import ./support/office {
  ann, bo, buffers, cy, door, gate, letters, office, reader, ready, sendings, taker, with_inbox,
}

const sender = Thread(1)

fn survey_sender(steps: [Step]) -> List<Text> {
  headings(with_inbox([("ann", reader), ("sender", steps)]), [ann, sender])
}

test "a sender that forgets the lock is reported, even if it locks afterward" {
  signaling: List<List<Step>> = [[:signal(ready)], [:lock(door), :signal(ready), :unlock(door)]]
  expect survey_sender([Step.produce(letters)] + each(signaling))
    == ["With no request: sender added to letters without holding door"]
}

test "a sender may signal after it unlocks" {
  expect survey_sender([:lock(door), :produce(letters), :unlock(door), :signal(ready)])
    == ["Every schedule: clean"]
}

// Ann puts her letter back if she's canceled, with these steps inserted into a reader's.
fn survey_putting_back(at: Size) -> List<Text> {
  putting_back: List<Step> = [
    :push_cleanup(:signal(ready)),
    :push_cleanup(:release(letters)),
    :test_cancel,
    :dismiss_cleanup,
    :dismiss_cleanup,
  ]

  steps = reader[..at] + putting_back + reader[at..]
  headings(with_inbox([("ann", steps), ("bo", reader), ("sender", sendings(1))]), [ann])
}

test "a cleanup that puts a letter back needs the lock too" {
  expect survey_putting_back(5) == ["With 1 request: ann added to letters without holding door"]
  expect survey_putting_back(4) == ["Every schedule: clean"]
}

// The cleanups lead to a place that's also reached with no request and no finding.
test "a survey finds an unlocked addition that leaves no other trace" {
  cleanups: List<Step> = [
    :push_cleanup(:signal(ready)),
    :push_cleanup(:produce(letters)),
    :test_cancel,
    :dismiss_cleanup,
    :dismiss_cleanup,
  ]

  script = office([("ann", reader), ("sender", cleanups + sendings(1))], has_inbox: true)
  expect headings(script, [sender])
    == ["With 1 request: sender added to letters without holding door"]
}

test "a rehearsal lists a destructor that adds without the lock" {
  var script = with_inbox([("ann", [])])
  job = script.add_local("job", destructor: :produce(letters))
  script.add_steps(ann, [:set_local(job, 1), :test_cancel, :clear_local(job)])
  _ = script.add_thread("bo", [:join(ann)] + reader)
  expect Narrator(script).rehearsal(Rehearsal(script, ann)) == """
    With no request: clean
    Cancel ann before it starts:
      ann added to letters without holding door
    Cancel ann after step 1, set_local(job, 1):
      ann added to letters without holding door
    Cancel ann after step 2, test_cancel: clean
    Cancel ann after step 3, clear_local(job): clean
    """
}

// It's canceled before it gets to any later step.
const quitter: List<Step> = [:cancel(ann), :test_cancel]

test "a wait_for counts though it's never reached, but only for its own pool" {
  script = with_inbox([
    ("ann", quitter + reader),
    ("sender", [:produce(letters), :produce(buffers), :produce(letters)]),
  ])

  expect told_audit(script) == ["sender added to letters without holding door"]
  var machine = Machine(script)
  machine.run()
  expect machine.available(letters) == 2
}

test "a wait_for that's added to a script counts only in machines that start later" {
  var script = office([("sender", [:produce(letters)])], has_inbox: true)
  var earlier = Machine(script)
  _ = script.add_thread("ann", reader)
  var later = Machine(script)
  expect earlier.run_and_audit() == []
  expect later.run_and_audit().map(finding => Narrator(script).finding(finding))
    == ["sender added to letters without holding door"]
}

test "another lock won't do, and nor will another thread's hold on the right one" {
  sending: List<Step> = [:join(ann), :lock(gate), :produce(letters), :unlock(gate)]
  expect told_audit(with_inbox([
    ("ann", [Step.lock(door)] + quitter + reader),
    ("sender", sending),
  ])) == ["ann still holds door", "sender added to letters without holding door"]
}

test "a release that's refused adds nothing" {
  expect told_audit(with_inbox([("ann", reader), ("sender", [:release(letters)])]))
    == ["sender: release(letters), refused because it holds none"]
}

test "a unit that a request passes on doesn't count" {
  boss = Thread(3)
  var machine = Machine(with_inbox([
    ("ann", taker),
    ("bo", taker),
    ("cy", reader),
    ("boss", sendings(1) + [:cancel(ann)]),
  ]))

  for thread in [ann, bo, cy, boss] { run_alone(edit machine, thread) }
  expect machine.status(bo) == :granted(letters) and machine.run_and_audit() == []
}

test "unlocked additions come last, by thread, then pool, then lock" {
  var script = office([("ann", [:join(sender)]), ("sender", [:acquire(buffers)])])
  open = script.add_condition("open", gate)
  room = script.add_condition("room", door)
  for thread in [ann, sender] {
    script.add_steps(thread, [:produce(letters), :produce(buffers)])
  }

  script.add_steps(sender, [:push_cleanup(:consume(buffers)), :cancel(sender), :test_cancel])
  for condition in [open, room, ready] { script.add_steps(sender, [:wait_for(condition, letters)]) }
  script.add_steps(sender, [:wait_for(open, buffers)])
  lines: List<Text> = [
    "sender threw away 1 of buffers",
    "ann added to buffers without holding gate",
    "ann added to letters without holding door",
    "ann added to letters without holding gate",
    "sender added to buffers without holding gate",
    "sender added to letters without holding door",
    "sender added to letters without holding gate",
  ]

  expect told_audit(script) == lines
  expect headings(script, []) == lines.map(line => "With no request: {line}")
}
