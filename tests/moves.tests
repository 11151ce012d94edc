import orderly { Event, Machine, Move, Narrator, Pool, Request, Script, Status, Thread }

const worker = Thread(0)
const jobs = Pool(0)

const falls_asleep: Move =
  :turn(Event { thread: worker, action: :step(:acquire(jobs)), effect: :slept })

fn job_queue(job_count: u32) -> Script {
  var script = Script()
  _ = script.add_pool("jobs", job_count)
  _ = script.add_thread("worker", [:acquire(jobs), :consume(jobs)])
  script
}

fn request(steps_begun: Size, status: Status) -> Move {
  :request(Request { target: worker, steps_begun, status })
}

test "replaying a move gives a machine its turn or its request" {
  var machine = Machine(job_queue(0))
  expect falls_asleep.replay(edit machine) and machine.status(worker) == :acquiring(jobs)
  expect request(1, :acquiring(jobs)).replay(edit machine) and machine.outcome(worker) == :canceled
}

test "a replay says when a move goes differently" {
  var machine = Machine(job_queue(1))
  expect not each(falls_asleep, request(1, :running), request(0, :interrupted)).replay(edit machine)
}

test "a turn is told as its event is, and a request as a rehearsal's heading is" {
  script = job_queue(0)
  moves = [falls_asleep, request(0, :running), request(1, :acquiring(jobs)), request(1, :running)]
  expect moves.map(move => Narrator(script).move(move)) == [
    "worker: acquire(jobs), sleeps",
    "Cancel worker before it starts",
    "Cancel worker in step 1, acquire(jobs), waiting to acquire jobs",
    "Cancel worker after step 1, acquire(jobs)",
  ]
}
