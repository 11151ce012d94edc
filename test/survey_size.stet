// Fails unless a survey of three or four readers is clean within 10 seconds, and one of 30 gets
// through all the moves of the default limit.

import orderly { Script, Step, Survey, Thread }

// Each reader waits for a letter, and one sender has a letter for each. The targets are readers.
fn survey_readers(reader_count: Size, target_count: Size) -> (Survey, Duration) {
  var script = Script()
  door = script.add_lock("door")
  ready = script.add_condition("ready", door)
  letters = script.add_pool("letters")
  reading: List<Step> = [
    :lock(door),
    :push_cleanup(:unlock(door)),
    :wait_for(ready, letters),
    :acquire(letters),
    :pop_cleanup,
    :consume(letters),
  ]

  readers: List<Thread> = List.filled_by(reader_count, _ => script.add_thread("reader", reading))
  sender = script.add_thread("sender")
  for _ in readers {
    script.add_steps(sender, [:lock(door), :produce(letters), :signal(ready), :unlock(door)])
  }

  start = Clock.monotonic()
  survey = Survey(script, readers[..target_count])
  elapsed = Clock.monotonic() - start
  Console.print("{target_count} of {reader_count} readers: {survey.moves_tried} moves in {elapsed}")
  (survey, elapsed)
}

fn main() {
  for (reader_count, target_count) in [(3, 3), (4, 1)] {
    (survey, elapsed) = survey_readers(reader_count, target_count)
    if not survey.is_clean() or elapsed >= 10s { panic("a small survey isn't clean in time") }
  }

  (large, _) = survey_readers(30, 30)
  if large.is_finished or not large.examples.is_empty() {
    panic("30 readers don't just reach the limit")
  }
}
