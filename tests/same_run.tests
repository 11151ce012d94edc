import orderly { Narrator, Step, Survey }
import ./office { buffers, door, told, with_inbox }

test "a run is told once, and a later finding refers to it" {
  expect told(with_inbox([("ann", [:lock(door), :acquire(buffers)])]), []) == """
    With no request: ann still holds door
      ann: lock(door)
      ann: acquire(buffers), sleeps
    With no request: ann is stuck waiting to acquire buffers
      Same run as: ann still holds door
    """
}

test "4,000 threads that are stuck in one run take 12,000 lines" {
  set_time_limit(120s)
  var script = with_inbox([])
  for number in 0..4000 {
    _ = script.add_thread("t{number}", [:acquire(buffers), :consume(buffers)])
  }

  survey = Survey(script, [], 4010)
  expect survey.examples.size == 4000 and survey.examples.all(example => example.moves.size == 4000)

  text = Narrator(script).survey(survey)
  lines = text.lines()
  expect lines.size == 12_000
  expect lines[0] == "With no request: t0 is stuck waiting to acquire buffers"
  for number in 0..4000 {
    expect lines[1 + number] == "  t{number}: acquire(buffers), sleeps"
  }

  for number in 1..4000 {
    expect lines[3999 + 2 * number]
      == "With no request: t{number} is stuck waiting to acquire buffers"
    expect lines[4000 + 2 * number] == "  Same run as: t0 is stuck waiting to acquire buffers"
  }

  expect lines[11_999] == "Stopped at the limit of 4010 moves"
}
