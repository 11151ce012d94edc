import orderly { Example, Narrator, Survey, Thread }
import random
import ./support/helpers { checked_survey, told_survey }
import ./support/office { buffers, door, with_inbox }
import ./support/samples { sample }

test "a run is told once, and a later finding refers to it" {
  expect told_survey(with_inbox([("ann", [:lock(door), :acquire(buffers)])]), []) == """
    With no request: ann still holds door
      ann: lock(door)
      ann: acquire(buffers), sleeps
    With no request: ann is stuck waiting to acquire buffers
      Same run as: ann still holds door
    """
}

test "4,000 threads that are stuck in one run take 12,000 lines" {
  set_time_limit(120s)
  var script = with_inbox([])
  for number in 0..4000 {
    _ = script.add_thread("t{number}", [:acquire(buffers), :consume(buffers)])
  }

  survey = Survey(script, [], 4010)
  expect survey.examples.size == 4000 and survey.examples.all(example => example.moves.size == 4000)

  text = Narrator(script).survey(survey)
  lines = text.lines()
  expect lines.size == 12_000
  expect lines[0] == "With no request: t0 is stuck waiting to acquire buffers"
  for number in 0..4000 {
    expect lines[1 + number] == "  t{number}: acquire(buffers), sleeps"
  }

  for number in 1..4000 {
    expect lines[3999 + 2 * number]
      == "With no request: t{number} is stuck waiting to acquire buffers"
    expect lines[4000 + 2 * number] == "  Same run as: t0 is stuck waiting to acquire buffers"
  }

  expect lines[11_999] == "Stopped at the limit of 4010 moves"
}

test "every finding of 500 random surveys has its moves, or names the first finding that has them" {
  for seed in 0..500 {
    var rng = random.new(seed)
    (script, _) = sample(edit rng, 3, 4)
    (narrator, survey) = (Narrator(script), checked_survey(script, [Thread(0)]))
    var expected = List<Text>()
    for index, example in survey.examples {
      if survey.examples[..index].first_where(earlier => earlier.moves == example.moves)
          is some(first) {
        expected.push("  Same run as: {narrator.finding(first.finding)}")
      } else {
        expected.append(example.moves.map(move => "  {narrator.move(move)}"))
      }
    }

    text = narrator.survey(survey)
    expect text.lines().filter(line => line.starts_with("  ")).join("\n") == expected.join("\n")

    // Runs are the same if their moves are, whether or not they're stored together.
    examples = survey.examples.map(example => Example {
      ..example,
      moves: Frozen.of(copy example.moves[..]),
    })

    expect narrator.survey(Survey { ..survey, examples }) == text
  }
}
