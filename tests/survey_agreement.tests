// Compares surveys with a plain search of the model, on random scripts.

import orderly { Finding, Pool, Script, Survey, Thread }
import random
import ./support/helpers { checked_survey }
import ./support/model { Model }
import ./support/plain_survey { plain_survey }
import ./support/samples { jumpy_sample, markings, sample, trading_sample }

// Two threads with long scripts, or three or four with shorter ones. About half are targets.
fn small_sample(seed: Int, inboxes: [Pool] = []) -> (Script, Model, List<Thread>) {
  var rng = random.new(seed)
  count = 2 + rng.below(3)
  (script, model) = sample(edit rng, count, [7, 4, 3][count - 2], inboxes)
  targets = List.filled_by(count, id => Thread(id)).filter(_ => rng.chance(0.5))
  (script, model, targets)
}

fn compare_surveys(script: Script, model: Model, targets: [Thread]) {
  (survey, plain) = (checked_survey(script, targets), plain_survey(model, targets))
  expect survey.is_finished and survey.untried == plain.untried
  expect survey.examples.size == plain.fewest_requests.size
  expect Map.of(survey.examples, example => (example.finding, example.request_count))
    == plain.fewest_requests
  expect survey.examples.map(example => (example.request_count, rank(example.finding))).is_sorted()
}

fn rank(finding: Finding) -> (Int, Thread) {
  match finding {
    :lock_held(thread, _) => (1, thread)
    :units_held(thread, _, _) => (2, thread)
    :sections_open(thread, _) => (3, thread)
    :stuck(thread, _) | :missed_wakeup(thread, _, _) => (4, thread)
    :refused(thread, _, _) => (5, thread)
    :units_thrown_away(thread, _, _) => (6, thread)
    :unlocked_addition(thread, _, _) => (7, thread)
  }
}

test "a survey agrees with the plain one on 1,000 scripts" {
  set_time_limit(120s)
  for seed in 0..1000 {
    (script, model, targets) = small_sample(seed)
    compare_surveys(script, model, targets)
  }
}

test "a survey agrees with the plain one on 300 scripts with many cancellation points" {
  set_time_limit(120s)
  for seed in 0..300 {
    var rng = random.new(seed)
    (script, model) = jumpy_sample(edit rng, 3, 4)
    compare_surveys(script, model, [Thread(0), Thread(1)])
  }
}

test "a survey agrees with the plain one on 600 scripts with inboxes" {
  set_time_limit(120s)
  for seed in 0..600 {
    (script, model, targets) = small_sample(seed, markings[seed % markings.size])
    compare_surveys(script, model, targets)
  }
}

test "a survey agrees with the plain one on 500 scripts that trade units" {
  set_time_limit(120s)
  for seed in 0..500 {
    var rng = random.new(seed)
    (script, model) = trading_sample(edit rng, 2, 3)
    compare_surveys(script, model, [Thread(0), Thread(1)][..seed % 3])
  }
}

test "a survey that stops early has only true findings, and is never clean" {
  for seed in 0..300 {
    (script, _, targets) = small_sample(seed)
    whole = Survey(script, targets)
    expect Survey(script, targets, whole.moves_tried)
      == Survey { ..whole, limit: whole.moves_tried }
    for limit in [whole.moves_tried / 10, whole.moves_tried / 2, whole.moves_tried - 1] {
      part = checked_survey(script, targets, limit)
      expect not part.is_finished and not part.is_clean() and part.untried.is_empty()
      expect part.moves_tried == limit
      expect part.examples.all(early => whole.examples.any(late => late.finding == early.finding))
    }
  }
}
