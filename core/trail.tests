// A survey skips most runs, for two reasons. These tests check each reason at every place on random
// runs, which notices a slip even in a script whose findings would come out the same.

import random
import ./findings { Finding }
import /tests/support/samples { jumpy_sample, sample, trading_sample }

fn Trail.choices(self) -> List<Choice> {
  var choices = List<Choice>()
  while @next_choice(choices.last()) is some(choice) { choices.push(choice) }
  choices
}

// Where some moves lead, and the lasting findings on the way.
type Result { snapshot: List<Fact>, findings: List<Text> }

fn Trail.after(self, choices: [Choice]) -> Result {
  var trail = copy self, findings = List<Text>()
  for choice in choices {
    if trail.make(choice) is :turn(event) and trail.machine.harm_of(event) is some(harm) {
      findings.append(harm.lasting_findings().map(finding => "{finding}"))
    }
  }

  Result { snapshot: trail.snapshot(), findings: findings.sorted() }
}

// All that a survey could learn by going on from a place.
type Outlook { results: List<(Choice, Result)>, ending: List<Finding>? }

fn Trail.outlook(self) -> Outlook {
  var machine = copy @machine
  Outlook {
    results: @choices().map(choice => (choice, @after([choice]))),
    ending: if @is_at_rest() {
      machine.run_and_audit()
        .filter(finding => finding is not :refused(_, _, _) | :unlocked_addition(_, _, _))
    } else {
      none
    },
  }
}

type ScriptKind = ordinary | jumpy | trading

// Returns the kind and the seed of 5,000 random scripts. No two share a seed.
fn scripts_to_try() -> List<(ScriptKind, Int)> {
  var scripts = List<(ScriptKind, Int)>()
  for seed in 0..4000 by 2 { scripts.append([(:ordinary, seed), (:jumpy, seed + 1)]) }
  for seed in 4000..5000 { scripts.push((:trading, seed)) }
  scripts
}

// Looks at each place on a number of random runs of a script. The first two of its three threads
// are targets.
fn wander(kind: ScriptKind, seed: Int, look: fn(Trail)) {
  var rng = random.new(seed)
  (script, _) = match kind {
    :ordinary => sample(edit rng, 3, 5)
    :jumpy => jumpy_sample(edit rng, 3, 6)
    :trading => trading_sample(edit rng, 3, 2)
  }

  var trail = Trail(script, [Thread(0), Thread(1)])
  for _ in 0..12 {
    trail.rewind(rng.below(trail.moves.size + 1) / 2)
    look(trail)
    while rng.choice(trail.choices()) is some(choice) {
      // Most requests are put off, or nearly all would come before the first few turns.
      if choice is :request(_) and rng.chance(0.8) { continue }
      _ = trail.make(choice)
      look(trail)
    }
  }
}

test "places with the same snapshot have the same outlook" {
  set_time_limit(120s)
  for (kind, seed) in scripts_to_try() {
    var outlooks = Map<List<Fact>, Outlook>()
    wander(kind, seed, trail => {
      outlook = trail.outlook()
      expect outlooks.get_or_insert(trail.snapshot(), outlook) == outlook
    })
  }
}

test "a private turn and any other move can be made in either order" {
  set_time_limit(120s)
  for (kind, seed) in scripts_to_try() {
    wander(kind, seed, trail => {
      private = trail.private_choice() else return
      for other in trail.choices().filter(choice => choice != private) {
        expect trail.after([private, other]) == trail.after([other, private])
      }
    })
  }
}

test "the choices are the ready threads, and the unasked targets that aren't unwinding" {
  for (kind, seed) in scripts_to_try() {
    wander(kind, seed, trail => {
      asked = trail.moves.filter_map(move => if move is :request(request) {
        some(Int(request.target))
      } else {
        none
      })

      turns = [0, 1, 2].filter(id => trail.machine.status(Thread(id)).is_ready())
      targets = [0, 1].filter(id => not asked.has(id) and trail.machine.outcome(Thread(id)) is none)
      expect trail.choices()
        == turns.map(id => Choice.turn(Thread(id))) + targets.map(id => Choice.request(Thread(id)))
      expect trail.request_count == asked.size and trail.is_at_rest() == turns.is_empty()
    })
  }
}
