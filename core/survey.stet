// Covers every way that a script can run, and keeps an example of each thing that can go wrong.

import ./findings { Finding }
import ./moves { Move, audit_after }
import ./script { Script, Thread }
import ./trail { Choice, Trail }
import ./visits { Visits }

pub data Survey {
  // One for each different finding. Those with fewer requests come first, and then they go by kind,
  // in an audit's order, and by thread.
  examples: List<Example>,
  // One for each target that has untried steps, in the script's order, if the survey finished.
  untried: List<Untried>,
  // This is false if the survey stopped at its limit, and so may have missed findings.
  is_finished: Bool,
  moves_tried: Size,
  limit: Size,
}

// A finding, and a whole run that leaves it. In a finished survey, none has fewer requests.
pub data Example {
  finding: Finding,
  request_count: Size,
  // The findings of one run share its moves.
  moves: Frozen<List<Move>>,
}

// The steps that no run has a request after, in order and numbered from 1.
pub data Untried { target: Thread, steps: List<Size> }

pub fn Survey.is_clean(self) -> Bool {
  claim result == (@is_finished and @examples.size == 0 and @untried.size == 0)

  @is_finished and @examples.is_empty() and @untried.is_empty()
}

// Covers every order of turns, with one request or none to each target, at any moment until it
// starts to unwind. It stops early if that takes more than `limit` moves.
pub fn Survey.new(script: Script, targets: [Thread], limit: Size = 5_000_000) -> Survey {
  // Each example is a whole run, and its audit has the finding.
  claim every example in result.examples {
    audit_after(script, example.moves) is some(findings) and findings.has(example.finding)
  }

  // It's finished only if the search has no move left to try. It stops short only at its limit, and
  // then isn't clean.
  claim last Search.sorted_examples(ended) returned _
    and result.is_finished == (ended.branches.size == 0)
  claim result.limit == limit and result.moves_tried <= limit
  claim if not result.is_finished {
    result.moves_tried == limit and result.untried.size == 0 and not result.is_clean()
  }

  var search = Search(script, targets), moves_tried: Size = 0
  search.visit()
  while moves_tried < limit and search.branches.pop() is some(branch) {
    search.follow(branch)
    moves_tried += 1
  }

  is_finished = search.branches.is_empty()
  untried: List<Untried> = if is_finished { search.untried() } else { [] }
  Survey { examples: search.sorted_examples(), untried, is_finished, moves_tried, limit }
}

// The search is depth first, so that it reaches the ends of runs however large the script is.
type Search {
  script: read Script,
  trail: Trail,
  // Where the search has yet to go, deepest last.
  branches: List<Branch> = [],
  examples: Map<Finding, Example> = Map(),
  visits: Visits = Visits(),
  // The trail has a lasting finding that needs an example, so it has to be followed to a run's end.
  owes_example: Bool = false,
  // The last step of each target that's tried. Every earlier one is tried on the way to it.
  last_tried_steps: Map<Thread, Size>,
}
  claim every _, example in @examples {
    audit_after(@script, example.moves) is some(findings) and findings.has(example.finding)
  }

// A move to try after the trail's first `depth` moves. Unless it's private, it stands for the later
// choices there too.
type Branch { depth: Size, choice: Choice, is_private: Bool = false }

fn Search.new(script: Script, targets: [Thread]) -> Search {
  Search {
    script,
    trail: Trail(script, targets),
    last_tried_steps: Map.of(targets.sorted(), target => (target, 0)),
  }
}

// Tries one move.
fn Search.follow(edit self, branch: Branch) {
  @trail.rewind(branch.depth)
  if not branch.is_private { @add_branch(@trail.next_choice(branch.choice)) }
  if @trail.make(branch.choice) is :turn(event)
      and @trail.machine.harm_of(event) is some(harm)
      and harm.lasting_findings().any(finding => @needs_example(finding)) {
    @owes_example = true
  }

  @visit()
}

// Takes note of where the trail has got to, and of the ways on from there.
fn Search.visit(edit self) {
  // No run comes to a place twice, so an earlier visit has already found all that lies beyond.
  is_new = @visits.record(@trail.snapshot(), @trail.request_count)
  if not is_new and not @owes_example { return }
  @note_tried_steps()
  if @trail.is_at_rest() { @keep_examples() }
  if @trail.private_choice() is some(choice) {
    @branches.push(Branch { depth: @trail.moves.size, choice, is_private: true })
  } else {
    @add_branch(@trail.next_choice())
  }
}

fn Search.add_branch(edit self, choice: Choice?) {
  if choice is some(next) {
    @branches.push(Branch { depth: @trail.moves.size, choice: next })
  }
}

fn Search.note_tried_steps(edit self) {
  for target, edit last in @last_tried_steps {
    if @trail.may_request(target) and @trail.machine.status(target) is :running {
      last = max(last, @trail.machine.steps_begun(target))
    }
  }
}

fn Search.untried(self) -> List<Untried> {
  @last_tried_steps
    .map((target, last) => Untried { target, steps: @script.step_numbers_from(target, last + 1) })
    .filter(untried => not untried.steps.is_empty())
}

fn Search.sorted_examples(self) -> List<Example> {
  var examples = @examples.values()
  examples.sort_with((a, b) => if a.request_count == b.request_count {
    a.finding.goes_before(b.finding)
  } else {
    a.request_count < b.request_count
  })

  examples
}

fn Search.keep_examples(edit self) {
  @owes_example = false
  var ended = copy @trail.machine
  if not ended.run_and_audit().any(finding => @needs_example(finding)) { return }

  // The findings are taken from a replay, so that no slip in winding back can give a false example.
  moves = Frozen.of(@trail.moves)
  findings = audit_after(@script, moves) else panic("the trail is a whole run")
  for finding in findings {
    if @needs_example(finding) {
      @examples[finding] = Example { finding, request_count: @trail.request_count, moves }
    }
  }
}

// Whether the trail's run would be the first example of a finding, or a better one.
fn Search.needs_example(self, finding: Finding) -> Bool {
  known = @examples.get(finding) else return true
  @trail.request_count < known.request_count
}
