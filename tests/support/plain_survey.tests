// A slow, plain survey of the model, to compare the real one with. It makes every move from every
// state, and takes two states to be the same only if all of their fields and their refusals are.

import orderly { Finding, Thread, Untried }
import ./model { Model }

pub data PlainSurvey { fewest_requests: Map<Finding, Size> = Map(), untried: List<Untried> = [] }

type State { model: Model, asked: List<Bool>, refusals: List<List<Finding>> }

pub fn plain_survey(start: Model, targets: [Thread]) -> PlainSurvey {
  count = start.threads.size
  var survey = PlainSurvey {}, tried = Set<(Int, Int)>(), seen = Set<State>()
  var todo: List<State> = [
    State { model: start, asked: List.filled(count, false), refusals: List.filled(count, []) },
  ]
  while todo.pop() is some(state) {
    if not seen.add(state) { continue }
    turns = List.filled_by(count, id => after_turn(state, id)).filter_map(next => next)
    if turns.is_empty() { survey.note_end(state) }
    todo.append(turns)
    for id, thread in state.model.threads {
      if not targets.has(Thread(id)) or state.asked[id] or thread.outcome is not none { continue }
      todo.push(after_request(state, id))
      if state.model.status(id) is :running {
        tried.add((id, start.threads[id].steps.size - thread.steps.size))
      }
    }
  }

  for id, thread in start.threads {
    steps = List
      .filled_by(thread.steps.size + 1, step => Size(step))
      .filter(step => not tried.has((id, step)))
    if targets.has(Thread(id)) and not steps.is_empty() {
      survey.untried.push(Untried { target: Thread(id), steps })
    }
  }

  survey
}

fn after_turn(take state: State, id: Int) -> State? {
  event = try state.model.step(id)
  if event.effect is :refused(misuse) {
    state.refusals[id].push(:refused(event.thread, event.action, misuse))
  }

  reset_clock(edit state.model)
  state
}

fn after_request(take state: State, id: Int) -> State {
  _ = state.model.cancel(id)
  state.asked[id] = true
  reset_clock(edit state.model)
  state
}

// Replaces each sleeper's time with its place in line, since the model only compares them.
fn reset_clock(edit model: Model) {
  sleeps = model.threads.map(thread => (thread.sleeps_on, thread.since))
  for edit thread in model.threads {
    thread.since = sleeps.count(
      ((cause, since)) => cause is not none and cause == thread.sleeps_on and since < thread.since
    )
  }

  model.clock = model.threads.size
}

fn PlainSurvey.note_end(edit self, state: State) {
  requests = state.asked.count(is_asked => is_asked)
  for finding in state.model.audit(state.refusals.join([])) {
    @fewest_requests[finding] = min(requests, @fewest_requests.get(finding) else requests)
  }
}
