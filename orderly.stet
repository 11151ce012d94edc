// Runs scripted threads, cancels them at safe points, runs their cleanups in reverse order, and
// passes on any wakeup that they can no longer use.
//
// Describe the threads in a Script. A Machine runs it, and takes requests between any two turns. A
// Rehearsal cancels one thread at each of its steps, and lists what was left held. A Survey covers
// every schedule and any number of targets, and gives an example of each finding.

pub module

import ./core/events
import ./core/findings
import ./core/machine
import ./core/moves
import ./core/narrator
import ./core/rehearsal
import ./core/script
import ./core/survey

// Writing a script.
pub type Script = script.Script
pub type Step = script.Step
pub type Cleanup = script.Cleanup
pub type Thread = script.Thread
pub type Lock = script.Lock
pub type Condition = script.Condition
pub type Pool = script.Pool
pub type Local = script.Local

// Running it.
pub type Machine = machine.Machine
pub type Schedule = machine.Schedule
pub type Event = events.Event
pub type Action = events.Action
pub type Effect = events.Effect
pub type Misuse = events.Misuse
pub type Status = events.Status
pub type Wakeup = events.Wakeup
pub type Outcome = events.Outcome
pub type Delivery = events.Delivery

// Checking it.
pub type Finding = findings.Finding
pub type Rehearsal = rehearsal.Rehearsal
pub type Trial = rehearsal.Trial
pub type Survey = survey.Survey
pub type Example = survey.Example
pub type Untried = survey.Untried
pub type Move = moves.Move
pub type Request = moves.Request
pub type Narrator = narrator.Narrator
