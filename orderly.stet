// Runs scripted threads, and cancels them in good order.

pub module

import ./core/events
import ./core/machine
import ./core/narrator
import ./core/rehearsal
import ./core/script

// Writing a script.
pub type Script = script.Script
pub type Step = script.Step
pub type Cleanup = script.Cleanup
pub type Thread = script.Thread
pub type Lock = script.Lock
pub type Condition = script.Condition
pub type Pool = script.Pool
pub type Local = script.Local

// Running it.
pub type Machine = machine.Machine
pub type Schedule = machine.Schedule
pub type Event = events.Event
pub type Action = events.Action
pub type Effect = events.Effect
pub type Misuse = events.Misuse
pub type Status = events.Status
pub type Wakeup = events.Wakeup
pub type Outcome = events.Outcome
pub type Delivery = events.Delivery

// Checking it.
pub type Finding = machine.Finding
pub type Rehearsal = rehearsal.Rehearsal
pub type Trial = rehearsal.Trial
pub type Narrator = narrator.Narrator
