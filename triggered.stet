// Emulates small processors that have no program counter. Each instruction has a trigger, and in
// every cycle each processor fires the earliest instruction that's ready.

pub module

// A release has to prove every index, conversion and shift in the package.
must only panic explicitly

import ./machine/causes
import ./machine/clogs
import ./machine/design
import ./machine/instruction
import ./machine/network
import ./machine/report
import ./machine/stall

// Connecting processors, and running them.
pub type Network = network.Network
pub type Stop = network.Stop
pub type NameError = network.NameError  // Any refusal of a call, even if the name was right.
pub type Processor = design.Processor
pub type Queue = design.Queue
pub type Capacity = design.Capacity
pub type DesignError = design.DesignError

// Seeing what happened.
pub type Report = report.Report
pub type Verdict = report.Verdict
pub type Cause = causes.Cause
pub type Clog = clogs.Clog
pub type Activity = report.Activity
pub type Ledger = report.Ledger
pub type Stall = stall.Stall
pub type Wait = stall.Wait
pub type Blocker = stall.Blocker

// Writing instructions.
pub type Instruction = instruction.Instruction
pub type Condition = instruction.Condition
pub type Operation = instruction.Operation
pub type Operand = instruction.Operand
pub type Action = instruction.Action
pub type Flaw = instruction.Flaw
pub type Sample = instruction.Sample
pub type Tag = instruction.Tag
pub type Bit = instruction.Bit
pub type Register = instruction.Register
pub type Input = instruction.Input
pub type Output = instruction.Output
pub type Slots = instruction.Slots
pub type Shift = instruction.Shift
