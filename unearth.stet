// Recovers a readable rule table from decision code that can only be called.

pub module

import ./core/evidence { Evidence }
import ./core/reports
import ./core/space
import ./core/tables

pub type Field = space.Field
pub type Value = space.Value
pub type Input = space.Input
pub type Condition = space.Condition
pub type Region = space.Region
pub type BadField = space.BadField
pub type BadInput = space.BadInput
pub type Observation = evidence.Observation
pub type Conflict = evidence.Conflict
pub type Decision = tables.Decision
pub type Row = tables.Row
pub type Table = tables.Table
pub type Report = reports.Report

// One attempt to recover a table. It never calls the old code itself.
pub type Study { pub readonly fields: List<Field>, evidence: Evidence }

pub fn Study.new(take fields: List<Field>) -> Study fails BadField {
  space.check_fields(fields)
  Study { fields, evidence: Evidence.new() }
}

// Records what the old code answered. Recording the same answer again changes nothing, and a
// different answer is kept beside the first as a conflict.
pub fn Study.record(edit self, input: [Value], outcome: Str) fails BadInput {
  space.check_input(@fields, input)
  @evidence.add(input, outcome)
}

// Every distinct observation, in the order that their inputs were first recorded.
pub fn Study.observations(self) -> List<Observation> { @evidence.observations() }

// The inputs that have given more than one outcome.
pub fn Study.conflicts(self) -> List<Conflict> { @evidence.conflicts() }

// Works out the best table for what has been recorded so far. It can be called at any time.
pub fn Study.report(self) -> Report { reports.report(@fields, @evidence) }
