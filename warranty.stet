// Says which parts of a machine are still covered, by whom and until when. Make a Machine from a
// Record once, and then ask for its coverage of any Fault.
pub module

import ./src/calendar
import ./src/machine
import ./src/problem
import ./src/record
import ./src/terms
import ./src/warranty

pub type Machine = machine.Machine
pub type Problem = problem.Problem

// What the manufacturer supplies.
pub type Record = record.Record
pub type Part = record.Part
pub type Supplier = record.Supplier
pub type SpareSales = record.SpareSales
pub type Start = terms.Start
pub type Terms = terms.Terms
pub type Period = terms.Period
pub type Months = calendar.Months
pub type Hours = calendar.Hours
pub type BreakdownRule = terms.BreakdownRule
pub type ReplacementRule = terms.ReplacementRule
pub type MaintenanceRule = terms.MaintenanceRule

// The record's history.
pub type Event = record.Event
pub type Commissioning = record.Commissioning
pub type Reading = record.Reading
pub type Breakdown = record.Breakdown
pub type Replacement = record.Replacement
pub type Billing = record.Billing
pub type MissedMaintenance = record.MissedMaintenance

// A question, and its answer.
pub type Fault = machine.Fault
pub type Answer = machine.Answer
pub type PartCoverage = machine.PartCoverage
pub type Coverage = machine.Coverage
pub type SpareCoverage = machine.SpareCoverage
pub type Status = warranty.Status
pub type Remaining = warranty.Remaining
pub type Expiry = warranty.Expiry
pub type HourLimit = warranty.HourLimit
pub type Missed = warranty.Missed
