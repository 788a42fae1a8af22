// Make a Machine from a record once, and then ask it about any day.
part proofs/machine

import json { Json }
import time { Date }
import ./calendar { Hours }
import ./checks
import ./downtime
import ./history { History }
import ./maintenance { Viewpoint }
import ./meter
import ./places { places_in, reading_of }
import ./problem { Problem }
import ./promises { Case, fits_meter, is_reading_for }
import ./record { Reading, Record }
import ./replay { State, Timeline }
import ./terms
import ./tree { Position, Tree }
import ./warranty { Occasion, Status, Warranty }

pub type Machine {
  parts: Tree,
  events: History,
  timeline: Timeline,
  pub readonly source: ProofOnly<Record>,
}
  // The tree and the events are the record's, with nothing lost and nothing made up.
  claim @parts.follows(@source) and @timeline.follows(@parts, @events.changes)
  claim history.are_changes_of(@events.changes, @source.history, @parts, @source)
  claim history.are_lapses_of(@events.setbacks.lapses, @source.history, @parts, @events.changes)
  claim history.are_outages_of(@events.setbacks.downtime.outages, @source.history, @parts)
  claim history.are_in_order(@events.changes)
  claim history.are_readings_of(@events.meter.readings, @source.history)

pub data Fault {
  reported: Date,
  part: Text? = none,    // None asks about the whole machine.
  hours: Hours? = none,  // What the meter showed that day. None takes the last recorded reading.
}

pub data Answer {
  reported: Date,
  meter: Reading?,            // The reading that the hours were judged by.
  parts: List<PartCoverage>,  // The part that was asked about, and then all that's inside it.
}

pub Answer is Json

pub data PartCoverage {
  id: Text,
  name: Text?,
  depth: Size,                   // The machine itself has 0.
  customer: Coverage?,           // The machine's warranty. None if the part is excluded.
  spare: SpareCoverage? = none,  // None unless the customer has paid for a spare there.
  supplier: Coverage?,           // None if the record names no supplier for the part that's fitted.
}

// Says whether the machine's warranty or a spare warranty covers the customer.
pub fn PartCoverage.is_covered(self) -> Bool {
  @customer?.status is some(:covered(_)) or @spare?.status is some(:covered(_))
}

pub data Coverage { warrantor: Text, status: Status }

// `sold` is the day of the paid replacement, even after renewals.
pub data SpareCoverage { warrantor: Text, sold: Date, status: Status }

// Fails if the record contradicts itself, for the reasons in checks.stet.
pub fn Machine.new(source: Record) -> Machine fails Problem {
  claim if succeeds { identical(result.source, source) }
  claim if succeeds {
    every event in source.history { places.has_possible_dates(source, event) }
  }

  parts = Tree(source)
  checks.refuse_early_dates(source, parts)
  checks.refuse_unknown_spare_terms(source)
  events = History(source, parts)
  timeline = Timeline(parts, events)
  Machine { parts, events, timeline, source: proof_only(source) }
}

pub fn Machine.coverage(self, fault: Fault) -> Answer fails Problem {
  spec asked = places_in(@source.machine, none).filter(place => place.is_in(fault.part))

  // No answer rests on a meter that runs backward, whoever read it.
  claim if succeeds and result.meter is some(used) { fits_meter(used, @source) }

  // A question is refused only for that, or for an unknown part.
  claim fails
    == (asked.is_empty()
      or (fault.hours is some(hours)
        and not fits_meter(Reading { date: fault.reported, hours }, @source)))

  claim if succeeds { is_reading_for(result.meter, fault, @source) }

  // The answer has the part that was asked about and all that's inside it, in the record's order,
  // and keeps the promises in promises.stet for each.
  claim if succeeds {
    hours = result.meter?.hours else 0
    result.reported == fault.reported
      and result.parts.size == asked.size
      and every at, place in asked {
        Case { source: @source, place, reported: fault.reported, hours }.is_answered_by(
          result.parts[at]
        )
      }
  }

  proof tree.unknown_part_holds_nothing(@parts, @source, fault.part)
  assembly = if fault.part is some(id) { @parts.find(id) } else { @parts.nodes[0].assembly }
  proof tree.assembly_is_what_was_asked(@parts, @source, fault.part, assembly)
  reading = @reading_for(fault)
  day = fault.reported.day_number()
  hours = fault.hours else @events.meter.hours_on(day)
  var parts = List<PartCoverage>()
  for part in assembly.head..assembly.end {
    invariant parts.size == part - assembly.head
    invariant every at, answer in parts {
      Case { source: @source, place: asked[at], reported: fault.reported, hours }.is_answered_by(
        answer
      )
    }

    parts.push(@part_coverage(Occasion { part, day, meter: hours }))
  }

  Answer { reported: fault.reported, meter: reading, parts }
}

fn Machine.reading_for(self, fault: Fault) -> Reading? {
  day = fault.reported.day_number()
  if fault.hours is some(hours) {
    @events.meter.check(meter.Reading { day, hours })
    return Reading { date: fault.reported, hours }
  }

  taken = try @events.meter.for_fault(day)
  Reading { date: Date.from_day_number(taken.day), hours: taken.hours }
}

fn Machine.part_coverage(self, at: Occasion) -> PartCoverage {
  require at.part < @parts.nodes.size
  claim @case(at).is_answered_by(result)

  node = @parts.nodes[at.part]
  state = @timeline.on(at.part, at.day)
  answer = PartCoverage {
    id: node.id,
    name: node.name,
    depth: node.depth,
    customer: state.customer.map(held => @judge(held, at)),
    spare: state.spare_warranty.map(held => @judge_spare(held.value, at)),
    supplier: state.supplier.map(held => @judge(held, at)),
  }

  proof keeps_promises(self, at, state, answer)
  answer
}

fn Machine.judge(self, held: Warranty, at: Occasion) -> Coverage {
  Coverage { warrantor: held.contract.warrantor, status: held.status(at, @events.setbacks) }
}

fn Machine.judge_spare(self, held: Warranty, at: Occasion) -> SpareCoverage {
  SpareCoverage {
    warrantor: held.contract.warrantor,
    sold: Date.from_day_number(held.contract.delivered),
    status: held.status(at, @events.setbacks),
  }
}
