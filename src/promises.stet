// What `Machine.coverage` promises. It's put in terms of the record and the answer
// alone, so that no limit comes from the code that it judges. None of this ever runs.
import time { Date }
import ./calendar { Day, is_within }
import ./machine { Fault, PartCoverage }
import ./places { Place, is_overdue, reading_of }
import ./record { Reading, Record }
import ./terms { Terms }

// Hours are judged by the engineer's own reading, or else by the highest that had been recorded by
// the day of the report.
pub spec fn is_reading_for(used: Reading?, fault: Fault, source: Record) -> Bool {
  if fault.hours is some(hours) { return used == Reading { date: fault.reported, hours } }
  (if used is some(found) {
    found.date <= fault.reported and any event in source.history { reading_of(event) == found }
  })
    and every event in source.history {
      if reading_of(event) is some(taken) and taken.date <= fault.reported {
        used is some(found) and found.hours >= taken.hours
      }
    }
}

// A question about one part.
pub spec data Case { source: Record, place: Place, reported: Date, hours: Int }

pub spec fn Case.is_answered_by(self, answer: PartCoverage) -> Bool {
  opaque

  answer.id == @place.id
    and @names_manufacturer(answer)
    and @keeps_final_day(answer)
    and @starts_at_commissioning(answer)
    and @keeps_final_hours(answer)
    and @heeds_maintenance(answer)
}

// The manufacturer answers for every part that isn't excluded, and for no other.
pub spec fn Case.names_manufacturer(self, answer: PartCoverage) -> Bool {
  coverage = answer.customer else return @place.terms is none
  @place.terms is not none and coverage.warrantor == @source.manufacturer
}

// Whatever the history, no day is covered or promised past the final limit's months from delivery.
pub spec fn Case.keeps_final_day(self, answer: PartCoverage) -> Bool {
  some(:covered(left)) = answer.customer?.status else return true
  @source.delivered <= @reported <= left.until
    and is_within(left.until, @source.final_limit.months, @source.delivered)
}

// The customer's warranty has started exactly if the part has been commissioned.
pub spec fn Case.starts_at_commissioning(self, answer: PartCoverage) -> Bool {
  coverage = answer.customer else return true
  is_commissioned = any event in @source.history {
    event is :commissioning(entry) and @place.started_by.has(entry.part) and entry.date <= @reported
  }

  (coverage.status is not :not_started) == (is_commissioned and @source.delivered <= @reported)
}

// Whatever the history, no hour is covered or promised past the final limit's hours from any
// commissioning of the part, and so from its first.
pub spec fn Case.keeps_final_hours(self, answer: PartCoverage) -> Bool {
  some(:covered(left)) = answer.customer?.status else return true
  limit = @source.final_limit.hours else return true
  more = left.hours_left else return false
  more > 0 and every event in @source.history {
    if event is :commissioning(entry) and @place.started_by.has(entry.part) {
      @hours + more <= entry.hours + limit
    }
  }
}

// Overdue maintenance stops the customer's coverage unless the terms ignore it. Nothing else
// suspends or voids it, so maintenance that concerns other assemblies doesn't.
pub spec fn Case.heeds_maintenance(self, answer: PartCoverage) -> Bool {
  coverage = answer.customer else return true
  rule = @terms()?.on_missed_maintenance else return false
  today = @reported.day_number()
  match coverage.status {
    :covered(_) => rule is :ignore or not is_overdue(@source, @place, today)
    :suspended(_) => rule is :suspend and is_overdue(@source, @place, today)
    :voided(_) => rule is :void
      and any day in calendar.first_day..=today { is_overdue(@source, @place, day) }
    :not_started | :expired(_) | :hours_used_up(_) => true
  }
}

pub spec fn Case.terms(self) -> Terms? { @source.terms.get(try @place.terms) }
