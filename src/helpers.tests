// Short ways for a test to write a date, a status and an event, and to ask about one part.
import time { Date }
import ./calendar { Day, Hours }
import ./machine { Fault, Machine, PartCoverage }
import ./record {
  Billing, Breakdown, Commissioning, Event, MissedMaintenance, Reading, Record, Replacement,
  Supplier,
}
import ./terms { Start }
import ./warranty { Expiry, HourLimit, Missed, Remaining, Status }

pub fn date(text: Str) -> Date { Date.parse(text) else panic("a test's dates are valid") }

pub fn day(text: Str) -> Day { date(text).day_number() }

pub fn covered(until: Str, hours_left: Int?) -> Status {
  :covered(Remaining { until: date(until), hours_left })
}

pub fn expired(last_day: Str) -> Status { :expired(Expiry { last_day: date(last_day) }) }
pub fn used_up(at_meter: Int) -> Status { :hours_used_up(HourLimit { at_meter }) }
pub fn suspended(due: Str) -> Status { :suspended(Missed { maintenance_due: date(due) }) }
pub fn voided(due: Str) -> Status { :voided(Missed { maintenance_due: date(due) }) }

pub fn commissioning(part: Str, on: Str, hours: Hours) -> Event {
  :commissioning(Commissioning { date: date(on), part, hours })
}

pub fn reading(on: Str, hours: Hours) -> Event { :reading(Reading { date: date(on), hours }) }

pub fn breakdown(stopped: Str, first: Str, last: Str?) -> Event {
  :breakdown(Breakdown { date: date(first), last_day: last.map(date), stopped })
}

pub fn replacement(
  part: Str,
  on: Str,
  hours: Hours,
  reported: Str? = none,
  bought: Supplier? = none,
  billing: Billing? = none,
) -> Event {
  :replacement(Replacement {
    date: date(on),
    part,
    hours,
    reported: reported.map(date),
    supplier: bought,
    billing,
  })
}

pub fn paid(part: Str, on: Str, hours: Hours) -> Event {
  replacement(part, on, hours, billing: :paid)
}

pub fn purchase(
  name: Str,
  delivered: Str,
  starts: Start,
  terms_name: Str = "standard",
) -> Supplier {
  Supplier { name, terms: terms_name, delivered: date(delivered), starts }
}

pub fn missed(parts: List<Text>, due: Str, made_up: Str? = none, waived: Str? = none) -> Event {
  :missed_maintenance(MissedMaintenance {
    date: date(due),
    parts,
    made_up: made_up.map(date),
    waived: waived.map(date),
  })
}

pub fn ask(source: Record, part: Str, on: Str, hours: Hours? = none) -> PartCoverage {
  Machine(source).coverage(Fault { reported: date(on), part, hours }).parts[0]
}

pub fn customer(source: Record, part: Str, on: Str, hours: Hours? = none) -> Status? {
  ask(source, part, on, hours).customer?.status
}

pub fn supplier(source: Record, part: Str, on: Str) -> Status? {
  ask(source, part, on).supplier?.status
}

pub fn parts_with_spares(source: Record, on: Str) -> List<Text> {
  parts = Machine(source).coverage(Fault { reported: date(on) }).parts
  parts.filter(part => part.spare is not none).map(part => part.id)
}
