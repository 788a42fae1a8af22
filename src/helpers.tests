import time { Date }
import ./calendar { Day }
import ./record { Part, Record }
import ./terms { Period, Terms }
import ./warranty { Expiry, Remaining, Status }

pub fn date(text: Str) -> Date { Date.parse(text) else panic("a test's dates are valid") }

pub fn day(text: Str) -> Day { date(text).day_number() }

pub fn covered(until: Str, hours_left: Int?) -> Status {
  :covered(Remaining { until: date(until), hours_left })
}

pub fn expired(last_day: Str) -> Status { :expired(Expiry { last_day: date(last_day) }) }

pub const one_year = Terms {
  period: Period { months: 12, hours: 4000 },
  on_breakdown: :pause,
  on_replacement: :restart,
  on_missed_maintenance: :suspend,
}

// A small machine with no history yet. Its final limit is 2027-01-15.
pub fn cartoner(standard: Terms = one_year) -> Record {
  gearbox = Part {
    id: "gearbox",
    parts: [Part { id: "bearing" }, Part { id: "seal", terms: "short" }],
  }

  knife = Part {
    id: "knife",
    excluded: true,
    parts: [Part { id: "blade" }, Part { id: "holder", terms: "short" }],
  }

  Record {
    manufacturer: "Maker",
    delivered: date("2025-01-15"),
    final_limit: Period { months: 24 },
    terms: Map.of_pairs([
      ("standard", standard),
      ("short", Terms { ..standard, period: Period { months: 3 } }),
    ]),
    machine: Part {
      id: "cartoner",
      terms: "standard",
      parts: [gearbox, knife, Part { id: "labeller" }],
    },
  }
}
