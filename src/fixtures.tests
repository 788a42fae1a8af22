// The two machines that the examples start from: a small wrapper, and README.md's cartoner.
import ./helpers { commissioning, covered, date, purchase }
import ./machine { Coverage, SpareCoverage }
import ./record { Event, Part, Record, SpareSales, Supplier }
import ./terms { Period, Terms }
import ./warranty { Status }

pub const one_year = Terms {
  period: Period { months: 12, hours: 4000 },
  on_breakdown: :pause,
  on_replacement: :restart,
  on_missed_maintenance: :suspend,
}

pub const strict = Terms { ..one_year, on_missed_maintenance: :void }

// The wrapper, with no history yet. Its final limit is 2027-01-15.
pub fn new_wrapper(standard: Terms = one_year) -> Record {
  gearbox = Part {
    id: "gearbox",
    parts: [Part { id: "bearing" }, Part { id: "seal", terms: "short" }],
  }

  knife = Part {
    id: "knife",
    excluded: true,
    parts: [Part { id: "blade" }, Part { id: "holder", terms: "short" }],
  }

  Record {
    manufacturer: "Maker",
    delivered: date("2025-01-15"),
    final_limit: Period { months: 24 },
    terms: Map.of_pairs([
      ("standard", standard),
      ("short", Terms { ..standard, period: Period { months: 3 } }),
    ]),
    machine: Part {
      id: "wrapper",
      terms: "standard",
      parts: [gearbox, knife, Part { id: "labeller" }],
    },
  }
}

// The wrapper, commissioned on 2025-03-10 at 0 h, and then with these events.
pub fn wrapper(events: List<Event>, standard: Terms = one_year) -> Record {
  Record { ..new_wrapper(standard), history: [commissioning("wrapper", "2025-03-10", 0)] + events }
}

// The same with a gearbox from Gears, whose 12 months end on 2025-11-20.
pub fn wrapper_with_supplier(events: List<Event>, standard: Terms = one_year) -> Record {
  var source = wrapper(events, standard)
  set_supplier(edit source, "gearbox", purchase("Gears", "2024-11-20", :delivery))
  source
}

pub const cartoner_json: Str = embed "../examples/cartoner.json"

// The cartoner, commissioned on 2025-03-10 at 40 h, and then with only these events.
pub fn cartoner(events: List<Event>) -> Record {
  source = Record.from_json(cartoner_json)
  Record { ..source, history: [source.history[0]] + events }
}

// The same, with spares that are sold with 12 months or 4000 h, and at most 18 months.
pub fn cartoner_with_sales(events: List<Event>) -> Record {
  var source = cartoner(events)
  source.terms["spares"] = strict
  source.spare_sales = SpareSales { terms: "spares", final_limit: Period { months: 18 } }
  source
}

// The cartoner with those sales, its whole history, and these events too.
pub fn whole_cartoner(events: List<Event> = []) -> Record {
  Record { ..cartoner_with_sales([]), history: Record.from_json(cartoner_json).history + events }
}

// A purchase from the supplier of the cartoner's gearbox.
pub fn zahnwerk(delivered: Str, terms_name: Str = "bought-in") -> Supplier {
  purchase("Zahnwerk", delivered, :delivery, terms_name)
}

pub fn against_zahnwerk(until: Str) -> Coverage {
  Coverage { warrantor: "Zahnwerk", status: covered(until, none) }
}

// A spare warranty from the cartoner's manufacturer.
pub fn spare_of(sold: Str, status: Status) -> SpareCoverage? {
  SpareCoverage { warrantor: "Kessler Pack", sold: date(sold), status }
}

pub fn set_supplier(edit source: Record, id: Str, supplier: Supplier) {
  change_part(edit source.machine, id, part => { part.supplier = supplier })
}

pub fn set_terms(edit source: Record, id: Str, terms_name: Str) {
  change_part(edit source.machine, id, part => { part.terms = terms_name })
}

pub fn commission_separately(edit source: Record, id: Str) {
  change_part(edit source.machine, id, part => { part.commissioned_separately = true })
}

pub fn change_part(edit part: Part, id: Str, change: fn(edit Part)) {
  if part.id == id { return change(edit part) }
  at = part.parts.find_where(inner => has_part(inner, id)) else panic("a test's parts are known")
  change_part(edit part.parts[at], id, change)
}

fn has_part(part: Part, id: Str) -> Bool {
  part.id == id or part.parts.any(inner => has_part(inner, id))
}
