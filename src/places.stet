// What a record says of each part, for claims to compare the code with. None of this ever runs.
import ./calendar { Day }
import ./maintenance { Viewpoint }
import ./record { Commissioning, Event, Part, Reading, Record, Replacement, Supplier }
import ./terms { Contract }

// A part, with all that the assemblies around it pass down.
pub spec data Place {
  id: Text,
  path: List<Text>,        // The ids from the machine down to the part itself.
  started_by: List<Text>,  // Those of them whose commissioning reaches it.
  terms: Text?,            // None if it's excluded.
  supplier: Supplier?,
}

pub spec fn place_of(part: Part, around: Place?) -> Place {
  above = around else Place { id: "", path: [], started_by: [], terms: none, supplier: none }
  Place {
    id: part.id,
    path: above.path + [part.id],
    started_by: if part.commissioned_separately { [part.id] } else { above.started_by + [part.id] },
    terms: if part.excluded { none } else { part.terms else above.terms },
    supplier: part.supplier else above.supplier,
  }
}

// Returns the part, and then all that's inside it.
pub spec fn places_in(part: Part, around: Place?) -> [Place] {
  here = place_of(part, around)
  [here] + part.parts.flat_map(inner => places_in(inner, here))
}

// None stands for the whole machine.
pub spec fn Place.is_in(self, assembly: Text?) -> Bool {
  if assembly is some(id) { @path.has(id) } else { true }
}

pub spec fn Place.has_customer_contract(self, contract: Contract?, source: Record) -> Bool {
  name = @terms else return contract is none
  contract is some(given)
    and given.warrantor == source.manufacturer
    and given.party is :manufacturer
    and source.terms.get(name) == given.terms
    and given.delivered == source.delivered.day_number()
    and given.starts is :commissioning
    and given.final_limit == source.final_limit
}

pub spec fn is_supplier_contract(contract: Contract?, supplier: Supplier?, source: Record) -> Bool {
  named = supplier else return contract is none
  contract is some(given)
    and given.warrantor == named.name
    and given.party is :supplier
    and source.terms.get(named.terms) == given.terms
    and given.delivered == named.delivered.day_number()
    and given.starts == named.starts
    and given.final_limit == named.final_limit
}

pub spec fn is_spare_contract(contract: Contract, sale: Replacement, source: Record) -> Bool {
  sales = source.spare_sales else return false
  contract.warrantor == source.manufacturer
    and contract.party is :manufacturer
    and source.terms.get(sales.terms) == contract.terms
    and contract.delivered == sale.date.day_number()
    and contract.starts is :commissioning
    and contract.final_limit == sales.final_limit
}

pub spec fn reading_of(event: Event) -> Reading? {
  match event {
    :commissioning(entry) => Reading { date: entry.date, hours: entry.hours }
    :replacement(entry) => Reading { date: entry.date, hours: entry.hours }
    :reading(entry) => entry
    :breakdown(_) | :missed_maintenance(_) => none
  }
}

// Says whether what `event` is about had been delivered by its dates. Parts may fail in the
// factory, and the meter may be read there, but the rest needs the machine to be at the customer's.
pub spec fn has_possible_dates(source: Record, event: Event) -> Bool {
  match event {
    :reading(_) => true
    :commissioning(entry) => entry.date >= source.delivered
    :breakdown(entry) => entry.date >= source.delivered
    :missed_maintenance(entry) => entry.date >= source.delivered
    :replacement(entry) => has_delivery_by(source, entry.date.day_number())
      and (if entry.reported is some(reported) { has_delivery_by(source, reported.day_number()) })
      and if entry.billing == :paid { entry.date >= source.delivered }
  }
}

// Says whether any `delivered` in the record, the machine's or a supplier's, is `day` or earlier.
pub spec fn has_delivery_by(source: Record, day: Int) -> Bool {
  source.delivered.day_number() <= day
    or (any place in places_in(source.machine, none) { is_delivered_by(place.supplier, day) })
    or any event in source.history {
      event is :replacement(entry) and is_delivered_by(entry.supplier, day)
    }
}

spec fn is_delivered_by(supplier: Supplier?, day: Int) -> Bool {
  supplier is some(named) and named.delivered.day_number() <= day
}

// Says whether the part `id`, or an assembly around it, was replaced from `first` to before `end`.
pub spec fn is_replaced(source: Record, id: Str, first: Int, end: Int) -> Bool {
  any event in source.history {
    event is :replacement(entry)
      and first <= entry.date.day_number() < end
      and any place in places_in(source.machine, none) {
        place.id == id and place.path.has(entry.part)
      }
  }
}

// Says whether an entry without `billing` replaced the part, or an assembly around it, before
// `day`.
pub spec fn is_replaced_unbilled(source: Record, place: Place, day: Int) -> Bool {
  any event in source.history {
    event is :replacement(entry)
      and entry.billing is none
      and entry.date.day_number() < day
      and place.path.has(entry.part)
  }
}

// Says whether an assembly around the part that `fitting` fitted was replaced after that, and
// before `day`.
pub spec fn has_left(source: Record, fitting: Replacement, day: Int) -> Bool {
  any event in source.history {
    event is :replacement(later)
      and (later.date > fitting.date
        or (later.date == fitting.date and later.hours > fitting.hours))
      and later.date.day_number() < day
      and later.part != fitting.part
      and any place in places_in(source.machine, none) {
        place.id == fitting.part and place.path.has(later.part)
      }
  }
}

// Says whether maintenance of the part, or of an assembly around it, was due before `day`, and
// wasn't made up or settled by a replacement before `day`. That leaves out each entry that was made
// up by the day the warranty entered service. The manufacturer also leaves out those that it waived
// before the report.
pub spec fn is_overdue_in_record(source: Record, place: Place, day: Int, view: Viewpoint) -> Bool {
  any event in source.history {
    event is :missed_maintenance(entry)
      and entry.date.day_number() < day
      and (if entry.made_up is some(done) {
        day <= done.day_number() and view.entered < done.day_number()
      })
      and not (view.party is :manufacturer
        and entry.waived is some(agreed)
        and agreed.day_number() < view.reported)
      and any id in entry.parts {
        place.path.has(id) and not is_replaced(source, id, entry.date.day_number(), day)
      }
  }
}

// Says whether `start` reaches the part, and no commissioning does on an earlier day or reading.
pub spec fn is_first_start(source: Record, place: Place, start: Commissioning) -> Bool {
  place.started_by.has(start.part) and every event in source.history {
    if event is :commissioning(other) and place.started_by.has(other.part) {
      start.date <= other.date and start.hours <= other.hours
    }
  }
}

// Returns the day of the part's first commissioning, or the calendar's last if it has none.
pub spec fn first_start_day(source: Record, place: Place) -> Day {
  first = source.history.first_where(
    event => event is :commissioning(start) and is_first_start(source, place, start)
  )
  if first is some(:commissioning(start)) { start.date.day_number() } else { calendar.last_day }
}

pub spec fn is_stopped(source: Record, place: Place, day: Int) -> Bool {
  any event in source.history {
    event is :breakdown(entry)
      and place.path.has(entry.stopped)
      and entry.date.day_number() <= day
      and if entry.last_day is some(last) { day <= last.day_number() }
  }
}

// Returns `end`, moved by one for each day from `since` to `today` on which the part stood still
// before the end had passed.
pub spec fn extended_end(source: Record, place: Place, since: Int, end: Int, today: Int) -> Int {
  decreases today - since + 1

  if today < since { return end }
  so_far = extended_end(source, place, since, end, today - 1)
  if today <= so_far and is_stopped(source, place, today) { so_far + 1 } else { so_far }
}
