// From what the tree, the history and the replay claim, to the promises about the record.
part of machine

spec fn Machine.case(self, at: Occasion) -> Case {
  require at.part < @parts.nodes.size

  Case {
    source: @source,
    place: @parts.nodes[at.part].place,
    reported: Date.from_day_number(at.day),
    hours: at.meter,
  }
}

// `answer` judges the warranties of `state`, which the replay has left the part in.
spec fn Machine.is_judged(self, at: Occasion, state: State, answer: PartCoverage) -> Bool {
  node = @parts.nodes.get(at.part) else return false
  start = @timeline.starts[at.part]
  answer.id == node.id
    and state.since <= at.day
    and state.customer?.contract == node.customer
    and state.is_from(start)
    and (if start is some(first) and first.day <= at.day { state.is_in_service })
    and state.is_renewed_only_by(@events.changes, at.part, start)
    and state.has_own_supplier(@parts.nodes, @events.changes, at.part, start)
    and state.has_only_paid_spare_warranty(@events.changes, at.part, start)
    and state.has_purchase_in_place(@events.changes, at.day)
    and answer.customer == state.customer.map(held => @judge(held, at))
    and answer.spare == state.spare_warranty.map(held => @judge_spare(held.value, at))
    and answer.supplier == state.supplier.map(held => @judge(held, at))
}

proof fn keeps_promises(machine: Machine, at: Occasion, state: State, answer: PartCoverage) {
  require machine.is_judged(at, state, answer)

  spec case = machine.case(at)
  claim case.is_answered_by(answer)

  // A step for each promise keeps the search short, and shows which one a change has broken.
  prove case.names_manufacturer(answer)
  prove case.keeps_final_day(answer)
  prove case.starts_at_commissioning(answer) by { start_is_first(machine, at.part) }
  prove case.keeps_final_hours(answer)
  prove case.heeds_maintenance(answer) by {
    overdue_days_match(machine, at.part, case.viewpoint(:manufacturer))
  }

  prove case.blames_only_open_maintenance(answer) by {
    blame_is_recorded(machine, at, state, answer)
  }

  prove case.follows_first_period(answer) by {
    first_period_is_followed(machine, at, state, answer)
  }

  prove case.names_own_supplier(answer) by { own_supplier_is_named(machine, at, state, answer) }
  prove case.has_only_paid_spare(answer) by {
    spare_warranty_was_paid_for(machine, at, state, answer)
  }
}

proof fn blame_is_recorded(machine: Machine, at: Occasion, state: State, answer: PartCoverage) {
  require machine.is_judged(at, state, answer)

  spec case = machine.case(at)
  claim case.blames_only_open_maintenance(answer)

  start_is_first(machine, at.part)
  started = places.first_start_day(machine.source, case.place)
  if state.customer is some(held) { blame_is_open(machine, at, held, started) }
  if state.spare_warranty?.value is some(held) {
    prove every sale in machine.events.changes {
      if sale.bill() is some(:paid(contract)) and sale.replaces(at.part) {
        contract.delivered == sale.day
      }
    }

    blame_is_open(machine, at, held, max(started, held.contract.delivered))
  }
}

proof fn blame_is_open(machine: Machine, at: Occasion, held: Warranty, day: Int) {
  require at.part < machine.parts.nodes.size
  require if held.service is some(service) {
    service.entered >= day and service.missed_earlier is none
  }

  spec status = held.status(at, machine.events.setbacks)
  claim machine.case(at).blames_only_open_after(status, day)
}

proof fn spare_warranty_was_paid_for(
  machine: Machine,
  at: Occasion,
  state: State,
  answer: PartCoverage,
) {
  require machine.is_judged(at, state, answer)

  spec case = machine.case(at)
  claim case.has_only_paid_spare(answer)

  if state.spare_warranty?.value is some(held) and answer.spare is some(spare) {
    prove any event in machine.source.history {
      event is :replacement(sale)
        and sale.billing == :paid
        and case.place.path.has(sale.part)
        and places.is_spare_contract(held.contract, sale, machine.source)
        and sale.date.day_number() < at.day
        and replay.has_final_hours_from(held, sale.hours, machine.timeline.starts[at.part])
    }

    prove every sale: record.Replacement {
      if held.contract.final_limit is some(limit)
          and places.is_spare_contract(held.contract, sale, machine.source)
          and replay.has_final_hours_from(held, sale.hours, machine.timeline.starts[at.part]) {
        case.keeps_spare_limit(spare.status, limit, sale)
      }
    } by {
      start_is_first(machine, at.part)
    }
  }
}

proof fn first_period_is_followed(
  machine: Machine,
  at: Occasion,
  state: State,
  answer: PartCoverage,
) {
  require machine.is_judged(at, state, answer)
  claim machine.case(at).follows_first_period(answer)

  start_is_first(machine, at.part)
  extensions_match(machine, at.part, at.day)
  overdue_days_match(machine, at.part, machine.case(at).viewpoint(:manufacturer))
}

proof fn own_supplier_is_named(machine: Machine, at: Occasion, state: State, answer: PartCoverage) {
  require machine.is_judged(at, state, answer)

  spec case = machine.case(at)
  claim case.names_own_supplier(answer)

  replacements_match(machine, at.part, calendar.first_day, at.day)
  overdue_day_matches(machine, at.part, at.day, case.viewpoint(:supplier))
  overdue_day_matches(machine, at.part, at.day, case.strictest_viewpoint())
  start_is_first(machine, at.part)
  if state.supplier is some(held) and answer.supplier is some(coverage) {
    prove if case.is_commissioned() { state.is_in_service }
    prove if held.service is some(service) {
      service.entered < at.day or service.entered == case.viewpoint(:supplier).entered
    }

    // So what's overdue today wasn't made up before the claim entered service on an earlier day.
    prove every lapse in machine.events.setbacks.lapses { lapse.last <= lapse.made_up }

    prove if coverage.status is :covered(_) and state.is_in_service {
      held.contract.terms.on_missed_maintenance is :ignore
        or not maintenance.is_overdue_in_lapses(
          machine.events.setbacks.lapses,
          at.part,
          at.day,
          case.viewpoint(held.contract.party),
        )
    }

    prove every named: record.Supplier? {
      if places.is_supplier_contract(held.contract, named, machine.source) {
        case.is_claim_against(coverage, named)
      }
    }

    if state.purchase is some(fitted) {
      purchase_is_recorded(machine, at, held.contract, fitted)
    } else if machine.parts.nodes.find_where(
      node => node.assembly.has(at.part) and node.supplier == held.contract
    ) is some(head) {
      outer = places_in(machine.source.machine, none)[head]
      prove case.place.path.has(outer.id) and case.is_claim_against(coverage, outer.supplier)
    }
  }
}

proof fn purchase_is_recorded(
  machine: Machine,
  at: Occasion,
  contract: terms.Contract,
  fitted: Occasion,
) {
  require at.part < machine.parts.nodes.size
  require replay.is_named_for(
    contract, fitted, machine.parts.nodes, machine.events.changes, at.part, at.day,
  )
  require every change in machine.events.changes {
    if change.day < at.day { not change.removes(fitted) }
  }

  claim any event in machine.source.history {
    event is :replacement(entry)
      and machine.parts.nodes[at.part].place.path.has(entry.part)
      and entry.date.day_number() < at.day
      and not places.has_left(machine.source, entry, at.day)
      and places.is_supplier_contract(contract, entry.supplier, machine.source)
  }

  spec node = machine.parts.nodes[fitted.part]
  prove every event in machine.source.history {
    if event is :replacement(entry)
        and entry.part == node.id
        and entry.date.day_number() == fitted.day
        and entry.hours == fitted.meter {
      not places.has_left(machine.source, entry, at.day)
    }
  } by {
    place_is_unique(machine, fitted.part)
  }
}

// The commissioning that the replay starts a part at is the record's first, by day and by meter.
proof fn start_is_first(machine: Machine, part: Position) {
  require part < machine.parts.nodes.size

  spec node = machine.parts.nodes[part]
  spec start = machine.timeline.starts[part]
  claim if start is some(first) {
    any event in machine.source.history {
      event is :commissioning(entry)
        and node.place.started_by.has(entry.part)
        and entry.date.day_number() == first.day
        and entry.hours == first.meter
    }
  }

  claim every event in machine.source.history {
    if event is :commissioning(entry) and node.place.started_by.has(entry.part) {
      start is some(first) and first.day <= entry.date.day_number() and first.meter <= entry.hours
    }
  }

  claim if start is some(first) {
    places.first_start_day(machine.source, node.place) == first.day
  }

  prove every change in machine.events.changes {
    any taken in machine.events.meter.readings {
      taken.day == change.day and taken.hours == change.meter
    }
  }

  prove every change in machine.events.changes {
    if change.starts(node) {
      start is some(first) and first.day <= change.day and first.meter <= change.meter
    }
  }

  prove every outer in machine.parts.nodes {
    node.place.started_by.has(outer.id)
      == (outer.assembly.has(part) and node.commissioned_with <= outer.assembly.head)
  }
}

proof fn replacements_match(machine: Machine, part: Position, first: Int, end: Int) {
  require part < machine.parts.nodes.size
  claim places.is_replaced(machine.source, machine.parts.nodes[part].id, first, end)
    == any change in machine.events.changes { change.replaces(part) and first <= change.day < end }

  place_is_unique(machine, part)
}

proof fn place_is_unique(machine: Machine, part: Position) {
  require part < machine.parts.nodes.size

  spec node = machine.parts.nodes[part]
  spec all = places_in(machine.source.machine, none)
  claim all[part] == node.place
  claim every place in all {
    if place.id == node.id { place == node.place }
  }
}

proof fn overdue_day_matches(machine: Machine, part: Position, day: Int, view: Viewpoint) {
  require part < machine.parts.nodes.size, day <= calendar.last_day
  claim maintenance.is_overdue_in_lapses(machine.events.setbacks.lapses, part, day, view)
    == places.is_overdue_in_record(machine.source, machine.parts.nodes[part].place, day, view)

  prove every lapse in machine.events.setbacks.lapses {
    machine.parts.nodes.get(lapse.assembly.head) is some(node)
      and places.is_replaced(machine.source, node.id, lapse.due, day)
        == any change in machine.events.changes { change.settles(lapse) and change.day < day }
  } by {
    replacements_match(machine, lapse.assembly.head, lapse.due, day)
  }
}

proof fn overdue_days_match(machine: Machine, part: Position, view: Viewpoint) {
  require part < machine.parts.nodes.size
  claim every day in calendar.first_day..=calendar.last_day {
    maintenance.is_overdue_in_lapses(machine.events.setbacks.lapses, part, day, view)
      == places.is_overdue_in_record(machine.source, machine.parts.nodes[part].place, day, view)
  } by {
    overdue_day_matches(machine, part, day, view)
  }
}

proof fn extension_matches(machine: Machine, part: Position, since: Int, end: Int, today: Int) {
  require part < machine.parts.nodes.size, today <= calendar.last_day

  spec outages = machine.events.setbacks.downtime.outages
  spec place = machine.parts.nodes[part].place
  claim downtime.paused_end(outages, part, since, end, today)
    == places.extended_end(machine.source, place, since, end, today)

  decreases today - since + 1

  if today >= since { extension_matches(machine, part, since, end, today - 1) }
}

proof fn extensions_match(machine: Machine, part: Position, today: calendar.Day) {
  require part < machine.parts.nodes.size
  claim every since: calendar.Day {
    every end: calendar.Day {
      downtime.paused_end(machine.events.setbacks.downtime.outages, part, since, end, today)
        == places.extended_end(machine.source, machine.parts.nodes[part].place, since, end, today)
    }
  } by {
    extension_matches(machine, part, since, end, today)
  }
}
