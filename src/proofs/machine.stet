// From what the tree, the history and the replay claim, to the promises about the record.
part of machine

spec fn Machine.case(self, at: Occasion) -> Case {
  require at.part < @parts.nodes.size

  Case {
    source: @source,
    place: @parts.nodes[at.part].place,
    reported: Date.from_day_number(at.day),
    hours: at.meter,
  }
}

// The commissioning that the replay starts a part at is the record's first, by day and by meter.
proof fn start_is_first(machine: Machine, part: Position) {
  require part < machine.parts.nodes.size

  spec node = machine.parts.nodes[part]
  spec start = machine.timeline.starts[part]
  claim if start is some(first) {
    any event in machine.source.history {
      event is :commissioning(entry)
        and node.place.started_by.has(entry.part)
        and entry.date.day_number() == first.day
        and entry.hours == first.meter
    }
  }

  claim every event in machine.source.history {
    if event is :commissioning(entry) and node.place.started_by.has(entry.part) {
      start is some(first) and first.day <= entry.date.day_number() and first.meter <= entry.hours
    }
  }

  prove every change in machine.events.changes {
    any taken in machine.events.meter.readings {
      taken.day == change.day and taken.hours == change.meter
    }
  }

  prove every change in machine.events.changes {
    if change.starts(node) {
      start is some(first) and first.day <= change.day and first.meter <= change.meter
    }
  }

  prove every outer in machine.parts.nodes {
    node.place.started_by.has(outer.id)
      == (outer.assembly.has(part) and node.commissioned_with <= outer.assembly.head)
  }
}

proof fn replacements_match(machine: Machine, part: Position, first: Int, end: Int) {
  require part < machine.parts.nodes.size
  claim places.is_replaced(machine.source, machine.parts.nodes[part].id, first, end)
    == any change in machine.events.changes { change.replaces(part) and first <= change.day < end }

  spec node = machine.parts.nodes[part]
  spec all = places_in(machine.source.machine, none)
  prove all[part] == node.place
  prove every place in all {
    if place.id == node.id { place == node.place }
  }
}

proof fn overdue_day_matches(machine: Machine, part: Position, day: Int) {
  require part < machine.parts.nodes.size, day <= calendar.last_day
  claim maintenance.is_overdue(machine.events.setbacks.lapses, part, day)
    == places.is_overdue(machine.source, machine.parts.nodes[part].place, day)

  prove every lapse in machine.events.setbacks.lapses {
    machine.parts.nodes.get(lapse.assembly.head) is some(node)
      and places.is_replaced(machine.source, node.id, lapse.due, day)
        == any change in machine.events.changes { change.settles(lapse) and change.day < day }
  } by {
    replacements_match(machine, lapse.assembly.head, lapse.due, day)
  }
}

proof fn overdue_days_match(machine: Machine, part: Position) {
  require part < machine.parts.nodes.size
  claim every day in calendar.first_day..=calendar.last_day {
    maintenance.is_overdue(machine.events.setbacks.lapses, part, day)
      == places.is_overdue(machine.source, machine.parts.nodes[part].place, day)
  } by {
    overdue_day_matches(machine, part, day)
  }
}

proof fn extension_matches(machine: Machine, part: Position, since: Int, end: Int, today: Int) {
  require part < machine.parts.nodes.size, today <= calendar.last_day

  spec outages = machine.events.setbacks.downtime.outages
  spec place = machine.parts.nodes[part].place
  claim downtime.paused_end(outages, part, since, end, today)
    == places.extended_end(machine.source, place, since, end, today)

  decreases today - since + 1

  prove downtime.is_lost(outages, part, today) == places.is_stopped(machine.source, place, today)
  if today >= since { extension_matches(machine, part, since, end, today - 1) }
}

proof fn extensions_match(machine: Machine, part: Position, today: calendar.Day) {
  require part < machine.parts.nodes.size
  claim every since: calendar.Day {
    every end: calendar.Day {
      downtime.paused_end(machine.events.setbacks.downtime.outages, part, since, end, today)
        == places.extended_end(machine.source, machine.parts.nodes[part].place, since, end, today)
    }
  } by {
    extension_matches(machine, part, since, end, today)
  }
}
