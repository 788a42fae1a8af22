// How a History answers to the record's events.
part of history

// No reading is lost, and none is made up.
pub spec fn are_readings_of(readings: [Reading], events: [Event]) -> Bool {
  (every taken in readings {
    any event in events { is_reading_of(taken, event) }
  })
    and every event in events {
      if reading_of(event) is not none {
        any taken in readings { is_reading_of(taken, event) }
      }
    }
}

spec fn is_reading_of(taken: Reading, event: Event) -> Bool {
  reading_of(event) is some(entry)
    and taken.day == entry.date.day_number()
    and taken.hours == entry.hours
}

pub spec fn are_changes_of(changes: [Change], events: [Event], parts: Tree) -> Bool {
  (every change in changes {
    any event in events { is_change_of(change, event, parts) }
  })
    and every event in events {
      if event is :commissioning(_) | :replacement(_) {
        any change in changes { is_change_of(change, event, parts) }
      }
    }
}

spec fn is_change_of(change: Change, event: Event, parts: Tree) -> Bool {
  is_reading_of(Reading { day: change.day, hours: change.meter }, event) and match event {
    :commissioning(entry) =>
      change.kind is :commissioning and parts.is_named(change.assembly, entry.part)
    :replacement(entry) =>
      change.kind is :replacement(_, _) and parts.is_named(change.assembly, entry.part)
    else => false
  }
}

pub spec fn are_in_order(changes: [Change]) -> Bool {
  every j in 0..changes.size {
    every i in 0..j { changes[i].may_precede(changes[j]) }
  }
}

pub spec fn Change.may_precede(self, next: Change) -> Bool {
  @day < next.day
    or (@day == next.day
      and if next.kind is :commissioning { @kind is :commissioning and @meter <= next.meter })
}

pub spec fn Change.starts(self, node: Node) -> Bool {
  @kind is :commissioning
    and @assembly.has(node.assembly.head)
    and node.commissioned_with <= @assembly.head
}

pub spec fn first_commissioning(changes: [Change], node: Node) -> Change? {
  at = try changes.find_where(change => change.starts(node))
  changes[at]
}
