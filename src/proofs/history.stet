// How a History answers to the record's events.
part of history

// No reading is lost, and none is made up.
pub spec fn are_readings_of(readings: [Reading], events: [Event]) -> Bool {
  (every taken in readings {
    any event in events { is_reading_of(taken, event) }
  })
    and every event in events {
      if reading_of(event) is not none {
        any taken in readings { is_reading_of(taken, event) }
      }
    }
}

spec fn is_reading_of(taken: Reading, event: Event) -> Bool {
  reading_of(event) is some(entry)
    and taken.day == entry.date.day_number()
    and taken.hours == entry.hours
    and taken.is_from_work == (event is not :reading(_))
}

pub spec fn are_changes_of(
  changes: [Change],
  events: [Event],
  parts: Tree,
  source: Record,
) -> Bool {
  (every change in changes {
    any event in events { is_change_of(change, event, parts, source) }
  })
    and every event in events {
      if event is :commissioning(_) | :replacement(_) {
        any change in changes { is_change_of(change, event, parts, source) }
      }
    }
}

spec fn is_change_of(change: Change, event: Event, parts: Tree, source: Record) -> Bool {
  is_reading_of(change.reading(), event) and match event {
    :commissioning(entry) =>
      change.kind is :commissioning and parts.is_named(change.assembly, entry.part)
    :replacement(entry) => change.kind is not :commissioning
      and places.is_supplier_contract(change.new_supplier(), entry.supplier, source)
      and (if change.kind is :replacement(repair) { is_bill_of(repair.bill, entry, source) })
      and parts.is_named(change.assembly, entry.part)
    else => false
  }
}

pub spec fn Change.new_supplier(self) -> Contract? {
  match @kind {
    :commissioning => none
    :replacement(repair) => repair.new_supplier
    :part_of_job(named) => named
  }
}

spec fn is_bill_of(bill: Bill?, entry: record.Replacement, source: Record) -> Bool {
  match bill {
    some(:paid(contract)) =>
      entry.billing == :paid and places.is_spare_contract(contract, entry, source)
    some(:goodwill) => entry.billing == :goodwill
    none => entry.billing is none
  }
}

pub spec fn are_in_order(changes: [Change]) -> Bool {
  every j in 0..changes.size {
    every i in 0..j { changes[i].may_precede(changes[j]) }
  }
}

// Changes of one kind are never replayed against the order that their days and hours show. If
// those are the same, an assembly comes before the parts inside it.
pub spec fn Change.may_precede(self, next: Change) -> Bool {
  is_same_kind = (@kind is :commissioning) == (next.kind is :commissioning)
  @day < next.day
    or (@day == next.day
      and if is_same_kind {
        @meter < next.meter or (@meter == next.meter and @assembly.head <= next.assembly.head)
      } else {
        @kind is :commissioning
      })
}

pub spec fn Change.starts(self, node: Node) -> Bool {
  @kind is :commissioning
    and @assembly.has(node.assembly.head)
    and node.commissioned_with <= @assembly.head
}

pub spec fn first_commissioning(changes: [Change], node: Node) -> Change? {
  at = try changes.find_where(change => change.starts(node))
  changes[at]
}

// There's a lapse for each assembly that missed maintenance names, and no other.
pub spec fn are_lapses_of(
  lapses: [Lapse],
  events: [Event],
  parts: Tree,
  changes: [Change],
) -> Bool {
  (every lapse in lapses {
    any event in events {
      event is :missed_maintenance(entry)
        and any id in entry.parts { is_lapse_of(lapse, entry, id, parts, changes) }
    }
  })
    and every event in events {
      if event is :missed_maintenance(entry) {
        every id in entry.parts {
          any lapse in lapses { is_lapse_of(lapse, entry, id, parts, changes) }
        }
      }
    }
}

spec fn is_lapse_of(
  lapse: Lapse,
  entry: record.MissedMaintenance,
  id: Str,
  parts: Tree,
  changes: [Change],
) -> Bool {
  recorded = Lapse {
    assembly: lapse.assembly,
    due: entry.date.day_number(),
    last: entry.made_up?.day_number() else calendar.last_day,
    made_up: entry.made_up?.day_number() else never_done,
    waived: entry.waived?.day_number() else never_done,
  }

  parts.is_named(lapse.assembly, id) and is_settled(lapse, recorded, changes)
}

// `lapse` is `recorded`, cut short at the first replacement that settles it.
spec fn is_settled(lapse: Lapse, recorded: Lapse, changes: [Change]) -> Bool {
  lapse.assembly == recorded.assembly
    and lapse.due == recorded.due
    and lapse.made_up == recorded.made_up
    and lapse.waived == recorded.waived
    and lapse.last <= recorded.last
    and (every change in changes {
      if change.settles(lapse) { lapse.last <= change.day }
    })
    and (lapse.last == recorded.last
      or any change in changes { change.settles(lapse) and lapse.last == change.day })
}

pub spec fn Change.settles(self, lapse: Lapse) -> Bool {
  @replaces(lapse.assembly.head) and @day >= lapse.due
}

pub spec fn Change.replaces(self, part: Position) -> Bool {
  @kind is not :commissioning and @assembly.has(part)
}

// `job` replaces an assembly around this one, on the same day and at the same hours.
pub spec fn Change.is_part_of(self, job: Change) -> Bool {
  job.day == @day
    and job.meter == @meter
    and job.replaces(@assembly.head)
    and job.assembly.head != @assembly.head
}

// An assembly that has the head of another has all of it.
spec fn are_nested(changes: [Change]) -> Bool {
  every outer in changes {
    outer.assembly.head < outer.assembly.end and every inner in changes {
      if outer.assembly.has(inner.assembly.head) { inner.assembly.end <= outer.assembly.end }
    }
  }
}

// A replacement's entry has the kind `part_of_job` exactly if it's part of one.
pub spec fn are_jobs_marked(changes: [Change]) -> Bool {
  every change in changes {
    if change.kind is not :commissioning {
      (change.kind is :part_of_job(_)) == any job in changes { change.is_part_of(job) }
    }
  }
}

// `changes` is `entries`, but for the kinds of those before `end` that are part of a job.
spec fn are_gathered(changes: [Change], entries: [Change], end: Int) -> Bool {
  changes.size == entries.size and every at, entry in entries {
    if at < end
        and entry.kind is :replacement(repair)
        and any job in entries { entry.is_part_of(job) } {
      changes[at] == Change { ..entry, kind: :part_of_job(repair.new_supplier) }
    } else {
      changes[at] == entry
    }
  }
}

proof fn gathering_keeps_changes(
  entries: [Change],
  changes: [Change],
  source: Record,
  parts: Tree,
) {
  require are_changes_of(entries, source.history, parts, source), are_in_order(entries)
  require every entry in entries { entry.kind is not :part_of_job(_) }
  require are_gathered(changes, entries, entries.size)
  claim are_changes_of(changes, source.history, parts, source)
  claim are_in_order(changes) and are_jobs_marked(changes)
}

// This replaces an assembly around a purchase that was fitted earlier.
pub spec fn Change.removes(self, purchase: Occasion) -> Bool {
  @replaces(purchase.part)
    and @assembly.head != purchase.part
    and (@day > purchase.day or (@day == purchase.day and @meter > purchase.meter))
}

proof fn settling_keeps_lapses(
  recorded: [Lapse],
  settled: [Lapse],
  events: [Event],
  parts: Tree,
  changes: [Change],
) {
  require are_lapses_of(recorded, events, parts, []), settled.size == recorded.size
  require every at, lapse in settled { is_settled(lapse, recorded[at], changes) }
  claim are_lapses_of(settled, events, parts, changes)
}

// There's an outage for each breakdown, and no other.
pub spec fn are_outages_of(outages: [Outage], events: [Event], parts: Tree) -> Bool {
  (every stop in outages {
    any event in events { is_outage_of(stop, event, parts) }
  })
    and every event in events {
      if event is :breakdown(_) {
        any stop in outages { is_outage_of(stop, event, parts) }
      }
    }
}

spec fn is_outage_of(stop: Outage, event: Event, parts: Tree) -> Bool {
  event is :breakdown(entry)
    and parts.is_named(stop.assembly, entry.stopped)
    and stop.first == entry.date.day_number()
    and stop.last == (entry.last_day?.day_number() else calendar.last_day)
}
