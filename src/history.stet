// A record's events, checked against the tree and put in order.
part proofs/history

import ./calendar { Day, Hours }
import ./checks
import ./downtime { Downtime, Outage }
import ./maintenance { Lapse, never_done }
import ./meter { Meter, Reading }
import ./places { reading_of }
import ./record { Event, Record }
import ./terms { Contract }
import ./tree { Assembly, Node, Position, Tree }
import ./warranty { Occasion, Setbacks }

// An event that changes warranties, and so has to be replayed.
pub data Change { day: Day, meter: Hours, assembly: Assembly, kind: ChangeKind }

pub type ChangeKind =
  | commissioning
  | replacement(Repair)
  // An entry inside an assembly that's replaced on the same day and at the same hours. All that it
  // can do is name a supplier.
  | part_of_job(new_supplier: Contract?)

pub data Repair { reported: Day, new_supplier: Contract?, bill: Bill? }

// A replacement's `billing`, with the contract that paying buys.
pub type Bill = paid(Contract) | goodwill

pub fn Change.occasion(self, part: Position) -> Occasion {
  Occasion { part, day: @day, meter: @meter }
}

pub fn Change.bill(self) -> Bill? {
  if @kind is :replacement(repair) { repair.bill } else { none }
}

// Says whether this replaces an assembly around `inner`, on the same day and at the same hours.
fn Change.includes(self, inner: Change) -> Bool {
  @kind is :replacement(_)
    and @day == inner.day
    and @meter == inner.meter
    and @assembly.head < inner.assembly.head < @assembly.end
}

fn Change.reading(self) -> Reading { Reading { day: @day, hours: @meter, is_from_work: true } }

// Within a day, commissioning comes first, and then the meter decides. At the same reading, an
// assembly is replaced before the parts inside it.
pub fn Change.turn(self) -> (Day, Bool, Hours, Position) {
  (@day, @kind is not :commissioning, @meter, @assembly.head)
}

pub data History { changes: List<Change>, meter: Meter, setbacks: Setbacks }

pub fn History.new(source: Record, parts: Tree) -> History {
  proved require parts.follows(source)
  claim if succeeds { are_jobs_marked(result.changes) }
  claim if succeeds { are_readings_of(result.meter.readings, source.history) }
  claim if succeeds {
    are_changes_of(result.changes, source.history, parts, source) and are_in_order(result.changes)
  }

  claim if succeeds {
    are_lapses_of(result.setbacks.lapses, source.history, parts, result.changes)
  }

  claim if succeeds {
    are_outages_of(result.setbacks.downtime.outages, source.history, parts)
  }

  var changes = List<Change>(), readings = List<Reading>()
  var outages = List<Outage>(), lapses = List<Lapse>()
  for done, event in source.history {
    invariant are_lapses_of(lapses, source.history[..done], parts, [])
    invariant are_outages_of(outages, source.history[..done], parts)
    invariant are_changes_of(changes, source.history[..done], parts, source)
    invariant every taken in readings {
      any earlier in source.history[..done] { is_reading_of(taken, earlier) }
    }

    invariant every earlier in source.history[..done] {
      if earlier is :reading(_) {
        any taken in readings { is_reading_of(taken, earlier) }
      }
    }

    checks.refuse_unsound_entry(event)
    match event {
      :commissioning(entry) => changes.push(commissioning(entry, parts))
      :replacement(entry) => changes.push(replacement(entry, parts, source))
      :reading(entry) => readings.push(Reading { day: entry.date.day_number(), hours: entry.hours })
      :breakdown(entry) => outages.push(outage(entry, parts))
      :missed_maintenance(entry) => lapses.append(lapses_of(entry, parts))
    }
  }

  readings.append(changes.map(change => change.reading()))
  prove are_readings_of(readings, source.history)

  changes.sort_by(change => change.turn())
  checks.refuse_rival_entries(changes, parts)
  spec entries = changes
  gather_jobs(edit changes, parts)
  proof gathering_keeps_changes(entries, changes, source, parts)

  spec recorded = lapses
  for edit lapse in lapses { end_at_replacement(edit lapse, changes) }
  proof settling_keeps_lapses(recorded, lapses, source.history, parts, changes)
  setbacks = Setbacks { downtime: Downtime(outages), lapses }
  History { changes, meter: Meter(readings), setbacks }
}

// Turns each replacement that a larger one includes into a part of that job.
fn gather_jobs(edit changes: [Change], parts: Tree) {
  proved require are_in_order(changes) and are_nested(changes)
  proved require every change in changes { change.kind is not :part_of_job(_) }
  claim if succeeds { are_gathered(changes, old changes, changes.size) }

  if changes.is_empty() { return }

  // The order puts each job's outermost entry first, and the rest of the job right after it.
  var job: Size = 0
  for at in 1..changes.size {
    invariant job < at and changes[job] == (old changes)[job]
    invariant are_gathered(changes, old changes, at)
    invariant every done in 0..at {
      every next in at..changes.size {
        if (old changes)[next].is_part_of((old changes)[done]) {
          (old changes)[next].is_part_of((old changes)[job])
        }
      }
    }

    if changes[job].includes(changes[at]) and changes[at].kind is :replacement(inner) {
      checks.refuse_billing_unlike_job(changes[at], changes[job], parts)
      changes[at].kind = :part_of_job(inner.new_supplier)
    } else {
      job = at
    }
  }
}

fn commissioning(entry: record.Commissioning, parts: Tree) -> Change {
  Change {
    day: entry.date.day_number(),
    meter: entry.hours,
    assembly: parts.find(entry.part),
    kind: :commissioning,
  }
}

fn replacement(entry: record.Replacement, parts: Tree, source: Record) -> Change {
  reported = entry.reported else entry.date
  new_supplier = entry.supplier.map(supplier => source.supplier_contract(supplier))
  assembly = parts.find(entry.part)
  repair = Repair { reported: reported.day_number(), new_supplier, bill: bill_for(entry, source) }
  Change { day: entry.date.day_number(), meter: entry.hours, assembly, kind: :replacement(repair) }
}

fn bill_for(entry: record.Replacement, source: Record) -> Bill? {
  match try entry.billing {
    :goodwill => :goodwill
    :paid => :paid(source.spare_contract(entry))
  }
}

fn outage(entry: record.Breakdown, parts: Tree) -> Outage {
  first = entry.date.day_number()
  last = entry.last_day?.day_number() else calendar.last_day
  Outage { assembly: parts.find(entry.stopped), first, last }
}

fn lapses_of(entry: record.MissedMaintenance, parts: Tree) -> List<Lapse> {
  claim if succeeds {
    result.size == entry.parts.size
      and every at, id in entry.parts { is_lapse_of(result[at], entry, id, parts, []) }
  }

  due = entry.date.day_number()
  last = entry.made_up?.day_number() else calendar.last_day
  made_up = entry.made_up?.day_number() else never_done
  waived = entry.waived?.day_number() else never_done
  entry.parts.map(id => Lapse { assembly: parts.find(id), due, last, made_up, waived })
}

// A new assembly doesn't owe the old one's maintenance.
fn end_at_replacement(edit lapse: Lapse, changes: [Change]) {
  claim is_settled(lapse, old lapse, changes)

  for change in changes {
    if change.kind is not :commissioning
        and change.assembly.has(lapse.assembly.head)
        and change.day >= lapse.due {
      lapse.last = min(lapse.last, change.day)
    }
  }
}
