// A record's events, checked against the tree and put in order.
part proofs/history

import time { Date }
import ./calendar { Day, Hours }
import ./downtime { Downtime, Outage }
import ./maintenance { Lapse }
import ./meter { Meter, Reading }
import ./places { reading_of }
import ./problem { Problem }
import ./record { Event, Record }
import ./terms { Contract }
import ./tree { Assembly, Node, Position, Tree }
import ./warranty { Occasion, Setbacks }

// An event that changes warranties, and so has to be replayed.
pub data Change { day: Day, meter: Hours, assembly: Assembly, kind: ChangeKind }

pub type ChangeKind =
  | commissioning
  | replacement(Repair)
  // An entry inside an assembly that's replaced on the same day and at the same hours. All that it
  // can do is name a supplier.
  | part_of_job(new_supplier: Contract?)

pub data Repair { reported: Day, new_supplier: Contract?, bill: Bill? }

// A replacement's `billing`, with the contract that paying buys.
pub type Bill = paid(Contract) | goodwill

pub fn Change.occasion(self, part: Position) -> Occasion {
  Occasion { part, day: @day, meter: @meter }
}

pub fn Change.bill(self) -> Bill? {
  if @kind is :replacement(repair) { repair.bill } else { none }
}

// Says whether this replaces an assembly around `inner`, on the same day and at the same hours.
fn Change.includes(self, inner: Change) -> Bool {
  @kind is :replacement(_)
    and @day == inner.day
    and @meter == inner.meter
    and @assembly.head < inner.assembly.head < @assembly.end
}

fn Change.reading(self) -> Reading { Reading { day: @day, hours: @meter, is_from_work: true } }

// Within a day, commissioning comes first, and then the meter decides. At the same reading, an
// assembly is replaced before the parts inside it.
fn Change.turn(self) -> (Day, Bool, Hours, Position) {
  (@day, @kind is not :commissioning, @meter, @assembly.head)
}

pub data History { changes: List<Change>, meter: Meter, setbacks: Setbacks }

pub fn History.new(source: Record, parts: Tree) -> History {
  proved require parts.follows(source)
  claim if succeeds { are_jobs_marked(result.changes) }
  claim if succeeds { are_readings_of(result.meter.readings, source.history) }
  claim if succeeds {
    are_changes_of(result.changes, source.history, parts, source) and are_in_order(result.changes)
  }

  claim if succeeds {
    are_lapses_of(result.setbacks.lapses, source.history, parts, result.changes)
  }

  claim if succeeds {
    are_outages_of(result.setbacks.downtime.outages, source.history, parts)
  }

  // The terms for spares have to be known, even if none has been sold yet.
  _ = source.spare_contract(source.delivered)

  var changes = List<Change>(), readings = List<Reading>()
  var outages = List<Outage>(), lapses = List<Lapse>()
  for done, event in source.history {
    invariant are_lapses_of(lapses, source.history[..done], parts, [])
    invariant are_outages_of(outages, source.history[..done], parts)
    invariant are_changes_of(changes, source.history[..done], parts, source)
    invariant every taken in readings {
      any earlier in source.history[..done] { is_reading_of(taken, earlier) }
    }

    invariant every earlier in source.history[..done] {
      if earlier is :reading(_) {
        any taken in readings { is_reading_of(taken, earlier) }
      }
    }

    match event {
      :commissioning(entry) => changes.push(commissioning(entry, parts))
      :replacement(entry) => changes.push(replacement(entry, parts, source))
      :reading(entry) => readings.push(Reading { day: entry.date.day_number(), hours: entry.hours })
      :breakdown(entry) => outages.push(outage(entry, parts))
      :missed_maintenance(entry) => lapses.append(lapses_of(entry, parts))
    }
  }

  readings.append(changes.map(change => change.reading()))
  prove are_readings_of(readings, source.history)

  changes.sort_by(change => change.turn())
  refuse_rival_entries(changes, parts)
  spec entries = changes
  gather_jobs(edit changes, parts)
  proof gathering_keeps_changes(entries, changes, source, parts)

  spec recorded = lapses
  for edit lapse in lapses { end_at_replacement(edit lapse, changes) }
  proof settling_keeps_lapses(recorded, lapses, source.history, parts, changes)
  setbacks = Setbacks { downtime: Downtime(outages), lapses }
  History { changes, meter: Meter(readings), setbacks }
}

// Turns each replacement that a larger one includes into a part of that job.
fn gather_jobs(edit changes: [Change], parts: Tree) {
  proved require are_in_order(changes) and are_nested(changes)
  proved require every change in changes { change.kind is not :part_of_job(_) }
  claim if succeeds { are_gathered(changes, old changes, changes.size) }

  if changes.is_empty() { return }

  // The order puts each job's outermost entry first, and the rest of the job right after it.
  var job: Size = 0
  for at in 1..changes.size {
    invariant job < at and changes[job] == (old changes)[job]
    invariant are_gathered(changes, old changes, at)
    invariant every done in 0..at {
      every next in at..changes.size {
        if (old changes)[next].is_part_of((old changes)[done]) {
          (old changes)[next].is_part_of((old changes)[job])
        }
      }
    }

    if changes[job].includes(changes[at]) and changes[at].kind is :replacement(inner) {
      refuse_billing_unlike_job(changes[at], changes[job], parts)
      changes[at].kind = :part_of_job(inner.new_supplier)
    } else {
      job = at
    }
  }
}

fn commissioning(entry: record.Commissioning, parts: Tree) -> Change {
  Change {
    day: entry.date.day_number(),
    meter: entry.hours,
    assembly: parts.find(entry.part),
    kind: :commissioning,
  }
}

fn replacement(entry: record.Replacement, parts: Tree, source: Record) -> Change {
  reported = entry.reported else entry.date
  if reported > entry.date { fail Problem.replaced_before_report(entry.part, entry.date) }
  if entry.supplier is some(supplier) and supplier.delivered > entry.date {
    fail Problem.used_before_delivery(entry.part, entry.date)
  }

  new_supplier = entry.supplier.map(supplier => source.supplier_contract(supplier))
  assembly = parts.find(entry.part)
  repair = Repair { reported: reported.day_number(), new_supplier, bill: bill_for(entry, source) }
  Change { day: entry.date.day_number(), meter: entry.hours, assembly, kind: :replacement(repair) }
}

fn bill_for(entry: record.Replacement, source: Record) -> Bill? {
  match try entry.billing {
    :goodwill => :goodwill
    :paid => :paid(
      source.spare_contract(entry.date)
        else fail Problem.paid_without_spare_sales(entry.part, entry.date)
    )
  }
}

// A history may be in any order, so if two replacements have the same turn, nothing says whose
// spare stayed in, or who paid for it. `changes` has to be sorted by turn.
fn refuse_rival_entries(changes: [Change], parts: Tree) {
  for at in 1..changes.size {
    change = changes[at]
    if change.turn() == changes[at - 1].turn()
        and change.kind is :replacement(repair)
        and changes[at - 1].kind is :replacement(rival) {
      id = parts.nodes[change.assembly.head].id
      date = Date.from_day_number(change.day)
      if repair.new_supplier != rival.new_supplier {
        fail Problem.rival_spares(id, date, change.meter)
      }

      if repair.bill != rival.bill { fail Problem.rival_billing(id, date, change.meter) }
    }
  }
}

// A job is billed as a whole, by its outermost entry.
fn refuse_billing_unlike_job(inner: Change, job: Change, parts: Tree) {
  if inner.bill() is not none and inner.bill() != job.bill() {
    fail Problem.billing_unlike_job(
      parts.nodes[inner.assembly.head].id,
      Date.from_day_number(inner.day),
      parts.nodes[job.assembly.head].id,
    )
  }
}

fn outage(entry: record.Breakdown, parts: Tree) -> Outage {
  first = entry.date.day_number()
  last = entry.last_day?.day_number() else calendar.last_day
  if last < first { fail Problem.breakdown_ends_early(entry.date) }
  Outage { assembly: parts.find(entry.stopped), first, last }
}

fn lapses_of(entry: record.MissedMaintenance, parts: Tree) -> List<Lapse> {
  claim if succeeds {
    result.size == entry.parts.size
      and every at, id in entry.parts { is_lapse_of(result[at], entry, id, parts, []) }
  }

  if entry.parts.is_empty() { fail Problem.maintenance_without_parts(entry.date) }
  if entry.made_up is some(done) and done <= entry.date {
    fail Problem.maintenance_in_time(entry.date)
  }

  if entry.waived is some(agreed) and agreed < entry.date {
    fail Problem.waived_before_due(entry.date, agreed)
  }

  due = entry.date.day_number()
  last = entry.made_up?.day_number() else calendar.last_day
  made_up = entry.made_up?.day_number() else (calendar.last_day + 1)
  waived = entry.waived?.day_number() else calendar.last_day
  entry.parts.map(id => Lapse { assembly: parts.find(id), due, last, made_up, waived })
}

// A new assembly doesn't owe the old one's maintenance.
fn end_at_replacement(edit lapse: Lapse, changes: [Change]) {
  claim is_settled(lapse, old lapse, changes)

  for change in changes {
    if change.kind is not :commissioning
        and change.assembly.has(lapse.assembly.head)
        and change.day >= lapse.due {
      lapse.last = min(lapse.last, change.day)
    }
  }
}
