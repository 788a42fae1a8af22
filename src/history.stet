// A record's events, checked against the tree and put in order.
part proofs/history

import time { Date }
import ./calendar { Day, Hours }
import ./downtime { Downtime, Outage }
import ./maintenance { Lapse }
import ./meter { Meter, Reading }
import ./places { reading_of }
import ./problem { Problem }
import ./record { Event, Record }
import ./terms { Contract }
import ./tree { Assembly, Node, Position, Tree }
import ./warranty { Occasion, Setbacks }

// An event that changes warranties, and so has to be replayed.
pub data Change {
  day: Day,
  meter: Hours,
  assembly: Assembly,
  kind: ChangeKind,
  bill: Bill? = none,  // Only a replacement has one.
}

pub type ChangeKind = commissioning | replacement(reported: Day, new_supplier: Contract?)

// A replacement's `billing`, with the contract that paying buys.
pub type Bill = paid(Contract) | goodwill

pub fn Change.occasion(self, part: Position) -> Occasion {
  Occasion { part, day: @day, meter: @meter }
}

// Says whether this replaces an assembly around `inner`, on the same day and at the same hours.
fn Change.includes(self, inner: Change) -> Bool {
  @kind is :replacement(_, _)
    and @day == inner.day
    and @meter == inner.meter
    and @assembly.head < inner.assembly.head < @assembly.end
}

fn Change.reading(self) -> Reading { Reading { day: @day, hours: @meter, is_from_work: true } }

// Within a day, commissioning comes first, and then the meter decides. At the same reading, an
// assembly is replaced before the parts inside it.
fn Change.turn(self) -> (Day, Bool, Hours, Position) {
  (@day, @kind is not :commissioning, @meter, @assembly.head)
}

pub data History { changes: List<Change>, meter: Meter, setbacks: Setbacks }

pub fn History.new(source: Record, parts: Tree) -> History {
  claim if succeeds { are_readings_of(result.meter.readings, source.history) }
  claim if succeeds {
    are_changes_of(result.changes, source.history, parts, source) and are_in_order(result.changes)
  }

  claim if succeeds {
    are_lapses_of(result.setbacks.lapses, source.history, parts, result.changes)
  }

  claim if succeeds {
    are_outages_of(result.setbacks.downtime.outages, source.history, parts)
  }

  // The terms for spares have to be known, even if none has been sold yet.
  _ = source.spare_contract(source.delivered)

  var changes = List<Change>(), readings = List<Reading>()
  var outages = List<Outage>(), lapses = List<Lapse>()
  for done, event in source.history {
    invariant are_lapses_of(lapses, source.history[..done], parts, [])
    invariant are_outages_of(outages, source.history[..done], parts)
    invariant are_changes_of(changes, source.history[..done], parts, source)
    invariant every taken in readings {
      any earlier in source.history[..done] { is_reading_of(taken, earlier) }
    }

    invariant every earlier in source.history[..done] {
      if earlier is :reading(_) {
        any taken in readings { is_reading_of(taken, earlier) }
      }
    }

    match event {
      :commissioning(entry) => changes.push(commissioning(entry, parts))
      :replacement(entry) => changes.push(replacement(entry, parts, source))
      :reading(entry) => readings.push(Reading { day: entry.date.day_number(), hours: entry.hours })
      :breakdown(entry) => outages.push(outage(entry, parts))
      :missed_maintenance(entry) => lapses.append(lapses_of(entry, parts))
    }
  }

  readings.append(changes.map(change => change.reading()))
  prove are_readings_of(readings, source.history)

  changes.sort_by(change => change.turn())
  refuse_rival_entries(changes, parts)
  refuse_billing_unlike_job(changes, parts)
  spec recorded = lapses
  for edit lapse in lapses { end_at_replacement(edit lapse, changes) }
  proof settling_keeps_lapses(recorded, lapses, source.history, parts, changes)
  setbacks = Setbacks { downtime: Downtime(outages), lapses }
  History { changes, meter: Meter(readings), setbacks }
}

// Says of each change whether it's part of a larger job, which replaces an assembly around it on
// the same day and at the same hours.
pub fn History.mark_parts_of_jobs(self) -> List<Bool> {
  proved require are_in_order(@changes)
  proved require every outer in @changes {
    outer.assembly.head < outer.assembly.end and every inner in @changes {
      if outer.assembly.has(inner.assembly.head) { inner.assembly.end <= outer.assembly.end }
    }
  }

  claim result.size == @changes.size and every at, change in @changes {
    if change.kind is :replacement(_, _) {
      result[at] == any job in @changes { change.is_part_of(job) }
    }
  }

  var marks = List<Bool>(), current: Change? = none
  for done, change in @changes {
    invariant if current is some(job) { @changes[..done].has(job) }
    invariant every at in 0..done {
      every next in done..@changes.size {
        if @changes[next].is_part_of(@changes[at]) {
          current is some(job) and @changes[next].is_part_of(job)
        }
      }
    }

    is_part_of_job = current is some(job) and job.includes(change)
    marks.push(is_part_of_job)
    if not is_part_of_job { current = change }
  }

  marks
}

fn commissioning(entry: record.Commissioning, parts: Tree) -> Change {
  Change {
    day: entry.date.day_number(),
    meter: entry.hours,
    assembly: parts.find(entry.part),
    kind: :commissioning,
  }
}

fn replacement(entry: record.Replacement, parts: Tree, source: Record) -> Change {
  reported = entry.reported else entry.date
  if reported > entry.date { fail Problem.replaced_before_report(entry.part, entry.date) }
  if entry.supplier is some(supplier) and supplier.delivered > entry.date {
    fail Problem.used_before_delivery(entry.part, entry.date)
  }

  new_supplier = entry.supplier.map(supplier => source.supplier_contract(supplier))
  Change {
    day: entry.date.day_number(),
    meter: entry.hours,
    assembly: parts.find(entry.part),
    kind: :replacement(reported.day_number(), new_supplier),
    bill: bill_for(entry, source),
  }
}

fn bill_for(entry: record.Replacement, source: Record) -> Bill? {
  match try entry.billing {
    :goodwill => :goodwill
    :paid => :paid(
      source.spare_contract(entry.date)
        else fail Problem.paid_without_spare_sales(entry.part, entry.date)
    )
  }
}

// A history may be in any order, so if two replacements have the same turn, nothing says whose
// spare stayed in, or who paid for it. `changes` has to be sorted by turn.
fn refuse_rival_entries(changes: [Change], parts: Tree) {
  for at in 1..changes.size {
    change = changes[at]
    if change.turn() == changes[at - 1].turn()
        and change.kind is :replacement(_, supplier)
        and changes[at - 1].kind is :replacement(_, rival) {
      id = parts.nodes[change.assembly.head].id
      date = Date.from_day_number(change.day)
      if supplier != rival { fail Problem.rival_spares(id, date, change.meter) }
      if change.bill != changes[at - 1].bill { fail Problem.rival_billing(id, date, change.meter) }
    }
  }
}

// A job is billed as a whole, by its outermost entry. `changes` has to be sorted by turn.
fn refuse_billing_unlike_job(changes: [Change], parts: Tree) {
  var job = changes.first() else return
  for change in changes {
    if not job.includes(change) {
      job = change
    } else if change.bill is not none and change.bill != job.bill {
      fail Problem.billing_unlike_job(
        parts.nodes[change.assembly.head].id,
        Date.from_day_number(change.day),
        parts.nodes[job.assembly.head].id,
      )
    }
  }
}

fn outage(entry: record.Breakdown, parts: Tree) -> Outage {
  first = entry.date.day_number()
  last = entry.last_day?.day_number() else calendar.last_day
  if last < first { fail Problem.breakdown_ends_early(entry.date) }
  Outage { assembly: parts.find(entry.stopped), first, last }
}

fn lapses_of(entry: record.MissedMaintenance, parts: Tree) -> List<Lapse> {
  claim if succeeds {
    result.size == entry.parts.size
      and every at, id in entry.parts { is_lapse_of(result[at], entry, id, parts, []) }
  }

  if entry.parts.is_empty() { fail Problem.maintenance_without_parts(entry.date) }
  if entry.made_up is some(done) and done <= entry.date {
    fail Problem.maintenance_in_time(entry.date)
  }

  if entry.waived is some(agreed) and agreed < entry.date {
    fail Problem.waived_before_due(entry.date, agreed)
  }

  due = entry.date.day_number()
  last = entry.made_up?.day_number() else calendar.last_day
  made_up = entry.made_up?.day_number() else (calendar.last_day + 1)
  waived = entry.waived?.day_number() else calendar.last_day
  entry.parts.map(id => Lapse { assembly: parts.find(id), due, last, made_up, waived })
}

// A new assembly doesn't owe the old one's maintenance.
fn end_at_replacement(edit lapse: Lapse, changes: [Change]) {
  claim is_settled(lapse, old lapse, changes)

  for change in changes {
    if change.kind is :replacement(_, _)
        and change.assembly.has(lapse.assembly.head)
        and change.day >= lapse.due {
      lapse.last = min(lapse.last, change.day)
    }
  }
}
