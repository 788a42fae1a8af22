// Why a record is refused. If it has several faults, `Machine.new` names the first in this order:
//
// 1. A fault in the parts, which `Tree.new` finds.
// 2. `refuse_early_dates`, over the whole history.
// 3. `refuse_unknown_spare_terms`.
// 4. For each event in turn, `refuse_unsound_entry`, and then any terms, part or `spare_sales` that
//    `History.new` looks up for it and doesn't find.
// 5. `refuse_rival_entries`, and then `refuse_billing_unlike_job`.
// 6. A meter that runs backward, which `Meter.new` finds.
// 7. `refuse_use_before_delivery` for each commissioning and its parts' suppliers. That's called by
//    the replay, since only it knows whose part is fitted by then.
import time { Date }
import ./calendar { Day }
import ./history { Change }
import ./places { has_delivery_by, has_possible_dates }
import ./problem { Problem }
import ./record { Event, MissedMaintenance, Record, Replacement }
import ./tree { Tree }

// Nothing can happen to what hasn't been delivered, so an earlier date has to be a mistake.
pub fn refuse_early_dates(source: Record, parts: Tree) {
  proved require parts.follows(source)
  claim succeeds == every event in source.history { has_possible_dates(source, event) }

  first = first_delivery(source, parts)
  for event in source.history {
    match event {
      :reading(_) => {}
      :commissioning(entry) => refuse_use_before_delivery(
        entry.part,
        entry.date.day_number(),
        source.delivered.day_number(),
      )
      :breakdown(entry) => if entry.date < source.delivered {
        fail Problem.breakdown_before_delivery(entry.date)
      }
      :missed_maintenance(entry) => if entry.date < source.delivered {
        fail Problem.due_before_delivery(entry.date)
      }
      :replacement(entry) => {
        if entry.billing == :paid and entry.date < source.delivered {
          fail Problem.paid_before_delivery(entry.part, entry.date)
        }

        if entry.date.day_number() < first {
          fail Problem.replaced_before_any_delivery(entry.part, entry.date)
        }

        if entry.reported is some(reported) and reported.day_number() < first {
          fail Problem.reported_before_any_delivery(entry.part, reported)
        }
      }
    }
  }
}

fn first_delivery(source: Record, parts: Tree) -> Day {
  proved require parts.follows(source)
  claim has_delivery_by(source, result) and not has_delivery_by(source, result - 1)

  var first = source.delivered.day_number()
  for node in parts.nodes {
    if node.supplier is some(contract) { first = min(first, contract.delivered) }
  }

  for event in source.history {
    if event is :replacement(entry) and entry.supplier is some(supplier) {
      first = min(first, supplier.delivered.day_number())
    }
  }

  first
}

pub fn refuse_use_before_delivery(id: Str, used: Day, delivered: Day) {
  if used < delivered {
    fail Problem.used_before_delivery(id, Date.from_day_number(used))
  }
}

// The terms for spares have to be known, even if none has been sold yet.
pub fn refuse_unknown_spare_terms(source: Record) {
  if source.spare_sales is some(sales) and not source.terms.has(sales.terms) {
    fail Problem.unknown_terms(sales.terms)
  }
}

// Refuses an entry that makes no sense, whatever else the record says.
pub fn refuse_unsound_entry(event: Event) {
  match event {
    :commissioning(_) | :reading(_) => {}
    :breakdown(entry) => if entry.last_day is some(last) and last < entry.date {
      fail Problem.breakdown_ends_early(entry.date)
    }
    :replacement(entry) => refuse_unsound_replacement(entry)
    :missed_maintenance(entry) => refuse_unsound_maintenance(entry)
  }
}

fn refuse_unsound_replacement(entry: Replacement) {
  if entry.reported is some(reported) and reported > entry.date {
    fail Problem.replaced_before_report(entry.part, entry.date)
  }

  if entry.supplier is some(supplier) {
    refuse_use_before_delivery(entry.part, entry.date.day_number(), supplier.delivered.day_number())
  }
}

fn refuse_unsound_maintenance(entry: MissedMaintenance) {
  if entry.parts.is_empty() { fail Problem.maintenance_without_parts(entry.date) }
  if entry.made_up is some(done) and done <= entry.date {
    fail Problem.maintenance_in_time(entry.date)
  }

  if entry.waived is some(agreed) and agreed < entry.date {
    fail Problem.waived_before_due(entry.date, agreed)
  }
}

// A history may be in any order, so if two replacements have the same turn, nothing says whose
// spare stayed in, or who paid for it. `changes` has to be sorted by turn.
pub fn refuse_rival_entries(changes: [Change], parts: Tree) {
  for at in 1..changes.size {
    change = changes[at]
    if change.turn() == changes[at - 1].turn()
        and change.kind is :replacement(repair)
        and changes[at - 1].kind is :replacement(rival) {
      id = parts.nodes[change.assembly.head].id
      date = Date.from_day_number(change.day)
      if repair.new_supplier != rival.new_supplier {
        fail Problem.rival_spares(id, date, change.meter)
      }

      if repair.bill != rival.bill { fail Problem.rival_billing(id, date, change.meter) }
    }
  }
}

// A job is billed as a whole, by its outermost entry.
pub fn refuse_billing_unlike_job(inner: Change, job: Change, parts: Tree) {
  if inner.bill() is not none and inner.bill() != job.bill() {
    fail Problem.billing_unlike_job(
      parts.nodes[inner.assembly.head].id,
      Date.from_day_number(inner.day),
      parts.nodes[job.assembly.head].id,
    )
  }
}
