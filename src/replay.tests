// Checks the rules on the random machines of generators.tests.
import random
import time { Date }
import ./generators {
  answers, bill_some, days, ids_in, ids_inside, nth_day, parts_in, pick, random_event,
  random_inner_entries, random_record, random_replacement, record_with_few_purchases,
  record_with_many_waivers, record_with_repairs_at_hour_limits, record_with_services_at_visits,
  replacements_in, with_entries, with_fewer_waivers,
}
import ./machine { Answer, Fault, Machine }
import ./model { Model }
import ./record { Event, MissedMaintenance, Part, Reading, Record, Replacement, Supplier }
import ./warranty { Status }

// The answers agree with the model's.

// Compares a part at a time, so that a failure shows just the one that differs.
fn expect_same(answer: Answer, expected: Answer) {
  expect Answer { ..answer, parts: [] } == Answer { ..expected, parts: [] }
  expect answer.parts.map(part => part.id) == expected.parts.map(part => part.id)
  for at, part in answer.parts {
    expect (answer.reported, part) == (answer.reported, expected.parts[at])
  }
}

fn expect_same_as_model(source: Record) {
  replayed = Machine(source)
  var lived = Model(source)
  for reported in nth_day(-1).through(nth_day(days)) {
    expect_same(replayed.coverage(Fault { reported }), lived.live(Fault { reported }))
  }
}

test "every part agrees with the model on every day" (seed: u64) {
  expect_same_as_model(random_record(seed))
}

test "parts and spares from the same deliveries agree with the model" (seed: u64) {
  expect_same_as_model(record_with_few_purchases(seed))
}

test "waived maintenance agrees with the model" (seed: u64) {
  expect_same_as_model(record_with_many_waivers(seed))
}

test "parts that are replaced as their hours run out agree with the model" (seed: u64) {
  expect_same_as_model(record_with_repairs_at_hour_limits(seed))
}

test "maintenance that's made up as warranties enter service agrees with the model" (seed: u64) {
  expect_same_as_model(record_with_services_at_visits(seed))
}

fn has_fewer_hours_later(source: Record, today: Date, hours: Int) -> Bool {
  source.history.any(event => match event {
    :commissioning(entry) => entry.date > today and entry.hours < hours
    :reading(entry) => entry.date > today and entry.hours < hours
    :replacement(entry) => entry.date > today and entry.hours < hours
    else => false
  })
}

// Returns the event as it would have been on file at the end of `today`.
fn as_known(event: Event, today: Date) -> Event? {
  var known = event
  began = match edit known {
    :commissioning(entry) => entry.date
    :reading(entry) => entry.date
    :replacement(entry) => entry.date
    :breakdown(entry) => {
      if entry.last_day is some(end) and end > today { entry.last_day = none }
      entry.date
    }
    :missed_maintenance(entry) => {
      if entry.made_up is some(end) and end > today { entry.made_up = none }
      if entry.waived is some(agreed) and agreed > today { entry.waived = none }
      entry.date
    }
  }

  if began <= today { known } else { none }
}

test "a question about one part, or with its own hours, agrees with the model" (seed: u64) {
  source = random_record(seed)
  replayed = Machine(source)
  ids = ids_in(source.machine)
  var lived = Model(source), rng = random.new(~seed)
  for reported in nth_day(-1).through(nth_day(days)) {
    if rng.chance(0.1) {
      // The hours may be below those that the record has for the same day, but not an earlier
      // day's.
      earlier = lived.meter()
      more = pick(edit rng, [0, rng.below(20), rng.below(600)])
      fault = Fault {
        reported,
        part: if rng.chance(0.8) { pick(edit rng, ids) } else { none },
        hours: if rng.chance(0.7) { earlier + more } else { none },
      }

      var asked = copy lived
      if fault.hours is some(hours) and has_fewer_hours_later(source, reported, hours) {
        expect replayed.coverage(fault) fails :hours_above_later(_, _, _)
        history = source.history.filter_map(event => as_known(event, reported))
        expect_same(Machine(Record { ..source, history }).coverage(fault), asked.live(fault))
      } else {
        expect_same(replayed.coverage(fault), asked.live(fault))
      }

      if earlier > 0 {
        too_few = Fault { ..fault, hours: earlier - 1 }
        expect replayed.coverage(too_few) fails :meter_runs_backward(_, _, _)
      }
    }

    _ = lived.live(Fault { reported })
  }
}

// Neither later events nor the order of the entries change an answer.

test "nothing that happens after a report changes its answer" (seed: u64, offset: u8) {
  last = Int(offset) % days
  source = random_record(seed)
  known = source.history.filter_map(event => as_known(event, nth_day(last)))
  expect answers(Record { ..source, history: known }, last) == answers(source, last)
}

test "once the meter is read for a fault, no repair that day changes the answer" (seed: u64) {
  var source = random_record(seed), rng = random.new(~seed)
  offset = rng.below(days)
  fault = Fault { reported: nth_day(offset) }
  source.history.push(:reading(Reading { date: fault.reported, hours: offset * 10 }))
  var unrepaired = copy source
  unrepaired.history.retain(
    event => not (event is :replacement(entry) and entry.date == fault.reported)
  )
  expect_same(Machine(source).coverage(fault), Machine(unrepaired).coverage(fault))
}

test "listing every breakdown twice, and the history backward, changes nothing" (seed: u64) {
  source = random_record(seed)
  doubled = source.history.reversed() + source.history.filter(event => event is :breakdown(_))
  expect answers(Record { ..source, history: doubled }) == answers(source)
}

fn has_rival_spares(source: Record) -> Bool {
  var spares = Map<(Text, Int, Int), terms.Contract?>()
  for event in source.history {
    :replacement(entry) = event else continue
    fitting = (entry.part, entry.date.day_number(), entry.hours)
    contract = entry.supplier.map(supplier => source.supplier_contract(supplier))
    if spares.get_or_insert(fitting, contract) != contract { return true }
  }

  false
}

// The meter stands still during a repair, so that many events can have the same day and hours.
test "events that tie mean the same in any order, or are refused" (seed: u64) {
  var source = random_record(seed), rng = random.new(~seed)
  tick = rng.below(days * 10)
  for _ in 0..rng.between(2, 12) {
    source.history.push(random_event(edit rng, ids_in(source.machine), tick))
  }

  // The record's own replacement at that reading, if any, is unbilled like the new ones.
  for edit event in source.history {
    if edit event is :replacement(entry) and entry.hours == tick { entry.billing = none }
  }

  backward = Record { ..source, history: source.history.reversed() }
  if has_rival_spares(source) {
    expect Machine(source) fails :rival_spares(_, _, _)
    expect Machine(backward) fails :rival_spares(_, _, _)
  } else {
    expect answers(backward) == answers(source)
    expect_same_as_model(source)
  }
}

fn is_billed_unlike_job(source: Record, entry: Replacement, ties: [Replacement]) -> Bool {
  jobs = ties.filter(job => ids_inside(source, job.part).has(entry.part))
  outermost = jobs.max_by(job => ids_inside(source, job.part).size) else return false
  entry.billing is not none and entry.billing != outermost.billing
}

test "billed entries that tie mean the same in any order, or are refused" (seed: u64) {
  var source = random_record(seed), rng = random.new(~seed)
  tick = rng.below(days * 10)
  var ties = List<Event>()
  for _ in 0..rng.between(2, 5) {
    ties.push(
      :replacement(random_replacement(edit rng, pick(edit rng, ids_in(source.machine)), tick))
    )
  }

  bill_some(edit rng, edit ties, pick(edit rng, [0.3, 1.0]))
  source.history.append(ties)
  for edit event in source.history {
    if edit event is :replacement(entry) and entry.hours == tick { entry.supplier = none }
  }

  backward = Record { ..source, history: source.history.reversed() }
  entries = replacements_in(source).filter(entry => entry.hours == tick)
  if entries.any(a => entries.any(b => a.part == b.part and a.billing != b.billing)) {
    expect Machine(each(source, backward)) fails :rival_billing(_, _, _)
  } else if entries.any(entry => is_billed_unlike_job(source, entry, entries)) {
    expect Machine(each(source, backward)) fails :billing_unlike_job(_, _, _)
  } else {
    expect answers(backward) == answers(source)
    expect_same_as_model(source)
  }
}

// The customer gets neither less nor more than the contract gives.

fn covers_no_less(status: Status?, other: Status?) -> Bool {
  some(:covered(least)) = other else return true
  status is some(:covered(left))
    and left.until >= least.until
    and (left.hours_left else Int.max_value()) >= (least.hours_left else Int.max_value())
}

// Returns each day's answer, and then the one at the same hours if the replacements that
// `is_left_out` picks had only been readings.
fn answers_with_and_without(
  source: Record,
  is_left_out: fn(Replacement) -> Bool,
) -> List<(Answer, Answer)> {
  var unrepaired = copy source
  for edit event in unrepaired.history {
    if event is :replacement(entry) and is_left_out(entry) {
      event = :reading(Reading { date: entry.date, hours: entry.hours })
    }
  }

  with_repairs = Machine(source)
  without_repairs = Machine(unrepaired)
  nth_day(-1).through(nth_day(days)).map(reported => {
    repaired = with_repairs.coverage(Fault { reported })
    same_fault = Fault { reported, hours: repaired.meter?.hours }
    (repaired, without_repairs.coverage(same_fault))
  })
}

test "the customer would never have been better off without the replacements" (seed: u64) {
  for (repaired, unrepaired) in answers_with_and_without(random_record(seed), _ => true) {
    for at, part in unrepaired.parts {
      expect covers_no_less(repaired.parts[at].customer?.status, part.customer?.status)
    }
  }
}

fn days_sold(source: Record, id: Text) -> List<Date> {
  replacements_in(source)
    .filter(entry => entry.billing == :paid)
    .filter(entry => entry.part == id or ids_inside(source, entry.part).has(id))
    .map(entry => entry.date)
}

test "a spare warranty is from the last sale, and no free replacement cuts it short" (seed: u64) {
  source = random_record(seed)
  sales = Map.of(ids_in(source.machine), id => (id, days_sold(source, id)))
  for (repaired, sales_only) in answers_with_and_without(source, entry => entry.billing != :paid) {
    reported = repaired.reported
    for at, part in sales_only.parts {
      spare = repaired.parts[at].spare
      sold = (sales.get(part.id) else panic("it's known")).filter(on => on < reported).max()
      expect spare?.sold == if part.customer is none { none } else { sold }
      expect covers_no_less(spare?.status, part.spare?.status)
    }
  }
}

test "a waiver never takes a covered day or hour from the customer" (seed: u64, choice: u64) {
  source = record_with_many_waivers(seed)
  waived = answers(source)
  for at, part in answers(with_fewer_waivers(source, choice)) {
    expect covers_no_less(waived[at].customer?.status, part.customer?.status)
    expect covers_no_less(waived[at].spare?.status, part.spare?.status)
  }
}

test "the customer is never promised a day past the record's final limit" (seed: u64) {
  source = random_record(seed)
  limit = source.delivered.plus_months(source.final_limit.months) else panic("it's near")
  for part in answers(source) {
    if part.customer?.status is some(:covered(left)) { expect left.until <= limit }
  }
}

// No maintenance is missed, since a replacement would settle that.
test "to the machine's warranty, a billed replacement is only a reading" (seed: u64) {
  var source = random_record(seed)
  source.history.retain(event => event is not :missed_maintenance(_))

  // A day's own reading would hide the hours of its work.
  for event in copy source.history {
    if event is :replacement(entry) and entry.billing is not none {
      source.history.push(:reading(Reading { date: entry.date, hours: entry.hours }))
    }
  }

  var unrepaired = copy source
  unrepaired.history.retain(
    event => not (event is :replacement(entry) and entry.billing is not none)
  )
  expect answers(source).map(part => part.customer)
    == answers(unrepaired).map(part => part.customer)
}

test "missing an assembly's maintenance changes nothing outside it" (seed: u64, offset: u8) {
  source = random_record(seed)
  var rng = random.new(~seed)
  assembly = pick(edit rng, parts_in(source.machine))
  inside = ids_in(assembly)
  missed = MissedMaintenance { date: nth_day(Int(offset) % days), parts: [assembly.id] }
  neglected = answers(Record { ..source, history: source.history + [:missed_maintenance(missed)] })
  for at, part in answers(source) { expect inside.has(part.id) or neglected[at] == part }
}

// The customer's coverage and the claims against suppliers are kept apart.

fn remove_suppliers(edit part: Part) {
  part.supplier = none
  for edit inner in part.parts { remove_suppliers(edit inner) }
}

fn exclude(edit part: Part) {
  part.terms = none
  part.excluded = true
  for edit inner in part.parts { exclude(edit inner) }
}

test "the customer's coverage and the supplier's don't depend on each other" (seed: u64) {
  source = random_record(seed)
  var unsupplied = copy source, excluded = copy source
  exclude(edit excluded.machine)
  remove_suppliers(edit unsupplied.machine)
  for edit event in unsupplied.history {
    if edit event is :replacement(entry) { entry.supplier = none }
  }

  both = answers(source)
  expect answers(unsupplied).map(part => (part.customer, part.spare))
    == both.map(part => (part.customer, part.spare))
  expect answers(excluded).map(part => part.supplier) == both.map(part => part.supplier)
}

test "billing never changes a claim against a supplier" (seed: u64) {
  source = record_with_few_purchases(seed)
  var unbilled = copy source
  for edit event in unbilled.history {
    if edit event is :replacement(entry) { entry.billing = none }
  }

  expect answers(source).map(part => part.supplier) == answers(unbilled).map(part => part.supplier)
}

test "a waiver never changes a claim against a supplier" (seed: u64, choice: u64) {
  source = record_with_many_waivers(seed)
  expect answers(source).map(part => part.supplier)
    == answers(with_fewer_waivers(source, choice)).map(part => part.supplier)
}

test "an entry inside a replaced assembly does nothing but name a supplier" (seed: u64) {
  source = random_record(seed)
  var rng = random.new(~seed)
  entries = random_inner_entries(edit rng, source)
  detailed = with_entries(edit rng, source, entries)
  plain = answers(source)
  for at, part in answers(detailed) {
    expect part.customer == plain[at].customer and part.spare == plain[at].spare
  }

  unnamed = entries.filter(entry => entry.supplier is none)
  expect answers(with_entries(edit rng, source, unnamed)) == plain
  expect_same_as_model(detailed)
}

test "once an assembly is replaced, it doesn't matter who sold the old one's spares" (seed: u64) {
  source = record_with_few_purchases(seed)
  original = Machine(source)
  stranger = Supplier { name: "stranger", terms: "a", delivered: nth_day(0), starts: :delivery }
  for event in source.history {
    :replacement(job) = event else continue
    inside = ids_inside(source, job.part)
    var resold = copy source
    for edit earlier in resold.history {
      :replacement(entry) = edit earlier else continue
      if entry.supplier is not none and entry.hours < job.hours and inside.has(entry.part) {
        entry.supplier = stranger
      }
    }

    if resold.history == source.history { continue }
    changed = Machine(resold)
    for offset in job.hours / 10 + 1..=days {
      fault = Fault { reported: nth_day(offset) }
      expect_same(original.coverage(fault), changed.coverage(fault))
    }
  }
}
