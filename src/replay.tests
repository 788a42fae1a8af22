// Checks the rules on random machines. Their warranties last a month or two, so that the events
// often fall on the same day or on a warranty's last.
import random { Rng }
import time { Date }
import ./helpers { date }
import ./machine { Answer, Fault, Machine, PartCoverage }
import ./model { Model }
import ./record {
  Billing, SpareSales, Breakdown, Commissioning, Event, MissedMaintenance, Part, Reading, Record,
  Replacement, Supplier,
}
import ./terms { BreakdownRule, MaintenanceRule, Period, ReplacementRule, Start, Terms }
import ./warranty { Status }

const terms_names: List<Text> = ["a", "b", "c"]
const days = 130

fn nth_day(offset: Int) -> Date { date("2024-01-25").plus_days(offset) else panic("it's near") }

fn pick<T: Copy>(edit rng: Rng, choices: [T]) -> T { choices[rng.below(choices.size)] }

fn random_period(edit rng: Rng, scale: Int) -> Period {
  Period {
    months: rng.between(scale, 2 * scale),
    hours: if rng.chance(0.5) { rng.between(200, 600) * scale } else { none },
  }
}

fn random_terms(edit rng: Rng) -> Terms {
  rules: List<ReplacementRule> = [:inherit, :restart, :at_least(random_period(edit rng, 1))]
  Terms {
    period: random_period(edit rng, 1),
    on_breakdown: pick(edit rng, BreakdownRule.all),
    on_replacement: pick(edit rng, rules),
    on_missed_maintenance: pick(edit rng, MaintenanceRule.all),
  }
}

fn random_supplier(edit rng: Rng, needed_by: Int) -> Supplier? {
  if rng.chance(0.6) { return none }
  Supplier {
    name: "supplier {rng.below(3)}",
    terms: pick(edit rng, terms_names),
    delivered: nth_day(needed_by - rng.below(20)),
    starts: pick(edit rng, Start.all),
    final_limit: if rng.chance(0.5) { random_period(edit rng, 2) } else { none },
  }
}

fn part_id(number: Int) -> Text { "part {number}" }

// Returns part `number` and all that's inside it. `parents` has each part's assembly.
fn random_part(edit rng: Rng, number: Int, parents: [Int?]) -> Part {
  var parts = List<Part>()
  for inner, parent in parents {
    if parent == number { parts.push(random_part(edit rng, inner, parents)) }
  }

  rng.shuffle(edit parts)
  has_terms = rng.chance(if number == 0 { 0.95 } else { 0.4 })
  Part {
    id: part_id(number),
    name: if rng.chance(0.5) { "name {number}" } else { none },
    terms: if has_terms { pick(edit rng, terms_names) } else { none },
    excluded: not has_terms and (number == 0 or rng.chance(0.1)),
    commissioned_separately: rng.chance(0.1),
    supplier: random_supplier(edit rng, 0),
    parts,
  }
}

// The tree may have any shape, from one flat assembly to a single chain.
fn random_tree(edit rng: Rng) -> Part {
  var parents: List<Int?> = [none]
  for number in 1..rng.between(1, 10) {
    parents.push(if rng.chance(0.3) { number - 1 } else { rng.below(number) })
  }

  random_part(edit rng, 0, parents)
}

fn parts_in(part: Part) -> List<Part> { [part] + part.parts.flat_map(inner => parts_in(inner)) }

fn ids_in(part: Part) -> List<Text> { parts_in(part).map(inner => inner.id) }

// `tick` counts the hours that the meter shows, at ten a day.
fn random_event(edit rng: Rng, ids: [Text], tick: Int) -> Event {
  offset = tick / 10
  on = nth_day(offset)
  part = pick(edit rng, ids)
  end: Date? = if rng.chance(0.9) { nth_day(offset + rng.below(12)) } else { none }
  match rng.below(9) {
    0 => :commissioning(Commissioning { date: on, part, hours: tick })
    1 => :reading(Reading { date: on, hours: tick })
    2 => :missed_maintenance(MissedMaintenance {
      date: on,
      parts: if rng.chance(0.8) { [part] } else { [part, pick(edit rng, ids)] },
      made_up: end?.plus_days(1),
    })
    3..=5 => :breakdown(Breakdown { date: on, last_day: end, stopped: part })
    else => :replacement(random_replacement(edit rng, part, tick))
  }
}

fn random_replacement(edit rng: Rng, part: Str, tick: Int) -> Replacement {
  offset = tick / 10
  Replacement {
    date: nth_day(offset),
    part,
    hours: tick,
    reported: if rng.chance(0.8) { nth_day(max(offset - rng.below(8), 0)) } else { none },
    supplier: random_supplier(edit rng, offset),
  }
}

// Gives each replacement a `billing` by this chance.
fn bill_some(edit rng: Rng, edit events: [Event], chance: F64) {
  for edit event in events {
    :replacement(entry) = edit event else continue
    if rng.chance(chance) {
      entry.billing = if rng.chance(0.7) { :paid } else { :goodwill }
    }
  }
}

// Waives each missed maintenance by this chance, before or after it's made up.
fn waive_some(edit rng: Rng, edit events: [Event], chance: F64) {
  for edit event in events {
    :missed_maintenance(entry) = edit event else continue
    if rng.chance(chance) {
      entry.waived = entry.date.plus_days(rng.below(pick(edit rng, [3, 15, 40])))
    }
  }
}

fn random_record(seed: u64) -> Record {
  var rng = random.new(seed)
  whole = random_tree(edit rng)
  ids = ids_in(whole)
  start = rng.below(100)
  var events: List<Event> = [
    :commissioning(Commissioning { date: nth_day(start / 10), part: whole.id, hours: start }),
  ]
  var tick = 0
  while tick < days * 10 {
    tick += if rng.chance(0.3) { 1 } else { rng.between(1, 120) }
    events.push(random_event(edit rng, ids, tick))
  }

  bill_some(edit rng, edit events, pick(edit rng, [0.0, 0.25, 0.5]))
  waive_some(edit rng, edit events, pick(edit rng, [0.0, 0.5]))
  rng.shuffle(edit events)
  Record {
    manufacturer: "Maker",
    delivered: nth_day(0),
    final_limit: random_period(edit rng, 2),
    terms: Map.of(terms_names, name => (name, random_terms(edit rng))),
    spare_sales: SpareSales {
      terms: pick(edit rng, terms_names),
      final_limit: random_period(edit rng, rng.between(1, 2)),
    },
    machine: whole,
    history: events,
  }
}

// Returns each part's coverage on each day, up to and including `last`.
fn answers(source: Record, last: Int = days) -> List<PartCoverage> {
  replayed = Machine(source)
  nth_day(-1)
    .through(nth_day(last))
    .flat_map(reported => replayed.coverage(Fault { reported }).parts)
}

// Compares a part at a time, so that a failure shows just the one that differs.
fn expect_same(answer: Answer, expected: Answer) {
  expect Answer { ..answer, parts: [] } == Answer { ..expected, parts: [] }
  expect answer.parts.map(part => part.id) == expected.parts.map(part => part.id)
  for at, part in answer.parts {
    expect (answer.reported, part) == (answer.reported, expected.parts[at])
  }
}

fn expect_same_as_model(source: Record) {
  replayed = Machine(source)
  var lived = Model(source)
  for reported in nth_day(-1).through(nth_day(days)) {
    expect_same(replayed.coverage(Fault { reported }), lived.live(Fault { reported }))
  }
}

test "every part agrees with the model on every day" (seed: u64) {
  expect_same_as_model(random_record(seed))
}

test "a question about one part, or with its own hours, agrees with the model" (seed: u64) {
  source = random_record(seed)
  replayed = Machine(source)
  ids = ids_in(source.machine)
  var lived = Model(source), rng = random.new(~seed)
  for reported in nth_day(-1).through(nth_day(days)) {
    if rng.chance(0.1) {
      // The hours may be below those that the record has for the same day, but not an earlier
      // day's.
      earlier = lived.meter()
      more = pick(edit rng, [0, rng.below(20), rng.below(600)])
      fault = Fault {
        reported,
        part: if rng.chance(0.8) { pick(edit rng, ids) } else { none },
        hours: if rng.chance(0.7) { earlier + more } else { none },
      }

      var asked = copy lived
      if fault.hours is some(hours) and has_fewer_hours_later(source, reported, hours) {
        expect replayed.coverage(fault) fails :hours_above_later(_, _, _)
        history = source.history.filter_map(event => as_known(event, reported))
        expect_same(Machine(Record { ..source, history }).coverage(fault), asked.live(fault))
      } else {
        expect_same(replayed.coverage(fault), asked.live(fault))
      }

      if earlier > 0 {
        too_few = Fault { ..fault, hours: earlier - 1 }
        expect replayed.coverage(too_few) fails :meter_runs_backward(_, _, _)
      }
    }

    _ = lived.live(Fault { reported })
  }
}

fn has_fewer_hours_later(source: Record, today: Date, hours: Int) -> Bool {
  source.history.any(event => match event {
    :commissioning(entry) => entry.date > today and entry.hours < hours
    :reading(entry) => entry.date > today and entry.hours < hours
    :replacement(entry) => entry.date > today and entry.hours < hours
    else => false
  })
}

// Returns the event as it would have been on file at the end of `today`.
fn as_known(event: Event, today: Date) -> Event? {
  var known = event
  began = match edit known {
    :commissioning(entry) => entry.date
    :reading(entry) => entry.date
    :replacement(entry) => entry.date
    :breakdown(entry) => {
      if entry.last_day is some(end) and end > today { entry.last_day = none }
      entry.date
    }
    :missed_maintenance(entry) => {
      if entry.made_up is some(end) and end > today { entry.made_up = none }
      if entry.waived is some(agreed) and agreed > today { entry.waived = none }
      entry.date
    }
  }

  if began <= today { known } else { none }
}

test "nothing that happens after a report changes its answer" (seed: u64, offset: u8) {
  last = Int(offset) % days
  source = random_record(seed)
  known = source.history.filter_map(event => as_known(event, nth_day(last)))
  expect answers(Record { ..source, history: known }, last) == answers(source, last)
}

test "once the meter is read for a fault, no repair that day changes the answer" (seed: u64) {
  var source = random_record(seed), rng = random.new(~seed)
  offset = rng.below(days)
  fault = Fault { reported: nth_day(offset) }
  source.history.push(:reading(Reading { date: fault.reported, hours: offset * 10 }))
  var unrepaired = copy source
  unrepaired.history.retain(
    event => not (event is :replacement(entry) and entry.date == fault.reported)
  )
  expect_same(Machine(source).coverage(fault), Machine(unrepaired).coverage(fault))
}

test "listing every breakdown twice, and the history backward, changes nothing" (seed: u64) {
  source = random_record(seed)
  doubled = source.history.reversed() + source.history.filter(event => event is :breakdown(_))
  expect answers(Record { ..source, history: doubled }) == answers(source)
}

// The meter stands still during a repair, so that many events can have the same day and hours.
test "events that tie mean the same in any order, or are refused" (seed: u64) {
  var source = random_record(seed), rng = random.new(~seed)
  tick = rng.below(days * 10)
  for _ in 0..rng.between(2, 12) {
    source.history.push(random_event(edit rng, ids_in(source.machine), tick))
  }

  // The record's own replacement at that reading, if any, is unbilled like the new ones.
  for edit event in source.history {
    if edit event is :replacement(entry) and entry.hours == tick { entry.billing = none }
  }

  backward = Record { ..source, history: source.history.reversed() }
  if has_rival_spares(source) {
    expect Machine(source) fails :rival_spares(_, _, _)
    expect Machine(backward) fails :rival_spares(_, _, _)
  } else {
    expect answers(backward) == answers(source)
    expect_same_as_model(source)
  }
}

test "billed entries that tie mean the same in any order, or are refused" (seed: u64) {
  var source = random_record(seed), rng = random.new(~seed)
  tick = rng.below(days * 10)
  var ties = List<Event>()
  for _ in 0..rng.between(2, 5) {
    ties.push(
      :replacement(random_replacement(edit rng, pick(edit rng, ids_in(source.machine)), tick))
    )
  }

  bill_some(edit rng, edit ties, pick(edit rng, [0.3, 1.0]))
  source.history.append(ties)
  for edit event in source.history {
    if edit event is :replacement(entry) and entry.hours == tick { entry.supplier = none }
  }

  backward = Record { ..source, history: source.history.reversed() }
  entries = replacements_in(source).filter(entry => entry.hours == tick)
  if entries.any(a => entries.any(b => a.part == b.part and a.billing != b.billing)) {
    expect Machine(each(source, backward)) fails :rival_billing(_, _, _)
  } else if entries.any(entry => is_billed_unlike_job(source, entry, entries)) {
    expect Machine(each(source, backward)) fails :billing_unlike_job(_, _, _)
  } else {
    expect answers(backward) == answers(source)
    expect_same_as_model(source)
  }
}

fn replacements_in(source: Record) -> List<Replacement> {
  source.history.filter_map(event => if event is :replacement(entry) { entry } else { none })
}

fn is_billed_unlike_job(source: Record, entry: Replacement, ties: [Replacement]) -> Bool {
  jobs = ties.filter(job => ids_inside(source, job.part).has(entry.part))
  outermost = jobs.max_by(job => ids_inside(source, job.part).size) else return false
  entry.billing is not none and entry.billing != outermost.billing
}

// Returns the ids at any depth inside the assembly, without its own.
fn ids_inside(source: Record, assembly: Str) -> List<Text> {
  found = parts_in(source.machine).first_where(part => part.id == assembly) else panic("it's known")
  found.parts.flat_map(inner => ids_in(inner))
}

// Returns entries for some of the parts inside each replaced assembly, with its day and hours.
// Some repeat its billing.
fn random_inner_entries(edit rng: Rng, source: Record) -> List<Replacement> {
  var entries = List<Replacement>()
  for event in source.history {
    :replacement(job) = event else continue
    for id in ids_inside(source, job.part) {
      if not rng.chance(0.4) { continue }
      billing = if rng.chance(0.5) { job.billing } else { none }
      entries.push(Replacement { ..random_replacement(edit rng, id, job.hours), billing })
    }
  }

  entries
}

fn with_entries(edit rng: Rng, source: Record, entries: [Replacement]) -> Record {
  var history = source.history + entries.map(entry => Event.replacement(entry))
  rng.shuffle(edit history)
  Record { ..source, history }
}

test "an entry inside a replaced assembly does nothing but name a supplier" (seed: u64) {
  source = random_record(seed)
  var rng = random.new(~seed)
  entries = random_inner_entries(edit rng, source)
  detailed = with_entries(edit rng, source, entries)
  plain = answers(source)
  for at, part in answers(detailed) {
    expect part.customer == plain[at].customer and part.spare == plain[at].spare
  }

  unnamed = entries.filter(entry => entry.supplier is none)
  expect answers(with_entries(edit rng, source, unnamed)) == plain
  expect_same_as_model(detailed)
}

fn buy_from(edit rng: Rng, edit part: Part, purchases: [Supplier]) {
  if rng.chance(0.6) { part.supplier = pick(edit rng, purchases) }
  for edit inner in part.parts { buy_from(edit rng, edit inner, purchases) }
}

// Returns a record in which many parts and spares are from the same two deliveries of one supplier,
// and many a replacement cites a report on a part that's long gone.
fn record_with_few_purchases(seed: u64) -> Record {
  var source = random_record(seed), rng = random.new(~seed)
  var purchases = List<Supplier>()
  while purchases.size < 2 {
    drawn = random_supplier(edit rng, 0) else continue
    purchases.push(Supplier { ..drawn, name: "regular" })
  }

  source = with_entries(edit rng, source, random_inner_entries(edit rng, source))
  buy_from(edit rng, edit source.machine, purchases)
  for edit event in source.history {
    :replacement(entry) = edit event else continue
    if entry.supplier is not none and rng.chance(0.8) { entry.supplier = pick(edit rng, purchases) }
    if rng.chance(0.5) { entry.reported = nth_day(rng.between(0, entry.hours / 10)) }
  }

  source
}

test "parts and spares from the same deliveries agree with the model" (seed: u64) {
  expect_same_as_model(record_with_few_purchases(seed))
}

test "once an assembly is replaced, it doesn't matter who sold the old one's spares" (seed: u64) {
  source = record_with_few_purchases(seed)
  original = Machine(source)
  stranger = Supplier { name: "stranger", terms: "a", delivered: nth_day(0), starts: :delivery }
  for event in source.history {
    :replacement(job) = event else continue
    inside = ids_inside(source, job.part)
    var resold = copy source
    for edit earlier in resold.history {
      :replacement(entry) = edit earlier else continue
      if entry.supplier is not none and entry.hours < job.hours and inside.has(entry.part) {
        entry.supplier = stranger
      }
    }

    if resold.history == source.history { continue }
    changed = Machine(resold)
    for offset in job.hours / 10 + 1..=days {
      fault = Fault { reported: nth_day(offset) }
      expect_same(original.coverage(fault), changed.coverage(fault))
    }
  }
}

fn has_rival_spares(source: Record) -> Bool {
  var spares = Map<(Text, Int, Int), terms.Contract?>()
  for event in source.history {
    :replacement(entry) = event else continue
    fitting = (entry.part, entry.date.day_number(), entry.hours)
    contract = entry.supplier.map(supplier => source.supplier_contract(supplier))
    if spares.get_or_insert(fitting, contract) != contract { return true }
  }

  false
}

test "the customer is never promised a day past the record's final limit" (seed: u64) {
  source = random_record(seed)
  limit = source.delivered.plus_months(source.final_limit.months) else panic("it's near")
  for part in answers(source) {
    if part.customer?.status is some(:covered(left)) { expect left.until <= limit }
  }
}

test "the customer would never have been better off without the replacements" (seed: u64) {
  source = random_record(seed)
  var unrepaired = copy source
  for edit event in unrepaired.history {
    if event is :replacement(entry) {
      event = :reading(Reading { date: entry.date, hours: entry.hours })
    }
  }

  with_repairs = Machine(source)
  without_repairs = Machine(unrepaired)
  for reported in nth_day(-1).through(nth_day(days)) {
    repaired = with_repairs.coverage(Fault { reported })
    same_fault = Fault { reported, hours: repaired.meter?.hours }
    for at, part in without_repairs.coverage(same_fault).parts {
      expect covers_no_less(repaired.parts[at].customer?.status, part.customer?.status)
    }
  }
}

test "missing an assembly's maintenance changes nothing outside it" (seed: u64, offset: u8) {
  source = random_record(seed)
  var rng = random.new(~seed)
  assembly = pick(edit rng, parts_in(source.machine))
  inside = ids_in(assembly)
  missed = MissedMaintenance { date: nth_day(Int(offset) % days), parts: [assembly.id] }
  neglected = answers(Record { ..source, history: source.history + [:missed_maintenance(missed)] })
  for at, part in answers(source) { expect inside.has(part.id) or neglected[at] == part }
}

fn remove_suppliers(edit part: Part) {
  part.supplier = none
  for edit inner in part.parts { remove_suppliers(edit inner) }
}

fn exclude(edit part: Part) {
  part.terms = none
  part.excluded = true
  for edit inner in part.parts { exclude(edit inner) }
}

test "the customer's coverage and the supplier's don't depend on each other" (seed: u64) {
  source = random_record(seed)
  var unsupplied = copy source, excluded = copy source
  exclude(edit excluded.machine)
  remove_suppliers(edit unsupplied.machine)
  for edit event in unsupplied.history {
    if edit event is :replacement(entry) { entry.supplier = none }
  }

  both = answers(source)
  expect answers(unsupplied).map(part => (part.customer, part.spare))
    == both.map(part => (part.customer, part.spare))
  expect answers(excluded).map(part => part.supplier) == both.map(part => part.supplier)
}

test "billing never changes a claim against a supplier" (seed: u64) {
  source = record_with_few_purchases(seed)
  var unbilled = copy source
  for edit event in unbilled.history {
    if edit event is :replacement(entry) { entry.billing = none }
  }

  expect answers(source).map(part => part.supplier) == answers(unbilled).map(part => part.supplier)
}

// No maintenance is missed, since a replacement would settle that.
test "to the machine's warranty, a billed replacement is only a reading" (seed: u64) {
  var source = random_record(seed)
  source.history.retain(event => event is not :missed_maintenance(_))

  // A day's own reading would hide the hours of its work.
  for event in copy source.history {
    if event is :replacement(entry) and entry.billing is not none {
      source.history.push(:reading(Reading { date: entry.date, hours: entry.hours }))
    }
  }

  var unrepaired = copy source
  unrepaired.history.retain(
    event => not (event is :replacement(entry) and entry.billing is not none)
  )
  expect answers(source).map(part => part.customer)
    == answers(unrepaired).map(part => part.customer)
}

test "a spare warranty is from the last sale, and no free replacement cuts it short" (seed: u64) {
  source = random_record(seed)
  var sales_only = copy source
  for edit event in sales_only.history {
    if event is :replacement(entry) and entry.billing != :paid {
      event = :reading(Reading { date: entry.date, hours: entry.hours })
    }
  }

  sales = Map.of(ids_in(source.machine), id => (id, days_sold(source, id)))
  with_repairs = Machine(source)
  without_repairs = Machine(sales_only)
  for reported in nth_day(-1).through(nth_day(days)) {
    repaired = with_repairs.coverage(Fault { reported })
    same_fault = Fault { reported, hours: repaired.meter?.hours }
    for at, part in without_repairs.coverage(same_fault).parts {
      spare = repaired.parts[at].spare
      sold = (sales.get(part.id) else panic("it's known")).filter(on => on < reported).max()
      expect spare?.sold == if part.customer is none { none } else { sold }
      expect covers_no_less(spare?.status, part.spare?.status)
    }
  }
}

fn days_sold(source: Record, id: Text) -> List<Date> {
  replacements_in(source)
    .filter(entry => entry.billing == :paid)
    .filter(entry => entry.part == id or ids_inside(source, entry.part).has(id))
    .map(entry => entry.date)
}

// Returns a record with more missed maintenance, most of which is waived.
fn record_with_many_waivers(seed: u64) -> Record {
  var source = random_record(seed), rng = random.new(~seed)
  for _ in 0..50 {
    event = random_event(edit rng, ids_in(source.machine), rng.below(days * 6))
    if event is :missed_maintenance(_) { source.history.push(event) }
  }

  waive_some(edit rng, edit source.history, 0.7)
  source
}

test "waived maintenance agrees with the model" (seed: u64) {
  expect_same_as_model(record_with_many_waivers(seed))
}

// Takes back some of the waivers, or all of them.
fn with_fewer_waivers(take source: Record, seed: u64) -> Record {
  var rng = random.new(seed)
  chance = pick(edit rng, [0.3, 1.0])
  for edit event in source.history {
    if edit event is :missed_maintenance(entry) and rng.chance(chance) { entry.waived = none }
  }

  source
}

test "a waiver never changes a claim against a supplier" (seed: u64, choice: u64) {
  source = record_with_many_waivers(seed)
  expect answers(source).map(part => part.supplier)
    == answers(with_fewer_waivers(source, choice)).map(part => part.supplier)
}

fn covers_no_less(status: Status?, other: Status?) -> Bool {
  some(:covered(least)) = other else return true
  status is some(:covered(left))
    and left.until >= least.until
    and (left.hours_left else Int.max_value()) >= (least.hours_left else Int.max_value())
}

test "a waiver never takes a covered day or hour from the customer" (seed: u64, choice: u64) {
  source = record_with_many_waivers(seed)
  waived = answers(source)
  for at, part in answers(with_fewer_waivers(source, choice)) {
    expect covers_no_less(waived[at].customer?.status, part.customer?.status)
    expect covers_no_less(waived[at].spare?.status, part.spare?.status)
  }
}

fn statuses(part: PartCoverage) -> List<Status> {
  [part.customer?.status, part.spare?.status, part.supplier?.status].filter_map(status => status)
}

// Returns each part with each reading at which one of its warranties runs out of hours.
fn hour_limits(source: Record) -> Set<(Text, Int)> {
  var limits = Set<(Text, Int)>()
  for part in answers(source) {
    for status in statuses(part) {
      if status is :hours_used_up(limit) { limits.add((part.id, limit.at_meter)) }
    }
  }

  limits
}

test "parts that are replaced as their hours run out agree with the model" (seed: u64) {
  var source = random_record(seed), rng = random.new(~seed)
  for (id, limit) in hour_limits(source) {
    tick = limit - rng.below(4)

    // A second entry at one reading could contradict the first.
    if replacements_in(source).any(entry => entry.hours == tick) { continue }
    repair = random_replacement(edit rng, id, tick)
    reported = if rng.chance(0.3) { repair.reported } else { none }
    source.history.push(:replacement(Replacement { ..repair, reported }))
    source.history.push(:reading(Reading { date: repair.date, hours: tick / 10 * 10 + 9 }))
  }

  expect_same_as_model(source)
}

// Returns maintenance of any part that's made up within a day of each commissioning, and of some
// replacements.
fn services_at_visits(edit rng: Rng, source: Record) -> List<Event> {
  var services = List<Event>()
  for event in source.history {
    visit = match event {
      :commissioning(entry) => entry.hours / 10
      :replacement(entry) if rng.chance(0.2) => entry.hours / 10
      else => continue
    }

    done = max(visit + pick(edit rng, [-1, 0, 0, 0, 1]), 1)
    services.push(:missed_maintenance(MissedMaintenance {
      date: nth_day(max(done - rng.between(1, 5), 0)),
      parts: [pick(edit rng, [source.machine.id, pick(edit rng, ids_in(source.machine))])],
      made_up: nth_day(done),
    }))
  }

  services
}

fn commission_apart(edit rng: Rng, edit part: Part) {
  part.commissioned_separately = rng.chance(0.4)
  for edit inner in part.parts { commission_apart(edit rng, edit inner) }
}

test "maintenance that's made up as warranties enter service agrees with the model" (seed: u64) {
  var source = random_record(seed), rng = random.new(~seed)
  commission_apart(edit rng, edit source.machine)
  for part in ids_in(source.machine) {
    hours = rng.below(days * 5)
    source.history.push(:commissioning(Commissioning { date: nth_day(hours / 10), part, hours }))
  }

  source.history.append(services_at_visits(edit rng, source))
  expect_same_as_model(source)
}
