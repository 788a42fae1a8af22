// Random records for replay.tests, then their pieces, and then ways to look inside one. Their
// warranties last a month or two, so that events often fall on the same day or a warranty's last.
import random { Rng }
import time { Date }
import ./helpers { date }
import ./machine { Fault, Machine, PartCoverage }
import ./record {
  Breakdown, Commissioning, Event, MissedMaintenance, Part, Reading, Record, Replacement,
  SpareSales, Supplier,
}
import ./terms { BreakdownRule, MaintenanceRule, Period, ReplacementRule, Start, Terms }
import ./warranty { Status }

const terms_names: List<Text> = ["a", "b", "c"]
pub const days = 130

pub fn nth_day(offset: Int) -> Date { date("2024-01-25").plus_days(offset) else panic("it's near") }

pub fn random_record(seed: u64) -> Record {
  var rng = random.new(seed)
  whole = random_tree(edit rng)
  ids = ids_in(whole)
  start = rng.below(100)
  var events: List<Event> = [
    :commissioning(Commissioning { date: nth_day(start / 10), part: whole.id, hours: start }),
  ]
  var tick = 0
  while tick < days * 10 {
    tick += if rng.chance(0.3) { 1 } else { rng.between(1, 120) }
    events.push(random_event(edit rng, ids, tick))
  }

  bill_some(edit rng, edit events, pick(edit rng, [0.0, 0.25, 0.5]))
  waive_some(edit rng, edit events, pick(edit rng, [0.0, 0.5]))
  rng.shuffle(edit events)
  Record {
    manufacturer: "Maker",
    delivered: nth_day(0),
    final_limit: random_period(edit rng, 2),
    terms: Map.of(terms_names, name => (name, random_terms(edit rng))),
    spare_sales: SpareSales {
      terms: pick(edit rng, terms_names),
      final_limit: random_period(edit rng, rng.between(1, 2)),
    },
    machine: whole,
    history: events,
  }
}

// Returns a record in which many parts and spares are from the same two deliveries of one supplier,
// and many a replacement cites a report on a part that's long gone.
pub fn record_with_few_purchases(seed: u64) -> Record {
  var source = random_record(seed), rng = random.new(~seed)
  var purchases = List<Supplier>()
  while purchases.size < 2 {
    drawn = random_supplier(edit rng, 0) else continue
    purchases.push(Supplier { ..drawn, name: "regular" })
  }

  source = with_entries(edit rng, source, random_inner_entries(edit rng, source))
  buy_from(edit rng, edit source.machine, purchases)
  for edit event in source.history {
    :replacement(entry) = edit event else continue
    if entry.supplier is not none and rng.chance(0.8) { entry.supplier = pick(edit rng, purchases) }
    if rng.chance(0.5) { entry.reported = nth_day(rng.between(0, entry.hours / 10)) }
  }

  source
}

// Returns a record with more missed maintenance, most of which is waived.
pub fn record_with_many_waivers(seed: u64) -> Record {
  var source = random_record(seed), rng = random.new(~seed)
  for _ in 0..50 {
    event = random_event(edit rng, ids_in(source.machine), rng.below(days * 6))
    if event is :missed_maintenance(_) { source.history.push(event) }
  }

  waive_some(edit rng, edit source.history, 0.7)
  source
}

// Takes back some of the waivers, or all of them.
pub fn with_fewer_waivers(take source: Record, seed: u64) -> Record {
  var rng = random.new(seed)
  chance = pick(edit rng, [0.3, 1.0])
  for edit event in source.history {
    if edit event is :missed_maintenance(entry) and rng.chance(chance) { entry.waived = none }
  }

  source
}

// Returns a record in which parts are replaced just as their hours run out.
pub fn record_with_repairs_at_hour_limits(seed: u64) -> Record {
  var source = random_record(seed), rng = random.new(~seed)
  for (id, limit) in hour_limits(source) {
    tick = limit - rng.below(4)

    // A second entry at one reading could contradict the first.
    if replacements_in(source).any(entry => entry.hours == tick) { continue }
    repair = random_replacement(edit rng, id, tick)
    reported = if rng.chance(0.3) { repair.reported } else { none }
    source.history.push(:replacement(Replacement { ..repair, reported }))
    source.history.push(:reading(Reading { date: repair.date, hours: tick / 10 * 10 + 9 }))
  }

  source
}

// Returns a record in which many warranties enter service just as maintenance is made up.
pub fn record_with_services_at_visits(seed: u64) -> Record {
  var source = random_record(seed), rng = random.new(~seed)
  commission_apart(edit rng, edit source.machine)
  for part in ids_in(source.machine) {
    hours = rng.below(days * 5)
    source.history.push(:commissioning(Commissioning { date: nth_day(hours / 10), part, hours }))
  }

  source.history.append(services_at_visits(edit rng, source))
  source
}

pub fn pick<T: Copy>(edit rng: Rng, choices: [T]) -> T { choices[rng.below(choices.size)] }

fn random_period(edit rng: Rng, scale: Int) -> Period {
  Period {
    months: rng.between(scale, 2 * scale),
    hours: if rng.chance(0.5) { rng.between(200, 600) * scale } else { none },
  }
}

fn random_terms(edit rng: Rng) -> Terms {
  rules: List<ReplacementRule> = [:inherit, :restart, :at_least(random_period(edit rng, 1))]
  Terms {
    period: random_period(edit rng, 1),
    on_breakdown: pick(edit rng, BreakdownRule.all),
    on_replacement: pick(edit rng, rules),
    on_missed_maintenance: pick(edit rng, MaintenanceRule.all),
  }
}

fn random_supplier(edit rng: Rng, needed_by: Int) -> Supplier? {
  if rng.chance(0.6) { return none }
  Supplier {
    name: "supplier {rng.below(3)}",
    terms: pick(edit rng, terms_names),
    delivered: nth_day(needed_by - rng.below(20)),
    starts: pick(edit rng, Start.all),
    final_limit: if rng.chance(0.5) { random_period(edit rng, 2) } else { none },
  }
}

fn part_id(number: Int) -> Text { "part {number}" }

// Returns part `number` and all that's inside it. `parents` has each part's assembly.
fn random_part(edit rng: Rng, number: Int, parents: [Int?]) -> Part {
  var parts = List<Part>()
  for inner, parent in parents {
    if parent == number { parts.push(random_part(edit rng, inner, parents)) }
  }

  rng.shuffle(edit parts)
  has_terms = rng.chance(if number == 0 { 0.95 } else { 0.4 })
  Part {
    id: part_id(number),
    name: if rng.chance(0.5) { "name {number}" } else { none },
    terms: if has_terms { pick(edit rng, terms_names) } else { none },
    excluded: not has_terms and (number == 0 or rng.chance(0.1)),
    commissioned_separately: rng.chance(0.1),
    supplier: random_supplier(edit rng, 0),
    parts,
  }
}

// The tree may have any shape, from one flat assembly to a single chain.
fn random_tree(edit rng: Rng) -> Part {
  var parents: List<Int?> = [none]
  for number in 1..rng.between(1, 10) {
    parents.push(if rng.chance(0.3) { number - 1 } else { rng.below(number) })
  }

  random_part(edit rng, 0, parents)
}

fn buy_from(edit rng: Rng, edit part: Part, purchases: [Supplier]) {
  if rng.chance(0.6) { part.supplier = pick(edit rng, purchases) }
  for edit inner in part.parts { buy_from(edit rng, edit inner, purchases) }
}

fn commission_apart(edit rng: Rng, edit part: Part) {
  part.commissioned_separately = rng.chance(0.4)
  for edit inner in part.parts { commission_apart(edit rng, edit inner) }
}

// `tick` counts the hours that the meter shows, at ten a day.
pub fn random_event(edit rng: Rng, ids: [Text], tick: Int) -> Event {
  offset = tick / 10
  on = nth_day(offset)
  part = pick(edit rng, ids)
  end: Date? = if rng.chance(0.9) { nth_day(offset + rng.below(12)) } else { none }
  match rng.below(9) {
    0 => :commissioning(Commissioning { date: on, part, hours: tick })
    1 => :reading(Reading { date: on, hours: tick })
    2 => :missed_maintenance(MissedMaintenance {
      date: on,
      parts: if rng.chance(0.8) { [part] } else { [part, pick(edit rng, ids)] },
      made_up: end?.plus_days(1),
    })
    3..=5 => :breakdown(Breakdown { date: on, last_day: end, stopped: part })
    else => :replacement(random_replacement(edit rng, part, tick))
  }
}

pub fn random_replacement(edit rng: Rng, part: Str, tick: Int) -> Replacement {
  offset = tick / 10
  Replacement {
    date: nth_day(offset),
    part,
    hours: tick,
    reported: if rng.chance(0.8) { nth_day(max(offset - rng.below(8), 0)) } else { none },
    supplier: random_supplier(edit rng, offset),
  }
}

// Gives each replacement a `billing` by this chance.
pub fn bill_some(edit rng: Rng, edit events: [Event], chance: F64) {
  for edit event in events {
    :replacement(entry) = edit event else continue
    if rng.chance(chance) {
      entry.billing = if rng.chance(0.7) { :paid } else { :goodwill }
    }
  }
}

// Waives each missed maintenance by this chance, before or after it's made up.
fn waive_some(edit rng: Rng, edit events: [Event], chance: F64) {
  for edit event in events {
    :missed_maintenance(entry) = edit event else continue
    if rng.chance(chance) {
      entry.waived = entry.date.plus_days(rng.below(pick(edit rng, [3, 15, 40])))
    }
  }
}

// Returns entries for some of the parts inside each replaced assembly, with its day and hours.
// Some repeat its billing.
pub fn random_inner_entries(edit rng: Rng, source: Record) -> List<Replacement> {
  var entries = List<Replacement>()
  for event in source.history {
    :replacement(job) = event else continue
    for id in ids_inside(source, job.part) {
      if not rng.chance(0.4) { continue }
      billing = if rng.chance(0.5) { job.billing } else { none }
      entries.push(Replacement { ..random_replacement(edit rng, id, job.hours), billing })
    }
  }

  entries
}

pub fn with_entries(edit rng: Rng, source: Record, entries: [Replacement]) -> Record {
  var history = source.history + entries.map(entry => Event.replacement(entry))
  rng.shuffle(edit history)
  Record { ..source, history }
}

// Returns maintenance of any part that's made up within a day of each commissioning, and of some
// replacements.
fn services_at_visits(edit rng: Rng, source: Record) -> List<Event> {
  var services = List<Event>()
  for event in source.history {
    visit = match event {
      :commissioning(entry) => entry.hours / 10
      :replacement(entry) if rng.chance(0.2) => entry.hours / 10
      else => continue
    }

    done = max(visit + pick(edit rng, [-1, 0, 0, 0, 1]), 1)
    services.push(:missed_maintenance(MissedMaintenance {
      date: nth_day(max(done - rng.between(1, 5), 0)),
      parts: [pick(edit rng, [source.machine.id, pick(edit rng, ids_in(source.machine))])],
      made_up: nth_day(done),
    }))
  }

  services
}

pub fn parts_in(part: Part) -> List<Part> { [part] + part.parts.flat_map(inner => parts_in(inner)) }

pub fn ids_in(part: Part) -> List<Text> { parts_in(part).map(inner => inner.id) }

// Returns the ids at any depth inside the assembly, without its own.
pub fn ids_inside(source: Record, assembly: Str) -> List<Text> {
  found = parts_in(source.machine).first_where(part => part.id == assembly) else panic("it's known")
  found.parts.flat_map(inner => ids_in(inner))
}

pub fn replacements_in(source: Record) -> List<Replacement> {
  source.history.filter_map(event => if event is :replacement(entry) { entry } else { none })
}

// Returns each part's coverage on each day, up to and including `last`.
pub fn answers(source: Record, last: Int = days) -> List<PartCoverage> {
  replayed = Machine(source)
  nth_day(-1)
    .through(nth_day(last))
    .flat_map(reported => replayed.coverage(Fault { reported }).parts)
}

fn statuses(part: PartCoverage) -> List<Status> {
  [part.customer?.status, part.spare?.status, part.supplier?.status].filter_map(status => status)
}

// Returns each part with each reading at which one of its warranties runs out of hours.
fn hour_limits(source: Record) -> Set<(Text, Int)> {
  var limits = Set<(Text, Int)>()
  for part in answers(source) {
    for status in statuses(part) {
      if status is :hours_used_up(limit) { limits.add((part.id, limit.at_meter)) }
    }
  }

  limits
}
