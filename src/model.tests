// A slow model of the rules in README.md and NOTES.md. It lives through each day in turn and never
// looks ahead. It shares the library's types for input and output, but calls none of its code.
import time { Date }
import ./machine { Answer, Coverage, Fault, PartCoverage, SpareCoverage }
import ./record { Part, Reading, Record, Replacement, Supplier }
import ./terms { Period, Terms }
import ./warranty { Expiry, HourLimit, Missed, Remaining, Status }

data Purchase { part: Text, date: Date, hours: Int }

data Promise {
  giver: Supplier,
  rules: Terms,
  until: Date?,
  started: Date? = none,
  meter_end: Int? = none,
  final_meter: Int? = none,
  voided_by: List<Overdue> = [],
  owed_since: Date? = none,
  purchase: Purchase? = none,  // None if it's the tree's.
}

// `path` has the ids from the machine down to the part itself.
data Place {
  name: Text? = none,
  path: List<Text>,
  started_by: List<Text>,
  is_running: Bool = false,
  customer: Promise?,
  spare: Promise? = none,
  supplier: Promise?,
}

data Overdue { part: Text, due: Date, made_up: Date?, waived: Date?, is_forgiven: Bool = false }

pub type Model {
  source: Record,
  places: Map<Text, Place> = Map(),
  reading: Reading? = none,
  overdue: List<Overdue> = [],
  diary: Map<(Int, Text), (Int, Place)> = Map(),  // Each day's meter and warranties.
  evening_readings: List<Reading> = [],
}

pub fn Model.new(source: Record) -> Model {
  var model = Model { source }
  model.add(source.machine, Place { path: [], started_by: [], customer: none, supplier: none })
  model
}

fn Model.add(edit self, part: Part, above: Place) {
  var place = copy above
  place.name = part.name
  place.path.push(part.id)
  if part.commissioned_separately { place.started_by.clear() }
  place.started_by.push(part.id)
  if part.excluded { place.customer = none }
  if part.terms is some(name) {
    place.customer = @promise(Supplier {
      name: @source.manufacturer,
      terms: name,
      delivered: @source.delivered,
      starts: :commissioning,
      final_limit: @source.final_limit,
    })
  }

  if part.supplier is some(giver) { place.supplier = @promise(giver) }
  @places[part.id] = place
  for inner in part.parts { @add(inner, place) }
}

fn Model.promise(self, giver: Supplier) -> Promise {
  rules = @source.terms.get(giver.terms) else panic("the record is valid")
  until: Date? = if giver.starts is :delivery { after(giver.delivered, rules.period) } else { none }
  Promise { giver, rules, until }
}

// Lives through the day of the report, which has to be the next one, and returns what the fault
// gets.
pub fn Model.live(edit self, fault: Fault) -> Answer {
  today = fault.reported
  @morning(today)
  if fault.hours is some(hours) { @reading = Reading { date: today, hours } }
  meter = @meter()
  var verdicts = List<PartCoverage>()
  for id in @places.keys() {
    edit place = @places.get(id) else panic("it's a key")
    is_stopped = @source.history.any(
      event => event is :breakdown(entry)
        and place.path.has(entry.stopped)
        and entry.date <= today <= (entry.last_day else today)
    )
    missed = @overdue.filter(item => place.path.has(item.part))
    owed = missed.filter(item => not item.is_forgiven)
    depth = place.path.size - 1
    var verdict = PartCoverage { id, name: place.name, depth, customer: none, supplier: none }
    if edit place.customer is some(held) {
      verdict.customer = held.live(today, meter, is_stopped, owed)
    }

    if edit place.spare is some(held) {
      status = held.live(today, meter, is_stopped, owed).status
      verdict.spare = SpareCoverage {
        warrantor: held.giver.name,
        sold: held.giver.delivered,
        status,
      }
    }

    if edit place.supplier is some(held) {
      verdict.supplier = held.live(today, meter, is_stopped, missed)
    }

    @diary[(today.day_number(), id)] = (meter, place)
    if place.path.has(fault.part else @source.machine.id) { verdicts.push(verdict) }
  }

  answer = Answer { reported: today, meter: @reading, parts: verdicts }
  @evening(today)
  answer
}

pub fn Model.meter(self) -> Int { @reading?.hours else 0 }

fn read_meter(edit highest: Reading?, today: Date, hours: Int) {
  highest = Reading { date: today, hours: max(highest?.hours else 0, hours) }
}

fn Model.log_work(edit self, today: Date) {
  for event in @source.history {
    match event {
      :commissioning(entry) if entry.date == today => read_meter(edit @reading, today, entry.hours)
      :replacement(entry) if entry.date == today => read_meter(edit @reading, today, entry.hours)
      else => {}
    }
  }
}

fn Model.morning(edit self, today: Date) {
  var starts = List<(Int, Text)>()
  for event in @source.history {
    match event {
      :reading(entry) if entry.date == today => read_meter(edit @reading, today, entry.hours)
      :commissioning(entry) if entry.date == today => starts.push((entry.hours, entry.part))
      else => {}
    }
  }

  if @reading?.date != today { @log_work(today) }
  for (hours, id) in starts.sorted() {
    for _, edit place in @places {
      if place.started_by.has(id) { place.start(today, hours) }
    }
  }
}

fn Model.evening(edit self, today: Date) {
  @log_work(today)
  if @reading is some(last) and last.date == today { @evening_readings.push(last) }
  @overdue.retain(item => item.made_up != today)
  var swaps = List<Replacement>()
  for event in @source.history {
    if event is :replacement(entry) and entry.date == today { swaps.push(entry) }
    if event is :missed_maintenance(entry) and entry.date == today {
      for part in entry.parts {
        @overdue.push(Overdue { part, due: today, made_up: entry.made_up, waived: entry.waived })
      }
    }
  }

  @forgive(today)
  for entry in swaps.sorted_by(entry => (entry.hours, @place(entry.part).path.size)) {
    if swaps.any(job => job.hours == entry.hours and @is_inside(entry.part, job.part)) {
      @name_supplier(entry)
    } else {
      @fit(entry)
    }
  }
}

fn Model.forgive(edit self, today: Date) {
  for edit item in @overdue {
    if item.waived == today { item.is_forgiven = true }
  }

  for _, edit place in @places {
    if edit place.customer is some(held) { held.voided_by.retain(item => item.waived != today) }
    if edit place.spare is some(held) { held.voided_by.retain(item => item.waived != today) }
  }
}

fn Model.is_inside(self, id: Str, assembly: Str) -> Bool {
  id != assembly and @place(id).path.has(assembly)
}

fn Model.buy(self, giver: Supplier, entry: Replacement) -> Promise {
  Promise {
    ..@promise(giver),
    purchase: Purchase { part: entry.part, date: entry.date, hours: entry.hours },
  }
}

fn Model.sell(self, entry: Replacement) -> Promise {
  sales = @source.spare_sales else panic("the record is valid")
  seller = Supplier {
    name: @source.manufacturer,
    terms: sales.terms,
    delivered: entry.date,
    starts: :commissioning,
    final_limit: sales.final_limit,
  }

  @buy(seller, entry)
}

fn Model.name_supplier(edit self, entry: Replacement) {
  bought = @buy(entry.supplier else return, entry)
  for _, edit place in @places {
    if not place.path.has(entry.part) { continue }
    place.supplier = bought
    if place.is_running { place.start(entry.date, entry.hours) }
  }
}

fn Model.fit(edit self, entry: Replacement) {
  @overdue = @overdue.filter(item => not @place(item.part).path.has(entry.part))

  inside = @places.keys().filter(id => @is_inside(id, entry.part))
  reported = entry.reported else entry.date
  (meter, then) = @diary.get((reported.day_number(), entry.part)) else panic("that day was lived")
  var hours = meter + @unseen_hours(reported)
  if hours > entry.hours { hours = entry.hours }
  now = @place(entry.part)
  for id in @places.keys() {
    var place = @place(id)
    if not place.path.has(entry.part) { continue }
    if entry.billing is none
        and is_covered(then.customer, reported, hours)
        and edit place.customer is some(held) {
      held.renew(entry)
    }

    match entry.billing {
      some(:paid) => if place.customer is not none { place.spare = @sell(entry) }
      some(:goodwill) => {}
      none => if is_covered(then.spare, reported, hours)
          and is_same_purchase(then.spare, now.spare) {
        if edit place.spare is some(held) { held.renew(entry) }
      }
    }

    if entry.supplier is some(giver) {
      place.supplier = @buy(giver, entry)
    } else if is_spare_for(place.supplier, inside)
        or place.supplier?.giver.name != now.supplier?.giver.name {
      place.supplier = @place(entry.part).supplier
    } else if is_covered(then.supplier, reported, hours)
        and is_same_purchase(then.supplier, now.supplier) {
      if edit place.supplier is some(held) { held.renew(entry) }
    }

    if place.is_running { place.start(entry.date, entry.hours) }
    @places[id] = place
  }
}

// Winds the meter back as fast as a machine can run, and returns how far it stays above the reading
// that the verdict on `reported` went by.
fn Model.unseen_hours(self, reported: Date) -> Int {
  seen = @evening_readings.last_where(taken => taken.date <= reported)
  if seen?.date == reported { return 0 }
  var unseen = 0
  for taken in @evening_readings.filter(later => later.date > reported) {
    var hours: Int = taken.hours - 1
    for _ in reported.through(taken.date) { hours -= 24 }
    unseen = max(unseen, hours - (seen?.hours else 0))
  }

  unseen
}

fn Model.place(self, id: Str) -> Place { @places.get(id) else panic("the record is valid") }

fn Place.start(edit self, today: Date, meter: Int) {
  @is_running = true
  if edit @customer is some(held) { held.start(today, meter) }
  if edit @spare is some(held) { held.start(today, meter) }
  if edit @supplier is some(held) { held.start(today, meter) }
}

fn Promise.start(edit self, today: Date, meter: Int) {
  if @started is not none { return }
  @started = today
  if @giver.starts is :commissioning { @until = after(today, @rules.period) }
  if @rules.period.hours is some(hours) { @meter_end = meter + hours }
  if @giver.final_limit?.hours is some(hours) { @final_meter = meter + hours }
}

fn Promise.renew(edit self, entry: Replacement) {
  if @rules.on_replacement is :inherit { return }
  @voided_by.clear()
  period = if @rules.on_replacement is :at_least(least) { least } else { @rules.period }
  if @until is some(end) and end < after(entry.date, period) { @until = after(entry.date, period) }
  if @meter_end is some(end) and period.hours is some(hours) and end - entry.hours < hours {
    @meter_end = entry.hours + hours
  }
}

fn Promise.live(
  edit self,
  today: Date,
  meter: Int,
  is_stopped: Bool,
  overdue: [Overdue],
) -> Coverage {
  owed = overdue.filter(item => not (@started == today and item.made_up == today))
  if @started is not none and @until is some(end) {
    if is_stopped and @rules.on_breakdown is :pause and today <= end { @until = end.plus_days(1) }
    if @rules.on_missed_maintenance is :void {
      for item in owed { @voided_by.push_unique(item) }
    }
  }

  @owed_since = owed.map(item => item.due).min()
  Coverage { warrantor: @giver.name, status: @status(today, meter) }
}

fn Promise.status(self, today: Date, meter: Int) -> Status {
  if today < @giver.delivered { return :not_started }
  var until = @until else return :not_started
  if @giver.final_limit is some(limit) and after(@giver.delivered, limit) < until {
    until = after(@giver.delivered, limit)
  }

  if today > until { return :expired(Expiry { last_day: until }) }
  meter_end = [@meter_end, @final_meter].filter_map(end => end).min()
  if meter_end is some(end) and meter >= end { return :hours_used_up(HourLimit { at_meter: end }) }
  if @voided_by.map(item => item.due).min() is some(maintenance_due) {
    return :voided(Missed { maintenance_due })
  }

  if @started is not none
      and @rules.on_missed_maintenance is :suspend
      and @owed_since is some(maintenance_due) {
    return :suspended(Missed { maintenance_due })
  }

  :covered(Remaining { until, hours_left: meter_end.map(end => end - meter) })
}

fn after(start: Date, period: Period) -> Date {
  start.plus_months(period.months) else panic("the model's dates are near")
}

fn is_spare_for(held: Promise?, ids: [Text]) -> Bool {
  held?.purchase is some(bought) and ids.has(bought.part)
}

fn is_same_purchase(a: Promise?, b: Promise?) -> Bool {
  a?.giver == b?.giver and a?.purchase == b?.purchase
}

fn is_covered(held: Promise?, reported: Date, meter: Int) -> Bool {
  held?.status(reported, meter) is some(:covered(_))
}
