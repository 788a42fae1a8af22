// One warranty on one place in the machine, and the rule that says whether it covers a fault.
import json { Json }
import time { Date }
import ./calendar { Day, DayStart, Hours, SmallDay, period_end }
import ./downtime { Downtime }
import ./maintenance { Lapse, Viewpoint, first_overdue, is_overdue_in_lapses }
import ./terms { Contract, Period }
import ./tree { Position }

pub type Status =
  | covered(Remaining)
  | not_started
  | expired(Expiry)
  | hours_used_up(HourLimit)
  | suspended(Missed)
  | voided(Missed)

pub Status is Json { tag = :member("state") }

pub data Remaining {
  until: Date,  // The last covered day, unless the hours run out first.
  hours_left: Int?,
}

pub data Expiry { last_day: Date }
pub data HourLimit { at_meter: Int }
pub data Missed { maintenance_due: Date }

// A part on a certain day, and what the machine's hour meter shows then.
pub data Occasion { part: Position, day: Day, meter: Hours }

// All that has gone wrong with the machine, at any time and in any assembly.
pub data Setbacks { downtime: Downtime, lapses: List<Lapse> }

pub type Warranty {
  pub readonly contract: Contract,
  pub readonly months_end: Day? = none,   // None until the months start to run.
  pub readonly service: Service? = none,  // None until the part is put to work.
}
  // No replacement changes the contract, and so none moves its final limit.
  claim every method { @contract == old @contract }
  claim if @service is not none { @months_end is not none }

pub data Service {
  // The day of the commissioning or the fitting that began it, which nothing moves. Maintenance
  // that was made up by then is never owed, though it may still have been overdue on that very day.
  entered: SmallDay,

  // The first day on which a breakdown or overdue maintenance counts. A renewal or a takeover moves
  // it on, since the earlier setbacks are then either carried over or forgiven.
  setbacks_from: DayStart,

  hours_end: Int?,              // The meter reading at which the period's hours are used up.
  final_meter: Int?,            // The same for the final limit.
  missed_earlier: Day? = none,  // The due day of maintenance missed before it was handed on.
}

pub fn Warranty.new(take contract: Contract) -> Warranty {
  claim result.contract == contract and result.service is none
  claim if contract.starts is :delivery {
    result.months_end == period_end(contract.delivered, contract.terms.period.months)
  } else {
    result.months_end is none
  }

  months_end: Day? = match contract.starts {
    :delivery => period_end(contract.delivered, contract.terms.period.months)
    :commissioning => none
  }

  Warranty { contract, months_end }
}

// Starts the hours, and the months unless delivery did. Only the first call counts. `since` is
// the first day on which faults are this part's.
pub fn Warranty.enter_service(edit self, at: Occasion, since: DayStart) {
  claim if (old @service) is not none { self == old self }

  // The months and both limits on hours are the contract's, counted from this day and reading.
  claim @months_end == ((old @months_end) else period_end(at.day, @contract.terms.period.months))
  claim if (old @service) is none {
    @service is some(service)
      and is_hours_after(service.hours_end, @contract.terms.period.hours, at.meter)
      and is_hours_after(service.final_meter, @contract.final_limit?.hours, at.meter)
      and service.entered == at.day
      and service.setbacks_from == since
      and service.missed_earlier is none
  }

  if @service is not none { return }
  period = @contract.terms.period
  @months_end = @months_end else period_end(at.day, period.months)
  @service = Service {
    entered: SmallDay(at.day),
    setbacks_from: since,
    hours_end: period.hours.map(hours => at.meter + hours),
    final_meter: @contract.final_limit?.hours.map(hours => at.meter + hours),
  }
}

pub spec fn is_hours_after(limit: Int?, hours: Hours?, start: Hours) -> Bool {
  if hours is some(allowed) { limit is some(end) and end - start == allowed } else { limit is none }
}

// Hands the warranty on to a part that was fitted under it, and restarts or tops it up if the terms
// say so.
pub fn Warranty.renew(edit self, at: Occasion, lost: Downtime) {
  claim @service?.final_meter == (old @service)?.final_meter
  claim @service?.entered == (old @service)?.entered

  // The new part gets what the terms promise, and no more. A warranty that hasn't started stays so.
  claim @is_renewal_of(old self, at, lost)

  // On no later day does the new part have fewer days or hours than the old one would have had.
  claim if (old self).meter_limit() is some(before) {
    @meter_limit() is some(after) and after >= before
  } else {
    @meter_limit() is none
  }

  claim every later: Occasion {
    if later.part == at.part
        and later.day > at.day
        and (old self).last_day(later, lost) is some(before) {
      @last_day(later, lost) is some(after) and after >= before
    }
  } by {
    if (old @service) is some(was)
        and (old @months_end) is some(end)
        and @months_end is some(new_end) {
      // The days lost so far are carried over, and both warranties gain the later ones.
      downtime.carrying_over_loses_nothing(
        lost.outages, at.part, was.setbacks_from, end, at.day, new_end, later.day,
      )
    }
  }

  period = @contract.terms.renewal() else return
  inherited_end = @last_day(at, lost) else return
  @months_end = max(inherited_end, period_end(at.day, period.months))

  edit service = @service else return
  service.setbacks_from = at.day + 1  // The days lost until now are in `inherited_end`.
  service.missed_earlier = none
  if service.hours_end is some(inherited) and period.hours is some(hours) {
    service.hours_end = max(inherited, at.meter + hours)
  }
}

pub spec fn Warranty.is_renewal_of(self, before: Warranty, at: Occasion, lost: Downtime) -> Bool {
  match @contract.terms.on_replacement {
    :inherit => self == before
    :restart => @is_topped_up(before, @contract.terms.period, at, lost)
    :at_least(least) => @is_topped_up(before, least, at, lost)
  }
}

// Says whether this has the better of what `before` had left and a whole `period`, for the months
// and the hours separately, and counts setbacks afresh from the next day.
spec fn Warranty.is_topped_up(
  self,
  before: Warranty,
  period: Period,
  at: Occasion,
  lost: Downtime,
) -> Bool {
  inherited_end = before.promised_day(at, lost) else return self == before
  has_months =
    @months_end is some(end) and end == max(inherited_end, period_end(at.day, period.months))
  was = before.service else return has_months and @service is none
  now = @service else return false
  has_hours = if was.hours_end is some(inherited) and period.hours is some(hours) {
    now.hours_end is some(limit) and limit - at.meter == max(inherited - at.meter, hours)
  } else {
    now.hours_end == was.hours_end
  }

  has_months and has_hours and now.setbacks_from == at.day + 1 and now.missed_earlier is none
}

// Returns the warranty as it stands for `at.part` at the end of the day, for another part to carry
// on. That part's own earlier setbacks mustn't count, since they befell a different warranty.
pub fn Warranty.handed_on(self, at: Occasion, setbacks: Setbacks) -> Warranty {
  claim result.contract == @contract and result.service?.final_meter == @service?.final_meter
  claim result.service?.entered == @service?.entered

  // It neither gains nor loses a day or an hour, and is void only if it was before.
  claim result.service?.hours_end == @service?.hours_end
  claim every other: Position {
    result.promised_day(Occasion { ..at, part: other }, setbacks.downtime)
      == @promised_day(at, setbacks.downtime)
  }

  claim every other: Position {
    result.is_void(Occasion { ..at, part: other }, setbacks.lapses) == @is_void(at, setbacks.lapses)
  }

  service = @service else return self
  Warranty {
    ..self,
    months_end: @last_day(at, setbacks.downtime),
    service: Service {
      ..service,
      setbacks_from: at.day + 1,
      missed_earlier: service.first_missed(setbacks.lapses, at.part, @viewpoint(service, at)),
    },
  }
}

pub fn Warranty.status(self, at: Occasion, setbacks: Setbacks) -> Status {
  // The rule: the answer is the first reason against the part that applies. If none does, it's
  // covered for all the days and hours that are left.
  claim if at.day >= @contract.delivered and @promised_day(at, setbacks.downtime) is some(last) {
    if at.day > last {
      result is :expired(expiry) and expiry.last_day.day_number() == last
    } else if not @has_hours_at(at.meter) {
      result is :hours_used_up(limit) and @runs_out_at(limit.at_meter)
    } else if @is_suspended(at, setbacks.lapses) {
      result is :suspended(_)
    } else if @is_void(at, setbacks.lapses) {
      result is :voided(_)
    } else {
      result is :covered(left)
        and left.until.day_number() == last
        and if left.hours_left is some(hours) { @runs_out_at(at.meter + hours) }
    }
  } else {
    result is :not_started
  }

  // Three harms are ruled out in other words. Nothing is covered, or promised, past the final
  // limit.
  claim if result is :covered(left) { at.day <= left.until.day_number() <= @contract.final_day() }

  // Nor once the meter has reached the period's hours, or the final limit's.
  claim if result is :covered(left) and @service is some(service) {
    every limit in [service.hours_end, service.final_meter] {
      if limit is some(end) {
        left.hours_left is some(hours) and 0 < hours <= end - at.meter
      }
    }
  }

  // The maintenance that's blamed concerns this part, or the assembly that handed the warranty on.
  // It wasn't made up by the day on which the warranty entered service.
  claim if result is :suspended(blamed) | :voided(blamed) and @service is some(service) {
    due = blamed.maintenance_due.day_number()
    service.missed_earlier == due or any lapse in setbacks.lapses {
      lapse.assembly.has(at.part) and lapse.due == due and lapse.made_up > service.entered
    }
  }

  if at.day < @contract.delivered { return :not_started }
  last_day = @last_day(at, setbacks.downtime) else return :not_started
  until = Date.from_day_number(last_day)
  if at.day > last_day { return :expired(Expiry { last_day: until }) }

  meter_limit = @meter_limit()
  if meter_limit is some(limit) and at.meter >= limit {
    return :hours_used_up(HourLimit { at_meter: limit })
  }

  if @forfeit(at, setbacks.lapses) is some(refusal) { return refusal }
  :covered(Remaining { until, hours_left: meter_limit.map(limit => limit - at.meter) })
}

// Waiving more maintenance changes nothing for a supplier, and takes nothing that was covered.
pub proof fn waivers_do_no_harm(held: Warranty, at: Occasion, before: Setbacks, after: Setbacks) {
  require after.downtime == before.downtime, after.lapses.size == before.lapses.size
  require every index, lapse in after.lapses {
    before.lapses[index] == lapse
      or before.lapses[index] == Lapse { ..lapse, waived: maintenance.never_done }
  }

  claim if held.contract.party is :supplier { held.status(at, after) == held.status(at, before) }
  claim if held.status(at, before) is :covered(_) {
    held.status(at, after) == held.status(at, before)
  }

  if held.contract.party is :supplier and held.service is some(service) {
    view = held.viewpoint(service, at)
    prove every first in [service.setbacks_from, at.day] {
      first_overdue(after.lapses, at.part, first, view)
        == first_overdue(before.lapses, at.part, first, view)
    }
  }
}

// The months' end, with each lost day added if the terms pause, and cut off at the final limit.
spec fn Warranty.promised_day(self, at: Occasion, lost: Downtime) -> Int? {
  end = try @months_end
  extended = if @service is some(service) and @contract.terms.on_breakdown is :pause {
    downtime.paused_end(lost.outages, at.part, service.setbacks_from, end, at.day)
  } else {
    end
  }

  min(extended, @contract.final_day())
}

spec fn Warranty.has_hours_at(self, meter: Int) -> Bool {
  service = @service else return true
  (if service.hours_end is some(limit) { meter < limit })
    and (if service.final_meter is some(limit) { meter < limit })
}

spec fn Warranty.runs_out_at(self, meter: Int) -> Bool {
  @has_hours_at(meter - 1) and not @has_hours_at(meter)
}

spec fn Warranty.is_suspended(self, at: Occasion, lapses: [Lapse]) -> Bool {
  @contract.terms.on_missed_maintenance is :suspend
    and @service is some(service)
    and is_overdue_in_lapses(lapses, at.part, at.day, @viewpoint(service, at))
}

// One overdue day since the part entered service, or was last renewed, is enough.
spec fn Warranty.is_void(self, at: Occasion, lapses: [Lapse]) -> Bool {
  service = @service else return false
  @contract.terms.on_missed_maintenance is :void
    and (service.missed_earlier is not none or any day in service.setbacks_from..=at.day {
      is_overdue_in_lapses(lapses, at.part, day, @viewpoint(service, at))
    })
}

fn Warranty.last_day(self, at: Occasion, lost: Downtime) -> Day? {
  end = try @months_end
  extended = if @service is some(service) and @contract.terms.on_breakdown is :pause {
    lost.extend(at.part, service.setbacks_from, end, at.day)
  } else {
    end
  }

  min(extended, @contract.final_day())
}

fn Warranty.meter_limit(self) -> Int? {
  service = try @service
  hours_end = service.hours_end else return service.final_meter
  min(hours_end, service.final_meter else hours_end)
}

// Returns what missed maintenance has done to the warranty, if anything.
fn Warranty.forfeit(self, at: Occasion, lapses: [Lapse]) -> Status? {
  service = try @service
  view = @viewpoint(service, at)
  match @contract.terms.on_missed_maintenance {
    :ignore => none
    :suspend => :suspended(missed(try first_overdue(lapses, at.part, at.day, view)))
    :void => :voided(missed(try service.first_missed(lapses, at.part, view)))
  }
}

fn Warranty.viewpoint(self, service: Service, at: Occasion) -> Viewpoint {
  Viewpoint { party: @contract.party, entered: service.entered, reported: at.day }
}

fn Service.first_missed(self, lapses: [Lapse], part: Position, view: Viewpoint) -> Day? {
  @missed_earlier else first_overdue(lapses, part, @setbacks_from, view)
}

fn missed(due: Day) -> Missed { Missed { maintenance_due: Date.from_day_number(due) } }
