// What a warrantor has promised.
import ./calendar { Day, Hours, Months }

// A period ends when its months or its running hours are used up, whichever comes first.
pub data Period { months: Months, hours: Hours? = none }

// The rules have no defaults, since a guess would decide who pays.
pub data Terms {
  period: Period,
  on_breakdown: BreakdownRule,
  on_replacement: ReplacementRule,
  on_missed_maintenance: MaintenanceRule,
}

pub type BreakdownRule = pause | keep_running

// What a part gets when it replaces one that failed under warranty.
pub type ReplacementRule =
  | inherit           // what the old part had left
  | restart           // the whole period again
  | at_least(Period)  // what the old part had left, topped up to this

pub type MaintenanceRule =
  | ignore
  | suspend  // nothing is covered while it's overdue, and the months keep running
  | void     // making it up doesn't bring the warranty back

// Returns the least that such a part gets, or none if it only inherits.
pub fn Terms.renewal(self) -> Period? {
  match @on_replacement {
    :inherit => none
    :restart => @period
    :at_least(period) => period
  }
}

// When the months start to run. The hours always start when the part is put to work.
pub type Start = delivery | commissioning

// Who gives a warranty. Its name doesn't tell, since a supplier may have the manufacturer's.
pub type Party = manufacturer | supplier

pub data Contract {
  warrantor: Text,
  party: Party,
  terms: Terms,
  delivered: Day,
  starts: Start,
  // Its months count from delivery, and its hours from when the first part entered service.
  final_limit: Period?,
}

pub fn Contract.final_day(self) -> Day {
  claim result == match @final_limit {
    some(period) => calendar.period_end(@delivered, period.months)
    none => calendar.last_day
  }

  limit = @final_limit else return calendar.last_day
  calendar.period_end(@delivered, limit.months)
}
