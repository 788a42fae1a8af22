// What `Machine.coverage` promises. It's put in terms of the record and the answer
// alone, so that no limit comes from the code that it judges. None of this ever runs.
import time { Date }
import ./calendar { is_within, period_end }
import ./machine { Coverage, Fault, PartCoverage }
import ./maintenance { Viewpoint }
import ./places {
  Place, extended_end, first_start_day, has_left, is_first_start, is_replaced, is_replaced_unbilled,
  places_in, reading_of,
}
import ./record { Commissioning, Event, Reading, Record, Replacement, Supplier }
import ./terms { Party, Period, Terms }
import ./warranty { Status }

// Hours are judged by the engineer's own reading, or else by the highest that had been recorded by
// the day of the report.
pub spec fn is_reading_for(used: Reading?, fault: Fault, source: Record) -> Bool {
  if fault.hours is some(hours) { return used == Reading { date: fault.reported, hours } }
  (if used is some(found) {
    any event in source.history {
      reading_of(event) == found and is_read_by(event, fault.reported, source)
    }
  })
    and every event in source.history {
      if reading_of(event) is some(taken) and is_read_by(event, fault.reported, source) {
        used is some(found) and found.hours >= taken.hours
      }
    }
}

// If the day has a reading of its own, the hours of that day's work count from the next.
spec fn is_read_by(event: Event, reported: Date, source: Record) -> Bool {
  taken = reading_of(event) else return false
  has_own = any other in source.history { other is :reading(entry) and entry.date == reported }
  taken.date < reported or (taken.date == reported and (event is :reading(_) or not has_own))
}

// Says whether no earlier day has more hours on record, and no later day fewer.
pub spec fn fits_meter(reading: Reading, source: Record) -> Bool {
  every event in source.history {
    if reading_of(event) is some(taken) {
      (if taken.date < reading.date { taken.hours <= reading.hours })
        and if taken.date > reading.date { taken.hours >= reading.hours }
    }
  }
}

// A question about one part.
pub spec data Case { source: Record, place: Place, reported: Date, hours: Int }

pub spec fn Case.is_answered_by(self, answer: PartCoverage) -> Bool {
  opaque

  answer.id == @place.id
    and @names_manufacturer(answer)
    and @keeps_final_day(answer)
    and @starts_at_commissioning(answer)
    and @keeps_final_hours(answer)
    and @heeds_maintenance(answer)
    and @blames_only_open_maintenance(answer)
    and @follows_first_period(answer)
    and @names_own_supplier(answer)
    and @has_only_paid_spare(answer)
}

// The manufacturer answers for every part that isn't excluded, and for no other.
pub spec fn Case.names_manufacturer(self, answer: PartCoverage) -> Bool {
  coverage = answer.customer else return @place.terms is none
  @place.terms is not none and coverage.warrantor == @source.manufacturer
}

// Whatever the history, no day is covered or promised past the final limit's months from delivery.
pub spec fn Case.keeps_final_day(self, answer: PartCoverage) -> Bool {
  some(:covered(left)) = answer.customer?.status else return true
  @source.delivered <= @reported <= left.until
    and is_within(left.until, @source.final_limit.months, @source.delivered)
}

// The customer's warranty has started exactly if the part has been commissioned.
pub spec fn Case.starts_at_commissioning(self, answer: PartCoverage) -> Bool {
  coverage = answer.customer else return true
  (coverage.status is not :not_started) == (@is_commissioned() and @source.delivered <= @reported)
}

pub spec fn Case.is_commissioned(self) -> Bool {
  any event in @source.history {
    event is :commissioning(entry) and @place.started_by.has(entry.part) and entry.date <= @reported
  }
}

// Whatever the history, no hour is covered or promised past the final limit's hours from any
// commissioning of the part, and so from its first.
pub spec fn Case.keeps_final_hours(self, answer: PartCoverage) -> Bool {
  some(:covered(left)) = answer.customer?.status else return true
  limit = @source.final_limit.hours else return true
  more = left.hours_left else return false
  more > 0 and every event in @source.history {
    if event is :commissioning(entry) and @place.started_by.has(entry.part) {
      @hours + more <= entry.hours + limit
    }
  }
}

// Overdue maintenance stops the customer's coverage unless the terms ignore it, it was waived
// before the report, or it was made up at the part's first commissioning. Nothing else suspends or
// voids it, so other assemblies' maintenance doesn't.
pub spec fn Case.heeds_maintenance(self, answer: PartCoverage) -> Bool {
  coverage = answer.customer else return true
  rule = @terms()?.on_missed_maintenance else return false
  today = @reported.day_number()
  match coverage.status {
    :covered(_) => rule is :ignore or not @record_shows_overdue(:manufacturer, today)
    :suspended(_) => rule is :suspend and @record_shows_overdue(:manufacturer, today)
    :voided(_) => rule is :void
      and any day in calendar.first_day..=today { @record_shows_overdue(:manufacturer, day) }
    :not_started | :expired(_) | :hours_used_up(_) => true
  }
}

pub spec fn Case.record_shows_overdue(self, party: Party, day: Int) -> Bool {
  places.is_overdue_in_record(@source, @place, day, @viewpoint(party))
}

// That of a warranty that entered service at the part's first commissioning.
pub spec fn Case.viewpoint(self, party: Party) -> Viewpoint {
  Viewpoint { party, entered: first_start_day(@source, @place), reported: @reported.day_number() }
}

// That of a claim that the part took over, which may have been running for any time.
pub spec fn Case.strictest_viewpoint(self) -> Viewpoint {
  Viewpoint { party: :supplier, entered: calendar.first_day, reported: @reported.day_number() }
}

// Maintenance that was made up by the part's first commissioning is never held against the
// customer. Nor is any that was made up by the sale of a spare held against its warranty.
pub spec fn Case.blames_only_open_maintenance(self, answer: PartCoverage) -> Bool {
  started = first_start_day(@source, @place)
  (if answer.customer is some(coverage) { @blames_only_open_after(coverage.status, started) })
    and if answer.spare is some(spare) {
      @blames_only_open_after(spare.status, max(started, spare.sold.day_number()))
    }
}

pub spec fn Case.blames_only_open_after(self, status: Status, day: Int) -> Bool {
  :suspended(missed) | :voided(missed) = status else return true
  any event in @source.history {
    event is :missed_maintenance(entry)
      and entry.date == missed.maintenance_due
      and (any id in entry.parts { @place.path.has(id) })
      and if entry.made_up is some(done) { done.day_number() > day }
  }
}

// A part always gets the period that its commissioning set off. It gets just that, and its lost
// days, until it's replaced without `billing`, under terms that restart it or top it up.
pub spec fn Case.follows_first_period(self, answer: PartCoverage) -> Bool {
  status = answer.customer?.status else return true
  rules = @terms() else return false
  may_be_renewed = rules.on_replacement is not :inherit
    and is_replaced_unbilled(@source, @place, @reported.day_number())
  every event in @source.history {
    if event is :commissioning(start) and is_first_start(@source, @place, start) {
      @has_first_period(status, rules, start)
        and (may_be_renewed or @has_only_first_period(status, rules, start))
    }
  }
}

pub spec fn Case.has_first_period(
  self,
  status: Status,
  rules: Terms,
  start: Commissioning,
) -> Bool {
  least = min(period_end(start.date.day_number(), rules.period.months), @final_day())
  match status {
    :covered(left) => left.until.day_number() >= least
      and if left.hours_left is some(more) { @uses_up(rules, @hours + more - start.hours) }
    :expired(expiry) => least <= expiry.last_day.day_number() < @reported.day_number()
    :hours_used_up(_) => @uses_up(rules, @hours - start.hours)
    :not_started | :suspended(_) | :voided(_) => true
  }
}

pub spec fn Case.has_only_first_period(
  self,
  status: Status,
  rules: Terms,
  start: Commissioning,
) -> Bool {
  since = start.date.day_number()
  today = @reported.day_number()
  end = period_end(since, rules.period.months)
  extended = if rules.on_breakdown is :pause {
    extended_end(@source, @place, since, end, today)
  } else {
    end
  }

  last = min(extended, @final_day())
  is_void = rules.on_missed_maintenance is :void
    and any day in since..=today { @record_shows_overdue(:manufacturer, day) }
  match status {
    :covered(left) => left.until.day_number() == last
      and not is_void
      and if rules.period.hours is some(limit) {
        left.hours_left is some(more) and 0 < more <= start.hours + limit - @hours
      }
    :expired(expiry) => expiry.last_day.day_number() == last
    :voided(_) => today <= last and is_void
    :hours_used_up(_) | :suspended(_) => today <= last
    :not_started => true
  }
}

// Says whether so many hours from commissioning use up the period's, or the final limit's.
pub spec fn Case.uses_up(self, rules: Terms, hours_run: Int) -> Bool {
  (rules.period.hours is some(limit) and hours_run >= limit)
    or (@source.final_limit.hours is some(final) and hours_run >= final)
}

pub spec fn Case.final_day(self) -> Int {
  period_end(@source.delivered.day_number(), @source.final_limit.months)
}

// A part keeps the supplier that it was delivered with until it's replaced. After that, any claim
// is against one that the record names for it or for an assembly around it, and never rests on
// a spare that has left with its assembly.
pub spec fn Case.names_own_supplier(self, answer: PartCoverage) -> Bool {
  is_new = is_replaced(@source, @place.id, calendar.first_day, @reported.day_number())
  coverage = answer.supplier else return is_new or @place.supplier is none
  if not is_new { return @is_claim_against(coverage, @place.supplier) }
  (any outer in places_in(@source.machine, none) {
    @place.path.has(outer.id) and @is_claim_against(coverage, outer.supplier)
  })
    or any event in @source.history {
      event is :replacement(entry)
        and @place.path.has(entry.part)
        and entry.date < @reported
        and not has_left(@source, entry, @reported.day_number())
        and @is_claim_against(coverage, entry.supplier)
    }
}

// The claim keeps to the months of that supplier's own final limit, and is only suspended while the
// part's maintenance is overdue. Unless its terms ignore that, it then doesn't cover a part that's
// in service, whatever has been waived. What's made up at its first commissioning may be let off.
pub spec fn Case.is_claim_against(self, coverage: Coverage, supplier: Supplier?) -> Bool {
  named = supplier else return false
  coverage.warrantor == named.name and match coverage.status {
    :covered(left) => named.delivered <= @reported <= left.until
      and (if @is_commissioned() and @record_shows_overdue(:supplier, @reported.day_number()) {
        @source.terms.get(named.terms)?.on_missed_maintenance is some(:ignore)
      })
      and if named.final_limit is some(limit) {
        is_within(left.until, limit.months, named.delivered)
      }
    :suspended(_) =>
      places.is_overdue_in_record(@source, @place, @reported.day_number(), @strictest_viewpoint())
    :not_started | :expired(_) | :hours_used_up(_) | :voided(_) => true
  }
}

// Only paying starts a spare warranty, and an excluded part has none. Whatever comes after the
// sale, no day or hour is covered or promised past the spare's own final limit.
pub spec fn Case.has_only_paid_spare(self, answer: PartCoverage) -> Bool {
  spare = answer.spare else return true
  sales = @source.spare_sales else return false
  @place.terms is not none
    and spare.warrantor == @source.manufacturer
    and spare.sold < @reported
    and any event in @source.history {
      event is :replacement(sale)
        and sale.billing == :paid
        and sale.date == spare.sold
        and @place.path.has(sale.part)
        and @keeps_spare_limit(spare.status, sales.final_limit, sale)
    }
}

// The months count from the sale, and the hours from then or from the first commissioning.
pub spec fn Case.keeps_spare_limit(self, status: Status, limit: Period, sale: Replacement) -> Bool {
  :covered(left) = status else return true
  @reported <= left.until
    and is_within(left.until, limit.months, sale.date)
    and any event in @source.history {
      event is :commissioning(start)
        and is_first_start(@source, @place, start)
        and start.date <= @reported
        and if limit.hours is some(hours) {
          left.hours_left is some(more)
            and 0 < more <= max(sale.hours, start.hours) + hours - @hours
        }
    }
}

pub spec fn Case.terms(self) -> Terms? { @source.terms.get(try @place.terms) }
