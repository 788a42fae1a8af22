// What the replay keeps true, from one change to the next.
part of replay

spec fn newest(states: [State]) -> State {
  states.last() else State { since: calendar.first_day, customer: none, supplier: none }
}

// A part's states are in order of time, and it's in service from the day of `start` on.
spec fn are_from(states: [State], start: Change?) -> Bool {
  states.size > 0
    and (every state in states { state.is_from(start) })
    and every at in 1..states.size {
      states[at - 1].since <= states[at].since
        and if not states[at - 1].is_in_service and start is some(first) {
          states[at].since <= first.day
        }
    }
}

// The customer's warranty starts at the part's first commissioning.
pub spec fn State.is_from(self, start: Change?) -> Bool {
  if not @is_in_service {
    return if @customer is some(held) {
      held.service is none and if held.contract.starts is :commissioning { held.months_end is none }
    }
  }

  first = start else return false
  first.day <= @since
    and if @customer is some(held) {
      keeps_first_terms(held, first)
        and held.service is some(service)
        and service.setbacks_from <= @since
    }
}

// The final hours still count from `start`, and none of the first period has been lost.
pub spec fn keeps_first_terms(held: Warranty, start: Change) -> Bool {
  service = held.service else return false
  end = held.months_end else return false
  period = held.contract.terms.period
  is_hours_after(service.final_meter, held.contract.final_limit?.hours, start.meter)
    and (if held.contract.starts is :commissioning {
      end >= min(period_end(start.day, period.months), held.contract.final_day())
    })
    and (if period.hours is some(hours) {
      service.hours_end is some(limit) and limit >= start.meter + hours
    } else {
      service.hours_end is none
    })
    and service.entered == start.day
    and service.setbacks_from >= start.day
    and service.missed_earlier is none
}

// The customer's warranty is as commissioning left it, unless an unbilled replacement may have
// renewed it.
pub spec fn State.is_renewed_only_by(
  self,
  changes: [Change],
  part: Position,
  start: Change?,
) -> Bool {
  held = @customer else return true
  service = held.service else return true
  first = start else return false
  period = held.contract.terms.period
  is_untouched = service.setbacks_from == first.day
    and is_hours_after(service.hours_end, period.hours, first.meter)
    and if held.contract.starts is :commissioning {
      held.months_end == period_end(first.day, period.months)
    }

  is_untouched
    or (held.contract.terms.on_replacement is not :inherit and any change in changes {
      change.kind is :replacement(repair)
        and repair.bill is none
        and change.assembly.has(part)
        and change.day < @since
    })
}

// Only a replacement changes a part's supplier, and only to one that's named for it. The supplier's
// warranty runs once the part is in service, and only `start` puts one in service on its own day.
pub spec fn State.has_own_supplier(
  self,
  nodes: [Node],
  changes: [Change],
  part: Position,
  start: Change?,
) -> Bool {
  node = nodes.get(part) else return false
  is_named_for(@supplier?.contract, @purchase, nodes, changes, part, @since)
    and (if @supplier is some(held) {
      if held.service is some(service) {
        service.setbacks_from <= @since
          and (service.entered < @since or (@is_in_service and start?.day == service.entered))
      } else {
        not @is_in_service
      }
    })
    and (@supplier?.contract == node.supplier
      or any change in changes { change.replaces(part) and change.day < @since })
}

// The contract came with the part or an assembly around it, or with `purchase`, fitted before
// `day`.
pub spec fn is_named_for(
  contract: Contract?,
  purchase: Occasion?,
  nodes: [Node],
  changes: [Change],
  part: Position,
  day: Int,
) -> Bool {
  if purchase is some(fitted) {
    any change in changes {
      change.replaces(part)
        and change.new_supplier() == contract
        and change.occasion(change.assembly.head) == fitted
        and change.day < day
    }
  } else {
    contract is none or any node in nodes { node.assembly.has(part) and node.supplier == contract }
  }
}

// A spare warranty came with a paid replacement, and runs once its part is in service.
pub spec fn State.has_only_paid_spare_warranty(
  self,
  changes: [Change],
  part: Position,
  start: Change?,
) -> Bool {
  held = @spare_warranty?.value else return true
  @customer is not none
    and (held.service is not none) == @is_in_service
    and held.service?.missed_earlier is none
    and (if not @is_in_service and held.contract.starts is :commissioning {
      held.months_end is none
    })
    and any sale in changes {
      sale.bill() == :paid(held.contract)
        and sale.replaces(part)
        and sale.day < @since
        and has_final_hours_from(held, sale.meter, start)
        and has_entered_after(held, sale.day, start)
    }
}

// The final hours count from no later than the reading `sold`, or that of `start` if it's higher.
pub spec fn has_final_hours_from(held: Warranty, sold: Int, start: Change?) -> Bool {
  service = held.service else return true
  hours = held.contract.final_limit?.hours else return true
  first = start else return false
  service.final_meter is some(limit) and limit <= max(sold, first.meter) + hours
}

// It didn't enter service before the day `sold`, or before `start`.
pub spec fn has_entered_after(held: Warranty, sold: Int, start: Change?) -> Bool {
  service = held.service else return true
  start is some(first) and service.entered >= max(sold, first.day)
}

// If the claim came with a purchase, none of `changes` took that out with its assembly before
// `day`.
pub spec fn State.has_purchase_in_place(self, changes: [Change], day: Int) -> Bool {
  fitted = @purchase else return true
  every change in changes {
    if change.day < day { not change.removes(fitted) }
  }
}

// An assembly that has the head of `inner` has all of it.
pub spec fn is_nested(inner: tree.Assembly, nodes: [Node], changes: [Change]) -> Bool {
  (every node in nodes {
    if node.assembly.has(inner.head) { inner.end <= node.assembly.end }
  })
    and every change in changes {
      if change.assembly.has(inner.head) { inner.end <= change.assembly.end }
    }
}

// The part's newest state is that after the first `done` changes.
spec fn has_reached(states: [State], node: Node, changes: [Change], done: Size) -> Bool {
  require done <= changes.size

  newest(states).is_in_service == (any at in 0..done { changes[at].starts(node) })
    and (every at in done..changes.size { newest(states).since <= takes_effect(changes[at]) })
    and if newest(states).purchase is some(fitted) {
      every at in 0..done { not changes[at].removes(fitted) }
    }
}

spec fn takes_effect(change: Change) -> Int {
  if change.kind is :commissioning { change.day } else { change.day + 1 }
}

// All that comes before `change` has been replayed, and nothing that comes after it.
spec fn Timeline.is_ready_for(self, change: Change) -> Bool {
  every part in 0..@states.size { @is_part_ready_for(part, change) }
}

spec fn Timeline.is_part_ready_for(self, part: Position, change: Change) -> Bool {
  states = @states.get(part) else return true
  state = newest(states)
  state.since <= takes_effect(change)
    and state.has_purchase_in_place(@changes, change.day)
    and if not state.is_in_service {
      (if change.starts(@nodes[part]) { @starts[part] == change })
        and if @starts[part] is some(first) { takes_effect(change) <= first.day }
    } else {
      @starts[part] is some(first) and first.day <= change.day
    }
}

// The plan keeps to the entry's billing, and only gives the part a supplier that's named for it.
spec fn Plan.is_backed_by(
  self,
  change: Change,
  nodes: [Node],
  changes: [Change],
  part: Position,
) -> Bool {
  (if @renews_customer { change.kind is :replacement(repair) and repair.bill is none })
    and (if @spare_warranty is :sell(contract) { change.bill() == :paid(contract) })
    and match @supplier {
      :carry_on | :renew => true
      :buy(contract, purchase) =>
        change.new_supplier() == contract and purchase == change.occasion(change.assembly.head)
      :take_over(held, purchase) => is_named_for(
        held?.contract,
        purchase,
        nodes,
        changes,
        part,
        change.day + 1,
      )
        and if held?.service is some(service) {
          service.entered <= change.day and service.setbacks_from <= change.day + 1
        }
    }
}

// This is the state that `plan` gives the part that takes the place of `removed`.
spec fn State.is_as_planned(
  self,
  plan: Plan,
  removed: State,
  change: Change,
  part: Position,
  lost: Downtime,
) -> Bool {
  at = change.occasion(part)
  sold = @spare_warranty?.value
  has_spare_warranty = if plan.spare_warranty is :sell(contract) and @customer is not none {
    sold is some(held) and @has_new_warranty(held, contract, change)
  } else {
    is_carried_on(sold, removed.spare_warranty?.value, plan.spare_warranty is :renew, at, lost)
  }

  has_claim = match plan.supplier {
    :carry_on | :renew =>
      @purchase == removed.purchase and @supplier?.contract == removed.supplier?.contract
    :buy(contract, purchase) => @purchase == purchase
      and @supplier is some(held)
      and @has_new_warranty(held, contract, change)
    :take_over(_, purchase) => @purchase == purchase
  }

  @since == change.day + 1
    and @is_in_service == removed.is_in_service
    and is_carried_on(@customer, removed.customer, plan.renews_customer, at, lost)
    and has_spare_warranty
    and has_claim
}

// `now` is `before`, renewed or else as it was.
spec fn is_carried_on(
  now: Warranty?,
  before: Warranty?,
  is_renewal: Bool,
  at: Occasion,
  lost: Downtime,
) -> Bool {
  if is_renewal and before is some(was) {
    now is some(held) and held.is_renewal_of(was, at, lost)
  } else {
    now == before
  }
}

spec fn Timeline.differs_only_at(self, part: Position, before: Timeline) -> Bool {
  part < @states.size
    and @nodes == before.nodes
    and @changes == before.changes
    and @starts == before.starts
    and every other, states in @states { other == part or states == before.states[other] }
}

// `change` has been applied to the parts before `end`.
spec fn Timeline.has_applied(self, change: Change, before: Timeline, end: Int) -> Bool {
  @nodes == before.nodes
    and @changes == before.changes
    and @starts == before.starts
    and every part, states in @states {
      was = newest(before.states[part])
      if part < end {
        newest(states).since <= takes_effect(change)
          and newest(states).is_in_service == (was.is_in_service or change.starts(@nodes[part]))
      } else {
        states == before.states[part]
      }
    }
}

// Each part before `end` in the assembly has the purchase that `change` fitted, or one that the
// assembly or the part had before and that isn't inside the assembly. The other parts keep theirs.
spec fn Timeline.has_no_old_purchase(self, change: Change, before: Timeline, end: Int) -> Bool {
  head = change.assembly.head
  every part, states in @states {
    purchase = newest(states).purchase
    if head <= part < end {
      if purchase is some(fitted) {
        fitted.part <= head
          and (fitted == change.occasion(head)
            or purchase == newest(before.states[part]).purchase
            or any outer, was in before.states {
              outer == head and purchase == newest(was).purchase
            })
      }
    } else {
      purchase == newest(before.states[part]).purchase
    }
  }
}

// The new parts before `end` have the whole of `contract`, with nothing from the parts they
// replace.
spec fn Timeline.has_new_claims(self, change: Change, contract: Contract, end: Int) -> Bool {
  every part, states in @states {
    if change.assembly.head <= part < end {
      newest(states).supplier is some(held)
        and newest(states).has_new_warranty(held, contract, change)
    }
  }
}

// The months count from delivery or from `fitting`, and the hours and setbacks from `fitting`.
spec fn State.has_new_warranty(self, held: Warranty, contract: Contract, fitting: Change) -> Bool {
  period = contract.terms.period
  has_months = match contract.starts {
    :delivery => held.months_end == period_end(contract.delivered, period.months)
    :commissioning if @is_in_service => held.months_end == period_end(fitting.day, period.months)
    :commissioning => held.months_end is none
  }

  held.contract == contract and has_months and match held.service {
    some(service) => @is_in_service
      and is_hours_after(service.hours_end, period.hours, fitting.meter)
      and is_hours_after(service.final_meter, contract.final_limit?.hours, fitting.meter)
      and service.entered == fitting.day
      and service.setbacks_from == fitting.day + 1
      and service.missed_earlier is none
    none => not @is_in_service
  }
}

// Says whether the customer's warranty on the replaced assembly covered it on the day `reported`.
spec fn Timeline.covered_fault(self, change: Change, reported: Day, events: History) -> Bool {
  held = @on(change.assembly.head, reported).customer else return false
  was_in_time(held, change, reported, events)
}

// Says whether `held` covers on the day `reported`, at that day's hours or at the replacement's.
spec fn was_in_time(held: Warranty, change: Change, reported: Day, events: History) -> Bool {
  removal = Occasion { part: change.assembly.head, day: reported, meter: change.meter }
  report = Occasion { ..removal, meter: events.meter.hours_in_hindsight(reported, change.day) }
  held.status(report, events.setbacks) is :covered(_)
    or held.status(removal, events.setbacks) is :covered(_)
}

// The customer's warranties on the new parts before `end` are renewed, or else left as they were.
spec fn Timeline.has_renewed(
  self,
  change: Change,
  before: Timeline,
  end: Int,
  is_renewal: Bool,
  events: History,
) -> Bool {
  every part, states in @states {
    if change.assembly.head <= part < end and newest(before.states[part]).customer is some(was) {
      newest(states).customer is some(held)
        and if is_renewal {
          held.is_renewal_of(was, change.occasion(part), events.setbacks.downtime)
        } else {
          held == was
        }
    }
  }
}

// Says whether the spare warranty that the replaced assembly still has covered it on the day
// `reported`.
spec fn Timeline.spare_warranty_covered_fault(
  self,
  change: Change,
  reported: Day,
  events: History,
) -> Bool {
  head = change.assembly.head
  held = @on(head, reported).spare_warranty?.value else return false
  newest(@states[head]).spare_warranty?.contract == held.contract
    and was_in_time(held, change, reported, events)
}

// The new parts before `end` have the whole of `contract` as their spare warranty, unless they're
// excluded.
spec fn Timeline.has_new_spare_warranties(
  self,
  change: Change,
  contract: Contract,
  end: Int,
) -> Bool {
  every part, states in @states {
    state = newest(states)
    if change.assembly.head <= part < end and state.customer is not none {
      state.spare_warranty?.value is some(held) and state.has_new_warranty(held, contract, change)
    }
  }
}

// The spare warranties on the new parts before `end` are renewed, or else left as they were. None
// is lost, and none is added.
spec fn Timeline.has_kept_spare_warranties(
  self,
  change: Change,
  before: Timeline,
  end: Int,
  is_renewal: Bool,
  events: History,
) -> Bool {
  every part, states in @states {
    now = newest(states).spare_warranty?.value
    was = newest(before.states[part]).spare_warranty?.value
    if is_renewal and change.assembly.head <= part < end and was is some(earlier) {
      now is some(held)
        and held.is_renewal_of(earlier, change.occasion(part), events.setbacks.downtime)
    } else {
      now == was
    }
  }
}

// No part's warranty from the manufacturer has changed, neither the machine's nor a spare warranty.
spec fn Timeline.is_same_for_customer(self, before: Timeline) -> Bool {
  every part, states in @states {
    was = newest(before.states[part])
    newest(states).customer == was.customer
      and newest(states).spare_warranty?.value == was.spare_warranty?.value
  }
}
