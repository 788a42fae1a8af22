// Replays the history through the tree, and keeps every state that each part has been in.
part proofs/replay

import ./calendar { Day, DayStart, period_end }
import ./checks
import ./downtime { Downtime }
import ./history { Change, History, Repair, first_commissioning }
import ./terms { Contract }
import ./tree { Node, Position, Tree }
import ./warranty { Occasion, Warranty, is_hours_after }

// A part's warranties, from the day `since` until its next state.
pub data State {
  since: DayStart,
  is_in_service: Bool = false,
  customer: Warranty?,
  supplier: Warranty?,
  // Where and when the bought part that `supplier` came with was fitted. None if it's the tree's.
  purchase: Occasion? = none,
  // What the customer got by paying. Most parts have none, so a box keeps their states small.
  spare_warranty: Box<Warranty>? = none,
}

pub type Timeline {
  states: List<List<State>>,  // By position, and then in order of time.
  pub readonly nodes: ProofOnly<List<Node>>,
  pub readonly changes: ProofOnly<List<Change>>,
  pub readonly starts: ProofOnly<List<Change?>>,  // Each part's first commissioning.
}
  claim @states.size == @nodes.size and @starts.size == @nodes.size
  // Whatever is replayed, a part stays under the contract that it was delivered with.
  claim every part, states in @states {
    every state in states { state.customer?.contract == @nodes[part].customer }
  }
  // Its warranty starts at its first commissioning, and only its replacements change that or its
  // supplier.
  claim every part, states in @states { are_from(states, @starts[part]) }
  claim every part, states in @states {
    every state in states { state.is_renewed_only_by(@changes, part, @starts[part]) }
  }
  claim every part, states in @states {
    every state in states {
      state.has_own_supplier(@nodes, @changes, part, @starts[part])
    }
  }
  // A spare warranty was paid for, and keeps the final limit that it started with.
  claim every part, states in @states {
    every state in states {
      state.has_only_paid_spare_warranty(@changes, part, @starts[part])
    }
  }
  // No state outlasts the purchase that its claim came with.
  claim every states in @states {
    every at in 1..states.size {
      states[at - 1].has_purchase_in_place(@changes, states[at].since - 1)
    }
  }

pub fn Timeline.new(parts: Tree, events: History) -> Timeline {
  proved require every part, node in parts.nodes { node.assembly.has(part) }
  proved require every change in events.changes {
    change.assembly.head < change.assembly.end
      and is_nested(change.assembly, parts.nodes, events.changes)
  }

  proved require history.are_in_order(events.changes) and history.are_jobs_marked(events.changes)
  claim if succeeds { result.follows(parts, events.changes) }

  var states = List<List<State>>()
  for node in parts.nodes {
    customer = node.customer.map(contract => Warranty(contract))
    supplier = node.supplier.map(contract => Warranty(contract))
    states.push([State { since: calendar.first_day, customer, supplier }])
  }

  spec starts = parts.nodes.map(node => first_commissioning(events.changes, node))
  var timeline = Timeline {
    states,
    nodes: proof_only(parts.nodes),
    changes: proof_only(events.changes),
    starts: proof_only(starts),
  }

  for done, change in events.changes {
    invariant every part, node in parts.nodes {
      has_reached(timeline.states[part], node, events.changes, done)
    }

    match change.kind {
      :commissioning => timeline.commission(change, parts)
      :replacement(repair) => timeline.replace(change, repair, events)
      :part_of_job(new_supplier) =>
        timeline.name_supplier(change, new_supplier, events.setbacks.downtime)
    }

    // No change so far has removed a purchase that a part still has. This keeps the search short.
    prove every part_states in timeline.states {
      if newest(part_states).purchase is some(fitted) {
        not change.removes(fitted)
          and every at in 0..done { not events.changes[at].removes(fitted) }
      }
    }
  }

  timeline
}

pub spec fn Timeline.follows(self, parts: Tree, changes: [Change]) -> Bool {
  @nodes == parts.nodes and @changes == changes and every part, node in @nodes {
    @starts[part] == first_commissioning(changes, node)
      and newest(@states[part]).is_in_service == (@starts[part] is not none)
      and newest(@states[part]).has_purchase_in_place(changes, calendar.last_day)
  }
}

pub fn Timeline.on(self, part: Position, day: Day) -> read State {
  claim result.since <= day
  claim result.customer?.contract == @nodes[part].customer and result.is_from(@starts[part])
  claim result.has_own_supplier(@nodes, @changes, part, @starts[part])
  claim result.is_renewed_only_by(@changes, part, @starts[part])
  claim result.has_only_paid_spare_warranty(@changes, part, @starts[part])
  claim if @starts[part] is some(start)
      and start.day <= day
      and newest(@states[part]).is_in_service {
    result.is_in_service
  }

  claim if newest(@states[part]).has_purchase_in_place(@changes, day) {
    result.has_purchase_in_place(@changes, day)
  }

  states = @states[part]
  states[states.partition_point(state => state.since <= day) - 1]
}

fn Timeline.latest(self, part: Position) -> read State {
  @states[part].last() else panic("every part has a first state")
}

fn Timeline.commission(edit self, change: Change, parts: Tree) {
  proved require change.kind is :commissioning and @nodes == parts.nodes and @is_ready_for(change)
  claim if succeeds { @has_applied(change, old self, change.assembly.end) }
  claim every part, states in @states {
    newest(states).purchase == newest((old @states)[part]).purchase
  }

  for part in change.assembly.head..change.assembly.end {
    invariant @has_applied(change, old self, part)

    if parts.nodes[part].commissioned_with > change.assembly.head { continue }
    var state = State { ..@latest(part), since: change.day }
    if state.supplier is some(held) {
      checks.refuse_use_before_delivery(parts.nodes[part].id, change.day, held.contract.delivered)
    }

    state.enter_service(change.occasion(part))
    @states[part].push(state)
  }
}

// Gives each part in the assembly a new state, as `plan` decides.
fn Timeline.replace(edit self, change: Change, repair: Repair, events: History) {
  proved require change.kind == :replacement(repair) and @changes.has(change)
  proved require @is_ready_for(change) and is_nested(change.assembly, @nodes, @changes)
  proved require change.assembly.head < change.assembly.end
  proved require not any job in @changes { change.is_part_of(job) }
  claim @has_applied(change, old self, change.assembly.end)

  // No warranty judges the fault at more hours than the meter showed when the old part came out.
  claim before Warranty.status(_, judged, _) { judged.meter <= change.meter }

  // Each new part is renewed for the customer if the fault was covered, and gains nothing if not.
  // A billed replacement never changes the machine's warranty.
  spec is_renewal =
    repair.bill is none and (old self).covered_fault(change, repair.reported, events)
  claim @has_renewed(change, old self, change.assembly.end, is_renewal, events)

  // Paying buys each part that isn't excluded a whole new spare warranty. Otherwise those that
  // there are get renewed if the assembly's covered the fault, and stay as they were if not.
  claim if repair.bill is some(:paid(contract)) {
    @has_new_spare_warranties(change, contract, change.assembly.end)
  } else {
    are_renewed = repair.bill is none
      and (old self).spare_warranty_covered_fault(change, repair.reported, events)
    @has_kept_spare_warranties(change, old self, change.assembly.end, are_renewed, events)
  }

  // No new part's claim rests on a purchase that was inside the old assembly.
  claim @has_no_old_purchase(change, old self, change.assembly.end)

  // A purchase has a warranty of its own, whatever the old part had.
  claim if repair.new_supplier is some(contract) {
    @has_new_claims(change, contract, change.assembly.end)
  }

  head = change.assembly.head
  lost = events.setbacks.downtime
  plan = @plan(change, repair, events)

  // The assembly comes first, since a part inside may take over the claim that it ends up with.
  @fit(head, change, plan, lost)
  assembly = @latest(head)
  handed_on = assembly.supplier?.handed_on(change.occasion(head), events.setbacks)
  takeover = Plan { ..plan, supplier: :take_over(handed_on, assembly.purchase) }

  for part in head + 1..change.assembly.end {
    // The parts from `part` on are as they were, and so are still ready for this change.
    invariant @has_applied(change, old self, part)

    invariant @has_renewed(change, old self, part, plan.renews_customer, events)
    invariant @has_no_old_purchase(change, old self, part)
    invariant if repair.new_supplier is some(contract) { @has_new_claims(change, contract, part) }
    invariant if repair.bill is some(:paid(contract)) {
      @has_new_spare_warranties(change, contract, part)
    } else {
      @has_kept_spare_warranties(change, old self, part, plan.spare_warranty is :renew, events)
    }

    takes_over = repair.new_supplier is none and @latest(part).loses_claim_with(head, handed_on)
    @fit(part, change, if takes_over { takeover } else { plan }, lost)
  }
}

// The job's outermost entry has already replaced these parts, so only their supplier changes.
fn Timeline.name_supplier(edit self, change: Change, new_supplier: Contract?, lost: Downtime) {
  proved require change.kind == :part_of_job(new_supplier) and @changes.has(change)
  proved require @is_ready_for(change) and any job in @changes { change.is_part_of(job) }
  claim @has_applied(change, old self, change.assembly.end)
  claim @is_same_for_customer(old self)
  claim if new_supplier is some(contract) {
    @has_new_claims(change, contract, change.assembly.end)
      and @has_no_old_purchase(change, old self, change.assembly.end)
  } else {
    @states == old @states
  }

  contract = new_supplier else return
  plan = Plan { supplier: :buy(contract, change.occasion(change.assembly.head)) }
  for part in change.assembly.head..change.assembly.end {
    invariant @has_applied(change, old self, part) and @is_same_for_customer(old self)
    invariant @has_new_claims(change, contract, part)
    invariant @has_no_old_purchase(change, old self, part)

    @fit(part, change, plan, lost)
  }
}

// What a replacement does to each of a part's three warranties.
data Plan {
  renews_customer: Bool = false,
  spare_warranty: SpareWarrantyPlan = :carry_on,
  supplier: SupplierPlan = :carry_on,
}

type SpareWarrantyPlan = carry_on | renew | sell(Contract)

type SupplierPlan =
  | carry_on
  | renew
  | buy(contract: Contract, purchase: Occasion)
  | take_over(held: Warranty?, purchase: Occasion?)

// The part that failed decides for its whole assembly, and for each warranty separately.
fn Timeline.plan(self, change: Change, repair: Repair, events: History) -> Plan {
  claim result.renews_customer
    == (repair.bill is none and @covered_fault(change, repair.reported, events))
  claim (result.spare_warranty is :renew)
    == (repair.bill is none and @spare_warranty_covered_fault(change, repair.reported, events))

  head = change.assembly.head

  // The meter may have run on later that day, but the fault came before the old part was out.
  hours = min(events.meter.hours_in_hindsight(repair.reported, change.day), change.meter)
  fault = Occasion { part: head, day: repair.reported, meter: hours }

  // These differ if another part has been fitted since the report.
  failed = @on(head, repair.reported)
  removed = @latest(head)

  renews_customer = repair.bill is none and covers(failed.customer, fault, events)
  renews_spare_warranty = repair.bill is none
    and failed.has_same_sale(removed)
    and covers(failed.spare_warranty?.value, fault, events)
  renews_supplier = failed.has_same_purchase(removed) and covers(failed.supplier, fault, events)

  Plan {
    renews_customer,
    spare_warranty: match repair.bill {
      some(:paid(contract)) => :sell(contract)
      some(:goodwill) | none => if renews_spare_warranty { :renew } else { :carry_on }
    },
    supplier: match repair.new_supplier {
      some(contract) => :buy(contract, change.occasion(head))
      none => if renews_supplier { :renew } else { :carry_on }
    },
  }
}

fn covers(held: Warranty?, fault: Occasion, events: History) -> Bool {
  held?.status(fault, events.setbacks) is some(:covered(_))
}

// A spare warranty's contract has the day of its sale.
fn State.has_same_sale(self, other: State) -> Bool {
  @spare_warranty?.contract == other.spare_warranty?.contract
}

// Two parts from one delivery have the same contract, but may be two purchases.
fn State.has_same_purchase(self, other: State) -> Bool {
  @supplier?.contract == other.supplier?.contract and @purchase == other.purchase
}

// A claim leaves with the assembly at `head` if it came with a purchase for a place inside that, or
// is against another supplier than the assembly's.
fn State.loses_claim_with(self, head: Position, assembly_claim: Warranty?) -> Bool {
  (@purchase is some(fitted) and fitted.part > head)
    or @supplier?.contract.warrantor != assembly_claim?.contract.warrantor
}

fn Timeline.fit(edit self, part: Position, change: Change, plan: Plan, lost: Downtime) {
  proved require @changes.has(change) and change.replaces(part) and @is_part_ready_for(part, change)
  proved require plan.is_backed_by(change, @nodes, @changes, part)
  claim @differs_only_at(part, old self)
  claim newest(@states[part]).is_as_planned(plan, newest((old @states)[part]), change, part, lost)

  state = @latest(part).replaced(change.occasion(part), plan, lost)
  prove state.customer?.contract == @nodes[part].customer
  prove state.is_from(@starts[part])
  prove state.is_renewed_only_by(@changes, part, @starts[part])
  prove state.has_own_supplier(@nodes, @changes, part, @starts[part])
  prove state.has_only_paid_spare_warranty(@changes, part, @starts[part])
  @states[part].push(state)
}

// Returns the state of the part that takes this one's place. Each warranty that the plan renews
// follows its own terms.
fn State.replaced(self, at: Occasion, plan: Plan, lost: Downtime) -> State {
  // A fault that's reported on the day of the replacement is still the old part's.
  var state = State { ..self, since: at.day + 1 }
  if plan.renews_customer and edit state.customer is some(held) { held.renew(at, lost) }

  match plan.spare_warranty {
    :carry_on => {}
    :renew => if edit state.spare_warranty is some(held) { held.renew(at, lost) }
    :sell(contract) => if @customer is not none {
      state.spare_warranty = Box.of(Warranty(contract))
    }
  }

  match plan.supplier {
    :carry_on => {}
    :renew => if edit state.supplier is some(held) { held.renew(at, lost) }
    :buy(contract, purchase) => {
      state.supplier = Warranty(contract)
      state.purchase = purchase
    }
    :take_over(held, purchase) => {
      state.supplier = held
      state.purchase = purchase
    }
  }

  if @is_in_service { state.enter_service(at) }
  state
}

fn State.enter_service(edit self, at: Occasion) {
  @is_in_service = true
  if edit @customer is some(held) { held.enter_service(at, @since) }
  if edit @supplier is some(held) { held.enter_service(at, @since) }
  if edit @spare_warranty is some(held) { held.enter_service(at, @since) }
}
