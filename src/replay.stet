// Replays the history through the tree, and keeps every state that each part has been in.
import time { Date }
import ./calendar { Day, DayStart }
import ./history { Change, History }
import ./problem { Problem }
import ./terms { Contract }
import ./tree { Node, Position, Tree }
import ./warranty { Occasion, Warranty }

// A part's warranties, from the day `since` until its next state.
pub data State {
  since: DayStart,
  is_in_service: Bool = false,
  customer: Warranty?,
  supplier: Warranty?,
}

pub type Timeline {
  states: List<List<State>>,  // By position, and then in order of time.
  pub readonly nodes: ProofOnly<List<Node>>,
}
  claim @states.size == @nodes.size
  // Whatever is replayed, a part stays under the contract that it was delivered with.
  claim every part, states in @states {
    every state in states { state.customer?.contract == @nodes[part].customer }
  }

pub fn Timeline.new(parts: Tree, events: History) -> Timeline {
  claim if succeeds { result.nodes == parts.nodes }

  var states = List<List<State>>()
  for node in parts.nodes {
    customer = node.customer.map(contract => Warranty(contract))
    supplier = node.supplier.map(contract => Warranty(contract))
    states.push([State { since: calendar.first_day, customer, supplier }])
  }

  var timeline = Timeline { states, nodes: proof_only(parts.nodes) }
  for change in events.changes {
    match change.kind {
      :commissioning => timeline.commission(change, parts)
      :replacement(reported, supplier) => timeline.replace(change, reported, supplier, events)
    }
  }

  timeline
}

pub fn Timeline.on(self, part: Position, day: Day) -> read State {
  claim result.since <= day

  states = @states[part]
  states[states.partition_point(state => state.since <= day) - 1]
}

fn Timeline.latest(self, part: Position) -> State {
  @states[part].last() else panic("every part has a first state")
}

fn Timeline.commission(edit self, change: Change, parts: Tree) {
  for part in change.assembly.head..change.assembly.end {
    if parts.nodes[part].commissioned_with > change.assembly.head { continue }
    var state = State { ..@latest(part), since: change.day }
    if is_delivered_after(state.customer, change.day)
        or is_delivered_after(state.supplier, change.day) {
      fail Problem.used_before_delivery(parts.nodes[part].id, Date.from_day_number(change.day))
    }

    state.enter_service(change.occasion(part))
    @states[part].push(state)
  }
}

// The part that failed decides whether the replacement is under warranty, for the customer and
// for the supplier separately. If it is, each new part inside it is renewed by its own terms.
fn Timeline.replace(
  edit self,
  change: Change,
  reported: Day,
  new_supplier: Contract?,
  events: History,
) {
  head = change.assembly.head
  lost = events.setbacks.downtime
  fault = Occasion { part: head, day: reported, meter: events.meter.hours_on(reported) }
  failed = @on(head, reported)
  manufacturer_was_liable = covers(failed.customer, fault, events)

  // A claim against an earlier supplier doesn't renew the present one's warranty.
  var assembly_supplier = @latest(head).supplier
  supplier_was_liable = covers(failed.supplier, fault, events)
    and failed.supplier?.contract == assembly_supplier?.contract

  for part in head..change.assembly.end {
    at = change.occasion(part)

    // A fault that's reported on the day of the replacement is still the old part's.
    var state = State { ..@latest(part), since: change.day + 1 }
    if manufacturer_was_liable and edit state.customer is some(held) { held.renew(at, lost) }

    if new_supplier is some(contract) {
      state.supplier = Warranty(contract)
    } else if state.supplier?.contract.warrantor != assembly_supplier?.contract.warrantor {
      state.supplier = assembly_supplier  // Another supplier's part left with the old assembly.
    } else if supplier_was_liable and edit state.supplier is some(held) {
      held.renew(at, lost)
    }

    if state.is_in_service { state.enter_service(at) }
    if part == head {
      assembly_supplier = state.supplier?.handed_on(at, events.setbacks)
    }

    @states[part].push(state)
  }
}

fn covers(held: Warranty?, fault: Occasion, events: History) -> Bool {
  held?.status(fault, events.setbacks) is some(:covered(_))
}

fn State.enter_service(edit self, at: Occasion) {
  @is_in_service = true
  if edit @customer is some(held) { held.enter_service(at, @since) }
  if edit @supplier is some(held) { held.enter_service(at, @since) }
}

fn is_delivered_after(held: Warranty?, day: Day) -> Bool {
  held is some(given) and given.contract.delivered > day
}
