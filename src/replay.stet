// Replays the history through the tree, and keeps every state that each part has been in.
import time { Date }
import ./calendar { Day }
import ./history { Change, History }
import ./problem { Problem }
import ./tree { Position, Tree }
import ./warranty { Occasion, Warranty }

// A part's warranties, from the day `since` until its next state.
pub data State { since: Int, customer: Warranty? }

pub type Timeline { states: List<List<State>> }  // By position, and then in order of time.

pub fn Timeline.new(parts: Tree, events: History) -> Timeline {
  var timeline = Timeline { states: [] }
  for node in parts.nodes {
    customer = node.customer.map(contract => Warranty(contract))
    timeline.states.push([State { since: Int.min_value(), customer }])
  }

  for change in events.changes {
    match change.kind {
      :commissioning => timeline.commission(change, parts)
      :replacement(reported) => timeline.replace(change, reported, events)
    }
  }

  timeline
}

pub fn Timeline.on(self, part: Position, day: Day) -> read State {
  claim result.since <= day

  states = @states[part]
  states[states.partition_point(state => state.since <= day) - 1]
}

fn Timeline.latest(self, part: Position) -> State {
  @states[part].last() else panic("every part has a first state")
}

fn Timeline.commission(edit self, change: Change, parts: Tree) {
  for part in change.assembly.head..change.assembly.end {
    if parts.nodes[part].commissioned_with > change.assembly.head { continue }
    var state = State { ..@latest(part), since: change.day }
    state.enter_service(change.occasion(part), parts.nodes[part].id)
    @states[part].push(state)
  }
}

// The part that failed decides whether the replacement is under warranty. If it is, each new part
// inside it is renewed by its own terms.
fn Timeline.replace(edit self, change: Change, reported: Day, events: History) {
  head = change.assembly.head
  fault = Occasion { part: head, day: reported, meter: events.meter.hours_on(reported) }
  was_covered = covers(@on(head, reported).customer, fault, events)
  for part in head..change.assembly.end {
    // A fault that's reported on the day of the replacement is still the old part's.
    var state = State { ..@latest(part), since: change.day + 1 }
    if was_covered and edit state.customer is some(held) {
      held.renew(change.occasion(part), events.setbacks.downtime)
    }

    @states[part].push(state)
  }
}

fn covers(held: Warranty?, fault: Occasion, events: History) -> Bool {
  held?.status(fault, events.setbacks) is some(:covered(_))
}

fn State.enter_service(edit self, at: Occasion, id: Str) {
  if edit @customer is some(held) {
    if at.day < held.contract.delivered {
      fail Problem.used_before_delivery(id, Date.from_day_number(at.day))
    }

    held.enter_service(at)
  }
}
