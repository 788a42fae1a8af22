// A record's events, checked against the tree and put in order.
import ./calendar { Day, Hours }
import ./downtime { Downtime, Outage }
import ./meter { Meter, Reading }
import ./problem { Problem }
import ./record { Record }
import ./tree { Assembly, Position, Tree }
import ./warranty { Occasion, Setbacks }

// An event that changes warranties, and so has to be replayed.
pub data Change { day: Day, meter: Hours, assembly: Assembly, kind: ChangeKind }
pub type ChangeKind = commissioning | replacement(reported: Day)

pub fn Change.occasion(self, part: Position) -> Occasion {
  Occasion { part, day: @day, meter: @meter }
}

pub data History { changes: List<Change>, meter: Meter, setbacks: Setbacks }

pub fn History.new(source: Record, parts: Tree) -> History {
  var changes = List<Change>(), readings = List<Reading>()
  var outages = List<Outage>()
  for event in source.history {
    match event {
      :commissioning(entry) => changes.push(commissioning(entry, parts))
      :replacement(entry) => changes.push(replacement(entry, parts))
      :reading(entry) => readings.push(Reading { day: entry.date.day_number(), hours: entry.hours })
      :breakdown(entry) => outages.push(outage(entry, parts))
    }
  }

  for change in changes {
    readings.push(Reading { day: change.day, hours: change.meter })
  }

  // Within a day, commissioning comes first, and an assembly comes before the parts inside it.
  changes.sort_by(
    change => (change.day, change.kind is not :commissioning, change.assembly.head, change.meter)
  )

  setbacks = Setbacks { downtime: Downtime(outages) }
  History { changes, meter: Meter(readings), setbacks }
}

fn commissioning(entry: record.Commissioning, parts: Tree) -> Change {
  Change {
    day: entry.date.day_number(),
    meter: entry.hours,
    assembly: parts.find(entry.part),
    kind: :commissioning,
  }
}

fn replacement(entry: record.Replacement, parts: Tree) -> Change {
  reported = entry.reported else entry.date
  if reported > entry.date { fail Problem.replaced_before_report(entry.part, entry.date) }
  Change {
    day: entry.date.day_number(),
    meter: entry.hours,
    assembly: parts.find(entry.part),
    kind: :replacement(reported.day_number()),
  }
}

fn outage(entry: record.Breakdown, parts: Tree) -> Outage {
  first = entry.date.day_number()
  last = entry.last_day?.day_number() else calendar.last_day
  if last < first { fail Problem.breakdown_ends_early(entry.date) }
  Outage { assembly: parts.find(entry.stopped), first, last }
}
