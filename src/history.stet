// A record's events, checked against the tree and put in order.
import ./calendar { Day, Hours }
import ./meter { Meter, Reading }
import ./record { Record }
import ./tree { Assembly, Tree }

// An event that changes warranties, and so has to be replayed.
pub data Change { day: Day, meter: Hours, assembly: Assembly }

pub data History { changes: List<Change>, meter: Meter }

pub fn History.new(source: Record, parts: Tree) -> History {
  var changes = List<Change>(), readings = List<Reading>()
  for event in source.history {
    match event {
      :commissioning(entry) => changes.push(commissioning(entry, parts))
      :reading(entry) => readings.push(Reading { day: entry.date.day_number(), hours: entry.hours })
    }
  }

  for change in changes {
    readings.push(Reading { day: change.day, hours: change.meter })
  }

  changes.sort_by(change => (change.day, change.assembly.head, change.meter))
  History { changes, meter: Meter(readings) }
}

fn commissioning(entry: record.Commissioning, parts: Tree) -> Change {
  Change { day: entry.date.day_number(), meter: entry.hours, assembly: parts.find(entry.part) }
}
