// Maintenance that wasn't done when it was due.
import ./calendar { Day }
import ./tree { Assembly, Position }

// An assembly's maintenance was overdue from the day after `due`, up to and including `last`.
pub data Lapse { assembly: Assembly, due: Day, last: Day }

pub spec fn is_overdue(lapses: [Lapse], part: Position, day: Int) -> Bool {
  any lapse in lapses { lapse.assembly.has(part) and lapse.due < day <= lapse.last }
}

// Returns the earliest due day of the part's maintenance that was overdue on any day from `first`
// to `last`.
pub fn first_overdue(lapses: [Lapse], part: Position, first: Int, last: Day) -> Day? {
  claim if result is some(due) {
    due < last and any lapse in lapses {
      lapse.assembly.has(part) and lapse.due == due and lapse.last >= first
    }
  }

  claim if result is some(due) {
    first <= last and is_overdue(lapses, part, max(due + 1, first))
  }

  claim every lapse in lapses {
    every day in first..=last {
      if lapse.assembly.has(part) and lapse.due < day <= lapse.last {
        result is some(due) and due <= lapse.due
      }
    }
  }

  lapses
    .filter(
      lapse => lapse.assembly.has(part) and max(lapse.due + 1, first) <= min(lapse.last, last)
    )
    .min_by(lapse => lapse.due)?.due
}
