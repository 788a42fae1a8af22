// Maintenance that wasn't done when it was due.
import ./calendar { Day, DayStart }
import ./terms { Party }
import ./tree { Assembly, Position }

// An assembly's maintenance was overdue from the day after `due`, up to and including `last`. That
// is when it was made up or a replacement settled it, or else the calendar's last day. `made_up` is
// kept too, since a replacement doesn't let off a warranty that enters service on the same day.
pub data Lapse { assembly: Assembly, due: Day, last: Day, made_up: DayStart, waived: DayStart }

// `made_up` or `waived`, if that never happened. It's past the calendar, since a warranty may enter
// service on the last day. Each part looks through all the lapses, and optional days made that
// about a quarter slower.
pub const never_done: DayStart = calendar.last_day + 1

// Whose warranty judges a fault, the day that it entered service, and the day of the report. Those
// decide which lapses count.
pub data Viewpoint { party: Party, entered: Day, reported: Day }

// A warranty never owes what was made up by the day that it entered service. From the day after a
// waiver, the manufacturer treats the maintenance as never having been missed.
pub fn Lapse.counts_for(self, view: Viewpoint) -> Bool {
  @made_up > view.entered and (view.party is :supplier or view.reported <= @waived)
}

pub spec fn is_overdue_in_lapses(
  lapses: [Lapse],
  part: Position,
  day: Int,
  view: Viewpoint,
) -> Bool {
  any lapse in lapses {
    lapse.assembly.has(part) and lapse.due < day <= lapse.last and lapse.counts_for(view)
  }
}

// Returns the earliest due day of the part's maintenance that counts, and was overdue on any day
// from `first` to the report.
pub fn first_overdue(lapses: [Lapse], part: Position, first: Int, view: Viewpoint) -> Day? {
  claim if result is some(due) {
    due < view.reported and any lapse in lapses {
      lapse.assembly.has(part)
        and lapse.due == due
        and lapse.last >= first
        and lapse.counts_for(view)
    }
  }

  claim if result is some(due) {
    first <= view.reported and is_overdue_in_lapses(lapses, part, max(due + 1, first), view)
  }

  claim every lapse in lapses {
    every day in first..=view.reported {
      if lapse.assembly.has(part) and lapse.due < day <= lapse.last and lapse.counts_for(view) {
        result is some(due) and due <= lapse.due
      }
    }
  }

  lapses
    .filter(
      lapse => lapse.assembly.has(part)
        and max(lapse.due + 1, first) <= min(lapse.last, view.reported)
        and lapse.counts_for(view)
    )
    .min_by(lapse => lapse.due)?.due
}
