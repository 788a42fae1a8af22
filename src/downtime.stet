// The days that breakdowns have cost, and how far they move the end of a warranty.
import ./calendar { Day, DayStart }
import ./tree { Assembly, Position }

// An assembly stood still from `first` to `last`, including both.
pub data Outage { assembly: Assembly, first: Day, last: Day }

pub type Downtime { pub readonly outages: List<Outage> }
  claim every j in 0..@outages.size {
    every i in 0..j { @outages[i].first <= @outages[j].first }
  }

pub fn Downtime.new(take outages: List<Outage>) -> Downtime {
  claim is_permutation(result.outages, old outages)

  outages.sort_by_int(outage => outage.first)
  Downtime { outages }
}

pub spec fn is_lost(outages: [Outage], part: Position, day: Int) -> Bool {
  any outage in outages {
    outage.assembly.has(part) and outage.first <= day <= outage.last
  }
}

// The rule, a day at a time: each day from `since` to `today` that's lost while the warranty is
// still running moves its end by one day.
pub spec fn paused_end(outages: [Outage], part: Position, since: Int, end: Int, today: Int) -> Int {
  decreases today - since + 1

  if today < since { return end }
  so_far = paused_end(outages, part, since, end, today - 1)
  if today <= so_far and is_lost(outages, part, today) { so_far + 1 } else { so_far }
}

// Returns the last day of a warranty that would have run from `since` to `end`, as it's known
// `today`.
pub fn Downtime.extend(self, part: Position, since: DayStart, end: Day, today: Day) -> Int {
  claim result == paused_end(@outages, part, since, end, today)

  // A warranty never loses days, or gains more than have passed.
  claim end <= result <= end + max(today - since + 1, 0)

  var extended: Int = end, counted_to = min(since - 1, today)
  for at, outage in @outages {
    invariant min(since - 1, today) <= counted_to <= today
    invariant end <= extended <= end + max(counted_to - since + 1, 0)
    invariant extended == paused_end(@outages, part, since, end, counted_to)

    // No earlier outage has a day left that could still count.
    invariant every done in @outages[..at] {
      not done.assembly.has(part)
        or max(done.first, counted_to + 1) > min(min(done.last, today), extended)
    }

    first = max(outage.first, counted_to + 1)
    last = min(outage.last, today)
    if outage.assembly.has(part) and first <= last and first <= extended {
      proof lost_days_add_up(@outages, part, since, end, first - 1, last)
      extended += last - first + 1
      counted_to = last
    }
  }

  extended
}

// The end depends only on which days have been lost so far, and not on how many breakdowns there
// were on them, their order, or what comes later.
pub proof fn only_lost_days_count(
  a: [Outage],
  b: [Outage],
  part: Position,
  since: Int,
  end: Int,
  today: Int,
) {
  require every day in since..=today { is_lost(a, part, day) == is_lost(b, part, day) }
  claim paused_end(a, part, since, end, today) == paused_end(b, part, since, end, today)
  decreases today - since + 1

  if today >= since { only_lost_days_count(a, b, part, since, end, today - 1) }
}

// A warranty that starts again after the day `handover`, with at least the end that it had reached
// by then, never falls behind the original.
pub proof fn carrying_over_loses_nothing(
  outages: [Outage],
  part: Position,
  since: Int,
  end: Int,
  handover: Int,
  new_end: Int,
  today: Int,
) {
  claim if handover <= today and new_end >= paused_end(outages, part, since, end, handover) {
    paused_end(outages, part, handover + 1, new_end, today)
      >= paused_end(outages, part, since, end, today)
  }

  decreases today - handover

  if handover < today {
    carrying_over_loses_nothing(outages, part, since, end, handover, new_end, today - 1)
  }
}

proof fn lost_days_add_up(
  outages: [Outage],
  part: Position,
  since: Int,
  end: Int,
  after: Int,
  to: Int,
) {
  require since - 1 <= after <= to, after < paused_end(outages, part, since, end, after)
  require every day in after + 1..=to { is_lost(outages, part, day) }
  claim paused_end(outages, part, since, end, to)
    == paused_end(outages, part, since, end, after) + to - after
  decreases to - after

  if after < to { lost_days_add_up(outages, part, since, end, after, to - 1) }
}
