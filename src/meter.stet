// The machine's hour meter, as far as it has been read.
import time { Date }
import ./calendar { Day, Hours }
import ./problem { Problem }

pub data Reading {
  day: Day,
  hours: Hours,
  is_from_work: Bool = false,  // It was logged with a commissioning or a replacement.
}

pub type Meter { pub readonly readings: List<Reading> }
  claim every j in 0..@readings.size {
    every i in 0..j {
      @readings[i].day <= @readings[j].day and @readings[i].hours <= @readings[j].hours
    }
  }

// The readings may come in any order.
pub fn Meter.new(take readings: List<Reading>) -> Meter {
  claim if succeeds { is_permutation(result.readings, old readings) }

  readings.sort_by(reading => (reading.day, reading.hours))
  for at in 1..readings.size { check_order(readings[at - 1], readings[at]) }

  Meter { readings }
}

// Returns the highest reading that had been taken by the end of `day`.
fn Meter.latest(self, day: Int) -> Reading? {
  claim if result is some(found) { found.day <= day and @readings.has(found) }
  claim every reading in @readings {
    if reading.day <= day { result is some(found) and found.hours >= reading.hours }
  }

  @readings[..@readings.partition_point(reading => reading.day <= day)].last()
}

// Returns the reading that a fault on `day` is judged by. That day's work may have been done in
// answer to the fault, so its hours only count if the meter wasn't otherwise read.
pub fn Meter.for_fault(self, day: Day) -> Reading? {
  spec is_read = any reading in @readings { reading.day == day and not reading.is_from_work }
  claim if is_read {
    result is some(found)
      and @readings.has(found)
      and found.day == day
      and not found.is_from_work
      and every reading in @readings {
        if reading.day < day or (reading.day == day and not reading.is_from_work) {
          found.hours >= reading.hours
        }
      }
  } else {
    result == @latest(day)
  }

  @readings.last_where(reading => reading.day == day and not reading.is_from_work) else @latest(day)
}

// Nothing is estimated. Commissioning takes a reading, so until there is one, no hours count.
pub fn Meter.hours_on(self, day: Day) -> Hours { @for_fault(day)?.hours else 0 }

// Returns the hours of a fault on `day`, as they're known at the end of `today`. If the meter
// wasn't read on that day, later readings may show that it must have passed the last one.
pub fn Meter.hours_in_hindsight(self, day: Day, today: Day) -> Hours {
  var least = @hours_on(day)
  if @latest(day)?.day == day { return least }
  for later in @readings {
    if day < later.day <= today {
      // Both days count in full, and there's an hour more if the clocks went back.
      most_run = 24 * (later.day - day + 1) + 1
      least = max(least, later.hours - most_run)
    }
  }

  least
}

// Refuses a new reading that's below one from an earlier day, or above one from a later day.
pub fn Meter.check(self, reading: Reading) {
  if @latest(reading.day - 1) is some(earlier) { check_order(earlier, reading) }
  next = @readings.get(@readings.partition_point(taken => taken.day <= reading.day)) else return
  if reading.hours > next.hours {
    fail Problem.hours_above_later(reading.hours, Date.from_day_number(next.day), next.hours)
  }
}

fn check_order(earlier: Reading, later: Reading) {
  if later.hours < earlier.hours {
    fail Problem.meter_runs_backward(Date.from_day_number(later.day), later.hours, earlier.hours)
  }
}
