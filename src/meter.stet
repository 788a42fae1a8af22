// The machine's hour meter, as far as it has been read.
import time { Date }
import ./calendar { Day, Hours }
import ./problem { Problem }

pub data Reading { day: Day, hours: Hours }

pub type Meter { pub readonly readings: List<Reading> }
  claim every j in 0..@readings.size {
    every i in 0..j {
      @readings[i].day <= @readings[j].day and @readings[i].hours <= @readings[j].hours
    }
  }

// The readings may come in any order.
pub fn Meter.new(take readings: List<Reading>) -> Meter {
  claim if succeeds { is_permutation(result.readings, old readings) }

  readings.sort_by(reading => (reading.day, reading.hours))
  for at in 1..readings.size { check_order(readings[at - 1], readings[at]) }

  Meter { readings }
}

// Returns the highest reading that had been taken by the end of `day`.
pub fn Meter.latest(self, day: Int) -> Reading? {
  claim if result is some(found) { found.day <= day and @readings.has(found) }
  claim every reading in @readings {
    if reading.day <= day { result is some(found) and found.hours >= reading.hours }
  }

  @readings[..@readings.partition_point(reading => reading.day <= day)].last()
}

// Nothing is estimated. Commissioning takes a reading, so until there is one, no hours count.
pub fn Meter.hours_on(self, day: Day) -> Hours { @latest(day)?.hours else 0 }

// Refuses a new reading that's below one from an earlier day.
pub fn Meter.check(self, reading: Reading) {
  if @latest(reading.day - 1) is some(earlier) { check_order(earlier, reading) }
}

fn check_order(earlier: Reading, later: Reading) {
  if later.hours < earlier.hours {
    fail Problem.meter_runs_backward(Date.from_day_number(later.day), later.hours, earlier.hours)
  }
}
