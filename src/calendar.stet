// The rules count in whole days. Dates are only for what comes in and goes out.
import time { Date }

pub type Day = time.DayNumber

pub const first_day: Day = -719_528  // 0000-01-01

// 9999-12-31. No fault can be reported later, so whatever has no end lasts until this day.
pub const last_day: Day = 2_932_896

// A day in half the room, for what every state of every part keeps.
pub type SmallDay = i32 where first_day <= it <= last_day

// The start of a day, from which something applies. It may be the day after the calendar's last.
pub type DayStart = Int where first_day <= it <= last_day + 1

// The upper limits are the length of the calendar, which has 10,000 years.
pub type Months = Int where 1 <= it <= 120_000
pub type Hours = Int where 0 <= it <= 87_658_200

// Says whether `date` is no more than `months` after `start`, as read off a calendar.
pub spec fn is_within(date: Date, months: Int, start: Date) -> Bool {
  passed = (date.year - start.year) * 12 + date.month - start.month
  passed < months or (passed == months and date.day <= start.day)
}

// Returns the last day of a period that an event on `start` sets off, as BGB §§ 187 and 188 count
// it: the day with the same number, or the end of a month that's too short to have one.
pub fn period_end(start: Day, months: Months) -> Day {
  claim every date: Date {
    (date.day_number() <= result) == is_within(date, months, Date.from_day_number(start))
  }

  end = Date.from_day_number(start).plus_months(months) else return last_day
  end.day_number()
}
