// The hours that a question is judged by, and then those of the fault behind a replacement.
import /src/calendar { Hours }
import /src/fixtures { cartoner, cartoner_with_sales, spare_of, wrapper, wrapper_with_supplier }
import /src/helpers { ask, covered, customer, date, paid, reading, replacement, used_up }
import /src/machine { Coverage }
import /src/record { Event, Record }

test "hours are those last read by the day of the report" {
  source = wrapper([reading("2025-12-01", 4100), reading("2025-11-01", 3900)])
  expect customer(source, "gearbox", "2025-11-30") == covered("2026-03-10", 100)
  expect customer(source, "gearbox", "2025-12-01") == used_up(4000)
}

test "hours aren't checked against the clock" {
  source = cartoner([reading("2025-06-01", 69000)])
  expect customer(source, "gearbox", "2025-06-02") == used_up(8040)
}

test "the engineer's own reading comes first, unless it's below an earlier day's" {
  source = wrapper([reading("2025-12-01", 4010), reading("2025-11-01", 3900)])
  expect customer(source, "gearbox", "2025-12-01", hours: 3995) == covered("2026-03-10", 5)
  expect customer(source, "gearbox", "2025-12-01", hours: 399) fails :meter_runs_backward(
    _,
    399,
    3900,
  )
}

fn with_later_hours() -> Record {
  cartoner_with_sales([
    each(reading("2026-12-18", 6900), replacement("nozzle", "2026-12-18", 6900)),
  ])
}

test "a question's hours can't be above a later day's" {
  hours = each(8200, 6901)
  source = with_later_hours()
  expect ask(source, "gearbox", "2026-10-12", hours) fails :hours_above_later(_, _, 6900)
}

test "a question's hours may equal a later day's, and be above those of their own day" {
  source = with_later_hours()
  expect customer(source, "gearbox", "2026-10-12", hours: 6900) == covered("2027-03-10", 1140)
  expect customer(source, "gearbox", "2026-12-18", hours: 6905) == covered("2027-03-10", 1135)
}

test "hours that are run while waiting for the spare don't cost the claim" {
  source = wrapper([
    reading("2025-12-01", 3990),
    replacement("gearbox", "2025-12-09", 4100, reported: "2025-12-01"),
  ])
  expect customer(source, "gearbox", "2025-12-10") == covered("2026-12-09", 4000)
}

test "the hours of a repair on the day of the report don't cost the claim" {
  source = wrapper([reading("2025-12-01", 3995), replacement("gearbox", "2025-12-01", 4002)])
  expect customer(source, "gearbox", "2025-12-01") == covered("2026-03-10", 5)
  expect customer(source, "gearbox", "2025-12-02") == covered("2026-12-01", 4000)
}

test "a stale reading renews nothing if the hours must have run out before the report" {
  source = wrapper([replacement("gearbox", "2026-01-05", 7000, reported: "2026-01-04")])
  expect customer(source, "gearbox", "2026-01-06") == used_up(4000)
}

test "no later reading undoes a renewal, or overrules the reading at the report" {
  repair = replacement("gearbox", "2026-01-05", 3990, reported: "2026-01-04")
  expect customer(wrapper([repair, reading("2026-01-06", 7000)]), "gearbox", "2026-01-06")
    == covered("2027-01-05", 990)

  leap = replacement("gearbox", "2026-01-05", 7000, reported: "2026-01-04")
  expect customer(wrapper([reading("2026-01-04", 3990), leap]), "gearbox", "2026-01-06")
    == covered("2027-01-05", 4000)
}

fn day_in_service(offset: Int) -> Text {
  "{date("2025-03-10").plus_days(offset) else panic("it's near")}"
}

// The test knows what the meter really showed, and the record has no reading for the report.
test "the true hours bound a renewal" (reported: u8, wait: u8, pace: u8, is_nonstop: Bool) {
  daily = if is_nonstop { 24 } else { Int(pace) % 24 }
  stopped = Int(reported) + 1 + Int(wait) % 30
  fitted = stopped + Int(wait) / 30
  hours = daily * (stopped + 1)
  source = wrapper_with_supplier([
    reading(day_in_service(stopped), hours),
    replacement("gearbox", day_in_service(fitted), hours, reported: day_in_service(reported)),
  ])

  gearbox = ask(source, "gearbox", day_in_service(fitted + 1))
  for coverage in [gearbox.customer, gearbox.supplier] {
    is_renewed = coverage?.status is some(:covered(left)) and left.hours_left == 4000

    // An honest claim is never lost. A late one can only be told for sure at the fastest pace.
    if daily * reported < 4000 { expect is_renewed } else if is_nonstop { expect not is_renewed }
  }
}

// The gearbox's hours end at 8040 h, and the meter passes that after it's replaced at `hours`.
fn with_busy_day(hours: Hours) -> Record {
  later: List<Event> = if each(true, false) {
    [replacement("nozzle", "2026-12-21", 8041)]
  } else {
    [reading("2026-12-21", 8030), reading("2026-12-21", 8041)]
  }

  cartoner_with_sales([replacement("gearbox", "2026-12-21", hours)] + later)
}

test "a part that's replaced within its hours is renewed, whatever the meter shows later that day" {
  expect customer(with_busy_day(8030), "gearbox", "2027-01-07") == covered("2027-07-15", 3989)
}

test "a part replaced at its hour limit isn't renewed, and a repair's day keeps its reading" {
  (hours, on) = each((8040, "2027-01-07"), (8030, "2026-12-21"))
  expect customer(with_busy_day(hours), "gearbox", on) == used_up(8040)
}

test "a later reading that day costs neither a spare warranty nor a supplier's its renewal" {
  var source = cartoner_with_sales([
    paid("gearbox", "2025-06-01", 800),
    replacement("gearbox", "2026-03-02", 4795),
    reading("2026-03-02", 4805),
  ])
  edit bought_in = source.terms.get("bought-in") else panic("the cartoner has them")
  bought_in.period.hours = 4000
  answer = ask(source, "gearbox", "2026-04-01")
  expect answer.spare == spare_of("2025-06-01", covered("2026-12-01", 3990))
  expect answer.supplier == Coverage { warrantor: "Zahnwerk", status: covered("2028-03-02", 3990) }
}

test "a stopgap and the proper spare that cite one report each go by their own hours" {
  (evening, hours_left) = each((8041, 3930), (8039, 4000))
  source = cartoner([
    replacement("gearbox", "2026-12-21", 8030),
    reading("2026-12-21", evening),
    replacement("gearbox", "2026-12-28", 8100, reported: "2026-12-21"),
  ])
  expect customer(source, "gearbox", "2027-01-07") == covered("2027-07-15", hours_left)
}
