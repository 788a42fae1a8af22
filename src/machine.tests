import ./helpers { cartoner, covered, date, expired, one_year }
import ./record { Breakdown, Commissioning, Event }
import ./terms { Terms }
import ./warranty { HourLimit }

fn commissioning(part: Str, on: Str, hours: Hours) -> Event {
  :commissioning(Commissioning { date: date(on), part, hours })
}

fn reading(on: Str, hours: Hours) -> Event { :reading(Reading { date: date(on), hours }) }

fn breakdown(stopped: Str, first: Str, last: Str?) -> Event {
  :breakdown(Breakdown { date: date(first), last_day: last.map(date), stopped })
}

// The cartoner, commissioned on 2025-03-10, and then with these events.
fn running(events: List<Event>, standard: Terms = one_year) -> Record {
  Record { ..cartoner(standard), history: [commissioning("cartoner", "2025-03-10", 0)] + events }
}

fn ask(source: Record, part: Str, on: Str, hours: Hours? = none) -> PartCoverage {
  Machine(source).coverage(Fault { reported: date(on), part, hours }).parts[0]
}

fn customer(source: Record, part: Str, on: Str, hours: Hours? = none) -> Status? {
  ask(source, part, on, hours).customer?.status
}

test "commissioning starts each part's own terms" {
  source = running([])
  expect customer(source, "bearing", "2025-03-09") == :not_started
  expect customer(source, "bearing", "2025-03-10") == covered("2026-03-10", 4000)
  expect customer(source, "seal", "2025-03-10") == covered("2025-06-10", none)
  expect customer(source, "seal", "2025-06-11") == expired("2025-06-10")
  expect customer(source, "blade", "2025-03-10") is none
}

test "commissioning a machine again doesn't restart it" {
  source = running([commissioning("cartoner", "2025-09-01", 1000)])
  expect customer(source, "gearbox", "2025-10-01") == covered("2026-03-10", 3000)
}

test "an assembly that's commissioned separately waits for its own day" {
  var source = running([commissioning("gearbox", "2025-09-01", 1000)])
  source.machine.parts[0].commissioned_separately = true
  expect customer(source, "bearing", "2025-08-31") == :not_started
  expect customer(source, "bearing", "2025-10-01") == covered("2026-09-01", 4000)
  expect customer(source, "labeller", "2025-10-01") == covered("2026-03-10", 3000)
}

test "hours are those last read by the day of the report" {
  source = running([reading("2025-12-01", 4100), reading("2025-11-01", 3900)])
  expect customer(source, "gearbox", "2025-11-30") == covered("2026-03-10", 100)
  expect customer(source, "gearbox", "2025-12-01") == :hours_used_up(HourLimit { at_meter: 4000 })
}

test "the engineer's own reading comes first, unless it's below an earlier day's" {
  source = running([reading("2025-12-01", 4010), reading("2025-11-01", 3900)])
  expect customer(source, "gearbox", "2025-12-01", hours: 3995) == covered("2026-03-10", 5)
  expect customer(source, "gearbox", "2025-12-01", hours: 399) fails :meter_runs_backward(
    _,
    399,
    3900,
  )
}

test "a history that can't have happened is refused" {
  expect Machine(running([reading("2025-03-09", 5)])) fails :meter_runs_backward(_, 0, 5)
  expect Machine(running([commissioning("wheel", "2025-04-01", 0)])) fails :unknown_part("wheel")
  expect Machine(running([commissioning("seal", "2025-01-14", 0)])) fails :used_before_delivery(
    "seal",
    _,
  )
}

test "overlapping breakdowns count each day once, even in different assemblies" {
  source = running([
    breakdown("gearbox", "2025-05-08", "2025-05-15"),
    breakdown("cartoner", "2025-05-01", "2025-05-10"),
    breakdown("cartoner", "2025-05-01", "2025-05-10"),
    breakdown("bearing", "2025-05-03", "2025-05-04"),
  ])
  expect customer(source, "bearing", "2025-06-01") == covered("2026-03-25", 4000)
  expect customer(source, "labeller", "2025-06-01") == covered("2026-03-20", 4000)
}

test "only the days lost by the day of the report count" {
  source = running([breakdown("cartoner", "2025-05-01", each(none, "2025-05-20", "9999-12-31"))])
  expect customer(source, "gearbox", "2025-04-30") == covered("2026-03-10", 4000)
  expect customer(source, "gearbox", "2025-05-03") == covered("2026-03-13", 4000)
}

test "a breakdown on the last day extends a warranty, and one a day later doesn't revive it" {
  in_time = running([breakdown("cartoner", "2026-03-10", "2026-03-19")])
  expect customer(in_time, "gearbox", "2026-03-20") == covered("2026-03-20", 4000)
  too_late = running([breakdown("cartoner", "2026-03-11", "2026-03-19")])
  expect customer(too_late, "gearbox", "2026-03-11") == expired("2026-03-10")
}

test "a breakdown during an extension extends it again" {
  source = running([
    breakdown("cartoner", "2025-05-01", "2025-05-10"),
    breakdown("cartoner", "2026-03-15", "2026-03-16"),
  ])
  expect customer(source, "gearbox", "2026-04-01") == expired("2026-03-22")
}

test "terms may keep running through a breakdown" {
  source = running([breakdown("cartoner", "2025-05-01", none)], Terms {
    ..one_year,
    on_breakdown: :keep_running,
  })

  expect customer(source, "gearbox", "2026-03-11") == expired("2026-03-10")
}

test "a breakdown that never ends stops at the final limit" {
  source = running([breakdown("cartoner", "2025-05-01", none)])
  expect customer(source, "gearbox", "2027-01-15") == covered("2027-01-15", 4000)
  expect customer(source, "gearbox", each("2027-01-16", "9999-12-31")) == expired("2027-01-15")
}

test "a breakdown can't end before it begins" {
  expect Machine(running([
    breakdown("seal", "2025-05-02", "2025-05-01"),
  ])) fails :breakdown_ends_early(_)
}
