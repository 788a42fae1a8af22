// What a replacement does to the machine's warranty. The hours at its fault are in hours.tests.
import /src/fixtures { one_year, wrapper }
import /src/helpers { breakdown, covered, customer, expired, replacement }
import /src/machine { Machine }
import /src/terms { Period, ReplacementRule, Terms }

test "a new part inherits, restarts or is topped up, as the terms direct" {
  (on_replacement, expected) = each(
    (ReplacementRule.inherit, covered("2026-03-10", 1000)),
    (ReplacementRule.restart, covered("2027-01-05", 4000)),
    (ReplacementRule.at_least(Period { months: 6, hours: 2000 }), covered("2026-07-05", 2000)),
    (ReplacementRule.at_least(Period { months: 6 }), covered("2026-07-05", 1000)),
    (ReplacementRule.at_least(Period { months: 1, hours: 500 }), covered("2026-03-10", 1000)),
  )
  source =
    wrapper([replacement("gearbox", "2026-01-05", 3000)], Terms { ..one_year, on_replacement })
  expect customer(source, "gearbox", "2026-01-06") == expected
}

test "replacing an assembly renews the parts inside it, and no others" {
  source = wrapper([replacement("gearbox", "2026-01-05", 3000)])
  expect customer(source, "seal", "2026-01-06") == covered("2026-04-05", none)
  expect customer(source, each("wrapper", "labeller"), "2026-01-06") == covered("2026-03-10", 1000)
}

test "a fault on the day of a replacement is the old part's" {
  source = wrapper([replacement("gearbox", "2026-01-05", 3000)])
  expect customer(source, "seal", "2026-01-05") == expired("2025-06-10")
}

test "a replacement is under warranty if its fault was reported in time" {
  in_time = wrapper([replacement("seal", "2025-07-01", 500, reported: "2025-06-10")])
  expect customer(in_time, "seal", "2025-07-02") == covered("2025-10-01", none)
  too_late = wrapper([replacement("seal", "2025-07-01", 500, reported: "2025-06-11")])
  expect customer(too_late, "seal", "2025-07-02") == expired("2025-06-10")
}

test "an assembly that isn't covered restarts nothing inside it" {
  source = wrapper([replacement("knife", "2025-05-01", 500)])
  expect customer(source, "holder", "2025-05-02") == covered("2025-06-10", none)
}

test "a restarted warranty gains only the days lost after the replacement" {
  source = wrapper([
    breakdown("wrapper", "2025-05-01", "2025-05-12"),
    replacement("gearbox", "2025-05-10", 0),
  ])
  expect customer(source, "gearbox", "2025-06-01") == covered("2026-05-12", 4000)
}

test "a restart keeps an extension that's worth more" {
  source = wrapper([
    breakdown("wrapper", "2025-03-10", "2025-04-10"),
    replacement("seal", "2025-04-10", 0),
  ])
  expect customer(source, "seal", "2025-06-01") == covered("2025-07-12", none)
}

test "a chain of replacements stops at the final limit, in months and in hours" {
  var source = wrapper([
    replacement("gearbox", "2026-01-05", 3000),
    replacement("gearbox", "2026-12-01", 6000),
  ])
  source.final_limit.hours = 7500
  expect customer(source, "gearbox", "2027-01-15") == covered("2027-01-15", 1500)
  expect customer(source, "gearbox", "2027-01-16") == expired("2027-01-15")
}

test "a replacement on the calendar's last day" {
  var source = wrapper([replacement("gearbox", "9999-12-31", 0)], Terms {
    ..one_year,
    period: Period { months: 120_000 },
  })

  source.final_limit.months = 120_000
  expect customer(source, "gearbox", "9999-12-31") == covered("9999-12-31", none)
}

test "a replacement can't come before its report" {
  source = wrapper([replacement("seal", "2025-05-01", 0, reported: "2025-05-02")])
  expect Machine(source) fails :replaced_before_report("seal", _)
}
