// The days that breakdowns add to a warranty.
import /src/fixtures { cartoner, one_year, wrapper }
import /src/helpers { breakdown, covered, customer, expired, reading }
import /src/machine { Machine }
import /src/terms { Terms }

test "overlapping breakdowns count each day once, even in different assemblies" {
  source = wrapper([
    breakdown("gearbox", "2025-05-08", "2025-05-15"),
    breakdown("wrapper", "2025-05-01", "2025-05-10"),
    breakdown("wrapper", "2025-05-01", "2025-05-10"),
    breakdown("bearing", "2025-05-03", "2025-05-04"),
  ])
  expect customer(source, "bearing", "2025-06-01") == covered("2026-03-25", 4000)
  expect customer(source, "labeller", "2025-06-01") == covered("2026-03-20", 4000)
}

test "only the days lost by the day of the report count" {
  source = wrapper([breakdown("wrapper", "2025-05-01", each(none, "2025-05-20", "9999-12-31"))])
  expect customer(source, "gearbox", "2025-04-30") == covered("2026-03-10", 4000)
  expect customer(source, "gearbox", "2025-05-03") == covered("2026-03-13", 4000)
}

test "a breakdown on the last day extends a warranty, and one a day later doesn't revive it" {
  in_time = wrapper([breakdown("wrapper", "2026-03-10", "2026-03-19")])
  expect customer(in_time, "gearbox", "2026-03-20") == covered("2026-03-20", 4000)
  too_late = wrapper([breakdown("wrapper", "2026-03-11", "2026-03-19")])
  expect customer(too_late, "gearbox", "2026-03-11") == expired("2026-03-10")
}

test "a breakdown during an extension extends it again" {
  source = wrapper([
    breakdown("wrapper", "2025-05-01", "2025-05-10"),
    breakdown("wrapper", "2026-03-15", "2026-03-16"),
  ])
  expect customer(source, "gearbox", "2026-04-01") == expired("2026-03-22")
}

test "terms may keep running through a breakdown" {
  source = wrapper([breakdown("wrapper", "2025-05-01", none)], Terms {
    ..one_year,
    on_breakdown: :keep_running,
  })

  expect customer(source, "gearbox", "2026-03-11") == expired("2026-03-10")
}

test "a breakdown that never ends stops at the final limit" {
  source = wrapper([breakdown("wrapper", "2025-05-01", none)])
  expect customer(source, "gearbox", "2027-01-15") == covered("2027-01-15", 4000)
  expect customer(source, "gearbox", each("2027-01-16", "9999-12-31")) == expired("2027-01-15")
}

test "a breakdown without a last day goes on counting, whatever the meter shows" {
  source = cartoner([breakdown("cartoner", "2025-06-01", none), reading("2026-12-18", 6900)])
  expect customer(source, "gearbox", "2027-06-01") == covered("2027-07-15", 1140)
}

test "a breakdown can't end before it begins" {
  expect Machine(wrapper([
    breakdown("seal", "2025-05-02", "2025-05-01"),
  ])) fails :breakdown_ends_early(_)
}
