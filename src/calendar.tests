import ./helpers { day }

test "a period ends on the day with the same number" {
  expect period_end(day("2025-03-10"), 12) == day("2026-03-10")
  expect period_end(day("2025-02-28"), 1) == day("2025-03-28")
}

test "a period ends with the month if that's too short" {
  expect period_end(day("2025-01-31"), 1) == day("2025-02-28")
  expect period_end(day("2023-08-31"), 6) == day("2024-02-29")
  expect period_end(day("2024-02-29"), 12) == day("2025-02-28")
}

test "a period that outlasts the calendar includes all the rest of it" {
  expect period_end(day("9999-06-01"), 12) == day("9999-12-31")
}
