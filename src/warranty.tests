import ./fixtures { one_year }
import ./helpers { covered, day, expired, used_up }
import ./terms { Period }

fn on(text: Str, meter: Hours) -> Occasion { Occasion { part: 0, day: day(text), meter } }

fn delivered(final_limit: Period?) -> Warranty {
  Warranty(Contract {
    warrantor: "Maker",
    party: :manufacturer,
    terms: one_year,
    delivered: day("2025-01-15"),
    starts: :commissioning,
    final_limit,
  })
}

fn commissioned(final_limit: Period? = none) -> Warranty {
  var warranty = delivered(final_limit)
  warranty.enter_service(on("2025-03-10", 50), since: day("2025-03-10"))
  warranty
}

fn Warranty.on(self, text: Str, meter: Hours) -> Status {
  @status(on(text, meter), Setbacks { downtime: Downtime([]), lapses: [] })
}

test "nothing is covered before commissioning" {
  expect delivered(none).on("2025-02-01", 0) == :not_started
}

test "the last day is covered, and the next isn't" {
  expect commissioned().on("2026-03-10", 50) == covered("2026-03-10", 4000)
  expect commissioned().on("2026-03-11", 50) == expired("2026-03-10")
}

test "hours count from commissioning, and end when they're reached" {
  expect commissioned().on("2025-12-01", 4049) == covered("2026-03-10", 1)
  expect commissioned().on("2025-12-01", 4050) == used_up(4050)
}

test "the final limit cuts both the months and the hours short" {
  warranty = commissioned(Period { months: 13, hours: 3000 })
  expect warranty.on("2025-12-01", 1050) == covered("2026-02-15", 2000)
}
