// When each part's warranty starts.
import /src/fixtures { commission_separately, new_wrapper, wrapper }
import /src/helpers { commissioning, covered, customer, expired }

test "commissioning starts each part's own terms" {
  source = wrapper([])
  expect customer(source, "bearing", "2025-03-09") == :not_started
  expect customer(source, "bearing", "2025-03-10") == covered("2026-03-10", 4000)
  expect customer(source, "seal", "2025-03-10") == covered("2025-06-10", none)
  expect customer(source, "seal", "2025-06-11") == expired("2025-06-10")
  expect customer(source, "blade", "2025-03-10") is none
}

test "commissioning a machine again doesn't restart it" {
  source = wrapper([commissioning("wrapper", "2025-09-01", 1000)])
  expect customer(source, "gearbox", "2025-10-01") == covered("2026-03-10", 3000)
}

test "a part's first commissioning counts, even if its assembly follows on the same day" {
  var source = new_wrapper()
  source.history = [
    commissioning("gearbox", "2025-03-10", 2),
    commissioning("wrapper", "2025-03-10", 9),
  ]
  expect customer(source, "bearing", "2025-03-11") == covered("2026-03-10", 3993)
  expect customer(source, "labeller", "2025-03-11") == covered("2026-03-10", 4000)
}

test "an assembly that's commissioned separately waits for its own day" {
  var source = wrapper([commissioning("gearbox", "2025-09-01", 1000)])
  commission_separately(edit source, "gearbox")
  expect customer(source, "bearing", "2025-08-31") == :not_started
  expect customer(source, "bearing", "2025-10-01") == covered("2026-09-01", 4000)
  expect customer(source, "labeller", "2025-10-01") == covered("2026-03-10", 3000)
}
