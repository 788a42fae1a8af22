// Paid and goodwill replacements, and the spare warranty that paying buys.
import /src/fixtures { against_zahnwerk, cartoner, cartoner_with_sales, spare_of, strict, wrapper }
import /src/helpers {
  ask, breakdown, commissioning, covered, customer, expired, missed, paid, parts_with_spares,
  purchase, replacement,
}
import /src/machine { Machine }
import /src/record { Billing, Record, SpareSales }
import /src/terms { Period, Terms }

test "a billed replacement leaves the machine's warranty as it was, and renews the supplier's" {
  billing: Billing? = each(none, :goodwill, :paid)
  source = cartoner_with_sales([replacement("gearbox", "2026-10-16", 6200, billing: billing)])
  answer = ask(source, each("gearbox", "bearing"), "2027-06-01")
  expect answer.supplier == against_zahnwerk("2028-10-16")
  expect answer.customer?.status
    == if billing is none { covered("2027-07-15", 4000) } else { expired("2027-03-10") }
  expect answer.spare
    == if billing == :paid { spare_of("2026-10-16", covered("2027-10-16", 4000)) } else { none }
}

test "paying needs spare_sales, even for an excluded part, and goodwill doesn't" {
  part = each("gearbox", "nozzle")
  expect Machine(cartoner([paid(part, "2027-04-01", 7500)])) fails :paid_without_spare_sales(_, _)
  _ = Machine(cartoner([replacement(part, "2027-04-01", 7500, billing: :goodwill)]))
}

test "spare_sales has to name known terms, even if nothing was paid for" {
  var source = cartoner_with_sales([])
  source.spare_sales = SpareSales { terms: "nope", final_limit: Period { months: 18 } }
  expect Machine(source) fails :unknown_terms("nope")
}

test "a paid spare and the parts inside it have a warranty of their own, from the next day" {
  source = cartoner_with_sales([paid("gearbox", "2027-04-01", 7500)])
  answer = ask(source, each("gearbox", "bearing"), "2027-04-22", hours: 7700)
  expect answer.customer?.status == expired("2027-03-10")
  expect answer.spare == spare_of("2027-04-01", covered("2028-04-01", 3800))
  expect parts_with_spares(source, each("2027-04-02", "2027-04-22")) == ["gearbox", "bearing"]
  expect parts_with_spares(source, "2027-04-01").is_empty()
}

test "a part with terms of its own gets a spare warranty inside an excluded assembly" {
  var source = wrapper([paid("knife", "2025-05-01", 500)])
  source.spare_sales = SpareSales { terms: "standard", final_limit: Period { months: 18 } }
  expect parts_with_spares(source, "2025-05-02") == ["holder"]
}

fn with_early_labeller() -> Record {
  cartoner_with_sales([
    paid("labeller", "2025-04-01", 200),
    commissioning("labeller", "2025-06-02", 900),
  ])
}

test "a spare warranty waits for its part's commissioning" {
  source = with_early_labeller()
  expect ask(source, "labeller", "2025-05-01").spare == spare_of("2025-04-01", :not_started)
  expect ask(source, "labeller", "2025-07-01").spare
    == spare_of("2025-04-01", covered("2026-06-02", 4000))
}

test "a spare warranty's final hours wait for commissioning, but its final months don't" {
  var source = with_early_labeller()
  source.spare_sales = SpareSales {
    terms: "spares",
    final_limit: Period { months: 12, hours: 3000 },
  }

  expect ask(source, "labeller", "2025-07-01").spare
    == spare_of("2025-04-01", covered("2026-04-01", 3000))
}

test "a spare warranty is renewed, carries on or starts again, by the next replacement's billing" {
  billing: Billing? = each(none, :goodwill, :paid)
  source = cartoner_with_sales([
    paid("gearbox", "2027-04-01", 7500),
    breakdown("cartoner", "2027-06-01", "2027-06-10"),
    breakdown("drive", "2027-06-08", "2027-06-12"),
    replacement("gearbox", "2028-04-20", 9000, reported: "2028-04-10", billing: billing),
  ])
  answer = ask(source, each("gearbox", "bearing"), "2028-05-01")
  expect answer.customer?.status == expired("2027-03-10")
  expect answer.spare == match billing {
    none => spare_of("2027-04-01", covered("2028-10-01", 4000))
    some(:goodwill) => spare_of("2027-04-01", expired("2028-04-13"))
    some(:paid) => spare_of("2028-04-20", covered("2029-04-20", 4000))
  }
}

test "a spare warranty survives the replacement of an assembly around it" {
  source = cartoner_with_sales([
    paid("bearing", "2026-10-16", 6200),
    replacement("drive", "2026-12-01", 6800),
  ])
  expect customer(source, each("gearbox", "bearing"), "2027-09-01") == expired("2027-07-15")
  expect parts_with_spares(source, "2027-09-01") == ["bearing"]
  expect ask(source, "bearing", "2027-09-01").spare
    == spare_of("2026-10-16", covered("2027-10-16", 3400))
}

test "a report on one paid spare of a pair renews neither of the other's warranties" {
  pair = purchase("Zahnwerk", "2026-01-10", :commissioning, "bought-in")
  source = cartoner_with_sales([
    replacement("gearbox", "2026-02-01", 3000, bought: pair, billing: :paid),
    replacement("gearbox", "2026-08-01", 5000, bought: pair, billing: :paid),
    replacement("gearbox", "2026-09-01", 5200, reported: "2026-07-25"),
  ])
  answer = ask(source, each("gearbox", "bearing"), "2026-10-01")
  expect answer.supplier == against_zahnwerk("2028-08-01")
  expect answer.spare == spare_of("2026-08-01", covered("2027-08-01", 3800))
}

test "each spare warranty in an assembly is renewed up to its own final limit" {
  source = cartoner_with_sales([
    paid("gearbox", "2027-04-01", 7500),
    paid("bearing", "2027-06-01", 7900),
    replacement("gearbox", "2028-03-01", 9000, reported: each("2027-05-01", "2028-02-20")),
  ])
  expect ask(source, "gearbox", "2028-04-01").spare
    == spare_of("2027-04-01", covered("2028-10-01", 4000))
  expect ask(source, "bearing", "2028-04-01").spare
    == spare_of("2027-06-01", covered("2028-12-01", 4000))
}

test "a paid spare's warranty takes the place of a longer one" {
  var source = cartoner_with_sales([
    paid("gearbox", "2027-04-01", 7500),
    replacement("gearbox", "2027-05-01", 7600),
    paid("gearbox", "2027-06-01", 7700),
  ])
  source.terms["spares"] = Terms {
    ..strict,
    on_replacement: :at_least(Period { months: 17, hours: 9000 }),
  }

  expect ask(source, "gearbox", "2027-06-01").spare
    == spare_of("2027-04-01", covered("2028-10-01", 8900))
  expect ask(source, "gearbox", "2027-06-02").spare
    == spare_of("2027-06-01", covered("2028-06-01", 4000))
}

test "the customer is covered if either warranty covers, whatever the supplier's does" {
  source = cartoner_with_sales([
    paid("gearbox", "2025-04-01", 200),
    missed(["gearbox"], "2026-06-01", made_up: "2026-06-10"),
    paid("gearbox", "2027-04-01", 7500),
  ])
  (part, on, expected) = each(
    ("gearbox", "2025-02-01", false),  // Only the supplier's has started.
    ("gearbox", "2025-05-01", true),   // Both cover.
    ("gearbox", "2026-05-01", true),   // The spare's has expired.
    ("gearbox", "2026-06-05", false),  // And the machine's is suspended.
    ("gearbox", "2027-04-22", true),   // Only the second spare's covers.
    ("gearbox", "2028-04-02", false),
    ("motor", "2025-05-01", true),
    ("motor", "2027-04-22", false),
    ("nozzle", "2025-05-01", false),
  )
  expect ask(source, part, on).is_covered() == expected
}
