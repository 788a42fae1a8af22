// Claims against suppliers: the tree's, a bought spare's, and those inside a replaced assembly.
import /src/fixtures {
  against_zahnwerk, cartoner, set_supplier, strict, wrapper_with_supplier, zahnwerk,
}
import /src/helpers {
  ask, breakdown, covered, customer, expired, missed, purchase, replacement, supplier, voided,
}
import /src/machine { Coverage }
import /src/record { Event, Record, Supplier }
import /src/terms { Period, Terms }

test "a supplier's months may run from its delivery, and end before the customer's" {
  source = wrapper_with_supplier([])
  expect supplier(source, "bearing", "2024-11-19") == :not_started
  expect supplier(source, "bearing", "2025-02-01") == covered("2025-11-20", none)
  expect supplier(source, "bearing", "2025-11-20") == covered("2025-11-20", 4000)
  expect supplier(source, "bearing", "2025-11-21") == expired("2025-11-20")
  expect supplier(source, each("wrapper", "labeller"), "2025-11-20") is none
}

test "a replacement renews the supplier's warranty only if that covered the fault" {
  (reported, expected) =
    each(("2025-11-20", covered("2026-12-01", 4000)), ("2025-11-21", expired("2025-11-20")))
  source = wrapper_with_supplier([replacement("gearbox", "2025-12-01", 0, reported)])
  expect supplier(source, "bearing", "2025-12-02") == expected
  expect customer(source, "bearing", "2025-12-02") == covered("2026-12-01", 4000)
}

test "a bought spare's warranty can outlast the customer's, but not its own final limit" {
  spare = Supplier {
    ..purchase("Cogs", "2026-06-01", :commissioning),
    final_limit: Period { months: 15 },
  }

  source = wrapper_with_supplier([replacement("gearbox", "2026-12-01", 0, bought: spare)])
  expect ask(source, "bearing", "2027-02-01").supplier
    == Coverage { warrantor: "Cogs", status: covered("2027-09-01", 4000) }
  expect customer(source, "bearing", "2027-02-01") == expired("2026-03-10")
}

test "what happened while a spare was on the shelf neither extends nor voids its warranty" {
  events: List<Event> = [
    missed(["wrapper"], "2025-05-01", made_up: "2025-05-05"),
    breakdown("wrapper", "2025-05-20", "2025-06-01"),
    replacement("gearbox", "2025-06-01", 0, bought: purchase("Cogs", "2025-04-01", :delivery)),
  ]
  expect supplier(wrapper_with_supplier(events, strict), "gearbox", "2025-07-01")
    == covered("2026-04-01", 4000)
}

test "each spare of a pair has a warranty of its own" {
  pair = purchase("Zahnwerk", "2026-01-10", :commissioning, "bought-in")
  source = cartoner([
    replacement("gearbox", "2026-02-01", 3000, bought: pair),
    replacement("gearbox", "2026-08-01", 5000, bought: pair),
  ])
  answer = ask(source, each("gearbox", "bearing"), "2026-09-01")
  expect answer.customer?.status == covered("2027-07-15", 4000)
  expect answer.supplier == against_zahnwerk("2028-08-01")
}

test "a report on one spare of a pair doesn't renew the other's warranty" {
  (reported, until) =
    each(("2026-07-25", "2028-08-01"), ("2026-08-01", "2028-08-01"), ("2026-08-02", "2028-09-01"))
  pair = purchase("Zahnwerk", "2026-01-10", :commissioning, "bought-in")
  source = cartoner([
    replacement("gearbox", "2026-02-01", 3000, bought: pair),
    replacement("gearbox", "2026-08-01", 5000, bought: pair),
    replacement("gearbox", "2026-09-01", 5200, reported),
  ])
  expect ask(source, each("gearbox", "bearing"), "2026-10-01").supplier == against_zahnwerk(until)
}

test "a report on the original part doesn't renew a spare from the same delivery" {
  source = cartoner([
    replacement("gearbox", "2026-08-01", 5000, bought: zahnwerk("2024-11-20")),
    replacement("gearbox", "2026-09-01", 5200, reported: "2026-07-25"),
  ])
  expect ask(source, "gearbox", "2026-10-01").supplier == against_zahnwerk("2026-11-20")
}

test "a claim against the old supplier doesn't renew the new one's warranty" {
  source = wrapper_with_supplier([
    replacement("gearbox", "2025-05-01", 0, bought: purchase("Cogs", "2025-04-01", :delivery)),
    replacement("gearbox", "2025-06-01", 0, reported: "2025-04-20"),
  ])
  expect supplier(source, "gearbox", "2025-06-02") == covered("2026-04-01", 4000)
}

test "a claim against another supplier leaves with the old assembly" {
  source = wrapper_with_supplier([
    replacement("bearing", "2025-05-01", 0, bought: purchase("Rolls", "2025-04-01", :delivery)),
    replacement("gearbox", "2025-06-01", 0),
    replacement("wrapper", "2025-07-01", 0),
  ])
  expect ask(source, "bearing", "2025-05-02").supplier?.warrantor == "Rolls"
  expect ask(source, "bearing", "2025-06-02").supplier
    == Coverage { warrantor: "Gears", status: covered("2026-06-01", 4000) }
  expect supplier(source, "bearing", "2025-07-02") is none
}

test "a part that takes over its assembly's claim takes it as it stands" {
  (setback, expected) = each(
    (breakdown("bearing", "2025-05-10", "2025-05-19"), covered("2025-11-20", 4000)),
    (breakdown("gearbox", "2025-05-10", "2025-05-19"), covered("2025-11-30", 4000)),
    (missed(["bearing"], "2025-05-10"), covered("2025-11-20", 4000)),
    (missed(["gearbox"], "2025-05-10"), voided("2025-05-10")),
  )
  events: List<Event> = [
    replacement("bearing", "2025-05-01", 0, bought: purchase("Rolls", "2025-04-01", :delivery)),
    setback,
    replacement("gearbox", "2025-06-01", 0),
  ]
  source = wrapper_with_supplier(events, Terms { ..strict, on_replacement: :inherit })
  expect supplier(source, "bearing", "2025-06-02") == expected
}

test "a supplier's shorter terms for an inner part survive the assembly's replacement" {
  var source = wrapper_with_supplier([replacement("gearbox", "2025-06-01", 0)])
  set_supplier(edit source, "seal", purchase("Gears", "2024-11-20", :delivery, "short"))
  expect supplier(source, "seal", "2025-06-02") == covered("2025-09-01", none)
}

test "an inner part keeps its claim only if its supplier has exactly the assembly's name" {
  (name, status) =
    each(("Zahnwerk", expired("2025-11-20")), ("Zahnwerk GmbH", covered("2027-09-01", none)))
  var source = cartoner([replacement("gearbox", "2025-09-01", 1500)])
  set_supplier(edit source, "bearing", purchase(name, "2024-11-20", :delivery, "short"))
  expect ask(source, "bearing", "2026-01-01").supplier == Coverage { warrantor: "Zahnwerk", status }
}

test "a spare leaves with its assembly, even if it was fitted earlier that day" {
  source = wrapper_with_supplier([
    replacement("bearing", "2025-06-01", 100, bought: purchase("Rolls", "2025-05-01", :delivery)),
    replacement("gearbox", "2025-06-01", 108, bought: purchase("Cogs", "2025-04-01", :delivery)),
  ])
  expect ask(source, "bearing", "2025-06-02").supplier
    == Coverage { warrantor: "Cogs", status: covered("2026-04-01", 4000) }
}

// The bearing is replaced by `spare`, and later the whole gearbox.
fn with_old_spare(spare: Supplier) -> Record {
  cartoner([
    replacement("bearing", "2025-06-01", 800, bought: spare),
    replacement("gearbox", "2026-10-16", 6200),
  ])
}

test "a spare's claim ends with its assembly, even if both are from one supplier" {
  source = with_old_spare(zahnwerk("2025-05-20", "short"))
  answer = ask(source, each("gearbox", "bearing"), "2027-01-07")
  expect answer.customer?.status == covered("2027-07-15", 4000)
  expect answer.supplier == against_zahnwerk("2028-10-16")
}

test "a spare that has left doesn't take a new part past its assembly's final limit" {
  var source = with_old_spare(zahnwerk("2025-05-20"))
  set_supplier(edit source, "gearbox", Supplier {
    ..zahnwerk("2024-11-20"),
    final_limit: Period { months: 30 },
  })

  answer = ask(source, each("gearbox", "bearing"), "2027-01-07")
  expect answer.customer?.status == covered("2027-07-15", 4000)
  expect answer.supplier == against_zahnwerk("2027-05-20")
}

test "a spare for the replaced assembly, or for one around it, carries on under its own terms" {
  source = cartoner([
    replacement(
      each("gearbox", "drive"),
      "2025-06-01",
      800,
      bought: zahnwerk("2025-05-20", "short"),
    ),
    replacement("gearbox", "2026-02-01", 3000),
  ])
  expect ask(source, each("gearbox", "bearing"), "2026-03-01").supplier
    == against_zahnwerk("2026-05-20")
}

test "a spare's claim that a part has taken over still ends with the assembly around the spare" {
  var source = cartoner([
    replacement("gearbox", "2025-06-01", 800, bought: zahnwerk("2025-05-20", "short")),
    replacement("bearing", "2025-07-01", 900, bought: purchase("Rolls", "2025-06-20", :delivery)),
    replacement("gearbox", "2025-08-01", 1000),
    replacement("drive", "2026-10-16", 6200),
  ])
  set_supplier(edit source, "drive", zahnwerk("2024-11-20"))
  expect ask(source, each("gearbox", "bearing"), "2027-01-07").supplier
    == against_zahnwerk("2028-10-16")
}

test "the tree's terms for an inner part don't come back once a spare has taken their place" {
  var source = with_old_spare(zahnwerk("2025-05-20", "standard"))
  set_supplier(edit source, "bearing", zahnwerk("2024-11-20", "short"))
  expect ask(source, "bearing", "2027-01-07").supplier == against_zahnwerk("2028-10-16")
}

test "a report on a spare that left with its assembly renews nothing from the same delivery" {
  delivery = zahnwerk("2024-11-20")
  source = cartoner([
    replacement("bearing", "2025-06-01", 800, bought: delivery),
    replacement("gearbox", "2026-02-01", 3000),
    replacement("bearing", "2026-08-01", 5000, reported: each("2026-01-20", "2026-02-01")),
  ])
  expect ask(source, "bearing", "2026-09-01").supplier == against_zahnwerk("2028-02-01")
}
