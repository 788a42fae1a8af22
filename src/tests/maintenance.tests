// What missed maintenance does to each warranty. Waivers have their own file.
import /src/fixtures {
  cartoner, cartoner_with_sales, commission_separately, one_year, set_supplier, set_terms, spare_of,
  strict, wrapper,
}
import /src/helpers {
  ask, commissioning, covered, customer, missed, paid, parts_with_spares, purchase, replacement,
  supplier, suspended, voided,
}
import /src/machine { Coverage, Machine }
import /src/record { Billing, Event, Record }
import /src/terms { Period, Terms }

test "missed maintenance affects its assemblies, and nothing above or beside them" {
  source = wrapper([missed(["gearbox", "knife"], "2025-05-01")])
  expect customer(source, each("gearbox", "bearing", "holder"), "2025-05-02")
    == suspended("2025-05-01")
  expect customer(source, each("wrapper", "labeller"), "2025-05-02") == covered("2026-03-10", 4000)
}

test "a suspension lasts from after the due day through the day it's made up, and adds no days" {
  source = wrapper([missed(["gearbox"], "2025-05-01", made_up: "2025-06-01")])
  expect customer(source, "gearbox", each("2025-05-01", "2025-06-02"))
    == covered("2026-03-10", 4000)
  expect customer(source, "gearbox", each("2025-05-02", "2025-06-01")) == suspended("2025-05-01")
}

test "terms may ignore missed maintenance" {
  source = wrapper([missed(["gearbox"], "2025-05-01")], Terms {
    ..one_year,
    on_missed_maintenance: :ignore,
  })

  expect customer(source, "gearbox", "2025-06-01") == covered("2026-03-10", 4000)
}

test "neither making up the maintenance nor a later replacement brings back a voided warranty" {
  events: List<Event> = [
    missed(["gearbox"], "2025-05-01", made_up: "2025-05-02"),
    replacement("gearbox", "2025-06-01", 0),
  ]
  expect customer(wrapper(events, strict), "gearbox", "2025-07-01") == voided("2025-05-01")
}

test "a new assembly doesn't owe the old one's maintenance, but a new part in the old one does" {
  (replaced, expected) =
    each(("gearbox", covered("2026-06-01", 4000)), ("bearing", voided("2025-05-01")))
  events: List<Event> = [
    missed(["gearbox"], "2025-05-01"),
    replacement(replaced, "2025-06-01", 0, reported: "2025-04-28"),
  ]
  expect customer(wrapper(events, strict), "bearing", "2025-07-01") == expected
}

test "a short top-up with its assembly gives a voided part back all that it had left" {
  var source = cartoner([
    missed(["gearbox"], "2025-05-01", made_up: "2025-06-01"),
    replacement("drive", "2025-07-01", 1000),
  ])
  source.terms["own"] = Terms {
    ..strict,
    period: Period { months: 24 },
    on_replacement: :at_least(Period { months: 1 }),
  }

  set_terms(edit source, "gearbox", "own")
  expect customer(source, "gearbox", "2025-07-01") == voided("2025-05-01")
  expect customer(source, "gearbox", "2025-07-02") == covered("2027-03-10", none)
  expect supplier(source, "gearbox", "2025-07-02") is none
}

test "a billed replacement settles overdue maintenance" {
  source = cartoner_with_sales([
    missed(["gluer"], "2026-04-01"),
    replacement("gluer", "2026-05-01", 4000, billing: each(Billing.all)),
  ])
  expect customer(source, "pump", "2026-05-01") == suspended("2026-04-01")
  expect customer(source, "pump", "2026-05-02") == covered("2027-03-10", 4040)
}

test "a spare warranty follows its own terms for maintenance, and an excluded part has none" {
  source = cartoner_with_sales([
    paid("gluer", "2026-05-01", 4000),
    missed(["pump"], "2026-08-01", made_up: "2026-08-10"),
  ])
  expect customer(source, each("gluer", "pump"), "2026-09-01") == covered("2027-03-10", 4040)
  expect ask(source, "gluer", "2026-09-01").spare
    == spare_of("2026-05-01", covered("2027-05-01", 4000))
  expect ask(source, "pump", "2026-09-01").spare == spare_of("2026-05-01", voided("2026-08-01"))
  expect ask(source, "nozzle", "2026-09-01").customer is none
  expect parts_with_spares(source, "2026-09-01") == ["gluer", "pump"]
}

// The cartoner's service is overdue when the labeller is commissioned, on 2025-06-02.
fn with_late_service(made_up: Str?, more: List<Event> = []) -> Record {
  events: List<Event> = [
    missed(["cartoner"], "2025-05-20", made_up),
    commissioning("labeller", "2025-06-02", 900),
  ]
  cartoner_with_sales(events + more)
}

test "maintenance that's made up at commissioning neither voids nor suspends the new warranty" {
  on = each("2025-06-02", "2025-09-01")
  var source = with_late_service("2025-06-02")
  expect customer(source, "labeller", on) == covered("2026-06-02", none)
  set_terms(edit source, "labeller", "standard")
  expect customer(source, "labeller", on) == covered("2027-06-02", 8000)
}

test "maintenance made up at commissioning doesn't void a new spare warranty or supplier's claim" {
  var source = with_late_service("2025-06-02", [paid("labeller", "2025-05-01", 500)])
  set_supplier(edit source, "labeller", purchase("Elmot", "2024-10-01", :delivery, "bought-in"))
  answer = ask(source, "labeller", "2025-09-01")
  expect answer.spare == spare_of("2025-05-01", covered("2026-06-02", 4000))
  expect answer.supplier == Coverage { warrantor: "Elmot", status: covered("2027-05-01", none) }
}

test "maintenance made up at a commissioning still counts against warranties that were in service" {
  again: List<Event> = each([], [commissioning("cartoner", "2025-06-02", 900)])
  source = with_late_service("2025-06-02", again)
  expect customer(source, "gearbox", "2025-06-02") == suspended("2025-05-20")
  expect supplier(source, "gearbox", each("2025-06-02", "2025-09-01")) == voided("2025-05-20")
}

test "maintenance made up at commissioning counts against a running claim that was taken over" {
  var source = cartoner([
    replacement("gearbox", "2025-06-01", 890),
    missed(["cartoner"], "2025-06-01", made_up: "2025-06-02"),
    commissioning("bearing", "2025-06-02", 900),
  ])
  commission_separately(edit source, "bearing")
  set_supplier(edit source, "bearing", purchase("Rolls", "2024-11-20", :delivery))
  expect customer(source, "bearing", "2025-06-02") == covered("2027-06-02", 8000)
  expect supplier(source, "bearing", "2025-06-02") == voided("2025-06-01")
}

test "maintenance made up after commissioning, or settled by a replacement, voids the new warranty" {
  source = each(
    with_late_service("2025-06-03"),
    with_late_service(none, [replacement("cartoner", "2025-06-02", 900)]),
  )
  expect customer(source, "labeller", each("2025-06-02", "2025-09-01")) == voided("2025-05-20")
}

test "maintenance that's never made up counts even at a commissioning on the calendar's last day" {
  made_up: Str? = each(none, "9999-12-31")
  var source = cartoner([
    missed(["labeller"], "9999-12-01", made_up),
    commissioning("labeller", "9999-12-31", 900),
  ])
  source.final_limit.months = 120_000
  expect customer(source, "labeller", "9999-12-31")
    == if made_up is none { voided("9999-12-01") } else { covered("9999-12-31", none) }
}

test "maintenance that wasn't late, or concerns nothing, is refused" {
  expect Machine(wrapper([
    missed(["seal"], "2025-05-01", "2025-05-01"),
  ])) fails :maintenance_in_time(_)
  expect Machine(wrapper([missed([], "2025-05-01")])) fails :maintenance_without_parts(_)
}
