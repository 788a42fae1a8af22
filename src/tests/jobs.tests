// Entries inside an assembly that's replaced on the same day and at the same hours.
import /src/fixtures {
  against_zahnwerk, cartoner, cartoner_with_sales, set_terms, wrapper_with_supplier, zahnwerk,
}
import /src/helpers { ask, covered, expired, purchase, replacement }
import /src/machine { Machine }
import /src/record { Billing, Event, Record }

test "an entry for an inner part names its supplier, wherever it's listed on that day" {
  source = wrapper_with_supplier([
    replacement("bearing", "2025-06-01", 0, bought: purchase("Rolls", "2025-04-01", :delivery)),
    replacement("gearbox", "2025-06-01", 0),
  ])
  expect ask(source, "bearing", "2025-06-02").supplier?.warrantor == "Rolls"
}

// The drive has expired when it's replaced, though the gearbox inside it hasn't.
fn with_expired_drive(inner: Event) -> Record {
  drive = replacement("drive", "2026-10-16", 6200)
  var source = cartoner(if each(true, false) { [drive, inner] } else { [inner, drive] })
  set_terms(edit source, "drive", "short")
  set_terms(edit source, "gearbox", "standard")
  source
}

test "naming a supplier inside a replaced assembly doesn't renew the customer's warranty" {
  source =
    with_expired_drive(replacement("gearbox", "2026-10-16", 6200, bought: zahnwerk("2026-10-01")))
  answer = ask(source, each("gearbox", "bearing"), "2027-05-01")
  expect answer.customer?.status == expired("2027-03-10")
  expect answer.supplier == against_zahnwerk("2028-10-01")
}

test "an entry inside a replaced assembly changes nothing if it names no supplier" {
  source = with_expired_drive(replacement("gearbox", "2026-10-16", 6200, reported: "2026-10-12"))
  answer = ask(source, each("gearbox", "bearing"), "2027-05-01")
  expect answer.customer?.status == expired("2027-03-10")
  expect answer.supplier is none
}

test "an entry inside a replaced assembly is a repair of its own at other hours or on another day" {
  (on, hours) = each(("2026-10-16", 6203), ("2026-10-17", 6200))
  source = with_expired_drive(replacement("gearbox", on, hours, bought: zahnwerk("2026-10-01")))
  answer = ask(source, each("gearbox", "bearing"), "2027-05-01")
  expect answer.customer?.status == covered("2027-07-15", 4000)
  expect answer.supplier == against_zahnwerk("2028-10-01")
}

test "an entry inside a replaced assembly is checked like any other" {
  early = replacement("gearbox", "2026-10-16", 6200, reported: "2026-10-17")
  expect Machine(with_expired_drive(early)) fails :replaced_before_report("gearbox", _)
  undelivered = replacement("gearbox", "2026-10-16", 6200, bought: zahnwerk("2026-10-17"))
  expect Machine(with_expired_drive(undelivered)) fails :used_before_delivery("gearbox", _)

  var rivals = with_expired_drive(replacement("gearbox", "2026-10-16", 6200))
  rivals.history.push(replacement("gearbox", "2026-10-16", 6200, bought: zahnwerk("2026-10-01")))
  expect Machine(rivals) fails :rival_spares("gearbox", _, 6200)
}

test "two entries for one part need the same billing, even inside a larger job" {
  first: Billing? = each(none, :goodwill, :paid)
  second: Billing? = each(none, :goodwill, :paid)
  source = cartoner_with_sales([
    replacement("gearbox", "2027-04-01", 7500, billing: first),
    replacement(each("drive", "gluer"), "2027-04-01", 7500, billing: first),
    replacement("gearbox", "2027-04-01", 7500, billing: second),
  ])
  if first == second {
    _ = Machine(source)
  } else {
    expect Machine(source) fails :rival_billing("gearbox", _, 7500)
  }
}

test "an entry in a larger job may only repeat the billing of the outermost" {
  outer: Billing? = each(none, :goodwill, :paid)
  inner: Billing? = each(none, :goodwill, :paid)
  source = cartoner_with_sales([
    replacement("bearing", "2027-04-01", 7500, billing: inner),
    replacement("gearbox", "2027-04-01", 7500),
    replacement("drive", "2027-04-01", 7500, billing: outer),
  ])
  if inner is none or inner == outer {
    _ = Machine(source)
  } else {
    expect Machine(source) fails :billing_unlike_job("bearing", _, "drive")
  }
}
