// Histories that can't have happened, above all those with a date from before delivery.
import /src/fixtures { cartoner, cartoner_with_sales, set_supplier, wrapper, zahnwerk }
import /src/helpers {
  breakdown, commissioning, covered, date, missed, paid, purchase, reading, replacement, supplier,
}
import /src/machine { Machine }
import /src/problem { Problem }
import /src/record { Event, Record }

test "a history that can't have happened is refused" {
  expect Machine(wrapper([reading("2025-03-09", 5)])) fails :meter_runs_backward(_, 0, 5)
  expect Machine(wrapper([commissioning("wheel", "2025-04-01", 0)])) fails :unknown_part("wheel")
  expect Machine(wrapper([commissioning("seal", "2025-01-14", 0)])) fails :used_before_delivery(
    "seal",
    _,
  )
}

fn refusal(source: Record) -> Problem? {
  _ = Machine(source) catch problem { return problem }
  none
}

test "a mistyped year is refused" {
  (event, expected) = each(
    (
      replacement("gearbox", "2026-10-16", 6200, reported: "2016-10-12"),
      Problem.reported_before_any_delivery("gearbox", date("2016-10-12")),
    ),
    (missed(["gearbox"], "2016-10-01"), Problem.due_before_delivery(date("2016-10-01"))),
    (
      breakdown("cartoner", "2016-10-05", "2026-10-14"),
      Problem.breakdown_before_delivery(date("2016-10-05")),
    ),
  )
  expect refusal(cartoner_with_sales([event])) == expected
}

test "a breakdown, maintenance or a sale may be on the machine's day of delivery, but not before" {
  on = each("2025-01-14", "2025-01-15")
  (event, too_early) = each(
    (breakdown("cartoner", on, "2025-01-20"), Problem.breakdown_before_delivery(date(on))),
    (missed(["gearbox"], on), Problem.due_before_delivery(date(on))),
    (paid("gearbox", on, 0), Problem.paid_before_delivery("gearbox", date(on))),
  )
  expect refusal(cartoner_with_sales([event])) == if on == "2025-01-15" { none } else { too_early }
}

test "no part can be commissioned before the machine's delivery, even if it's excluded" {
  part = each("pump", "nozzle")
  _ = Machine(cartoner_with_sales([commissioning(part, "2025-01-15", 0)]))
  early = commissioning(part, each("2024-12-10", "2025-01-14"), 0)
  expect Machine(cartoner_with_sales([early])) fails :used_before_delivery(_, _)
}

test "a part can't be put to use before its supplier delivers it" {
  late = purchase("Cogs", "2025-06-02", :delivery)
  expect Machine(wrapper([
    replacement("seal", "2025-06-01", 0, bought: late),
  ])) fails :used_before_delivery("seal", _)
  var source = wrapper([])
  set_supplier(edit source, "gearbox", late)
  expect Machine(source) fails :used_before_delivery("gearbox", _)
}

// The record's first delivery is the motor's, on 2024-10-01.
fn with_trial(repair: Event) -> Record { cartoner_with_sales([reading("2024-09-01", 0), repair]) }

test "a part may fail in the factory's trials, from the record's first delivery on" {
  source = with_trial(replacement("motor", "2024-12-10", 5, reported: "2024-10-01"))
  expect supplier(source, "motor", "2026-01-01") == covered("2026-12-10", none)
  _ = Machine(
    with_trial(
      each(
        replacement("pump", "2024-10-01", 5),
        replacement("nozzle", "2024-10-01", 5, billing: :goodwill),
        replacement("motor", "2025-01-15", 5, reported: "2024-10-01", billing: :paid),
      )
    )
  )
}

test "no fault can be reported, or part replaced, before the record's first delivery" {
  early = date("2024-09-30")
  expect refusal(with_trial(replacement("motor", "2024-12-10", 5, reported: "2024-09-30")))
    == Problem.reported_before_any_delivery("motor", early)
  expect refusal(with_trial(replacement("motor", "2024-09-30", 5)))
    == Problem.replaced_before_any_delivery("motor", early)
}

test "the first delivery may be a spare's, wherever it's listed" {
  early = replacement("motor", "2024-09-15", 5)
  bought = replacement("gearbox", "2026-10-16", 6200, bought: zahnwerk("2024-09-15"))
  _ = Machine(cartoner(each([early, bought], [bought, early])))
}
