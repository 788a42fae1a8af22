// Missed maintenance that the manufacturer has agreed to overlook.
import /src/fixtures { one_year, set_supplier, spare_of, strict, whole_cartoner, wrapper }
import /src/helpers {
  ask, covered, customer, date, expired, missed, paid, purchase, supplier, suspended, voided,
}
import /src/machine { Coverage }
import /src/record { Record, Supplier }
import /src/terms { Period, Terms }

fn with_waiver(take source: Record, due: Str, waived: Str) -> Record {
  for edit event in source.history {
    if edit event is :missed_maintenance(entry) and entry.date == date(due) {
      entry.waived = date(waived)
    }
  }

  source
}

test "a waiver brings back a voided warranty, for what it has left" {
  source = with_waiver(whole_cartoner(), due: "2026-04-01", waived: "2026-04-25")
  expect customer(source, "labeller", "2026-05-10") == covered("2026-06-02", none)
  expect customer(source, "labeller", "2026-06-03") == expired("2026-06-02")
  expect customer(whole_cartoner(), "labeller", "2026-05-10") == voided("2026-04-01")
}

test "a waiver ends a suspension, though the maintenance was never made up" {
  source = with_waiver(whole_cartoner(), due: "2026-12-01", waived: "2026-12-10")
  expect customer(source, each("gluer", "pump"), "2027-01-07") == covered("2027-03-20", 1140)
  expect customer(source, "nozzle", "2027-01-07") is none
}

test "a waiver counts from the next day, whether the maintenance is made up before, after or never" {
  made_up: Str? = each(none, "2025-05-05", "2025-05-10", "2025-06-01")
  source = wrapper([missed(["gearbox"], "2025-05-01", made_up, waived: "2025-05-10")], strict)
  expect customer(source, "gearbox", each("2025-05-02", "2025-05-10")) == voided("2025-05-01")
  expect customer(source, "gearbox", each("2025-05-11", "2025-06-02"))
    == covered("2026-03-10", 4000)
}

test "a waiver on the calendar's last day never counts" {
  var source = wrapper([missed(["gearbox"], "2025-05-01", waived: "9999-12-31")], Terms {
    ..one_year,
    period: Period { months: 120_000 },
  })

  source.final_limit.months = 120_000
  expect customer(source, "gearbox", "9999-12-31") == suspended("2025-05-01")
}

test "after a waiver, other missed maintenance still counts, with its own due date" {
  due = each("2026-04-10", "2026-04-01", "2026-03-20")
  var source = whole_cartoner([missed(["labeller"], due, made_up: "2026-04-20")])
  source.history[2] = missed(["labeller"], "2026-04-01", "2026-04-20", waived: "2026-04-25")
  expect customer(source, "labeller", "2026-05-10") == voided(due)
}

test "a waiver is for all the parts that its entry concerns" {
  source = wrapper([missed(["gearbox", "labeller"], "2025-05-01", waived: "2025-05-10")], strict)
  expect customer(source, each("gearbox", "bearing", "labeller"), "2025-06-01")
    == covered("2026-03-10", 4000)
}

test "a waiver brings back a spare warranty that was void from its first day" {
  waived: Str? = each(none, "2027-04-05")
  source = whole_cartoner([
    paid("gearbox", "2027-04-01", 7500),
    missed(["cartoner"], "2027-03-01", waived: waived),
  ])
  answer = ask(source, each("gearbox", "bearing"), "2027-09-01", hours: 8700)
  status = if waived is none { voided("2027-03-01") } else { covered("2028-04-01", 2800) }
  expect answer.spare == spare_of("2027-04-01", status)
  expect answer.supplier == Coverage { warrantor: "Zahnwerk", status: voided("2027-03-01") }
}

test "for a supplier, waived maintenance was still missed" {
  source = whole_cartoner([missed(["gearbox"], "2026-02-01", waived: "2026-02-15")])
  answer = ask(source, each("gearbox", "bearing"), "2026-03-01")
  expect answer.customer?.status == covered("2027-03-10", 7140)
  expect answer.supplier == Coverage { warrantor: "Zahnwerk", status: voided("2026-02-01") }
}

test "a waiver doesn't bind a supplier, even one with the manufacturer's name and terms" {
  var source = wrapper([missed(["gearbox"], "2025-05-01", "2025-06-01", waived: "2025-05-10")])
  set_supplier(edit source, "gearbox", Supplier {
    ..purchase(source.manufacturer, "2025-01-15", :commissioning),
    final_limit: source.final_limit,
  })

  expect customer(source, "gearbox", "2025-06-01") == covered("2026-03-10", 4000)
  expect supplier(source, "gearbox", "2025-06-01") == suspended("2025-05-01")
  expect supplier(source, "gearbox", "2025-06-02") == covered("2026-03-10", 4000)
}

test "a replacement after a waiver renews the machine's warranty, but not the supplier's" {
  waived: Str? = each(none, "2026-02-15")
  source = whole_cartoner([missed(["gearbox"], "2026-02-01", waived: waived)])
  answer = ask(source, each("gearbox", "bearing"), "2027-01-07")
  expect answer.customer?.status
    == if waived is none { covered("2027-03-22", 1140) } else { covered("2027-07-15", 3300) }
  expect answer.supplier == Coverage { warrantor: "Zahnwerk", status: expired("2026-11-20") }
}

// The gearbox's fault was reported on 2026-10-12, and it was replaced on 2026-10-16.
test "a replacement renews nothing if its fault was reported before the waiver counted" {
  waived = each("2026-10-11", "2026-10-12", "2026-10-14", "2026-11-01")
  source = whole_cartoner([missed(["gearbox"], "2026-02-01", waived: waived)])
  expect customer(source, "gearbox", "2027-01-07")
    == if waived == "2026-10-11" {
      covered("2027-07-15", 3300)
    } else {
      covered("2027-03-22", 1140)
    }
}
