// These tests run the real main on a simulated machine.
import server/scenarios { CommandResult, run_command, start_command }
import ./fixtures { cartoner_json }

fn with_tool(scene: fn()) {
  scenarios.run(main, autostart: false, files: [("in", cartoner_json)], scene)
}

fn refusal(message: Str) -> CommandResult {
  CommandResult { exit_code: 1, stderr: "warranty: {message}\n" }
}

fn run_edited(before: Str, after: Str) -> CommandResult {
  run_command("- --reported 2027-01-07", input: cartoner_json.replace(before, after))
}

test "a part is shown with what's inside it" with scenarios {
  expected = """
    Fault reported on 2025-07-01. The meter showed 1200 h on 2025-07-01.

    PART        CUSTOMER'S COVERAGE                                    CLAIM AGAINST SUPPLIER
      gluer     Kessler Pack: covered until 2027-03-10 or 6840 h more  none
        pump    Kessler Pack: covered until 2027-03-10 or 6840 h more  Leimtec: covered until 2025-12-02
        nozzle  excluded                                               none

    """
  with_tool(() => {
    expect run_command("in gluer --reported 2025-07-01 --hours 1200")
      == CommandResult { stdout: expected }
  })
}

test "the answer says why a part isn't covered" with scenarios {
  (arguments, words) = each(
    ("--reported 2025-02-01", "not started"),
    ("--reported 2025-02-01", "The meter hadn't been read yet."),
    ("gluer --reported 2027-01-07 --hours 8040", "hours used up at 8040 h"),
    ("labeller --reported 2027-01-07", "expired after 2026-06-02"),
    ("pump --reported 2027-01-07", "suspended, maintenance was due 2026-12-01"),
    ("labeller --reported 2026-05-01", "void, maintenance was due 2026-04-01"),
  )
  with_tool(() => { expect run_command("in {arguments}").stdout.contains(words) })
}

test "the answer shows a part's name, and how old the reading is" with scenarios {
  words = each("\ncartoner (KP 400)  ", "on 2027-01-07. The meter showed 6900 h on 2026-12-18.\n")
  with_tool(() => {
    expect run_command("in --reported 2027-01-07").stdout.contains(words)
  })
}

test "the answer in JSON" with scenarios {
  expected = `{"reported":"2025-07-01","meter":{"date":"2025-06-02","hours":900},"parts":[`
    + `{"id":"pump","depth":2,"customer":{"warrantor":"Kessler Pack","status":`
    + `{"state":"covered","until":"2027-03-10","hours_left":7140}},`
    + `"supplier":{"warrantor":"Leimtec","status":{"state":"covered","until":"2025-12-02"}}}]}`
  with_tool(() => {
    expect run_command("in pump --reported 2025-07-01 --json").stdout
      == json.pretty(expected) + "\n"
  })
}

test "the answer in JSON is judged by the engineer's own hours too" with scenarios {
  expected = `{"reported":"2027-01-07","meter":{"date":"2027-01-07","hours":8040},"parts":[`
    + `{"id":"pump","depth":2,"customer":{"warrantor":"Kessler Pack","status":`
    + `{"state":"hours_used_up","at_meter":8040}},`
    + `"supplier":{"warrantor":"Leimtec","status":{"state":"expired","last_day":"2025-12-02"}}}]}`
  with_tool(() => {
    expect run_command("in pump --reported 2027-01-07 --hours 8040 --json")
      == CommandResult { stdout: json.pretty(expected) + "\n" }
  })
}

test "the answer in JSON says why a part isn't covered, and leaves out what it lacks"
    with scenarios {
  (arguments, expected) = each(
    (
      "pump --reported 2027-01-07",
      `{"reported":"2027-01-07","meter":{"date":"2026-12-18","hours":6900},"parts":[`
        + `{"id":"pump","depth":2,"customer":{"warrantor":"Kessler Pack","status":`
        + `{"state":"suspended","maintenance_due":"2026-12-01"}},"supplier":`
        + `{"warrantor":"Leimtec","status":{"state":"expired","last_day":"2025-12-02"}}}]}`,
    ),
    (
      "nozzle --reported 2027-01-07",
      `{"reported":"2027-01-07","meter":{"date":"2026-12-18","hours":6900},"parts":[`
        + `{"id":"nozzle","depth":2}]}`,
    ),
    (
      "labeller --reported 2026-05-01",
      `{"reported":"2026-05-01","meter":{"date":"2025-06-02","hours":900},"parts":[`
        + `{"id":"labeller","depth":1,"customer":{"warrantor":"Kessler Pack","status":`
        + `{"state":"voided","maintenance_due":"2026-04-01"}}}]}`,
    ),
    (
      "labeller --reported 2025-02-01",
      `{"reported":"2025-02-01","parts":[{"id":"labeller","depth":1,`
        + `"customer":{"warrantor":"Kessler Pack","status":{"state":"not_started"}}}]}`,
    ),
  )
  with_tool(() => {
    expect run_command("in {arguments} --json")
      == CommandResult { stdout: json.pretty(expected) + "\n" }
  })
}

test "hours below an earlier day's are refused, in either format" with scenarios {
  format = each("", " --json")
  with_tool(() => {
    expect run_command("in --reported 2025-07-01 --hours 899{format}")
      == refusal("the meter shows 899 h on 2025-07-01, but had already shown 900 h")
  })
}

test "hours above a later day's are refused, in either format" with scenarios {
  format = each("", " --json")
  message = "the meter can't have shown 8200 h at the report, "
    + "since it showed only 6200 h on 2026-10-16"
  with_tool(() => {
    expect run_command("in --reported 2026-10-12 --hours 8200{format}") == refusal(message)
  })
}

test "a wrong record or question exits with 1, and says what's wrong" with scenarios {
  with_tool(() => {
    expect run_command("in wheel --reported 2027-01-07")
      == refusal(`the machine has no part "wheel"`)
    expect run_edited(`"hours": 900`, `"hours": 9`)
      == refusal("the meter shows 9 h on 2025-06-02, but had already shown 40 h")
    expect run_edited(`"hours": 8000`, `"huors": 8000`)
      == refusal(`"terms.*.period": line 7: huors isn't allowed here. Did you mean hours?`)
  })
}

test "each kind of contradiction in a record is named" with scenarios {
  (before, after, message) = each(
    (`"id": "motor"`, `"id": "pump"`, `two parts have the id "pump"`),
    (`"terms": "standard"`, `"terms": "gold"`, `there are no terms named "gold"`),
    (`"terms": "standard",`, "", "the machine has to name its terms, or be excluded"),
    (`"excluded"`, `"terms": "short", "excluded"`, `"nozzle" is excluded, but also names terms`),
    ("2025-03-10", "2025-01-14", `"cartoner" is put to use on 2025-01-14, before its delivery`),
    ("2026-10-14", "2026-10-04", "the breakdown of 2026-10-05 ends before it begins"),
    (
      `"2026-10-12" }`,
      `"2026-10-17" }`,
      `"gearbox" is replaced on 2026-10-16, before its fault was reported`,
    ),
    (
      "2026-04-20",
      "2026-04-01",
      "the maintenance due on 2026-04-01 was done in time, and not missed",
    ),
    (`["gluer"]`, "[]", "the maintenance due on 2026-12-01 names no parts"),
  )
  with_tool(() => { expect run_edited(before, after) == refusal(message) })
}

// The cartoner with its commissioning, and then `more` events, each after a comma.
fn cartoner_with(more: Str) -> Text {
  (start, _) = cartoner_json.cut_text(`"history"`)
  start
    + `"history": [`
    + `{ "event": "commissioning", "date": "2025-03-10", "part": "cartoner", "hours": 40 }`
    + more
    + "] }"
}

test "an early date is named before the meter, and that before a late supplier" with scenarios {
  reading = `, { "event": "reading", "date": "2025-06-01", "hours": 10 }`
  breakdown = `, { "event": "breakdown", "date": "2025-01-14", "stopped": "cartoner" }`
  (source, message) = each(
    (cartoner_with(""), `"motor" is put to use on 2025-03-10, before its delivery`),
    (cartoner_with(reading), "the meter shows 10 h on 2025-06-01, but had already shown 40 h"),
    (
      cartoner_with(reading + breakdown),
      "a breakdown begins on 2025-01-14, before the machine's delivery",
    ),
  )
  input = source.replace(`"delivered": "2024-10-01"`, `"delivered": "2025-04-01"`)
  with_tool(() => {
    expect run_command("- --reported 2027-01-07", input: input) == refusal(message)
  })
}

test "two spares for one place are refused if nothing shows which came last" with scenarios {
  rival = `{ "event": "replacement", "date": "2026-10-16", "part": "gearbox", "hours": 6200, `
    + `"supplier": { "name": "Cogs", "terms": "short", "delivered": "2026-10-01", `
    + `"starts": "delivery" } }, `
  neighbor = each(`{ "event": "replacement"`, `{ "event": "reading"`)
  message = `"gearbox" is replaced twice at 6200 h on 2026-10-16, with different suppliers. `
    + "Keep the entry for the part that stayed in"
  with_tool(() => {
    expect run_edited(neighbor, rival + neighbor) == refusal(message)
  })
}

// The cartoner with its commissioning, a gearbox that's paid for, and then `more` events.
fn with_paid_gearbox(more: Str = "") -> Text {
  terms = `"terms": { "spares": { "period": { "months": 12, "hours": 4000 }, `
    + `"on_breakdown": "pause", "on_replacement": "restart", "on_missed_maintenance": "void" },`
  cartoner_with(entry_for("gearbox", "paid") + more).replace(`"terms": {`, spare_sales + terms)
}

const spare_sales: Str = `"spare_sales": { "terms": "spares", "final_limit": { "months": 18 } },`

fn entry_for(part: Str, billing: Str? = none) -> Text {
  var entry = `, { "event": "replacement", "date": "2027-04-01", "hours": 7500, "part": `
  entry.add(json.quote(part))
  if billing is some(word) { entry.add(", \"billing\": \"{word}\"") }
  entry + " }"
}

test "a spare warranty has a second line, with only the customer's column" with scenarios {
  expected = """
    Fault reported on 2027-04-22. The meter showed 7700 h on 2027-04-22.

    PART           CUSTOMER'S COVERAGE                                                         CLAIM AGAINST SUPPLIER
      drive        Kessler Pack: expired after 2027-03-10                                      none
        gearbox    Kessler Pack: expired after 2027-03-10                                      Zahnwerk: expired after 2026-11-20
                   Kessler Pack, spare of 2027-04-01: covered until 2028-04-01 or 3800 h more
          bearing  Kessler Pack: expired after 2027-03-10                                      Zahnwerk: expired after 2026-11-20
                   Kessler Pack, spare of 2027-04-01: covered until 2028-04-01 or 3800 h more
        motor      Kessler Pack: expired after 2027-03-10                                      Elmot: expired after 2026-10-01

    """
  input = with_paid_gearbox(each("", entry_for("bearing"), entry_for("bearing", "paid")))
  with_tool(() => {
    expect run_command("- drive --reported 2027-04-22 --hours 7700", input: input)
      == CommandResult { stdout: expected }
  })
}

test "a spare warranty that has ended keeps its line" with scenarios {
  with_tool(() => {
    expect run_command("- bearing --reported 2028-04-02", input: with_paid_gearbox()).stdout
      .ends_with("  Kessler Pack, spare of 2027-04-01: expired after 2028-04-01\n")
  })
}

test "a spare warranty in JSON" with scenarios {
  expected = `{"reported":"2027-04-22","meter":{"date":"2027-04-01","hours":7500},"parts":[`
    + `{"id":"bearing","depth":3,"customer":{"warrantor":"Kessler Pack","status":`
    + `{"state":"expired","last_day":"2027-03-10"}},`
    + `"spare":{"warrantor":"Kessler Pack","sold":"2027-04-01","status":`
    + `{"state":"covered","until":"2028-04-01","hours_left":4000}},`
    + `"supplier":{"warrantor":"Zahnwerk","status":{"state":"expired","last_day":"2026-11-20"}}}]}`
  with_tool(() => {
    expect run_command("- bearing --reported 2027-04-22 --json", input: with_paid_gearbox())
      == CommandResult { stdout: json.pretty(expected) + "\n" }
  })
}

test "a date from before delivery is named, even if it upsets the meter too" with scenarios {
  (input, message) = each(
    (
      cartoner_json.replace("2026-10-05", "2016-10-05"),
      "a breakdown begins on 2016-10-05, before the machine's delivery",
    ),
    (
      cartoner_json.replace("2026-12-01", "2016-12-01"),
      "maintenance is due on 2016-12-01, before the machine's delivery",
    ),
    (
      with_paid_gearbox().replace("2027-04-01", "2025-01-14"),
      `"gearbox" has a paid replacement on 2025-01-14, before the machine's delivery`,
    ),
    (
      cartoner_json.replace(`"date": "2026-10-16"`, `"date": "2016-10-16"`),
      `"gearbox" is replaced on 2016-10-16, before every delivery in the record`,
    ),
    (
      cartoner_json.replace(`"reported": "2026`, `"reported": "2016`),
      `a fault of "gearbox" is reported on 2016-10-12, before every delivery in the record`,
    ),
  )
  with_tool(() => {
    expect run_command("- --reported 2027-04-22", input: input) == refusal(message)
  })
}

test "each kind of unsound billing is named" with scenarios {
  sound = with_paid_gearbox()
  (input, message) = each(
    (
      sound.replace(spare_sales, ""),
      `the replacement of "gearbox" on 2027-04-01 is paid, but the record has no spare_sales`,
    ),
    (sound.replace(`"terms": "spares"`, `"terms": "nope"`), `there are no terms named "nope"`),
    (sound.replace(`"terms": "spares",`, ""), `"spare_sales.terms": is needed`),
    (
      sound.replace(`, "final_limit": { "months": 18 }`, ""),
      `"spare_sales.final_limit": is needed`,
    ),
    (sound.replace(`"paid"`, `"free"`), `"history[1].billing": must be paid or goodwill`),
    (
      with_paid_gearbox(entry_for("gearbox")),
      `"gearbox" is replaced twice at 7500 h on 2027-04-01, with different billing`,
    ),
    (
      with_paid_gearbox(entry_for("bearing", "goodwill")),
      `"bearing" is replaced with "gearbox" on 2027-04-01, `
        + `but has a billing that the entry for "gearbox" doesn't have`,
    ),
    (
      with_paid_gearbox(entry_for("drive")),
      `"gearbox" is replaced with "drive" on 2027-04-01, `
        + `but has a billing that the entry for "drive" doesn't have`,
    ),
  )
  with_tool(() => {
    expect run_command("- --reported 2027-04-22", input: input) == refusal(message)
  })
}

// Asks about the cartoner's labeller, whose missed maintenance has this JSON as its `waived`.
fn run_waived(value: Str) -> CommandResult {
  input = cartoner_json.replace(`"made_up"`, `"waived": ` + value + `, "made_up"`)
  run_command("- labeller --reported 2026-05-10", input: input)
}

test "maintenance may be waived from the day that it was due" with scenarios {
  expected = """
    Fault reported on 2026-05-10. The meter showed 900 h on 2025-06-02.

    PART        CUSTOMER'S COVERAGE                     CLAIM AGAINST SUPPLIER
      labeller  Kessler Pack: covered until 2026-06-02  none

    """
  value = each(`"2026-04-25"`, `"2026-04-01"`)
  with_tool(() => {
    expect run_waived(value) == CommandResult { stdout: expected }
  })
}

test "a waiver that's too early, or isn't a date, is refused" with scenarios {
  (value, message) = each(
    (
      `"2026-03-31"`,
      "the maintenance due on 2026-04-01 is waived on 2026-03-31, before it was due",
    ),
    ("true", `"history[2].waived": must be a string`),
    (`"2026-04-31"`, `"history[2].waived": must be a date, such as 2026-01-02`),
  )
  with_tool(() => { expect run_waived(value) == refusal(message) })
}

test "a wrong command line or a missing file exits with 2" with scenarios {
  with_tool(() => {
    expect run_command("in").exit_code == 2
    expect run_command("in --reported 2027-02-30").exit_code == 2
    expect run_command("x --reported 2027-01-07")
      == CommandResult { exit_code: 2, stderr: "warranty: \"x\": no such file or folder\n" }
  })
}

test "a reader that goes away ends the tool with 141" with scenarios {
  with_tool(() => {
    process = start_command("in --reported 2027-01-07")
    process.close_output()
    expect process.wait_for_exit(1m) == 141
  })
}
