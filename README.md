# Machine Warranty Coverage Tree

A library and a small command that replay a machine's commissioning, breakdowns, replacements and missed maintenance. For the day a fault was reported, they say which parts are covered, by whom and until when, and what claim is left against each part's supplier.

    stet build
    tmp/main examples/cartoner.json --reported 2027-01-07

```text
Fault reported on 2027-01-07. The meter showed 6900 h on 2026-12-18.

PART               CUSTOMER'S COVERAGE                                      CLAIM AGAINST SUPPLIER
cartoner (KP 400)  Kessler Pack: covered until 2027-03-20 or 1140 h more    none
  drive            Kessler Pack: covered until 2027-03-22 or 1140 h more    none
    gearbox        Kessler Pack: covered until 2027-07-15 or 3300 h more    Zahnwerk: covered until 2028-10-16
      bearing      Kessler Pack: covered until 2027-07-15 or 3300 h more    Zahnwerk: covered until 2028-10-16
    motor          Kessler Pack: covered until 2027-03-22 or 1140 h more    Elmot: expired after 2026-10-01
  gluer            Kessler Pack: suspended, maintenance was due 2026-12-01  none
    pump           Kessler Pack: suspended, maintenance was due 2026-12-01  Leimtec: expired after 2025-12-02
    nozzle         excluded                                                 none
  labeller         Kessler Pack: expired after 2026-06-02                   none
```

Name a part to see just that assembly. Hours are judged by the last recorded reading, so at the machine, give what its meter shows:

    tmp/main examples/cartoner.json gearbox --reported 2027-01-07 --hours 7050 --json

`--hours` is what the meter showed on the day of the report. It's refused if it's below any hours that are recorded for an earlier day, or above any for a later one.

It exits with 0 for any answer, 1 if the record or the question is refused, 2 for a wrong command line or an unreadable file, and 3 if output was lost.

To use the library, run `stet add DIR kessler/warranty` in your project, and import `kessler/warranty`. Make a `Machine` from a `Record`, and ask for its `coverage` of a `Fault`, as [examples/ask.stet](examples/ask.stet) does. A part's `is_covered()` says whether either the machine's warranty or a spare warranty covers the customer. [warranty.stet](warranty.stet) lists what it exports.

## The record
[examples/cartoner.json](examples/cartoner.json) is one to start from, and [src/record.stet](src/record.stet) has every field. A `?` marks those that can be left out. A *period* has `months` and `hours?`, and ends with whichever is used up first.

- **The contract** has the `manufacturer`, the day the machine was `delivered`, and a `final_limit`, which is a period.
- **`terms`** are named, and each has a `period` and three rules:
  - `on_breakdown` is `"pause"`, which adds each lost day, or `"keep_running"`.
  - `on_replacement` is `"inherit"`, `"restart"`, or `{"at_least": period}`, which tops up what was left. It applies if the old part was covered when its fault was reported.
  - `on_missed_maintenance` is `"ignore"`, `"suspend"` until it's made up, or `"void"`.
- **`spare_sales?`** has the `terms` and the `final_limit` of the spares that the manufacturer sells.
- **`machine`** is a part, which has an `id`, `name?`, `terms?`, `excluded?`, `commissioned_separately?`, `supplier?` and `parts?`. Terms, exclusions and suppliers pass down to the parts inside.
- **A `supplier`** has a `name`, `terms`, the day it `delivered`, a `final_limit?`, and `starts`, which is `"delivery"` or `"commissioning"`.
- **`history`** lists events in any order. Each is about its assembly and all that's inside it, and `hours` is the machine's meter.

| `event` | Fields |
|-|-|
| `commissioning` | `date`, `part`, `hours` |
| `reading` | `date`, `hours` |
| `breakdown` | the first lost `date`, the `last_day?`, and the assembly that was `stopped` |
| `replacement` | `date`, `part`, `hours`, when the fault was `reported?`, a bought spare's `supplier?`, and `billing?` |
| `missed_maintenance` | the `date` it was due, the `parts` it concerns, when it was `made_up?`, and when it was `waived?` |

A commissioning, a breakdown, missed maintenance or a paid replacement can't be dated before the machine's `delivered`. Parts may fail in the factory's trials, so other replacements and any `reported` may be earlier, back to the first `delivered` in the record. A reading may have any date.

**Two kinds of mistake aren't caught:**
- A breakdown without `last_day` goes on counting, whatever the meter shows. Close it once the machine runs again, or it extends warranties up to their final limits.
- Hours aren't checked against the clock. 69000 h for 6900 h is believed, unless a later day has fewer.

A `replacement` of a part at any depth inside an assembly that's replaced on the same day, at the same hours, is part of that one job. Its `supplier` names the supplier of that part and all that's inside it. It does nothing else, whatever its `reported` says, and without a `supplier` it changes nothing. **So a record can't show a second repair inside that assembly at the same day and hours.** At other hours or on another day, the entry is a replacement of its own, and may renew the customer's warranty. A job is billed by its outermost entry, whose `billing` the others may repeat or leave out.

### Paid and goodwill replacements
A replacement's `billing` is `"paid"` or `"goodwill"`. Neither renews the machine's warranty, even if the fault was covered. A paid one gives the part, and each part inside it that isn't excluded, a *spare warranty* beside the machine's. That needs `spare_sales`. To see one, add these to the cartoner's `terms`, to its top level and to its `history`:

```text
"spares": { "period": { "months": 12, "hours": 4000 },
            "on_breakdown": "pause", "on_replacement": "restart", "on_missed_maintenance": "void" }

"spare_sales": { "terms": "spares", "final_limit": { "months": 18 } }

{ "event": "replacement", "date": "2027-04-01", "part": "gearbox", "hours": 7500, "billing": "paid" }
```

    tmp/main paid.json gearbox --reported 2027-09-01 --hours 8700

```text
Fault reported on 2027-09-01. The meter showed 8700 h on 2027-09-01.

PART           CUSTOMER'S COVERAGE                                                         CLAIM AGAINST SUPPLIER
    gearbox    Kessler Pack: expired after 2027-07-15                                      Zahnwerk: covered until 2029-04-01
               Kessler Pack, spare of 2027-04-01: covered until 2028-04-01 or 2800 h more
      bearing  Kessler Pack: expired after 2027-07-15                                      Zahnwerk: covered until 2029-04-01
               Kessler Pack, spare of 2027-04-01: covered until 2028-04-01 or 2800 h more
```

In JSON, such a part has `spare`, with the `warrantor`, the day it was `sold` and its `status`. `customer` remains the machine's warranty.

A spare warranty counts from the paid replacement, takes the place of any earlier one, and isn't bound by the machine's final limit. If it covered a fault, a replacement without `billing` renews the spare warranties in that assembly, each up to its own final limit. Otherwise they carry on.

**`billing` doesn't tell what the supplier did.** It never changes a claim against one, so a spare that the manufacturer bought still needs its `supplier`.

### Waived maintenance
`waived` is the day on which the manufacturer agreed to overlook missed maintenance. It can't be before the due date, but may be before or after `made_up`, or without it. The cartoner's labeller is void since its service was 19 days late. To waive that, change its entry to:

```text
{ "event": "missed_maintenance", "date": "2026-04-01", "parts": ["labeller"],
  "made_up": "2026-04-20", "waived": "2026-04-25" }
```

    tmp/main waived.json labeller --reported 2026-05-10

```text
Fault reported on 2026-05-10. The meter showed 900 h on 2025-06-02.

PART        CUSTOMER'S COVERAGE                     CLAIM AGAINST SUPPLIER
  labeller  Kessler Pack: covered until 2026-06-02  none
```

That entry no longer suspends or voids the machine's warranty or a spare warranty, which cover again for what they have left. Other entries count as before, and for suppliers the maintenance was still missed. A program sets `waived` in its `MissedMaintenance`.

**A waiver counts for faults that are reported from the next day on.** One that was reported earlier, or on the day itself, keeps its answer, and that still decides whether its replacement renews a warranty.

[NOTES.md](NOTES.md) has the finer rules, and any open questions.

## What's proved, and what's tested
The proofs cover every call that returns. They don't rule out a panic. The only one known is running out of stack on a tree that's built in code with many thousands of levels. As JSON, such a tree is refused.

The first list below is proved of the answers that you get. The next two are proved of the steps that lead to an answer, each by itself. **That a whole history puts those steps together rightly is only tested,** except where the first list says more. So the exact end of a renewed warranty, a spare warranty or a claim against a supplier rests on tests.

**Proved of every answer,** for any record that loads and any question to `Machine.coverage`. [src/promises.stet](src/promises.stet) states these in terms of the record's own parts, months, hours and events.
- The answer lists exactly the part that was asked about and those inside it. A question is refused exactly if the part is unknown or the hours are below an earlier day's or above a later day's.
- Hours are judged by the engineer's reading, or else by the highest `reading` of the report's day, or else by the highest hours recorded up to that day. That reading is never below an earlier day's or above a later day's.
- The record has no date that's too early for its deliveries, by the rule above.
- Maintenance that was made up by the day of a part's first commissioning never suspends or voids the machine's warranty or a spare warranty. For a spare, neither does any that was made up by the day it was sold.
- The machine's warranty:
  - The manufacturer gives it for every part that isn't excluded, from the part's first commissioning.
  - No history takes it past the record's final limit, by a day or an hour.
  - Within that limit, it never expires or runs out of hours before the part's first period ends.
  - It doesn't cover while maintenance of the part, or of an assembly around it, is overdue, unless the terms ignore that, it was waived before the day of the report, or it's made up on the day of the first commissioning.
  - No other maintenance suspends or voids it, and a suspension ends once no such maintenance is overdue.
- The machine's warranty, if its terms inherit, or if no entry without `billing` has replaced the part or an assembly around it:
  - It has just the months and hours of its first period.
  - If its terms pause, it gains exactly one day for each day that's lost before it expires, however the breakdowns overlap, up to the final limit. A lost day counts even if the hours were already used up.
  - Once it's void, it doesn't cover again unless all that voided it is waived.
- A spare warranty:
  - A part only has one if it isn't excluded, and it or an assembly around it was paid for on the day `sold`, before the report.
  - It never covers before commissioning, or promises a day or an hour past its own final limit.
- A claim against a supplier:
  - A part keeps its supplier until it's replaced. After that, any claim is against a supplier that the record names for it or for an assembly around it, and never for a spare that left with an old assembly.
  - It never passes the months of that supplier's own final limit.
  - While a commissioned part's maintenance is overdue, waived or not, the supplier doesn't cover it unless its terms ignore that, or it's made up on the day of the part's first commissioning. A claim is only suspended while the part's maintenance is overdue.

**Proved of a single warranty,** the machine's, a spare's or a supplier's, given the breakdowns and maintenance that it's judged by:
- Its months and hours are the contract's. A period ends on the day with the same number, or at the end of a month that's too short.
- The answer is the first of these that applies: not started, expired, hours used up, and suspended or void. If none does, it covers for all the days and hours that are left.
- Maintenance that was made up by the day on which it entered service neither suspends nor voids it. No renewal or takeover moves that day.
- Waiving more maintenance changes nothing if it's a supplier's, or if it already covers.
- A restart or a top-up gives exactly the better of what was left and what the terms promise, for the months and the hours separately. But a top-up that gives no `hours` leaves the old limit on hours in place. Neither ever leaves fewer days or hours later on, or moves the final limit.
- When an inner part takes over its assembly's claim against a supplier, the claim keeps its last day and hours, and is void exactly if it was before.

**Proved of one replacement:**
- No warranty judges its fault at more than the replacement's own hours.
- If it has no `billing`, and the machine's warranty on the replaced assembly covered the fault, each new part gets just what its terms promise, from that day and reading. Otherwise the machine's warranty on each stays as it was, so a paid or goodwill replacement never moves its end.
- If it's paid, each new part that isn't excluded gets the whole of a new spare warranty.
- If it isn't, no spare warranty is added or lost. Those in the assembly are renewed exactly if it has no `billing`, and the spare warranty that the assembly still has covered the fault.
- An entry that's part of a larger job does none of that, and without a `supplier` it changes nothing.
- No new part's claim comes from a spare that was inside the old assembly, even one from the same supplier.
- A bought spare, and each part inside it, gets the whole of its supplier's warranty, whatever the old part had.

**Only tested:**
- Finding a replacement's fault: its day, its hours if they're fewer than the replacement's, and the warranties that were in place then. Also that a later answer shows the renewal.
- That an answer shows the spare warranty of the last paid replacement, with its own period, and that breakdowns, missed maintenance and waivers reach it.
- That an answer has the right period, hours, extension and voiding for a claim against a supplier, and keeps to the hours of its final limit. That includes leaving out maintenance that's made up as the claim enters service.
- Which suppliers' warranties a replacement renews, and which supplier's claim each new part gets. Among several purchases from one supplier, that the right one's terms, days and hours apply.
- That over a whole history, neither a waiver nor `billing` changes a claim against a supplier, and no waiver takes a day or an hour from the customer.
- That later days' events never change an answer, that replacements never cost the customer an extension, and that the customer's coverage and the supplier's don't depend on each other.
- That naming an inner part's supplier changes no later answer for the customer, and that once an assembly is replaced, it makes no difference who sold the old one's spares.
- That a sound record is accepted and unsound `billing` refused, and the names, depths and due dates in an answer.

Those are tested on random machines of up to ten parts, in trees of any shape, which are also compared with a day-by-day model: for the whole machine, for one part, and with the engineer's own hours. Reading JSON, refusing a waiver, printing, the exit codes and `is_covered()` only have example tests.

Each record is checked as it's loaded, for unknown fields, parts and terms, dates in the wrong order or before delivery, a meter that runs backward, two suppliers' spares fitted in one place at once, `billing` that disagrees within a job, and a paid replacement without `spare_sales`.

A line of 20,000 parts with 6,000 events takes about 2 seconds. Time grows with the parts times the events. Each commissioning or replacement also keeps about 450 bytes for every part in its assembly, or 630 for one with a spare warranty, and a replacement looks through the breakdowns for each. So replacing that whole line 100 times takes about 900 MB, or 1.3 GB once it has been paid for.
