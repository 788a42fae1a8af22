# Machine Warranty Coverage Tree

A service engineer at a customer's machine needs to know whether a failed part is covered. This library and its small command work that out from the machine's *record*, a JSON file with its warranty terms, its parts and its history. For the day a fault was reported, they say which parts are covered, by whom and until when, and what claim the manufacturer has left against each part's supplier.

## Asking whether a part is covered
Build the command, and give it the record, the part, the day of the report and what the machine's hour meter showed that day:

    stet build
    tmp/main examples/cartoner.json gearbox --reported 2027-01-07 --hours 7050

```text
Fault reported on 2027-01-07. The meter showed 7050 h on 2027-01-07.

PART           CUSTOMER'S COVERAGE                                    CLAIM AGAINST SUPPLIER
    gearbox    Kessler Pack: covered until 2027-07-15 or 3150 h more  Zahnwerk: covered until 2028-10-16
      bearing  Kessler Pack: covered until 2027-07-15 or 3150 h more  Zahnwerk: covered until 2028-10-16
```

So Kessler Pack, the manufacturer, covers the gearbox and the bearing inside it, and can claim against Zahnwerk in turn.

Leave out the part to see the whole machine, and leave out `--hours` to go by the last reading that was recorded by that day:

    tmp/main examples/cartoner.json --reported 2027-01-07

```text
Fault reported on 2027-01-07. The meter showed 6900 h on 2026-12-18.

PART               CUSTOMER'S COVERAGE                                      CLAIM AGAINST SUPPLIER
cartoner (KP 400)  Kessler Pack: covered until 2027-03-20 or 1140 h more    none
  drive            Kessler Pack: covered until 2027-03-22 or 1140 h more    none
    gearbox        Kessler Pack: covered until 2027-07-15 or 3300 h more    Zahnwerk: covered until 2028-10-16
      bearing      Kessler Pack: covered until 2027-07-15 or 3300 h more    Zahnwerk: covered until 2028-10-16
    motor          Kessler Pack: covered until 2027-03-22 or 1140 h more    Elmot: expired after 2026-10-01
  gluer            Kessler Pack: suspended, maintenance was due 2026-12-01  none
    pump           Kessler Pack: suspended, maintenance was due 2026-12-01  Leimtec: expired after 2025-12-02
    nozzle         excluded                                                 none
  labeller         Kessler Pack: expired after 2026-06-02                   none
```

If a part isn't covered, the answer gives the first reason that applies: not started, expired, hours used up, or missed maintenance. Add `--json` to get the answer in JSON.

`--hours` takes the place of any reading for the day of the report. It's refused if it's below any hours that are recorded for an earlier day, or above any for a later one.

The command exits with 0 for any answer, 1 if the record or the question is refused, 2 for a wrong command line or an unreadable file, and 3 if output was lost.

### From a program
Run `stet add DIR kessler/warranty` in your project, where DIR is this folder, and import `kessler/warranty`. Make a `Machine` from a `Record`, and ask for its `coverage` of a `Fault`, as [examples/ask.stet](examples/ask.stet) does. A part's `is_covered()` says whether the customer is covered, by the machine's warranty or by that of a spare they paid for. [warranty.stet](warranty.stet) lists what the library exports.

## The record
Start from [examples/cartoner.json](examples/cartoner.json). Below, a `?` marks a field that can be left out. A *period* has `months` and `hours?`, and ends with whichever is used up first.

- **The contract** has the `manufacturer`, the day the machine was `delivered`, and a `final_limit`, the period past which nothing extends the machine's warranty.
- **`terms`** are named, and each has a `period` and three rules:
  - `on_breakdown` is `"pause"`, which adds each lost day, or `"keep_running"`.
  - `on_replacement` says what a new part gets if the old one was covered when its fault was reported. It can `"inherit"` what was left, `"restart"` the period, or be topped up to `{"at_least": period}`.
  - `on_missed_maintenance` is `"ignore"`, `"suspend"` until it's made up, or `"void"`, which making it up doesn't undo.
- **`machine`** is a part, which has an `id`, `name?`, `terms?`, `excluded?`, `commissioned_separately?`, `supplier?` and `parts?`. A part that has parts is an *assembly*, and its terms, exclusion and supplier pass down to them.
- **A `supplier`** has a `name`, `terms`, the day it `delivered`, its own `final_limit?`, and `starts`, which says whether its months run from `"delivery"` or `"commissioning"`.
- **`spare_sales?`** has the `terms` and the `final_limit` of the spares that the manufacturer sells.
- **`history?`** lists events in any order. Each is about its assembly and all that's inside it, and its `hours` are what the machine's meter showed.

| `event` | Fields |
|-|-|
| `commissioning` | `date`, `part`, `hours` |
| `reading` | `date`, `hours` |
| `breakdown` | the first lost `date`, the `last_day?`, and the assembly that was `stopped` |
| `replacement` | `date`, `part`, `hours`, when the fault was `reported?`, a bought spare's `supplier?`, and `billing?` |
| `missed_maintenance` | the `date` it was due, the `parts` it concerns, when it was `made_up?`, and when it was `waived?` |

**Four rules may surprise you:**
- A top-up without `hours` adds none, so the new part keeps the old one's limit on hours.
- Only naming `terms` brings back a part inside an excluded assembly. `"excluded": false` doesn't.
- Suppliers' names have to match to the letter. "Zahnwerk" and "Zahnwerk GmbH" are two suppliers.
- Replacing an assembly ends the claims against other suppliers inside it, unless entries [name them again](#several-entries-for-one-job). Those parts take over the assembly's claim as it stands, or have none if it has no supplier.

[NOTES.md](NOTES.md) has the finer rules.

### Mistakes in a record
A record is refused if it has unknown fields, parts or terms, dates in the wrong order, a meter that runs backward, or replacements that contradict each other.

A commissioning, a breakdown, missed maintenance or a paid replacement can't be dated before the machine's `delivered`. Parts may fail in the factory's trials, so other replacements and any `reported` may be earlier, back to the first `delivered` in the record. A reading may have any date.

**Two kinds of mistake aren't caught:**
- A breakdown without `last_day` goes on counting, whatever the meter shows. Close it once the machine runs again, or it extends warranties up to their final limits.
- Hours aren't checked against the clock. 69000 h for 6900 h is believed, unless a later day has fewer.

### Paid and goodwill replacements
A replacement's `billing` is `"paid"` or `"goodwill"`. Neither renews the machine's warranty, even if the fault was covered. A paid one needs `spare_sales`. It gives the part, and each part inside it that isn't excluded, a *spare warranty* beside the machine's. [examples/paid.json](examples/paid.json) is the cartoner with terms for spares, and a gearbox that was paid for on 2027-04-01:

    tmp/main examples/paid.json gearbox --reported 2027-09-01 --hours 8700

```text
Fault reported on 2027-09-01. The meter showed 8700 h on 2027-09-01.

PART           CUSTOMER'S COVERAGE                                                         CLAIM AGAINST SUPPLIER
    gearbox    Kessler Pack: expired after 2027-07-15                                      Zahnwerk: covered until 2029-04-01
               Kessler Pack, spare of 2027-04-01: covered until 2028-04-01 or 2800 h more
      bearing  Kessler Pack: expired after 2027-07-15                                      Zahnwerk: covered until 2029-04-01
               Kessler Pack, spare of 2027-04-01: covered until 2028-04-01 or 2800 h more
```

In JSON, such a part has `spare`, with the `warrantor`, the day it was `sold` and its `status`. Its `customer` is the machine's warranty.

A spare warranty takes the place of any earlier one. Its period and its final limit count from the day and hours of the paid replacement, and the machine's final limit doesn't bind it. If the replaced part's spare warranty covered a fault, a replacement without `billing` renews the spare warranties in that assembly. Any other replacement that isn't paid leaves them as they were.

`billing` never changes a claim against a supplier, so a spare that the manufacturer bought still needs its `supplier`.

### Waived maintenance
`waived` is the day on which the manufacturer agreed to overlook missed maintenance. It can't be before the due date, but may be before or after `made_up`, or without it. The cartoner's labeller lost its warranty because its service was 19 days late. In [examples/waived.json](examples/waived.json), that entry has `"waived": "2026-04-25"`:

    tmp/main examples/waived.json labeller --reported 2026-05-10

```text
Fault reported on 2026-05-10. The meter showed 900 h on 2025-06-02.

PART        CUSTOMER'S COVERAGE                     CLAIM AGAINST SUPPLIER
  labeller  Kessler Pack: covered until 2026-06-02  none
```

A waived entry no longer suspends or voids the machine's warranty or a spare warranty, which cover again for what they have left. Other entries still count, and for suppliers the maintenance was still missed.

**A waiver counts for faults that are reported from the next day on.** A fault that was reported earlier, or on the day itself, keeps its answer. That answer also decides whether its replacement renews a warranty, even if the part is fitted after the waiver. Such a repair can be given as goodwill.

### Several entries for one job
To name the supplier of a part inside a replaced assembly, add a `replacement` of that part with the same day and hours. At any depth, such an entry is part of the assembly's *job*. It gives its `supplier` to that part and all that's inside it, and does nothing else, whatever its `reported` says. A job is billed by its outermost entry, and the others have to repeat that `billing` or leave it out.

So a record can't show a second repair inside that assembly at the same day and hours. At other hours or on another day, the entry is a replacement of its own, and may renew the customer's warranty.

## What's proved, and what's tested
**These are proved of every answer** that the library gives, for any record that loads. [src/promises.stet](src/promises.stet) has the exact statements, and some more.
- The answer lists just the part that was asked about and those inside it. A question is refused exactly if its part is unknown, or its hours would make the meter run backward from one day to another.
- Every part that isn't excluded has the machine's warranty from its first commissioning. No history takes that past the final limit, by a day or an hour. Within that limit, it never expires or runs out of hours before its first period ends.
- Until the part or an assembly around it is replaced without `billing`, that warranty has only its first period. During that time, if its terms pause, it gains exactly one day for each day that's lost before it expires, however the breakdowns overlap, up to the final limit.
- Only missed maintenance of the part, or of an assembly around it, suspends or voids the machine's warranty. It never covers while that's overdue, unless the terms ignore it, it was waived before the report, or it's made up on the day of the first commissioning.
- A part has a spare warranty only if it, or an assembly around it, was paid for. That warranty never passes its own final limit.
- Any claim is against a supplier that the record names for the part or an assembly around it, and never for a spare that left with an old assembly. It never passes the months of that supplier's final limit.

**Some steps are proved only by themselves.** A single warranty gives the first reason against it that applies, or else covers for all that's left. A restart or a top-up gives just what the terms promise, and never leaves less than there was. A paid or goodwill replacement doesn't move the end of the machine's warranty. Waiving maintenance changes nothing for a supplier's warranty, or for one that already covers.

**That a whole history puts those steps together rightly is only tested.** So tests are what back the exact end of a renewed warranty, a spare warranty or a claim against a supplier. The same goes for finding the fault behind a replacement, for which supplier's claim a new part gets, and for the rules that later events never change an answer and that the customer's coverage and the supplier's don't depend on each other. The tests use examples, and random machines of up to ten parts that are also compared with a day-by-day model. Reading JSON, most of a record's checks, printing, the exit codes and `is_covered()` are only tested too.

The proofs cover every call that returns, and don't rule out a panic. The only one known is running out of stack on a tree that's built in code with many thousands of levels. As JSON, such a tree is refused.

## Large records
A line of 20,000 parts with 6,000 events takes about 2 seconds. Time grows with the parts times the events. Each commissioning or replacement also keeps about 450 bytes for every part in its assembly, or 630 for one with a spare warranty, and a replacement looks through the breakdowns for each. So replacing that whole line 100 times takes about 900 MB, or 1.3 GB once it has been paid for.
