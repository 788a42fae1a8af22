# Machine Warranty Coverage Tree

A library and a small command that replay a machine's commissioning, breakdowns, replacements and missed maintenance. For the day a fault was reported, they say which parts are covered, by whom and until when, and what claim is left against each part's supplier.

    stet build
    tmp/main examples/cartoner.json --reported 2027-01-07

```text
Fault reported on 2027-01-07. The meter showed 6900 h on 2026-12-18.

PART               CUSTOMER'S COVERAGE                                      CLAIM AGAINST SUPPLIER
cartoner (KP 400)  Kessler Pack: covered until 2027-03-20 or 1140 h more    none
  drive            Kessler Pack: covered until 2027-03-22 or 1140 h more    none
    gearbox        Kessler Pack: covered until 2027-07-15 or 3300 h more    Zahnwerk: covered until 2028-10-16
      bearing      Kessler Pack: covered until 2027-07-15 or 3300 h more    Zahnwerk: covered until 2028-10-16
    motor          Kessler Pack: covered until 2027-03-22 or 1140 h more    Elmot: expired after 2026-10-01
  gluer            Kessler Pack: suspended, maintenance was due 2026-12-01  none
    pump           Kessler Pack: suspended, maintenance was due 2026-12-01  Leimtec: expired after 2025-12-02
    nozzle         excluded                                                 none
  labeller         Kessler Pack: expired after 2026-06-02                   none
```

Name a part to see just that assembly. Hours are judged by the last recorded reading, so at the machine, give what its meter shows:

    tmp/main examples/cartoner.json gearbox --reported 2027-01-07 --hours 7050 --json

It exits with 0 for any answer, 1 if the record or the question is refused, 2 for a wrong command line or an unreadable file, and 3 if output was lost.

To use the library, make a `Machine` from a `Record`, and ask for its `coverage` of a `Fault`, as [examples/ask.stet](examples/ask.stet) does. [src/machine.stet](src/machine.stet) is the entry point.

## The record
[examples/cartoner.json](examples/cartoner.json) is one to start from, and [src/record.stet](src/record.stet) has every field. A `?` marks those that can be left out. A *period* has `months` and `hours?`, and ends with whichever is used up first.

- **The contract** has the `manufacturer`, the day the machine was `delivered`, and a `final_limit`, which is a period.
- **`terms`** are named, and each has a `period` and three rules:
  - `on_breakdown` is `"pause"`, which adds each lost day, or `"keep_running"`.
  - `on_replacement` is `"inherit"`, `"restart"`, or `{"at_least": period}`, which tops up what was left. It applies if the old part was covered when its fault was reported.
  - `on_missed_maintenance` is `"ignore"`, `"suspend"` until it's made up, or `"void"`.
- **`machine`** is a part, which has an `id`, `name?`, `terms?`, `excluded?`, `commissioned_separately?`, `supplier?` and `parts?`. Terms, exclusions and suppliers pass down to the parts inside.
- **A `supplier`** has a `name`, `terms`, the day it `delivered`, a `final_limit?`, and `starts`, which is `"delivery"` or `"commissioning"`.
- **`history`** lists events in any order. Each is about its assembly and all that's inside it, and `hours` is the machine's meter.

| `event` | Fields |
|-|-|
| `commissioning` | `date`, `part`, `hours` |
| `reading` | `date`, `hours` |
| `breakdown` | the first lost `date`, the `last_day?`, and the assembly that was `stopped` |
| `replacement` | `date`, `part`, `hours`, when the fault was `reported?`, and a bought spare's `supplier?` |
| `missed_maintenance` | the `date` it was due, the `parts` it concerns, and when it was `made_up?` |

[NOTES.md](NOTES.md) has the finer rules, and the questions that the brief left open.

## What's proved, and what's tested
These are proved of a single warranty, for every call that returns:
- It never covers a fault, or promises a day, past its contract's final day, and no replacement moves its final day or hours.
- It covers nothing once the meter has reached its limit. It does cover a maintained part that's in service and has months and hours left.
- A pause adds exactly one day for each day that was lost while the warranty ran, up to the report, however the breakdowns overlap. Only the final limit cuts that short.
- A restart or a top-up never leaves it with fewer days or hours.
- It's suspended or voided only by maintenance that concerns the part and was due before the report. The exception is a supplier's warranty that was already void when the part took it over from its assembly.

It's also proved that looking up a day's hours finds the highest reading taken by then.

The rest is only tested: turning the terms' months and hours into those limits, which parts an assembly contains, and the replay, which decides what warranty each part holds. Random machines are compared with a day-by-day model. They also check that later events never change an answer, and that the customer's coverage and the supplier's don't depend on each other. Reading and printing have example tests.

Each record is checked as it's loaded, for unknown fields, parts and terms, dates in the wrong order and a meter that runs backward.

A line of 20,000 parts with 6,000 events takes about 2 seconds. Time grows with the parts times the events.
