# Reviews

## 2027-01-08, after waivers (ade9ef8)
**No bug found.**

### What was tried
- The waiver ticket's cases, the days around a waiver, and a waiver given by a program in a project of its own.
- A second day-by-day model, written for this review. It agreed with the built program on ten days each of 6,884 random records, with many ties, repeated entries, spares and waivers. The answers also stayed the same with the history reversed or cut off at the report. No waiver or `billing` changed a supplier's claim, and no waiver cost the customer anything.
- Odd files: cut short, doubled, with a BOM, in Latin-1, with repeated or misspelled fields, with German dates and numbers, with control characters in names, and nested 100,000 deep. Each was read rightly or refused.
- Large records. 200,000 parts, or 72,000 readings with 5,000 replacements, take under a second. Replacing a line of 20,000 parts 100 times, with 2,000 breakdowns, takes 16 s and 920 MB. On that line, 100 missed services that each list 2,000 parts take 14 s, since each listed part costs as much as an event.

### For the owner to decide
Each of these could be what's wanted, but could cost someone a claim. They start from the cartoner with only its first event, the commissioning, and are about the gearbox unless they say otherwise.

1. **A waiver doesn't help the fault that led to it** (the open question in NOTES.md). Maintenance that was due on 2026-10-01 is waived on 2026-10-12, the day a fault is reported. The gearbox is replaced for that fault on 2026-10-16 at 6200 h. On 2027-06-01 it's "expired after 2027-03-10". If the replacement leaves out `reported`, it's "covered until 2027-07-15". The ticket says only that waived maintenance is no longer held against the customer.
2. **A top-up without `hours` adds none,** though elsewhere a period without them has no limit on hours. Give "standard" `{"at_least": {"months": 12}}`, and replace the gearbox under warranty on 2026-10-16 at 7900 h. A month later, at 8100 h, it's "hours used up at 8040 h". A test expects this, but NOTES.md's "the better of the old and the new" suggests that it's covered.
3. **A breakdown that's never closed extends warranties while the machine runs.** The cartoner's breakdown of 2025-06-01 has no `last_day`, and the meter shows 6900 h on 2026-12-18. It's accepted, and the cartoner is covered until the final limit, 2027-07-15. If "bought-in" pauses, Elmot still covers the motor in 2040.
4. **A repair on the day of the report can change that fault's answer,** if the meter wasn't read that day. With 8000 h on 2026-12-18, a fault on 2026-12-21 is covered for "40 h more". Add its replacement, that day at 8045 h, and it's "hours used up". A second reading later that day does the same. NOTES.md has this under its finer rules, but rule 1 gives no exception.
5. **Hours that can't be true are believed.** A reading of 69000 h on 2025-06-01, 83 days after commissioning, uses up the cartoner's warranty. With no reading since commissioning, it has "8000 h more" two years later, and only the heading's date hints at that.
6. **Days lost after the hours ran out are still added, and a top-up pays them out.** Give the gearbox 12 months or 1000 h, pausing, topped up to 1 month or 1000 h. The meter shows 1500 h on 2025-09-01, the cartoner stands from 2025-10-01 to 2025-12-31, and the drive is replaced on 2026-01-10 at 1700 h. The gearbox is covered until 2026-06-10, which is 92 days past its 12 months, although its warranty had ended before the breakdown.
7. **Replacing an assembly silently drops the claims inside it,** unless the entries name suppliers. Replace the drive on 2025-06-01 at 800 h, and the gearbox's claim against Zahnwerk becomes "none", as if it had never had one.
