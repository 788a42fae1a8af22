# Reviews

## 2027-01-08, after waivers (ade9ef8)
**No bug found.**

### What was tried
- The waiver ticket's cases, the days around a waiver, and a waiver given by a program in a project of its own.
- A second day-by-day model, written for this review. It agreed with the built program on ten days each of 6,884 random records, with many ties, repeated entries, spares and waivers. The answers also stayed the same with the history reversed or cut off at the report. No waiver or `billing` changed a supplier's claim, and no waiver cost the customer anything.
- Odd files: cut short, doubled, with a BOM, in Latin-1, with repeated or misspelled fields, with German dates and numbers, with control characters in names, and nested 100,000 deep. Each was read rightly or refused.
- Large records. 200,000 parts, or 72,000 readings with 5,000 replacements, take under a second. Replacing a line of 20,000 parts 100 times, with 2,000 breakdowns, takes 16 s and 920 MB. On that line, 100 missed services that each list 2,000 parts take 14 s, since each listed part costs as much as an event.

### For the owner to decide
Each of these could be what's wanted, but could cost someone a claim. They start from the cartoner with only its first event, the commissioning, and are about the gearbox unless they say otherwise.

1. **A waiver doesn't help the fault that led to it** (the open question in NOTES.md). Maintenance that was due on 2026-10-01 is waived on 2026-10-12, the day a fault is reported. The gearbox is replaced for that fault on 2026-10-16 at 6200 h. On 2027-06-01 it's "expired after 2027-03-10". If the replacement leaves out `reported`, it's "covered until 2027-07-15". The ticket says only that waived maintenance is no longer held against the customer.
2. **A top-up without `hours` adds none,** though elsewhere a period without them has no limit on hours. Give "standard" `{"at_least": {"months": 12}}`, and replace the gearbox under warranty on 2026-10-16 at 7900 h. A month later, at 8100 h, it's "hours used up at 8040 h". A test expects this, but NOTES.md's "the better of the old and the new" suggests that it's covered.
3. **A breakdown that's never closed extends warranties while the machine runs.** The cartoner's breakdown of 2025-06-01 has no `last_day`, and the meter shows 6900 h on 2026-12-18. It's accepted, and the cartoner is covered until the final limit, 2027-07-15. If "bought-in" pauses, Elmot still covers the motor in 2040.
4. **A repair on the day of the report can change that fault's answer,** if the meter wasn't read that day. With 8000 h on 2026-12-18, a fault on 2026-12-21 is covered for "40 h more". Add its replacement, that day at 8045 h, and it's "hours used up". A second reading later that day does the same. NOTES.md has this under its finer rules, but rule 1 gives no exception.
5. **Hours that can't be true are believed.** A reading of 69000 h on 2025-06-01, 83 days after commissioning, uses up the cartoner's warranty. With no reading since commissioning, it has "8000 h more" two years later, and only the heading's date hints at that.
6. **Days lost after the hours ran out are still added, and a top-up pays them out.** Give the gearbox 12 months or 1000 h, pausing, topped up to 1 month or 1000 h. The meter shows 1500 h on 2025-09-01, the cartoner stands from 2025-10-01 to 2025-12-31, and the drive is replaced on 2026-01-10 at 1700 h. The gearbox is covered until 2026-06-10, which is 92 days past its 12 months, although its warranty had ended before the breakdown.
7. **Replacing an assembly silently drops the claims inside it,** unless the entries name suppliers. Replace the drive on 2025-06-01 at 800 h, and the gearbox's claim against Zahnwerk becomes "none", as if it had never had one.

## 2027-01-08, a second look (c0f3be2)
**Two bugs found, the second of them minor.** The cases start from the cartoner with only its commissioning, and are about the gearbox unless they say otherwise.

### Bugs
1. **A part that was replaced within its hours loses its renewal if the meter passes the limit later that day.** The gearbox's hours end at 8040 h. Add these, and ask about 2027-01-07:

   ```text
   { "event": "replacement", "date": "2026-12-21", "part": "gearbox", "hours": 8030 },
   { "event": "replacement", "date": "2026-12-21", "part": "nozzle", "hours": 8041 }
   ```

   - **The right answer** is "covered until 2027-07-15 or 3989 h more", which it gives if the nozzle's entry is a day later. The old gearbox came out at 8030 h, so its fault was reported with at least 10 h left. README.md says that the top-up applies "if the old part was covered when its fault was reported", and NOTES.md's rule 1 says that nothing later changes that. Asked about 2026-12-21 with `--hours 8030`, the program itself says that the fault was covered.
   - **The program says** "hours used up at 8040 h", of a gearbox that has run for 11 h.
   - Recording a reading at the report, as NOTES.md advises, isn't enough. With readings of 8030 h and 8041 h that day in place of the nozzle's entry, the answer is the same. A spare warranty and a supplier's lose their renewals in the same way.
   - The program does follow NOTES.md's finer rule that a day has its highest reading, and the last review's case 4 left that rule to the owner. I count this as a bug because here the record leaves no doubt about the hours, and the loss is the new part's whole warranty.
2. **An excluded part can be commissioned before the machine's delivery.** Add a commissioning of the nozzle on 2024-12-10 at 0 h. The machine is delivered on 2025-01-15.
   - **The right answer** is a refusal, as it is for the pump. NOTES.md says that a record in which a part is commissioned before its delivery is refused.
   - **The program** accepts it, and exits with 0. That only matters to a supplier's claim that starts at commissioning. Exclude the pump, let Leimtec's claim start so, and give the pump that entry. On 2026-01-01, Leimtec is "expired after 2025-12-10", and without the entry "covered until 2026-03-10".

### What was tried
- Rules that meet on one day: commissioning, made-up maintenance, several replacements, readings and `--hours`. Also a history given twice, covered parts in excluded assemblies, and suppliers within suppliers.
- The ends of every range, in 20,000 questions about 5,000 random records: the years 0000 and 9999, leap days, 120,000 months and 87,658,200 h. None panicked, and the only refusals were for clashing replacement entries. Their answers weren't compared with a model.
- Rules, billing, numbers and dates in the wrong JSON form, nulls, odd `--hours`, and part ids such as `-M1`, which needs `--` first. Files through links and pipes, a closed output, and the program's answer as its input. Each was read rightly or refused. A mistake inside `terms` is reported at `terms.*`, without saying which terms.
- A library caller that put 100,000 questions to one `Machine`, with the days out of order, in under a second. On 2,000 days it agreed with the command's JSON and with questions about single parts, and `is_covered()` was right. The record and the answers came back from JSON unchanged.
- Large records of other shapes: 50,000 terms and suppliers, 40,000 suppliers named in one job, 864,000 readings, 60,000 breakdowns over 2,000 parts, and a tree over 250 deep. Each took under 3 s.

### For the owner to decide
1. **Maintenance that's made up on the day of commissioning voids the warranty from the start.** The cartoner's service, due on 2025-05-20, is made up on 2025-06-02, on the visit that commissions the labeller at 900 h. The labeller is "void" for good. Made up a day earlier, it's "covered until 2026-06-02".
2. **A mistyped year from before delivery is believed.** Replace the gearbox on 2026-10-16 at 6200 h, with `reported` 2016-10-12 for 2026-10-12. On 2027-06-01 both warranties have expired, where they'd cover until 2027-07-15 and 2028-10-16, and the answer doesn't show the date at fault. Maintenance that was due in 2016 is accepted too, and voids Zahnwerk's claim.
3. **`--hours` may contradict the record without a warning.** With 6900 h recorded on 2026-12-18, a fault on 2026-10-12 with `--hours 8200` is "hours used up". That's what an engineer gets by giving today's meter for an older report. The same reading in the record would be refused. And a labeller on the "standard" terms, commissioned on 2026-06-02 at 5000 h, has "12960 h more" of its 8000 h that day with `--hours 40`.
4. **`"excluded": false` does nothing inside an excluded assembly.** Exclude the gluer and give the pump that field, and the pump is still "excluded". Only naming `terms` brings it back, which README.md doesn't say.
5. **Replacing an excluded assembly never renews a covered part inside it.** Exclude the gluer, give the pump the "standard" terms, and replace the gluer on 2026-10-16 at 6200 h. On 2027-06-01, the new pump is "expired after 2027-03-10". A record can't say that the pump was what failed.
6. **A supplier's name has to match to the letter.** Give the bearing Zahnwerk's "short" terms from the gearbox's delivery, and replace the gearbox on 2025-09-01 at 1500 h. On 2026-01-01, the bearing's claim is "expired after 2025-11-20". With a space after the name, it's "covered until 2027-09-01".
7. **A short top-up gives back all of a voided warranty.** Give the gearbox 24 months that void, topped up to 1 month. It misses maintenance that was due on 2025-05-01, made up on 2025-06-01, and the drive is replaced on 2025-07-01 at 1000 h. The gearbox is "covered until 2027-03-10", which is 20 months.
