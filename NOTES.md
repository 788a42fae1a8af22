# Notes

## Open questions
- **Should a stopgap's hours also count for the proper spare that follows on the same report?** It's taken that each replacement goes by its own. Say that the hours end at 8040 h, a stopgap is fitted at 8030 h on the day of the report, and the meter is read at 8041 h that evening. The stopgap renews the warranty, and the spare a week later only carries that on. The alternative is to judge both at 8030 h, so that both renew.

## Rules that must always hold
1. A fault is judged as of the day it was reported. Nothing that happens later changes the answer.
2. A part is covered until its months or its running hours are used up, whichever comes first, and no longer.
3. A day lost to breakdowns extends a warranty once, however many breakdowns overlap on it. A breakdown never revives a warranty that has ended.
4. No chain of replacements or breakdowns takes the machine's warranty past the contract's final limit.
5. A replacement never leaves the customer with less coverage than the old part had. The one exception is a paid one, whose spare warranty takes the place of an earlier one even if that was longer.
6. Missed maintenance affects only the assemblies it concerns, and the parts inside them.
7. The customer's coverage and the claim against the supplier each follow their own terms. Neither changes the other.
8. Naming a supplier for a part inside a replaced assembly never changes the customer's coverage.
9. Once an assembly is replaced, no claim against a supplier rests on the purchase of a spare that was inside the old one.
10. Only paying starts a spare warranty, and no chain of free replacements or breakdowns takes it past its own final limit.
11. A paid or goodwill replacement never moves the end of the machine's warranty, in days or hours.
12. `billing` never changes a claim against a supplier.
13. A waiver never changes a claim against a supplier.
14. A waiver never takes a covered day or hour from the customer.
15. The fault behind a replacement is never judged at more hours than the meter showed when the old part came out.
16. Maintenance that was made up by the day on which a warranty enters service is never held against that warranty.
17. No answer rests on a meter that runs backward, counting the question's own hours.

## Other rules
**Periods and the final limit**
- The anniversary is covered, as German periods are counted (BGB §§ 187, 188): 12 months from 10 March end with 10 March, and a month from 31 January ends with February. An end on a weekend or a holiday isn't moved.
- The final limit's months count from delivery, and its hours, if it has any, from each part's first commissioning. It stops extensions for downtime as well as replacements.
- It doesn't bind suppliers. A supplier has its own contract, with its own final limit or none, so a claim against a supplier can outlast the customer's coverage.

**The day of the report**
- Commissioning, a reading and a lost day count on their own day. A replacement, a missed due date, made-up maintenance and a waiver count from the next, so what's done in answer to a fault can't change its verdict.
- The hours of a commissioning or a replacement are a reading too. They count from the next day if their own day has a `reading`, and otherwise at once.
- A breakdown adds only the days lost up to the report, so "until" moves on while it lasts.
- If several reasons apply, the answer gives the first of: not started, expired, hours used up, missed maintenance.

**Hours**
- A machine has one hour meter, which never runs backward. If it's swapped, the record has to carry on the count.
- Hours count from the reading at commissioning or fitting, and are used up when the limit is reached.
- A replacement needn't give the hours at its report, so any doubt goes to the claimant. A part with 4,000 h of warranty that was last read at 0 h, and is replaced at 4,200 h ten days after its report, is renewed.
- Hours are never estimated. A day has the highest reading that counts by its end, and that also decides whether an earlier fault was replaced under warranty, unless the replacement's own hours are fewer. So record a reading when a fault is reported.
- Without one, a replacement renews nothing if the readings up to its day show that the hours must have been used up before the report, even if the machine then ran around the clock. The answer for the report's own day stays as it was.
- Hours given with a question replace that day's recorded reading, and are refused if they're below an earlier day's or above a later day's. So a later reading can get a question refused, but can't give it another answer.

**Dates before delivery**
- The record's first `delivered` may be any supplier's, even one for another part, or for a spare that's fitted much later.
- A goodwill replacement, and the `reported` of a paid one, may be before the machine's delivery.

**Commissioning**
- The customer has no coverage before commissioning, even on a paid spare, and only a part's first commissioning counts. Of two on the same day, that's the one with the lower reading.
- Breakdowns and missed maintenance bear on a warranty only from when its part is in service. A claim that's taken over from an assembly in service is already running, even for a part that isn't.
- A record in which a part is commissioned, or a bought spare fitted, before its supplier's delivery is refused.

**Replacements**
- Replacing an assembly replaces everything inside it. The assembly's own coverage decides whether that was under warranty, for the machine's warranty, the spare warranty and the supplier's separately. If so, each part inside follows its own terms, and one that restarts or is topped up is covered again even if it had expired or been voided.
- A replacement without `billing`, for a fault that wasn't covered, gets no new warranty from the manufacturer. It carries on with whatever the old part had.
- One report may justify several replacements, however late, as when a stopgap is followed by the proper spare. Each that has no `billing` renews the warranty, up to the final limit.
- A report renews a spare warranty, or a supplier's, only if the purchase that covered it is still the one in place. A spare is another purchase than the original part or an earlier spare, even from the same delivery. What the tree gives from one delivery is a single purchase.
- A restart or a top-up takes the better of the old and the new, for the months and the hours separately. It never adds an hour limit to terms that have none.
- A bought spare has a warranty of its own, even if the part that it replaces came from the same delivery.
- A replacement's `supplier` covers the whole new assembly. Without one, an inner part from another supplier takes over the assembly's claim as it stands, or has none if the assembly has no supplier. To name its supplier, add a replacement for it with the same day and hours.
- A claim that came with a spare bought for a place inside an assembly ends when that assembly is replaced, whoever supplied it. Each new part there gets what it would if the spare had been another supplier's. From then on, a fault that was reported on that spare renews no supplier's warranty.
- A spare bought for the replaced assembly itself, or for one around it, carries on under its own terms. An inner part keeps the terms that the tree gives it from its assembly's supplier, unless a spare has since taken their place.
- A day's replacements come after its commissionings, in the order of their hours. Where one job names suppliers for an assembly and for a part inside it, the part has its own.
- A record is refused if it replaces one part twice at the same day and hours, unless both entries have the same `supplier` or neither has one, and likewise for `billing`. That goes for the entries inside a replaced assembly too, as does every other check.
- A record is refused if an entry that's part of a larger job has a `billing` that the job's outermost entry doesn't have. Repeating that one adds nothing.

**Paid and goodwill replacements**
- Neither renews the machine's warranty, even if the fault was covered. Both settle overdue maintenance.
- A paid one gives a spare warranty to each part in the assembly that isn't excluded, even if the assembly itself is. Its period and final limit count from that day and reading, and the machine's final limit doesn't bind it.
- If the part isn't commissioned yet, the period and all hours start at commissioning. The final limit's months still count from the replacement.
- If the replaced part's spare warranty covered the fault, a replacement without `billing` renews every spare warranty in that assembly, each up to its own final limit. That includes one that was bought for an inner part after the report.
- Otherwise spare warranties carry on unchanged, also after goodwill or the replacement of an assembly around them.
- A record is refused if `spare_sales` names unknown terms, even if nothing was paid for, or if it has a paid replacement and no `spare_sales`, even of an excluded part.

**Maintenance**
- Maintenance that's made up on the day of a part's first commissioning counts at once for each warranty that this puts in service, even for a fault on that day. For one that was already in service, it counts from the next day, as does a replacement that settles the maintenance.
- A suspension adds no days, but days lost to a breakdown during one still count.
- Replacing the assembly that missed its maintenance, or one around it, settles what was overdue. Replacing a part inside it doesn't. A voided warranty that's merely inherited stays void.
- A waiver never reaches back to a fault that was already reported. That repair can be given as goodwill.
- A waiver gives back none of the days or hours that passed while a warranty was suspended or void.
- A replacement for a fault that was reported during that time doesn't renew the warranty, even if it's fitted after the waiver.
- If two entries give the same missed maintenance, each needs its own waiver.
