# Notes

## Rules that must always hold
1. A fault is judged as of the day it was reported. Nothing that happens later changes the answer.
2. A part is covered until its months or its running hours are used up, whichever comes first, and no longer.
3. A day lost to breakdowns extends a warranty once, however many breakdowns overlap on it. A breakdown never revives a warranty that has ended.
4. No chain of replacements or breakdowns takes a warranty past its own final limit.
5. A replacement never leaves the customer with less coverage than the old part had. The one exception is a paid one, whose spare warranty takes the place of an earlier one even if that was longer.
6. Only paying starts a spare warranty. A paid or goodwill replacement never moves the end of the machine's warranty, in days or hours.
7. Missed maintenance affects only the assemblies it concerns, and the parts inside them. It's never held against a warranty if it was made up by the day on which that entered service.
8. A waiver never takes a covered day or hour from the customer.
9. The customer's coverage and the claim against the supplier each follow their own terms, and neither changes the other. So naming a supplier inside a replaced assembly never changes the customer's coverage, and neither `billing` nor a waiver ever changes a claim against a supplier.
10. Once an assembly is replaced, no claim against a supplier rests on the purchase of a spare that was inside the old one.
11. No answer rests on a meter that runs backward, counting the question's own hours. So the fault behind a replacement is never judged at more hours than the meter showed when the old part came out.

## Other rules
These are the ones that neither SPEC.md nor README.md gives.

**Periods and the final limit**
- The anniversary is covered, as German periods are counted (BGB §§ 187, 188): 12 months from 10 March end with 10 March, and a month from 31 January ends with February. An end on a weekend or a holiday isn't moved.
- The final limit's months count from delivery, and its hours, if it has any, from each part's first commissioning.
- The machine's final limit doesn't bind suppliers, so a claim against one can outlast the customer's coverage.

**The day of the report**
- Commissioning, a reading and a lost day count on their own day. A replacement, a missed due date and made-up maintenance count from the next, so what's done in answer to a fault can't change its verdict.
- A breakdown adds only the days lost up to the report, so "until" moves on while it lasts.

**Hours**
- A machine has one hour meter. If it's swapped, the record has to carry on the count.
- Hours count from the reading at commissioning or fitting, and are used up when the limit is reached.
- The hours of a commissioning or a replacement are a reading too. They count from the next day if their own day has a `reading`, and otherwise at once.
- Hours are never estimated. A day has the highest reading that counts by its end, and that also decides whether an earlier fault was replaced under warranty, unless the replacement's own hours are fewer. So record a reading when a fault is reported.
- Without one, any doubt goes to the claimant. A part with 4,000 h of warranty that was last read at 0 h, and is replaced at 4,200 h ten days after its report, is renewed. It isn't if the readings up to the replacement's day show that the hours must have been used up before the report, even if the machine then ran around the clock. The answer for the report's own day stays as it was.
- A later reading can get a question's own hours refused, but can't give the question another answer.

**Dates before delivery**
- The record's first `delivered` may be any supplier's, even one for another part, or for a spare that's fitted much later.
- A record in which a part is commissioned, or a bought spare fitted, before its supplier's delivery is refused.

**Commissioning**
- The customer has no coverage before commissioning, even on a paid spare, and only a part's first commissioning counts. Of two on the same day, that's the one with the lower reading.
- Breakdowns and missed maintenance bear on a warranty only from when its part is in service. A claim that's taken over from an assembly in service is already running, even for a part that isn't.

**Replacements**
- The replaced assembly's own coverage decides whether the replacement was under warranty, for the machine's warranty, the spare warranty and the supplier's separately. If so, each part inside follows its own terms, and one that restarts or is topped up is covered again even if it had expired or been voided.
- A replacement without `billing`, for a fault that wasn't covered, gets no new warranty from the manufacturer. It carries on with whatever the old part had.
- One report may justify several replacements, however late, as when a stopgap is followed by the proper spare. Each that has no `billing` renews the warranty, and each goes by its own hours. Say that the hours end at 8040 h, a stopgap is fitted at 8030 h on the day of the report, and the meter is read at 8041 h that evening. The stopgap renews the warranty, and the spare a week later only carries that on.
- A restart or a top-up takes the better of the old and the new, for the months and the hours separately. It never adds an hour limit to terms that have none.
- A day's replacements come after its commissionings, in the order of their hours.
- A record is refused if it replaces one part twice at the same day and hours, unless both entries have the same `supplier` or neither has one, and likewise for `billing`. That goes for the entries inside a replaced assembly too, as does every other check.

**Claims against suppliers**
- A replacement's `supplier` covers the whole new assembly, except where the job names another for a part inside it. It gives a warranty of its own, even if the old part came from the same delivery.
- A report renews a supplier's warranty, or a spare warranty, only if the purchase that covered it is still the one in place. A spare is another purchase than the original part or an earlier spare, even from the same delivery. What the tree gives from one delivery is a single purchase.
- A claim that came with a spare bought for a place inside an assembly ends when that assembly is replaced, whoever supplied it. Each new part there gets what it would if the spare had been another supplier's.
- A spare bought for the replaced assembly itself, or for one around it, carries on under its own terms. An inner part keeps the terms that the tree gives it from its assembly's supplier, unless a spare has since taken their place.

**Spare warranties**
- A paid replacement gives one to each part in the assembly that isn't excluded, even if the assembly itself is.
- If the part isn't commissioned yet, the period and all hours start at commissioning. The final limit's months still count from the replacement.
- When those in an assembly are renewed, that includes one that was bought for an inner part after the report.
- A record is refused if `spare_sales` names unknown terms, even if nothing was paid for. A paid replacement needs `spare_sales` even if its part is excluded.

**Maintenance**
- Maintenance that's made up on the day of a part's first commissioning counts at once for each warranty that this puts in service, even for a fault on that day. For one that was already in service, even if it has since been renewed or taken over, it counts from the next day. So does a replacement that settles the maintenance.
- A suspension adds no days. Days lost to a breakdown still count during one, and also once the hours are used up.
- Replacing the assembly that missed its maintenance, or one around it, settles what was overdue, whatever the `billing`. Replacing a part inside it doesn't. A voided warranty that's merely inherited stays void.
- A waiver gives back none of the days or hours that passed while a warranty was suspended or void.
- If two entries give the same missed maintenance, each needs its own waiver.
