# Notes

## Open questions
SPEC.md is a brief, so these were decided without the owner.

- **Where does the final limit count from?** Its months count from delivery, and its hours, if it has any, from commissioning. It stops extensions for downtime as well as replacements.
- **Does it bind suppliers?** No. A supplier has its own contract, with its own final limit or none, so a claim against a supplier can outlast the customer's coverage.
- **Is the anniversary covered?** Yes, as German periods are counted (BGB §§ 187, 188): 12 months from 10 March end with 10 March, and a month from 31 January ends with February. An end on a weekend or a holiday isn't moved.
- **Does a spare that the customer paid for get a new warranty?** Not under this contract. It carries on with whatever the old part had.

## Rules that must always hold
1. A fault is judged as of the day it was reported. Nothing that happens later changes the answer.
2. A part is covered until its months or its running hours are used up, whichever comes first, and no longer.
3. A day lost to breakdowns extends a warranty once, however many breakdowns overlap on it. A breakdown never revives a warranty that has ended.
4. No chain of replacements or breakdowns takes coverage past the contract's final limit.
5. A replacement never leaves the customer with less coverage than the old part had.
6. Missed maintenance affects only the assemblies it concerns, and the parts inside them.
7. The customer's coverage and the claim against the supplier each follow their own terms. Neither changes the other.
