# Notes

## Open questions
- **May a likely donation raise today's limits?** SPEC.md sets limits "from stock and likely donations", but says that hoped-for donations never count toward what can be handed out today. Here they only reduce how much of the real stock is held back for later. So they can raise a limit, but never past what the shelf already holds.
- **What if there isn't a package for every household?** Here the larger households get one and the smaller ones none, so that a sign never promises what isn't there. The owner may prefer "one each, while it lasts".

## Rules that must always hold
1. Limits are whole packages, and a larger household never gets a lower limit than a smaller one.
2. Food that would expire before the pantry opens again is never held back, and food that has expired is never offered.
3. Hoped-for donations never count toward what can be handed out today: if every expected household takes its limit, the food that's already here is enough.
4. Families who come late in the month get a choice comparable to that of those who came early.
5. Every package is accounted for: what came in is on the shelf, taken or spoiled, and none is handed out twice.
6. The shopping list never costs more than the budget.
7. Households stay anonymous: a visit is a day, a household size and the food taken.
