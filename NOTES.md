# Notes

## Rules that must always hold
1. Limits are whole packages, and a larger household never gets a lower limit than a smaller one, in any section or on the whole shelf.
2. Food that would expire before the pantry opens again is never held back or kept aside, and food that has expired is never offered.
3. Hoped-for donations never count toward what can be handed out today: if every expected household takes its limit, each section has enough of the food that's already here. Likely donations may lessen what's held back, and so raise a limit within the real stock.
4. Families who come late in the month get a choice comparable to that of those who came early.
5. Every package is accounted for: what came in is on the shelf, taken or spoiled, and none is handed out twice. Setting a lot aside, or undoing that, changes no count.
6. The shopping list never costs more than the budget.
7. Households stay anonymous: a visit is a day, a household size and the food taken. The log may say who recorded a visit and when, but never the household's size or food.
8. Stock is redated only when the coordinator gives its food a new `keeps_days`.
9. Unless dated food would otherwise spoil, no package is put out that leaves the month's later openings with less per person than both of these: the month's best opening so far, up to a full share, and what today's families get, counting held-over food.
10. Of two households of one size that take their limits from a split shelf, neither gets more than the spread times the other's servings, unless sections were joined.
11. Splitting never leaves a household with nothing, where the whole shelf would have given it something.
12. A spread never changes what's put out, held back or free, nor the shopping list.
13. No package of a set-aside lot is put out under the limits before its day.
14. Of the food that would last to a later opening of the month, no more than today's part goes out, in servings, or in packages of any size and smaller.
15. The shopping list counts a likely donation once, and only toward openings at which it would be here and good.

## Other rules
Limits
- There's one pantry. A limit is for a section of a food group's shelf, and not for each food. Households of 8 or more share one limit, and count as 8 people.
- Stock is paced to last a month from the next opening. The pace rises to match the calendar month's best opening so far, per person, as far as it can and still reach that month's end.
- A full share is a week's servings for each person: 42 of grains, 14 of protein, 35 of vegetables, 28 of fruit, 21 of dairy and 7 of other foods. Stock beyond that is held back if it keeps, and offered freely if it would spoil.
- Food that expires within the month ahead goes out fast enough not to spoil, as far as rule 14 allows, even if that leaves later openings with less.
- Food is "held over" if it came on or before the calendar's previous opening, and is now free because this is its last. A shelf with such food puts out less, but only as far as is needed for what's held back, with the likely donations, to give the calendar month's later openings the lower of rule 9's two amounts. That may close the shelf for the day. Dated food that isn't yet free still goes out in time.
- For rule 9, the later openings up to each day of the month are taken together, and today's families get all that's put out. Dated food excuses only itself: if its packages are too large for its pace, others don't go in their place at the later openings' cost.
- Free food that came since the previous opening is a gift on top. No free food counts toward a household's limit, and food at its last opening doesn't count toward the month's best.
- Rule 14's caps hold for each later opening of the calendar month, even at its first, and come before the pace. Today's part goes by the people expected from today through that opening, and is rounded up for packages. Free food is left out. Likely donations add to the amounts, and are taken to come in the shelf's present mix of sizes.
- A package that's more than the pace or a cap allows stays held back. What a dated one leaves of the pace goes to the foods that last longer, in proportion.
- In a shelf's first or only section, every household gets one package before any gets two. After that, the size with the fewest per person gets the next. With under a package for each household, the larger households come first, so that a sign never promises what isn't there.
- Today's plan counts the stock as it was before today's visits, so its sections and limits hold still during the opening. A donation, a loss, a new spread or a lot that's set aside changes it at once. `/stock` says what's really left.

Sections
- Sections are made from the foods that are put out. The one with the most servings in a package starts the first, which takes every food whose servings, times the spread, reach that many. The largest food left starts the next. A shelf with no spread has one section, and one with nothing put out has none.
- Each section after the first makes up for what's uneven so far. All eight sizes of household start at 0 in it. The size with the fewest servings per person from the shelf so far is found, with ties going to the larger, and the largest size that has the same limit in this section gets one more. That repeats until no package is left, or too few for that size's expected households. Then any limit that's over the section's packages is lowered to that.
- For this, a section's packages count at their average servings, rounded down to a hundredth, and an earlier section counts by the limits on its sign.
- While there are several sections, the first that gives no expected household a package joins the next, or the one before if it's last. Failing that, the last two join if some size of household, expected or not, gets nothing from the whole shelf. The limits are worked out again after each join.

Setting aside
- For an opening before a lot's day, the shelves and the shopping list are worked out without it, even if its day comes within the month ahead. It still counts in projecting donations, and whatever households took from it counts toward the month's best opening.
- A set-aside lot that won't last to the following opening isn't kept (rule 2). The plan lists it as free, to give away or to discard, and not in `set_aside`. If it's free, a visit takes from it as from any lot, and it can be held-over food (rule 9). The shopping list still goes without it.

Projections
- Attendance is the average of the last three months' openings on the same weekday and in the same week of the month. Failing those, it's the same weekday's, and then any opening's. With no visits in those months, it's the first estimate from the planned opening on, or else the latest before it, and a 409 if the calendar has none. An opening with no recorded visits is ignored.
- Household sizes follow those months' visits, or a typical mix while there are fewer visits than expected households.
- If the calendar ends within the month ahead, the pantry is taken to go on opening at its average interval, or weekly if it has only one date. So a following opening that isn't on the calendar is guessed, and the plan says so.
- A month's weeks begin on the 1st, 8th, 15th and 22nd. Each is expected to bring the middle one of its last three months' donations, by its end, less what it has already brought or been pledged. At most a year of these is expected, however far off the next opening is.
- A pledge that's under 50% likely is recorded and listed, but counts for nothing in a plan or a shopping list. Any other counts by its likelihood, for openings after its day, and stops counting when that day comes. One that arrives early should be deleted.
- Donations that last under 14 days, and purchases, are never projected.
- A likely donation counts only toward openings at which it would still be good. A pledge lasts its food's `keeps_days`. Usual donations that wouldn't last the month ahead count for 14 days from the start of their week.

Records
- Food is good through its use-by day. Without a date it lasts its food's `keeps_days`, or else forever. A new `keeps_days` redates such lots, apart from any that an older version dated.
- A correction replaces a food's fields, except that a missing or null `keeps_days` stays as it was. A mistaken one can be raised to 3650.
- Without a `serving`, one is a piece, half a cup (a cup of dairy), or 4 oz (3 oz of protein, and 1 oz of grains or other foods).
- A visit is recorded even if it's over the limits, but not if it's more than the unexpired stock, or on a day that isn't on the calendar. It's taken from the lots that expire soonest, but from one that's set aside past the visit's day only when the food's others have run out.
- A visit or a delivery may be recorded late, but not ahead of time. Food that's passed on between openings is recorded as spoilage.
- A lot can't be deleted once any of it has gone, nor an opening once it has visits.

Shopping
- Only foods with a `price` are suggested. The money raises the leanest opening of the leanest group first, as a fraction of a full share, and never aims past a full share. Among equally lean groups, the cheapest step comes first. If nothing affordable lasts to a group's leanest opening, the money goes to the openings that it can reach.
- The shopping list counts a likely donation toward any opening after its day at which it's still good, even if it won't last the month, and even if that opening is the next. It supposes that the food goes where it's needed most.
- The shopping is taken to be done on the day of the next opening, and perishable food is bought only for the openings that it lasts.
