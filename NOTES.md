# Notes

## Rules that must always hold
1. Limits are whole packages, and a larger household never gets a lower limit than a smaller one, in any section or on the whole shelf.
2. Food that would expire before the pantry opens again is never held back or kept aside, and food that has expired is never offered.
3. Hoped-for donations never count toward what can be handed out today: if every expected household takes its limit, each section has enough of the food that's already here. Likely donations may lessen what's held back, and so raise a limit within the real stock.
4. Families who come late in the month get a choice comparable to that of those who came early.
5. Every package is accounted for: what came in is on the shelf, taken or spoiled, and none is handed out twice. Setting a lot aside, or undoing that, changes no count.
6. The shopping list never costs more than the budget.
7. Households stay anonymous: a visit is a day, a household size and the food taken. The log may say who recorded a visit and when, but never the household's size or food.
8. Stock is redated only when the coordinator gives its food a new `keeps_days`.
9. Unless dated food would otherwise spoil, no package is put out that leaves the month's later openings with less per person than both of these: the month's best opening so far, up to a full share, and what today's families get, counting held-over food.
10. Of two households of one size that take their limits from a split shelf, neither gets more than the spread times the other's servings, unless sections were joined.
11. Splitting never leaves a household with nothing, where the whole shelf would have given it something.
12. A spread never changes what's put out, held back or free, nor the shopping list.
13. No package of a set-aside lot is put out under the limits before its day.
14. Of the food that would last to a later opening of the month, no more than today's part goes out, in servings, or in packages of any size and smaller.
15. The shopping list counts a likely donation once, and only toward openings at which it would be here and good.

## Other rules
README.md explains the words that these use.

Limits
- There's one pantry. A limit is for a section of a shelf, and not for each food. Households of 8 or more count as 8 people.
- Dated food goes out fast enough not to spoil, as far as the caps allow, even if that leaves later openings with less. Of each food, the soonest date goes out first.
- A shelf with held-over food puts out less only as far as rule 9 needs. For that rule, the later openings up to each day of the month are taken together, with the likely donations, and today's families get all that's put out. Dated food excuses only itself: if its packages are too large for its pace, others don't go in their place at the later openings' cost.
- Free food that came since the previous opening is a gift on top. Food at its last opening doesn't count toward the month's best.
- The caps hold even at the month's first opening. They leave out free food, add the likely donations, and round up for packages.
- What a dated package that stays in the back leaves of the pace goes to the foods that last longer, in proportion.
- In a shelf's first or only section, every household gets one package before any gets two. After that, the size with the fewest per person gets the next.
- A donation, a loss, a new spread or a lot that's set aside changes today's plan at once, though today's visits don't.

Sections
- Sections are made from the foods that are put out. The one with the most servings in a package starts the first, which takes every food whose servings, times the spread, reach that many. The largest food left starts the next. A shelf starts with no spread, and then has one section, or none if nothing is put out.
- Each section after the first makes up for what's uneven so far. All eight sizes of household start at 0 in it. The size with the fewest servings per person from the shelf so far is found, with ties going to the larger, and the largest size that has the same limit in this section gets one more. That repeats until no package is left, or too few for that size's expected households. Then any limit that's over the section's packages is lowered to that.
- For this, a section's packages count at their average servings, rounded down to a hundredth, and an earlier section counts by the limits on its sign.
- While there are several sections, the first that gives no expected household a package joins the next, or the one before if it's last. Failing that, the last two join if some size of household, expected or not, gets nothing from the whole shelf. The limits are worked out again after each join.

Setting aside
- A set-aside lot is ordinary stock from its day on. It shows that day as `set_aside_until`, even once it has passed.
- A set-aside lot counts in `/stock` and in projecting donations, and what households took from it counts toward the month's best opening. It isn't counted as `held_back`, and the shopping list goes without it even when it's free.
- A visit takes from a lot that's set aside past the visit's day only when the food's other lots have run out, unless it's free.

Projections
- Attendance is the average of the last three months' openings on the same weekday and in the same week of the month. Failing those, it's the same weekday's, and then any opening's. With no visits in those months, it's the first estimate from the planned opening on, or else the latest before it, and a 409 if the calendar has none. An opening with no recorded visits is ignored.
- Household sizes follow those months' visits, or a typical mix while there are fewer visits than expected households.
- If the calendar ends within the month ahead, the pantry is taken to go on opening at its average interval, or weekly if it has only one date.
- A month's weeks begin on the 1st, 8th, 15th and 22nd. Each is expected to bring the middle one of its last three months' donations, by its end, less what it has already brought or been pledged. At most a year of these is expected, however far off the next opening is.
- A pledge that's counted on counts by its likelihood, for openings after its day, and stops counting when that day comes. One that arrives early should be deleted.
- Donations and pledges that last under 14 days, and purchases, are never projected.
- A likely donation counts only toward openings at which it would still be good. A pledge lasts its food's `keeps_days`.

Records
- Food is good through its use-by day. Without a date it lasts its food's `keeps_days`, or else forever. A new `keeps_days` redates such lots, apart from any that an older version dated.
- Without a `serving`, one is a piece, half a cup (a cup of dairy), or 4 oz (3 oz of protein, and 1 oz of grains or other foods).
- A visit is recorded even if it's over the limits, but not if it's more than the unexpired stock, or on a day that isn't on the calendar.
- A visit or a delivery may be recorded late, but not ahead of time. Food that's passed on between openings is recorded as spoilage.
- A lot can't be deleted once any of it has gone, nor an opening once it has visits.

Shopping
- Only foods with a `price` are suggested. The money raises the leanest opening of the leanest group first, as a fraction of a full share, and never aims past a full share. Among equally lean groups, the cheapest step comes first. If nothing affordable lasts to a group's leanest opening, the money goes to the openings that it can reach.
- The shopping list supposes that a likely donation goes where it's needed most, even if it won't last the month.
- The shopping is taken to be done on the day of the next opening, and perishable food is bought only for the openings that it lasts.
