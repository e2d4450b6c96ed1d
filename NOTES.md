# Notes

## Open questions
- **Should free food count toward an opening's share?** Here it doesn't, and that can break rule 4 when much of a shelf expires within the month. Take five weekly openings, 400 servings that last through the fourth, and 100 that keep. The openings get 100, 100, 100, 150 and 50, though 100 each was possible: the fourth has 100 free, and its limits still take half of what keeps. Counting free food would even that out, but a family that can't use it would get less that day.
- **May the log say who recorded a visit, and when?** The visit itself doesn't. But the server's audit log has the volunteer and the time of each write, and so does the record of an `Idempotency-Key`, for a day. Neither shows the household's size or food, though the key's record has a hash of the request. Someone who can read one of them and the visits could match them up by their order.
- **May a likely donation raise today's limits?** SPEC.md sets limits "from stock and likely donations", but says that hoped-for donations never count toward what can be handed out today. Here they only reduce how much of the real stock is held back for later. So they can raise a limit, but never past what the shelf already holds.
- **What if there isn't a package for every household?** Here the larger households get one and the smaller ones none, so that a sign never promises what isn't there. With 45 cans for five openings of ten households, people who live alone get none all month, and 15 cans are left. The owner may prefer "one each, while it lasts".
- **Should a package go out if it's more than the pace allows?** Here it doesn't, so a shelf's last few packages that keep, or a large sack, are held back until more food arrives. The shopping list still counts them as supply. Putting them out would give one opening more than the others.
- **What should happen when the following opening isn't on the calendar?** Here its day is guessed, and if the real one is later, food that was held back can expire first (rule 2). The plan could instead refuse until there are two dates, or offer all short-dated food freely.
- **Should today's plan show that a shelf has run out?** Here it counts what has been taken today, so that limits hold still. So after a large loss or an unexpected crowd, it can list food that has gone. `/stock` has what's really left.

## Rules that must always hold
1. Limits are whole packages, and a larger household never gets a lower limit than a smaller one.
2. Food that would expire before the pantry opens again is never held back, and food that has expired is never offered.
3. Hoped-for donations never count toward what can be handed out today: if every expected household takes its limit, the food that's already here is enough.
4. Families who come late in the month get a choice comparable to that of those who came early.
5. Every package is accounted for: what came in is on the shelf, taken or spoiled, and none is handed out twice.
6. The shopping list never costs more than the budget.
7. Households stay anonymous: a visit is a day, a household size and the food taken.

## Other rules
Limits
- There's one pantry. A limit is for a food group's shelf, and not for each food. Households of 8 or more share one limit, and count as 8 people.
- Stock is paced to last a month from the next opening. The pace rises to match the calendar month's best opening so far, per person, as far as it can and still reach that month's end.
- A full share is a week's servings for each person: 42 of grains, 14 of protein, 35 of vegetables, 28 of fruit, 21 of dairy and 7 of other foods. Stock beyond that is held back if it keeps, and offered freely if it would spoil.
- Food that expires within the month ahead goes out fast enough not to spoil, even if that leaves later openings with less.
- Packages are paced as well as servings. Of those that would last to a later opening of the calendar month, no more than today's part goes out, rounded up. For this, likely donations are taken to come in the shelf's average size.
- Every household gets one package before any gets two. After that, the size with the fewest per person gets the next.
- Today's plan counts the stock as it was before today's visits, so its limits don't fall during the opening. A donation or a loss changes it at once.

Projections
- Attendance is the average of the last three months' openings on the same weekday and in the same week of the month. Failing those, it's the same weekday's, then any opening's, and then the first estimate on the calendar. An opening with no recorded visits is ignored.
- Household sizes follow those months' visits, or a typical mix while there are fewer visits than expected households.
- If the calendar ends within the month ahead, the pantry is taken to go on opening at its average interval, or weekly if it has only one date.
- A month's weeks begin on the 1st, 8th, 15th and 22nd. Each is expected to bring the middle one of its last three months' donations, by its end, less what it has already brought or been pledged. At most a year of these is expected, however far off the next opening is.
- A pledge counts by its likelihood, for openings after its day, and stops counting when that day comes. One that arrives early should be deleted.
- Donations that last under 14 days, and purchases, are never projected.
- A likely donation counts only toward openings at which it would still be good. A pledge lasts its food's `keeps_days`. Usual donations that wouldn't last the month ahead count for 14 days from the start of their week.

Records
- Food is good through its use-by day. Without a date it lasts its food's `keeps_days`, or else forever. Correcting `keeps_days`, or leaving it out of a correction, redates such lots, apart from any that an older version dated.
- Without a `serving`, one is a piece, half a cup (a cup of dairy), or 4 oz (3 oz of protein, and 1 oz of grains or other foods).
- A visit is recorded even if it's over the limits, but not if it's more than the unexpired stock, or on a day that isn't on the calendar. It's taken from the lots that expire soonest.
- A visit or a delivery may be recorded late, but not ahead of time. Food that's passed on between openings is recorded as spoilage.
- A lot can't be deleted once any of it has gone, nor an opening once it has visits.

Shopping
- Only foods with a `price` are suggested. The money raises the leanest opening of the leanest group first, as a fraction of a full share, and never aims past a full share. Among equally lean groups, the cheapest step comes first. If nothing affordable lasts to a group's leanest opening, the money goes to the openings that it can reach.
- The shopping is taken to be done on the day of the next opening, and perishable food is bought only for the openings that it lasts.
