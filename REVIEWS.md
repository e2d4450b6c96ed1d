# Reviews

## 9 January 2027, of bf93aec

Three bugs, all against rule 4: the month's early families get food that its late ones needed. None is in the code for setting a lot aside.

### What I tried
- On the built server: a stranger and a volunteer on coordinators' routes, odd names, dates, ids and fields, lists of several pages, eight retries of one visit at once, and 1,000 mixed calls from 16 callers on two servers, then killing and restarting one. One call got a 503. Every package was accounted for, and the log had no household's size or food.
- 150 random pantries, with set-aside lots, spreads, pledges and the largest quantities. Every plan added up to `/stock` and held still through visits, and no plan, signs or shopping list took over 0.05 s.
- 200 small shopping lists of food that keeps, against a search of every choice. The leanest group always got at least nine tenths of the best.
- Whole months on the tests' clock, with packages of two sizes, and the gaps under "For the owner to decide". I didn't look at the signs in a browser.

### Bugs
Each starts with an empty pantry, and twelve Mondays on the calendar from 1 March 2027, with 10 households expected at each. Food is donated on 1 March, and keeps unless it has a date. At each opening just the expected households come (sizes 1, 1, 1, 2, 2, 3, 3, 4, 5 and 6), and each takes its limit.

**1. With plenty of large packages, the small ones run out early, and late families get nothing.**
- Input: in grains, 20 sacks of rice of 400 servings (25 lb), and 50 boxes of pasta of 8. Nothing is dated, lost or pledged.
- Right: a comparable choice at all five openings (SPEC.md, rule 4). Two sacks and 10 boxes each week would give every household something, all month.
- Got: 2 sacks and 12 boxes on each of the first four Mondays, with limits 1, 1, 1, 2, 2, 3, 3, 3. On 29 March, 2 sacks and 2 boxes, with limits 0, 0, 0, 1, 1, 1, 1, 1. Seven of the ten households get no grains, while 10 sacks are held back.
- More food makes it worse. With 100 sacks and 100 boxes, the five openings put out 40, 40, 26, 2 and 2 packages. A household of four may take 5, 5, 4, 0 and 0.

**2. At the month's first opening, food that keeps goes out in place of a dated package that's too large.**
- Input: in protein, 7 jars of peanut butter of 14 servings, 50 cans of tuna of 1, and one case of turkey of 200 that's good through 10 March.
- Right: about a fifth of the jars and cans on 1 March, as without the turkey, when the openings put out 25, 25, 24, 24 and 22 servings. The turkey is held back either way, so a faster pace saves nothing from spoiling. NOTES.md says that dated food "excuses only itself", and README.md promised later openings as much per person "unless a slower pace would let food spoil".
- Got: all 7 jars and 2 cans on 1 March, which is 100 servings. The turkey is free on 8 March, and the last three openings put out 16, 17 and 17 servings. The gift also lowers the limits on 1 March, from 1, 1, 1, 1, 2, 2, 2, 2 to 0, 1, 1, 1, 1, 1, 1, 1.

**3. Beside dated food, more than today's part of the packages that keep goes out.**
- Input: in protein, 31 hams of 20 servings that are good through 10 March, and 20 cans of tuna of 1.
- Right: at most 4 cans on 1 March. Only the cans last to the month's last three openings, and NOTES.md says that of such packages, "no more than today's part goes out, rounded up". With 30 hams, no can goes out that day.
- Got: 15 hams and 10 cans on 1 March. The last three openings put out 3, 3 and 4 cans, and no household of under four people gets any protein at them.

### For the owner to decide
These follow README.md, NOTES.md or the code's comments, but could hurt someone. The calendar is weekly, with 10 households.
- **Should the shopping list buy what the plan won't put out?** With no grains, $20, and rice at $20 for 800 servings or $1 for 16, it buys the one sack and reports 13%. Once that's bought, the plan holds it back, and every limit is 0.
- **Should a set-aside lot be given away before its day?** This is NOTES.md's open question. Ham that's good through 5 March can be set aside until the 28th, with no warning, and is all free on the 1st. A gap in the calendar does the same: with only today and 20 November on it, a lot that's good through June and set aside until 22 March is all free today.
- **Should such a lot lower the shelf?** The ticket works the shelves out without it. Take 500 cans, of which 100 go on 1 March and 80 then spoil, and 100 hams that are good through 10 March and set aside until the 9th. On 8 March the hams are free and count as held over, so 20 cans go out, where 80 is their part.
- **Should the plan warn of a set-aside lot that's too large to use in time?** Of 3,000 servings that last 24 more days, it offers 1,432 freely today. Set aside for 20 days, none is free, and only one opening is left for them all.
- **Should earlier openings count on a lot that comes out mid-month?** With 140 cans, and 560 set aside until 22 March, someone who lives alone gets 1 on 1 March. The same stock gives them 5 on the 22nd.
- **Should undoing a visit make a set-aside lot whole again?** With 100 set aside and 140 others, a visit is mistyped as 140, and the next takes 20. Undoing the first leaves 80 set aside and 140 others, so the plan counts on 20 that are really in the back room.
- **Should scheduling a day again drop its estimate?** A day expected 60 households. Posting the calendar again without `expected_households` took that to 10 with no warning, and today's shelf from 49 packages to 100. Neither README.md nor NOTES.md says so.
- **Should a joined section warn on its sign?** With a spread of 2, a sack of 100 servings shares a section with 4 cans of 1, so the first household can get 100 times what the next does.

You've already accepted these, which work as described: a 50% pledge of 2,000 puts out all 200 cans at once, 45 cans leave out people who live alone, today's plan lists food that has gone, held-over food can close a shelf, and a guessed opening can hold back food that expires first.
