# Reviews

## 9 January 2027, of bf93aec

Three bugs, all against rule 4: the month's early families get food that its late ones needed. None is in the code for setting a lot aside.

### What I tried
- On the built server: a stranger and a volunteer on coordinators' routes, odd names, dates, ids and fields, lists of several pages, eight retries of one visit at once, and 1,000 mixed calls from 16 callers on two servers, then killing and restarting one. One call got a 503. Every package was accounted for, and the log had no household's size or food.
- 150 random pantries, with set-aside lots, spreads, pledges and the largest quantities. Every plan added up to `/stock` and held still through visits, and no plan, signs or shopping list took over 0.05 s.
- 200 small shopping lists of food that keeps, against a search of every choice. The leanest group always got at least nine tenths of the best.
- Whole months on the tests' clock, with packages of two sizes, and the gaps under "For the owner to decide". I didn't look at the signs in a browser.

### Bugs
Each starts with an empty pantry, and twelve Mondays on the calendar from 1 March 2027, with 10 households expected at each. Food is donated on 1 March, and keeps unless it has a date. At each opening just the expected households come (sizes 1, 1, 1, 2, 2, 3, 3, 4, 5 and 6), and each takes its limit.

**1. With plenty of large packages, the small ones run out early, and late families get nothing.**
- Input: in grains, 20 sacks of rice of 400 servings (25 lb), and 50 boxes of pasta of 8. Nothing is dated, lost or pledged.
- Right: a comparable choice at all five openings (SPEC.md, rule 4). Two sacks and 10 boxes each week would give every household something, all month.
- Got: 2 sacks and 12 boxes on each of the first four Mondays, with limits 1, 1, 1, 2, 2, 3, 3, 3. On 29 March, 2 sacks and 2 boxes, with limits 0, 0, 0, 1, 1, 1, 1, 1. Seven of the ten households get no grains, while 10 sacks are held back.
- More food makes it worse. With 100 sacks and 100 boxes, the five openings put out 40, 40, 26, 2 and 2 packages. A household of four may take 5, 5, 4, 0 and 0.

**2. At the month's first opening, food that keeps goes out in place of a dated package that's too large.**
- Input: in protein, 7 jars of peanut butter of 14 servings, 50 cans of tuna of 1, and one case of turkey of 200 that's good through 10 March.
- Right: about a fifth of the jars and cans on 1 March, as without the turkey, when the openings put out 25, 25, 24, 24 and 22 servings. The turkey is held back either way, so a faster pace saves nothing from spoiling. NOTES.md says that dated food "excuses only itself", and README.md promised later openings as much per person "unless a slower pace would let food spoil".
- Got: all 7 jars and 2 cans on 1 March, which is 100 servings. The turkey is free on 8 March, and the last three openings put out 16, 17 and 17 servings. The gift also lowers the limits on 1 March, from 1, 1, 1, 1, 2, 2, 2, 2 to 0, 1, 1, 1, 1, 1, 1, 1.

**3. Beside dated food, more than today's part of the packages that keep goes out.**
- Input: in protein, 31 hams of 20 servings that are good through 10 March, and 20 cans of tuna of 1.
- Right: at most 4 cans on 1 March. Only the cans last to the month's last three openings, and NOTES.md says that of such packages, "no more than today's part goes out, rounded up". With 30 hams, no can goes out that day.
- Got: 15 hams and 10 cans on 1 March. The last three openings put out 3, 3 and 4 cans, and no household of under four people gets any protein at them.

### For the owner to decide
These follow README.md, NOTES.md or the code's comments, but could hurt someone. The calendar is weekly, with 10 households.
- **Should the shopping list buy what the plan won't put out?** With no grains, $20, and rice at $20 for 800 servings or $1 for 16, it buys the one sack and reports 13%. Once that's bought, the plan holds it back, and every limit is 0.
- **Should a set-aside lot be given away before its day?** This is NOTES.md's open question. Ham that's good through 5 March can be set aside until the 28th, with no warning, and is all free on the 1st. A gap in the calendar does the same: with only today and 20 November on it, a lot that's good through June and set aside until 22 March is all free today.
- **Should such a lot lower the shelf?** The ticket works the shelves out without it. Take 500 cans, of which 100 go on 1 March and 80 then spoil, and 100 hams that are good through 10 March and set aside until the 9th. On 8 March the hams are free and count as held over, so 20 cans go out, where 80 is their part.
- **Should the plan warn of a set-aside lot that's too large to use in time?** Of 3,000 servings that last 24 more days, it offers 1,432 freely today. Set aside for 20 days, none is free, and only one opening is left for them all.
- **Should earlier openings count on a lot that comes out mid-month?** With 140 cans, and 560 set aside until 22 March, someone who lives alone gets 1 on 1 March. The same stock gives them 5 on the 22nd.
- **Should undoing a visit make a set-aside lot whole again?** With 100 set aside and 140 others, a visit is mistyped as 140, and the next takes 20. Undoing the first leaves 80 set aside and 140 others, so the plan counts on 20 that are really in the back room.
- **Should scheduling a day again drop its estimate?** A day expected 60 households. Posting the calendar again without `expected_households` took that to 10 with no warning, and today's shelf from 49 packages to 100. Neither README.md nor NOTES.md says so.
- **Should a joined section warn on its sign?** With a spread of 2, a sack of 100 servings shares a section with 4 cans of 1, so the first household can get 100 times what the next does.

You've already accepted these, which work as described: a 50% pledge of 2,000 puts out all 200 cans at once, 45 cans leave out people who live alone, today's plan lists food that has gone, held-over food can close a shelf, and a guessed opening can hold back food that expires first.

## 9 January 2027, of 8d0a54c

Two more bugs, in the shopping list and in projecting attendance. The three above are still open.

### What I tried
- 300 small shopping lists with dated stock and perishable food for sale, against a search of every choice. In the 200 without pledges, every percentage was right and the leanest opening got the best that the money allowed. Of the 100 with pledges of perishable food, 26 had a wrong percentage (bug 1).
- Three pantries for 170 days each, over a new year and a leap day, with attendance and donations projected from their own history. All 510 plans agreed with a model of NOTES.md on households and hoped-for servings, and held still through visits.
- 190 months of like-sized packages, with changing crowds, pledges, and openings twice a week, weekly or fortnightly. These and the three pantries ran on a copy whose date I could set. Every example below was seen in the program as it's committed.
- A first opening, a calendar that stops short, correcting a food, misspelled fields, and cutting the database's connections between visits, which lost none.
- The signs still haven't been seen in a browser, since the screenshot tool found none here.

### Bugs
Each starts with an empty pantry on Saturday 9 January 2027, and twelve Saturdays on the calendar from that day.

**1. The shopping list overlooks a pledge that won't last to the last opening of the month ahead, and spends the money on the wrong group.**
- Input: 10 households (28 people) are expected at each opening. The stock is 196 Beans of 4 servings (protein) and 441 Pasta of 8 (grains), which both keep and cost $1. There's a 100% pledge, due on 10 January, of 98 Eggs of 12 servings (protein) with a `keeps_days` of 21. Ask for `/shopping-list?budget=50`.
- Right: 50 Pasta, with protein at 100% and grains at 60%. A full share of protein is 392 servings an opening. The eggs give that on 16, 23 and 30 January, and the beans on 9 January and 6 February. NOTES.md counts a pledge toward the openings at which it's still good, raises the leanest group first, and "never aims past a full share".
- Got: 50 Beans and no Pasta, with protein at 40%, just as with no pledge. With $1,000, it buys 294 Beans that aren't needed. With a `keeps_days` of 27, the list is right.
- Weekly pledges show it too. Take 147 Yogurt of 4 servings with a `keeps_days` of 14, and 100% pledges of 147 more for 10, 17, 24 and 31 January. That's a full share of dairy at all five openings. The list says 60%, and with $1,000 it buys $294 of dry milk (8 servings for $2).

**2. The first opening's estimate is forgotten once that opening isn't the next, and there's then no plan until a visit is recorded.**
- Input: only the first opening has an `expected_households`, of 30, as README.md allows. Before any visit, ask for `/plan?after_today=true`.
- Right: a plan for 16 January with 30 households. With no history, NOTES.md goes by "the first estimate on the calendar", and today's `/plan` does expect 30 on that day.
- Got: a 409, `no_attendance`, and the same from `/signs` and `/shopping-list`. Plain `/plan` gets it too if the first opening has passed and its visits are still on paper. The message does say how to get around it.

### For the owner to decide
These follow README.md, NOTES.md or the code's comments, but could hurt someone. Unless it says otherwise, the calendar is weekly, with 10 households.
- **Should a pledge of large packages release all the small ones?** Likely donations are taken to come in the shelf's average size. With 50 boxes of pasta of 8 servings, and a sure pledge of 4 sacks of rice of 400, all the pasta goes out on 1 March. The sacks come as promised, and nine of ten households get no grains at the month's other four openings.
- **Should limits fall when early families take less than theirs?** The month's best opening goes by what was taken. With 560 packages, and everyone taking half their limit, a household of four may take 16, 14, 13, 12 and 11 through March, while 302 are still held back at its end.
- **Should a visit be able to say which lot it took?** Of one yogurt, 30 are free and 140 keep for two months. Families take their 28 from the shelf and leave the free ones, but the visits are booked to the free lot. Recording its 30 as spoiled is then a 409, and the next plan counts on 140 where there are 112.
- **Should a weekly donor of dated food count at the month's end?** Someone has given over a full share of yogurt that keeps 21 days, on the 1st, 8th, 15th and 22nd of each month since October. None is counted on for 30 January, so the list puts dairy at 0%, and spends all $50 on it while protein is at 40%.
- **Should a full share cap a shelf that has plenty?** With 500 four-pound bags of sugar in "other", 3 go out, and no household of under four people gets one. More stock doesn't help.
- **Should one far-off date stop the calendar from being continued?** With 9, 16 and 23 January on it, 100 of 500 cans go out. Adding a Thanksgiving opening on 20 November makes that 166, so nothing is kept for 30 January, and the plan gives no warning.
- **Should a one-off visit set a weekday's attendance?** A visit needs an opening, so one family's emergency on a Tuesday is put on the calendar. When a Saturday of 30 households later moves to a Tuesday, the plan expects 1, and puts out 3 of 399 cans.
- **Should openings with no recorded visits count toward the calendar's interval?** A calendar of six fortnightly dates ends today, with no visits recorded. The following opening is guessed at a week away, so half of the milk that lasts 10 days is held back.
- **Should a correction keep a food's serving?** `GET /foods` shows neither the package nor the serving. A `PUT` that adds a price to 16 oz of peanut butter, and leaves out its 32 g serving, takes it from 14.17 servings to 5.33.
