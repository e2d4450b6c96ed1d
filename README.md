# Fair Shelves All Month

A church food pantry tends to be generous after a food drive and bare two weeks later. This HTTP service sets how many packages each household may take, so that families who come late in the month get a comparable choice. Volunteers record donations, purchases, spoiled goods and anonymous visits. The coordinator gets signs for the next opening, the foods to offer freely before they spoil, and a shopping list for a small budget.

## Getting an opening's limits
You need Stet and Postgres 14 or later, and the example uses curl and jq. This starts the server on a development database, which is empty the first time:

    export ADMIN_TOKEN=$(openssl rand -hex 16) TIME_ZONE=America/Chicago
    stet build
    kit/bin/with-database tmp/main &

Once it's up, this schedules five Mondays for ten households, records 140 cans of beans, and asks for the protein shelf's plan. The year is far off so that the example always gives the same answer.

    api() { curl -sS -H "Authorization: Bearer $ADMIN_TOKEN" "127.0.0.1:8080$@"; }

    api /openings --json '{"expected_households": 10,
      "days": ["2038-03-01", "2038-03-08", "2038-03-15", "2038-03-22", "2038-03-29"]}'
    api /foods -o /dev/null --json '{"name": "Beans", "group": "protein", "price": 0.89,
      "package": {"quantity": 14, "unit": "oz"}, "serving": {"quantity": 4, "unit": "oz"}}'
    api /donations -o /dev/null --json '{"food_id": 1, "packages": 140}'
    api /plan | jq -c '.shelves[1] | .foods[0], .limits'

It prints:

    {"food_id":1,"name":"Beans","put_out":28,"held_back":112}
    [1,2,3,4,5,6,7,8]

So 28 cans go on the shelf on 1 March, and 112 stay in the back for the other four Mondays. The limits are for households of 1, 2, and so on up to 8 or more. The ten households are expected to have 28 people, so someone who lives alone may take one can, and a family of four may take four. `api /signs > signs.html` saves the signs to print, and `api '/shopping-list?budget=40'` says what to buy with $40.

To use a database of your own, set `DATABASE_URL`. The server listens on `HOST` and `PORT`, which are 127.0.0.1 and 8080 by default, and `HOSTS` lists any other names that it's called by. `ADMIN_TOKEN` is the first coordinator's token, and only changing it revokes it.

## How a plan is made
Each food group has a shelf, and each donation or purchase is a *lot*. The *month ahead* starts at the opening that's being planned, which is called *today* here. Food is *dated* if it expires within that time. A *likely donation* is a pledge, or what donors usually bring in some week of the month.

- A *full share* is a week's servings for one person: 42 of grains, 14 of protein, 35 of vegetables, 28 of fruit, 21 of dairy and 7 of other foods.
- Food is *free* if it won't last to the following opening, or would spoil even if everyone took a full share. It doesn't count toward the limits. It's *held over* if it was here at the previous opening and this is its last, and its shelf may then put out less.
- The *pace* is how many servings a shelf should put out today. It makes the stock and the likely donations last the month ahead, up to a full share each. It rises to match the calendar month's best opening so far, per person, as far as it can and still reach that month's end. It also rises to use up dated food in time.
- *Today's part* of some food is what today's people get if it's shared evenly with everyone who's expected through a later opening. In the example, that's a fifth.
- The *caps* save food for each later opening of the calendar month. Of what would last to it, no more than today's part goes out, in servings or in packages of any size and smaller. The caps come before the pace.

Besides its `shelves`, a plan lists the food to `offer_freely`, to `give_away_now` because it will expire before the opening, and to `discard`. It also has the expected `attendance`, and the following opening in `reopens_on`. A shelf's `servings_hoped_for` are likely to be here and good at the last opening of the month ahead. NOTES.md has the finer rules.

**Splitting a shelf.** A limit counts packages of any size, so the front of the line can take all the largest. Giving a shelf a *spread* splits it into `sections`, each with its own limits and sign. With a spread of 3, no package in a section holds more than 3 times the servings of another. Sections with too little are `joined`, and the shelf's own limits are its sections' sums.

**Setting food aside.** A whole lot can wait in the back room until any day to come, such as Easter. Until then the shelves and the shopping list go without it, and the plan lists what's left of it in `set_aside`. If it won't last to the following opening, it's listed as free, to give away or to discard instead.

## Routes
Every route but `GET /healthz` needs a bearer token. Those marked * are for a coordinator, and fields marked ? are optional.

| Route | What it does |
|-|-|
| `GET /plan` | The next opening's plan. Today's opening is the next until midnight, unless you add `?after_today=true`, which the next two routes also take |
| `GET /signs` | The signs for each section and for the free food, as a page to print |
| `GET /shopping-list?budget=` * | What to buy, and what it does for each food group |
| `GET /stock` | Unexpired packages and servings, by food group |
| `PUT /shelves/:group/split` *, `DELETE /shelves/:group/split` * | Gives a shelf a `spread` of 2 to 10, or removes it |
| `POST /foods`, `PUT /foods/:id` *, `GET /foods` | A product in one size: `name`, `group`, `package`, `serving`?, `keeps_days`?, `price`?. A `PUT` replaces them all, but keeps a `keeps_days` that's missing or null |
| `POST /donations`, `POST /purchases` | A lot of stock: `food_id`, `packages`, `use_by`?, `received_on`?, and a purchase's total `cost` |
| `GET /lots`, `DELETE /lots/:id` | Lists lots, by `food_id`? and `include_empty`?, or undoes one |
| `PUT /lots/:id/set-aside` *, `DELETE /lots/:id/set-aside` * | Keeps a lot in the back room `until` a day after today, or undoes that |
| `POST /spoilage`, `GET /spoilage`, `DELETE /spoilage/:id` | Food that was thrown away: `lot_id`, `packages` |
| `POST /visits`, `GET /visits?day=`, `DELETE /visits/:id` | `household_size`, `items` of `food_id` and `packages`, `day`? |
| `POST /openings` *, `GET /openings?from=`, `DELETE /openings/:day` * | The calendar: `days`, and `expected_households`? to override the projection. The first opening needs that |
| `POST /pledges` *, `GET /pledges`, `DELETE /pledges/:id` * | A hoped-for donation: `food_id`, `packages`, `due_on`, `percent_likely`. Under 50%, it's listed but not counted on |
| `POST /accounts` *, `GET /accounts` * | `name`, and a `role` of `volunteer` or `coordinator` |
| `POST /accounts/:id/token` *, `DELETE /accounts/:id/token` * | Issues or revokes an account's token |

The groups are `grains`, `protein`, `vegetables`, `fruit`, `dairy` and `other`. A package or a serving is a `quantity` of `g`, `kg`, `oz`, `lb`, `ml`, `l`, `fl_oz`, `cup`, `quart`, `gallon`, `piece` or `dozen`. A long list has a `next`, to send back as `?after=`. A write that's retried with the same `Idempotency-Key` header is done once.

## What it doesn't do
### Uneven months
- **A month can still be uneven,** after a loss or with dated food. Each later opening is saved its part of the food that would last to it, and no more. So with 31 hams that last two openings and 20 cans that keep, the last three share only cans.
- **Only the calendar month's openings are saved their part.** At its last one, a dated package that's too large to go out speeds up the other food, and leaves less for the next month.
- **A likely donation may not come.** It lessens what's held back, so it can raise today's limits, though never past the real stock. If it fails, later openings get less.
- **A pledge of large packages can send out all the small ones,** since it's taken to come in the shelf's present mix of sizes. If sacks then come, later openings have too few packages to share.
- **Limits can fall when early families take less than theirs.** The month's best opening goes by what was taken, so stock may be left at the month's end.
- **Held-over food can close a shelf for the day.** A family that can't use the free food then gets nothing from that group.

### Shelves
- **With under a package for each household, the smaller ones get none,** since a sign never promises what isn't there. With 45 cans for five openings of ten households, people who live alone get none all month.
- **A package that's more than the pace or today's part allows stays held back,** such as a large sack or a shelf's last few cans, until more food comes. The shopping list still counts it as supply, and may even buy one that the plan won't put out.
- **The caps are counted by lot,** so a food with several dates may leave a little in the back that they'd have room for.
- **A full share caps a shelf, however much it has.** If its packages are large, such as bags of sugar, only a few go out, and smaller households get none.
- **A joined section can still favor early arrivals,** as a shelf with no spread can. Its packages differ by more than the spread, those who come first can choose the largest, and its sign gives no warning.
- **A split shelf can have more left at closing,** since each section may leave almost a package for each household. Its sections can also differ from one opening to the next.
- **Today's plan goes on counting what was taken today,** so that its limits hold still. After a large loss or an unexpected crowd, it can list food that has gone. `/stock` says what's really left.

### Set-aside lots
- **Setting a lot aside can make a month uneven.** No opening before its day counts on it, so those get less than the ones after.
- **A lot can be set aside past its use-by day,** with no warning. It's then all free at the last opening that it lasts to, which is today if the calendar has a long enough gap.
- **A set-aside lot that's free can lower its shelf's limits,** since it counts as held-over food.
- **Nothing warns of a set-aside lot that's too large to use in time.** None of it is free while it's kept, so too few openings may be left for it.
- **Undoing a visit doesn't move later visits to other lots.** If one took from a set-aside lot because the others seemed to have run out, that lot stays short, and the plan counts on packages that are in the back room.

### The calendar and projections
- **A following opening that isn't on the calendar is guessed,** and the plan's `reopens_on_is_guess` says so. If the real one is later, food that was held back can expire first.
- **Past openings with no recorded visits don't count toward that guess.** So a fortnightly pantry with no visits on record is taken to reopen in a week.
- **One far-off date stops the calendar from being continued.** The pantry is taken to be closed until then, so nothing is kept for the weeks between, and the plan gives no warning.
- **Scheduling a day again replaces its estimate.** Without `expected_households`, it loses the old one, with no warning.
- **A one-off visit can set a weekday's attendance.** If one family's emergency is the only Tuesday on record, a later Tuesday expects one household, unless it has an estimate.
- **The shopping list counts a pledge that's due before the next opening toward that opening,** though the plan doesn't. If the pledge fails, nothing will have been bought in its place.
- **A regular donor of dated food may not be counted on at the month's end.** Such a gift is counted from its week's end until 14 days after its start, so the shopping list may buy for an opening that the donor would cover.

### Records
- **A visit can't say which lot it took.** It's booked to the one that expires soonest, even if that was free and the family took from the shelf, so the lots' counts can drift.
- **Correcting a food replaces its serving.** `GET /foods` shows neither the package nor the serving, and a `PUT` without `serving` goes back to the usual one.
- **A food's `keeps_days` can't be removed.** A mistaken one can be raised to 3650.
- **The log says who recorded a visit, and when.** It never has the household's size or food, but someone who can read both the log and the visits could match them up by their order. For a day, the record of an `Idempotency-Key` also has the caller, the time and a hash of the request.

## What's proved, and what's tested
The proofs are about one reply, and don't promise that a request gets one. They start from what has been read from the database and projected, so they take the stock, the calendar, the crowds, the likely donations and the month's best opening as given. The rules' numbers are those in NOTES.md.

These are proved of every plan:
- **Limits are whole packages,** and a larger household never gets a lower one (rule 1).
- **Food that won't last** to the following opening is all free, even if it's set aside. Expired food is never put out or offered, and is listed to give away or discard (rule 2). The plan says whether the following opening is a guess.
- **Only real stock goes out** (rule 3). Each food that's put out is in one section. That has enough for every expected household, with less than a package each left over. If a shelf puts out a package for each household, every size gets one.
- **No set-aside package is put out** (rule 13), and `set_aside` lists just the lots that are kept.
- **A split shelf is even.** Of two households of one size that take their limits, neither gets more than the spread times the other's servings, unless a section is joined (rule 10). Splitting leaves nobody with nothing who would have had something (rule 11), and doesn't change what's put out, held back or free (rule 12).

That late families get a comparable choice (rule 4) is proved only in part, since a month can meet all of these and still be uneven. They leave out the lots that are kept aside.
- **A shelf keeps within its pace and its caps** (rule 14). With no donation to count on, the later families' part of the food that lasts to them is held back. So is their part of its small packages, to within one.
- **No package goes out at the cost of the month's later openings,** as rule 9 measures that, unless it's dated and needs to.
- **No package is held back** that the pace, the caps and rule 9 have room for.
- **Dated food goes out fast enough not to spoil,** to within its largest package, or else as far as the caps allow.
- **Food that lasts to the following opening is free only if it would spoil** even at full shares. All such food is free, to within a package.

It's also proved that each section with a limit gets one sign, which names its foods and has one line for each size of household. Each line of the shopping list is at the catalog's price, and its totals add up.

Two rules are checked on every call. Each candidate shopping list is checked against the budget, and from there it's proved that the reply is within it (rule 6). The database refuses any change after which a lot isn't exactly what remains, plus what was taken or spoiled (rule 5).

The rest is only tested:
- Reading the database, which includes finding the lots that are set aside, and writing the replies. src/replies.tests runs random pantries on the server and in a plain ledger, and holds the replies to rules 1 to 6 and 8 to 14.
- Converting to servings, projecting attendance and donations, and choosing the lots that a visit takes from.
- That a shelf has a fair mix of its foods, that limits are in proportion to a household's size, and how sections are made and joined.
- That the shopping list is a good one, or buys anything at all, and its percentages and how it counts donations (rule 15).
- The signs' wording and markup, and the sign for free food. They haven't been seen in a browser.
- Who may call what, that households stay anonymous (rule 7), that no request crashes the server, and that volunteers who record visits at once don't block each other.
