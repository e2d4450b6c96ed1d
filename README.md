# Fair Shelves All Month

An HTTP service on Postgres that sets a church pantry's per-household limits from its stock and likely donations, so that families who come late in the month get a comparable choice. Volunteers record donations, purchases, spoiled goods and anonymous visits. The coordinator gets shelf signs for the next opening, the foods to offer freely before they spoil, and a shopping list for a small budget.

## Running it
Postgres 14 or later has to be installed. This starts the server on a development database:

    export ADMIN_TOKEN=$(openssl rand -hex 16) TIME_ZONE=America/Chicago
    stet build
    kit/bin/with-database tmp/main &

To use a database of your own, set `DATABASE_URL`. The server listens on `HOST` and `PORT`, which are 127.0.0.1 and 8080 by default, and `HOSTS` lists any other names that it's called by. `ADMIN_TOKEN` is the first coordinator's token, and only changing it revokes it.

Once it's up, this opens today, stocks a shelf, records a visit and asks for advice:

    api() { curl -sS -H "Authorization: Bearer $ADMIN_TOKEN" "127.0.0.1:8080$@"; echo; }
    today=$(TZ=$TIME_ZONE date +%F)

    api /openings --json '{"days": ["'$today'"], "expected_households": 20}'
    api /foods --json '{"name": "Black beans, 15 oz", "group": "protein", "price": 0.89,
      "package": {"quantity": 15, "unit": "oz"}, "serving": {"quantity": 130, "unit": "g"}}'
    api /donations --json '{"food_id": 1, "packages": 240}'
    api /plan
    api /signs > signs.html
    api /visits --json '{"household_size": 3, "items": [{"food_id": 1, "packages": 2}]}'
    api '/shopping-list?budget=40'

## Routes
Every route but `GET /healthz` needs a bearer token. Those marked * are for a coordinator, and fields marked ? are optional.

| Route | What it does |
|-|-|
| `GET /plan` | The next opening's plan (below). Today's opening is the next until midnight, unless you add `?after_today=true`, which the next two routes also take |
| `GET /signs` | Each section's limits and foods, and how many packages of each food are free, as a page to print |
| `GET /shopping-list?budget=` * | What to buy, and what it does for each food group |
| `GET /stock` | Unexpired packages and servings, by food group |
| `PUT /shelves/:group/split` *, `DELETE /shelves/:group/split` * | Gives a shelf a `spread` of 2 to 10 (below), or removes it |
| `POST /foods`, `PUT /foods/:id` *, `GET /foods` | A product in one size: `name`, `group`, `package`, `serving`?, `keeps_days`?, `price`?. A `PUT` replaces them all, but one without `keeps_days` leaves that as it was |
| `POST /donations`, `POST /purchases` | A lot of stock: `food_id`, `packages`, `use_by`?, `received_on`?, and a purchase's total `cost` |
| `GET /lots`, `DELETE /lots/:id` | Lists lots, by `food_id`? and `include_empty`?, or undoes one |
| `PUT /lots/:id/set-aside` *, `DELETE /lots/:id/set-aside` * | Keeps a lot in the back room `until` a day after today (below), or undoes that |
| `POST /spoilage`, `GET /spoilage`, `DELETE /spoilage/:id` | Food that was thrown away: `lot_id`, `packages` |
| `POST /visits`, `GET /visits?day=`, `DELETE /visits/:id` | `household_size`, `items` of `food_id` and `packages`, `day`? |
| `POST /openings` *, `GET /openings?from=`, `DELETE /openings/:day` * | The calendar: `days`, and `expected_households`? to override the projection. The first opening needs that |
| `POST /pledges` *, `GET /pledges`, `DELETE /pledges/:id` * | A hoped-for donation: `food_id`, `packages`, `due_on`, `percent_likely`. Under 50%, it's listed but not counted on |
| `POST /accounts` *, `GET /accounts` * | `name`, and a `role` of `volunteer` or `coordinator` |
| `POST /accounts/:id/token` *, `DELETE /accounts/:id/token` * | Issues or revokes an account's token |

The groups are `grains`, `protein`, `vegetables`, `fruit`, `dairy` and `other`. A package or a serving is a `quantity` of `g`, `kg`, `oz`, `lb`, `ml`, `l`, `fl_oz`, `cup`, `quart`, `gallon`, `piece` or `dozen`. A long list has a `next`, to send back as `?after=`. A write that's retried with the same `Idempotency-Key` header is done once.

## Reading a plan
- `shelves` has one entry for each food group. Its `foods` say how many of each to `put_out`, soonest date first, and how many are `held_back`. It has a `spread` if one is set.
- A shelf's `sections` come with the largest packages first. Each has its `foods`, whether it was `joined`, and `limits`, which are the packages that a household of 1, 2, … 7, and 8 or more may choose from it. The shelf's own `limits` are their sums.
- A shelf's `servings_hoped_for` are likely to have come, and still be good, by the last opening of the month ahead.
- Of the food that would last to a later opening of the month, no more than today's part is put out, in servings or in small packages. So a shelf may put out less than its stock suggests.
- `offer_freely` is food that would otherwise spoil. It doesn't count toward the limits. But if it was held over from the previous opening, its shelf may put out less, or nothing, to leave enough for the month's later openings.
- `give_away_now` will expire before the opening, and `discard` already has.
- `set_aside` lists the lots that stay in the back room, with the `packages` that are left of each. They aren't counted as `held_back`.
- `reopens_on` is the following opening. `reopens_on_is_guess` is true if that isn't on the calendar, and otherwise false.
- `attendance` is who is expected at each opening of the month ahead.

NOTES.md has the rules behind these numbers.

## Splitting a shelf
A limit counts packages of any size, so on a shelf with both sacks of rice and ramen, the front of the line can take all the sacks. A spread splits the shelf into sections of like-sized packages, each with its own limits and sign:

    api /shelves/protein/split -X PUT --json '{"spread": 3}'

With a spread of 3, no package in a section holds more than 3 times the servings of another. So of two households of one size that take their limits, neither gets more than 3 times the other's servings. A smaller spread is more even, and makes more sections. No shelf starts with one, and it takes effect at once.

The section with the largest packages is shared out first, and each later one makes up for what's uneven so far. With 7 jars of peanut butter and 56 cans of beans for ten households, someone who lives alone gets no jar, but as many cans as a couple. A spread never changes what's put out, held back or free, nor the shopping list.

If a section would give no expected household a package, or some size of household would get nothing from the whole shelf, sections are joined until that's no longer so, or only one is left. The plan marks those as `joined`.

## Setting food aside
Food that was given for Easter, or for the lean summer weeks, can wait in the back room until a day that you choose:

    api /lots/2/set-aside -X PUT --json '{"until": "2027-03-22"}'

That sets the whole lot aside at once. The day has to be after today, and needn't be on the calendar. Another `PUT` changes it, and a `DELETE` undoes it. The lot shows the day as `set_aside_until`, even once that has passed.

For an opening before that day, the shelves and the shopping list are worked out without the lot, and a visit takes from it only when the food's other lots have run out. From that day on it's ordinary stock. All along, `/stock` counts it, its spoilage is recorded as usual, and it counts in projecting donations.

**Food isn't kept aside to spoil.** If a lot won't last to the following opening, the plan leaves it out of `set_aside`, and lists it to be offered freely, given away or discarded. It's never put out under the limits. If it's free, visits take from it like any other lot, and it can be held-over food.

## What it doesn't do
### Uneven months
- **A month can still be uneven,** after a loss or with dated food. Each later opening is saved its part of the food that would last to it, and no more. So with 31 hams that last two openings and 20 cans that keep, the last three share only cans.
- **Only the calendar month's openings are saved their part.** At its last one, a dated package that's too large to go out speeds up the other food, and leaves less for the next month.
- **A likely donation may not come.** It lessens what's held back, so it can raise today's limits, though never past the real stock. If it fails, later openings get less.
- **A pledge of large packages can send out all the small ones,** since it's taken to come in the shelf's present mix of sizes. If sacks then come, later openings have too few packages to share.
- **Limits can fall when early families take less than theirs.** The month's best opening goes by what was taken, so stock may be left at the month's end.
- **Held-over food can close a shelf for the day.** A family that can't use the free food then gets nothing from that group.

### Shelves
- **With under a package for each household, the smaller ones get none,** since a sign never promises what isn't there. With 45 cans for five openings of ten households, people who live alone get none all month.
- **A package that's more than the pace or today's part allows stays held back,** such as a large sack or a shelf's last few cans, until more food comes. The shopping list still counts it as supply, and may even buy one that the plan won't put out.
- **A full share caps a shelf, however much it has.** If its packages are large, such as bags of sugar, only a few go out, and smaller households get none.
- **A joined section can still favor early arrivals,** as a shelf with no spread can. Its packages differ by more than the spread, those who come first can choose the largest, and its sign gives no warning.
- **A split shelf can have more left at closing,** since each section may leave almost a package for each household. Its sections can also differ from one opening to the next.
- **Today's plan goes on counting what was taken today,** so that its limits hold still. After a large loss or an unexpected crowd, it can list food that has gone. `/stock` says what's really left.

### Set-aside lots
- **Setting a lot aside can make a month uneven.** No opening before its day counts on it, so those get less than the ones after.
- **A lot can be set aside past its use-by day,** with no warning. It's then all free at the last opening that it lasts to, which is today if the calendar has a long enough gap.
- **A set-aside lot that's free can lower its shelf's limits,** since it counts as held-over food.
- **Nothing warns of a set-aside lot that's too large to use in time.** None of it is free while it's kept, so too few openings may be left for it.
- **Undoing a visit doesn't move later visits to other lots.** If one took from a set-aside lot because the others seemed to have run out, that lot stays short, and the plan counts on packages that are in the back room.

### The calendar and projections
- **A following opening that isn't on the calendar is guessed,** and the plan's `reopens_on_is_guess` says so. If the real one is later, food that was held back can expire first.
- **Past openings with no recorded visits don't count toward that guess.** So a fortnightly pantry with no visits on record is taken to reopen in a week.
- **One far-off date stops the calendar from being continued.** The pantry is taken to be closed until then, so nothing is kept for the weeks between, and the plan gives no warning.
- **Scheduling a day again replaces its estimate.** Without `expected_households`, it loses the old one, with no warning.
- **A one-off visit can set a weekday's attendance.** If one family's emergency is the only Tuesday on record, a later Tuesday expects one household, unless it has an estimate.
- **The shopping list counts a pledge that's due before the next opening toward that opening,** though the plan doesn't. If the pledge fails, nothing will have been bought in its place.
- **A regular donor of dated food may not be counted on at the month's end.** Such a gift is counted from its week's end until 14 days after its start, so the shopping list may buy for an opening that the donor would cover.

### Records
- **A visit can't say which lot it took.** It's booked to the one that expires soonest, even if that was free and the family took from the shelf, so the lots' counts can drift.
- **Correcting a food replaces its serving.** `GET /foods` shows neither the package nor the serving, and a `PUT` without `serving` goes back to the usual one.
- **A food's `keeps_days` can't be removed.** A mistaken one can be raised to 3650.
- **The log says who recorded a visit, and when.** It never has the household's size or food, but someone who can read both the log and the visits could match them up by their order. For a day, the record of an `Idempotency-Key` also has the caller, the time and a hash of the request.

## What's proved, and what's tested
The proofs start from what has been read and projected, and end at the values of a reply. So they take these as given: the stock, which of it is set aside, which came by the previous opening, the catalog, the spreads, the openings and their crowds, the likely donations, and the month's best opening so far. On an opening's own day, the stock is as it was before that day's visits. The proofs don't promise that a request gets an answer. The rules' numbers are those in NOTES.md.

Proved of `/plan`:
- **Limits (rule 1)** are whole packages, and a larger household never gets a lower one, in each section and on the whole shelf.
- **Food that won't last (rule 2)** to the following opening is all offered freely, even if it's set aside, and none of it is held back. Food that has expired by the opening is never put out or offered, and is listed to be given away or discarded. The plan says whether the following opening's day is a guess.
- **Only real stock goes out (rule 3).** A plan divides up exactly the unexpired packages that are here and aren't kept aside, and each food that's put out is in exactly one section. Every section has enough for every expected household to take its limit, with less than a package per household left over. If a package is put out for each household, every size gets at least one.
- **No set-aside package is put out (rule 13).** Of each food, what's put out and held back is no more than the packages that aren't set aside. `set_aside` lists just those set-aside lots that last to the following opening. Finding which lots are set aside for an opening is only tested.
- **A split shelf is even to within its spread (rule 10).** Of two households of one size that take their limits, neither gets more than the spread times the other's servings, unless a section is marked `joined`. That sections are joined only when they have to be is only tested.
- **Splitting leaves nobody with nothing (rule 11)** who would have had something from the whole shelf. A shelf with no spread has at most one section, with the whole shelf's limits.
- **A spread doesn't change what's put out, held back or free (rule 12).**

**That late families get a comparable choice (rule 4) is proved only in part.** The proofs below are about one plan, and not a whole month. They leave out the lots that are kept aside, and "dated" means food that expires within the month ahead. What's left for later openings is what's held back plus the likely donations that would still be good.
- **Each later opening of the month is saved its part (rule 14).** Of the food that isn't free and would last to it, with the likely donations, no more than today's part goes out: in servings, and rounded up in packages of each size and smaller. With no donation to count on, the later families' part of that food is held back, and so is their part of its small packages, to within one. These caps can keep a shelf below the paces that follow.
- **A shelf keeps to the month's pace in servings,** as NOTES.md gives it. That leaves the month's later openings at least as much per person, unless dated food calls for a faster pace. Other food may then go out at that pace too, within its caps.
- **A shelf isn't stingy.** No package is held back that the pace, the caps and rule 9 have room for. So today matches the month's best opening, to within a package and up to a full share, if the supply can keep that up and the caps allow it.
- **No package goes out at the cost of the month's later openings (rule 9).** Taken together, they're left the lower of two amounts per person: the month's best so far, up to a full share, and what's put out today plus the held-over food. The exception is dated food, at a pace no faster than would use it up in time. At the month's first opening there's no best so far, so this adds nothing to the caps.
- **Dated food goes out in time,** at a pace that would use it up before it expires, to within its largest package, or else as far as the caps allow.
- **Food that lasts to the following opening is free only if it would spoil** even at full shares. All such dated food is free, to within a package.

A month can meet all of these and still be uneven, as "Uneven months" says above. Which packages go out within the caps is only tested.

Proved of the other advice:
- `/signs` is made from that same plan. Each section with a limit gets one sign, in order, which has its number and its foods' names, and on which every size of household has exactly one line, with its limit. Wording the signs and putting them on the page is only tested, and so is the sign for free food.
- Each line of `/shopping-list` costs its packages at the catalog's price, and the total and what's unspent add up. That the list is a good one, or buys anything at all, is only tested, and so are its percentages and how it counts donations (rule 15).

Checked as it runs:
- The shopping list is never over the budget (rule 6). Each candidate list is checked against it, and from there it's proved that the reply's total is within it.
- The database refuses any change after which a lot isn't exactly what remains, plus what was taken or spoiled (rule 5).

Only tested:
- Reading the stock, pledges and earlier visits from the database, and writing the replies. For drawn pantries, src/replies.tests takes each step on the server and in a plain ledger, and holds the replies to rules 1 to 6 and 9 to 14, and the lots' dates to rule 8. It also plays drawn months of dated food. In other drawn months, of one food that keeps and with no spread, no household's limit may fall. It checks that pledges under 50% change no advice, that a spread doesn't change the shopping list, and that the shelves and the shopping list are as they would be without a set-aside lot.
- That the shopping list counts a likely donation once, and only where it would be here and good (rule 15). src/shopping.tests compares its percentages and what it buys with a count of every choice of openings, for drawn stock and donations.
- Which lots a visit takes from, and that setting a lot aside changes no count of packages (rule 5).
- Converting to servings, projecting attendance and donations, that a shelf has a fair mix of its foods and sizes, even beside a dated package that stays in the back, and that limits are in proportion to a household's size.
- Which foods share a section, when sections join, their order, and how a later one makes up for those before it. src/sections.tests compares these with a slow model, for drawn shelves.
- Who may call what, that no request crashes the server, and that volunteers who record visits at once don't block each other.
- That a visit's rows hold only a day, a size and food, and that the log shows neither the size nor the food (rule 7).

The signs' markup is tested, but they haven't been seen in a browser.
