# Fair Shelves All Month

An HTTP service on Postgres that sets a church pantry's per-household limits from its stock and likely donations, so that families who come late in the month get a comparable choice. Volunteers record donations, purchases, spoiled goods and anonymous visits. The coordinator gets shelf signs for the next opening, the foods to offer freely before they spoil, and a shopping list for a small budget.

## Running it
Postgres 14 or later has to be installed. This starts the server on a development database:

    export ADMIN_TOKEN=$(openssl rand -hex 16) TIME_ZONE=America/Chicago
    stet build
    kit/bin/with-database tmp/main &

To use a database of your own, set `DATABASE_URL`. The server listens on `HOST` and `PORT`, which are 127.0.0.1 and 8080 by default, and `HOSTS` lists any other names that it's called by. `ADMIN_TOKEN` is the first coordinator's token.

Once it's up, this opens today, stocks a shelf, records a visit and asks for advice:

    api() { curl -sS -H "Authorization: Bearer $ADMIN_TOKEN" "127.0.0.1:8080$@"; echo; }
    today=$(TZ=$TIME_ZONE date +%F)

    api /openings --json '{"days": ["'$today'"], "expected_households": 20}'
    api /foods --json '{"name": "Black beans, 15 oz", "group": "protein", "price": 0.89,
      "package": {"quantity": 15, "unit": "oz"}, "serving": {"quantity": 130, "unit": "g"}}'
    api /donations --json '{"food_id": 1, "packages": 240}'
    api /plan
    api /signs > signs.html
    api /visits --json '{"household_size": 3, "items": [{"food_id": 1, "packages": 2}]}'
    api '/shopping-list?budget=40'

## Routes
Every route but `GET /healthz` needs a bearer token. Those marked * are for a coordinator, and fields marked ? are optional.

| Route | What it does |
|-|-|
| `GET /plan` | The next opening's plan (below). Today's opening is the next until midnight, unless you add `?after_today=true`, which the next two routes also take |
| `GET /signs` | The limits and the free food, as a page to print |
| `GET /shopping-list?budget=` * | What to buy, and what it does for each food group |
| `GET /stock` | Unexpired packages and servings, by food group |
| `POST /foods`, `PUT /foods/:id` *, `GET /foods` | A product in one size: `name`, `group`, `package`, `serving`?, `keeps_days`?, `price`? |
| `POST /donations`, `POST /purchases` | A lot of stock: `food_id`, `packages`, `use_by`?, `received_on`?, and a purchase's total `cost` |
| `GET /lots`, `DELETE /lots/:id` | Lists lots, by `food_id`? and `include_empty`?, or undoes one |
| `POST /spoilage`, `GET /spoilage`, `DELETE /spoilage/:id` | Food that was thrown away: `lot_id`, `packages` |
| `POST /visits`, `GET /visits?day=`, `DELETE /visits/:id` | `household_size`, `items` of `food_id` and `packages`, `day`? |
| `POST /openings` *, `GET /openings?from=`, `DELETE /openings/:day` * | The calendar: `days`, and `expected_households`? to override the projection. The first opening needs that |
| `POST /pledges` *, `GET /pledges`, `DELETE /pledges/:id` * | A hoped-for donation: `food_id`, `packages`, `due_on`, `percent_likely` |
| `POST /accounts` *, `GET /accounts` * | `name`, and a `role` of `volunteer` or `coordinator` |
| `POST /accounts/:id/token` *, `DELETE /accounts/:id/token` * | Issues or revokes an account's token |

The groups are `grains`, `protein`, `vegetables`, `fruit`, `dairy` and `other`. A package or a serving is a `quantity` of `g`, `kg`, `oz`, `lb`, `ml`, `l`, `fl_oz`, `cup`, `quart`, `gallon`, `piece` or `dozen`. A long list has a `next`, to send back as `?after=`. A write that's retried with the same `Idempotency-Key` header is done once.

## Reading a plan
- `shelves` has one entry for each food group. Its `limits` are the packages that a household of 1, 2, … 7, and 8 or more may choose from that shelf. Its `foods` say how many of each to `put_out`, soonest date first, and how many are `held_back`.
- `offer_freely` is food that would otherwise spoil. It doesn't count toward the limits.
- `give_away_now` will expire before the opening, and `discard` already has.
- `attendance` is who is expected at each opening of the month ahead.

NOTES.md has the rules behind these numbers.

## What's proved, and what's tested
Proved, for any stock, expected crowd and hoped-for donations that the planner is given:
- Limits are whole packages, and a larger household never gets a lower one.
- A shelf's plan divides up exactly the unexpired packages that it was given, and what's put out is enough for every expected household to take its limit. So no hoped-for donation is handed out.
- Less than a package per household is put out beyond the limits. If a package is put out for each household, every size gets at least one.
- Food that would expire before the pantry opens again is all offered freely.
- The step that sets a shelf's servings leaves as much per person for the month's later openings, counting likely donations, unless food would spoil. It also matches the month's earlier openings, up to a full share, if the supply can keep that up. Adding up the totals that it works from, and turning its servings into packages, are only tested.

Checked as it runs:
- The shopping list is never over the budget. Each candidate list is checked, and it's proved that none skips the check.
- The database refuses any change after which a lot isn't exactly what remains, plus what was taken or spoiled.

Only tested: converting to servings, reading the stock and history from the database, projecting attendance and donations, that whole months come out even, that the shopping list is a good one, the replies and signs, who may call what, and that a visit's record is anonymous. The signs' markup is tested, but they haven't been seen in a browser.
