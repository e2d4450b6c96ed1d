// Setting a lot aside for a later day, and what that does to the advice and to visits.
import json
import keys
import tasks
import server/scenarios { kill, start }
import ./limits { sizes }
import ./scenes {
  add_food, add_volunteer, all_lots, coordinator, donate, next_plan, open_on, open_twelve_mondays,
  remaining, set_aside, split, shelf_of, skip_days, spoil, stock_protein, test_keys, visit,
  with_server,
}

with scenarios, keys.Keys, keys.KeyChecks = test_keys()

const jars: Str = "/lots/1/set-aside"

// ## The setting

// The day of each lot that has one.
fn days() -> List<(Int, Text)> {
  all_lots().filter_map(lot => (lot.id, "{try lot.set_aside_until}"))
}

test "a lot's day is set, moved and removed, and the pantry has as much throughout" {
  with_server(() => {
    open_twelve_mondays()
    stock_protein()
    (lots_before, stock) = (coordinator().get("/lots").body, coordinator().get("/stock"))
    expect stock.json_at("1") == `{"group":"protein","packages":315,"servings":1470.00}`

    reply = coordinator().put(jars, `{"until":"2027-03-22"}`)
    expect reply.status() == 200 and reply.text_at("set_aside_until") == "2027-03-22"
    expect reply.body == coordinator().get("/lots").json_at("items.0")
    expect days() == [(1, "2027-03-22")]
    expect coordinator().get("/stock").body == stock.body and remaining() == [35, 280]

    set_aside(1, "2027-03-02")
    expect days() == [(1, "2027-03-02")]

    for _ in 0..2 { expect coordinator().delete(jars).status() == 204 }
    expect coordinator().get("/lots").body == lots_before
    expect not coordinator().get("/lots").contains("set_aside_until")
    expect coordinator().get("/stock").body == stock.body
  })
}

test "a lot shows its day even when that has passed" {
  with_server(() => {
    open_twelve_mondays()
    stock_protein()
    set_aside(1, "2027-03-02")
    skip_days(3)
    expect days() == [(1, "2027-03-02")]
  })
}

test "a lot's day outlasts refused changes and a restart" {
  with_server(() => {
    open_twelve_mondays()
    stock_protein()
    set_aside(1, "2027-03-22")

    for until in [`"2027-03-01"`, `"2027-02-28"`, `"2027-02-30"`, "null"] {
      expect coordinator().put(jars, `{"until":DAY}`.replace("DAY", until)).status() == 400
    }

    expect coordinator().put(jars, `{}`).status() == 400

    ann = add_volunteer("ann")
    expect ann.put(jars, `{"until":"2027-03-08"}`).status() == 403
    expect ann.delete(jars).status() == 403

    expect coordinator().put("/lots/99/set-aside", `{"until":"2027-03-08"}`).status() == 404
    expect coordinator().delete("/lots/99/set-aside").status() == 404

    kill()
    start([])
    expect days() == [(1, "2027-03-22")] and protein() == cans_alone and kept() == [(1, 35)]
    expect ann.get("/plan").body == coordinator().get("/plan").body
  })
}

// ## The plan

// Each food has its name, and the packages that are put out and held back.
data Seen { foods: List<(Text, Int, Int)>, limits: [Size; sizes] }

fn protein(after_today: Bool = false) -> Seen {
  shelf = shelf_of(:protein, after_today)
  foods = shelf.foods.map(food => (food.name, food.put_out, food.held_back))
  Seen { foods, limits: shelf.limits }
}

// The id of each lot that the plan lists as set aside, and its packages.
fn kept(after_today: Bool = false) -> List<(Int, Int)> {
  next_plan(after_today).set_aside.map(lot => (lot.lot_id, lot.packages))
}

const cans_alone = Seen { foods: [("Beans", 56, 224)], limits: [2, 4, 6, 8, 10, 12, 14, 16] }

const cans_and_jars = Seen {
  foods: [("Beans", 56, 224), ("Peanut butter", 7, 28)],
  limits: [2, 5, 7, 9, 11, 13, 15, 17],
}

test "a set-aside lot is on no shelf or sign, split or not" {
  with_server(() => {
    open_twelve_mondays()
    stock_protein()
    set_aside(1, "2027-03-22")
    expect protein() == cans_alone
    expect coordinator().get("/plan").json_at("set_aside")
      == `[{"lot_id":1,"food_id":1,"name":"Peanut butter","until":"2027-03-22","packages":35}]`

    signs = coordinator().get("/signs")
    expect signs.contains("Beans") and not signs.contains("Peanut butter")

    split("protein", 3)
    expect protein() == cans_alone
    expect shelf_of(:protein).sections.map(section => section.foods.map(food => food.name))
      == [["Beans"]]
  })
}

test "undoing it puts the lot out at once" {
  with_server(() => {
    open_twelve_mondays()
    stock_protein()
    set_aside(1, "2027-03-22")
    for _ in 0..2 { expect coordinator().delete(jars).status() == 204 }
    expect protein() == cans_and_jars and coordinator().get("/plan").json_at("set_aside") == "[]"
  })
}

test "a lot is ordinary stock for an opening on its day, but not for one the day before" {
  with_server(() => {
    open_twelve_mondays()
    stock_protein()
    set_aside(1, "2027-03-22")
    set_aside(1, "2027-03-08")
    expect protein() == cans_alone and protein(after_today: true) == cans_and_jars
    expect kept() == [(1, 35)] and kept(after_today: true).is_empty()

    set_aside(1, "2027-03-09")
    expect protein(after_today: true) == cans_alone and kept(after_today: true) == [(1, 35)]
  })
}

test "set-aside lots are listed in order of id, with what's left, until they're empty" {
  with_server(() => {
    open_twelve_mondays()
    _ = donate(add_food("Beans", "protein", servings: 3.5), 600)
    _ = donate(1, 20)
    set_aside(2, "2027-03-22")
    set_aside(1, "2027-06-01")

    expect spoil(1, 10).status() == 201
    expect kept() == [(1, 590), (2, 20)]
    expect spoil(1, 590).status() == 201
    expect kept() == [(2, 20)]
    expect spoil(2, 20).status() == 201
    expect kept().is_empty()
  })
}

test "a set-aside lot still counts in projecting donations" {
  with_server(() => {
    open_twelve_mondays()
    stock_protein()
    for day in ["2027-01-10", "2027-02-10"] {
      gift = json.object().put("food_id", 1).put("packages", 5).put("received_on", day)
      set_aside(coordinator().post("/donations", gift.finish()).int_at("id"), "2027-06-01")
    }

    expect shelf_of(:protein).servings_hoped_for == 70
  })
}

// ## Food that won't last until its day

// The packages that are free, to give away now and to discard.
fn leaving(after_today: Bool = false) -> List<List<Int>> {
  shown = next_plan(after_today)
  [shown.offer_freely, shown.give_away_now, shown.discard].map(
    batches => batches.map(batch => batch.packages)
  )
}

test "a set-aside lot is kept while it will last to the following opening, and is then free" {
  with_server(() => {
    open_twelve_mondays()
    stock_protein()
    _ = donate(1, 12, "2027-03-08")
    for lot_id in [1, 3] { set_aside(lot_id, "2027-03-22") }
    expect leaving() == [[], [], []] and protein() == cans_alone and kept() == [(1, 35), (3, 12)]

    skip_days(7)
    expect leaving() == [[12], [], []] and protein() == cans_alone and kept() == [(1, 35)]
    expect coordinator().get("/signs").contains("12 packages")
  })
}

test "a set-aside lot that won't last to the opening is given away or discarded" {
  with_server(() => {
    open_twelve_mondays()
    stock_protein()
    _ = donate(1, 12, "2027-03-03")
    _ = donate(1, 5, "2027-02-28")
    for lot_id in [1, 3, 4] { set_aside(lot_id, "2027-03-22") }
    expect leaving(after_today: true) == [[], [12], [5]]
    expect protein(after_today: true) == cans_alone and kept(after_today: true) == [(1, 35)]
  })
}

test "free food of one kind and date is listed once, though some of it was set aside" {
  with_server(() => {
    open_twelve_mondays()
    stock_protein()
    _ = donate(1, 4, "2027-03-07")
    set_aside(donate(1, 12, "2027-03-07").int_at("id"), "2027-03-22")
    expect leaving() == [[16], [], []]
  })
}

test "a set-aside lot that's free is held-over food, if the month's best can't be kept up" {
  (lost, put_out) = each((0, 100), (80, 42))
  with_server(() => {
    open_twelve_mondays()
    _ = donate(add_food("Beans", "protein"), 500)
    set_aside(donate(add_food("Tofu", "protein"), 50, "2027-03-10").int_at("id"), "2027-03-22")
    for size in [1, 1, 1, 2, 2, 3, 3, 4, 5, 6] { expect visit(size, [(1, 10)]).status() == 201 }

    skip_days(7)
    if lost > 0 { expect spoil(1, lost).status() == 201 }
    expect leaving() == [[50], [], []]
    expect protein().foods == [("Beans", put_out, 400 - lost - put_out)]
  })
}

// ## The shopping list

test "the shopping list goes without a set-aside lot" {
  with_server(() => {
    open_twelve_mondays()
    _ = add_food("Beans", "protein", servings: 3.5, price: 1.00)
    _ = donate(1, 600)
    expect coordinator().get("/shopping-list?budget=20").json_at("buy") == "[]"

    set_aside(1, "2027-06-01")
    expect coordinator().get("/shopping-list?budget=20").json_at("buy")
      == `[{"food_id":1,"name":"Beans","packages":20,"servings":70.00,"cost":20.00}]`
    expect shelf_of(:protein).sections.is_empty()
    expect protein() == Seen { foods: [], limits: [0; sizes] }
  })
}

test "the shopping list goes without a set-aside lot even when that's free" {
  with_server(() => {
    open_twelve_mondays()
    _ = add_food("Beans", "protein", servings: 3.5, price: 1.00)
    without = coordinator().get("/shopping-list?budget=1000").body
    _ = donate(1, 100, "2027-03-03")
    expect coordinator().get("/shopping-list?budget=1000").body != without

    set_aside(1, "2027-06-01")
    expect coordinator().get("/shopping-list?budget=1000").body == without
  })
}

// ## Visits

test "a visit takes from a set-aside lot only when the others have run out" {
  with_server(() => {
    open_twelve_mondays()
    _ = donate(add_food("Beans", "protein", servings: 3.5), 100, "2027-12-31")
    set_aside(1, "2027-06-01")
    _ = donate(1, 140)
    shelf = Seen { foods: [("Beans", 28, 112)], limits: [1, 2, 3, 4, 5, 6, 7, 8] }
    expect protein() == shelf

    expect visit(2, [(1, 3)]).status() == 201 and remaining() == [100, 137]
    expect visit(2, [(1, 140)]).status() == 201 and remaining() == [97, 0]
    expect protein() == shelf and kept() == [(1, 97)]
    expect visit(2, [(1, 98)]).status() == 409
  })
}

test "a visit goes by its own day, even if it's recorded late" {
  with_server(() => {
    open_twelve_mondays()
    _ = donate(add_food("Beans", "protein"), 10, "2027-12-31")
    set_aside(1, "2027-03-08")
    skip_days(7)
    _ = donate(1, 10)

    expect visit(2, [(1, 1)], day: "2027-03-01").status() == 201 and remaining() == [10, 9]
    expect visit(2, [(1, 1)]).status() == 201 and remaining() == [9, 9]
  })
}

// Without 15 March on the calendar, it's guessed from the one past opening that had a visit.
test "a visit takes first from a set-aside lot just when the plan offers that freely" {
  is_guess = each(false, true)
  (use_by, free, left) = each(("2027-03-14", [10], [7, 10]), ("2027-03-15", [], [10, 7]))
  with_server(() => {
    open_on(["2027-02-15", "2027-02-25", "2027-03-01"], households: 10)
    if not is_guess { open_on(["2027-03-15"]) }
    _ = visit(2, [], day: "2027-02-15")
    _ = donate(add_food("Beans", "protein"), 10, use_by)
    _ = donate(1, 10)
    set_aside(1, "2027-06-01")

    expect leaving()[0] == free
    expect visit(2, [(1, 3)]).status() == 201 and remaining() == left
    expect leaving()[0] == free
  })
}

test "while visits are recorded, setting a lot aside and undoing that loses no package" {
  with_server(() => {
    open_twelve_mondays()
    stock_protein()
    _ = tasks.map_index(5, at => match at {
      0 => set_aside(1, "2027-03-22")
      1 => expect coordinator().delete(jars).status() == 204
      2 => expect spoil(1, 5).status() == 201
      else => expect visit(2, [(2, 10), (1, 3)]).status() == 201
    })

    expect remaining() == [24, 260]
  })
}
