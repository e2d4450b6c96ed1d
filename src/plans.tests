import json
import keys
import server/scenarios
import ./amounts { Households }
import ./samples
import ./scenes {
  add_food, coordinator, donate, next_plan, open_on, open_twelve_mondays, pledge, shelf_of,
  skip_days, spoil, stock_protein, test_keys, visit, with_server,
}

with scenarios, keys.Keys, keys.KeyChecks = test_keys()

const mondays: [Text] = ["2027-03-01", "2027-03-08", "2027-03-15", "2027-03-22", "2027-03-29"]

fn plan_at(path: Str, query: Str = "") -> Text { coordinator().get("/plan{query}").json_at(path) }

test "the plan has limits for each group, and says what to put out" {
  with_server(() => {
    open_on(mondays, households: 10)
    _ = donate(add_food("Rice", "grains", servings: 16), 50)
    _ = donate(add_food("Pasta", "grains", servings: 8), 60, "2028-01-01")
    _ = donate(2, 40)

    expect plan_at("attendance.0")
      == `{"day":"2027-03-01","households":10,"people":28,"by_size":[3,2,2,1,1,1,0,0]}`
    expect plan_at("shelves.0.limits") == "[1,2,3,4,6,7,8,9]"
    expect plan_at("shelves.0.servings_put_out") == "320.00"
    expect plan_at("shelves.0.servings_held_back") == "1280.00"
    expect plan_at("shelves.0.foods.0")
      == `{"food_id":2,"name":"Pasta","put_out":20,"held_back":80}`
    expect plan_at("shelves.0.foods.1") == `{"food_id":1,"name":"Rice","put_out":10,"held_back":40}`
    expect plan_at("shelves.1.limits") == "[0,0,0,0,0,0,0,0]"
  })
}

test "food that won't last is offered freely, given away or discarded, and never held back" {
  with_server(() => {
    open_on(["2027-03-03", "2027-03-10"], households: 10)
    bread = add_food("Bread", "grains")
    for (packages, use_by) in [(1, "02-28"), (2, "03-02"), (3, "03-03"), (4, "03-09")] {
      _ = donate(bread, packages, "2027-{use_by}")
    }

    expect plan_at("discard") == `[{"food_id":1,"name":"Bread","packages":1,"use_by":"2027-02-28"}]`
    expect plan_at("give_away_now.0.packages") == "2"
    expect plan_at("offer_freely.0.packages") == "3" and plan_at("offer_freely.1.packages") == "4"
    expect plan_at("shelves.0.foods") == "[]"
  })
}

const fresh_milk: Str =
  `{"name":"Milk","group":"dairy","package":{"quantity":1,"unit":"piece"},"keeps_days":3}`

test "correcting how long a food keeps redates its stock, unless that has its own date" {
  with_server(() => {
    open_on(mondays, households: 10)
    _ = donate(add_food("Milk", "dairy"), 100)
    _ = donate(1, 30, "2027-03-08")

    expect coordinator().put("/foods/1", fresh_milk).status() == 200
    expect plan_at("offer_freely")
      == `[{"food_id":1,"name":"Milk","packages":100,"use_by":"2027-03-04"}]`
    expect plan_at("shelves.4.foods.0.held_back") == "15"
  })
}

test "a correction that gives no keeps_days leaves spoiled milk to be discarded" {
  with_server(() => {
    open_on(mondays, households: 10)
    milk = `{"name":"Milk","group":"dairy","package":{"quantity":1,"unit":"gallon"},FIELDS}`
    _ = coordinator().post("/foods", milk.replace("FIELDS", `"keeps_days":10`))
    _ = coordinator().post("/donations", `{"food_id":1,"packages":50,"received_on":"2027-02-10"}`)

    for fields in [`"price":3.50`, `"price":3.50,"keeps_days":null`] {
      corrected = coordinator().put("/foods/1", milk.replace("FIELDS", fields))
      expect plan_at("discard")
        == `[{"food_id":1,"name":"Milk","packages":50,"use_by":"2027-02-20"}]`
      expect plan_at("shelves.4.foods") == "[]"
      expect corrected.json_at("price") == "3.50" and corrected.int_at("keeps_days") == 10
    }

    // The price is still replaced, so leaving it out removes it.
    expect coordinator().put("/foods/1", milk.replace("FIELDS", `"keeps_days":30`)).body
      == `{"id":1,"name":"Milk","group":"dairy","servings":16.00,"keeps_days":30}`
    expect coordinator().get("/lots").text_at("items.0.use_by") == "2027-03-12"

    _ = coordinator().put("/foods/1", milk.replace("FIELDS", `"keeps_days":3650`))
    expect coordinator().get("/lots").text_at("items.0.use_by") == "2037-02-07"
  })
}

test "food that turns out to have expired is discarded, apart from what has gone today" {
  with_server(() => {
    open_on(mondays, households: 10)
    _ = add_food("Milk", "dairy")
    _ = coordinator().post("/donations", `{"food_id":1,"packages":10,"received_on":"2027-02-01"}`)
    _ = visit(2, [(1, 4)])

    expect coordinator().put("/foods/1", fresh_milk).status() == 200
    expect plan_at("discard.0.packages") == "6" and plan_at("shelves.4.foods") == "[]"
  })
}

test "today's plan holds still as families come, and the next one starts from what they left" {
  with_server(() => {
    open_on(["2027-03-01"], households: 2)
    open_on(mondays[1..])
    _ = donate(add_food("Rice", "grains"), 100)
    morning = coordinator().get("/plan").body

    for _ in 0..3 { _ = visit(2, [(1, 4)]) }
    expect coordinator().get("/plan").body == morning

    expect plan_at("attendance.0", "?after_today=true")
      == `{"day":"2027-03-08","households":3,"people":6,"by_size":[0,3,0,0,0,0,0,0]}`
    expect plan_at("shelves.0.foods.0.held_back", "?after_today=true") == "71"
  })
}

test "a plan needs an opening, and some idea of who will come" {
  with_server(() => {
    expect plan_at("code") == `"no_opening"`
    open_on(mondays)
    expect plan_at("code") == `"no_attendance"`
  })
}

fn households_expected(after_today: Bool = false) -> List<Int> {
  next_plan(after_today).attendance.map(each => each.households)
}

test "until a visit is recorded, the first opening's estimate stands for the later ones" {
  (days, after_today) = each((0, true), (2, false))
  query = "after_today={after_today}"
  with_server(() => {
    open_on(List.filled_by(12, week => "{samples.day(1 + 7 * week)}"))
    open_on(["2027-03-01"], households: 30)
    skip_days(days)
    expect coordinator().get("/signs?{query}").status() == 200
    expect coordinator().get("/shopping-list?budget=50&{query}").status() == 200
    expect plan_at("day", "?{query}") == `"2027-03-08"`
    expect households_expected(after_today) == [30; 5]

    open_on(["2027-03-22"], households: 12)
    expect households_expected(after_today) == [12; 5]
  })
}

type Daily = Int where -50 <= it <= 80

test "with no visits, a plan goes by the calendar's nearest estimate, however far off that is" (
  estimates: [(Daily, Households?); 3],
) {
  with_server(() => {
    open_on(List.filled_by(131, at => "{samples.day(at - 50)}"))
    given = Map.of_pairs(estimates.filter_map(((number, count)) => (number, Int(try count))))
    for number, count in given { open_on(["{samples.day(number)}"], count) }

    days = given.keys().sorted()
    if (days.first_where(number => number >= 1) else days.last()) is some(nearest) {
      expect households_expected()
        == List.filled_by(31, at => given.get(at + 1) else given[nearest])
    } else {
      expect plan_at("code") == `"no_attendance"`
    }
  })
}

test "an opening in a mistyped year still has a plan" {
  with_server(() => {
    open_on(["2999-12-31"], households: 10)
    _ = donate(add_food("Rice", "grains"), 100)
    expect plan_at("day") == `"2999-12-31"` and plan_at("shelves.0.foods.0.put_out") == "20"
  })
}

test "the largest visit doesn't stop the plan for the largest crowd" {
  with_server(() => {
    open_on(["2027-03-01"])
    open_on(["2027-03-08"], households: 10_000)
    _ = add_food("Rice", "grains", servings: 10_000)
    for _ in 0..40 { _ = donate(1, 100_000) }
    expect visit(1, List.filled(39, (1, 100_000))).status() == 201

    // A full share for each of 28,400 people is 119.28 packages.
    expect plan_at("shelves.0.foods.0.put_out", "?after_today=true") == "119"
  })
}

// A household of one and a household of three come each week, and take their limits of food 1.
// Returns what the larger one got each time.
fn serve_weeks(weeks: Int) -> List<Int> {
  var got = List<Int>()
  for _ in 0..weeks {
    plan = coordinator().get("/plan")
    for size in [1, 3] {
      limit = plan.int_at("shelves.0.limits.{size - 1}")
      expect visit(size, if limit > 0 { [(1, limit)] } else { [] }).status() == 201
    }

    got.push(plan.int_at("shelves.0.limits.2"))
    skip_days(7)
  }

  got
}

fn open_for_regulars() {
  open_on(List.filled_by(15, week => "{samples.day(7 * week - 6)}"))
  for size in [1, 3] { _ = visit(size, [], day: "2027-02-22") }
  _ = add_food("Rice", "grains")
}

test "after a food drive, the month's last families get as much as its first" {
  with_server(() => {
    open_for_regulars()
    _ = donate(1, 200)
    expect serve_weeks(5) == [30, 30, 30, 30, 30]
  })
}

test "one week when families take little doesn't lower the weeks after it" {
  with_server(() => {
    open_for_regulars()
    _ = donate(1, 200)
    expect serve_weeks(1) == [30]
    for size in [1, 3] { _ = visit(size, [(1, 1)]) }
    skip_days(7)
    expect serve_weeks(3) == [30, 30, 30]
  })
}

test "a household of 12 counts as 8 people, when later openings are matched to its own" {
  with_server(() => {
    open_on(mondays)
    _ = donate(add_food("Rice", "grains"), 200)
    _ = visit(12, [(1, 40)])
    expect plan_at("shelves.0.limits.7", "?after_today=true") == "40"
  })
}

test "a drive late in the month isn't all gone by its end" {
  with_server(() => {
    open_for_regulars()
    skip_days(21)
    _ = donate(1, 200)
    expect serve_weeks(6) == [30, 30, 18, 18, 18, 18]
  })
}

test "a feast of free food doesn't set the pace for the rest of the month" {
  with_server(() => {
    open_for_regulars()
    _ = donate(1, 200)
    _ = donate(add_food("Bread", "grains"), 100, "2027-03-02")
    _ = visit(1, [(2, 25)])
    _ = visit(3, [(2, 75)])
    expect plan_at("shelves.0.foods.0.put_out", "?after_today=true") == "40"
  })
}

test "a regular donor is counted on, but not purchases or food that spoils in days" {
  with_server(() => {
    open_on(mondays, households: 10)
    _ = add_food("Rice", "grains")
    for month in ["01", "02"] {
      lot = json.object().put("food_id", 1).put("packages", 100)
      _ = coordinator()
        .post("/donations", (copy lot).put("received_on", "2027-{month}-10").finish())

      earlier = lot.put("received_on", "2027-{month}-03")
      _ = coordinator().post("/purchases", (copy earlier).put("cost", 50).finish())
      _ = coordinator().post("/donations", earlier.put("use_by", "2027-{month}-06").finish())
    }

    expect plan_at("shelves.0.servings_hoped_for") == "100.00"
    expect plan_at("shelves.0.servings_put_out") == "100.00"
  })
}

test "where the calendar ends, food is held back for a day that's only a guess" {
  with_server(() => {
    open_on(["2027-03-01"], households: 10)
    _ = donate(add_food("Bread", "grains"), 100, "2027-03-10")
    expect plan_at("reopens_on") == `"2027-03-08"`
      and plan_at("shelves.0.foods.0.held_back") == "50"
    expect plan_at("reopens_on_is_guess") == "true"

    open_on(["2027-03-15"], households: 10)
    expect plan_at("offer_freely.0.packages") == "100"
    expect plan_at("reopens_on_is_guess") == "false"
    expect plan_at("reopens_on_is_guess", "?after_today=true") == "true"
  })
}

test "today's plan still counts what has been taken, even once the rest has spoiled" {
  with_server(() => {
    open_on(mondays, households: 10)
    _ = donate(add_food("Rice", "grains"), 100)
    _ = visit(8, [(1, 10)])
    _ = spoil(1, 90)
    expect plan_at("shelves.0.foods.0") == `{"food_id":1,"name":"Rice","put_out":2,"held_back":8}`
  })
}

// ## Held-over food
// Food 1 is tofu, which is dated, and food 2 is beans, which keep. A package is a serving of
// protein.

fn open_with(tofu: Int, use_by: Str, beans: Int) {
  open_twelve_mondays()
  _ = donate(add_food("Tofu", "protein"), tofu, use_by)
  _ = donate(add_food("Beans", "protein"), beans)
}

// The packages that are free, put out and held back.
fn Plan.counts(self, group: Group = :protein) -> (Int, Int, Int) {
  foods = @shelves[Int(group)].foods
  (
    @offer_freely.sum(batch => batch.packages),
    foods.sum(food => food.put_out),
    foods.sum(food => food.held_back),
  )
}

// Each expected household takes its limit, the free food all goes, and a week passes. Returns the
// plan's counts, which has to hold still meanwhile.
fn play_opening(group: Group = :protein) -> (Int, Int, Int) {
  plan = next_plan()
  var foods = copy plan.shelves[Int(group)].foods
  var bag = plan.offer_freely.map(batch => (batch.food_id, batch.packages))
  for size in [1, 1, 1, 2, 2, 3, 3, 4, 5, 6] {
    var wanted: Int = plan.shelves[Int(group)].limits[size - 1]
    for edit food in foods {
      taken = min(wanted, food.put_out)
      if taken > 0 { bag.push((food.food_id, taken)) }
      food.put_out -= taken
      wanted -= taken
    }

    expect visit(size, bag).status() == 201
    bag.clear()
  }

  expect next_plan().counts(group) == plan.counts(group)
  skip_days(7)
  plan.counts(group)
}

test "held-over food that feeds everyone closes the shelf, so that the last opening has as much" {
  with_server(() => {
    open_with(400, "2027-03-25", beans: 100)
    for held_back in [400, 300, 200] { expect play_opening() == (0, 100, held_back) }

    expect plan_at("shelves.1.limits") == "[0,0,0,0,0,0,0,0]"
    expect play_opening() == (100, 0, 100)
    expect play_opening() == (0, 100, 0)
  })
}

test "a shelf with held-over food puts out just what the later openings can spare" {
  with_server(() => {
    open_with(100, "2027-03-10", beans: 400)
    expect shelf_of(:protein).foods.map(food => food.put_out) == [50, 50]
    expect play_opening() == (0, 100, 400)
    expect play_opening() == (50, 50, 300)
    for held_back in [200, 100, 0] { expect play_opening() == (0, 100, held_back) }
  })
}

test "with more in stock, held-over food lowers the limits by less, or not at all" {
  (more, counts) = each((25, (50, 75, 300)), (150, (50, 100, 400)))
  with_server(() => {
    open_with(100, "2027-03-10", beans: 400)
    _ = play_opening()
    _ = donate(2, more)
    expect play_opening() == counts
  })
}

test "if the month's best can't be kept up, today and the later openings get the same" {
  with_server(() => {
    open_with(100, "2027-03-10", beans: 400)
    _ = play_opening()
    expect spoil(2, 80).status() == 201
    expect play_opening() == (50, 30, 240)
  })
}

test "free food that came since the previous opening is a gift on top" {
  with_server(() => {
    open_twelve_mondays()
    _ = donate(add_food("Beans", "protein"), 500)
    expect play_opening() == (0, 100, 400)

    expect spoil(1, 80).status() == 201
    _ = donate(add_food("Tofu", "protein"), 80, "2027-03-10")
    expect play_opening() == (80, 80, 240)
  })
}

test "of one food with one date, only the packages that were here last time are held over" {
  with_server(() => {
    open_with(100, "2027-03-10", beans: 400)
    _ = play_opening()
    expect spoil(2, 80).status() == 201
    _ = coordinator().post(
      "/donations",
      `{"food_id":1,"packages":20,"received_on":"2027-03-02","use_by":"2027-03-10"}`,
    )

    expect next_plan().offer_freely.size == 1
    expect play_opening() == (70, 30, 240)
  })
}

test "beside held-over food, dated food still goes out in time, and nothing goes in its place" {
  (packages, servings, counts) = each((40, 1, (100, 20, 80)), (1, 40, (100, 0, 61)))
  with_server(() => {
    open_with(400, "2027-03-25", beans: 100)
    for _ in 0..3 { _ = play_opening() }

    // The last opening will need 100 servings, which is all that there will be.
    expect spoil(2, 40).status() == 201
    _ = donate(add_food("Ham", "protein", Servings(servings)), packages, "2027-03-30")
    expect next_plan().counts() == counts
  })
}

test "sacks that late families need don't go out in place of a dated ham that's too large" {
  with_server(() => {
    open_twelve_mondays()
    _ = donate(add_food("Beans", "protein"), 500)
    _ = play_opening()
    expect spoil(1, 400).status() == 201

    // The ham sets a pace of 100. But today's part of the sacks is only half of one.
    _ = donate(add_food("Ham", "protein", servings: 200), 1, "2027-03-16")
    _ = donate(add_food("Lentils", "protein", servings: 45), 2)
    expect plan_at("shelves.1.servings_put_out") == "0.00"
  })
}

// ## Late families' part

// What the protein shelf puts out of each food, in order of their names.
fn protein_out() -> List<Int> { shelf_of(:protein).foods.map(food => food.put_out) }

test "with plenty of sacks, the small boxes still last to the month's end" {
  (sacks, boxes, limits) =
    each((20, 50, [1, 1, 1, 1, 2, 2, 2, 2]), (100, 100, [1, 2, 2, 3, 4, 4, 5, 5]))
  with_server(() => {
    open_twelve_mondays()
    _ = donate(add_food("Rice", "grains", servings: 400), sacks)
    _ = donate(add_food("Pasta", "grains", servings: 8), boxes)
    for _ in 0..5 {
      grains = shelf_of(:grains)
      expect grains.foods.map(food => food.put_out) == [boxes / 5, 2]
      expect grains.limits.map(limit => Int(limit)) == limits
      _ = play_opening(:grains)
    }
  })
}

test "a turkey that's too large to go out changes neither how much else does, nor the mix" {
  turkeys = each(1, 0)
  with_server(() => {
    open_twelve_mondays()
    _ = donate(add_food("Peanut butter", "protein", servings: 14), 7)
    _ = donate(add_food("Tuna", "protein"), 50)
    if turkeys > 0 {
      _ = donate(add_food("Turkey", "protein", servings: 200), 1, "2027-03-10")
    }

    for week in 0..5 {
      expect protein_out()[..2] == [1, 10] and plan_at("shelves.1.limits") == "[1,1,1,1,1,2,2,2]"
      free = if week == 1 { turkeys } else { 0 }
      held_back = 46 - 11 * week + if week == 0 { turkeys } else { 0 }
      expect play_opening() == (free, 11, held_back)
    }
  })
}

test "beside dated hams, the cans that have to cover five openings do" {
  with_server(() => {
    open_twelve_mondays()
    _ = donate(add_food("Ham", "protein", servings: 20), 31, "2027-03-10")
    _ = donate(add_food("Tuna", "protein"), 20)
    expect protein_out() == [15, 4] and plan_at("shelves.1.limits") == "[1,1,2,3,3,4,4,5]"
    _ = play_opening()
    for counts in [(16, 0, 16), (0, 5, 11), (0, 5, 6), (0, 6, 0)] {
      expect play_opening() == counts
    }
  })
}

test "a likely donation is taken to come in the shelf's mix of sizes" {
  with_server(() => {
    open_twelve_mondays()
    stock_protein(peanut_butter: 35, beans: 280)
    expect protein_out() == [56, 7]

    expect pledge(2, 70, "2027-03-02").status() == 201
    expect protein_out() == [66, 8]
  })
}
