import json
import keys
import server/scenarios
import ./scenes {
  add_food, add_volunteer, coordinator, donate, open_on, open_twelve_mondays, plan_at, pledge,
  shelf_of, skip_days, test_keys, with_server,
}

with scenarios, keys.Keys, keys.KeyChecks = test_keys()

// Two openings of 28 people, so a full month of protein is 784 servings.
fn open_with_prices() {
  open_on(["2027-03-01", "2027-03-15", "2027-04-05"], households: 10)
  _ = donate(add_food("Rice", "grains"), 1176)
  for body in [
    `{"name":"Oats","group":"grains","package":{"quantity":2,"unit":"lb"},"price":2.00}`,
    `{"name":"Lentils","group":"protein","package":{"quantity":8,"unit":"piece"},"price":1.50}`,
    `{"name":"Tuna","group":"protein","package":{"quantity":2,"unit":"piece"},"price":1.10}`,
  ] {
    expect coordinator().post("/foods", body).status() == 201
  }
}

test "a small budget goes to the emptiest shelf that has something for sale" {
  with_server(() => {
    open_with_prices()
    list = coordinator().get("/shopping-list?budget=31")
    expect list.json_at("buy")
      == `[{"food_id":3,"name":"Lentils","packages":20,"servings":160.00,"cost":30.00}]`
    expect list.json_at("total") == "30.00" and list.json_at("unspent") == "1.00"
    expect list.json_at("groups.0") == `{"group":"grains","percent_before":50,"percent_after":50}`
    expect list.json_at("groups.1") == `{"group":"protein","percent_before":0,"percent_after":20}`
  })
}

test "the list is for the coordinator, with a budget in whole cents" {
  with_server(() => {
    open_with_prices()
    expect add_volunteer("ann").get("/shopping-list?budget=5").status() == 403
    expect coordinator().get("/shopping-list?budget=0").json_at("buy") == "[]"
    for query in ["", "budget=-1", "budget=1.005"] {
      expect coordinator().get("/shopping-list?{query}").status() == 400
    }
  })
}

// ## Perishable food

fn list_for(budget: Int, after_today: Bool = false) -> ShoppingList {
  reply = coordinator().get("/shopping-list?budget={budget}&after_today={after_today}")
  json.decode<ShoppingList>(reply.body)
}

// The packages of each food, in order of their names.
fn ShoppingList.packages(self) -> Text {
  @buy.map(line => "{line.name} {line.packages}").sorted().join(", ")
}

fn ShoppingList.percents(self, group: Group) -> (Int, Int) {
  (@groups[Int(group)].percent_before, @groups[Int(group)].percent_after)
}

test "bread that keeps no days is bought for one opening, and is free only at that one" {
  with_server(() => {
    open_twelve_mondays()
    bread = add_food("Bread", "grains", servings: 12, price: 1.00, keeps_days: 0)
    expect list_for(1000).packages() == "Bread 98"

    _ = donate(bread, 30)
    all_thirty = `[{"food_id":1,"name":"Bread","packages":30,"use_by":"2027-03-01"}]`
    expect plan_at("offer_freely") == all_thirty and shelf_of(:grains).foods.is_empty()
    expect list_for(1000).packages() == "Bread 68"
    expect plan_at("give_away_now", "?after_today=true") == all_thirty

    skip_days(1)
    expect plan_at("discard") == all_thirty
  })
}

test "a pledge counts only if its food keeps 14 days, and not on the day that it's due" {
  (keeps_days, due_on, before, beans) =
    each((13, "2027-03-02", 40, 294), (14, "2027-03-08", 66, 98))
  with_server(() => {
    open_twelve_mondays()
    _ = donate(add_food("Beans", "protein", servings: 4, price: 1.00), 196)
    eggs = add_food("Eggs", "protein", servings: 12, keeps_days: keeps_days)
    expect pledge(eggs, 98, due_on).status() == 201

    list = list_for(1000)
    expect list.percents(:protein) == (before, 100) and list.packages() == "Beans {beans}"
  })
}

// The beans are a full share for two openings, the pasta for three, and the eggs for three.
fn open_with_eggs_pledged(keeps_days: Int, percent: Int = 100) {
  open_twelve_mondays()
  _ = donate(add_food("Beans", "protein", servings: 4, price: 1.00), 196)
  _ = donate(add_food("Pasta", "grains", servings: 8, price: 1.00), 441)
  eggs = add_food("Eggs", "protein", servings: 12, keeps_days: keeps_days)
  expect pledge(eggs, 98, "2027-03-02", percent).status() == 201
}

test "a pledge that won't last the month still counts, so the money goes to the leaner group" {
  with_server(() => {
    open_with_eggs_pledged(keeps_days: 21)
    list = list_for(50)
    expect list.packages() == "Pasta 50"
    expect list.percents(:protein) == (100, 100) and list.percents(:grains) == (60, 66)
    expect list_for(1000).packages() == "Pasta 294"
    expect coordinator().get("/plan").int_at("shelves.1.foods.0.put_out") == 39
  })
}

test "a pledge counts only for the openings that it reaches, and only if it's likely" {
  (keeps_days, percent, before, beans) = each((14, 100, 66, 98), (21, 49, 40, 294))
  with_server(() => {
    open_with_eggs_pledged(keeps_days, percent)
    list = list_for(1000)
    expect list.packages() == "Beans {beans}, Pasta 294" and list.total == Money(beans + 294)
    expect list.percents(:protein) == (before, 100)
  })
}

test "a pledge that's due before the next opening counts toward that one too" {
  with_server(() => {
    open_with_eggs_pledged(keeps_days: 21)
    expect list_for(0, after_today: true).percents(:protein) == (100, 100)
  })
}

test "weekly pledges of yogurt make a full month of dairy" {
  with_server(() => {
    open_twelve_mondays()
    yogurt = add_food("Yogurt", "dairy", servings: 4, keeps_days: 14)
    _ = add_food("Dry milk", "dairy", servings: 8, price: 2.00)
    _ = donate(yogurt, 147)
    for day in ["02", "09", "16", "23"] {
      expect pledge(yogurt, 147, "2027-03-{day}").status() == 201
    }

    list = list_for(1000)
    expect list.buy.is_empty() and list.percents(:dairy) == (100, 100)
  })
}
