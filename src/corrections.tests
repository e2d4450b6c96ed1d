// What correcting a food does to its stock, and to the plan.
import keys
import server/scenarios
import ./scenes {
  add_food, coordinator, donate, food_body, mondays, open_on, open_twelve_mondays, plan_at,
  shelf_of, test_keys, visit, with_server,
}

with scenarios, keys.Keys, keys.KeyChecks = test_keys()

const fresh_milk: Str =
  `{"name":"Milk","group":"dairy","package":{"quantity":1,"unit":"piece"},"keeps_days":3}`

test "correcting how long a food keeps redates its stock, unless that has its own date" {
  with_server(() => {
    open_on(mondays, households: 10)
    _ = donate(add_food("Milk", "dairy"), 100)
    _ = donate(1, 30, "2027-03-08")

    expect coordinator().put("/foods/1", fresh_milk).status() == 200
    expect plan_at("offer_freely")
      == `[{"food_id":1,"name":"Milk","packages":100,"use_by":"2027-03-04"}]`
    expect plan_at("shelves.4.foods.0.held_back") == "15"
  })
}

test "a correction that gives no keeps_days leaves spoiled milk to be discarded" {
  with_server(() => {
    open_on(mondays, households: 10)
    milk = `{"name":"Milk","group":"dairy","package":{"quantity":1,"unit":"gallon"},FIELDS}`
    _ = coordinator().post("/foods", milk.replace("FIELDS", `"keeps_days":10`))
    _ = coordinator().post("/donations", `{"food_id":1,"packages":50,"received_on":"2027-02-10"}`)

    for fields in [`"price":3.50`, `"price":3.50,"keeps_days":null`] {
      corrected = coordinator().put("/foods/1", milk.replace("FIELDS", fields))
      expect plan_at("discard")
        == `[{"food_id":1,"name":"Milk","packages":50,"use_by":"2027-02-20"}]`
      expect plan_at("shelves.4.foods") == "[]"
      expect corrected.json_at("price") == "3.50" and corrected.int_at("keeps_days") == 10
    }

    // The price is still replaced, so leaving it out removes it.
    expect coordinator().put("/foods/1", milk.replace("FIELDS", `"keeps_days":30`)).body
      == `{"id":1,"name":"Milk","group":"dairy","servings":16.00,"keeps_days":30}`
    expect coordinator().get("/lots").text_at("items.0.use_by") == "2027-03-12"

    _ = coordinator().put("/foods/1", milk.replace("FIELDS", `"keeps_days":3650`))
    expect coordinator().get("/lots").text_at("items.0.use_by") == "2037-02-07"
  })
}

test "food that turns out to have expired is discarded, apart from what has gone today" {
  with_server(() => {
    open_on(mondays, households: 10)
    _ = add_food("Milk", "dairy")
    _ = coordinator().post("/donations", `{"food_id":1,"packages":10,"received_on":"2027-02-01"}`)
    _ = visit(2, [(1, 4)])

    expect coordinator().put("/foods/1", fresh_milk).status() == 200
    expect plan_at("discard.0.packages") == "6" and plan_at("shelves.4.foods") == "[]"
  })
}

test "a food that's corrected to another group takes its stock to that shelf" {
  with_server(() => {
    open_twelve_mondays()
    _ = donate(add_food("Beans", "grains", servings: 3.5), 140)
    corrected = food_body("Beans", "protein", servings: 3.5)
    expect coordinator().put("/foods/1", corrected).status() == 200

    stock = coordinator().get("/stock")
    expect stock.json_at("0") == `{"group":"grains","packages":0,"servings":0.00}`
    expect stock.json_at("1") == `{"group":"protein","packages":140,"servings":490.00}`
    expect shelf_of(:grains).foods.is_empty()
    expect shelf_of(:protein).foods.map(food => food.put_out) == [28]
    expect shelf_of(:protein).limits == [1, 2, 3, 4, 5, 6, 7, 8]
  })
}

test "a correction that leaves out the serving goes back to the usual one" {
  with_server(() => {
    jar = `{"name":"Peanut butter","group":"protein","package":{"quantity":16,"unit":"oz"}}`
    with_serving = jar.replace("}}", `},"serving":{"quantity":2,"unit":"oz"}}`)
    _ = donate(coordinator().post("/foods", with_serving).int_at("id"), 30)
    expect coordinator().get("/stock").json_at("1.servings") == "240.00"

    expect coordinator().put("/foods/1", jar).json_at("servings") == "5.33"
    expect coordinator().get("/stock").json_at("1.servings") == "159.90"
  })
}
