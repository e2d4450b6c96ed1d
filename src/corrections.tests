// What correcting a food does to its stock, and to the plan.
import keys
import server/scenarios
import ./scenes {
  add_food, coordinator, donate, mondays, open_on, plan_at, test_keys, visit, with_server,
}

with scenarios, keys.Keys, keys.KeyChecks = test_keys()

const fresh_milk: Str =
  `{"name":"Milk","group":"dairy","package":{"quantity":1,"unit":"piece"},"keeps_days":3}`

test "correcting how long a food keeps redates its stock, unless that has its own date" {
  with_server(() => {
    open_on(mondays, households: 10)
    _ = donate(add_food("Milk", "dairy"), 100)
    _ = donate(1, 30, "2027-03-08")

    expect coordinator().put("/foods/1", fresh_milk).status() == 200
    expect plan_at("offer_freely")
      == `[{"food_id":1,"name":"Milk","packages":100,"use_by":"2027-03-04"}]`
    expect plan_at("shelves.4.foods.0.held_back") == "15"
  })
}

test "a correction that gives no keeps_days leaves spoiled milk to be discarded" {
  with_server(() => {
    open_on(mondays, households: 10)
    milk = `{"name":"Milk","group":"dairy","package":{"quantity":1,"unit":"gallon"},FIELDS}`
    _ = coordinator().post("/foods", milk.replace("FIELDS", `"keeps_days":10`))
    _ = coordinator().post("/donations", `{"food_id":1,"packages":50,"received_on":"2027-02-10"}`)

    for fields in [`"price":3.50`, `"price":3.50,"keeps_days":null`] {
      corrected = coordinator().put("/foods/1", milk.replace("FIELDS", fields))
      expect plan_at("discard")
        == `[{"food_id":1,"name":"Milk","packages":50,"use_by":"2027-02-20"}]`
      expect plan_at("shelves.4.foods") == "[]"
      expect corrected.json_at("price") == "3.50" and corrected.int_at("keeps_days") == 10
    }

    // The price is still replaced, so leaving it out removes it.
    expect coordinator().put("/foods/1", milk.replace("FIELDS", `"keeps_days":30`)).body
      == `{"id":1,"name":"Milk","group":"dairy","servings":16.00,"keeps_days":30}`
    expect coordinator().get("/lots").text_at("items.0.use_by") == "2027-03-12"

    _ = coordinator().put("/foods/1", milk.replace("FIELDS", `"keeps_days":3650`))
    expect coordinator().get("/lots").text_at("items.0.use_by") == "2037-02-07"
  })
}

test "food that turns out to have expired is discarded, apart from what has gone today" {
  with_server(() => {
    open_on(mondays, households: 10)
    _ = add_food("Milk", "dairy")
    _ = coordinator().post("/donations", `{"food_id":1,"packages":10,"received_on":"2027-02-01"}`)
    _ = visit(2, [(1, 4)])

    expect coordinator().put("/foods/1", fresh_milk).status() == 200
    expect plan_at("discard.0.packages") == "6" and plan_at("shelves.4.foods") == "[]"
  })
}
