import keys
import server/scenarios
import ./scenes { add_food, add_volunteer, coordinator, donate, open_on, test_keys, with_server }

with scenarios, keys.Keys, keys.KeyChecks = test_keys()

// Two openings of 28 people, so a full month of protein is 784 servings.
fn open_with_prices() {
  open_on(["2027-03-01", "2027-03-15", "2027-04-05"], households: 10)
  _ = donate(add_food("Rice", "grains"), 1176)
  for body in [
    `{"name":"Oats","group":"grains","package":{"quantity":2,"unit":"lb"},"price":2.00}`,
    `{"name":"Lentils","group":"protein","package":{"quantity":8,"unit":"piece"},"price":1.50}`,
    `{"name":"Tuna","group":"protein","package":{"quantity":2,"unit":"piece"},"price":1.10}`,
  ] {
    expect coordinator().post("/foods", body).status() == 201
  }
}

test "a small budget goes to the emptiest shelf that has something for sale" {
  with_server(() => {
    open_with_prices()
    list = coordinator().get("/shopping-list?budget=31")
    expect list.json_at("buy")
      == `[{"food_id":3,"name":"Lentils","packages":20,"servings":160.00,"cost":30.00}]`
    expect list.json_at("total") == "30.00" and list.json_at("unspent") == "1.00"
    expect list.json_at("groups.0") == `{"group":"grains","percent_before":50,"percent_after":50}`
    expect list.json_at("groups.1") == `{"group":"protein","percent_before":0,"percent_after":20}`
  })
}

test "the list is for the coordinator, with a budget in whole cents" {
  with_server(() => {
    open_with_prices()
    expect add_volunteer("ann").get("/shopping-list?budget=5").status() == 403
    expect coordinator().get("/shopping-list?budget=0").json_at("buy") == "[]"
    for query in ["", "budget=-1", "budget=1.005"] {
      expect coordinator().get("/shopping-list?{query}").status() == 400
    }
  })
}
