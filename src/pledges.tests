import json
import keys
import server/scenarios
import ./scenes {
  add_food, add_volunteer, coordinator, donate, mondays, open_on, open_twelve_mondays, plan_at,
  pledge, shelf_of, skip_days, test_keys, visit, with_server,
}

with scenarios, keys.Keys, keys.KeyChecks = test_keys()

fn open_on_wednesdays() {
  open_on(["2027-03-03", "2027-03-10", "2027-03-17", "2027-03-24", "2027-03-31"], households: 10)
  _ = add_food("Rice", "grains", servings: 2)
}

fn rice_put_out() -> Int {
  coordinator().get("/plan").int_at("shelves.0.foods.0.put_out")
}

test "a pledge frees stock by as much as it's likely, until it's withdrawn" {
  with_server(() => {
    open_on_wednesdays()
    _ = donate(1, 100)
    id = pledge(1, 100, "2027-03-20", 50).int_at("id")
    expect rice_put_out() == 30
    expect coordinator().get("/plan").json_at("shelves.0.servings_hoped_for") == "100.00"

    expect coordinator().delete("/pledges/{id}").status() == 204
    expect rice_put_out() == 20
  })
}

// The protein shelf's servings that are put out, and that are hoped for.
fn protein_out_and_hoped() -> (Text, Text) {
  plan = coordinator().get("/plan")
  (plan.json_at("shelves.1.servings_put_out"), plan.json_at("shelves.1.servings_hoped_for"))
}

test "a pledge that's under 50% likely is listed, but counts for nothing" {
  percent = each(20, 49)
  with_server(() => {
    open_twelve_mondays()
    _ = donate(add_food("Beans", "protein", price: 1.00), 200)
    shopping_list = coordinator().get("/shopping-list?budget=50").body

    id = pledge(1, 5000, "2027-03-05", percent).int_at("id")
    expect protein_out_and_hoped() == ("40.00", "0.00")
    expect coordinator().get("/shopping-list?budget=50").body == shopping_list
    expect coordinator().get("/pledges").int_at("items.0.percent_likely") == percent

    _ = coordinator().delete("/pledges/{id}")
    _ = pledge(1, 200, "2027-03-05", 50)
    expect protein_out_and_hoped() == ("60.00", "100.00")
  })
}

test "even a sure pledge that's due first puts nothing on the shelf" {
  with_server(() => {
    open_on_wednesdays()
    _ = pledge(1, 5000, "2027-03-02", 100)
    expect coordinator().get("/plan").json_at("shelves.0.limits") == "[0,0,0,0,0,0,0,0]"

    open_on(["2027-03-01"])
    expect visit(1, [(1, 1)]).text_at("code") == "not_enough"
  })
}

test "a pledge that doesn't come stops counting on its day" {
  with_server(() => {
    open_on_wednesdays()
    _ = donate(1, 100)
    _ = pledge(1, 100, "2027-03-02", 100)
    expect rice_put_out() == 40 and coordinator().get("/pledges").int_at("items.size") == 1

    skip_days(1)
    expect rice_put_out() == 20 and coordinator().get("/pledges").int_at("items.size") == 0
  })
}

test "a pledge isn't counted on for the openings that its food won't last to" {
  with_server(() => {
    open_on_wednesdays()
    _ = donate(1, 100)
    bread = add_food("Bread", "grains", servings: 2, keeps_days: 14)
    expect pledge(bread, 9000, "2027-03-02").status() == 201

    // The last three openings will have only the rice, which is 200 of the 3,528 servings they
    // need.
    expect rice_put_out() == 20
    expect coordinator().get("/shopping-list?budget=0").int_at("groups.0.percent_before") == 5
  })
}

test "a pledge of large packages can send out all the small ones" {
  with_server(() => {
    open_twelve_mondays()
    _ = donate(add_food("Pasta", "grains", servings: 8), 50)
    expect plan_at("shelves.0.foods.0.put_out") == "10"

    expect pledge(add_food("Rice", "grains", servings: 400), 4, "2027-03-02").status() == 201
    expect plan_at("shelves.0.foods.0.put_out") == "50"
    expect shelf_of(:grains).limits == [2, 4, 5, 7, 9, 10, 12, 13]
  })
}

test "only the coordinator makes pledges, and only for days to come" {
  with_server(() => {
    open_on_wednesdays()
    expect pledge(1, 1, "2027-03-02", 50, by: add_volunteer("ann")).status() == 403
    expect pledge(1, 1, "2027-03-01", 50).status() == 400
    expect pledge(1, 1, "2027-03-02", 101).status() == 400
  })
}

test "a regular donor is counted on, but not purchases or food that spoils in days" {
  with_server(() => {
    open_on(mondays, households: 10)
    _ = add_food("Rice", "grains")
    for month in ["01", "02"] {
      lot = json.object().put("food_id", 1).put("packages", 100)
      _ = coordinator()
        .post("/donations", (copy lot).put("received_on", "2027-{month}-10").finish())

      earlier = lot.put("received_on", "2027-{month}-03")
      _ = coordinator().post("/purchases", (copy earlier).put("cost", 50).finish())
      _ = coordinator().post("/donations", earlier.put("use_by", "2027-{month}-06").finish())
    }

    expect plan_at("shelves.0.servings_hoped_for") == "100.00"
    expect plan_at("shelves.0.servings_put_out") == "100.00"
  })
}
