// These tests find the routes by themselves, so they cover any that are added later.
import json
import keys
import server/access_test { Customer }
import server/request_search
import server/scenarios
import ./scenes {
  add_food, add_volunteer, coordinator, donate, open_on, pledge, set_aside, split, spoil, test_keys,
  visit, with_server,
}
import ./servings { Unit }

with scenarios, keys.Keys, keys.KeyChecks = test_keys()

// Leaves a row in every table.
fn stock_pantry(name: Str) {
  food = json.object().put("name", "{name}'s oats").put("group", "grains").put("price", 2)
  package = json.object().put("quantity", 1).put("unit", "lb")
  oats = food.object("package", package).finish()
  food_id = coordinator().post("/foods", oats).int_at("id")
  _ = coordinator().put("/foods/{food_id}", oats)

  open_on(["2027-03-01", "2027-03-08"], households: 3)
  lot_id = donate(food_id, 5, "2027-03-09").int_at("id")
  set_aside(donate(food_id, 2).int_at("id"), "2027-03-22")
  _ = visit(2, [(food_id, 1)])
  _ = spoil(lot_id, 1)
  _ = pledge(food_id, 5, "2027-03-05", percent: 50)
  split("grains", 3)
  _ = coordinator().get("/shopping-list?budget=10")
}

fn set_up_team(name: Str) -> Customer {
  volunteer = add_volunteer(name)
  stock_pantry(name)
  Customer {
    people: [coordinator(), copy volunteer],
    refused: [
      (copy volunteer, "/accounts/*"),
      (copy volunteer, "POST DELETE /openings/*"),
      (copy volunteer, "POST DELETE /pledges/*"),
      (copy volunteer, "PUT /foods/:id"),
      (copy volunteer, "PUT DELETE /lots/:id/set-aside"),
      (copy volunteer, "PUT DELETE /shelves/*"),
      (volunteer, "GET /shopping-list"),
    ],
  }
}

// The access test can't guess a package and a serving that agree, so this shows it one of each
// unit.
fn set_up_with_every_unit(name: Str) -> Customer {
  team = set_up_team(name)
  food_id = add_food("{name}'s soup", "other")
  for unit in Unit.all {
    one = json.object().put("quantity", 1).put("unit", unit)
    soup = json.object().put("name", "{name}'s soup").put("group", "other")
    body = soup.object("package", copy one).object("serving", one).finish()
    expect coordinator().put("/foods/{food_id}", body).status() == 200
  }

  team
}

test "strangers can do nothing, and volunteers can't do the coordinator's part" {
  set_time_limit(5m)
  access_test.run(with_server, set_up_with_every_unit, [:shared("/*")])
}

// A search takes seconds for each seed, even with few requests, so this runs a few long ones.
test "no sequence of requests breaks a rule or the server" {
  set_time_limit(10m)
  request_search.run(with_server, each(1, 2, 3), set_up_team)
}
