import keys
import server/scenarios
import ./scenes {
  add_food, coordinator, donate, mondays, open_on, plan_at, spoil, test_keys, visit, with_server,
}

with scenarios, keys.Keys, keys.KeyChecks = test_keys()

test "the plan has limits for each group, and says what to put out" {
  with_server(() => {
    open_on(mondays, households: 10)
    _ = donate(add_food("Rice", "grains", servings: 16), 50)
    _ = donate(add_food("Pasta", "grains", servings: 8), 60, "2028-01-01")
    _ = donate(2, 40)

    expect plan_at("attendance.0")
      == `{"day":"2027-03-01","households":10,"people":28,"by_size":[3,2,2,1,1,1,0,0]}`
    expect plan_at("shelves.0.limits") == "[1,2,3,4,6,7,8,9]"
    expect plan_at("shelves.0.servings_put_out") == "320.00"
    expect plan_at("shelves.0.servings_held_back") == "1280.00"
    expect plan_at("shelves.0.foods.0")
      == `{"food_id":2,"name":"Pasta","put_out":20,"held_back":80}`
    expect plan_at("shelves.0.foods.1") == `{"food_id":1,"name":"Rice","put_out":10,"held_back":40}`
    expect plan_at("shelves.1.limits") == "[0,0,0,0,0,0,0,0]"
  })
}

test "food that won't last is offered freely, given away or discarded, and never held back" {
  with_server(() => {
    open_on(["2027-03-03", "2027-03-10"], households: 10)
    bread = add_food("Bread", "grains")
    for (packages, use_by) in [(1, "02-28"), (2, "03-02"), (3, "03-03"), (4, "03-09")] {
      _ = donate(bread, packages, "2027-{use_by}")
    }

    expect plan_at("discard") == `[{"food_id":1,"name":"Bread","packages":1,"use_by":"2027-02-28"}]`
    expect plan_at("give_away_now.0.packages") == "2"
    expect plan_at("offer_freely.0.packages") == "3" and plan_at("offer_freely.1.packages") == "4"
    expect plan_at("shelves.0.foods") == "[]"
  })
}

test "today's plan holds still as families come, and the next one starts from what they left" {
  with_server(() => {
    open_on(["2027-03-01"], households: 2)
    open_on(mondays[1..])
    _ = donate(add_food("Rice", "grains"), 100)
    morning = coordinator().get("/plan").body

    for _ in 0..3 { _ = visit(2, [(1, 4)]) }
    expect coordinator().get("/plan").body == morning

    expect plan_at("attendance.0", "?after_today=true")
      == `{"day":"2027-03-08","households":3,"people":6,"by_size":[0,3,0,0,0,0,0,0]}`
    expect plan_at("shelves.0.foods.0.held_back", "?after_today=true") == "71"
  })
}

test "the largest visit doesn't stop the plan for the largest crowd" {
  with_server(() => {
    open_on(["2027-03-01"])
    open_on(["2027-03-08"], households: 10_000)
    _ = add_food("Rice", "grains", servings: 10_000)
    for _ in 0..40 { _ = donate(1, 100_000) }
    expect visit(1, List.filled(39, (1, 100_000))).status() == 201

    // A full share for each of 28,400 people is 119.28 packages.
    expect plan_at("shelves.0.foods.0.put_out", "?after_today=true") == "119"
  })
}

test "today's plan still counts what has been taken, even once the rest has spoiled" {
  with_server(() => {
    open_on(mondays, households: 10)
    _ = donate(add_food("Rice", "grains"), 100)
    _ = visit(8, [(1, 10)])
    _ = spoil(1, 90)
    expect plan_at("shelves.0.foods.0") == `{"food_id":1,"name":"Rice","put_out":2,"held_back":8}`
  })
}
