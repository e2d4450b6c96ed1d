// Food that was here at the previous opening and is now free, and what it does to a shelf (rule 9).
import keys
import server/scenarios
import ./servings { Servings }
import ./scenes {
  add_food, coordinator, donate, next_plan, open_twelve_mondays, package_counts, plan_at,
  play_opening, shelf_of, spoil, test_keys, with_server,
}

with scenarios, keys.Keys, keys.KeyChecks = test_keys()

// Food 1 is tofu, which is dated, and food 2 is beans, which keep. A package is a serving of
// protein.
fn open_with(tofu: Int, use_by: Str, beans: Int) {
  open_twelve_mondays()
  _ = donate(add_food("Tofu", "protein"), tofu, use_by)
  _ = donate(add_food("Beans", "protein"), beans)
}

test "held-over food that feeds everyone closes the shelf, so that the last opening has as much" {
  with_server(() => {
    open_with(400, "2027-03-25", beans: 100)
    for held_back in [400, 300, 200] { expect play_opening() == (0, 100, held_back) }

    expect plan_at("shelves.1.limits") == "[0,0,0,0,0,0,0,0]"
    expect play_opening() == (100, 0, 100)
    expect play_opening() == (0, 100, 0)
  })
}

test "a shelf with held-over food puts out just what the later openings can spare" {
  with_server(() => {
    open_with(100, "2027-03-10", beans: 400)
    expect shelf_of(:protein).foods.map(food => food.put_out) == [50, 50]
    expect play_opening() == (0, 100, 400)
    expect play_opening() == (50, 50, 300)
    for held_back in [200, 100, 0] { expect play_opening() == (0, 100, held_back) }
  })
}

test "with more in stock, held-over food lowers the limits by less, or not at all" {
  (more, counts) = each((25, (50, 75, 300)), (150, (50, 100, 400)))
  with_server(() => {
    open_with(100, "2027-03-10", beans: 400)
    _ = play_opening()
    _ = donate(2, more)
    expect play_opening() == counts
  })
}

test "if the month's best can't be kept up, today and the later openings get the same" {
  with_server(() => {
    open_with(100, "2027-03-10", beans: 400)
    _ = play_opening()
    expect spoil(2, 80).status() == 201
    expect play_opening() == (50, 30, 240)
  })
}

test "free food that came since the previous opening is a gift on top" {
  with_server(() => {
    open_twelve_mondays()
    _ = donate(add_food("Beans", "protein"), 500)
    expect play_opening() == (0, 100, 400)

    expect spoil(1, 80).status() == 201
    _ = donate(add_food("Tofu", "protein"), 80, "2027-03-10")
    expect play_opening() == (80, 80, 240)
  })
}

test "of one food with one date, only the packages that were here last time are held over" {
  with_server(() => {
    open_with(100, "2027-03-10", beans: 400)
    _ = play_opening()
    expect spoil(2, 80).status() == 201
    _ = coordinator().post(
      "/donations",
      `{"food_id":1,"packages":20,"received_on":"2027-03-02","use_by":"2027-03-10"}`,
    )

    expect next_plan().offer_freely.size == 1
    expect play_opening() == (70, 30, 240)
  })
}

test "beside held-over food, dated food still goes out in time, and nothing goes in its place" {
  (packages, servings, counts) = each((40, 1, (100, 20, 80)), (1, 40, (100, 0, 61)))
  with_server(() => {
    open_with(400, "2027-03-25", beans: 100)
    for _ in 0..3 { _ = play_opening() }

    // The last opening will need 100 servings, which is all that there will be.
    expect spoil(2, 40).status() == 201
    _ = donate(add_food("Ham", "protein", Servings(servings)), packages, "2027-03-30")
    expect package_counts(next_plan()) == counts
  })
}

test "sacks that late families need don't go out in place of a dated ham that's too large" {
  with_server(() => {
    open_twelve_mondays()
    _ = donate(add_food("Beans", "protein"), 500)
    _ = play_opening()
    expect spoil(1, 400).status() == 201

    // The ham sets a pace of 100. But today's part of the sacks is only half of one.
    _ = donate(add_food("Ham", "protein", servings: 200), 1, "2027-03-16")
    _ = donate(add_food("Lentils", "protein", servings: 45), 2)
    expect plan_at("shelves.1.servings_put_out") == "0.00"
  })
}
