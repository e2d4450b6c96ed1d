// Whole months on the server, in which the last families get a choice like the first ones'.
import keys
import server/scenarios
import ./samples
import ./scenes {
  add_food, coordinator, donate, mondays, open_on, open_twelve_mondays, plan_at, play_opening,
  pledge, shelf_of, skip_days, stock_protein, test_keys, visit, with_server,
}

with scenarios, keys.Keys, keys.KeyChecks = test_keys()

// ## The pace (rule 4)

// A household of one and a household of three come each week, and take their limits of food 1.
// Returns what the larger one got each time.
fn serve_weeks(weeks: Int) -> List<Int> {
  var got = List<Int>()
  for _ in 0..weeks {
    plan = coordinator().get("/plan")
    for size in [1, 3] {
      limit = plan.int_at("shelves.0.limits.{size - 1}")
      expect visit(size, if limit > 0 { [(1, limit)] } else { [] }).status() == 201
    }

    got.push(plan.int_at("shelves.0.limits.2"))
    skip_days(7)
  }

  got
}

fn open_for_regulars() {
  open_on(List.filled_by(15, week => "{samples.day(7 * week - 6)}"))
  for size in [1, 3] { _ = visit(size, [], day: "2027-02-22") }
  _ = add_food("Rice", "grains")
}

test "after a food drive, the month's last families get as much as its first" {
  with_server(() => {
    open_for_regulars()
    _ = donate(1, 200)
    expect serve_weeks(5) == [30, 30, 30, 30, 30]
  })
}

test "one week when families take little doesn't lower the weeks after it" {
  with_server(() => {
    open_for_regulars()
    _ = donate(1, 200)
    expect serve_weeks(1) == [30]
    for size in [1, 3] { _ = visit(size, [(1, 1)]) }
    skip_days(7)
    expect serve_weeks(3) == [30, 30, 30]
  })
}

test "a household of 12 counts as 8 people, when later openings are matched to its own" {
  with_server(() => {
    open_on(mondays)
    _ = donate(add_food("Rice", "grains"), 200)
    _ = visit(12, [(1, 40)])
    expect plan_at("shelves.0.limits.7", "?after_today=true") == "40"
  })
}

test "a drive late in the month isn't all gone by its end" {
  with_server(() => {
    open_for_regulars()
    skip_days(21)
    _ = donate(1, 200)
    expect serve_weeks(6) == [30, 30, 18, 18, 18, 18]
  })
}

test "a feast of free food doesn't set the pace for the rest of the month" {
  with_server(() => {
    open_for_regulars()
    _ = donate(1, 200)
    _ = donate(add_food("Bread", "grains"), 100, "2027-03-02")
    _ = visit(1, [(2, 25)])
    _ = visit(3, [(2, 75)])
    expect plan_at("shelves.0.foods.0.put_out", "?after_today=true") == "40"
  })
}

// ## The caps (rule 14)

// What the protein shelf puts out of each food, in order of their names.
fn protein_out() -> List<Int> { shelf_of(:protein).foods.map(food => food.put_out) }

test "with plenty of sacks, the small boxes still last to the month's end" {
  (sacks, boxes, limits) =
    each((20, 50, [1, 1, 1, 1, 2, 2, 2, 2]), (100, 100, [1, 2, 2, 3, 4, 4, 5, 5]))
  with_server(() => {
    open_twelve_mondays()
    _ = donate(add_food("Rice", "grains", servings: 400), sacks)
    _ = donate(add_food("Pasta", "grains", servings: 8), boxes)
    for _ in 0..5 {
      grains = shelf_of(:grains)
      expect grains.foods.map(food => food.put_out) == [boxes / 5, 2]
      expect grains.limits.map(limit => Int(limit)) == limits
      _ = play_opening(:grains)
    }
  })
}

test "a turkey that's too large to go out changes neither how much else does, nor the mix" {
  turkeys = each(1, 0)
  with_server(() => {
    open_twelve_mondays()
    _ = donate(add_food("Peanut butter", "protein", servings: 14), 7)
    _ = donate(add_food("Tuna", "protein"), 50)
    if turkeys > 0 {
      _ = donate(add_food("Turkey", "protein", servings: 200), 1, "2027-03-10")
    }

    for week in 0..5 {
      expect protein_out()[..2] == [1, 10] and plan_at("shelves.1.limits") == "[1,1,1,1,1,2,2,2]"
      free = if week == 1 { turkeys } else { 0 }
      held_back = 46 - 11 * week + if week == 0 { turkeys } else { 0 }
      expect play_opening() == (free, 11, held_back)
    }
  })
}

test "beside dated hams, the cans that have to cover five openings do" {
  with_server(() => {
    open_twelve_mondays()
    _ = donate(add_food("Ham", "protein", servings: 20), 31, "2027-03-10")
    _ = donate(add_food("Tuna", "protein"), 20)
    expect protein_out() == [15, 4] and plan_at("shelves.1.limits") == "[1,1,2,3,3,4,4,5]"
    _ = play_opening()
    for counts in [(16, 0, 16), (0, 5, 11), (0, 5, 6), (0, 6, 0)] {
      expect play_opening() == counts
    }
  })
}

test "a likely donation is taken to come in the shelf's mix of sizes" {
  with_server(() => {
    open_twelve_mondays()
    stock_protein(peanut_butter: 35, beans: 280)
    expect protein_out() == [56, 7]

    expect pledge(2, 70, "2027-03-02").status() == 201
    expect protein_out() == [66, 8]
  })
}
