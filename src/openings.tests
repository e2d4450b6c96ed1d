import keys
import server/scenarios
import ./samples
import ./scenes {
  add_food, add_volunteer, coordinator, donate, mondays, next_plan, open_on, plan_at, skip_days,
  test_keys, with_server,
}

with scenarios, keys.Keys, keys.KeyChecks = test_keys()

test "the calendar lists the openings from today on, in order" {
  with_server(() => {
    open_on(["2027-03-08", "2027-02-22", "2027-03-01", "2027-03-08"])
    open_on(["2027-03-08"], households: 40)
    expect coordinator().get("/openings").json_at("items")
      == `[{"day":"2027-03-01"},{"day":"2027-03-08","expected_households":40}]`
    expect coordinator().get("/openings?from=2027-02-01").int_at("items.size") == 3
  })
}

test "only the coordinator changes the calendar" {
  with_server(() => {
    ann = add_volunteer("ann")
    open_on(["2027-03-08"])
    expect ann.post("/openings", `{"days":["2027-03-09"]}`).status() == 403
    expect ann.delete("/openings/2027-03-08").status() == 403
    expect coordinator().delete("/openings/2027-03-08").status() == 204
    expect coordinator().delete("/openings/2027-03-08").status() == 404
  })
}

// ## What the calendar does to a plan

test "a plan needs an opening, and some idea of who will come" {
  with_server(() => {
    expect plan_at("code") == `"no_opening"`
    open_on(mondays)
    expect plan_at("code") == `"no_attendance"`
  })
}

fn households_expected(after_today: Bool = false) -> List<Int> {
  next_plan(after_today).attendance.map(each => each.households)
}

test "until a visit is recorded, the first opening's estimate stands for the later ones" {
  (days, after_today) = each((0, true), (2, false))
  query = "after_today={after_today}"
  with_server(() => {
    open_on(List.filled_by(12, week => "{samples.day(1 + 7 * week)}"))
    open_on(["2027-03-01"], households: 30)
    skip_days(days)
    expect coordinator().get("/signs?{query}").status() == 200
    expect coordinator().get("/shopping-list?budget=50&{query}").status() == 200
    expect plan_at("day", "?{query}") == `"2027-03-08"`
    expect households_expected(after_today) == [30; 5]

    open_on(["2027-03-22"], households: 12)
    expect households_expected(after_today) == [12; 5]
  })
}

type Daily = Int where -50 <= it <= 80

test "with no visits, a plan goes by the calendar's nearest estimate, however far off that is" (
  estimates: [(Daily, Households?); 3],
) {
  with_server(() => {
    open_on(List.filled_by(131, at => "{samples.day(at - 50)}"))
    given = Map.of_pairs(estimates.filter_map(((number, count)) => (number, Int(try count))))
    for number, count in given { open_on(["{samples.day(number)}"], count) }

    days = given.keys().sorted()
    if (days.first_where(number => number >= 1) else days.last()) is some(nearest) {
      expect households_expected()
        == List.filled_by(31, at => given.get(at + 1) else given[nearest])
    } else {
      expect plan_at("code") == `"no_attendance"`
    }
  })
}

test "an opening in a mistyped year still has a plan" {
  with_server(() => {
    open_on(["2999-12-31"], households: 10)
    _ = donate(add_food("Rice", "grains"), 100)
    expect plan_at("day") == `"2999-12-31"` and plan_at("shelves.0.foods.0.put_out") == "20"
  })
}

test "where the calendar ends, food is held back for a day that's only a guess" {
  with_server(() => {
    open_on(["2027-03-01"], households: 10)
    _ = donate(add_food("Bread", "grains"), 100, "2027-03-10")
    expect plan_at("reopens_on") == `"2027-03-08"`
      and plan_at("shelves.0.foods.0.held_back") == "50"
    expect plan_at("reopens_on_is_guess") == "true"

    open_on(["2027-03-15"], households: 10)
    expect plan_at("offer_freely.0.packages") == "100"
    expect plan_at("reopens_on_is_guess") == "false"
    expect plan_at("reopens_on_is_guess", "?after_today=true") == "true"
  })
}

test "one far-off date stops the calendar from being continued" {
  with_server(() => {
    open_on(mondays[..3], households: 10)
    _ = donate(add_food("Cans", "protein"), 500)
    expect plan_at("shelves.1.foods.0.put_out") == "100"

    open_on(["2027-11-22"], households: 10)
    expect next_plan().attendance.map(each => "{each.day}") == mondays[..3]
    expect plan_at("shelves.1.foods.0.put_out") == "166"
  })
}
