import json
import keys
import tasks
import server/db
import server/scenarios { checkpoint, wait }
import server/test_db
import ./scenes {
  add_food, add_volunteer, coordinator, donate, open_on, open_twelve_mondays, remaining, skip_days,
  spoil, test_keys, visit, with_server,
}

with scenarios, keys.Keys, keys.KeyChecks = test_keys()

// Opens today, with this many packages of food 1.
fn open_with_beans(packages: Int) {
  open_on(["2027-03-01"])
  _ = donate(add_food("Beans", "protein"), packages)
}

test "a visit takes what expires soonest, and never what has expired" {
  with_server(() => {
    open_with_beans(5)
    for use_by in ["2027-06-01", "2027-02-28", "2027-03-01"] { _ = donate(1, 2, use_by) }

    expect visit(3, [(1, 3)]).status() == 201 and remaining() == [5, 1, 2, 0]
    expect visit(3, [(1, 7)]).text_at("code") == "not_enough"
    expect visit(3, [(1, 2), (1, 4)]).status() == 201 and remaining() == [0, 0, 2, 0]
  })
}

test "a refused visit takes nothing" {
  with_server(() => {
    open_with_beans(5)
    expect visit(2, [(1, 3), (1, 3)]).status() == 409
    expect visit(2, [(1, 3), (9, 1)]).status() == 404
    expect visit(0, [(1, 3)]).status() == 400
    expect remaining() == [5] and coordinator().get("/visits").int_at("items.size") == 0
  })
}

test "a visit is on a day that the pantry has opened, which then stays on the calendar" {
  with_server(() => {
    open_on(["2027-02-22", "2027-03-08"])
    expect visit(2, []).text_at("code") == "not_open"
    expect visit(2, [], day: "2027-03-08").status() == 400
    expect visit(2, [], day: "2027-02-22").status() == 201
    expect coordinator().delete("/openings/2027-02-22").text_at("code") == "has_visits"
  })
}

test "the visits of one day are listed, which is today unless another is asked for" {
  with_server(() => {
    open_twelve_mondays()
    _ = visit(2, [])
    skip_days(7)
    _ = visit(5, [])

    expect coordinator().get("/visits").json_at("items")
      == `[{"id":2,"day":"2027-03-08","household_size":5}]`
    expect coordinator().get("/visits?day=2027-03-01").json_at("items")
      == `[{"id":1,"day":"2027-03-01","household_size":2}]`
  })
}

test "a visit holds nothing that could identify a household" {
  with_server(() => {
    open_with_beans(5)
    named = `{"household_size":2,"items":[],"name":"Smith"}`
    expect coordinator().post("/visits", named).status() == 400

    _ = visit(2, [(1, 1)])
    expect test_db.rows("select to_json(visit) from visit")
      == [[`{"id":1,"day":"2027-03-01","household_size":2}`]]
  })
}

test "the only rows that refer to a visit are its takings, which hold just the food" {
  with_server(() => {
    open_with_beans(5)
    _ = add_volunteer("ann")
      .post("/visits", `{"household_size":2,"items":[{"food_id":1,"packages":1}]}`)
    expect test_db.rows(
      "select conrelid::regclass from pg_constraint where confrelid = 'visit'::regclass"
    ) == [["taking"]]
    expect test_db.rows("select to_json(taking) from taking")
      == [[`{"id":1,"visit_id":1,"lot_id":1,"packages":1}`]]
  })
}

const not_digits = ascii_set_where(c => not c.is_digit())

test "nothing about a household is logged, even when its visit is refused" {
  with_server(() => {
    open_with_beans(9999)
    since = checkpoint()
    expect visit(47, [(1, 7391)]).status() == 201
    expect coordinator().post("/visits", `{"household_size":2,"items":[],"name":"Smith"}`).status()
      == 400

    expect since.was_logged("POST /visits")
    expect since.places_reached("Smith").is_empty()
    expect not since.was_logged("household_size")
    expect since.log_lines().all(line => not line.split_in(not_digits).has("7391"))
  })
}

test "who recorded a visit, and when, is kept for a retry for only a day" {
  with_server(() => {
    open_with_beans(5)
    ann = add_volunteer("ann").with_header("idempotency-key", "k")
    _ = ann.post("/visits", `{"household_size":2,"items":[]}`)
    expect test_db.rows("select who from acted_once") == [["2"]]

    skip_days(1)
    wait(2h)
    expect test_db.rows("select who from acted_once").is_empty()
  })
}

test "undoing a visit puts its food back, once" {
  with_server(() => {
    open_with_beans(5)
    _ = donate(1, 2, "2027-06-01")
    id = visit(2, [(1, 4)]).int_at("id")
    statuses = tasks.map_index(2, _ => coordinator().delete("/visits/{id}").status())
    expect statuses.sorted() == [204, 404] and remaining() == [5, 2]
  })
}

test "when volunteers record the last packages at once, none goes out twice" {
  with_server(() => {
    open_with_beans(5)
    statuses = tasks.map_index(4, at => match at {
      0 => spoil(1, 2).status()
      else => visit(1, [(1, 2)]).status()
    })

    expect statuses.sorted() == [201, 201, 409, 409] and remaining() == [1]
  })
}

// Postgres's code for a deadlock. It takes a second to notice each, and other visits pile up.
const deadlock: Str = "40P01"

test "two visits that list the same foods in opposite orders don't block each other" {
  with_server(() => {
    open_with_beans(5)
    _ = donate(add_food("Rice", "grains"), 5)
    since = checkpoint()
    statuses = tasks.map_index(2, at => visit(2, [(1 + at, 1), (2 - at, 1)]).status())
    expect statuses == [201, 201] and remaining() == [3, 3]
    expect not since.was_logged(deadlock)
  })
}

type OneOfThree = Int where 1 <= it <= 3

// A visit that's recorded late takes a food's lots in another order.
data Bag { items: [(OneOfThree, OneOfThree); 3], is_late: Bool }

fn Bag.record(self) -> Int {
  items = @items.map(((food_id, packages)) => (Int(food_id), Int(packages)))
  visit(2, items, if @is_late { "2027-02-22" } else { "2027-03-01" }).int_at("id")
}

test "whatever volunteers record and undo at once, it's all done without a deadlock" (
  bags: [(Bag, Bool); 4],
) {
  set_time_limit(5m)
  with_server(() => {
    open_on(["2027-02-22", "2027-03-01"])
    for name in ["Beans", "Lentils", "Tuna"] {
      food_id = add_food(name, "protein")
      lot = json.object().put("food_id", food_id).put("packages", 40)
      _ = coordinator().post("/donations", lot.put("received_on", "2027-02-01").finish())
      _ = donate(food_id, 2, "2027-06-01")
    }

    mistakes = bags.map(((bag, is_mistake)) => if is_mistake { some(bag.record()) } else { none })
    since = checkpoint()
    _ = tasks.map_index(bags.size, at => if mistakes[at] is some(id) {
      expect coordinator().delete("/visits/{id}").status() == 204
    } else {
      _ = bags[at].0.record()
    })

    expect not since.was_logged(deadlock)
    taken = bags.sum(((bag, is_mistake)) => if is_mistake {
      0
    } else {
      bag.items.sum(item => Int(item.1))
    })

    expect remaining().sum() == 3 * 42 - taken
  })
}

test "a retry doesn't record a visit twice, even if a reply is lost" {
  with_server(() => {
    open_with_beans(5)
    ann = add_volunteer("ann").with_header("idempotency-key", "k")
    body = `{"household_size":2,"items":[{"food_id":1,"packages":2}]}`
    _ = simulate(only: [:lost_reply], () => ann.post("/visits", body))
    expect ann.post("/visits", body).status() == 201 and remaining() == [3]
  })
}

test "the database refuses to lose track of a package" {
  with_server(() => {
    open_with_beans(5)
    _ = visit(2, [(1, 2)])
    with db.Pool = db.new_pool(), db.Db = test_db.of_scene() {
      expect db.execute("update {access.lots()} set remaining = 5") fails _
      expect db.execute("delete from {access.takings()}") fails _
      expect db.execute("update {access.takings()} set packages = 1") fails _
      expect db.execute(
        "insert into {access.takings()} (visit_id, lot_id, packages) values (1, 1, 1)"
      ) fails _
      expect db.execute(
        "insert into {access.losses()} (lot_id, packages, day) values (1, 1, '2027-03-01')"
      ) fails _
      expect db.execute("update {access.lots()} set remaining = 4, packages = 6") == 1
    }
  })
}
