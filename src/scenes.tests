// Helpers for the tests that run the real server beside an empty database, on a simulated network
// and clock. The clock starts on Monday 2027-03-01, at 09:00 UTC.
import json
import keys { FakeKeys }
import server/db { Schema }
import server/scenarios { Reply, TestClient, as_user, kill, start, wait }
import server/test_db
import ./amounts { Money }
import ./database
import ./groups { Group }
import ./lots { Lot }
import ./main
import ./plans { Plan, ShelfPlan }
import ./samples
import ./servings { Servings }

const admin_token: Str = "the admin's token for tests"

// The test database accepts any client, so its password is empty.
pub fn test_keys() -> FakeKeys {
  FakeKeys.with_keys([("DATABASE_URL", "".bytes), ("ADMIN_TOKEN", admin_token.bytes)])
}

pub fn with_server(scene: fn()) {
  test_db.run(main.main, database.Migrations.steps, settings: ["TIME_ZONE=America/Chicago"], scene)
}

pub fn skip_days(days: Int) {
  kill()  // Time passes quickest while the server is off.
  wait(24h * days)
  start([])
}

fn with_token(name: Str, token: Str) -> TestClient {
  as_user(name).with_header("authorization", "Bearer {token}")
}

pub fn coordinator() -> TestClient { with_token("admin", admin_token) }

pub fn add_volunteer(name: Str) -> TestClient {
  body = json.object().put("name", name).put("role", "volunteer").finish()
  id = coordinator().post("/accounts", body).int_at("id")
  with_token(name, coordinator().post("/accounts/{id}/token", "").text_at("token"))
}

// ## Recording

pub fn add_food(
  name: Str,
  group: Str,
  servings: Servings = 1,
  price: Money? = none,
  keeps_days: Int? = none,
) -> Int {
  body = food_body(name, group, servings, price, keeps_days)
  coordinator().post("/foods", body).int_at("id")
}

// The body that adds a food, or corrects one.
pub fn food_body(
  name: Str,
  group: Str,
  servings: Servings = 1,
  price: Money? = none,
  keeps_days: Int? = none,
) -> Text {
  json.object()
    .put("name", name)
    .put("group", group)
    .object("package", json.object().put("quantity", servings).put("unit", "piece"))
    .put("price", price)
    .put("keeps_days", keeps_days)
    .finish()
}

pub fn donate(food_id: Int, packages: Int, use_by: Str? = none) -> Reply {
  body = json.object().put("food_id", food_id).put("packages", packages).put("use_by", use_by)
  coordinator().post("/donations", body.finish())
}

pub fn pledge(
  food_id: Int,
  packages: Int,
  due_on: Str,
  percent: Int = 100,
  by: TestClient = coordinator(),
) -> Reply {
  body = json.object().put("food_id", food_id).put("packages", packages).put("due_on", due_on)
  by.post("/pledges", body.put("percent_likely", percent).finish())
}

pub fn open_on(days: [Text], households: Int? = none) {
  body = json.object().put("days", days).put("expected_households", households)
  expect coordinator().post("/openings", body.finish()).status() == 204
}

// March's, from today.
pub const mondays: [Text] = ["2027-03-01", "2027-03-08", "2027-03-15", "2027-03-22", "2027-03-29"]

// From today. Ten households have 28 people in all.
pub fn open_twelve_mondays(households: Int = 10) {
  open_on(List.filled_by(12, week => "{samples.day(1 + 7 * week)}"), households)
}

// Peanut butter is food 1 and lot 1, and Beans are 2. A fifth of each is put out at the first of
// the twelve Mondays.
pub fn stock_protein(peanut_butter: Int = 35, beans: Int = 280) {
  _ = donate(add_food("Peanut butter", "protein", servings: 14), peanut_butter)
  _ = donate(add_food("Beans", "protein", servings: 3.5), beans)
}

pub fn split(group: Str, spread: Int) {
  body = json.object().put("spread", spread).finish()
  expect coordinator().put("/shelves/{group}/split", body).status() == 200
}

pub fn spoil(lot_id: Int, packages: Int) -> Reply {
  body = json.object().put("lot_id", lot_id).put("packages", packages)
  coordinator().post("/spoilage", body.finish())
}

pub fn set_aside(lot_id: Int, until: Str) {
  body = json.object().put("until", until).finish()
  expect coordinator().put("/lots/{lot_id}/set-aside", body).status() == 200
}

// Each item is a food's id and a number of packages.
pub fn visit(household_size: Int, items: [(Int, Int)], day: Str? = none) -> Reply {
  taken = items.map(((food_id, packages)) => Item { food_id, packages })
  body = json.object().put("household_size", household_size).put("items", taken).put("day", day)
  coordinator().post("/visits", body.finish())
}

data Item is json.Json { food_id: Int, packages: Int }

// ## Reading back

// Even the empty ones, in the order that they were recorded.
pub fn all_lots() -> List<Lot> {
  json.decode<Listing>(coordinator().get("/lots?include_empty=true").body).items
}

data Listing is json.Json { items: List<Lot> }

pub fn remaining() -> List<Int> { all_lots().map(lot => lot.remaining) }

pub fn next_plan(after_today: Bool = false) -> Plan {
  json.decode<Plan>(coordinator().get("/plan?after_today={after_today}").body)
}

pub fn shelf_of(group: Group, after_today: Bool = false) -> ShelfPlan {
  next_plan(after_today).shelves[Int(group)]
}

// One part of the plan, as JSON.
pub fn plan_at(path: Str, query: Str = "") -> Text {
  coordinator().get("/plan{query}").json_at(path)
}

// The packages that are free, and those of one shelf that are put out and held back.
pub fn package_counts(plan: Plan, group: Group = :protein) -> (Int, Int, Int) {
  foods = plan.shelves[Int(group)].foods
  (
    plan.offer_freely.sum(batch => batch.packages),
    foods.sum(food => food.put_out),
    foods.sum(food => food.held_back),
  )
}

// ## Playing a month

// Each of the ten households takes its limit, the free food all goes, and a week passes. Returns
// the plan's package counts, which have to hold still meanwhile.
pub fn play_opening(group: Group = :protein) -> (Int, Int, Int) {
  plan = next_plan()
  var foods = copy plan.shelves[Int(group)].foods
  var bag = plan.offer_freely.map(batch => (batch.food_id, batch.packages))
  for size in [1, 1, 1, 2, 2, 3, 3, 4, 5, 6] {
    var wanted: Int = plan.shelves[Int(group)].limits[size - 1]
    for edit food in foods {
      taken = min(wanted, food.put_out)
      if taken > 0 { bag.push((food.food_id, taken)) }
      food.put_out -= taken
      wanted -= taken
    }

    expect visit(size, bag).status() == 201
    bag.clear()
  }

  expect package_counts(next_plan(), group) == package_counts(plan, group)
  skip_days(7)
  package_counts(plan, group)
}
