// Setting a lot aside for a later day, and what that does to the advice and to visits.
import json
import keys
import server/scenarios { kill, start }
import ./scenes {
  add_food, add_volunteer, coordinator, donate, open_twelve_mondays, remaining, set_aside,
  skip_days, test_keys, with_server,
}
import ./lots

with scenarios, keys.Keys, keys.KeyChecks = test_keys()

const jars: Str = "/lots/2/set-aside"

// Lot 1 is Beans, and lot 2 is Peanut butter.
fn stock_cans_and_jars() {
  open_twelve_mondays()
  _ = donate(add_food("Beans", "protein", servings: 3.5), 280)
  _ = donate(add_food("Peanut butter", "protein", servings: 14), 35)
}

// ## The setting

// The day of each lot that has one.
fn days() -> List<(Int, Text)> {
  listed = json.decode<Listing>(coordinator().get("/lots?include_empty=true").body)
  listed.items.filter_map(lot => (lot.id, "{try lot.set_aside_until}"))
}

data Listing is json.Json { items: List<lots.Lot> }

test "a lot's day is set, moved and removed, and the pantry has as much throughout" {
  with_server(() => {
    stock_cans_and_jars()
    (lots_before, stock) = (coordinator().get("/lots").body, coordinator().get("/stock"))
    expect stock.json_at("1") == `{"group":"protein","packages":315,"servings":1470.00}`

    reply = coordinator().put(jars, `{"until":"2027-03-22"}`)
    expect reply.status() == 200 and reply.text_at("set_aside_until") == "2027-03-22"
    expect reply.body == coordinator().get("/lots").json_at("items.1")
    expect days() == [(2, "2027-03-22")]
    expect coordinator().get("/stock").body == stock.body and remaining() == [280, 35]

    set_aside(2, "2027-03-02")
    expect days() == [(2, "2027-03-02")]

    for _ in 0..2 { expect coordinator().delete(jars).status() == 204 }
    expect coordinator().get("/lots").body == lots_before
    expect not coordinator().get("/lots").contains("set_aside_until")
    expect coordinator().get("/stock").body == stock.body
  })
}

test "a lot shows its day even when that has passed" {
  with_server(() => {
    stock_cans_and_jars()
    set_aside(2, "2027-03-02")
    skip_days(3)
    expect days() == [(2, "2027-03-02")]
  })
}

test "a lot's day outlasts refused changes and a restart" {
  with_server(() => {
    stock_cans_and_jars()
    set_aside(2, "2027-03-22")

    for until in [`"2027-03-01"`, `"2027-02-28"`, `"2027-02-30"`, "null"] {
      expect coordinator().put(jars, `{"until":DAY}`.replace("DAY", until)).status() == 400
    }

    expect coordinator().put(jars, `{}`).status() == 400

    ann = add_volunteer("ann")
    expect ann.put(jars, `{"until":"2027-03-08"}`).status() == 403
    expect ann.delete(jars).status() == 403

    expect coordinator().put("/lots/99/set-aside", `{"until":"2027-03-08"}`).status() == 404
    expect coordinator().delete("/lots/99/set-aside").status() == 404

    kill()
    start([])
    expect days() == [(2, "2027-03-22")]
  })
}
