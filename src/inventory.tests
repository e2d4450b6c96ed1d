import keys
import server/scenarios
import ./scenes { add_food, coordinator, donate, open_on, test_keys, visit, with_server }

with scenarios, keys.Keys, keys.KeyChecks = test_keys()

test "assorted packages add up to servings, without what's taken or expired" {
  with_server(() => {
    (rice, pasta) = (add_food("Rice", "grains", 20), add_food("Pasta", "grains", 8))
    _ = donate(rice, 3)
    _ = donate(pasta, 5, "2027-03-01")
    _ = donate(pasta, 9, "2027-02-28")
    open_on(["2027-03-01"])
    _ = visit(2, [(rice, 1)])

    stock = coordinator().get("/stock")
    expect stock.json_at("0") == `{"group":"grains","packages":7,"servings":80.00}`
    expect stock.json_at("1") == `{"group":"protein","packages":0,"servings":0.00}`
  })
}
