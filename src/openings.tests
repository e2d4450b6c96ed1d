import keys
import server/scenarios
import ./scenes { add_volunteer, coordinator, open_on, test_keys, with_server }

with scenarios, keys.Keys, keys.KeyChecks = test_keys()

test "the calendar lists the openings from today on, in order" {
  with_server(() => {
    open_on(["2027-03-08", "2027-02-22", "2027-03-01", "2027-03-08"])
    open_on(["2027-03-08"], households: 40)
    expect coordinator().get("/openings").json_at("items")
      == `[{"day":"2027-03-01"},{"day":"2027-03-08","expected_households":40}]`
    expect coordinator().get("/openings?from=2027-02-01").int_at("items.size") == 3
  })
}

test "only the coordinator changes the calendar" {
  with_server(() => {
    ann = add_volunteer("ann")
    open_on(["2027-03-08"])
    expect ann.post("/openings", `{"days":["2027-03-09"]}`).status() == 403
    expect ann.delete("/openings/2027-03-08").status() == 403
    expect coordinator().delete("/openings/2027-03-08").status() == 204
    expect coordinator().delete("/openings/2027-03-08").status() == 404
  })
}
