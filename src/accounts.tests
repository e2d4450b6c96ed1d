import keys
import server/scenarios { anonymous }
import ./scenes { add_volunteer, coordinator, test_keys, with_server }

with scenarios, Keys, keys.KeyChecks = test_keys()

test "only the coordinator hands out tokens, and a new token ends the last one" {
  with_server(() => {
    ann = add_volunteer("ann")
    expect anonymous().post("/accounts/2/token", "").status() == 401
    expect ann.post("/accounts/2/token", "").status() == 403
    expect coordinator().post("/accounts/2/token", "").status() == 201
    expect ann.post("/accounts/2/token", "").status() == 401
  })
}
