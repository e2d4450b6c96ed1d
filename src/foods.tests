import keys
import server/scenarios
import ./scenes { add_volunteer, test_keys, with_server }

with scenarios, Keys, keys.KeyChecks = test_keys()

test "a volunteer adds a food, once" {
  with_server(() => {
    ann = add_volunteer("ann")
    beans = `{"name":"Beans","group":"protein"}`
    expect ann.post("/foods", beans).text_at("group") == "protein"
    expect ann.post("/foods", beans).text_at("code") == "name_taken"
  })
}
