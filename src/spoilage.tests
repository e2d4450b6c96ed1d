import keys
import server/scenarios
import ./scenes { add_food, coordinator, donate, remaining, spoil, test_keys, with_server }

with scenarios, keys.Keys, keys.KeyChecks = test_keys()

test "spoiled food leaves the stock, and no more can spoil than there is" {
  with_server(() => {
    lot = donate(add_food("Bread", "grains"), 10).int_at("id")
    expect spoil(lot, 4).status() == 201 and remaining() == [6]
    expect spoil(lot, 7).text_at("code") == "not_enough" and remaining() == [6]
    expect spoil(lot, 6).status() == 201 and remaining() == [0]
    expect spoil(lot + 1, 1).status() == 404

    expect coordinator().get("/lots").int_at("items.size") == 0
    expect coordinator().get("/spoilage").json_at("items.0")
      == `{"id":2,"lot_id":1,"packages":6,"day":"2027-03-01"}`
  })
}

test "undoing a loss puts the food back, once" {
  with_server(() => {
    lot = donate(add_food("Bread", "grains"), 10).int_at("id")
    loss = spoil(lot, 4).int_at("id")
    expect coordinator().delete("/lots/{lot}").text_at("code") == "lot_in_use"

    expect coordinator().delete("/spoilage/{loss}").status() == 204
    expect coordinator().delete("/spoilage/{loss}").status() == 404
    expect remaining() == [10]
  })
}
