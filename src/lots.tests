import keys
import server/scenarios { start, wait }
import ./scenes { add_food, add_volunteer, coordinator, donate, test_keys, with_server }

with scenarios, keys.Keys, keys.KeyChecks = test_keys()

test "donations and purchases become stock, which outlasts a restart" {
  with_server(() => {
    (ann, beans) = (add_volunteer("ann"), add_food("Beans", "protein"))
    expect ann.post("/donations", `{"food_id":1,"packages":24}`).status() == 201
    expect ann.post("/purchases", `{"food_id":1,"packages":6,"cost":5.34}`).status() == 201

    start([])
    lots = ann.get("/lots?food_id={beans}")
    expect lots.json_at("items.0")
      == `{"id":1,"food_id":1,"source":"donation","packages":24,"remaining":24,"received_on":"2027-03-01"}`
    expect lots.text_at("items.1.source") == "purchase" and lots.json_at("items.1.cost") == "5.34"
    expect ann.get("/lots?food_id=2").int_at("items.size") == 0
  })
}

test "a perishable food gets a use-by date, unless it has its own" {
  with_server(() => {
    _ = coordinator().post(
      "/foods",
      `{"name":"Kale","group":"vegetables","package":{"quantity":1,"unit":"lb"},"keeps_days":5}`,
    )

    use_by = coordinator()
      .post("/donations", `{"food_id":1,"packages":1,"received_on":"2027-02-27"}`)
      .text_at("use_by")
    expect use_by == "2027-03-04"
    expect donate(1, 1, use_by: "2027-03-02").text_at("use_by") == "2027-03-02"
  })
}

test "food that hasn't arrived, or makes no sense, isn't stock" {
  with_server(() => {
    _ = add_food("Beans", "protein")
    for (body, status) in [
      (`{"food_id":1,"packages":1,"received_on":"2027-03-02"}`, 400),
      (`{"food_id":1,"packages":0}`, 400),
      (`{"food_id":1,"packages":1.5}`, 400),
      (`{"food_id":1,"packages":1,"use_by":"0027-03-02"}`, 400),
      (`{"food_id":2,"packages":1}`, 404),
    ] {
      expect coordinator().post("/donations", body).status() == status
    }

    expect coordinator().get("/lots").int_at("items.size") == 0
  })
}

test "the day changes at the pantry's midnight" {
  with_server(() => {
    beans = add_food("Beans", "protein")
    wait(20h)  // It's now 23:00 in Chicago, and the next day in UTC.
    expect donate(beans, 1).text_at("received_on") == "2027-03-01"
    wait(1h)
    expect donate(beans, 1).text_at("received_on") == "2027-03-02"
  })
}

test "a mistaken entry is removed" {
  with_server(() => {
    lot = donate(add_food("Beans", "protein"), 240).int_at("id")
    expect coordinator().delete("/lots/{lot}").status() == 204
    expect coordinator().delete("/lots/{lot}").status() == 404
  })
}
