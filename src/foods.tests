import keys
import server/scenarios
import ./scenes { add_volunteer, coordinator, test_keys, with_server }

with scenarios, keys.Keys, keys.KeyChecks = test_keys()

const milk: Str = `{"name":"Milk","group":"dairy","package":{"quantity":1,"unit":"gallon"}}`

test "a volunteer adds a food, once, and it's listed with its servings" {
  with_server(() => {
    ann = add_volunteer("ann")
    expect ann.post("/foods", milk).status() == 201
    expect ann.post("/foods", milk).text_at("code") == "name_taken"
    expect ann.get("/foods").json_at("items")
      == `[{"id":1,"name":"Milk","group":"dairy","servings":16.00}]`
  })
}

test "a food whose servings can't be worked out is refused" {
  with_server(() => {
    for unfit in [
      milk.replace("}}", `},"serving":{"quantity":8,"unit":"oz"}}`),
      milk.replace(":1,", ":1000,"),
      milk.replace(":1,", ":0,"),
      milk.replace("gallon", "jug"),
    ] {
      expect coordinator().post("/foods", unfit).status() == 400
    }
  })
}

test "the coordinator corrects a food" {
  with_server(() => {
    ann = add_volunteer("ann")
    _ = ann.post("/foods", milk)
    _ = ann.post("/foods", milk.replace("Milk", "Kefir"))

    quart = milk.replace("gallon", "quart")
    expect ann.put("/foods/1", quart).status() == 403
    expect coordinator().put("/foods/1", quart).json_at("servings") == "4.00"
    expect coordinator().put("/foods/2", quart).text_at("code") == "name_taken"
    expect coordinator().put("/foods/3", quart).status() == 404
  })
}

data FoodPage is Json { items: List<Food>, next: Text? }

test "a long catalog is listed by name, 200 foods at a time" {
  with_server(() => {
    names = List.filled_by(250, at => "Food {at.zero_pad(3)}")
    for name in reverse names { _ = scenes.add_food(name, "other") }

    first = json.decode<FoodPage>(coordinator().get("/foods").body)
    expect first.items.map(food => food.name) == names[..200]

    next = first.next else panic("there's another page")
    rest = json.decode<FoodPage>(coordinator().get("/foods?after={next}").body)
    expect rest.items.map(food => food.name) == names[200..] and rest.next is none
  })
}
