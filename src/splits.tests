import keys
import tasks
import server/scenarios { Reply, kill, start }
import ./limits { sizes }
import ./scenes {
  add_food, add_volunteer, coordinator, donate, next_plan, open_twelve_mondays, split, shelf_of,
  stock_protein, test_keys, visit, with_server,
}

with scenarios, keys.Keys, keys.KeyChecks = test_keys()

const protein: Str = "/shelves/protein/split"

// ## The setting

// The spread of each shelf that has one, as the plan gives it.
fn spreads() -> List<(Group, Int)> {
  next_plan().shelves.filter_map(shelf => (shelf.group, Int(try shelf.spread)))
}

test "a shelf's spread is set, replaced and removed, and the others keep theirs" {
  with_server(() => {
    open_twelve_mondays()
    expect not coordinator().get("/plan").contains("spread")

    reply = coordinator().put(protein, `{"spread":3}`)
    expect reply.status() == 200 and reply.body == `{"group":"protein","spread":3}`
    split("grains", 2)
    expect spreads() == [(:grains, 2), (:protein, 3)]

    split("protein", 10)
    expect spreads() == [(:grains, 2), (:protein, 10)]

    for _ in 0..2 { expect coordinator().delete(protein).status() == 204 }
    expect spreads() == [(:grains, 2)]
  })
}

test "a spread outlasts refused changes and a restart" {
  with_server(() => {
    open_twelve_mondays()
    stock_protein()
    whole = coordinator().get("/plan").body
    split("protein", 3)

    for spread in ["1", "11", "2.5", "null", `"4"`] {
      expect coordinator().put(protein, `{"spread":N}`.replace("N", spread)).status() == 400
    }

    expect coordinator().put(protein, `{}`).status() == 400

    ann = add_volunteer("ann")
    expect ann.put(protein, `{"spread":4}`).status() == 403
    expect ann.delete(protein).status() == 403

    expect coordinator().put("/shelves/candy/split", `{"spread":4}`).status() == 404
    expect coordinator().delete("/shelves/candy/split").status() == 404

    kill()
    start([])
    expect spreads() == [(:protein, 3)] and sections_of(:protein) == jars_and_cans
    expect ann.get("/plan").body == coordinator().get("/plan").body

    expect coordinator().delete(protein).status() == 204
    expect coordinator().get("/plan").body == whole
  })
}

test "if several spreads are given at once, each is accepted and one is kept" {
  with_server(() => {
    open_twelve_mondays()
    _ = tasks.map([2, 3, 4, 5], spread => split("protein", spread))
    expect spreads() is [(:protein, 2..=5)]
  })
}

// ## The plan

data Seen { foods: List<Text>, limits: [Size; sizes], joined: Bool = false }

fn sections_of(group: Group) -> List<Seen> {
  shelf_of(group).sections.map(section => Seen {
    foods: section.foods.map(food => food.name),
    limits: section.limits,
    joined: section.joined,
  })
}

const jars_and_cans: List<Seen> = [
  Seen { foods: ["Peanut butter"], limits: [0, 1, 1, 1, 1, 1, 1, 1] },
  Seen { foods: ["Beans"], limits: [3, 3, 5, 8, 10, 13, 16, 19] },
]

test "a shelf has one section if it has no spread, or one that reaches all of its foods" {
  with_server(() => {
    open_twelve_mondays()
    stock_protein()
    whole = `[{"foods":[{"food_id":2,"name":"Beans","put_out":56},`
      + `{"food_id":1,"name":"Peanut butter","put_out":7}],`
      + `"limits":[2,5,7,9,11,13,15,17],"joined":false}]`
    expect coordinator().get("/plan").json_at("shelves.1.sections") == whole

    split("protein", 4)
    split("fruit", 4)
    expect coordinator().get("/plan").json_at("shelves.1.sections") == whole
    expect shelf_of(:protein).limits == [2, 5, 7, 9, 11, 13, 15, 17]
    expect shelf_of(:fruit).sections.is_empty()
  })
}

test "the cans make up for the jars, and as much is held back as before" {
  with_server(() => {
    open_twelve_mondays()
    stock_protein()
    split("protein", 3)

    expect sections_of(:protein) == jars_and_cans
    expect shelf_of(:protein).limits == [3, 4, 6, 9, 11, 14, 17, 20]
    expect shelf_of(:protein).foods.map(food => food.held_back) == [224, 28]
  })
}

test "free food is in no section, and the sections hold still as families come" {
  with_server(() => {
    open_twelve_mondays()
    stock_protein()
    split("protein", 3)
    _ = donate(add_food("Ham", "protein", servings: 60), 2, "2027-03-03")

    expect coordinator().get("/plan").int_at("offer_freely.0.packages") == 2
    expect sections_of(:protein) == jars_and_cans
    expect visit(6, [(1, 1), (2, 13)]).status() == 201
    expect sections_of(:protein) == jars_and_cans
  })
}

test "food that's all held back is in no section, and starts none" {
  with_server(() => {
    open_twelve_mondays()
    stock_protein()
    split("protein", 4)
    _ = donate(add_food("Turkey", "protein", servings: 500), 1)

    shelf = shelf_of(:protein)
    expect shelf.foods[2].name == "Turkey" and shelf.foods[2].put_out == 0
    expect sections_of(:protein).map(each => (each.foods, each.joined))
      == [(["Beans", "Peanut butter"], false)]
  })
}

// With a spread of 3.
fn stock_grains(sack: Int, rice: Int, ramen: Int) {
  _ = donate(add_food("Sack", "grains", servings: 100), sack)
  _ = donate(add_food("Rice", "grains", servings: 20), rice)
  _ = donate(add_food("Ramen", "grains", servings: 1), ramen)
  split("grains", 3)
}

test "each later section makes up for all those before it" {
  with_server(() => {
    open_twelve_mondays()
    stock_grains(sack: 5, rice: 50, ramen: 70)
    _ = donate(add_food("Pasta", "grains", servings: 8), 50)
    _ = donate(add_food("Mac", "grains", servings: 3), 70)

    expect sections_of(:grains) == [
      Seen { foods: ["Sack"], limits: [0, 0, 0, 0, 0, 1, 1, 1] },
      Seen { foods: ["Pasta", "Rice"], limits: [1, 2, 2, 3, 3, 3, 3, 3] },
      Seen { foods: ["Mac", "Ramen"], limits: [0, 0, 4, 4, 8, 8, 8, 8] },
    ]
  })
}

test "the last two sections join if someone who lives alone would get nothing" {
  with_server(() => {
    open_twelve_mondays()
    stock_grains(sack: 5, rice: 20, ramen: 35)

    expect sections_of(:grains) == [
      Seen { foods: ["Sack"], limits: [0, 0, 0, 0, 0, 1, 1, 1] },
      Seen { foods: ["Ramen", "Rice"], limits: [1, 1, 1, 1, 1, 2, 2, 2], joined: true },
    ]
  })
}

test "a shelf with just a package for each household joins up again" {
  with_server(() => {
    open_twelve_mondays()
    stock_protein(peanut_butter: 20, beans: 30)
    split("protein", 3)

    expect sections_of(:protein)
      == [Seen { foods: ["Beans", "Peanut butter"], limits: [1; sizes], joined: true }]
  })
}

test "one sack can't go to both of the largest households, so it joins the rice" {
  with_server(() => {
    open_twelve_mondays(households: 100)
    stock_grains(sack: 5, rice: 500, ramen: 1370)

    expect coordinator().get("/plan").json_at("attendance.0.by_size") == "[28,25,15,14,9,5,2,2]"
    expect sections_of(:grains) == [
      Seen { foods: ["Rice", "Sack"], limits: [1; sizes], joined: true },
      Seen { foods: ["Ramen"], limits: [0, 0, 0, 3, 8, 14, 20, 25] },
    ]
  })
}
