import keys
import tasks
import server/scenarios { Reply, kill, start }
import ./plans { Plan }
import ./scenes { add_volunteer, coordinator, open_twelve_mondays, split, test_keys, with_server }

with scenarios, keys.Keys, keys.KeyChecks = test_keys()

const protein: Str = "/shelves/protein/split"

// The spread of each shelf that has one, as the plan gives it.
fn spreads() -> List<(Group, Int)> {
  plan = json.decode<Plan>(coordinator().get("/plan").body)
  plan.shelves.filter_map(shelf => (shelf.group, Int(try shelf.spread)))
}

test "a shelf's spread is set, replaced and removed, and the others keep theirs" {
  with_server(() => {
    open_twelve_mondays()
    expect not coordinator().get("/plan").contains("spread")

    reply = coordinator().put(protein, `{"spread":3}`)
    expect reply.status() == 200 and reply.body == `{"group":"protein","spread":3}`
    split("grains", 2)
    expect spreads() == [(:grains, 2), (:protein, 3)]

    split("protein", 10)
    expect spreads() == [(:grains, 2), (:protein, 10)]

    for _ in 0..2 { expect coordinator().delete(protein).status() == 204 }
    expect spreads() == [(:grains, 2)]
  })
}

test "a spread outlasts refused changes and a restart" {
  with_server(() => {
    open_twelve_mondays()
    split("protein", 3)

    for spread in ["1", "11", "2.5", "null", `"4"`] {
      expect coordinator().put(protein, `{"spread":N}`.replace("N", spread)).status() == 400
    }

    expect coordinator().put(protein, `{}`).status() == 400

    ann = add_volunteer("ann")
    expect ann.put(protein, `{"spread":4}`).status() == 403
    expect ann.delete(protein).status() == 403

    expect coordinator().put("/shelves/candy/split", `{"spread":4}`).status() == 404
    expect coordinator().delete("/shelves/candy/split").status() == 404

    kill()
    start([])
    expect spreads() == [(:protein, 3)]
  })
}

test "if several spreads are given at once, each is accepted and one is kept" {
  with_server(() => {
    open_twelve_mondays()
    _ = tasks.map([2, 3, 4, 5], spread => split("protein", spread))
    expect spreads() is [(:protein, 2..=5)]
  })
}
