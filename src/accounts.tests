import keys
import server/db
import server/scenarios { anonymous }
import server/test_db
import ./scenes { add_volunteer, coordinator, test_keys, with_server }

with scenarios, Keys, keys.KeyChecks = test_keys()

test "only the coordinator hands out tokens, and a new token ends the last one" {
  with_server(() => {
    ann = add_volunteer("ann")
    expect anonymous().post("/accounts/2/token", "").status() == 401
    expect ann.post("/accounts/2/token", "").status() == 403
    expect coordinator().post("/accounts/2/token", "").status() == 201
    expect ann.post("/accounts/2/token", "").status() == 401
  })
}

test "a volunteer who has left is found and shut out" {
  with_server(() => {
    ann = add_volunteer("ann")
    expect coordinator().get("/accounts").json_at("items.1")
      == `{"id":2,"name":"ann","role":"volunteer"}`
    expect ann.get("/stock").status() == 200
    expect coordinator().delete("/accounts/2/token").status() == 204
    expect ann.get("/stock").status() == 401
  })
}

test "the admin's token is a setting, so a request to revoke it is refused" {
  with_server(() => {
    with db.Pool = db.new_pool(), db.Db = test_db.of_scene() {
      _ = db.execute("update account set token_hash = 'issued by an older version'")
    }

    expect coordinator().delete("/accounts/1/token").status() == 409
    expect test_db.rows("select id from account where token_hash is not null").is_empty()
  })
}

test "any account's token stops working just when revoking or replacing it succeeds" {
  (id, is_replaced) = (each(1, 2), each(false, true))
  with_server(() => {
    holders = [coordinator(), add_volunteer("ann")]
    path = "/accounts/{id}/token"
    reply = if is_replaced { coordinator().post(path, "") } else { coordinator().delete(path) }
    expect holders[id - 1].get("/stock").status() == if reply.status() < 300 { 401 } else { 200 }
  })
}
