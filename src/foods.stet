// The catalog. A food is one product in one size of package, such as a 15 oz can of black beans.
import error
import json { Json }
import sql { Row }
import server/db { Page, Tx }
import server/http { Created, SignedIn, Staff }
import server/owned
import server/row
import server/row_ids { Id }
import server/verbs { Verbs }
import ./access { Foods }
import ./amounts { Price }
import ./groups { Group }
import ./lots
import ./servings { Amount, PackageServings }

pub fn add_routes(edit router: http.Router<Text>) {
  router.read("GET /foods", list_foods)
  router.change("POST /foods", add_food)
  router.change("PUT /foods/:id", correct_food)
}

type Name = Text where 1 <= it.char_count() <= 100 and not it.is_blank()
pub type Days = Int where 0 <= it <= 3650

data NewFood is Json {
  name: Name,
  group: Group,
  package: Amount,
  serving: Amount? = none,
  keeps_days: Days? = none,  // How long it lasts from the day that it arrives, if it's perishable.
  price: Price? = none,      // What a package costs, if it may go on the shopping list.
}

pub data Food is Json {
  id: Id<Foods>,
  name: Text,
  group: Group,
  servings: PackageServings,
  keeps_days: Days?,
  price: Price?,
}

pub Food is Row { group as "food_group" }

fn NewFood.servings(self) -> PackageServings {
  servings.per_package(@group, @package, @serving) catch e {
    match e {
      :different_measures => fail error.bad_request(
        "the package and the serving must both be weights, volumes or counts"
      )
      :out_of_range => fail error.bad_request("a package must hold 0.01 to 10,000 servings")
    }
  }
}

pub fn find(edit tx: Tx, id: Int) -> Food {
  tx.find<Food>(access.foods(), id) else fail error.not_found("there's no food {id}")
}

fn list_foods(_: SignedIn<Text>, paging: owned.Wanted<200>) -> Page<Food> {
  db.page<Food>(access.foods(), "name", paging.page())
}

fn add_food(_: SignedIn<Text>, edit tx: Tx, new: NewFood) -> Created<Food> {
  check_name_is_free(edit tx, new.name)
  Created(row.required(tx.execute_one<Food>("""
    insert into {access.foods()} (name, food_group, servings, keeps_days, price)
    values ({new.name}, {new.group}, {new.servings()}, {new.keeps_days}, {new.price})
    returning *
    """)))
}

// Everything else counts packages, so a corrected size also corrects the stock and the history.
// `keeps_days` can be changed but not removed, since that would bring expired food back.
fn correct_food(_: Staff<Text>, edit tx: Tx, id: Int, new: NewFood) -> Food {
  before = find(edit tx, id)
  if before.name != new.name { check_name_is_free(edit tx, new.name) }
  keeps_days = new.keeps_days else before.keeps_days
  if keeps_days is some(days) and keeps_days != before.keeps_days { lots.redate(edit tx, id, days) }
  row.required(tx.execute_one<Food>("""
    update {access.foods()}
    set name = {new.name}, food_group = {new.group}, servings = {new.servings()},
      keeps_days = {keeps_days}, price = {new.price}
    where id = {id} returning *
    """))
}

fn check_name_is_free(edit tx: Tx, name: Str) {
  if tx.one<Int>("select id from {access.foods()} where name = {name}") is some(id) {
    fail error.conflict("food {id} has that name", code: "name_taken")
  }
}
