// What households take. A visit is a day, a size and some food. It has no name, no time of day and
// no volunteer, since any of those could identify a family.
import error
import json { Json }
import sql { Row }
import time { Date }
import server/db { Page, Tx }
import server/http { Created, SignedIn }
import server/owned
import server/row
import server/verbs { Verbs }
import ./access
import ./amounts { Packages }
import ./calendar { Day }
import ./foods
import ./lots { Lot }
import ./openings { Opening }

pub fn add_routes(edit router: http.Router<Text>) {
  router.change("POST /visits", add_visit)
  router.read("GET /visits", list_visits)
  router.change("DELETE /visits/:id", remove_visit)
}

type HouseholdSize = Int where 1 <= it <= 50

data Item is Json { food_id: Int, packages: Packages }
type Items = List<Item> where it.size <= 200

data NewVisit is Json { household_size: HouseholdSize, items: Items, day: Day? = none }
data Visit is Json, Row { id: Int, day: Date, household_size: Int }
data Taking is Row { visit_id: Int, lot_id: Int, packages: Int }

// The limits aren't enforced here. The food has already left, and the stock has to show that.
fn add_visit(_: SignedIn<Text>, edit tx: Tx, new: NewVisit) -> Created<Visit> {
  today = calendar.today()
  day: Date = new.day else today
  if day > today {
    fail error.bad_request("a visit can't be recorded before it happens")
  }

  if tx.find<Opening>(access.openings(), day) is none {
    fail error.conflict("the calendar has no opening on that day", code: "not_open")
  }

  visit = row.required(tx.execute_one<Visit>("""
    insert into {access.visits()} (day, household_size) values ({day}, {new.household_size})
    returning *
    """))

  for item in new.items { take_item(edit tx, visit, item) }
  Created(visit)
}

// Takes from the lots that expire soonest. One that's dated after the visit comes last, since it
// can only be the right one if it was recorded late.
fn take_item(edit tx: Tx, visit: Visit, item: Item) {
  food = foods.find(edit tx, item.food_id)
  usable = tx.all<Lot>("""
    select * from {access.lots()}
    where food_id = {food.id} and remaining > 0 and (use_by is null or use_by >= {visit.day})
    order by received_on > {visit.day}, use_by nulls last, id
    limit {item.packages}
    """)

  var wanted: Int = item.packages
  for lot in usable {
    packages = min(wanted, lot.remaining)
    lots.take_out(edit tx, lot.id, packages)
    tx.insert(access.takings(), Taking { visit_id: visit.id, lot_id: lot.id, packages })
    wanted -= packages
    if wanted == 0 { return }
  }

  fail error.conflict(
    "the unexpired stock of food {item.food_id} is {wanted} short",
    code: "not_enough",
  )
}

data Filter is http.Query { day: Day? = none }

fn list_visits(_: SignedIn<Text>, filter: Filter, paging: owned.Wanted<200>) -> Page<Visit> {
  day: Date = filter.day else calendar.today()
  db.page<Visit>(access.visits().where("day = {day}"), "id", paging.page())
}

// Undoes an entry that was made by mistake.
fn remove_visit(_: SignedIn<Text>, edit tx: Tx, id: Int) {
  takings =
    tx.execute_all<Taking>("delete from {access.takings()} where visit_id = {id} returning *")
  for taking in takings { lots.put_back(edit tx, taking.lot_id, taking.packages) }
  tx.must_change("delete from {access.visits()} where id = {id}")
}
