// What households take. A visit is a day, a size and some food. It has no name, no time of day and
// no volunteer, since any of those could identify a family.
import error
import json { Json }
import sql { Row }
import time { Date }
import server/db { Page, Tx }
import server/http { Created, SignedIn }
import server/owned
import server/row
import server/verbs { Verbs }
import ./access
import ./amounts { Packages }
import ./calendar { Day }
import ./foods
import ./holdings
import ./lots { Lot, Part }
import ./openings { Opening }
import ./situation

pub fn add_routes(edit router: http.Router<Text>) {
  router.change("POST /visits", add_visit)
  router.read("GET /visits", list_visits)
  router.change("DELETE /visits/:id", remove_visit)
}

type HouseholdSize = Int where 1 <= it <= 50

data Item is Json { food_id: Int, packages: Packages }
type Items = List<Item> where it.size <= 200

data NewVisit is Json { household_size: HouseholdSize, items: Items, day: Day? = none }
data Visit is Json, Row { id: Int, day: Date, household_size: Int }
data Taking is Row { visit_id: Int, lot_id: Int, packages: Int }

// The limits aren't enforced here. The food has already left, and the stock has to show that.
fn add_visit(_: SignedIn<Text>, edit tx: Tx, new: NewVisit) -> Created<Visit> {
  today = calendar.today()
  day: Date = new.day else today
  if day > today {
    fail error.bad_request("a visit can't be recorded before it happens")
  }

  if tx.find<Opening>(access.openings(), day) is none {
    fail error.conflict("the calendar has no opening on that day", code: "not_open")
  }

  visit = row.required(tx.execute_one<Visit>("""
    insert into {access.visits()} (day, household_size) values ({day}, {new.household_size})
    returning *
    """))

  reopens_on = situation.load_reopening(edit tx, day)
  var parts = List<Part>()
  for food_id, items in new.items.group_by(item => item.food_id) {
    parts.append(choose_lots(edit tx, food_id, items.sum(item => item.packages), day, reopens_on))
  }

  lots.take_out(edit tx, parts)
  for Part { lot_id, packages } in parts {
    tx.insert(access.takings(), Taking { visit_id: visit.id, lot_id, packages })
  }

  Created(visit)
}

// Chooses the lots that expire soonest. One that's dated after the visit comes later, since it can
// only be the right one if it was recorded late. One that's kept aside comes last.
fn choose_lots(edit tx: Tx, food_id: Int, total: Int, day: Date, reopens_on: Date) -> List<Part> {
  food = foods.find(edit tx, food_id)
  usable = tx.all<Lot>("""
    select * from {access.lots()}
    where food_id = {food.id} and remaining > 0 and (use_by is null or use_by >= {day})
    order by {holdings.is_kept_lot(day, reopens_on)}, received_on > {day}, use_by nulls last, id
    limit {total}
    """)

  var parts = List<Part>(), wanted = total
  for lot in usable {
    packages = min(wanted, lot.remaining)
    parts.push(Part { lot_id: lot.id, packages })
    wanted -= packages
    if wanted == 0 { return parts }
  }

  fail error.conflict("the unexpired stock of food {food_id} is {wanted} short", code: "not_enough")
}

data Filter is http.Query { day: Day? = none }

fn list_visits(_: SignedIn<Text>, filter: Filter, paging: owned.Wanted<200>) -> Page<Visit> {
  day: Date = filter.day else calendar.today()
  db.page<Visit>(access.visits().where("day = {day}"), "id", paging.page())
}

// Undoes an entry that was made by mistake.
fn remove_visit(_: SignedIn<Text>, edit tx: Tx, id: Int) {
  taken = tx.execute_all<Part>("delete from {access.takings()} where visit_id = {id} returning *")
  lots.put_back(edit tx, taken)
  tx.must_change("delete from {access.visits()} where id = {id}")
}
