// Donations that the coordinator hopes for, such as a food drive. A pledge never becomes stock:
// what really arrives is recorded as a donation.
import error
import json { Json }
import sql { Row }
import time { Date }
import server/db { Page, Tx }
import server/http { Created, SignedIn, Staff }
import server/owned
import server/row
import server/verbs { Verbs }
import ./access { Pledges }
import ./amounts { Packages }
import ./calendar { Day }
import ./foods

pub fn add_routes(edit router: http.Router<Text>) {
  router.change("POST /pledges", add_pledge)
  router.read("GET /pledges", list_pledges)
  router.change("DELETE /pledges/:id", remove_pledge)
}

type Percent = Int where 1 <= it <= 100

// A pledge that's less likely than this is listed, but no advice counts on it.
pub const least_percent_counted = 50

data NewPledge is Json { food_id: Int, packages: Packages, due_on: Day, percent_likely: Percent }

data Pledge is Json, Row {
  id: Int,
  food_id: Int,
  packages: Packages,
  due_on: Date,
  percent_likely: Percent,
}

// A pledge stops counting on the day that it's due. By then it's either in the stock or late.
pub fn still_to_come(today: Date) -> sql.Rows<Pledges> {
  access.pledges().where("due_on > {today}")
}

fn add_pledge(staff: Staff<Text>, edit tx: Tx, new: NewPledge) -> Created<Pledge> {
  if new.due_on <= calendar.today() { fail error.bad_request("a pledge must be due after today") }
  food = foods.find(edit tx, new.food_id)
  Created(row.required(tx.execute_one<Pledge>("""
    insert into {access.pledges_for_staff(staff)} (food_id, packages, due_on, percent_likely)
    values ({food.id}, {new.packages}, {new.due_on}, {new.percent_likely})
    returning *
    """)))
}

fn list_pledges(_: SignedIn<Text>, paging: owned.Wanted<200>) -> Page<Pledge> {
  db.page<Pledge>(still_to_come(calendar.today()), "due_on, id", paging.page())
}

fn remove_pledge(staff: Staff<Text>, edit tx: Tx, id: Int) {
  tx.must_change("delete from {access.pledges_for_staff(staff)} where id = {id}")
}
