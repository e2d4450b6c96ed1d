// The stock. Each donation or purchase is a lot: some packages of one food, with one use-by date.
import error
import format
import json { Json }
import sql { Row }
import time { Date }
import server/db { Page, Tx }
import server/http { Created, SignedIn, Staff }
import server/owned
import server/row
import server/verbs { Verbs }
import ./access
import ./amounts { Cost, Packages }
import ./calendar { Day }
import ./foods { Days }

pub fn add_routes(edit router: http.Router<Text>) {
  router.change("POST /donations", add_donation)
  router.change("POST /purchases", add_purchase)
  router.read("GET /lots", list_lots)
  router.change("DELETE /lots/:id", remove_lot)
  router.change("PUT /lots/:id/set-aside", set_aside)
  router.change("DELETE /lots/:id/set-aside", undo_set_aside)
}

type Source = donation | purchase
Source is Json
Source is Row

pub data Lot is Json, Row {
  id: Int,
  food_id: Int,
  source: Source,
  packages: Int,
  remaining: Int,
  received_on: Date,
  use_by: Date?,  // The last day that it may be handed out. Without one, it keeps.
  cost: Cost?,
  set_aside_until: Date?,  // It's ordinary stock from this day on.
}

data Delivery is Json {
  food_id: Int,
  packages: Packages,
  received_on: Day? = none,
  use_by: Day? = none,
}

data Purchase is Json { delivery: format.Flat<Delivery>, cost: Cost }

fn add_donation(_: SignedIn<Text>, edit tx: Tx, delivery: Delivery) -> Created<Lot> {
  Created(receive(edit tx, delivery, :donation, none))
}

fn add_purchase(_: SignedIn<Text>, edit tx: Tx, purchase: Purchase) -> Created<Lot> {
  Created(receive(edit tx, purchase.delivery.value, :purchase, purchase.cost))
}

fn receive(edit tx: Tx, delivery: Delivery, source: Source, cost: Cost?) -> Lot {
  today = calendar.today()
  received_on: Date = delivery.received_on else today
  if received_on > today {
    fail error.bad_request("food isn't stock until it has arrived")
  }

  food = foods.find(edit tx, delivery.food_id)
  use_by = delivery.use_by else food.keeps_days.map(days => calendar.days_after(received_on, days))
  row.required(tx.execute_one<Lot>("""
    insert into {access.lots()}
      (food_id, source, packages, remaining, received_on, use_by, use_by_is_estimate, cost)
    values ({food.id}, {source}, {delivery.packages}, {delivery.packages}, {received_on}, {use_by},
      {delivery.use_by is none}, {cost})
    returning *
    """))
}

// Dates afresh a food's lots that came with no date of their own. It locks them in the same order
// as `take_out`.
pub fn redate(edit tx: Tx, food_id: Int, keeps_days: Days) {
  tx.execute("""
    update {access.lots()} set use_by = received_on + {keeps_days}::int, use_by_is_estimate = true
    where id in (
      select id from {access.lots()}
      where food_id = {food_id} and (use_by is null or use_by_is_estimate)
      order by id for no key update)
    """)
}

data Filter is http.Query { food_id: Int? = none, include_empty: Bool = false }

fn list_lots(_: SignedIn<Text>, filter: Filter, paging: owned.Wanted<200>) -> Page<Lot> {
  var lots = access.lots()
  if filter.food_id is some(id) { lots = lots.where("food_id = {id}") }
  if not filter.include_empty { lots = lots.where("remaining > 0") }
  db.page<Lot>(lots, "id", paging.page())
}

// Undoes an entry that was made by mistake.
fn remove_lot(_: SignedIn<Text>, edit tx: Tx, id: Int) {
  lot = error.found(tx.find<Lot>(access.lots(), id))
  if lot.remaining < lot.packages {
    fail error.conflict("some of this lot has been taken or has spoiled", code: "lot_in_use")
  }

  tx.delete(access.lots(), lot)
}

data SetAside is Json { until: Day }

fn set_aside(_: Staff<Text>, edit tx: Tx, id: Int, new: SetAside) -> Lot {
  if new.until <= calendar.today() {
    fail error.bad_request("a lot must be set aside until a day after today")
  }

  error.found(
    tx.execute_one<Lot>(
      "update {access.lots()} set set_aside_until = {new.until} where id = {id} returning *"
    )
  )
}

fn undo_set_aside(_: Staff<Text>, edit tx: Tx, id: Int) {
  tx.must_change("update {access.lots()} set set_aside_until = null where id = {id}")
}

// Some of a lot's packages.
pub data Part is Row { lot_id: Int, packages: Int }

// Pass all of a transaction's parts in one call. They're changed in order of their ids, so that two
// transactions can't each hold a lot that the other needs.
pub fn take_out(edit tx: Tx, parts: [Part]) {
  for Part { lot_id, packages } in parts.sorted_by(each => each.lot_id) {
    tx.must_change(
      "update {access.lots()} set remaining = remaining - {packages} where id = {lot_id}"
    )
  }
}

pub fn put_back(edit tx: Tx, parts: [Part]) {
  take_out(edit tx, parts.map(each => Part { ..each, packages: -each.packages }))
}
