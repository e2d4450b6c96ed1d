// Food that was thrown away.
import error
import json { Json }
import sql { Row }
import time { Date }
import server/db { Page, Tx }
import server/http { Created, SignedIn }
import server/owned
import server/row
import server/verbs { Verbs }
import ./access
import ./amounts { Packages }
import ./calendar
import ./lots { Lot, Part }

pub fn add_routes(edit router: http.Router<Text>) {
  router.change("POST /spoilage", add_loss)
  router.read("GET /spoilage", list_losses)
  router.change("DELETE /spoilage/:id", remove_loss)
}

data NewLoss is Json { lot_id: Int, packages: Packages }
data Loss is Json, Row { id: Int, lot_id: Int, packages: Int, day: Date }

fn add_loss(_: SignedIn<Text>, edit tx: Tx, new: NewLoss) -> Created<Loss> {
  lot = error.found(tx.find<Lot>(access.lots(), new.lot_id))
  if new.packages > lot.remaining {
    fail error.conflict("lot {lot.id} has only {lot.remaining} left", code: "not_enough")
  }

  lots.take_out(edit tx, [Part { lot_id: lot.id, packages: new.packages }])
  Created(row.required(tx.execute_one<Loss>("""
    insert into {access.losses()} (lot_id, packages, day)
    values ({lot.id}, {new.packages}, {calendar.today()})
    returning *
    """)))
}

fn list_losses(_: SignedIn<Text>, paging: owned.Wanted<200>) -> Page<Loss> {
  db.page<Loss>(access.losses(), "id desc", paging.page())
}

// Undoes an entry that was made by mistake.
fn remove_loss(_: SignedIn<Text>, edit tx: Tx, id: Int) {
  loss = error.found(tx.find<Loss>(access.losses(), id))
  tx.delete(access.losses(), loss)
  lots.put_back(edit tx, [Part { lot_id: loss.lot_id, packages: loss.packages }])
}
