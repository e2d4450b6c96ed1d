// Which shelves the coordinator has split into sections by package size.
import json { Json }
import sql { Row }
import server/db { Tx }
import server/http { Staff }
import server/verbs { Verbs }
import ./access
import ./amounts { Spread }
import ./groups { Group }

pub fn add_routes(edit router: http.Router<Text>) {
  router.change("PUT /shelves/:group/split", set_spread)
  router.change("DELETE /shelves/:group/split", remove_spread)
}

data NewSplit is Json { spread: Spread }

pub data Split is Json { group: Group, spread: Spread }
pub Split is Row { group as "food_group" }

fn set_spread(staff: Staff<Text>, edit tx: Tx, group: Group, new: NewSplit) -> Split {
  tx.execute("""
    insert into {access.splits_for_staff(staff)} (food_group, spread) values ({group}, {new.spread})
    on conflict (food_group) do update set spread = excluded.spread
    """)

  Split { group, spread: new.spread }
}

fn remove_spread(staff: Staff<Text>, edit tx: Tx, group: Group) {
  tx.execute("delete from {access.splits_for_staff(staff)} where food_group = {group}")
}
