// The catalog. A food is one product in one size of package, such as a 15 oz can of black beans.
import error
import json { Json }
import sql { Row }
import server/db { Tx }
import server/http { Created, SignedIn }
import server/row_ids { Id }
import server/verbs { Verbs }
import ./access { Foods }
import ./groups { Group }

pub fn add_routes(edit router: http.Router<Text>) { router.change("POST /foods", add_food) }

type Name = Text where 1 <= it.char_count() <= 100 and not it.is_blank()

data NewFood is Json { name: Name, group: Group }

pub data Food is Json { id: Id<Foods>, name: Text, group: Group }
pub Food is Row { group as "food_group" }

fn add_food(_: SignedIn<Text>, edit tx: Tx, new: NewFood) -> Created<Food> {
  added = tx.execute_one<Food>("""
    insert into {access.foods()} (name, food_group) values ({new.name}, {new.group})
    on conflict (name) do nothing returning *
    """)
    else fail error.conflict("another food has that name", code: "name_taken")

  Created(added)
}
