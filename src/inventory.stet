// What's in the building now, in servings by food group.
import json { Json }
import sql { Row }
import server/db
import server/http { SignedIn }
import server/verbs { Verbs }
import ./access
import ./calendar
import ./groups { Group }
import ./servings { Servings }

pub fn add_routes(edit router: http.Router<Text>) { router.read("GET /stock", show_stock) }

data Total is Json { group: Group, packages: Int = 0, servings: Servings = 0 }
Total is Row { group as "food_group" }

// Expired food is left out. The plan lists it, to be discarded.
fn show_stock(_: SignedIn<Text>) -> List<Total> {
  totals = db.all<Total>("""
    select food.food_group, sum(lot.remaining) as packages,
      sum(lot.remaining * food.servings) as servings
    from {access.lots()} join {access.foods()} on food.id = lot.food_id
    where lot.remaining > 0 and (lot.use_by is null or lot.use_by >= {calendar.today()})
    group by food.food_group
    """)

  Group.all.map(group => totals.first_where(total => total.group == group) else Total { group })
}
