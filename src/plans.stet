// The plan for the next opening, as the coordinator reads it. It's worked out afresh each time.
import json { Json }
import time { Date }
import server/db { Tx }
import server/http { SignedIn }
import server/verbs { Verbs }
import ./allowance { Earlier }
import ./groups { Group }
import ./limits { sizes }
import ./outlook { Session, Stock }
import ./servings { Servings }
import ./shelf { Shelf }
import ./situation { Situation, WhichOpening }

pub fn add_routes(edit router: http.Router<Text>) { router.query("GET /plan", show_plan) }

pub data Plan is Json {
  day: Date,
  reopens_on: Date,
  attendance: List<Attendance>,
  shelves: List<ShelfPlan>,
  offer_freely: List<Batch>,
  give_away_now: List<Batch>,  // It's good today, but won't be by the opening.
  discard: List<Batch>,        // It has already expired.
}

pub data Attendance is Json { day: Date, households: Int, people: Int, by_size: [Size; sizes] }

pub data ShelfPlan is Json {
  group: Group,
  limits: [Size; sizes],
  servings_put_out: Servings,
  servings_held_back: Servings,
  servings_hoped_for: Servings,  // In time for one of the later openings.
  foods: List<FoodPlan>,
}

pub data FoodPlan is Json { food_id: Int, name: Text, put_out: Int = 0, held_back: Int = 0 }
pub data Batch is Json { food_id: Int, name: Text, packages: Int, use_by: Date? }

fn show_plan(_: SignedIn<Text>, edit tx: Tx, which: WhichOpening) -> Plan {
  make(situation.load(edit tx, which))
}

pub fn make(known: Situation) -> Plan {
  var shelves = List<ShelfPlan>(), offer_freely = List<Batch>()
  for group in Group.all {
    earlier = known.earlier.get(group) else Earlier {}
    planned = shelf.plan(
      known.outlook,
      known.stock_of(group),
      known.hopes_of(group),
      earlier,
      group.full_share(),
    )
    shelves.push(describe_shelf(known, group, planned))
    for portion in planned.portions {
      if portion.free > 0 { offer_freely.push(batch(known, portion.stock, portion.free)) }
    }
  }

  opening = known.outlook.first()
  var give_away_now = List<Batch>(), discard = List<Batch>()
  for stock in known.stock {
    if stock.is_good_on(opening.day) { continue }
    edit list = if stock.is_good_on(known.today) { give_away_now } else { discard }
    list.push(batch(known, stock, stock.packages))
  }

  Plan {
    day: opening.day,
    reopens_on: opening.reopens_on,
    attendance: known.outlook.sessions.map(describe_session),
    shelves,
    offer_freely,
    give_away_now,
    discard,
  }
}

fn describe_session(session: Session) -> Attendance {
  Attendance {
    day: session.day,
    households: session.crowd.households(),
    people: session.crowd.people(),
    by_size: session.crowd.by_size,
  }
}

fn describe_shelf(known: Situation, group: Group, planned: Shelf) -> ShelfPlan {
  var by_food = Map<Int, FoodPlan>(), put_out = 0, held_back = 0
  for portion in planned.portions {
    if portion.free == portion.stock.packages { continue }
    food_id = portion.stock.food_id
    edit food = by_food.get_or_insert(food_id, FoodPlan { food_id, name: known.food(food_id).name })
    food.put_out += portion.put_out
    food.held_back += portion.held_back
    put_out += portion.put_out * portion.stock.per_package
    held_back += portion.held_back * portion.stock.per_package
  }

  hoped_for = known.outlook.hoped_by(known.outlook.sessions.size - 1, known.hopes_of(group))
  ShelfPlan {
    group,
    limits: planned.limits.by_size,
    servings_put_out: Servings.units(put_out),
    servings_held_back: Servings.units(held_back),
    servings_hoped_for: Servings.units(hoped_for),
    foods: by_food.values().sorted_by(food => food.name[..]),
  }
}

fn batch(known: Situation, stock: Stock, packages: Size) -> Batch {
  Batch {
    food_id: stock.food_id,
    name: known.food(stock.food_id).name,
    packages,
    use_by: stock.use_by,
  }
}
