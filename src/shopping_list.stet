// The best use of a budget, as the coordinator reads it. Nothing is bought until a volunteer
// records the purchase.
import json { Json }
import server/db { Tx }
import server/http { Staff }
import server/verbs { Verbs }
import ./amounts { Cost, Money }
import ./calendar
import ./groups { Group }
import ./outlook { Stock }
import ./servings { Servings }
import ./shopping { Aisle, Buy, Offer }
import ./situation { Situation, WhichOpening }

pub fn add_routes(edit router: http.Router<Text>) { router.query("GET /shopping-list", show_list) }

data Wanted is http.Query { budget: Cost }

data ShoppingList is Json { total: Money, unspent: Money, buy: List<Line>, groups: List<Effect> }

data Line is Json { food_id: Int, name: Text, packages: Int, servings: Servings, cost: Money }

// What the leanest opening of the month ahead can give, as a percentage of a full share.
data Effect is Json { group: Group, percent_before: Int, percent_after: Int }

fn show_list(_: Staff<Text>, edit tx: Tx, wanted: Wanted, which: WhichOpening) -> ShoppingList {
  known = situation.load(edit tx, which)
  aisles = Group.all.map(group => aisle(known, group, known.stock_of(group)))
  baskets = shopping.spend(wanted.budget.units, aisles)

  var buy = List<Line>(), effects = List<Effect>()
  for at, group in Group.all {
    for _, same_food in baskets[at].group_by(each => each.offer.food_id) {
      buy.push(line(known, same_food))
    }

    after = aisle(known, group, known.stock_of(group) + baskets[at].map(each => each.stock()))
    effects.push(Effect {
      group,
      percent_before: aisles[at].leanest_percent(),
      percent_after: after.leanest_percent(),
    })
  }

  total = buy.sum(each => each.cost)
  ShoppingList { total, unspent: wanted.budget - total, buy, groups: effects }
}

// The shopping is taken to be done just before the opening.
fn aisle(known: Situation, group: Group, stock: [Stock]) -> Aisle {
  var offers = List<Offer>()
  for food_id, food in known.foods {
    if food.group != group { continue }
    price = food.price else continue
    use_by = food.keeps_days.map(days => calendar.days_after(known.outlook.first().day, days))
    offers.push(Offer { food_id, per_package: food.servings.units, price: price.units, use_by })
  }

  Aisle(known.outlook, stock, known.hopes_of(group), group.full_share(), offers)
}

fn line(known: Situation, same_food: [Buy]) -> Line {
  food_id = same_food[0].offer.food_id
  Line {
    food_id,
    name: known.food(food_id).name,
    packages: same_food.sum(buy => buy.packages),
    servings: Servings.units(same_food.sum(buy => buy.stock().servings())),
    cost: Money.units(shopping.cost(same_food)),
  }
}
