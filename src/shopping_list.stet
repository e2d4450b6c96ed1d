// The best use of a budget, as the coordinator reads it. Nothing is bought until a volunteer
// records the purchase.
import json { Json }
import server/db { Tx }
import server/http { Staff }
import server/verbs { Verbs }
import ./amounts { Cost, Money }
import ./calendar
import ./groups { Group }
import ./outlook { Stock }
import ./servings { Servings }
import ./shopping { Aisle, Buy, Offer }
import ./situation { Situation, WhichOpening }

pub fn add_routes(edit router: http.Router<Text>) { router.query("GET /shopping-list", show_list) }

data Wanted is http.Query { budget: Cost }

data ShoppingList is Json { total: Money, unspent: Money, buy: List<Line>, groups: List<Effect> }

data Line is Json {
  food_id: Int,
  name: Text,
  packages: Int = 0,
  servings: Servings = 0,
  cost: Money = 0,
}

// What the leanest opening of the month ahead can give, as a percentage of a full share.
data Effect is Json { group: Group, percent_before: Int, percent_after: Int }

fn show_list(_: Staff<Text>, edit tx: Tx, wanted: Wanted, which: WhichOpening) -> ShoppingList {
  claim if succeeds {
    any situation.load(_, asked) returned known {
      asked == which and result == make(known, wanted.budget)
    }
  }

  make(situation.load(edit tx, which), wanted.budget)
}

fn make(known: Situation, budget: Cost) -> ShoppingList {
  // Buying what the lines say, at the catalog's prices, costs the total and no more than the
  // budget.
  claim every line in result.buy { is_priced(line, known) }
  claim result.total.units == result.buy.sum(line => line.cost.units)
  claim result.total <= budget and result.total + result.unspent == budget

  aisles = Group.all.map(group => aisle(known, group, ordinary_stock(known, group)))
  baskets = shopping.spend(budget.units, aisles)

  var buy = List<Line>(), effects = List<Effect>()
  for at, group in Group.all {
    invariant buy.sum(line => line.cost.units) == shopping.bill(baskets[..at])

    buy.append(lines(known, baskets[at]))
    after =
      aisle(known, group, ordinary_stock(known, group) + baskets[at].map(each => each.stock()))
    effects.push(Effect {
      group,
      percent_before: aisles[at].leanest_percent(),
      percent_after: after.leanest_percent(),
    })
  }

  total = Money.units(buy.sum(line => line.cost.units))
  ShoppingList { total, unspent: budget - total, buy, groups: effects }
}

spec fn is_priced(line: Line, known: Situation) -> Bool {
  known.foods.get(line.food_id) is some(food)
    and food.price is some(price)
    and line.name == food.name
    and line.cost.units == line.packages * price.units
    and line.servings.units == line.packages * food.servings.units
}

spec fn is_in_catalog(offer: Offer, known: Situation) -> Bool {
  known.foods.get(offer.food_id) is some(food)
    and food.price is some(price)
    and offer.price == price.units
    and offer.per_package == food.servings.units
}

// The list goes without what's set aside, even if the plan offers that freely.
fn ordinary_stock(known: Situation, group: Group) -> List<Stock> {
  known.holdings_of(group).map(each => each.stock)
}

// The shopping is taken to be done just before the opening.
fn aisle(known: Situation, group: Group, stock: [Stock]) -> Aisle {
  claim every offer: Offer {
    if result.sells(offer) { is_in_catalog(offer, known) }
  }

  var offers = List<Offer>()
  for food_id, food in known.foods {
    if food.group != group { continue }
    price = food.price else continue
    use_by = food.keeps_days.map(days => calendar.days_after(known.outlook.first().day, days))
    offers.push(Offer { food_id, per_package: food.servings.units, price: price.units, use_by })
  }

  Aisle(known.outlook, stock, known.hopes_of(group), group.full_share(), offers)
}

// A basket may have a food twice, and the list has it once.
fn lines(known: Situation, basket: [Buy]) -> List<Line> {
  proved require every buy in basket { is_in_catalog(buy.offer, known) }
  claim every line in result { is_priced(line, known) }
  claim result.sum(line => line.cost.units) == basket.sum(buy => buy.packages * buy.offer.price)

  var by_food = Map<Int, Line>()
  for at, buy in basket {
    invariant every id, line in by_food { line.food_id == id and is_priced(line, known) }
    invariant by_food.values().sum(line => line.cost.units)
      == basket[..at].sum(each => each.packages * each.offer.price)

    food_id = buy.offer.food_id
    edit line = by_food.get_or_insert(food_id, Line { food_id, name: known.food(food_id).name })
    line.packages += buy.packages
    line.servings += Servings.units(buy.stock().servings())
    line.cost += Money.units(buy.packages * buy.offer.price)
  }

  by_food.values()
}
