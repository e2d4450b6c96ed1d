import ./samples { day, hope, stock, weekly_from }

fn offer(food_id: Int, servings: Int, cents: Int, use_by: Int? = none) -> Offer {
  Offer {
    food_id,
    per_package: servings * 100,
    price: cents,
    use_by: use_by.map(number => day(number)),
  }
}

// Five openings of 20 people, whose full share is 10 servings. So a full month is 1,000.
fn aisle(lots: [Stock], offers: [Offer], hopes: [Hope] = []) -> Aisle {
  Aisle(weekly_from(1), lots, hopes, 1000, offers)
}

// Each food's id and its packages.
fn bought(budget: Size, aisles: [Aisle]) -> List<(Int, Size)> {
  spend(budget, aisles).flat_map(basket => basket.map(buy => (buy.offer.food_id, buy.packages)))
}

test "the leanest group comes first, and the two then rise together" {
  aisles = [aisle([stock(300)], [offer(1, 10, 100)]), aisle([stock(100)], [offer(2, 10, 100)])]
  expect bought(1500, aisles) == [(2, 15)]
  expect bought(3000, aisles) == [(1, 5), (2, 25)]
  expect bought(0, aisles).is_empty()
}

test "nothing is bought beyond a full share" {
  expect bought(1_000_000, [aisle([stock(900)], [offer(1, 10, 100)])]) == [(1, 10)]
}

test "the best value is bought, and topped up with the change" {
  expect bought(2350, [aisle([], [offer(1, 5, 100), offer(2, 200, 2000)])]) == [(2, 1), (1, 3)]
}

test "a bargain in bulk doesn't leave another shelf empty" {
  aisles = [aisle([], [offer(1, 5, 100), offer(2, 200, 2000)]), aisle([], [offer(3, 5, 100)])]
  expect bought(2000, aisles) == [(1, 10), (3, 10)]
}

test "money that can't help the leanest group goes to the next" {
  aisles = [aisle([], [offer(1, 10, 900)]), aisle([], []), aisle([stock(500)], [offer(2, 10, 100)])]
  expect bought(500, aisles) == [(2, 5)]
}

test "a likely donation is bridged, and not bought twice" {
  expect bought(1_000_000, [aisle([], [offer(1, 10, 100)], [hope(9000, on: 10)])]) == [(1, 40)]
}

test "perishable food is bought only for the openings that it lasts" {
  milk = offer(1, 10, 100, use_by: 10)
  expect bought(1_000_000, [aisle([], [milk])]) == [(1, 40)]
  expect bought(1_000_000, [aisle([], [milk, offer(2, 10, 300)])]) == [(2, 60), (1, 40)]
}

test "stock that expires soon doesn't hide a bare shelf later" {
  soon_bare = aisle([stock(9000, use_by: 10)], [offer(1, 10, 100)])
  expect soon_bare.leanest_percent() == 0
  expect bought(1_000_000, [soon_bare]) == [(1, 60)]
}

test "if food that keeps costs too much, the money buys food for the first openings" {
  (milk, powder) = (offer(1, 10, 100, use_by: 10), offer(2, 30, 2000))
  expect bought(1000, [aisle([], [milk, powder])]) == [(1, 10)]
  expect bought(3000, [aisle([], [milk, powder])]) == [(2, 1), (1, 2), (1, 8)]
}

test "one dear package doesn't leave two other shelves bare" {
  aisles = [(1, 2000), (2, 1000), (3, 1000)].map(((id, cents)) => aisle([], [offer(id, 10, cents)]))
  expect bought(2000, aisles) == [(2, 1), (3, 1)]
}

type Small = Int where 1 <= it <= 40

test "no other split of the budget does more for the leaner of two groups" (
  budget: u8,
  stocks: (u8, u8),
  first: (Small, Small),
  second: (Small, Small),
) {
  aisles = [
    aisle([stock(Size(stocks.0))], [offer(1, first.0, first.1)]),
    aisle([stock(Size(stocks.1))], [offer(2, second.0, second.1)]),
  ]

  chosen = spend(Size(budget), aisles).map(basket => basket.sum(buy => buy.packages))
  reached = min(chosen[0] * first.0 + stocks.0, chosen[1] * second.0 + stocks.1)
  for a in 0..=Int(budget) / first.1 {
    b = (Int(budget) - a * first.1) / second.1
    expect reached >= min(1000, min(a * first.0 + stocks.0, b * second.0 + stocks.1))
  }
}

data Drawn { servings: Small, cents: Small, use_by: Small? }

test "while a shelf has less than one opening needs, no money is left that could add to it" (
  budget: u8,
  catalog: [[Drawn; 2]; 3],
) {
  offers = catalog.map(group => group.map(each => {
    offer(1, each.servings, each.cents, each.use_by.map(number => Int(number)))
  }))

  baskets = spend(Size(budget), offers.map(group => aisle([], group)))
  left = Int(budget) - baskets.sum(basket => cost(basket))
  for at, basket in baskets {
    // A full share at the first opening alone is 200 servings.
    if basket.sum(buy => buy.stock().servings()) < 200_00 {
      expect offers[at].all(each => each.price > left)
    }
  }
}

test "as many bare shelves get something as the budget allows" (budget: Small, prices: [Small; 4]) {
  baskets = spend(budget, prices.map(cents => aisle([], [offer(1, 10, cents)])))
  stocked = baskets.count(basket => not basket.is_empty())
  expect stocked == prices.size or prices.sorted()[..stocked + 1].sum(cents => Int(cents)) > budget
}

type Day = Int where 0 <= it <= 35

data Supply { servings: u8, comes: Day, lasts: Day? }

// The fewest whole servings that, if they kept, would bring every opening to this percentage. Any
// choice of openings has to be fed by the food that's here and good at one of them, counted once.
fn missing(percent: Int, lots: [Stock], hopes: [Hope]) -> Int {
  var most = 0
  for choice in 1..32 {
    days = [0, 1, 2, 3, 4].filter(week => (choice >> week) % 2 == 1).map(week => day(1 + 7 * week))
    here = lots.filter(lot => days.any(date => date <= (lot.use_by else date)))
    likely = hopes.filter(each => days.any(date => each.day < date <= (each.use_by else date)))
    supply = here.sum(lot => lot.servings()) + likely.sum(each => each.servings)
    most = max(most, (200 * percent * days.size - supply).ceil_div(100))
  }

  most
}

test "every donation counts once, at the openings that it reaches, and just the rest is bought" (
  stocked: [Supply; 2],
  pledged: [Supply; 4],
  budget: u8,
) {
  lots = stocked.map(each => stock(2 * Size(each.servings), each.lasts.map(days => Int(days))))
  hopes = pledged.map(each => {
    hope(2 * Size(each.servings), each.comes, each.lasts.map(days => each.comes + days))
  })

  shelf = aisle(lots, [offer(1, 1, 1)], hopes)
  percent = shelf.leanest_percent()
  expect missing(percent, lots, hopes) == 0
  expect percent == 100 or missing(percent + 1, lots, hopes) > 0

  needed = missing(100, lots, hopes)
  expect cost(spend(1000, [shelf])[0]) == needed
  expect cost(spend(Size(budget), [shelf])[0]) == min(needed, budget)

  // Milk is cheaper, but lasts just two openings.
  basket = spend(2000, [aisle(lots, [offer(1, 1, 2), offer(2, 1, 1, use_by: 10)], hopes)])[0]
  expect missing(100, lots + basket.map(buy => buy.stock()), hopes) == 0
  expect basket.sum(buy => buy.packages) == needed
}
