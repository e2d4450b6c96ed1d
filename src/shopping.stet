// Spends a budget where families would otherwise get least. It raises the leanest opening of the
// leanest food group first, and the others once that has caught up with them.
import time { Date }
import ./outlook { Hope, Outlook, PerPackage, Stock }

// How well a group is supplied, in millionths of a full share.
const full_level = 1_000_000

pub type Cents = Int where 1 <= it

pub data Offer { food_id: Int, per_package: PerPackage, price: Cents, use_by: Date? }
pub data Buy { offer: Offer, packages: Size }

pub fn Buy.stock(self) -> Stock {
  Stock {
    food_id: @offer.food_id,
    packages: @packages,
    per_package: @offer.per_package,
    use_by: @offer.use_by,
  }
}

pub fn cost(basket: [Buy]) -> Int { basket.sum(buy => buy.packages * buy.offer.price) }

// All the hopes that would be here and good at just the sessions in `first..end`.
data PooledHopes { first: Size, end: Size, servings: Size }

// An offer, and the number of sessions that its food would last.
data ForSale { offer: Offer, life: Size }

// One food group's prospects at each session, and what's for sale.
pub type Aisle {
  days: List<Date>,
  full_shares: List<Int>,  // The servings that give everyone at a session a full share.
  still_good: List<Int>,
  pools: List<PooledHopes>,  // With the last to come first.
  for_sale: List<ForSale>,
}

pub spec fn Aisle.sells(self, offer: Offer) -> Bool {
  any each in @for_sale { each.offer == offer }
}

pub fn Aisle.new(
  outlook: Outlook,
  stock: [Stock],
  hopes: [Hope],
  full_share: Size,
  offers: [Offer],
) -> Aisle {
  claim every offer: Offer {
    if result.sells(offer) { offers.has(offer) }
  }

  sessions = outlook.sessions
  Aisle {
    days: sessions.map(session => session.day),
    full_shares: sessions.map(session => full_share * session.crowd.people()),
    still_good: sessions.map(session => servings_good_on(session.day, stock)),
    pools: pool_hopes(outlook, hopes),
    for_sale: offers.map(offer => {
      package = Buy { offer, packages: 1 }.stock()
      ForSale { offer, life: sessions.count(session => package.is_good_on(session.day)) }
    }),
  }
}

fn servings_good_on(day: Date, stock: [Stock]) -> Int {
  stock.sum(lot => if lot.is_good_on(day) { lot.servings() } else { 0 })
}

// This differs from the plan's `Outlook.hoped_by` on purpose. The plan sets today's limits, so it
// counts on no donation for its own opening, and through a later one only on those that are still
// good then. The shopping list mustn't buy what a donor will bring, so it counts each one toward
// every session that it reaches, even the first (rule 15). For both, a donation that's due on the
// day of a session may come too late for it.
fn pool_hopes(outlook: Outlook, hopes: [Hope]) -> List<PooledHopes> {
  var totals = Map<(Size, Size), Size>()
  for hope in hopes {
    first = outlook.sessions.count(session => session.day <= hope.day)
    end = outlook.sessions.count(session => hope.is_good_on(session.day))
    if first < end { totals.get_or_insert((first, end), 0) += hope.servings }
  }

  totals
    .map(((first, end), servings) => PooledHopes { first, end, servings })
    .sorted_by(each => -each.first)
}

// The share of a full visit that the leanest opening can give, if the food is shared out well.
pub fn Aisle.leanest_percent(self) -> Int {
  List.filled_by(100, at => at + 1).partition_point(percent => {
    needs = @needs(percent * full_level / 100, @days.size)
    every at, servings in needs { servings <= @still_good[at] }
  })
}

// For each of the first `count` sessions, the servings that it and the rest of them need to reach a
// level, besides the likely donations. Each donation goes to the latest sessions that it reaches,
// since whatever else could feed those has come no later, and so could feed the earlier ones.
fn Aisle.needs(self, level: Int, count: Size) -> List<Int> {
  var short = @full_shares[..count].map(share => i128(share) * level)
  for pool in @pools {
    var left = i128(pool.servings) * full_level
    for at in reverse pool.first..min(pool.end, count) {
      used = min(left, short[at])
      short[at] -= used
      left -= used
    }
  }

  for at in reverse 1..count { short[at - 1] += short[at] }
  short.map(total => Int(total).ceil_div(full_level))
}

pub spec fn bill(baskets: [List<Buy>]) -> Int {
  baskets.sum(basket => basket.sum(buy => buy.packages * buy.offer.price))
}

pub spec fn are_for_sale(baskets: [List<Buy>], aisles: [Aisle]) -> Bool {
  baskets.size == aisles.size and every at, basket in baskets {
    every buy in basket { aisles[at].sells(buy.offer) }
  }
}

// A basket's first `buys` won't be changed, and no package that's added costs more than `left`.
data Settled { buys: Size, left: Int }

// Returns a basket for each aisle.
pub fn spend(budget: Size, aisles: [Aisle]) -> List<List<Buy>> {
  claim bill(result) <= budget
  claim are_for_sale(result, aisles)

  var trip = Trip {
    aisles,
    budget,
    baskets: aisles.map(_ => List<Buy>()),
    settled: aisles.map(_ => Settled { buys: 0, left: budget }),
  }

  var rising = List.filled_by(aisles.size, at => at), level = 0
  while level < full_level and not rising.is_empty() {
    level = trip.raise_together(rising, level)
    if level == full_level { break }

    // They can't all take the next step, so some drop out.
    level += 1
    var still_rising = List<Int>()
    for at in trip.cheapest_step_first(rising, level) {
      if trip.raise_alone(at, level) { still_rising.push(at) }
    }

    rising = still_rising
  }

  trip.baskets
}

// The shopping so far, with a basket for each aisle.
type Trip { aisles: [Aisle], budget: Size, baskets: List<List<Buy>>, settled: List<Settled> }
  claim bill(@baskets) <= @budget and are_for_sale(@baskets, @aisles)

// Raises the chosen aisles as far as the money goes, and returns the level that they reach.
fn Trip.raise_together(edit self, chosen: [Int], from: Int) -> Int {
  var level = from, too_high = full_level + 1
  while too_high - level > 1 {
    middle = (level + too_high) / 2
    if @try_level(chosen, middle) { level = middle } else { too_high = middle }
  }

  level
}

fn Trip.cheapest_step_first(self, chosen: [Int], level: Int) -> List<Int> {
  steps = chosen.map(at => (cost(@refilled(at, level)) - cost(@baskets[at]), at))
  steps.sorted().map(((_, at)) => at)
}

// Returns whether the aisle reached the level. One that can't at first keeps what it has, and tries
// again with what it can still afford.
fn Trip.raise_alone(edit self, at: Int, level: Int) -> Bool {
  if @try_level([at], level) { return true }

  left = @budget - @baskets.sum(basket => cost(basket))
  @settled[at] = Settled { buys: @baskets[at].size, left }
  @try_level([at], level)
}

// Refills the chosen aisles' baskets to reach a level, unless that's over the budget.
fn Trip.try_level(edit self, chosen: [Int], level: Int) -> Bool {
  var refilled = copy @baskets
  for at in chosen { refilled[at] = @refilled(at, level) }

  var total = 0
  for at, basket in refilled {
    invariant total == bill(refilled[..at])

    total += cost(basket)
  }

  if total > @budget { return false }
  @baskets = refilled
  true
}

fn Trip.refilled(self, at: Int, level: Int) -> List<Buy> {
  @aisles[at].refill(@baskets[at], @settled[at], level)
}

// Shops for the last sessions first, since only food that keeps can reach those. Sessions that no
// affordable offer reaches can't be helped, so nothing is bought on their account.
fn Aisle.refill(self, before: [Buy], settled: Settled, level: Int) -> List<Buy> {
  claim every buy in result { before.has(buy) or @sells(buy.offer) }

  affordable = @for_sale.filter(each => each.offer.price <= settled.left)
  lives = Set.of(affordable.map(each => each.life)).keys().sorted()
  needs = @needs(level, lives.last() else 0)
  var basket = copy before[..settled.buys]
  for at, life in reverse lives {
    var shortfall = 0
    for first in (if at == 0 { 0 } else { lives[at - 1] })..life {
      bought = servings_good_on(@days[first], basket.map(buy => buy.stock()))
      shortfall = max(shortfall, needs[first] - @still_good[first] - bought)
    }

    lasting = affordable.filter_map(each => if each.life >= life { each.offer } else { none })
    basket.append(cover(shortfall, lasting))
  }

  basket
}

// Buys at least this many servings: all of one food, or the best value topped up with another.
fn cover(servings: Int, offers: [Offer]) -> List<Buy> {
  claim every buy in result { offers.has(buy.offer) }

  if servings <= 0 { return [] }

  best_value =
    offers.min_by(offer => F64(offer.price) / F64(offer.per_package)) else panic("there's an offer")
  bulk = Buy { offer: best_value, packages: servings / best_value.per_package }
  topped_up = [bulk, cheapest_single(servings % best_value.per_package, offers)]
  single = [cheapest_single(servings, offers)]
  if cost(topped_up) < cost(single) {
    topped_up.filter(buy => buy.packages > 0)
  } else {
    copy single
  }
}

// Of two that cost the same, this takes the one with more food.
fn cheapest_single(servings: Size, offers: [Offer]) -> Buy {
  buys = offers.map(offer => Buy { offer, packages: servings.ceil_div(offer.per_package) })
  buys.min_by(buy => (cost([buy]), -buy.stock().servings())) else panic("there's an offer")
}
