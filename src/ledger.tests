// A plain record of a pantry, kept beside the server. Each step is taken on both, and the tests
// then hold the server's replies to this. Days are numbered as in samples.tests.
import json
import server/scenarios { move_clock }
import ./amounts { Households, Money, Spread }
import ./attendance { Turnout }
import ./calendar
import ./groups { Group }
import ./openings { Opening }
import ./outlook { Hope, Outlook }
import ./rationing { BestOpening }
import ./samples { day }
import ./scenes {
  all_lots, coordinator, food_body, open_on, pledge, set_aside, split, spoil, visit,
}
import ./servings { Servings }
import ./supply { Gift }

// ## What's drawn

// Most foods share a shelf. The two that spoil start on either side of the 14 days that a donation
// has to last to be hoped for.
pub table Product | group: Group | keeps_days: Int? | cents: Int? {
  rice            | :grains      | none             | 149
  pasta           | :grains      | none             | none
  bread           | :grains      | 13               | 75
  cheese          | :dairy       | 14               | 310
}

pub fn Product.id(self) -> Int { Int(self) + 1 }

pub type Hundredths = Int where 25 <= it <= 1200
pub type Few = Int where 1 <= it <= 10
type Armful = Int where 1 <= it <= 30
pub type Many = Int where 1 <= it <= 150
type Percent = Int where 1 <= it <= 100
pub type Soon = Int where 1 <= it <= 40
pub type Gap = Int where 3 <= it <= 9

pub data Start { sizes: [Hundredths; 4], gap: Gap, households: Few?, day: Soon, drive: Delivery }

pub data Delivery { product: Product, packages: Many, lasts: Soon? }

// A u8 picks one of the rows that there are.
pub type Step =
  | donate(Delivery)
  | donate_monthly(Delivery, Soon)
  | buy(Delivery)
  | correct(Product, Hundredths, Soon?)
  | pledge(Product, Many, Soon, Percent)
  | withdraw_pledge(u8)
  | spoil(u8, Few)
  | undo_loss(u8)
  | come(Few, Product, Armful, u8)
  | undo_visit(u8)
  | open_extra(Soon, Few?)
  | split(Product, Spread?)
  | set_aside(u8, Soon?)
  | wait(Few)

// ## What's recorded

pub data Lot {
  id: Int,
  product: Product,
  packages: Int,
  received: Int,
  use_by: Int?,
  is_labeled: Bool,
  is_gift: Bool,
  set_aside_until: Int? = none,
}

pub data Pledge { id: Int, product: Product, packages: Int, due: Int, percent: Int }
pub data Loss { id: Int, lot_id: Int, packages: Int }
pub data Taking { lot_id: Int, packages: Int }
pub data Visit { id: Int, day: Int, size: Int, takings: List<Taking> }

pub data Ledger {
  today: Int,
  sizes: [Hundredths; 4],
  keeps_days: List<Int?> = Product.all.map(product => product.keeps_days),
  openings: Map<Int, Households?> = Map(),
  lots: List<Lot> = [],
  pledges: List<Pledge> = [],
  losses: List<Loss> = [],
  visits: List<Visit> = [],
  spreads: Map<Group, Spread> = Map(),
}

pub fn Lot.lasts_to(self, number: Int) -> Bool { number <= (@use_by else number) }

pub fn Visit.took(self, lot: Lot) -> Int {
  @takings.sum(taking => if taking.lot_id == lot.id { taking.packages } else { 0 })
}

pub fn Ledger.left_of(self, lot: Lot) -> Int {
  lost = @losses.sum(loss => if loss.lot_id == lot.id { loss.packages } else { 0 })
  lot.packages - lost - @visits.sum(each => each.took(lot))
}

pub fn Ledger.size_of(self, product: Product) -> Int { @sizes[Int(product)] }

// The use-by day of a delivery that has no date of its own.
fn Ledger.usual_use_by(self, product: Product, received: Int) -> Int? {
  @keeps_days[Int(product)].map(days => received + days)
}

fn Ledger.is_hoped_for(self, product: Product) -> Bool { (@keeps_days[Int(product)] else 14) >= 14 }

pub fn Ledger.openings_from(self, first: Int) -> List<Int> {
  @openings.keys().filter(number => number >= first).sorted()
}

// Whether a lot stays in the back room at an opening. One that would expire there doesn't (rule 2).
pub fn Ledger.keeps_aside(self, lot: Lot, opening: Int) -> Bool {
  until = lot.set_aside_until else return false
  opening < until and lot.lasts_to(@openings_from(opening + 1)[0])
}

// ## What a plan should be made from
// The projections themselves have tests of their own. These check what the database gives them.

// Returns none if there's nothing to go by.
pub fn Ledger.outlook(self, from: Int) -> Outlook? {
  scheduled = @openings_from(from)
    .map(number => Opening { day: day(number), expected_households: @openings[number] })
  since = calendar.months_after(day(from), -3)
  history = @visits
    .filter(each => day(each.day) >= since and each.day < from)
    .sorted_by(each => each.day)
    .map(each => Turnout { day: day(each.day), household_size: each.size, households: 1 })
  earlier = @openings.keys().filter(number => number < from).sorted().reversed()
  stand_in = (@openings_from(from) + earlier).filter_map(number => @openings[number]).first()
  attendance.project(scheduled, history, stand_in) catch _ { return none }
}

pub fn Ledger.hopes(self, group: Group, outlook: Outlook) -> List<Hope> {
  gifts = @lots
    .filter(lot => lot.product.group == group and lot.is_gift and lot.lasts_to(lot.received + 14))
    .map(lot => Gift {
      day: day(lot.received),
      servings: lot.packages * @size_of(lot.product),
      use_by: lot.use_by.map(number => day(number)),
    })

  counted = @pledges
    .filter(each => each.percent >= 50)
    .filter(
      each => each.product.group == group and @is_hoped_for(each.product) and each.due > @today
    )

  var pledged = List<Hope>()
  for (due, use_by), alike in counted.group_by(
    each => (each.due, @usual_use_by(each.product, each.due))
  ) {
    servings = alike.sum(each => each.packages * @size_of(each.product) * each.percent) / 100
    pledged.push(Hope { day: day(due), servings, use_by: use_by.map(number => day(number)) })
  }

  supply.project(day(@today), outlook.sessions[outlook.sessions.size - 1].day, gifts, pledged)
}

// The most per person that was taken at an earlier opening of the same month, apart from food that
// wouldn't have lasted to the next.
pub fn Ledger.best_before(self, group: Group, opening: Int) -> BestOpening {
  var best = BestOpening {}
  for number, visits in @visits.group_by(each => each.day) {
    if number >= opening or day(number).year_month() != day(opening).year_month() { continue }

    next = @openings_from(number + 1)[0]
    servings = @lots
      .filter(lot => lot.product.group == group and lot.lasts_to(next))
      .sum(lot => visits.sum(each => each.took(lot)) * @size_of(lot.product))
    people = visits.sum(each => min(each.size, 8))
    if servings * best.people >= best.servings * people { best = BestOpening { servings, people } }
  }

  best
}

// ## Taking steps

// The calendar outlasts any run of steps, and one household came to its first opening.
pub fn Ledger.new(start: Start) -> Ledger {
  var ledger = Ledger { today: 1, sizes: start.sizes }
  for product in Product.all {
    body = ledger.describe(product, product.keeps_days)
    expect coordinator().post("/foods", body).int_at("id") == product.id()
  }

  ledger.open(List.filled_by(Size(700 / start.gap), at => start.gap * at - 13), start.households)
  _ = ledger.come(3, [], -13)
  ledger.wait(start.day - 1)
  ledger.receive(start.drive, ledger.today, is_gift: true)
  ledger
}

fn Ledger.describe(self, product: Product, keeps_days: Int?) -> Text {
  price = product.cents.map(cents => Money.units(cents))
  food_body(product.name, product.group.name, Servings.units(@size_of(product)), price, keeps_days)
}

pub fn Ledger.apply(edit self, step: Step) {
  match step {
    :donate(delivery) => @receive(delivery, @today, is_gift: true)
    :donate_monthly(delivery, ago) => for back in [ago, ago + 30] {
      @receive(delivery, @today - back, is_gift: true)
    }
    :buy(delivery) => @receive(delivery, @today, is_gift: false)
    :correct(product, size, keeps_days) => @correct(product, size, keeps_days)
    :pledge(product, packages, days, percent) => @pledge(product, packages, @today + days, percent)
    :withdraw_pledge(pick) => if not @pledges.is_empty() {
      undo("/pledges/{@pledges.remove(Int(pick) % @pledges.size).id}")
    }
    :spoil(pick, packages) => if not @lots.is_empty() {
      @spoil(@lots[Int(pick) % @lots.size], packages)
    }
    :undo_loss(pick) => if not @losses.is_empty() {
      undo("/spoilage/{@losses.remove(Int(pick) % @losses.size).id}")
    }
    :come(size, product, packages, pick) => {
      latest_first = @openings_from(-13).filter(number => number <= @today).reversed()
      _ = @come(size, [(product, packages)], latest_first[Int(pick) % min(latest_first.size, 3)])
    }
    :undo_visit(pick) => if not @visits.is_empty() {
      undo("/visits/{@visits.remove(Int(pick) % @visits.size).id}")
    }
    :open_extra(days, households) => @open([@today + days - 1], households)
    :split(product, spread) => @split(product.group, spread)
    :set_aside(pick, days) => if not @lots.is_empty() {
      @set_aside(Int(pick) % @lots.size, days.map(count => @today + count))
    }
    :wait(days) => @wait(days)
  }

  // Every package is on the shelf, taken or spoiled.
  listed = all_lots()
  expect listed.map(lot => lot.remaining) == @lots.map(lot => @left_of(lot))

  // No step changes a lot's date, apart from one that gives its food a new `keeps_days`.
  expect listed.map(lot => lot.use_by) == @lots.map(lot => lot.use_by.map(number => day(number)))

  expect listed.map(lot => lot.set_aside_until)
    == @lots.map(lot => lot.set_aside_until.map(number => day(number)))
}

fn undo(path: Str) { expect coordinator().delete(path).status() == 204 }

pub fn Ledger.wait(edit self, days: Int) {
  move_clock(24h * days)
  @today += days
}

fn Ledger.open(edit self, days: [Int], estimate: Few?) {
  open_on(days.map(number => "{day(number)}"), estimate.map(count => Int(count)))
  for number in days { @openings[number] = estimate.map(count => Households(count)) }
}

fn Ledger.split(edit self, group: Group, spread: Spread?) {
  if spread is some(times) {
    split(group.name, times)
    @spreads[group] = times
  } else {
    undo("/shelves/{group.name}/split")
    _ = @spreads.swap_remove(group)
  }
}

fn Ledger.set_aside(edit self, at: Int, until: Int?) {
  @lots[at].set_aside_until = until
  if until is some(number) {
    set_aside(@lots[at].id, "{day(number)}")
  } else {
    undo("/lots/{@lots[at].id}/set-aside")
  }
}

// A lot that lasts one day had expired the day before it came.
fn Ledger.receive(edit self, delivery: Delivery, received: Int, is_gift: Bool) {
  Delivery { product, packages, lasts } = delivery
  labeled = lasts.map(days => received + days - 2)
  body = json.object()
    .put("food_id", product.id())
    .put("packages", packages)
    .put("received_on", day(received))
    .put("use_by", labeled.map(number => day(number)))
  reply = if is_gift {
    coordinator().post("/donations", body.finish())
  } else {
    coordinator().post("/purchases", body.put("cost", 5).finish())
  }

  (use_by, is_labeled) = (labeled else @usual_use_by(product, received), labeled is not none)
  @lots.push(Lot {
    id: reply.int_at("id"),
    product,
    packages,
    received,
    use_by,
    is_labeled,
    is_gift,
  })
}

fn Ledger.correct(edit self, product: Product, size: Hundredths, keeps_days: Soon?) {
  @sizes[Int(product)] = size
  body = @describe(product, keeps_days.map(days => Int(days)))
  expect coordinator().put("/foods/{product.id()}", body).status() == 200

  @keeps_days[Int(product)] = Int(keeps_days else return)
  @lots = @lots.map(lot => if lot.is_labeled {
    lot
  } else {
    Lot { ..lot, use_by: @usual_use_by(lot.product, lot.received) }
  })
}

fn Ledger.pledge(edit self, product: Product, packages: Int, due: Int, percent: Int) {
  id = pledge(product.id(), packages, "{day(due)}", percent).int_at("id")
  @pledges.push(Pledge { id, product, packages, due, percent })
}

fn Ledger.spoil(edit self, lot: Lot, packages: Int) {
  reply = spoil(lot.id, packages)
  if packages > @left_of(lot) {
    expect reply.text_at("code") == "not_enough"
  } else {
    @losses.push(Loss { id: reply.int_at("id"), lot_id: lot.id, packages })
  }
}

// Returns whether there was enough. Each product is named at most once.
pub fn Ledger.come(edit self, size: Int, items: [(Product, Int)], on: Int) -> Bool {
  reply = visit(size, items.map(((product, packages)) => (product.id(), packages)), "{day(on)}")
  var takings = List<Taking>()
  for (product, packages) in items {
    usable = @lots.filter(lot => lot.product == product and lot.lasts_to(on))
    var wanted = packages
    in_turn = usable.sorted_by(
      lot => (@keeps_aside(lot, on), lot.received > on, lot.use_by else Int.max_value())
    )
    for lot in in_turn {
      taken = min(wanted, @left_of(lot))
      if taken > 0 { takings.push(Taking { lot_id: lot.id, packages: taken }) }
      wanted -= taken
    }

    if wanted > 0 {
      expect reply.text_at("code") == "not_enough"
      return false
    }
  }

  @visits.push(Visit { id: reply.int_at("id"), day: on, size, takings })
  true
}
