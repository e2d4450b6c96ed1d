// Holds the server's replies to the rules in NOTES.md, for drawn pantries.
import json { Json }
import keys
import zone
import server/scenarios
import ./amounts { Money, Spread }
import ./groups { Group }
import ./ledger { Delivery, Few, Gap, Hundredths, Ledger, Lot, Many, Soon, Product, Start, Step }
import ./limits { sizes }
import ./outlook { Hope, Stock }
import ./plans { Batch, FoodPlan, KeptLot, Plan, ShelfPlan }
import ./samples { day }
import ./servings { Servings }
import ./scenes { coordinator, test_keys, with_server }

with scenarios, keys.Keys, keys.KeyChecks = test_keys()

// What follows a step: a look at the replies, or the whole of the next opening.
type Then = look | look_past_today | open_up

test "every reply keeps the rules, whatever has been recorded" (
  start: Start,
  steps: [(Step, Then); 24],
  cents: u16,
) {
  set_time_limit(5m)
  with_server(() => {
    var ledger = Ledger(start)
    for (step, then) in steps {
      ledger.apply(step)
      if then is :open_up {
        ledger.wait(ledger.openings_from(ledger.today + 1)[0] - ledger.today)
      }

      plan = checked_plan(ledger, after_today: then is :look_past_today) else continue
      if then is :open_up { serve(edit ledger, plan) }
    }

    for after_today in [false, true] {
      check_signs(checked_plan(ledger, after_today) else continue, after_today)
      check_shopping_list(ledger, Money.units(cents), after_today)
    }
  })
}

// The steps above seldom play several openings of one month, which held-over food needs.
test "every plan keeps the rules, in a month of dated food" (
  start: Start,
  drive: Many,
  deliveries: [(Many, Soon, Bool); 5],
) {
  set_time_limit(5m)
  with_server(() => {
    rice = Delivery { product: :rice, packages: drive, lasts: none }
    var ledger = Ledger(Start { ..start, day: 1, drive: rice })
    for (packages, life, is_before_opening) in deliveries {
      pasta = Delivery { product: :pasta, packages, lasts: life / 2 + 2 }
      if not is_before_opening { ledger.apply(:donate(pasta)) }
      ledger.wait(ledger.openings_from(ledger.today + 1)[0] - ledger.today)
      if is_before_opening { ledger.apply(:donate(pasta)) }
      serve(edit ledger, checked_plan(ledger, false) else panic("there's a past visit"))
    }
  })
}

type Unlikely = Int where 1 <= it < 50

test "however many unlikely pledges there are, the advice is as it would be without them" (
  start: Start,
  steps: [Step; 4],
  pledges: [(Product, Many, Soon, Unlikely); 4],
  cents: u16,
) {
  set_time_limit(5m)
  with_server(() => {
    var ledger = Ledger(start)
    for step in steps { ledger.apply(step) }

    paths: List<Text> = ["/plan", "/signs", "/shopping-list?budget={Money.units(cents)}"]
    before = paths.map(path => coordinator().get(path).body)
    for (product, packages, days, percent) in pledges {
      ledger.apply(:pledge(product, packages, days, percent))
    }

    expect paths.map(path => coordinator().get(path).body) == before
  })
}

// The steps above seldom split a shelf that has several foods out.
test "a split shelf keeps the rules all month, and a spread changes nothing but its limits" (
  start: Start,
  spread: Spread,
  drives: [(Many, Soon?); 3],
  cents: u16,
) {
  set_time_limit(5m)
  with_server(() => {
    var ledger = Ledger(Start { ..start, day: 1 })
    for at, (packages, lasts) in drives {
      ledger.apply(:donate(Delivery { product: Product.all[at], packages, lasts }))
    }

    shopping = "/shopping-list?budget={Money.units(cents)}"
    for _ in 0..3 {
      ledger.wait(ledger.openings_from(ledger.today + 1)[0] - ledger.today)
      ledger.apply(:split(:rice, none))
      whole = checked_plan(ledger, false) else panic("there's a past visit")
      list = coordinator().get(shopping).body

      ledger.apply(:split(:rice, spread))
      plan = checked_plan(ledger, false) else panic("there's a past visit")
      check_signs(plan, after_today: false)

      // Rule 12.
      var rest = copy plan
      (before, after) = (whole.shelves[0], plan.shelves[0])
      rest.shelves[0] = ShelfPlan {
        ..after,
        spread: none,
        limits: before.limits,
        sections: before.sections,
      }

      expect rest == whole and coordinator().get(shopping).body == list

      // Rule 11.
      for at, limit in before.limits { expect limit == 0 or after.limits[at] > 0 }

      serve(edit ledger, plan)
      expect checked_plan(ledger, false)?.shelves == plan.shelves
    }
  })
}

// The steps above seldom keep a lot aside until its day comes, or until it would spoil.
test "every plan keeps the rules, in a month of set-aside lots" (
  start: Start,
  drives: [(Delivery, Soon); 4],
) {
  set_time_limit(5m)
  with_server(() => {
    var ledger = Ledger(Start { ..start, day: 1 })
    for at, (delivery, days) in drives {
      ledger.apply(:donate(delivery))
      ledger.apply(:set_aside(u8(at + 1), days))
    }

    for _ in 0..4 {
      ledger.wait(ledger.openings_from(ledger.today + 1)[0] - ledger.today)
      plan = checked_plan(ledger, false) else panic("there's a past visit")
      serve(edit ledger, plan)
      expect checked_plan(ledger, false) == plan

      // Nobody who kept to the limits has had a package of a lot that's still set aside.
      expect plan.set_aside.all(lot => lot.packages == ledger.lots[lot.lot_id - 1].packages)
    }
  })
}

// A purchase isn't projected, so one that's set aside should leave no trace.
test "the shelves and the shopping list are as they would be without a set-aside lot" (
  start: Start,
  steps: [Step; 4],
  delivery: Delivery,
  cents: u16,
) {
  set_time_limit(5m)
  with_server(() => {
    var ledger = Ledger(start)
    for step in steps { ledger.apply(step) }

    shopping = "/shopping-list?budget={Money.units(cents)}"
    (plan, list) = (checked_plan(ledger, false), coordinator().get(shopping).body)
    ledger.apply(:buy(delivery))
    ledger.apply(:set_aside(u8(ledger.lots.size - 1), 10))
    expect checked_plan(ledger, false)?.shelves == plan?.shelves
    expect plan is none or coordinator().get(shopping).body == list
  })
}

// Rule 4 from the families' side, with no model of the pace.
test "if food keeps and pledges come, no household's limit falls during the month" (
  size: Hundredths,
  gap: Gap,
  households: Few,
  drive: Many,
  promised: [(Many, Soon); 3],
) {
  set_time_limit(5m)
  with_server(() => {
    rice = Delivery { product: :rice, packages: drive, lasts: none }
    var ledger = Ledger(Start { sizes: [size; 4], gap, households, day: 1, drive: rice })
    for (packages, days) in promised { ledger.apply(:pledge(:rice, packages, days, 100)) }

    // With no history but its own, the same crowd is expected at every opening.
    ledger.apply(:undo_visit(0))
    crowd = (checked_plan(ledger, false) else panic("there's an estimate")).attendance[0].by_size
    var best = [0; sizes]
    while ledger.today <= 31 {
      for pledge in copy ledger.pledges {
        if pledge.due == ledger.today {
          ledger.apply(:donate(Delivery { ..rice, packages: pledge.packages }))
        }
      }

      if ledger.openings.has(ledger.today) {
        plan = checked_plan(ledger, false) else panic("there's an estimate")
        expect plan.attendance[0].by_size == crowd
        for at, limit in plan.shelves[0].limits {
          expect crowd[at] == 0 or limit >= best[at]
          best[at] = limit
        }

        serve(edit ledger, plan)
      }

      ledger.wait(1)
    }
  })
}

// Rule 3: every expected household takes its limits, and the food is really there. The first also
// takes all that's free.
fn serve(edit ledger: Ledger, plan: Plan) {
  var sections = plan.shelves.flat_map(shelf => shelf.sections), free = copy plan.offer_freely
  for at, households in plan.attendance[0].by_size {
    for _ in 0..households {
      var bag = [0; 4]
      while free.pop() is some(batch) { bag[batch.food_id - 1] += batch.packages }
      for edit section in sections {
        var wanted: Int = section.limits[at]
        for edit food in section.foods {
          taken = min(wanted, food.put_out)
          food.put_out -= taken
          bag[food.food_id - 1] += taken
          wanted -= taken
        }

        expect wanted == 0
      }

      items = Product.all.map(product => (product, bag[Int(product)])).filter(item => item.1 > 0)
      expect ledger.come(if at == sizes - 1 { 11 } else { at + 1 }, items, ledger.today)
    }
  }
}

// Returns none if there are no visits or estimates to go by.
fn checked_plan(ledger: Ledger, after_today: Bool) -> Plan? {
  reply = coordinator().get("/plan?after_today={after_today}")
  from = ledger.today + if after_today { 1 } else { 0 }
  outlook = ledger.outlook(from) else {
    expect reply.text_at("code") == "no_attendance"
    return none
  }

  (plan, coming) = (json.decode<Plan>(reply.body), ledger.openings_from(from))
  expect plan.day == day(coming[0]) and plan.reopens_on == day(coming[1])
  expect not plan.reopens_on_is_guess
  expect plan.attendance.map(each => (each.day, each.by_size))
    == outlook.sessions.map(each => (each.day, each.crowd.by_size))
  expect plan.shelves.map(shelf => shelf.group) == Group.all

  for product in Product.all { check_packages(product, plan, ledger, coming) }
  check_set_aside(plan, ledger, coming[0])
  for shelf in plan.shelves {
    check_limits(shelf, plan)
    check_sections(shelf, ledger)
    check_pace(shelf, plan, ledger, coming, ledger.hopes(shelf.group, outlook))
  }

  plan
}

// Rules 1 and 3.
fn check_limits(shelf: ShelfPlan, plan: Plan) {
  expect shelf.limits.is_sorted()
  for at, limit in shelf.limits {
    expect limit == shelf.sections.sum(section => section.limits[at])
  }

  crowd = plan.attendance[0]
  for section in shelf.sections {
    expect section.limits.is_sorted()

    var unclaimed = section.foods.sum(food => food.put_out)
    for at in 0..sizes { unclaimed -= section.limits[at] * crowd.by_size[at] }
    expect 0 <= unclaimed < crowd.households
  }
}

// Rule 10, and that each food that's put out is in one section.
fn check_sections(shelf: ShelfPlan, ledger: Ledger) {
  expect shelf.spread == ledger.spreads.get(shelf.group)
  expect shelf.spread is not none or shelf.sections.size <= 1

  placed = shelf.sections.flat_map(section => section.foods)
  out = shelf.foods.filter(food => food.put_out > 0)
  expect placed.map(food => (food.name, food.food_id, food.put_out)).sorted()
    == out.map(food => (food.name, food.food_id, food.put_out))

  var smallest_so_far = Int.max_value()
  for section in shelf.sections {
    expect section.foods.map(food => food.name).is_sorted()

    servings = section.foods.map(food => ledger.size_of(Product.all[food.food_id - 1])).sorted()
    (smallest, largest) = (servings[0], servings[servings.size - 1])
    expect largest < smallest_so_far
    if shelf.spread is some(spread) { expect section.joined == (largest > spread * smallest) }
    smallest_so_far = smallest
  }
}

// What the lot had before the opening's own visits. If it has expired, only what's left matters.
// One that's kept aside counts for nothing.
fn before_opening(ledger: Ledger, lot: Lot, opening: Int) -> Int {
  if ledger.keeps_aside(lot, opening) { return 0 }
  taken = ledger.visits.sum(visit => if visit.day == opening { visit.took(lot) } else { 0 })
  ledger.left_of(lot) + if lot.lasts_to(opening) { taken } else { 0 }
}

// Rules 2, 3 and 13: the plan has each package that's here in the right place, and no others.
fn check_packages(product: Product, plan: Plan, ledger: Ledger, coming: [Int]) {
  lots = ledger.lots.filter(lot => lot.product == product)
  var lasting = 0
  for _, alike in lots.group_by(lot => lot.use_by) {
    (lot, here) = (alike[0], alike.sum(each => before_opening(ledger, each, coming[0])))
    free = listed(plan.offer_freely, lot)
    places = (listed(plan.discard, lot), listed(plan.give_away_now, lot), free)
    if not lot.lasts_to(ledger.today) {
      expect places == (here, 0, 0)
    } else if not lot.lasts_to(coming[0]) {
      expect places == (0, here, 0)
    } else if not lot.lasts_to(coming[1]) {
      expect places == (0, 0, here)
    } else {
      outlasts_month = lot.lasts_to(coming[plan.attendance.size])
      expect places == (0, 0, if outlasts_month { 0 } else { min(free, here) })
      lasting += here - free
    }
  }

  foods = plan.shelves[Int(product.group)].foods.filter(food => food.food_id == product.id())
  expect foods.sum(food => food.put_out + food.held_back) == lasting
}

fn check_set_aside(plan: Plan, ledger: Ledger, opening: Int) {
  kept = ledger.lots.filter(lot => ledger.keeps_aside(lot, opening) and ledger.left_of(lot) > 0)
  expect plan.set_aside == kept.map(lot => KeptLot {
    lot_id: lot.id,
    food_id: lot.product.id(),
    name: lot.product.name,
    until: day(lot.set_aside_until else panic("a kept lot has a day")),
    packages: ledger.left_of(lot),
  })
}

fn listed(batches: [Batch], lot: Lot) -> Int {
  use_by = lot.use_by.map(number => day(number))
  batches.sum(batch => if batch.food_id == lot.product.id() and batch.use_by == use_by {
    batch.packages
  } else {
    0
  })
}

// Rule 4: what's put out is within the pace, and one more package wouldn't be, or would break
// rule 9 or 14.
fn check_pace(shelf: ShelfPlan, plan: Plan, ledger: Ledger, coming: [Int], hopes: [Hope]) {
  (out, held) = (shelf.servings_put_out.units, shelf.servings_held_back.units)
  sized = shelf.foods.map(food => (food, ledger.size_of(Product.all[food.food_id - 1])))
  expect out == sized.sum(((food, size)) => food.put_out * size)
  expect held == sized.sum(((food, size)) => food.held_back * size)

  people = plan.attendance[0].people
  full_share = 700 * shelf.group.daily_servings
  var for_a_month = full_share * people, for_this_month = full_share * people
  var all_people = 0, hoped = 0
  best = ledger.best_before(shelf.group, coming[0])
  held_over = servings_held_over(shelf.group, ledger, coming)
  var to_spare = out + held, urgent = List<Urgent>(), later_openings = List<Later>()
  for at, session in plan.attendance {
    all_people += session.people
    if at > 0 {
      hoped = hopes
        .filter(hope => hope.day < session.day and session.day <= (hope.use_by else session.day))
        .sum(hope => hope.servings)
    }

    even = (out + held + hoped) * people / all_people
    for_a_month = min(for_a_month, even)
    if session.day.month == plan.day.month {
      for_this_month = min(for_this_month, even)

      (supply, later) = (out + held + hoped, all_people - people)
      as_the_best = min((best.servings * later).ceil_div(max(best.people, 1)), full_share * later)
      as_today = (supply + held_over) * people / all_people - held_over
      to_spare = min(to_spare, max(supply - as_the_best, as_today))

      expiring = rationed_until(coming[at], shelf.group, plan, ledger, coming[0])
      lines = sized.map(((food, size)) => {
        Stocked { food, size, expiring: packages_of(food, expiring) }
      })

      if at > 0 {
        later_openings.push(Later { lines, hoped, people, all_people })
      }
    }

    lots = rationed_until(coming[at + 1], shelf.group, plan, ledger, coming[0])
    urgent.push(Urgent { pace: lots.sum(lot => lot.servings()) * people / all_people, lots })
  }

  expect shelf.servings_hoped_for.units == hoped

  before_it_spoils = urgent.map(each => each.pace).max() else 0
  as_earlier = if best.people == 0 { 0 } else { (best.servings * people).ceil_div(best.people) }
  pace = max(max(for_a_month, before_it_spoils), min(as_earlier, for_this_month))
  expect out <= pace

  // Rule 14. Of each food, the soonest date goes out first.
  for opening in later_openings {
    expect opening.allows(line => max(line.food.put_out - line.expiring, 0))
  }

  // Rule 9: only food that would spoil goes out beyond what the later openings can spare.
  for food in shelf.foods {
    expect out <= to_spare
      or food.put_out == 0
      or urgent.any(each => out <= each.pace and each.packages_of(food) >= food.put_out)
  }

  for (food, size) in sized {
    if later_openings.any(opening => opening.may_hold_back(food)) { continue }

    sharing = shelf.foods.filter(other => other == food or other.put_out > 0)
    all_in_time = urgent.filter(
      each => sharing.all(other => each.packages_of(other) == other.put_out + other.held_back)
    )
    ceiling = max(to_spare, all_in_time.map(each => each.pace).max() else 0)
    expect food.held_back == 0 or out + size > min(pace, ceiling)
  }
}

// The lots that have to be gone by some opening, and the pace that they call for.
data Urgent { pace: Int, lots: List<Stock> }

fn Urgent.packages_of(self, food: FoodPlan) -> Int { packages_of(food, @lots) }

fn packages_of(food: FoodPlan, lots: [Stock]) -> Int {
  lots.sum(lot => if lot.food_id == food.food_id { lot.packages } else { 0 })
}

// A shelf's foods, as they stand to a later opening of the month.
data Later { lines: List<Stocked>, hoped: Int, people: Int, all_people: Int }
data Stocked { food: FoodPlan, size: Int, expiring: Int }

fn Stocked.here(self) -> Int { @food.put_out + @food.held_back }
fn Stocked.lasting(self) -> Int { @here() - @expiring }

// Whether it's left its part, if this many go out of each food's packages that would last to it.
fn Later.allows(self, going: fn(Stocked) -> Int) -> Bool {
  on_shelf = @lines.sum(line => line.here() * line.size)
  supply = @lines.sum(line => line.lasting() * line.size) + @hoped
  if @lines.sum(line => going(line) * line.size) * @all_people > supply * @people { return false }

  @lines.all(largest => {
    small = @lines.filter(line => line.size <= largest.size)
    hoped = (@hoped * small.sum(line => line.here())).ceil_div(on_shelf)
    packages = small.sum(line => line.lasting()) + hoped
    small.sum(line => going(line)) <= (packages * @people).ceil_div(@all_people)
  })
}

// Whether one more of a food could be over its caps. The reply doesn't say which of a food's lots
// the planner counted, so this supposes those that last.
fn Later.may_hold_back(self, food: FoodPlan) -> Bool {
  @lines.any(line => line.food == food and line.expiring <= food.put_out) and not @allows(line => {
    min(line.food.put_out + if line.food == food { 1 } else { 0 }, line.lasting())
  })
}

fn servings_held_over(group: Group, ledger: Ledger, coming: [Int]) -> Int {
  ledger.lots
    .filter(lot => lot.product.group == group)
    .filter(lot => lot.lasts_to(coming[0]) and not lot.lasts_to(coming[1]))
    .filter(lot => ledger.openings.any((number, _) => lot.received <= number < coming[0]))
    .sum(lot => before_opening(ledger, lot, coming[0]) * ledger.size_of(lot.product))
}

// The packages on a shelf that aren't free, and that expire before the day numbered `until`.
fn rationed_until(
  until: Int,
  group: Group,
  plan: Plan,
  ledger: Ledger,
  opening: Int,
) -> List<Stock> {
  lots = ledger.lots.filter(
    lot => lot.product.group == group and lot.lasts_to(opening) and not lot.lasts_to(until)
  )
  lots.group_by(lot => (lot.product.id(), lot.use_by)).values().map(alike => {
    here = alike.sum(lot => before_opening(ledger, lot, opening))
    Stock {
      food_id: alike[0].product.id(),
      packages: here - listed(plan.offer_freely, alike[0]),
      per_package: ledger.size_of(alike[0].product),
      use_by: alike[0].use_by.map(number => day(number)),
    }
  })
}

// ## The signs

// Reads the signs as a family would, and expects them to say what the plan does.
fn check_signs(plan: Plan, after_today: Bool) {
  page = coordinator().get("/signs?after_today={after_today}").body
  var signs = between(page, "<section>", "</section>").reversed()
  for shelf in plan.shelves {
    for at, section in shelf.sections {
      if section.limits == [0; sizes] { continue }
      sign = signs.pop() else panic("a section has no sign")
      expect between(sign, "<h1>", "</h1>") == [Text(shelf.group.title)]
      place: List<Text> = if shelf.sections.size == 1 {
        []
      } else {
        ["Section {at + 1} of {shelf.sections.size}"]
      }

      expect between(sign, "<h2>", "</h2>") == place
      expect between(sign, "<li>", "</li>") == section.foods.map(food => food.name)
      for size in 1..=10 {
        expect limits_for(size, sign) == [section.limits[min(size, sizes) - 1]]
      }
    }
  }

  free_sign = signs.pop() else ""
  expect signs.is_empty() and free_sign.is_empty() == plan.offer_freely.is_empty()
  expect free_sign.is_empty() or free_sign.starts_with("<h1>Take what you can use</h1>")
  free = between(free_sign, "<li>", "</li>")
  expect free == plan.offer_freely.map(batch => {
    use_by = batch.use_by else panic("free food has a date")
    date = zone.format("%A, %B %-d", use_by.start_of_day())
    packages = if batch.packages == 1 {
      "1 package"
    } else {
      "{batch.packages.with_commas()} packages"
    }

    "<b>{batch.name}</b>, use by {date}: {packages}"
  })
}

// The limit on each line that a household of this size would take for its own.
fn limits_for(size: Int, sign: Str) -> List<Int> {
  between(sign, "<tr><td>", "</td></tr>").filter_map(row => {
    (household, packages) = row.cut_text("</td><td><b>")
    is_mine = match numbers_in(household)[..] {
      [] => household == "Any size"
      [only] => size == only or (size > only and household.contains("or more"))
      [smallest, largest] => smallest <= size <= largest
      else => false
    }

    if is_mine { numbers_in(try packages).first() else 0 } else { none }
  })
}

fn numbers_in(text: Str) -> List<Int> {
  text.replace(",", "").words().filter_map(word => word.to_int())
}

fn between(text: Str, open: Str, close: Str) -> List<Text> {
  text.split_text(open)[1..].map(part => Text(part.cut_text(close).0))
}

// ## The shopping list

data Line is Json { food_id: Int, name: Text, packages: Int, servings: Servings, cost: Money }
data Effect is Json { group: Group, percent_before: Int, percent_after: Int }
data ShoppingList is Json { total: Money, unspent: Money, buy: List<Line>, groups: List<Effect> }

// Rule 6, at the ledger's prices.
fn check_shopping_list(ledger: Ledger, budget: Money, after_today: Bool) {
  reply = coordinator().get("/shopping-list?budget={budget}&after_today={after_today}")
  list = json.decode<ShoppingList>(reply.body)
  var total = 0
  for line in list.buy {
    product = Product.all[line.food_id - 1]
    cents = product.cents else panic("only food with a price is suggested")
    expect line.name == product.name and line.packages > 0
    expect line.servings.units == line.packages * ledger.size_of(product)
    expect line.cost.units == line.packages * cents
    total += line.packages * cents
  }

  expect list.total.units == total and list.total <= budget and list.unspent == budget - list.total

  // Money isn't left over while the grains are short of a full share, if they can be bought to
  // keep.
  if ledger.keeps_days[Int(Product.rice)] is none {
    expect list.groups[0].percent_after >= 99 or list.unspent.units < 149
  }

  expect list.groups.all(effect => effect.percent_before <= effect.percent_after)
}
