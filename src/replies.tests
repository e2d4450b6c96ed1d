// Holds the server's replies to the rules in NOTES.md, for drawn pantries.
import json { Json }
import keys
import zone
import server/scenarios
import ./amounts { Money, Spread }
import ./groups { Group }
import ./ledger { Delivery, Few, Gap, Hundredths, Ledger, Lot, Many, Soon, Product, Start, Step }
import ./limits { sizes }
import ./outlook { Hope, Stock }
import ./plans { Batch, KeptLot, Plan, ShelfPlan }
import ./rationing { BestOpening }
import ./samples { day }
import ./scenes { coordinator, test_keys, with_server }
import ./servings { Servings }

with scenarios, keys.Keys, keys.KeyChecks = test_keys()

// What follows a step: a look at the replies, or the whole of the next opening.
type Then = look | look_past_today | open_up

test "every reply keeps the rules, whatever has been recorded" (
  start: Start,
  steps: [(Step, Then); 24],
  cents: u16,
) {
  set_time_limit(5m)
  with_server(() => {
    var ledger = Ledger(start)
    for (step, then) in steps {
      ledger.apply(step)
      if then is :open_up {
        ledger.wait(ledger.openings_from(ledger.today + 1)[0] - ledger.today)
      }

      plan = checked_plan(ledger, after_today: then is :look_past_today) else continue
      if then is :open_up { serve(edit ledger, plan) }
    }

    for after_today in [false, true] {
      check_signs(checked_plan(ledger, after_today) else continue, after_today)
      check_shopping_list(ledger, Money.units(cents), after_today)
    }
  })
}

// The steps above seldom play several openings of one month, which held-over food needs.
test "every plan keeps the rules, in a month of dated food" (
  start: Start,
  drive: Many,
  deliveries: [(Many, Soon, Bool); 5],
) {
  set_time_limit(5m)
  with_server(() => {
    rice = Delivery { product: :rice, packages: drive, lasts: none }
    var ledger = Ledger(Start { ..start, day: 1, drive: rice })
    for (packages, life, is_before_opening) in deliveries {
      pasta = Delivery { product: :pasta, packages, lasts: life / 2 + 2 }
      if not is_before_opening { ledger.apply(:donate(pasta)) }
      ledger.wait(ledger.openings_from(ledger.today + 1)[0] - ledger.today)
      if is_before_opening { ledger.apply(:donate(pasta)) }
      serve(edit ledger, checked_plan(ledger, false) else panic("there's a past visit"))
    }
  })
}

type Unlikely = Int where 1 <= it < 50

test "however many unlikely pledges there are, the advice is as it would be without them" (
  start: Start,
  steps: [Step; 4],
  pledges: [(Product, Many, Soon, Unlikely); 4],
  cents: u16,
) {
  set_time_limit(5m)
  with_server(() => {
    var ledger = Ledger(start)
    for step in steps { ledger.apply(step) }

    paths: List<Text> = ["/plan", "/signs", "/shopping-list?budget={Money.units(cents)}"]
    before = paths.map(path => coordinator().get(path).body)
    for (product, packages, days, percent) in pledges {
      ledger.apply(:pledge(product, packages, days, percent))
    }

    expect paths.map(path => coordinator().get(path).body) == before
  })
}

// The steps above seldom split a shelf that has several foods out.
test "a split shelf keeps the rules all month, and a spread changes nothing but its limits" (
  start: Start,
  spread: Spread,
  drives: [(Many, Soon?); 3],
  cents: u16,
) {
  set_time_limit(5m)
  with_server(() => {
    var ledger = Ledger(Start { ..start, day: 1 })
    for at, (packages, lasts) in drives {
      ledger.apply(:donate(Delivery { product: Product.all[at], packages, lasts }))
    }

    shopping = "/shopping-list?budget={Money.units(cents)}"
    for _ in 0..3 {
      ledger.wait(ledger.openings_from(ledger.today + 1)[0] - ledger.today)
      ledger.apply(:split(:rice, none))
      whole = checked_plan(ledger, false) else panic("there's a past visit")
      list = coordinator().get(shopping).body

      ledger.apply(:split(:rice, spread))
      plan = checked_plan(ledger, false) else panic("there's a past visit")
      check_signs(plan, after_today: false)

      // Rule 12.
      var rest = copy plan
      (before, after) = (whole.shelves[0], plan.shelves[0])
      rest.shelves[0] = ShelfPlan {
        ..after,
        spread: none,
        limits: before.limits,
        sections: before.sections,
      }

      expect rest == whole and coordinator().get(shopping).body == list

      // Rule 11.
      for at, limit in before.limits { expect limit == 0 or after.limits[at] > 0 }

      serve(edit ledger, plan)
      expect checked_plan(ledger, false)?.shelves == plan.shelves
    }
  })
}

// The steps above seldom keep a lot aside until its day comes, or until it would spoil.
test "every plan keeps the rules, in a month of set-aside lots" (
  start: Start,
  drives: [(Delivery, Soon); 4],
) {
  set_time_limit(5m)
  with_server(() => {
    var ledger = Ledger(Start { ..start, day: 1 })
    for at, (delivery, days) in drives {
      ledger.apply(:donate(delivery))
      ledger.apply(:set_aside(u8(at + 1), days))
    }

    for _ in 0..4 {
      ledger.wait(ledger.openings_from(ledger.today + 1)[0] - ledger.today)
      plan = checked_plan(ledger, false) else panic("there's a past visit")
      serve(edit ledger, plan)
      expect checked_plan(ledger, false) == plan

      // Nobody who kept to the limits has had a package of a lot that's still set aside.
      expect plan.set_aside.all(lot => lot.packages == ledger.lots[lot.lot_id - 1].packages)
    }
  })
}

// A purchase isn't projected, so one that's set aside should leave no trace.
test "the shelves and the shopping list are as they would be without a set-aside lot" (
  start: Start,
  steps: [Step; 4],
  delivery: Delivery,
  cents: u16,
) {
  set_time_limit(5m)
  with_server(() => {
    var ledger = Ledger(start)
    for step in steps { ledger.apply(step) }

    shopping = "/shopping-list?budget={Money.units(cents)}"
    (plan, list) = (checked_plan(ledger, false), coordinator().get(shopping).body)
    ledger.apply(:buy(delivery))
    ledger.apply(:set_aside(u8(ledger.lots.size - 1), 10))
    expect checked_plan(ledger, false)?.shelves == plan?.shelves
    expect plan is none or coordinator().get(shopping).body == list
  })
}

// Rule 4 from the families' side, with no model of the pace.
test "if food keeps and pledges come, no household's limit falls during the month" (
  size: Hundredths,
  gap: Gap,
  households: Few,
  drive: Many,
  promised: [(Many, Soon); 3],
) {
  set_time_limit(5m)
  with_server(() => {
    rice = Delivery { product: :rice, packages: drive, lasts: none }
    var ledger = Ledger(Start { sizes: [size; 4], gap, households, day: 1, drive: rice })
    for (packages, days) in promised { ledger.apply(:pledge(:rice, packages, days, 100)) }

    // With no history but its own, the same crowd is expected at every opening.
    ledger.apply(:undo_visit(0))
    crowd = (checked_plan(ledger, false) else panic("there's an estimate")).attendance[0].by_size
    var best = [0; sizes]
    while ledger.today <= 31 {
      for pledge in copy ledger.pledges {
        if pledge.due == ledger.today {
          ledger.apply(:donate(Delivery { ..rice, packages: pledge.packages }))
        }
      }

      if ledger.openings.has(ledger.today) {
        plan = checked_plan(ledger, false) else panic("there's an estimate")
        expect plan.attendance[0].by_size == crowd
        for at, limit in plan.shelves[0].limits {
          expect crowd[at] == 0 or limit >= best[at]
          best[at] = limit
        }

        serve(edit ledger, plan)
      }

      ledger.wait(1)
    }
  })
}

// Rule 3: every expected household takes its limits, and the food is really there. The first also
// takes all that's free.
fn serve(edit ledger: Ledger, plan: Plan) {
  var sections = plan.shelves.flat_map(shelf => shelf.sections), free = copy plan.offer_freely
  for at, households in plan.attendance[0].by_size {
    for _ in 0..households {
      var bag = [0; 4]
      while free.pop() is some(batch) { bag[batch.food_id - 1] += batch.packages }
      for edit section in sections {
        var wanted: Int = section.limits[at]
        for edit food in section.foods {
          taken = min(wanted, food.put_out)
          food.put_out -= taken
          bag[food.food_id - 1] += taken
          wanted -= taken
        }

        expect wanted == 0
      }

      items = Product.all.map(product => (product, bag[Int(product)])).filter(item => item.1 > 0)
      expect ledger.come(if at == sizes - 1 { 11 } else { at + 1 }, items, ledger.today)
    }
  }
}

// Returns none if there are no visits or estimates to go by.
fn checked_plan(ledger: Ledger, after_today: Bool) -> Plan? {
  reply = coordinator().get("/plan?after_today={after_today}")
  from = ledger.today + if after_today { 1 } else { 0 }
  outlook = ledger.outlook(from) else {
    expect reply.text_at("code") == "no_attendance"
    return none
  }

  (plan, coming) = (json.decode<Plan>(reply.body), ledger.openings_from(from))
  expect plan.day == day(coming[0]) and plan.reopens_on == day(coming[1])
  expect not plan.reopens_on_is_guess
  expect plan.attendance.map(each => (each.day, each.by_size))
    == outlook.sessions.map(each => (each.day, each.crowd.by_size))
  expect plan.shelves.map(shelf => shelf.group) == Group.all

  for product in Product.all { check_packages(product, plan, ledger, coming) }
  check_set_aside(plan, ledger, coming[0])
  for shelf in plan.shelves {
    check_limits(shelf, plan)
    check_sections(shelf, ledger)

    month = Month(shelf, plan, ledger, coming, ledger.hopes(shelf.group, outlook))
    check_servings(shelf, month)
    check_pace(month)
    check_later_openings_are_spared(month)
    check_caps(month)
    check_no_more_would_fit(month)
  }

  plan
}

// Rules 1 and 3.
fn check_limits(shelf: ShelfPlan, plan: Plan) {
  expect shelf.limits.is_sorted()
  for at, limit in shelf.limits {
    expect limit == shelf.sections.sum(section => section.limits[at])
  }

  crowd = plan.attendance[0]
  for section in shelf.sections {
    expect section.limits.is_sorted()

    var unclaimed = section.foods.sum(food => food.put_out)
    for at in 0..sizes { unclaimed -= section.limits[at] * crowd.by_size[at] }
    expect 0 <= unclaimed < crowd.households
  }
}

// Rule 10, and that each food that's put out is in one section.
fn check_sections(shelf: ShelfPlan, ledger: Ledger) {
  expect shelf.spread == ledger.spreads.get(shelf.group)
  expect shelf.spread is not none or shelf.sections.size <= 1

  placed = shelf.sections.flat_map(section => section.foods)
  out = shelf.foods.filter(food => food.put_out > 0)
  expect placed.map(food => (food.name, food.food_id, food.put_out)).sorted()
    == out.map(food => (food.name, food.food_id, food.put_out))

  var smallest_so_far = Int.max_value()
  for section in shelf.sections {
    expect section.foods.map(food => food.name).is_sorted()

    servings = section.foods.map(food => ledger.size_of(Product.all[food.food_id - 1])).sorted()
    (smallest, largest) = (servings[0], servings[servings.size - 1])
    expect largest < smallest_so_far
    if shelf.spread is some(spread) { expect section.joined == (largest > spread * smallest) }
    smallest_so_far = smallest
  }
}

// What the lot had before the opening's own visits. If it has expired, only what's left matters.
// One that's kept aside counts for nothing.
fn before_opening(ledger: Ledger, lot: Lot, opening: Int) -> Int {
  if ledger.keeps_aside(lot, opening) { return 0 }
  taken = ledger.visits.sum(visit => if visit.day == opening { visit.took(lot) } else { 0 })
  ledger.left_of(lot) + if lot.lasts_to(opening) { taken } else { 0 }
}

// Rules 2, 3 and 13: the plan has each package that's here in the right place, and no others.
fn check_packages(product: Product, plan: Plan, ledger: Ledger, coming: [Int]) {
  lots = ledger.lots.filter(lot => lot.product == product)
  var lasting = 0
  for _, alike in lots.group_by(lot => lot.use_by) {
    (lot, here) = (alike[0], alike.sum(each => before_opening(ledger, each, coming[0])))
    free = listed(plan.offer_freely, lot)
    places = (listed(plan.discard, lot), listed(plan.give_away_now, lot), free)
    if not lot.lasts_to(ledger.today) {
      expect places == (here, 0, 0)
    } else if not lot.lasts_to(coming[0]) {
      expect places == (0, here, 0)
    } else if not lot.lasts_to(coming[1]) {
      expect places == (0, 0, here)
    } else {
      outlasts_month = lot.lasts_to(coming[plan.attendance.size])
      expect places == (0, 0, if outlasts_month { 0 } else { min(free, here) })
      lasting += here - free
    }
  }

  foods = plan.shelves[Int(product.group)].foods.filter(food => food.food_id == product.id())
  expect foods.sum(food => food.put_out + food.held_back) == lasting
}

fn check_set_aside(plan: Plan, ledger: Ledger, opening: Int) {
  kept = ledger.lots.filter(lot => ledger.keeps_aside(lot, opening) and ledger.left_of(lot) > 0)
  expect plan.set_aside == kept.map(lot => KeptLot {
    lot_id: lot.id,
    food_id: lot.product.id(),
    name: lot.product.name,
    until: day(lot.set_aside_until else panic("a kept lot has a day")),
    packages: ledger.left_of(lot),
  })
}

fn listed(batches: [Batch], lot: Lot) -> Int {
  use_by = lot.use_by.map(number => day(number))
  batches.sum(batch => if batch.food_id == lot.product.id() and batch.use_by == use_by {
    batch.packages
  } else {
    0
  })
}

// ## How much a shelf puts out

fn check_servings(shelf: ShelfPlan, month: Month) {
  expect month.out == month.foods.sum(food => food.put_out * food.size)
  expect month.held == month.foods.sum(food => food.held_back * food.size)
  expect shelf.servings_hoped_for.units == month.ahead[month.ahead.size - 1].hoped
}

// Rule 4.
fn check_pace(month: Month) { expect month.out <= month.pace() }

// Stock is paced to last the month ahead. That rises to match the best opening, as far as lasts the
// calendar month, and to whatever uses up dated food in time.
fn Month.pace(self) -> Int {
  as_the_best = min(@as_the_best(@people), @even_pace(@this_month()))
  max(max(@even_pace(@ahead), as_the_best), @fastest_urgent_pace(@ahead))
}

// The most, up to a full share, that leaves as much per person for each of these openings.
fn Month.even_pace(self, openings: [Ahead]) -> Int {
  parts = openings.map(each => @todays_part(@supply(each), each))
  min(parts.min() else panic("today is among them"), @full_share * @people)
}

// The pace that uses up the dated food by each of these openings.
fn Month.fastest_urgent_pace(self, openings: [Ahead]) -> Int {
  openings.map(each => @todays_part(each.used_up.sum(lot => lot.servings()), each)).max() else 0
}

// Rule 9: only food that would spoil goes out beyond what the later openings can spare.
fn check_later_openings_are_spared(month: Month) {
  for food in month.foods.filter(each => each.put_out > 0) {
    needs_it_gone = month.ahead.filter(each => food.packages_in(each.used_up) >= food.put_out)
    expect month.out <= max(month.to_spare(), month.fastest_urgent_pace(needs_it_gone))
  }
}

// What can go, and leave the later openings as much as the best one, or as today's families get.
fn Month.to_spare(self) -> Int {
  spare = @this_month().map(opening => {
    later = opening.people - @people
    after_the_best = @supply(opening) - min(@as_the_best(later), @full_share * later)
    as_today = @todays_part(@supply(opening) + @held_over, opening) - @held_over
    max(after_the_best, as_today)
  })

  min(spare.min() else panic("today is in this month"), @out + @held)
}

// Rule 14. Of each food, the soonest date goes out first.
fn check_caps(month: Month) {
  for opening in month.this_month()[1..] {
    expect month.is_within_caps(opening, food => max(food.put_out - food.expired_by(opening), 0))
  }
}

// Whether an opening is left its part, if this many go of each food's packages that last to it.
fn Month.is_within_caps(self, opening: Ahead, going: fn(Stocked) -> Int) -> Bool {
  servings = @foods.sum(food => food.lasting_to(opening) * food.size) + opening.hoped
  if @foods.sum(food => going(food) * food.size) > @todays_part(servings, opening) { return false }

  @foods.all(largest => {
    small = @foods.filter(food => food.size <= largest.size)
    hoped = (opening.hoped * small.sum(food => food.here())).ceil_div(@out + @held)
    packages = small.sum(food => food.lasting_to(opening)) + hoped
    small.sum(food => going(food)) <= (packages * @people).ceil_div(opening.people)
  })
}

// One more of a food that's held back would pass the pace, or break rule 9 or 14.
fn check_no_more_would_fit(month: Month) {
  for food in month.foods.filter(each => each.held_back > 0) {
    sharing = month.foods.filter(other => other == food or other.put_out > 0)
    needs_all_gone = month.ahead.filter(
      each => sharing.all(other => other.packages_in(each.used_up) == other.here())
    )
    ceiling = max(month.to_spare(), month.fastest_urgent_pace(needs_all_gone))
    expect month.out + food.size > min(month.pace(), ceiling) or month.may_be_capped(food)
  }
}

// Whether one more of a food could be over a cap. The reply doesn't say which of a food's lots the
// planner counted, so this supposes those that last.
fn Month.may_be_capped(self, food: Stocked) -> Bool {
  @this_month()[1..].any(opening => {
    food.expired_by(opening) <= food.put_out and not @is_within_caps(opening, each => {
      min(each.put_out + if each == food { 1 } else { 0 }, each.lasting_to(opening))
    })
  })
}

// ## What those checks go by

// One shelf of a reply, and its month ahead by the ledger.
data Month {
  foods: List<Stocked>,
  out: Int,
  held: Int,
  people: Int,  // Today's.
  full_share: Int,
  best: BestOpening,
  held_over: Int,
  ahead: List<Ahead>,  // From today's opening on.
}

data Stocked { id: Int, size: Int, put_out: Int, held_back: Int }

data Ahead {
  is_this_month: Bool,
  people: Int,           // From today through this opening.
  hoped: Int,            // The servings that are likely to be here and good at it.
  expired: List<Stock>,  // The lots that won't last to it.
  used_up: List<Stock>,  // Those that won't last to the opening after it.
}

fn Month.new(shelf: ShelfPlan, plan: Plan, ledger: Ledger, coming: [Int], hopes: [Hope]) -> Month {
  ahead = List.filled_by(plan.attendance.size, at => {
    date = plan.attendance[at].day
    in_time = hopes.filter(hope => at > 0 and hope.day < date <= (hope.use_by else date))
    Ahead {
      is_this_month: date.month == plan.day.month,
      people: plan.attendance[..at + 1].sum(each => each.people),
      hoped: in_time.sum(hope => hope.servings),
      expired: rationed_until(coming[at], shelf.group, plan, ledger, coming[0]),
      used_up: rationed_until(coming[at + 1], shelf.group, plan, ledger, coming[0]),
    }
  })

  Month {
    foods: shelf.foods.map(food => Stocked {
      id: food.food_id,
      size: ledger.size_of(Product.all[food.food_id - 1]),
      put_out: food.put_out,
      held_back: food.held_back,
    }),
    out: shelf.servings_put_out.units,
    held: shelf.servings_held_back.units,
    people: plan.attendance[0].people,
    full_share: 700 * shelf.group.daily_servings,
    best: ledger.best_before(shelf.group, coming[0]),
    held_over: servings_held_over(shelf.group, ledger, coming),
    ahead,
  }
}

fn Month.this_month(self) -> List<Ahead> { @ahead.filter(each => each.is_this_month) }
fn Month.supply(self, opening: Ahead) -> Int { @out + @held + opening.hoped }

fn Month.todays_part(self, servings: Int, through: Ahead) -> Int {
  servings * @people / through.people
}

// The servings that give these people as much each as the month's best opening did.
fn Month.as_the_best(self, people: Int) -> Int {
  if @best.people == 0 { 0 } else { (@best.servings * people).ceil_div(@best.people) }
}

fn Stocked.here(self) -> Int { @put_out + @held_back }
fn Stocked.expired_by(self, opening: Ahead) -> Int { @packages_in(opening.expired) }
fn Stocked.lasting_to(self, opening: Ahead) -> Int { @here() - @expired_by(opening) }

fn Stocked.packages_in(self, lots: [Stock]) -> Int {
  lots.sum(lot => if lot.food_id == @id { lot.packages } else { 0 })
}

fn servings_held_over(group: Group, ledger: Ledger, coming: [Int]) -> Int {
  ledger.lots
    .filter(lot => lot.product.group == group)
    .filter(lot => lot.lasts_to(coming[0]) and not lot.lasts_to(coming[1]))
    .filter(lot => ledger.openings.any((number, _) => lot.received <= number < coming[0]))
    .sum(lot => before_opening(ledger, lot, coming[0]) * ledger.size_of(lot.product))
}

// The packages on a shelf that aren't free, and that expire before the day numbered `until`.
fn rationed_until(
  until: Int,
  group: Group,
  plan: Plan,
  ledger: Ledger,
  opening: Int,
) -> List<Stock> {
  lots = ledger.lots.filter(
    lot => lot.product.group == group and lot.lasts_to(opening) and not lot.lasts_to(until)
  )
  lots.group_by(lot => (lot.product.id(), lot.use_by)).values().map(alike => {
    here = alike.sum(lot => before_opening(ledger, lot, opening))
    Stock {
      food_id: alike[0].product.id(),
      packages: here - listed(plan.offer_freely, alike[0]),
      per_package: ledger.size_of(alike[0].product),
      use_by: alike[0].use_by.map(number => day(number)),
    }
  })
}

// ## The signs

// Reads the signs as a family would, and expects them to say what the plan does.
fn check_signs(plan: Plan, after_today: Bool) {
  page = coordinator().get("/signs?after_today={after_today}").body
  var signs = between(page, "<section>", "</section>").reversed()
  for shelf in plan.shelves {
    for at, section in shelf.sections {
      if section.limits == [0; sizes] { continue }
      sign = signs.pop() else panic("a section has no sign")
      expect between(sign, "<h1>", "</h1>") == [Text(shelf.group.title)]
      place: List<Text> = if shelf.sections.size == 1 {
        []
      } else {
        ["Section {at + 1} of {shelf.sections.size}"]
      }

      expect between(sign, "<h2>", "</h2>") == place
      expect between(sign, "<li>", "</li>") == section.foods.map(food => food.name)
      for size in 1..=10 {
        expect limits_for(size, sign) == [section.limits[min(size, sizes) - 1]]
      }
    }
  }

  free_sign = signs.pop() else ""
  expect signs.is_empty() and free_sign.is_empty() == plan.offer_freely.is_empty()
  expect free_sign.is_empty() or free_sign.starts_with("<h1>Take what you can use</h1>")
  free = between(free_sign, "<li>", "</li>")
  expect free == plan.offer_freely.map(batch => {
    use_by = batch.use_by else panic("free food has a date")
    date = zone.format("%A, %B %-d", use_by.start_of_day())
    packages = if batch.packages == 1 {
      "1 package"
    } else {
      "{batch.packages.with_commas()} packages"
    }

    "<b>{batch.name}</b>, use by {date}: {packages}"
  })
}

// The limit on each line that a household of this size would take for its own.
fn limits_for(size: Int, sign: Str) -> List<Int> {
  between(sign, "<tr><td>", "</td></tr>").filter_map(row => {
    (household, packages) = row.cut_text("</td><td><b>")
    is_mine = match numbers_in(household)[..] {
      [] => household == "Any size"
      [only] => size == only or (size > only and household.contains("or more"))
      [smallest, largest] => smallest <= size <= largest
      else => false
    }

    if is_mine { numbers_in(try packages).first() else 0 } else { none }
  })
}

fn numbers_in(text: Str) -> List<Int> {
  text.replace(",", "").words().filter_map(word => word.to_int())
}

fn between(text: Str, open: Str, close: Str) -> List<Text> {
  text.split_text(open)[1..].map(part => Text(part.cut_text(close).0))
}

// ## The shopping list

data Line is Json { food_id: Int, name: Text, packages: Int, servings: Servings, cost: Money }
data Effect is Json { group: Group, percent_before: Int, percent_after: Int }
data ShoppingList is Json { total: Money, unspent: Money, buy: List<Line>, groups: List<Effect> }

// Rule 6, at the ledger's prices.
fn check_shopping_list(ledger: Ledger, budget: Money, after_today: Bool) {
  reply = coordinator().get("/shopping-list?budget={budget}&after_today={after_today}")
  list = json.decode<ShoppingList>(reply.body)
  var total = 0
  for line in list.buy {
    product = Product.all[line.food_id - 1]
    cents = product.cents else panic("only food with a price is suggested")
    expect line.name == product.name and line.packages > 0
    expect line.servings.units == line.packages * ledger.size_of(product)
    expect line.cost.units == line.packages * cents
    total += line.packages * cents
  }

  expect list.total.units == total and list.total <= budget and list.unspent == budget - list.total

  // Money isn't left over while the grains are short of a full share, if they can be bought to
  // keep.
  if ledger.keeps_days[Int(Product.rice)] is none {
    expect list.groups[0].percent_after >= 99 or list.unspent.units < 149
  }

  expect list.groups.all(effect => effect.percent_before <= effect.percent_after)
}
