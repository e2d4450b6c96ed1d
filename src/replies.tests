// Holds the server's replies to the rules in NOTES.md, for drawn pantries.
import json
import keys
import server/scenarios
import ./ledger { Ledger, Lot, Product, Start, Step }
import ./limits { sizes }
import ./plans { Batch, Plan, ShelfPlan }
import ./samples { day }
import ./scenes { coordinator, test_keys, with_server }

with scenarios, keys.Keys, keys.KeyChecks = test_keys()

test "every reply keeps the rules, whatever has been recorded" (
  start: Start,
  steps: [(Step, Bool); 24],
) {
  set_time_limit(5m)
  with_server(() => {
    var ledger = Ledger(start)
    for (step, after_today) in steps {
      ledger.apply(step)
      check_replies(ledger, after_today)
    }
  })
}

fn check_replies(ledger: Ledger, after_today: Bool) {
  reply = coordinator().get("/plan?after_today={after_today}")
  coming = ledger.openings_from(ledger.today + if after_today { 1 } else { 0 })
  if reply.status() != 200 {
    expect reply.text_at("code") == "no_attendance"
    return
  }

  plan = json.decode<Plan>(reply.body)
  expect plan.day == day(coming[0]) and plan.reopens_on == day(coming[1])
  for shelf in plan.shelves { check_limits(shelf, plan) }
  for product in Product.all { check_packages(product, plan, ledger, coming) }
}

// Rules 1 and 3.
fn check_limits(shelf: ShelfPlan, plan: Plan) {
  expect shelf.limits.is_sorted()

  crowd = plan.attendance[0]
  var unclaimed = shelf.foods.sum(food => food.put_out)
  for at in 0..sizes { unclaimed -= shelf.limits[at] * crowd.by_size[at] }
  expect 0 <= unclaimed < crowd.households
}

// What the lot had before the opening's own visits.
fn before_opening(ledger: Ledger, lot: Lot, opening: Int) -> Int {
  ledger.left_of(lot)
    + ledger.visits.sum(visit => if visit.day == opening { visit.took(lot) } else { 0 })
}

// Rules 2 and 3: the plan has each package that's here in the right place, and no others.
fn check_packages(product: Product, plan: Plan, ledger: Ledger, coming: [Int]) {
  lots = ledger.lots.filter(lot => lot.product == product)
  var lasting = 0
  for _, alike in lots.group_by(lot => lot.use_by) {
    (lot, here) = (alike[0], alike.sum(each => before_opening(ledger, each, coming[0])))
    free = listed(plan.offer_freely, lot)
    places = (listed(plan.discard, lot), listed(plan.give_away_now, lot), free)
    if not lot.lasts_to(ledger.today) {
      expect places == (here, 0, 0)
    } else if not lot.lasts_to(coming[0]) {
      expect places == (0, here, 0)
    } else if not lot.lasts_to(coming[1]) {
      expect places == (0, 0, here)
    } else {
      outlasts_month = lot.lasts_to(coming[plan.attendance.size])
      expect places == (0, 0, if outlasts_month { 0 } else { min(free, here) })
      lasting += here - free
    }
  }

  foods = plan.shelves[Int(product.group)].foods.filter(food => food.food_id == product.id())
  expect foods.sum(food => food.put_out + food.held_back) == lasting
}

fn listed(batches: [Batch], lot: Lot) -> Int {
  use_by = lot.use_by.map(number => day(number))
  batches.sum(batch => if batch.food_id == lot.product.id() and batch.use_by == use_by {
    batch.packages
  } else {
    0
  })
}
