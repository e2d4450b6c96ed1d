// The plan for the next opening, as the coordinator reads it. It's worked out afresh each time.
import json { Json }
import time { Date }
import server/db { Tx }
import server/http { SignedIn }
import server/verbs { Verbs }

part proofs/plans

import ./amounts { Spread }
import ./groups { Group }
import ./holdings { Holding }
import ./limits { sizes }
import ./outlook { Session, Stock }
import ./rationing { BestOpening }
import ./rules {
  expires_before, is_divided_fairly, is_fair, is_no_worse, keeps_its_word, lasting, shows,
  shows_food, shows_foods, shows_kept, shows_lots, shows_section, shows_session, shows_shelf,
  size_of,
}
import ./sections { Section, Stack }
import ./servings { Servings }
import ./shelf { Portion, Shelf }
import ./situation { Situation, WhichOpening }

pub fn add_routes(edit router: http.Router<Text>) { router.query("GET /plan", show_plan) }

pub data Plan is Json {
  day: Date,
  reopens_on: Date,
  reopens_on_is_guess: Bool,
  attendance: List<Attendance>,
  shelves: List<ShelfPlan>,
  offer_freely: List<Batch>,
  give_away_now: List<Batch>,  // It's good today, but won't be by the opening.
  discard: List<Batch>,        // It has already expired.
  set_aside: List<KeptLot>,
}

pub data Attendance is Json { day: Date, households: Int, people: Int, by_size: [Size; sizes] }

pub data ShelfPlan is Json {
  group: Group,
  spread: Spread?,
  limits: [Size; sizes],  // The sums of its sections'.
  servings_put_out: Servings,
  servings_held_back: Servings,
  servings_hoped_for: Servings,  // Here by the last of the openings, and still good.
  foods: List<FoodPlan>,
  sections: List<SectionPlan>,  // With the largest packages first.
}

pub data SectionPlan is Json { foods: List<SectionFood>, limits: [Size; sizes], joined: Bool }
pub data SectionFood is Json { food_id: Int, name: Text, put_out: Int }
pub data FoodPlan is Json { food_id: Int, name: Text, put_out: Int = 0, held_back: Int = 0 }
pub data Batch is Json { food_id: Int, name: Text, packages: Int, use_by: Date? }
pub data KeptLot is Json { lot_id: Int, food_id: Int, name: Text, until: Date, packages: Int }

fn show_plan(_: SignedIn<Text>, edit tx: Tx, which: WhichOpening) -> Plan {
  claim if succeeds {
    any situation.load(_, asked) returned known { asked == which and result == make(known) }
  }

  make(situation.load(edit tx, which))
}

pub fn make(known: Situation) -> Plan {
  claim shows(result, known, plan_shelves(known))
  claim every shown in result.shelves { keeps_its_word(shown, known) }

  // Nobody is left with nothing who would have had something from the whole shelf, and a shelf with
  // one section has just the whole shelf's limits.
  claim every shown in result.shelves {
    every packages: Size {
      if limits.share_out(packages, known.outlook.sessions[0].crowd) returns whole {
        packages != shown.foods.sum(food => food.put_out) or is_no_worse(shown, whole.by_size)
      }
    }
  }

  // Only food with a date is offered freely, and never once that has passed.
  claim every batch in result.offer_freely { batch.use_by is some(last) and not last < result.day }

  // Food that's good now, but won't be when the pantry opens again, is all offered freely, even if
  // it's set aside.
  claim every holding in known.holdings {
    lot = holding.stock
    is_last_chance = not expires_before(lot, result.day) and expires_before(lot, result.reopens_on)
    if is_last_chance and rules.packages_in(holding) > 0 and known.foods.has(lot.food_id) {
      any batch in result.offer_freely {
        batch.food_id == lot.food_id
          and batch.use_by == lot.use_by
          and batch.packages == rules.packages_in(holding)
      }
    }
  }

  planned = plan_shelves(known)
  plan = describe(known, planned)
  prove every at, shown in plan.shelves { keeps_its_word(shown, known) } by {
    shelf_keeps_its_word(shown, known, Group.all[at], planned[at])
  }

  proof free_food_is_listed(plan.offer_freely, known, planned)
  plan
}

// Returns a shelf for each group.
fn plan_shelves(known: Situation) -> List<Shelf> {
  claim result.size == Group.all.size
  claim every at, group in Group.all {
    best = known.best_openings.get(group) else BestOpening {}
    week = 7 * 100 * group.daily_servings
    stock = holdings.at_hand(known.holdings_of(group), known.outlook.sessions[0].reopens_on)
    result[at] == shelf.plan(known.outlook, stock, known.hopes_of(group), best, week)
  }

  claim every at, group in Group.all { is_sound(result[at], known, group) }

  var shelves = List<Shelf>()
  for group in Group.all {
    stock = holdings.at_hand(known.holdings_of(group), known.outlook.first().reopens_on)
    best = known.best_openings.get(group) else BestOpening {}
    planned = shelf.plan(known.outlook, stock, known.hopes_of(group), best, group.full_share())
    prove is_sound(planned, known, group)
    shelves.push(planned)
  }

  shelves
}

fn describe(known: Situation, planned: [Shelf]) -> Plan {
  require planned.size == Group.all.size
  claim shows(result, known, planned)

  opening = known.outlook.first()
  free = planned.flat_map(each => each.portions.filter(portion => portion.free > 0))
  too_old = holdings.at_hand(known.holdings, opening.reopens_on)
    .filter(lot => not lot.is_good_on(opening.day))

  // Without these, the proof takes a long search.
  prove too_old == holdings.at_hand(known.holdings, opening.reopens_on)
    .filter(lot => expires_before(lot, opening.day))
  prove too_old.filter(lot => lot.is_good_on(known.today))
    == too_old.filter(lot => not expires_before(lot, known.today))
  prove too_old.filter(lot => not lot.is_good_on(known.today))
    == too_old.filter(lot => expires_before(lot, known.today))

  Plan {
    day: opening.day,
    reopens_on: opening.reopens_on,
    reopens_on_is_guess: known.outlook.reopens_on_is_guess,
    attendance: known.outlook.sessions.map(describe_session),
    shelves: List.filled_by(planned.size, at => describe_shelf(known, Group.all[at], planned[at])),
    offer_freely: batches(known, free.map(portion => Stock {
      ..portion.stock,
      packages: portion.free,
    })),
    give_away_now: batches(known, too_old.filter(lot => lot.is_good_on(known.today))),
    discard: batches(known, too_old.filter(lot => not lot.is_good_on(known.today))),
    set_aside: kept_lots(known, opening.reopens_on),
  }
}

fn describe_session(session: Session) -> Attendance {
  claim shows_session(result, session)

  Attendance {
    day: session.day,
    households: session.crowd.households(),
    people: session.crowd.people(),
    by_size: session.crowd.by_size,
  }
}

fn describe_shelf(known: Situation, group: Group, planned: Shelf) -> ShelfPlan {
  claim shows_shelf(result, known, group, planned)
  claim every packages: Size {
    if limits.share_out(packages, known.outlook.sessions[0].crowd) returns whole {
      packages != result.foods.sum(food => food.put_out) or is_no_worse(result, whole.by_size)
    }
  }

  portions = planned.portions
  hoped_for = known.outlook.hoped_by(known.outlook.sessions.size - 1, known.hopes_of(group))
  (foods, spread) = (describe_foods(known, portions), known.spreads.get(group))
  out = stacks(known, foods)
  divided = sections.divide(out, spread, known.outlook.first().crowd)
  shown = ShelfPlan {
    group,
    spread,
    limits: sections.total_limits(divided),
    servings_put_out: Servings.units(portions.sum(each => each.put_out * each.stock.per_package)),
    servings_held_back: Servings.units(
      portions.sum(each => each.held_back * each.stock.per_package)
    ),
    servings_hoped_for: Servings.units(hoped_for),
    foods,
    sections: divided.map(section => describe_section(known, section)),
  }

  prove every food in shown.foods { food.put_out >= 0 }
  proof sections_are_fair(shown, known, out, divided)
  proof sections_add_up(shown, known)
  prove shown.foods.sum(food => food.put_out) == sections.packages_in(out) by {
    same_packages(shown.foods, out)
  }

  prove shown.sections.size == 1 or shown.sections.size > 1 or shown.limits == [0; sizes]
  shown
}

fn stacks(known: Situation, foods: [FoodPlan]) -> List<Stack> {
  claim result.map(stack => (stack.food_id, Int(stack.packages)))
    == foods.filter(food => food.put_out > 0).map(food => (food.food_id, food.put_out))
  claim every stack in result { stack.per_package == size_of(stack.food_id, known) }

  foods.filter(food => food.put_out > 0).map(food => Stack {
    food_id: food.food_id,
    packages: food.put_out,
    per_package: known.food(food.food_id).servings.units,
  })
}

fn describe_section(known: Situation, section: Section) -> SectionPlan {
  claim shows_section(result, known, section)

  foods = section.bin.stacks.map(stack => SectionFood {
    food_id: stack.food_id,
    name: known.food(stack.food_id).name,
    put_out: stack.packages,
  })

  SectionPlan {
    foods: foods.sorted_by(food => food.name[..]),
    limits: section.limits.by_size,
    joined: section.bin.is_joined,
  }
}

fn describe_foods(known: Situation, portions: [Portion]) -> List<FoodPlan> {
  claim shows_foods(result, known, portions)

  var by_food = Map<Int, FoodPlan>()
  for at, portion in portions {
    invariant every id, food in by_food {
      food.food_id == id and shows_food(food, known, portions[..at])
    }

    invariant every done in portions[..at] {
      done.put_out + done.held_back == 0 or by_food.has(done.stock.food_id)
    }

    invariant by_food.values().sum(food => food.put_out) == portions[..at].sum(done => done.put_out)
    invariant by_food.values().sum(food => food.held_back)
      == portions[..at].sum(done => done.held_back)

    prove portions[..at + 1] == portions[..at] + [portion]
    prove by_food.has(portion.stock.food_id)
      or portions[..at].sum(each => if each.stock.food_id == portion.stock.food_id {
        each.put_out
      } else {
        0
      }) == 0

    prove by_food.has(portion.stock.food_id)
      or portions[..at].sum(each => if each.stock.food_id == portion.stock.food_id {
        each.held_back
      } else {
        0
      }) == 0

    if portion.free == portion.stock.packages { continue }
    food_id = portion.stock.food_id
    edit food = by_food.get_or_insert(food_id, FoodPlan { food_id, name: known.food(food_id).name })
    food.put_out += portion.put_out
    food.held_back += portion.held_back
  }

  by_food.values().sorted_by(food => food.name[..])
}

fn batches(known: Situation, lots: [Stock]) -> List<Batch> {
  claim shows_lots(result, known, lots)

  lots.map(lot => Batch {
    food_id: lot.food_id,
    name: known.food(lot.food_id).name,
    packages: lot.packages,
    use_by: lot.use_by,
  })
}

fn kept_lots(known: Situation, reopens_on: Date) -> List<KeptLot> {
  claim shows_kept(result, known, reopens_on)

  var kept = List<KeptLot>()
  for at, holding in known.holdings {
    invariant kept.map(lot => (lot.lot_id, lot.food_id, lot.until, lot.packages))
      == known.holdings[..at]
        .filter(each => not expires_before(each.stock, reopens_on))
        .flat_map(each => rules.lots_left(each))

    if holding.is_kept(reopens_on) { kept.append(describe_lots(known, holding)) }
  }

  spec unsorted = kept
  kept.sort_by(lot => lot.lot_id)
  proof permutation_map(kept, unsorted, lot => (lot.lot_id, lot.food_id, lot.until, lot.packages))
  kept
}

fn describe_lots(known: Situation, holding: Holding) -> List<KeptLot> {
  claim result.map(lot => (lot.lot_id, lot.food_id, lot.until, lot.packages))
    == rules.lots_left(holding)
  claim every lot in result { known.is_named(lot.food_id, lot.name) }

  food_id = holding.stock.food_id
  holding.set_aside.filter(lot => lot.remaining > 0).map(lot => KeptLot {
    lot_id: lot.id,
    food_id,
    name: known.food(food_id).name,
    until: lot.until,
    packages: lot.remaining,
  })
}
