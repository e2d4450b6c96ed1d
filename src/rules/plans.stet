// What the plan's reply has to say.
part of rules

// `planned` has a shelf for each group.
pub spec fn shows(plan: Plan, known: Situation, planned: [Shelf]) -> Bool {
  (sessions, opening) = (known.outlook.sessions, known.outlook.sessions[0])
  free = planned.flat_map(each => each.portions.filter(portion => portion.free > 0))
  too_old = holdings.at_hand(known.holdings, opening.reopens_on)
    .filter(lot => expires_before(lot, opening.day))

  plan.day == opening.day
    and plan.reopens_on == opening.reopens_on
    and plan.reopens_on_is_guess == known.outlook.reopens_on_is_guess
    and plan.attendance.size == sessions.size
    and (every at, session in sessions { shows_session(plan.attendance[at], session) })
    and plan.shelves.size == Group.all.size
    and planned.size == Group.all.size
    and (every at, group in Group.all { shows_shelf(plan.shelves[at], known, group, planned[at]) })
    and shows_lots(plan.offer_freely, known, free.map(each => Stock {
      ..each.stock,
      packages: each.free,
    }))
    and shows_lots(
      plan.give_away_now,
      known,
      too_old.filter(lot => not expires_before(lot, known.today)),
    )
    and shows_lots(plan.discard, known, too_old.filter(lot => expires_before(lot, known.today)))
    and shows_kept(plan.set_aside, known, opening.reopens_on)
}

pub spec fn shows_session(shown: Attendance, session: Session) -> Bool {
  shown.day == session.day
    and shown.by_size == session.crowd.by_size
    and shown.households == shown.by_size.sum()
    and shown.people == people_in(session.crowd)
}

pub spec fn shows_shelf(shown: ShelfPlan, known: Situation, group: Group, planned: Shelf) -> Bool {
  opaque
  hopes = known.hopes.get(group) else []
  shown.group == group
    and shown.spread == known.spreads.get(group)
    and shown.servings_put_out.units == servings_out(planned.portions)
    and shown.servings_held_back.units == servings_held(planned.portions)
    and shown.servings_hoped_for.units
      == servings_hoped(known.outlook, hopes, known.outlook.sessions.size - 1)
    and shows_foods(shown.foods, known, planned.portions)
    and is_divided_fairly(shown, known)
    and limits_add_up(shown, known)
}

// Each line is right, and together they count every package once.
pub spec fn shows_foods(shown: [FoodPlan], known: Situation, portions: [Portion]) -> Bool {
  opaque
  (every food in shown { shows_food(food, known, portions) })
    and (every portion in portions {
      portion.put_out + portion.held_back == 0
        or any food in shown { food.food_id == portion.stock.food_id }
    })
    and shown.sum(food => food.put_out) == portions.sum(portion => portion.put_out)
    and shown.sum(food => food.held_back) == portions.sum(portion => portion.held_back)
}

pub spec fn shows_food(shown: FoodPlan, known: Situation, portions: [Portion]) -> Bool {
  known.is_named(shown.food_id, shown.name)
    and shown.put_out
      == portions.sum(each => if each.stock.food_id == shown.food_id { each.put_out } else { 0 })
    and shown.held_back
      == portions.sum(each => if each.stock.food_id == shown.food_id { each.held_back } else { 0 })
}

pub spec fn shows_lots(shown: [Batch], known: Situation, lots: [Stock]) -> Bool {
  opaque
  shown.size == lots.size and every at, lot in lots {
    shown[at].food_id == lot.food_id
      and known.is_named(lot.food_id, shown[at].name)
      and shown[at].packages == lot.packages
      and shown[at].use_by == lot.use_by
  }
}

// In order of id, it has just the set-aside lots that last to that day, and aren't empty.
pub spec fn shows_kept(shown: [KeptLot], known: Situation, reopens_on: Date) -> Bool {
  opaque
  kept = known.holdings.filter(each => not expires_before(each.stock, reopens_on))
  is_permutation(
    shown.map(lot => (lot.lot_id, lot.food_id, lot.until, lot.packages)),
    kept.flat_map(each => lots_left(each)),
  )
    and (every lot in shown { known.is_named(lot.food_id, lot.name) })
    and every at in 1..shown.size { shown[at - 1].lot_id <= shown[at].lot_id }
}

pub spec fn lots_left(holding: Holding) -> [(Int, Int, Date, Int)] {
  holding.set_aside
    .filter(lot => lot.remaining > 0)
    .map(lot => (lot.id, holding.stock.food_id, lot.until, Int(lot.remaining)))
}

// What a family can rely on, said of the reply and the stock alone.
pub spec fn keeps_its_word(shown: ShelfPlan, known: Situation) -> Bool {
  opaque
  opening = known.outlook.sessions[0]
  grows_with_size = every at in 1..sizes { shown.limits[at - 1] <= shown.limits[at] }
  is_enough = limits.taken(shown.limits, opening.crowd) <= shown.foods.sum(food => food.put_out)

  // So no hoped-for donation, set-aside package or food that's about to expire is put out or held
  // back.
  is_here_and_lasts = every food in shown.foods {
    food.put_out + food.held_back
      <= known.holdings.sum(each => lasting(each.stock, food.food_id, opening))
  }

  grows_with_size and is_enough and is_here_and_lasts
}

// The lot's packages, if it's of this food and lasts until the pantry opens again.
pub spec fn lasting(lot: Stock, food_id: Int, opening: Session) -> Int {
  if lot.food_id == food_id
      and not expires_before(lot, opening.day)
      and not expires_before(lot, opening.reopens_on) {
    lot.packages
  } else {
    0
  }
}

// ## Sections

pub spec fn shows_section(shown: SectionPlan, known: Situation, section: Section) -> Bool {
  shown.limits == section.limits.by_size
    and shown.joined == section.bin.is_joined
    and (every food in shown.foods { known.is_named(food.food_id, food.name) })
    and is_permutation(
      shown.foods.map(food => (food.food_id, food.put_out)),
      section.bin.stacks.map(stack => (stack.food_id, Int(stack.packages))),
    )
}

// Each food that's put out is in one section, and only a shelf with a spread has several. Then
// every size of household gets something.
pub spec fn is_divided_fairly(shown: ShelfPlan, known: Situation) -> Bool {
  opaque
  is_permutation(
    shown.sections.flat_map(section => section.foods.map(food => (food.food_id, food.put_out))),
    shown.foods.filter(food => food.put_out > 0).map(food => (food.food_id, food.put_out)),
  )
    and (every section in shown.sections { is_fair(section, shown.spread, known) })
    and (shown.sections.size <= 1
      or (shown.spread is not none and every limit in shown.limits { limit > 0 }))
}

// Rules 1, 3 and 10, at the catalog's sizes.
pub spec fn is_fair(section: SectionPlan, spread: Spread?, known: Situation) -> Bool {
  opaque
  packages = section.foods.sum(food => food.put_out)
  is_alike = if spread is some(times) and not section.joined {
    every a in section.foods {
      every b in section.foods {
        size_of(a.food_id, known) <= times * size_of(b.food_id, known)
      }
    }
  } else {
    true
  }

  is_alike
    and (every food in section.foods { known.is_named(food.food_id, food.name) })
    and (every at in 1..sizes { section.limits[at - 1] <= section.limits[at] })
    and sections.is_shared_out(section.limits, packages, known.outlook.sessions[0].crowd)
}

pub spec fn size_of(food_id: Int, known: Situation) -> Int {
  if known.foods.get(food_id) is some(food) { food.servings.units } else { 0 }
}

// The shelf's own limits are its sections', and keep rules 1 and 3 as well.
pub spec fn limits_add_up(shown: ShelfPlan, known: Situation) -> Bool {
  (crowd, packages) = (known.outlook.sessions[0].crowd, shown.foods.sum(food => food.put_out))
  (every at in 0..sizes {
    shown.limits[at] == shown.sections.sum(section => section.limits[at])
  })
    and (every at in 1..sizes { shown.limits[at - 1] <= shown.limits[at] })
    and limits.taken(shown.limits, crowd) <= packages
    and (packages < crowd.by_size.sum() or shown.limits[0] >= 1)
}

// `whole` is what the limits would be if the shelf weren't split.
pub spec fn is_no_worse(shown: ShelfPlan, whole: [Size; sizes]) -> Bool {
  (every at in 0..sizes { whole[at] == 0 or shown.limits[at] > 0 })
    and (shown.sections.size > 1 or shown.limits == whole)
}
