// What the reply has to say, in the words that claims use. Nothing here runs.
part of plans

// `planned` has a shelf for each group.
spec fn shows(plan: Plan, known: Situation, planned: [Shelf]) -> Bool {
  (sessions, opening) = (known.outlook.sessions, known.outlook.sessions[0])
  free = planned.flat_map(each => each.portions.filter(portion => portion.free > 0))
  too_old = known.stock.filter(lot => expires_before(lot, opening.day))

  plan.day == opening.day
    and plan.reopens_on == opening.reopens_on
    and plan.reopens_on_is_guess == known.outlook.reopens_on_is_guess
    and plan.attendance.size == sessions.size
    and (every at, session in sessions { shows_session(plan.attendance[at], session) })
    and plan.shelves.size == Group.all.size
    and planned.size == Group.all.size
    and (every at, group in Group.all { shows_shelf(plan.shelves[at], known, group, planned[at]) })
    and shows_lots(plan.offer_freely, known, free.map(each => Stock {
      ..each.stock,
      packages: each.free,
    }))
    and shows_lots(
      plan.give_away_now,
      known,
      too_old.filter(lot => not expires_before(lot, known.today)),
    )
    and shows_lots(plan.discard, known, too_old.filter(lot => expires_before(lot, known.today)))
}

spec fn shows_session(shown: Attendance, session: Session) -> Bool {
  shown.day == session.day
    and shown.by_size == session.crowd.by_size
    and shown.households == shown.by_size.sum()
    and shown.people == limits.people_in(session.crowd)
}

spec fn shows_shelf(shown: ShelfPlan, known: Situation, group: Group, planned: Shelf) -> Bool {
  opaque
  hopes = known.hopes.get(group) else []
  shown.group == group
    and shown.spread == known.spreads.get(group)
    and shown.servings_put_out.units == shelf.servings_out(planned.portions)
    and shown.servings_held_back.units == shelf.servings_held(planned.portions)
    and shown.servings_hoped_for.units
      == pace.servings_hoped(known.outlook, hopes, known.outlook.sessions.size - 1)
    and shows_foods(shown.foods, known, planned.portions)
}

// Each line is right, and together they count every package once.
spec fn shows_foods(shown: [FoodPlan], known: Situation, portions: [Portion]) -> Bool {
  opaque
  (every food in shown { shows_food(food, known, portions) })
    and (every portion in portions {
      portion.put_out + portion.held_back == 0
        or any food in shown { food.food_id == portion.stock.food_id }
    })
    and shown.sum(food => food.put_out) == portions.sum(portion => portion.put_out)
    and shown.sum(food => food.held_back) == portions.sum(portion => portion.held_back)
}

spec fn shows_food(shown: FoodPlan, known: Situation, portions: [Portion]) -> Bool {
  known.is_named(shown.food_id, shown.name)
    and shown.put_out
      == portions.sum(each => if each.stock.food_id == shown.food_id { each.put_out } else { 0 })
    and shown.held_back
      == portions.sum(each => if each.stock.food_id == shown.food_id { each.held_back } else { 0 })
}

spec fn shows_lots(shown: [Batch], known: Situation, lots: [Stock]) -> Bool {
  opaque
  shown.size == lots.size and every at, lot in lots {
    shown[at].food_id == lot.food_id
      and known.is_named(lot.food_id, shown[at].name)
      and shown[at].packages == lot.packages
      and shown[at].use_by == lot.use_by
  }
}

// What a family can rely on, said of the reply and the stock alone.
pub spec fn keeps_its_word(shown: ShelfPlan, known: Situation) -> Bool {
  opaque
  opening = known.outlook.sessions[0]
  grows_with_size = every at in 1..sizes { shown.limits[at - 1] <= shown.limits[at] }
  is_enough = limits.taken(shown.limits, opening.crowd) <= shown.foods.sum(food => food.put_out)

  // So neither a hoped-for donation nor food that's about to expire is put out or held back.
  is_here_and_lasts = every food in shown.foods {
    food.put_out + food.held_back
      <= known.stock.sum(
        lot => if lot.food_id == food.food_id
            and not expires_before(lot, opening.day)
            and not expires_before(lot, opening.reopens_on) {
          lot.packages
        } else {
          0
        }
      )
  }

  grows_with_size and is_enough and is_here_and_lasts
}
