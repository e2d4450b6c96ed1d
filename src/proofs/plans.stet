// The steps behind the claims in plans.stet.
part of plans

spec fn usable(known: Situation, group: Group) -> [Stock] {
  known.stock
    .filter(lot => known.foods.get(lot.food_id) is some(food) and food.group == group)
    .filter(lot => not expires_before(lot, known.outlook.sessions[0].day))
}

// What these proofs use of the claims of `shelf.plan`.
spec fn is_sound(planned: Shelf, known: Situation, group: Group) -> Bool {
  opaque
  (portions, opening) = (planned.portions, known.outlook.sessions[0])
  is_permutation(portions.map(portion => portion.stock), usable(known, group))
    and every portion in portions {
      (portion.free == 0 or portion.stock.use_by is not none)
        and (portion.free == portion.stock.packages
          or not expires_before(portion.stock, opening.reopens_on))
    }
}

spec fn lasting(lot: Stock, food_id: Int, opening: Session) -> Int {
  if lot.food_id == food_id
      and not expires_before(lot, opening.day)
      and not expires_before(lot, opening.reopens_on) {
    lot.packages
  } else {
    0
  }
}

proof fn shelf_keeps_its_word(shown: ShelfPlan, known: Situation, group: Group, planned: Shelf) {
  require is_sound(planned, known, group), shows_shelf(shown, known, group, planned)
  claim keeps_its_word(shown, known)

  (portions, opening) = (planned.portions, known.outlook.sessions[0])
  prove every portion in portions { not expires_before(portion.stock, opening.day) }
  prove every food in shown.foods {
    food.put_out + food.held_back <= known.stock.sum(lot => lasting(lot, food.food_id, opening))
  } by {
    id = food.food_id
    prove shows_food(food, known, portions)
    prove food.put_out + food.held_back <= portions.sum(each => lasting(each.stock, id, opening))
    permutation_sum(
      portions.map(each => each.stock),
      usable(known, group),
      lot => lasting(lot, id, opening),
    )
    prove usable(known, group).sum(lot => lasting(lot, id, opening))
      <= known.stock.sum(lot => lasting(lot, id, opening))
  }
}

proof fn free_food_is_listed(shown: [Batch], known: Situation, planned: [Shelf]) {
  spec free = planned.flat_map(each => each.portions.filter(portion => portion.free > 0))
  spec opening = known.outlook.sessions[0]

  require planned.size == Group.all.size
  require every at, group in Group.all { is_sound(planned[at], known, group) }
  require shows_lots(shown, known, free.map(each => Stock { ..each.stock, packages: each.free }))

  claim every batch in shown { batch.use_by is some(last) and not last < opening.day }
  claim every lot in known.stock {
    is_last_chance =
      not expires_before(lot, opening.day) and expires_before(lot, opening.reopens_on)
    if is_last_chance and lot.packages > 0 and known.foods.has(lot.food_id) {
      any batch in shown {
        batch.food_id == lot.food_id
          and batch.use_by == lot.use_by
          and batch.packages == lot.packages
      }
    }
  }

  prove every at, each in planned {
    every portion in each.portions {
      not expires_before(portion.stock, opening.day)
        and (portion.free == 0 or portion.stock.use_by is not none)
    }
  } by {
    prove is_sound(each, known, Group.all[at])
  }

  prove every portion in free {
    portion.stock.use_by is not none and not expires_before(portion.stock, opening.day)
  }

  prove every at, portion in free {
    shown[at].use_by == portion.stock.use_by
      and shown[at].food_id == portion.stock.food_id
      and shown[at].packages == portion.free
  }

  prove every lot in known.stock {
    if not expires_before(lot, opening.day)
        and expires_before(lot, opening.reopens_on)
        and lot.packages > 0
        and known.foods.has(lot.food_id) {
      any portion in free { portion.stock == lot and portion.free == lot.packages }
    }
  } by {
    food = known.foods[lot.food_id]
    at = Int(food.group)
    prove usable(known, food.group).has(lot)
    prove planned[at].portions.map(each => each.stock).has(lot)
    prove any portion in planned[at].portions {
      portion.stock == lot and portion.free == lot.packages
    }
  }
}
