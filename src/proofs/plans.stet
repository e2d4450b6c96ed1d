// The steps behind the claims in plans.stet.
part of plans

spec fn in_group(known: Situation, group: Group) -> [Holding] {
  known.holdings.filter(
    each => known.foods.get(each.stock.food_id) is some(food) and food.group == group
  )
}

spec fn usable(known: Situation, group: Group) -> [Stock] {
  opening = known.outlook.sessions[0]
  holdings.at_hand(in_group(known, group), opening.reopens_on)
    .filter(lot => not expires_before(lot, opening.day))
}

// What these proofs use of the claims of `shelf.plan`.
spec fn is_sound(planned: Shelf, known: Situation, group: Group) -> Bool {
  opaque
  (portions, opening) = (planned.portions, known.outlook.sessions[0])
  is_permutation(portions.map(portion => portion.stock), usable(known, group))
    and holdings.at_hand(in_group(known, group), opening.reopens_on) returns _
    and (every each in in_group(known, group) { each.at_hand(opening.reopens_on) returns _ })
    and every portion in portions {
      (portion.free == 0 or portion.stock.use_by is not none)
        and (portion.free == portion.stock.packages
          or not expires_before(portion.stock, opening.reopens_on))
    }
}

proof fn shelf_keeps_its_word(shown: ShelfPlan, known: Situation, group: Group, planned: Shelf) {
  require is_sound(planned, known, group), shows_shelf(shown, known, group, planned)
  claim keeps_its_word(shown, known)

  (portions, opening) = (planned.portions, known.outlook.sessions[0])
  prove every portion in portions { not expires_before(portion.stock, opening.day) }
  prove every food in shown.foods {
    food.put_out + food.held_back
      <= known.holdings.sum(each => lasting(each.stock, food.food_id, opening))
  } by {
    id = food.food_id
    prove shows_food(food, known, portions)
    prove food.put_out + food.held_back <= portions.sum(each => lasting(each.stock, id, opening))
    permutation_sum(
      portions.map(each => each.stock),
      usable(known, group),
      lot => lasting(lot, id, opening),
    )
    prove usable(known, group).sum(lot => lasting(lot, id, opening))
      <= holdings.at_hand(in_group(known, group), opening.reopens_on)
        .sum(lot => lasting(lot, id, opening))
    set_aside_stays_out(in_group(known, group), id, opening)
    prove in_group(known, group).sum(each => lasting(each.stock, id, opening))
      <= known.holdings.sum(each => lasting(each.stock, id, opening))
  }
}

// What's set aside adds nothing to the food that lasts, which is all that can be put out.
proof fn set_aside_stays_out(here: [Holding], food_id: Int, opening: Session) {
  require holdings.at_hand(here, opening.reopens_on) returns _
  require every each in here { each.at_hand(opening.reopens_on) returns _ }

  claim holdings.at_hand(here, opening.reopens_on).sum(lot => lasting(lot, food_id, opening))
    <= here.sum(each => lasting(each.stock, food_id, opening))
}

spec fn is_all_free(portion: Portion, holding: Holding, opening: Session) -> Bool {
  rules.is_at_hand(portion.stock, holding, opening.reopens_on)
    and portion.free == portion.stock.packages
}

proof fn free_food_is_listed(shown: [Batch], known: Situation, planned: [Shelf]) {
  spec free = planned.flat_map(each => each.portions.filter(portion => portion.free > 0))
  spec opening = known.outlook.sessions[0]

  require planned.size == Group.all.size
  require every at, group in Group.all { is_sound(planned[at], known, group) }
  require shows_lots(shown, known, free.map(each => Stock { ..each.stock, packages: each.free }))

  claim every batch in shown { batch.use_by is some(last) and not last < opening.day }
  claim every holding in known.holdings {
    lot = holding.stock
    is_last_chance =
      not expires_before(lot, opening.day) and expires_before(lot, opening.reopens_on)
    if is_last_chance and rules.packages_in(holding) > 0 and known.foods.has(lot.food_id) {
      any batch in shown {
        batch.food_id == lot.food_id
          and batch.use_by == lot.use_by
          and batch.packages == rules.packages_in(holding)
      }
    }
  }

  prove every at, each in planned {
    every portion in each.portions {
      not expires_before(portion.stock, opening.day)
        and (portion.free == 0 or portion.stock.use_by is not none)
    }
  } by {
    prove is_sound(each, known, Group.all[at])
  }

  prove every holding in known.holdings {
    lot = holding.stock
    if not expires_before(lot, opening.day)
        and expires_before(lot, opening.reopens_on)
        and rules.packages_in(holding) > 0
        and known.foods.has(lot.food_id) {
      any portion in free { is_all_free(portion, holding, opening) }
    }
  } by {
    food = known.foods[holding.stock.food_id]
    at = Int(food.group)
    here = in_group(known, food.group)
    prove here.has(holding)
    prove is_sound(planned[at], known, food.group)
    released = holding.at_hand(opening.reopens_on)
    prove holdings.at_hand(here, opening.reopens_on) returns _
    prove every each in here { each.at_hand(opening.reopens_on) returns _ }
    prove holding.at_hand(opening.reopens_on) returns _
    prove rules.is_at_hand(released, holding, opening.reopens_on) and released.packages > 0
    prove holdings.at_hand(here, opening.reopens_on).has(released)
    prove usable(known, food.group).has(released)
    prove any portion in planned[at].portions { is_all_free(portion, holding, opening) }
    prove any portion in planned[at].portions.filter(each => each.free > 0) {
      is_all_free(portion, holding, opening)
    }
  }
}

proof fn sections_are_fair(shown: ShelfPlan, known: Situation, out: [Stack], divided: [Section]) {
  spec crowd = known.outlook.sessions[0].crowd

  require out.map(stack => (stack.food_id, Int(stack.packages)))
    == shown.foods.filter(food => food.put_out > 0).map(food => (food.food_id, food.put_out))
  require every stack in out { stack.per_package == size_of(stack.food_id, known) }
  require is_permutation(divided.flat_map(section => section.bin.stacks), out)
  require shown.sections.size == divided.size
  require every at, section in divided {
    shows_section(shown.sections[at], known, section)
      and sections.is_within(section.bin, shown.spread)
      and sections.is_shared_out(
        section.limits.by_size,
        sections.packages_in(section.bin.stacks),
        crowd,
      )
  }

  require divided.size <= 1
    or (shown.spread is not none and every limit in shown.limits { limit > 0 })

  claim is_divided_fairly(shown, known)

  prove every at, section in shown.sections { is_fair(section, shown.spread, known) } by {
    prove every stack in divided[at].bin.stacks { out.has(stack) }
    section_is_fair(section, known, divided[at], shown.spread)
  }

  same_foods(shown.sections, known, divided)
  permutation_map(
    divided.flat_map(section => section.bin.stacks),
    out,
    stack => (stack.food_id, Int(stack.packages)),
  )
}

proof fn same_foods(shown: [SectionPlan], known: Situation, divided: [Section]) {
  require shown.size == divided.size
  require every at, section in divided { shows_section(shown[at], known, section) }
  claim is_permutation(
    shown.flat_map(section => section.foods.map(food => (food.food_id, food.put_out))),
    divided
      .flat_map(section => section.bin.stacks)
      .map(stack => (stack.food_id, Int(stack.packages))),
  )

  if shown.size > 0 {
    last = shown.size - 1
    same_foods(shown[..last], known, divided[..last])
  }
}

proof fn section_is_fair(shown: SectionPlan, known: Situation, section: Section, spread: Spread?) {
  spec stacks = section.bin.stacks

  require shows_section(shown, known, section), sections.is_within(section.bin, spread)
  require every stack in stacks { stack.per_package == size_of(stack.food_id, known) }
  require sections.is_shared_out(
    section.limits.by_size,
    sections.packages_in(stacks),
    known.outlook.sessions[0].crowd,
  )

  claim is_fair(shown, spread, known)

  listed = shown.foods.map(food => (food.food_id, food.put_out))
  stacked = stacks.map(stack => (stack.food_id, Int(stack.packages)))
  permutation_sum(listed, stacked, each => each.1)
  prove every at, food in shown.foods {
    any stack in stacks { stack.food_id == food.food_id }
  } by {
    prove stacked.has(listed[at])
  }
}

proof fn same_packages(foods: [FoodPlan], out: [Stack]) {
  require every food in foods { food.put_out >= 0 }
  require out.map(stack => (stack.food_id, Int(stack.packages)))
    == foods.filter(food => food.put_out > 0).map(food => (food.food_id, food.put_out))
  claim foods.sum(food => food.put_out) == sections.packages_in(out)

  prove foods.filter(food => food.put_out > 0).sum(food => food.put_out)
    == foods.sum(food => food.put_out)
}

proof fn sections_add_up(shown: ShelfPlan, known: Situation) {
  spec crowd = known.outlook.sessions[0].crowd

  require is_divided_fairly(shown, known), every food in shown.foods { food.put_out >= 0 }
  require every at in 0..sizes {
    shown.limits[at] == shown.sections.sum(section => section.limits[at])
  }

  claim every at in 1..sizes { shown.limits[at - 1] <= shown.limits[at] }
  claim limits.taken(shown.limits, crowd) <= shown.foods.sum(food => food.put_out)
  claim if shown.sections.size == 0 { shown.foods.sum(food => food.put_out) == 0 }

  fair_sections_add_up(shown.sections, shown.spread, known)
}

proof fn fair_sections_add_up(shown: [SectionPlan], spread: Spread?, known: Situation) {
  spec crowd = known.outlook.sessions[0].crowd

  require every section in shown { is_fair(section, spread, known) }

  claim every at in 1..sizes {
    shown.sum(section => section.limits[at - 1]) <= shown.sum(section => section.limits[at])
  }

  claim range_list(0, sizes).sum(at => shown.sum(section => section.limits[at]) * crowd.by_size[at])
    <= shown
      .flat_map(section => section.foods.map(food => (food.food_id, food.put_out)))
      .sum(each => each.1)

  if shown.size > 0 {
    last = shown.size - 1
    fair_sections_add_up(shown[..last], spread, known)
    prove limits.taken(shown[last].limits, crowd)
      <= shown[last].foods.map(food => (food.food_id, food.put_out)).sum(each => each.1)
  }
}
