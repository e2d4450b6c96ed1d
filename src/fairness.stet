// What must never happen to a family, whatever the rules for the pace are changed to. Each
// follows from `keeps_pace` or `is_within_caps`, which are claimed of every shelf's plan.
part of shelf

// If `out` servings go now, then what's held and hoped for gives less per person to the later
// sessions through `at`.
spec fn leaves_less(out: Int, held: Int, outlook: Outlook, hopes: [Hope], at: Int) -> Bool {
  require 0 <= at < outlook.sessions.size

  today = pace.people_by(outlook, 0)
  later = pace.people_by(outlook, at) - today
  (held + pace.servings_hoped(outlook, hopes, at)) * today < out * later
}

// What's held and hoped for gives those sessions less per person than the month's best opening did.
spec fn leaves_less_than(
  best: BestOpening,
  held: Int,
  outlook: Outlook,
  hopes: [Hope],
  at: Int,
) -> Bool {
  require 0 <= at < outlook.sessions.size

  later = pace.people_by(outlook, at) - pace.people_by(outlook, 0)
  (held + pace.servings_hoped(outlook, hopes, at)) * best.people < best.servings * later
}

// Early families don't get more at the cost of the month's late ones, unless food would spoil.
pub proof fn early_families_leave_enough(
  portions: [Portion],
  outlook: Outlook,
  hopes: [Hope],
  best: BestOpening,
  full_share: Size,
  held_over: Size,
  at: Int,
) {
  require 0 <= at < outlook.sessions.size and pace.is_this_month(outlook, at)
  require keeps_pace(portions, outlook, hopes, best, full_share, held_over)

  spec out = servings_out(portions)
  claim not leaves_less(out, servings_held(portions), outlook, hopes, at)
    or any last in 0..outlook.sessions.size {
      pace.is_urgent(out, outlook, rationed(portions), last)
    }

  out_or_held(portions)
}

// Late families don't get less than early ones while a package sits in the back, unless they have a
// full share or it's needed later in the month, under a cap or by rule 9. It's needed by rule 9
// only if later families would get less than both the early ones and these, with their
// held-over food.
pub proof fn late_families_catch_up(
  portions: [Portion],
  outlook: Outlook,
  hopes: [Hope],
  best: BestOpening,
  full_share: Size,
  held_over: Size,
  spare: Portion,
) {
  require keeps_pace(portions, outlook, hopes, best, full_share, held_over)
  require portions.has(spare) and spare.held_back > 0 and best.people > 0

  spec out = servings_out(portions) + spare.stock.per_package
  spec held = servings_held(portions) - spare.stock.per_package
  spec people = pace.people_by(outlook, 0)
  claim out * best.people > best.servings * people
    or out > full_share * people
    or is_capped(spare.stock, portions, outlook, rationed(portions), hopes)
    or any at in 0..outlook.sessions.size {
      pace.is_this_month(outlook, at)
        and leaves_less(out + held_over, held, outlook, hopes, at)
        and leaves_less_than(best, held, outlook, hopes, at)
    }

  out_or_held(portions)
  spec stock = rationed(portions)
  if out * best.people <= best.servings * people {
    prove every at in 0..outlook.sessions.size {
      (leaves_less(out + held_over, held, outlook, hopes, at)
          and leaves_less_than(best, held, outlook, hopes, at))
        or (pace.lasts(out, outlook, stock, hopes, at)
          and pace.leaves_enough_for(out, outlook, stock, hopes, best, full_share, held_over, at))
    } by {
      pace.more_people_by(outlook, 0, at)
      left = held + pace.servings_hoped(outlook, hopes, at)
      later = pace.people_by(outlook, at) - people
      prove out * best.people * later <= best.servings * people * later
      prove if left * best.people >= best.servings * later { left * people >= out * later }
    }
  }
}

// With no donation to count on, the late families' part of the food that would last to them is held
// back for them. So is their part of its small packages, to within one, whatever else is on the
// shelf.
pub proof fn late_families_keep_their_part(
  portions: [Portion],
  outlook: Outlook,
  hopes: [Hope],
  at: Int,
  like: Stock,
) {
  require 1 <= at < outlook.sessions.size and pace.is_this_month(outlook, at)
  require is_within_caps(portions, outlook, hopes) and pace.servings_hoped(outlook, hopes, at) == 0
  require rationed(portions).has(like)

  spec day = outlook.sessions[at].day
  spec lasting = portions.filter(each => not expires_before(each.stock, day))
  spec small = lasting.filter(each => each.stock.per_package <= like.per_package)
  spec (held, out) = (small.sum(each => each.held_back), small.sum(each => each.put_out))
  spec all = pace.people_by(outlook, at)
  spec later = all - pace.people_by(outlook, 0)

  claim servings_held(lasting) * all >= (servings_held(lasting) + servings_out(lasting)) * later
  claim (held + 1) * all > (held + out) * later

  lasting_food_adds_up(portions, day, like.per_package)
  prove servings_out(lasting)
    <= (servings_held(lasting) + servings_out(lasting)) * (all - later) / all
  spec cap = pace.cap_on_packages(outlook, rationed(portions), hopes, at, like.per_package)
  prove out <= cap
  prove (0 * pace.packages_up_to(rationed(portions), like.per_package)).ceil_div(
    max(pace.servings_in(rationed(portions)), 1)
  ) == 0
  prove cap == ((held + out) * pace.people_by(outlook, 0)).ceil_div(all)
  prove out <= ((held + out) * (all - later)).ceil_div(all)
}

proof fn lasting_food_adds_up(portions: [Portion], day: Date, size: Int) {
  spec lasting = portions.filter(each => not expires_before(each.stock, day))
  spec small = lasting.filter(each => each.stock.per_package <= size)

  claim lasting_servings_out(portions, day) == servings_out(lasting)
  claim pace.servings_lasting(rationed(portions), day)
    == servings_held(lasting) + servings_out(lasting)
  claim lasting_packages_out(portions, day, size) == small.sum(each => each.put_out)
  claim pace.packages_up_to(rationed(portions).filter(lot => not expires_before(lot, day)), size)
    == small.sum(each => each.held_back) + small.sum(each => each.put_out)

  if portions.size > 0 {
    lasting_food_adds_up(portions[..portions.size - 1], day, size)
    last = portions[portions.size - 1]
    prove last.rationed().packages * last.stock.per_package
      == last.put_out * last.stock.per_package + last.held_back * last.stock.per_package
  }
}

proof fn out_or_held(portions: [Portion]) {
  claim pace.servings_in(rationed(portions)) == servings_out(portions) + servings_held(portions)

  if portions.size > 0 {
    out_or_held(portions[..portions.size - 1])
    last = portions[portions.size - 1]
    prove last.rationed().packages * last.stock.per_package
      == last.put_out * last.stock.per_package + last.held_back * last.stock.per_package
  }
}
