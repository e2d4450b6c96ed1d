// What must never happen to a family, whatever the rules for the pace are changed to. Each follows
// from rules that are claimed of every plan.
part proofs/fairness

import time { Date }
import ./amounts { Spread }
import ./limits { sizes }
import ./outlook { Stock }
import ./plans { SectionPlan }
import ./rationing { Rationing }
import ./rules {
  expires_before, is_capped, is_fair, is_within_caps, keeps_pace, lasting_packages_out,
  lasting_servings_out, rationed, servings_held, servings_out, size_of,
}
import ./shelf { Portion, Shelf }
import ./situation { Situation }

// ## Early families and late ones

// If `out` servings go now, then what's held and hoped for gives less per person to the later
// sessions through `at`.
spec fn leaves_less(out: Int, held: Int, rationing: Rationing, at: Int) -> Bool {
  require 0 <= at < rationing.outlook.sessions.size

  Rationing { outlook, hopes, .. } = rationing
  today = rules.people_by(outlook, 0)
  later = rules.people_by(outlook, at) - today
  (held + rules.servings_hoped(outlook, hopes, at)) * today < out * later
}

// What's held and hoped for gives those sessions less per person than the month's best opening did.
spec fn leaves_less_than_the_best(held: Int, rationing: Rationing, at: Int) -> Bool {
  require 0 <= at < rationing.outlook.sessions.size

  Rationing { outlook, hopes, best, .. } = rationing
  later = rules.people_by(outlook, at) - rules.people_by(outlook, 0)
  (held + rules.servings_hoped(outlook, hopes, at)) * best.people < best.servings * later
}

// Early families don't get more at the cost of the month's late ones, unless food would spoil.
pub proof fn early_families_leave_enough(planned: Shelf, at: Int) {
  spec (portions, rationing) = (planned.portions, planned.rationing)
  spec outlook = rationing.outlook

  require 0 <= at < outlook.sessions.size and rules.is_this_month(outlook, at)
  require keeps_pace(portions, rationing)

  spec out = servings_out(portions)
  claim not leaves_less(out, servings_held(portions), rationing, at)
    or any last in 0..outlook.sessions.size { rules.is_urgent(out, rationing, last) }

  out_or_held(portions)
}

// Late families don't get less than early ones while a package sits in the back, unless they have a
// full share or it's needed later in the month, under a cap or by rule 9. It's needed by rule 9
// only if later families would get less than both the early ones and these, with their
// held-over food.
pub proof fn late_families_catch_up(planned: Shelf, spare: Portion) {
  spec (portions, rationing) = (planned.portions, planned.rationing)
  spec (outlook, best) = (rationing.outlook, rationing.best)

  require keeps_pace(portions, rationing)
  require portions.has(spare) and spare.held_back > 0 and best.people > 0

  spec out = servings_out(portions) + spare.stock.per_package
  spec held = servings_held(portions) - spare.stock.per_package
  spec people = rules.people_by(outlook, 0)
  claim out * best.people > best.servings * people
    or out > rationing.full_share * people
    or is_capped(spare.stock, portions, rationing)
    or any at in 0..outlook.sessions.size {
      rules.is_this_month(outlook, at)
        and leaves_less(out + rationing.held_over, held, rationing, at)
        and leaves_less_than_the_best(held, rationing, at)
    }

  out_or_held(portions)
  if out * best.people <= best.servings * people {
    prove every at in 0..outlook.sessions.size {
      (leaves_less(out + rationing.held_over, held, rationing, at)
          and leaves_less_than_the_best(held, rationing, at))
        or (rules.lasts(out, rationing, at) and rules.leaves_enough_for(out, rationing, at))
    } by {
      rules.more_people_by(outlook, 0, at)
      left = held + rules.servings_hoped(outlook, rationing.hopes, at)
      later = rules.people_by(outlook, at) - people
      prove out * best.people * later <= best.servings * people * later
      prove if left * best.people >= best.servings * later { left * people >= out * later }
    }
  }
}

// With no donation to count on, the late families' part of the food that would last to them is held
// back for them. So is their part of its small packages, to within one, whatever else is on the
// shelf.
pub proof fn late_families_keep_their_part(planned: Shelf, at: Int, like: Stock) {
  spec (portions, rationing) = (planned.portions, planned.rationing)
  spec outlook = rationing.outlook

  require 1 <= at < outlook.sessions.size and rules.is_this_month(outlook, at)
  require is_within_caps(portions, rationing)
    and rules.servings_hoped(outlook, rationing.hopes, at) == 0
  require rationing.lots.has(like)

  spec day = outlook.sessions[at].day
  spec lasting = portions.filter(each => not expires_before(each.stock, day))
  spec small = lasting.filter(each => each.stock.per_package <= like.per_package)
  spec (held, out) = (small.sum(each => each.held_back), small.sum(each => each.put_out))
  spec all = rules.people_by(outlook, at)
  spec later = all - rules.people_by(outlook, 0)

  claim servings_held(lasting) * all >= (servings_held(lasting) + servings_out(lasting)) * later
  claim (held + 1) * all > (held + out) * later

  lasting_food_adds_up(portions, day, like.per_package)
  prove servings_out(lasting)
    <= (servings_held(lasting) + servings_out(lasting)) * (all - later) / all
  spec cap = rules.cap_on_packages(rationing, at, like.per_package)
  prove out <= cap
  prove (0 * rules.packages_up_to(rationing.lots, like.per_package)).ceil_div(
    max(rules.servings_in(rationing.lots), 1)
  ) == 0
  prove cap == ((held + out) * rules.people_by(outlook, 0)).ceil_div(all)
  prove out <= ((held + out) * (all - later)).ceil_div(all)
}

// ## The front of the line and the back

// From each section, a household of this size has taken just its limit of that section's foods.
spec fn takes_limits(bag: [List<Int>], size: Int, shown: [SectionPlan]) -> Bool {
  1 <= size <= sizes and bag.size == shown.size and every at, section in shown {
    bag[at].size == section.limits[size - 1] and every id in bag[at] {
      any food in section.foods { food.food_id == id }
    }
  }
}

spec fn servings_of(food_ids: [Int], known: Situation) -> Int {
  food_ids.sum(id => size_of(id, known))
}

// Rule 10, from the families' side. A bag has the ids of the packages taken from each section.
pub proof fn bags_are_alike(
  shown: [SectionPlan],
  spread: Spread,
  known: Situation,
  size: Int,
  first: [List<Int>],
  second: [List<Int>],
) {
  require every section in shown { is_fair(section, spread, known) and not section.joined }
  require takes_limits(first, size, shown), takes_limits(second, size, shown)
  claim first.sum(ids => servings_of(ids, known))
    <= spread * second.sum(ids => servings_of(ids, known))

  if shown.size > 0 {
    last = shown.size - 1
    bags_are_alike(shown[..last], spread, known, size, first[..last], second[..last])
    armfuls_are_alike(first[last], second[last], spread, known)
  }
}
