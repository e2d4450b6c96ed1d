// How many servings may go out: the pace (rule 4), and each lot's ceiling (rule 9).
part of rules

// The servings that are here, and those that are likely to be by session `at`.
pub spec fn supply_by(rationing: Rationing, at: Int) -> Int {
  require 0 <= at < rationing.outlook.sessions.size

  servings_in(rationing.lots) + servings_hoped(rationing.outlook, rationing.hopes, at)
}

// ## The pace

// If these servings go out now, the supply can give as much per person through session `at`.
pub spec fn lasts(servings: Int, rationing: Rationing, at: Int) -> Bool {
  require 0 <= at < rationing.outlook.sessions.size

  outlook = rationing.outlook
  servings * people_by(outlook, at) <= supply_by(rationing, at) * people_by(outlook, 0)
}

// At any slower pace, some food would outlive its last chance, which is session `at`.
pub spec fn is_urgent(servings: Int, rationing: Rationing, at: Int) -> Bool {
  require 0 <= at < rationing.outlook.sessions.size

  outlook = rationing.outlook
  expiring = servings_expiring(rationing.lots, outlook.sessions[at].reopens_on)
  servings * people_by(outlook, at) <= expiring * people_by(outlook, 0)
}

// With any fewer, each person would get less than at the month's best opening.
pub spec fn catches_up(servings: Int, outlook: Outlook, best: BestOpening) -> Bool {
  best.people > 0 and (servings - 1) * best.people < best.servings * people_by(outlook, 0)
}

// There are three reasons for this many servings to go out. The pace is the most that has one.
pub spec fn allows(servings: Int, rationing: Rationing) -> Bool {
  opaque
  outlook = rationing.outlook
  count = outlook.sessions.size
  is_needed = servings <= rationing.full_share * people_by(outlook, 0)
  lasts_a_month = every at in 0..count { lasts(servings, rationing, at) }
  lasts_this_month = every at in 0..count {
    if is_this_month(outlook, at) { lasts(servings, rationing, at) }
  }

  (is_needed and lasts_a_month)
    or (is_needed and lasts_this_month and catches_up(servings, outlook, rationing.best))
    or any at in 0..count { is_urgent(servings, rationing, at) }
}

pub proof fn allows_fewer(fewer: Int, servings: Int, rationing: Rationing) {
  about allows(fewer, rationing), allows(servings, rationing)

  require fewer <= servings

  claim if allows(servings, rationing) { allows(fewer, rationing) }
}

// ## The ceilings

// If these servings go out now, the rest gives the later sessions through `at` as much per person
// as the month's best opening, or a full share, or what today's families get with held-over food.
pub spec fn leaves_enough_for(servings: Int, rationing: Rationing, at: Int) -> Bool {
  require 0 <= at < rationing.outlook.sessions.size

  Rationing { outlook, best, full_share, held_over, .. } = rationing
  left = supply_by(rationing, at) - servings
  (today, later) = (people_by(outlook, 0), people_by(outlook, at) - people_by(outlook, 0))
  as_the_best = if best.people == 0 {
    left >= 0
  } else {
    left * best.people >= best.servings * later
  }

  as_the_best or left >= full_share * later or left * today >= (servings + held_over) * later
}

// A package of this lot may be among these servings only if they leave enough for the month's later
// openings, or if it's part of the dated food that calls for so fast a pace.
pub spec fn may_go(lot: Stock, servings: Int, rationing: Rationing) -> Bool {
  opaque
  outlook = rationing.outlook
  leaves_enough = every at in 0..outlook.sessions.size {
    if is_this_month(outlook, at) { leaves_enough_for(servings, rationing, at) }
  }

  leaves_enough or any at, session in outlook.sessions {
    expires_before(lot, session.reopens_on) and is_urgent(servings, rationing, at)
  }
}

// Each lot may go with up to its ceiling of servings, and with no more.
pub spec fn are_ceilings(ceilings: [Size], rationing: Rationing) -> Bool {
  ceilings.size == rationing.lots.size and every at, lot in rationing.lots {
    every servings: Int {
      if servings > 0 {
        may_go(lot, servings, rationing) == (servings <= ceilings[at])
      }
    }
  }
}

// It has the most servings that the rules allow, and each lot's ceiling.
pub spec fn is_allowance(allowed: Allowance, rationing: Rationing) -> Bool {
  allows(allowed.pace, rationing)
    and not allows(allowed.pace + 1, rationing)
    and are_ceilings(allowed.ceilings, rationing)
}
