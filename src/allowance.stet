// Decides how many servings of one food group go out at the next opening.
import ./outlook { Outlook, Stock, part_for }
import ./rationing { Rationing }
import ./rules

// Both are in servings of the whole shelf. shelf.stet says how they're used.
pub data Allowance {
  pace: Size,
  ceilings: List<Size>,  // One for each lot.
}

pub fn Allowance.new(rationing: Rationing) -> Allowance {
  claim rules.is_allowance(result, rationing)

  Allowance { pace: pace(rationing), ceilings: ceilings(rationing) }
}

// The most servings that may go out with any of this lot among them.
pub fn Allowance.with_lot(self, at: Size) -> Size { min(@pace, @ceilings[at]) }

pub fn Allowance.without_ceilings(self) -> Allowance {
  Allowance { pace: @pace, ceilings: List.filled(@ceilings.size, @pace) }
}

// Running totals, from the next opening through one of the sessions ahead.
data Stretch {
  people: Int,
  supply: Size,    // The stock, and the donations that are likely by then.
  expiring: Size,  // The stock that won't last to the session after.
  is_this_month: Bool,
} where people > 0

// The servings that should go out today, if whole packages and the later openings allow.
pub fn pace(rationing: Rationing) -> Size {
  // It's the most that the rules allow.
  claim rules.allows(result, rationing)
  claim not rules.allows(result + 1, rationing)

  Rationing { outlook, best, full_share, .. } = rationing
  stretches = List.filled_by(outlook.sessions.size, at => stretch_through(at, rationing))
  people = outlook.people_through(0)
  enough = full_share * people
  as_the_best = best.for_crowd(people, enough)
  servings = balance(stretches, people, as_the_best, enough)

  // Each stretch has the totals that the rules speak of.
  prove every at in 0..outlook.sessions.size {
    stretches[at].is_this_month == rules.is_this_month(outlook, at)
      and stretches[at].people == rules.people_by(outlook, at)
      and stretches[at].supply == rules.supply_by(rationing, at)
      and stretches[at].expiring
        == rules.servings_expiring(rationing.lots, outlook.sessions[at].reopens_on)
  }

  prove if servings < enough and rules.catches_up(servings + 1, outlook, best) {
    servings < as_the_best
  }

  prove servings >= enough
    or any at in 0..outlook.sessions.size { not rules.lasts(servings + 1, rationing, at) }

  servings
}

// For each lot, the most servings that may go out with any of it among them. That's what the
// month's later openings can spare, unless the lot is dated and needs a faster pace.
fn ceilings(rationing: Rationing) -> List<Size> {
  claim rules.are_ceilings(result, rationing)

  outlook = rationing.outlook
  var spare = to_spare(0, rationing)
  for at in 1..outlook.sessions.size {
    invariant every servings: Int {
      if servings > 0 {
        (servings <= spare) == every done in 0..at {
          if rules.is_this_month(outlook, done) {
            rules.leaves_enough_for(servings, rationing, done)
          }
        }
      }
    }

    if outlook.is_this_month(at) { spare = min(spare, to_spare(at, rationing)) }
  }

  urgent_paces = List.filled_by(outlook.sessions.size, at => urgent_pace(at, rationing))
  rationing.lots.map(lot => max(spare, fastest_for(lot, outlook, urgent_paces)))
}

// The most that can go out now, and leave the later sessions through `at` as much per person as the
// month's best opening, or else as much as today's families get with the held-over food.
fn to_spare(at: Size, rationing: Rationing) -> Size {
  require at < rationing.outlook.sessions.size
  claim every servings: Int {
    if servings > 0 {
      rules.leaves_enough_for(servings, rationing, at) == (servings <= result)
    }
  }

  Rationing { outlook, best, full_share, held_over, .. } = rationing
  Stretch { people, supply, .. } = stretch_through(at, rationing)
  today = outlook.people_through(0)
  later = people - today
  after_the_best = supply - best.for_crowd(later, full_share * later)
  even_with_today = part_for(today, people, supply + held_over) - held_over
  prove every servings: Int {
    rules.leaves_enough_for(servings, rationing, at)
      == (servings <= after_the_best or servings <= even_with_today)
  } by {
    left = supply - servings
    prove (left * today >= (servings + held_over) * later) == (servings <= even_with_today)
    prove if best.people > 0 {
      (left * best.people >= best.servings * later or left >= full_share * later)
        == (servings <= after_the_best)
    }
  }

  max(max(after_the_best, even_with_today), 0)
}

// The pace that uses up what won't last beyond session `at`.
pub fn urgent_pace(at: Size, rationing: Rationing) -> Size {
  require at < rationing.outlook.sessions.size
  claim every servings: Int {
    rules.is_urgent(servings, rationing, at) == (servings <= result)
  }

  outlook = rationing.outlook
  part_for(outlook.people_through(0), outlook.people_through(at), expiring_after(at, rationing))
}

// The fastest of the sessions' urgent paces that this lot is a reason for.
fn fastest_for(lot: Stock, outlook: Outlook, urgent_paces: [Size]) -> Size {
  require urgent_paces.size == outlook.sessions.size
  claim every at, session in outlook.sessions {
    if rules.expires_before(lot, session.reopens_on) { urgent_paces[at] <= result }
  }

  claim result == 0 or any at, session in outlook.sessions {
    rules.expires_before(lot, session.reopens_on) and urgent_paces[at] == result
  }

  var fastest: Size = 0
  for at, session in outlook.sessions {
    if not lot.is_good_on(session.reopens_on) { fastest = max(fastest, urgent_paces[at]) }
  }

  fastest
}

fn stretch_through(at: Size, rationing: Rationing) -> Stretch {
  require at < rationing.outlook.sessions.size
  claim result.people == rules.people_by(rationing.outlook, at)
  claim result.supply == rules.supply_by(rationing, at)
  claim result.expiring
    == rules.servings_expiring(rationing.lots, rationing.outlook.sessions[at].reopens_on)
  claim result.is_this_month == rules.is_this_month(rationing.outlook, at)

  Rationing { outlook, lots, hopes, .. } = rationing
  Stretch {
    people: outlook.people_through(at),
    supply: lots.sum(lot => lot.servings()) + outlook.hoped_by(at, hopes),
    expiring: expiring_after(at, rationing),
    is_this_month: outlook.is_this_month(at),
  }
}

// The servings that won't last beyond session `at`.
fn expiring_after(at: Size, rationing: Rationing) -> Size {
  reopens_on = rationing.outlook.sessions[at].reopens_on
  rationing.lots.sum(lot => if lot.is_good_on(reopens_on) { 0 } else { lot.servings() })
}

// The stock is paced to last a whole month from now, so that a food drive late in one month also
// feeds the next. But on its own that gives a little less at each opening, so the pace rises to
// match this month's earlier openings, as far as it can and still reach the month's end.
fn balance(stretches: [Stretch], people: Size, as_the_best: Size, enough: Size) -> Size {
  // Unless it would spoil, no more goes out than leaves as much per person for each later opening
  // of the month.
  claim every stretch in stretches {
    if stretch.is_this_month {
      result * stretch.people <= stretch.supply * people
        or any other in stretches { result * other.people <= other.expiring * people }
    }
  }

  // If there's enough to keep it up, these families get as much as the earlier ones did.
  claim result >= min(as_the_best, enough) or any stretch in stretches {
    stretch.is_this_month and stretch.supply * people < (result + 1) * stretch.people
  }

  // It's no slower than the pace that lasts a month, or than the one that wastes nothing.
  claim result >= enough
    or any stretch in stretches { stretch.supply * people < (result + 1) * stretch.people }
  claim every stretch in stretches { stretch.expiring * people < (result + 1) * stretch.people }

  lasts_a_month = steady_pace(stretches, people, enough)
  lasts_this_month = steady_pace(stretches.filter(stretch => stretch.is_this_month), people, enough)
  paced = max(lasts_a_month, min(as_the_best, lasts_this_month))
  max(paced, pace_without_waste(stretches, people))
}

// The most that can go out now, up to `enough`, without any stretch running short.
fn steady_pace(stretches: [Stretch], people: Size, enough: Size) -> Size {
  claim every stretch in stretches { result * stretch.people <= stretch.supply * people }
  claim result <= enough
  claim result == enough
    or any stretch in stretches { stretch.supply * people < (result + 1) * stretch.people }

  tightest = stretches.map(stretch => part_for(people, stretch.people, stretch.supply)).min()
  min(tightest else enough, enough)
}

// The pace at which everything goes out before it expires.
fn pace_without_waste(stretches: [Stretch], people: Size) -> Size {
  claim result == 0
    or any stretch in stretches { result * stretch.people <= stretch.expiring * people }
  claim every stretch in stretches { stretch.expiring * people < (result + 1) * stretch.people }

  stretches.map(stretch => part_for(people, stretch.people, stretch.expiring)).max() else 0
}
