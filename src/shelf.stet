// Plans one food group's shelf for the next opening: what's offered freely, what's put out under
// the limits, and what's held back.
part fairness, filling, proofs/shelf

import time { Date }
import ./allowance { BestOpening }
import ./caps { Caps, is_whole }
import ./mix { Mix }
import ./outlook { Hope, Outlook, Session, Stock, part_for }
import ./pace { expires_before }

pub type Portion {
  pub readonly stock: Stock,
  pub readonly free: Size,
  pub readonly put_out: Size = 0,
  pub readonly held_back: Size,
}
  claim @free + @put_out + @held_back == @stock.packages

pub data Shelf { portions: List<Portion> }

// What's left of a lot for the limits, today or later, once the free food has gone.
pub fn Portion.rationed(self) -> Stock {
  claim result.packages == @put_out + @held_back
  claim result.per_package == @stock.per_package and result.use_by == @stock.use_by

  Stock { ..@stock, packages: @stock.packages - @free }
}

pub spec fn rationed(portions: [Portion]) -> [Stock] { portions.map(portion => portion.rationed()) }

pub spec fn servings_out(portions: [Portion]) -> Int {
  portions.sum(portion => portion.put_out * portion.stock.per_package)
}

pub spec fn servings_held(portions: [Portion]) -> Int {
  portions.sum(portion => portion.held_back * portion.stock.per_package)
}

// What's put out of the food that would last to this day.
pub spec fn lasting_servings_out(portions: [Portion], day: Date) -> Int {
  portions.sum(each => if expires_before(each.stock, day) {
    0
  } else {
    each.put_out * each.stock.per_package
  })
}

// The packages of that food, of this size or smaller.
pub spec fn lasting_packages_out(portions: [Portion], day: Date, size: Int) -> Int {
  portions.sum(each => if expires_before(each.stock, day) or each.stock.per_package > size {
    0
  } else {
    each.put_out
  })
}

// Of the food that would last to a later opening of the month, no more than today's part is put
// out, in servings, or in packages of any size and smaller.
pub spec fn is_within_caps(portions: [Portion], outlook: Outlook, hopes: [Hope]) -> Bool {
  opaque
  stock = rationed(portions)
  every at in 1..outlook.sessions.size {
    day = outlook.sessions[at].day
    if pace.is_this_month(outlook, at) {
      lasting_servings_out(portions, day) <= pace.cap_on_servings(outlook, stock, hopes, at)
        and every lot in stock {
          lasting_packages_out(portions, day, lot.per_package)
            <= pace.cap_on_packages(outlook, stock, hopes, at, lot.per_package)
        }
    }
  }
}

// Beside what these portions put out, one more package of this lot would be over one of the caps.
pub spec fn is_capped(
  lot: Stock,
  portions: [Portion],
  outlook: Outlook,
  stock: [Stock],
  hopes: [Hope],
) -> Bool {
  opaque
  any at in 1..outlook.sessions.size {
    day = outlook.sessions[at].day
    is_too_much = lasting_servings_out(portions, day) + lot.per_package
      > pace.cap_on_servings(outlook, stock, hopes, at)
    is_too_many = any other in stock {
      other.per_package >= lot.per_package
        and lasting_packages_out(portions, day, other.per_package)
          >= pace.cap_on_packages(outlook, stock, hopes, at, other.per_package)
    }

    pace.is_this_month(outlook, at)
      and not expires_before(lot, day)
      and (is_too_much or is_too_many)
  }
}

// What's put out is within the pace, and no package is held back that the pace has room for, unless
// it would be over a cap, or the later openings can't spare that much.
pub spec fn keeps_pace(
  portions: [Portion],
  outlook: Outlook,
  hopes: [Hope],
  best: BestOpening,
  full_share: Int,
  held_over: Int,
) -> Bool {
  opaque
  (out, stock) = (servings_out(portions), rationed(portions))
  pace.allows(out, outlook, stock, hopes, best, full_share) and every portion in portions {
    more = out + portion.stock.per_package
    if portion.held_back > 0 and not is_capped(portion.stock, portions, outlook, stock, hopes) {
      not pace.allows(more, outlook, stock, hopes, best, full_share) or any other in portions {
        (other == portion or other.put_out > 0)
          and not pace.may_go(other.stock, more, outlook, stock, hopes, best, full_share, held_over)
      }
    }
  }
}

// Each package that's put out either leaves the month's later openings enough, or would spoil.
pub spec fn spares_later_openings(
  portions: [Portion],
  outlook: Outlook,
  hopes: [Hope],
  best: BestOpening,
  full_share: Int,
  held_over: Int,
) -> Bool {
  opaque
  (out, stock) = (servings_out(portions), rationed(portions))
  every portion in portions {
    portion.put_out == 0
      or pace.may_go(portion.stock, out, outlook, stock, hopes, best, full_share, held_over)
  }
}

// Food is free only if this is its last chance, or if what isn't free already gives everyone a full
// share until it expires. So food that outlasts the month ahead never is.
pub spec fn frees_only_surplus(portions: [Portion], outlook: Outlook, full_share: Int) -> Bool {
  opaque
  every portion in portions {
    portion.free == 0 or any at, session in outlook.sessions {
      kept = pace.servings_expiring(rationed(portions), session.reopens_on)
      expires_before(portion.stock, session.reopens_on)
        and (at == 0 or kept >= full_share * pace.people_by(outlook, at))
    }
  }
}

// Of the food that will expire, no whole package is kept beyond what full shares would use in time.
pub spec fn frees_all_surplus(portions: [Portion], outlook: Outlook, full_share: Int) -> Bool {
  opaque
  every at, session in outlook.sessions {
    kept = pace.servings_expiring(rationed(portions), session.reopens_on)
    excess = kept - full_share * pace.people_by(outlook, at)
    excess <= 0 or any portion in portions {
      expires_before(portion.stock, session.reopens_on) and excess < portion.stock.per_package
    }
  }
}

// Whatever expires before a session is put out now, to within a package, at a pace that would use
// it all in time, or else as far as the caps allow. Food that keeps never takes its place.
pub spec fn dated_food_goes_out(portions: [Portion], outlook: Outlook, hopes: [Hope]) -> Bool {
  every at in 0..outlook.sessions.size { is_in_time(portions, outlook, hopes, at) }
}

pub spec fn is_in_time(portions: [Portion], outlook: Outlook, hopes: [Hope], at: Int) -> Bool {
  opaque

  require 0 <= at < outlook.sessions.size

  stock = rationed(portions)
  dated = portions.filter(each => expires_before(each.stock, outlook.sessions[at].reopens_on))
  is_all_that_may_go = every portion in dated {
    portion.held_back == 0 or is_capped(portion.stock, dated, outlook, stock, hopes)
  }

  is_all_that_may_go or any portion in dated {
    not pace.is_urgent(servings_out(dated) + portion.stock.per_package, outlook, stock, at)
  }
}

// `full_share` is the most servings that one person needs from a visit.
pub fn plan(
  outlook: Outlook,
  stock: [Stock],
  hopes: [Hope],
  best: BestOpening,
  full_share: Size,
) -> Shelf {
  // The plan divides up exactly the unexpired food that's here, whatever is hoped for.
  claim is_permutation(
    result.portions.map(portion => portion.stock),
    stock.filter(lot => not expires_before(lot, outlook.first().day)),
  )

  // Food that would expire before the pantry opens again is all offered freely.
  claim every portion in result.portions {
    if expires_before(portion.stock, outlook.first().reopens_on) {
      portion.free == portion.stock.packages and portion.held_back == 0
    }
  }

  // Otherwise, what's free is just what would spoil, and the rest goes out at the month's pace.
  spec held_over = pace.servings_held_over(outlook, stock)
  claim frees_only_surplus(result.portions, outlook, full_share)
  claim frees_all_surplus(result.portions, outlook, full_share)
  claim keeps_pace(result.portions, outlook, hopes, best, full_share, held_over)
  claim dated_food_goes_out(result.portions, outlook, hopes)

  // Unless it would spoil, no package goes out at the cost of the month's later openings.
  claim spares_later_openings(result.portions, outlook, hopes, best, full_share, held_over)

  // Whatever their sizes, early families don't get the packages that late ones need.
  claim is_within_caps(result.portions, outlook, hopes)

  usable = stock.filter(lot => lot.is_good_on(outlook.first().day))
  prove usable == stock.filter(lot => not expires_before(lot, outlook.first().day))
  soonest_first = usable.sorted_by(lot => (lot.use_by is none, lot.use_by else outlook.first().day))
  by_date = offer_surplus(outlook, soonest_first, full_share)
  portions = in_turn(by_date, outlook)
  prove is_permutation(portions.map(portion => portion.stock), soonest_first) by {
    permutation_map(portions, by_date, portion => portion.stock)
  }

  proof same_food_is_free(by_date, portions, outlook, full_share)

  lots = portions.map(portion => portion.rationed())
  servings = allowance.for_next_opening(outlook, lots, hopes, best, full_share)
  ceilings = allowance.ceilings(outlook, lots, hopes, best, full_share, outlook.held_over(stock))
  aims = aims_under(ceilings, servings, portions, outlook, hopes)
  filled = put_out(portions, outlook, hopes, servings, ceilings, aims)
  prove rationed(filled) == lots
  prove frees_all_surplus(filled, outlook, full_share)
  proof ceilings_let_food_go(ceilings, servings, outlook, lots, hopes, best, full_share, held_over)
  proof within_ceilings(filled, ceilings, servings, outlook, hopes, best, full_share, held_over)

  Shelf { portions: filled }
}

// Offers freely the food that has no later chance, and any that would spoil even if everyone took a
// full share. The rest is held back for now.
fn offer_surplus(outlook: Outlook, soonest_first: [Stock], full_share: Size) -> List<Portion> {
  proved require is_soonest_first(soonest_first)
  claim result.map(portion => portion.stock) == soonest_first
  claim frees_only_surplus(result, outlook, full_share)
  claim frees_all_surplus(result, outlook, full_share)
  claim every portion in result { portion.put_out == 0 }
  claim every portion in result {
    if expires_before(portion.stock, outlook.first().reopens_on) {
      portion.free == portion.stock.packages
    }
  }

  var portions = List<Portion>(), kept_servings = 0
  for at, stock in soonest_first {
    invariant portions.map(portion => portion.stock) == soonest_first[..at]
    invariant kept_servings == pace.servings_in(rationed(portions))

    kept = worth_keeping(outlook, stock, kept_servings, full_share)
    portion = Portion { stock, free: stock.packages - kept, held_back: kept }
    proof one_more_portion(portions, portion, outlook, full_share)
    kept_servings += kept * stock.per_package
    portions.push(portion)
  }

  portions
}

// The packages of a lot that can go out in time, behind `ahead` servings that expire no later.
fn worth_keeping(outlook: Outlook, lot: Stock, ahead: Size, full_share: Size) -> Size {
  claim result <= lot.packages and is_worth_keeping(result, outlook, lot, ahead, full_share)
  claim if expires_before(lot, outlook.first().reopens_on) { result == 0 }

  last = outlook.last_chance(lot) else return lot.packages
  if last == 0 { return 0 }

  room = max(full_share * outlook.people_through(last) - ahead, 0)
  prove every later in last..outlook.sessions.size {
    pace.people_by(outlook, last) <= pace.people_by(outlook, later)
  }

  min(lot.packages, room.ceil_div(lot.per_package))
}

// The order in which lots are put out: those that last the fewest sessions, and then the largest
// packages. So what a lot can't use of its part goes to packages of much the same size.
fn in_turn(portions: [Portion], outlook: Outlook) -> List<Portion> {
  claim is_permutation(result, portions)
  claim is_in_turn(result, outlook)

  sorted = portions.sorted_by(
    portion => (reopenings(outlook.sessions, portion.stock), -portion.stock.per_package)
  )
  prove every later in 0..sorted.size {
    every at in 0..later {
      lasts_no_longer(sorted[at].stock, sorted[later].stock, outlook.sessions)
    }
  }

  sorted
}

// How many of the sessions are followed by an opening that this lot lasts to.
fn reopenings(sessions: [Session], lot: Stock) -> Int {
  sessions.count(session => lot.is_good_on(session.reopens_on))
}

// For each lot, the servings that its part of the mix is worked out from. Those are its ceiling
// only if the usual pace would really put out more than one allows. Whole packages can fall short
// of a pace, and a lower one might then choose worse ones for no reason.
fn aims_under(
  ceilings: [Size],
  usual: Size,
  portions: [Portion],
  outlook: Outlook,
  hopes: [Hope],
) -> List<Size> {
  proved require is_in_turn(portions, outlook)
    and every portion in portions { portion.put_out == 0 }

  unlimited = List.filled(portions.size, usual)
  lowest = ceilings.min() else usual
  if usual <= lowest { return unlimited }

  trial = put_out(portions, outlook, hopes, usual, unlimited, unlimited)
  if trial.sum(each => each.put_out * each.stock.per_package) <= lowest { return unlimited }
  ceilings.map(ceiling => min(ceiling, usual))
}
