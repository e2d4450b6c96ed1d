// Plans one food group's shelf for the next opening: what's offered freely, what's put out under
// the limits, and what's held back.
part fairness, proofs/shelf

import time { Date }
import ./allowance { Earlier }
import ./caps { Caps }
import ./outlook { Hope, Outlook, Session, Stock, part_for }
import ./pace { expires_before }

pub type Portion {
  pub readonly stock: Stock,
  pub readonly free: Size,
  pub readonly put_out: Size = 0,
  pub readonly held_back: Size,
}
  claim @free + @put_out + @held_back == @stock.packages

pub data Shelf { portions: List<Portion> }

// What's left of a lot for the limits, today or later, once the free food has gone.
pub fn Portion.rationed(self) -> Stock {
  claim result.packages == @put_out + @held_back
  claim result.per_package == @stock.per_package and result.use_by == @stock.use_by

  Stock { ..@stock, packages: @stock.packages - @free }
}

pub spec fn rationed(portions: [Portion]) -> [Stock] { portions.map(portion => portion.rationed()) }

pub spec fn servings_out(portions: [Portion]) -> Int {
  portions.sum(portion => portion.put_out * portion.stock.per_package)
}

pub spec fn servings_held(portions: [Portion]) -> Int {
  portions.sum(portion => portion.held_back * portion.stock.per_package)
}

// What's put out of the food that would last to this day.
pub spec fn lasting_servings_out(portions: [Portion], day: Date) -> Int {
  portions.sum(each => if expires_before(each.stock, day) {
    0
  } else {
    each.put_out * each.stock.per_package
  })
}

// The packages of that food, of this size or smaller.
pub spec fn lasting_packages_out(portions: [Portion], day: Date, size: Int) -> Int {
  portions.sum(each => if expires_before(each.stock, day) or each.stock.per_package > size {
    0
  } else {
    each.put_out
  })
}

// Of the food that would last to a later opening of the month, no more than today's part is put
// out, in servings, or in packages of any size and smaller.
pub spec fn is_within_caps(portions: [Portion], outlook: Outlook, hopes: [Hope]) -> Bool {
  opaque
  stock = rationed(portions)
  every at in 1..outlook.sessions.size {
    day = outlook.sessions[at].day
    if pace.is_this_month(outlook, at) {
      lasting_servings_out(portions, day) <= pace.cap_on_servings(outlook, stock, hopes, at)
        and every lot in stock {
          lasting_packages_out(portions, day, lot.per_package)
            <= pace.cap_on_packages(outlook, stock, hopes, at, lot.per_package)
        }
    }
  }
}

// Beside what these portions put out, one more package of this lot would be over one of the caps.
pub spec fn is_capped(
  lot: Stock,
  portions: [Portion],
  outlook: Outlook,
  stock: [Stock],
  hopes: [Hope],
) -> Bool {
  opaque
  any at in 1..outlook.sessions.size {
    day = outlook.sessions[at].day
    is_too_much = lasting_servings_out(portions, day) + lot.per_package
      > pace.cap_on_servings(outlook, stock, hopes, at)
    is_too_many = any other in stock {
      other.per_package >= lot.per_package
        and lasting_packages_out(portions, day, other.per_package)
          >= pace.cap_on_packages(outlook, stock, hopes, at, other.per_package)
    }

    pace.is_this_month(outlook, at)
      and not expires_before(lot, day)
      and (is_too_much or is_too_many)
  }
}

// What's put out is within the pace, and no package is held back that the pace has room for, unless
// it would be over a cap, or the later openings can't spare that much.
pub spec fn keeps_pace(
  portions: [Portion],
  outlook: Outlook,
  hopes: [Hope],
  earlier: Earlier,
  full_share: Int,
  held_over: Int,
) -> Bool {
  opaque
  (out, stock) = (servings_out(portions), rationed(portions))
  pace.allows(out, outlook, stock, hopes, earlier, full_share) and every portion in portions {
    more = out + portion.stock.per_package
    if portion.held_back > 0 and not is_capped(portion.stock, portions, outlook, stock, hopes) {
      not pace.allows(more, outlook, stock, hopes, earlier, full_share) or any other in portions {
        (other == portion or other.put_out > 0)
          and not pace.may_go(
            other.stock, more, outlook, stock, hopes, earlier, full_share, held_over,
          )
      }
    }
  }
}

// Each package that's put out either leaves the month's later openings enough, or would spoil.
pub spec fn spares_later_openings(
  portions: [Portion],
  outlook: Outlook,
  hopes: [Hope],
  earlier: Earlier,
  full_share: Int,
  held_over: Int,
) -> Bool {
  opaque
  (out, stock) = (servings_out(portions), rationed(portions))
  every portion in portions {
    portion.put_out == 0
      or pace.may_go(portion.stock, out, outlook, stock, hopes, earlier, full_share, held_over)
  }
}

// Food is free only if this is its last chance, or if what isn't free already gives everyone a full
// share until it expires. So food that outlasts the month ahead never is.
pub spec fn frees_only_surplus(portions: [Portion], outlook: Outlook, full_share: Int) -> Bool {
  opaque
  every portion in portions {
    portion.free == 0 or any at, session in outlook.sessions {
      kept = pace.servings_expiring(rationed(portions), session.reopens_on)
      expires_before(portion.stock, session.reopens_on)
        and (at == 0 or kept >= full_share * pace.people_by(outlook, at))
    }
  }
}

// Of the food that will expire, no whole package is kept beyond what full shares would use in time.
pub spec fn frees_all_surplus(portions: [Portion], outlook: Outlook, full_share: Int) -> Bool {
  opaque
  every at, session in outlook.sessions {
    kept = pace.servings_expiring(rationed(portions), session.reopens_on)
    excess = kept - full_share * pace.people_by(outlook, at)
    excess <= 0 or any portion in portions {
      expires_before(portion.stock, session.reopens_on) and excess < portion.stock.per_package
    }
  }
}

// At this rate, some of a dated lot would be left when it expires.
pub spec fn is_behind(portion: Portion, outlook: Outlook) -> Bool {
  opaque
  any at, session in outlook.sessions {
    expires_before(portion.stock, session.reopens_on)
      and portion.put_out * pace.people_by(outlook, at)
        < (portion.put_out + portion.held_back) * pace.people_by(outlook, 0)
  }
}

// Whatever expires before a session is put out now, to within a package, at a pace that would use
// it all in time, unless a cap keeps one of its lots behind. Food that keeps never takes its place,
// under the pace or under a cap.
pub spec fn dated_food_goes_out(portions: [Portion], outlook: Outlook, hopes: [Hope]) -> Bool {
  opaque
  stock = rationed(portions)
  every at, session in outlook.sessions {
    dated = portions.filter(portion => expires_before(portion.stock, session.reopens_on))
    dated.size == 0 or any portion in dated {
      not pace.is_urgent(servings_out(dated) + portion.stock.per_package, outlook, stock, at)
        or (is_behind(portion, outlook) and is_capped(portion.stock, dated, outlook, stock, hopes))
    }
  }
}

// `full_share` is the most servings that one person needs from a visit.
pub fn plan(
  outlook: Outlook,
  stock: [Stock],
  hopes: [Hope],
  earlier: Earlier,
  full_share: Size,
) -> Shelf {
  // The plan divides up exactly the unexpired food that's here, whatever is hoped for.
  claim is_permutation(
    result.portions.map(portion => portion.stock),
    stock.filter(lot => not expires_before(lot, outlook.first().day)),
  )

  // Food that would expire before the pantry opens again is all offered freely.
  claim every portion in result.portions {
    if expires_before(portion.stock, outlook.first().reopens_on) {
      portion.free == portion.stock.packages and portion.held_back == 0
    }
  }

  // Otherwise, what's free is just what would spoil, and the rest goes out at the month's pace.
  spec held_over = pace.servings_held_over(outlook, stock)
  claim frees_only_surplus(result.portions, outlook, full_share)
  claim frees_all_surplus(result.portions, outlook, full_share)
  claim keeps_pace(result.portions, outlook, hopes, earlier, full_share, held_over)
  claim dated_food_goes_out(result.portions, outlook, hopes)

  // Unless it would spoil, no package goes out at the cost of the month's later openings.
  claim spares_later_openings(result.portions, outlook, hopes, earlier, full_share, held_over)

  // Whatever their sizes, early families don't get the packages that late ones need.
  claim is_within_caps(result.portions, outlook, hopes)

  usable = stock.filter(lot => lot.is_good_on(outlook.first().day))
  soonest_first = usable.sorted_by(lot => (lot.use_by is none, lot.use_by else outlook.first().day))
  by_date = offer_surplus(outlook, soonest_first, full_share)
  var portions = in_turn(by_date, outlook)
  proof same_food_is_free(by_date, portions, outlook, full_share)

  lots = portions.map(portion => portion.rationed())
  usual = allowance.for_next_opening(outlook, lots, hopes, earlier, full_share)
  ceilings = allowance.ceilings(outlook, lots, hopes, earlier, full_share, outlook.held_over(stock))
  caps = Caps(outlook, lots, hopes)
  servings = slowed_to(ceilings.max() else 0, usual, portions, outlook, caps)
  mix = even_mix(outlook, lots, servings)
  put_out(edit portions, mix, servings, ceilings, caps)

  Shelf { portions }
}

// Offers freely the food that has no later chance, and any that would spoil even if everyone took a
// full share. The rest is held back for now.
fn offer_surplus(outlook: Outlook, soonest_first: [Stock], full_share: Size) -> List<Portion> {
  proved require is_soonest_first(soonest_first)
  claim result.map(portion => portion.stock) == soonest_first
  claim frees_only_surplus(result, outlook, full_share)
  claim frees_all_surplus(result, outlook, full_share)
  claim every portion in result { portion.put_out == 0 }
  claim every portion in result {
    if expires_before(portion.stock, outlook.first().reopens_on) {
      portion.free == portion.stock.packages
    }
  }

  var portions = List<Portion>(), kept_servings = 0
  for at, stock in soonest_first {
    invariant portions.map(portion => portion.stock) == soonest_first[..at]
    invariant kept_servings == pace.servings_in(rationed(portions))

    kept = worth_keeping(outlook, stock, kept_servings, full_share)
    portion = Portion { stock, free: stock.packages - kept, held_back: kept }
    proof one_more_portion(portions, portion, outlook, full_share)
    kept_servings += kept * stock.per_package
    portions.push(portion)
  }

  portions
}

// The packages of a lot that can go out in time, behind `ahead` servings that expire no later.
fn worth_keeping(outlook: Outlook, lot: Stock, ahead: Size, full_share: Size) -> Size {
  claim result <= lot.packages and is_worth_keeping(result, outlook, lot, ahead, full_share)
  claim if expires_before(lot, outlook.first().reopens_on) { result == 0 }

  last = outlook.last_chance(lot) else return lot.packages
  if last == 0 { return 0 }

  room = max(full_share * outlook.people_through(last) - ahead, 0)
  prove every later in last..outlook.sessions.size {
    pace.people_by(outlook, last) <= pace.people_by(outlook, later)
  }

  min(lot.packages, room.ceil_div(lot.per_package))
}

// The order in which lots are put out: those that last the fewest sessions, and then the largest
// packages. So what a lot can't use of its part goes to packages of much the same size.
fn in_turn(portions: [Portion], outlook: Outlook) -> List<Portion> {
  claim is_permutation(result, portions)
  claim is_in_turn(result, outlook)

  sorted = portions.sorted_by(
    portion => (reopenings(outlook.sessions, portion.stock), -portion.stock.per_package)
  )
  prove every later in 0..sorted.size {
    every at in 0..later {
      lasts_no_longer(sorted[at].stock, sorted[later].stock, outlook.sessions)
    }
  }

  sorted
}

// How many of the sessions are followed by an opening that this lot lasts to.
fn reopenings(sessions: [Session], lot: Stock) -> Int {
  sessions.count(session => lot.is_good_on(session.reopens_on))
}

// The pace is lowered only if the usual one would really put out more than `ceiling`. Whole
// packages can fall short of a pace, and a lower one might then choose worse ones for no reason.
fn slowed_to(
  ceiling: Size,
  usual: Size,
  portions: [Portion],
  outlook: Outlook,
  caps: Caps,
) -> Size {
  proved require every portion in portions { portion.put_out == 0 }
  claim result == usual or result == ceiling < usual

  if usual <= ceiling { return usual }

  var trial = copy portions
  mix = even_mix(outlook, portions.map(portion => portion.rationed()), usual)
  put_out(edit trial, mix, usual, List.filled(trial.size, usual), caps)
  if trial.sum(each => each.put_out * each.stock.per_package) > ceiling { ceiling } else { usual }
}

// How many of these servings should come from each lot, so that every opening has a similar choice.
// Food that expires within the month is spread over the openings that it lasts, and food that keeps
// makes up the rest, in proportion.
fn even_mix(outlook: Outlook, lots: [Stock], servings: Size) -> List<Size> {
  claim result.size == lots.size
  claim every at, lot in lots { result[at] <= lot.packages * lot.per_package }
  claim every count in 0..=lots.size {
    is_in_time(result[..count], lots[..count], outlook, servings)
  }

  keeping = lots.sum(lot => if outlook.last_chance(lot) is none { lot.servings() } else { 0 })
  var mix = List<Size>(), left = servings
  for at, lot in lots {
    invariant mix.size == at and left <= servings
    invariant every done in 0..at { mix[done] <= lots[done].packages * lots[done].per_package }
    invariant every count in 0..=at { is_in_time(mix[..count], lots[..count], outlook, servings) }
    invariant mix.sum() + left >= servings

    if outlook.last_chance(lot) is some(last) {
      part = min(part_in_time(outlook, lot, last), left)
      proof one_more_part(mix, lots[..at], part, lot, outlook, servings)
      left -= part
      mix.push(part)
    } else {
      mix.push(
        if left >= keeping { lot.servings() } else { part_for(left, keeping, lot.servings()) }
      )
    }
  }

  mix
}

// Today's part of a lot that has to be gone by session `last`. It's rounded up, or else the parts
// of several small lots could fall just short of a package.
fn part_in_time(outlook: Outlook, lot: Stock, last: Size) -> Size {
  require last < outlook.sessions.size
  claim result <= lot.packages * lot.per_package
  claim every at in last..outlook.sessions.size {
    result * pace.people_by(outlook, at)
      >= lot.packages * lot.per_package * pace.people_by(outlook, 0)
  }

  part = outlook.first_part(lot.servings(), last)
  prove every at in last..outlook.sessions.size {
    pace.people_by(outlook, last) <= pace.people_by(outlook, at)
  } by {
    pace.more_people_by(outlook, last, at)
  }

  part
}

// Puts out whole packages, of up to `servings` in all, within the caps and the ceiling of each lot
// that they come from. What one lot's part of the mix leaves over rounds up the next, and any room
// at the end is filled with what expires soonest.
fn put_out(
  edit portions: List<Portion>,
  mix: [Size],
  servings: Size,
  ceilings: [Size],
  take caps: Caps,
) {
  proved require mix.size == portions.size and ceilings.size == portions.size
  proved require every at, portion in portions {
    portion.put_out == 0 and mix[at] <= portion.held_back * portion.stock.per_package
  }

  claim servings_out(portions) <= servings
  claim portions.size == (old portions).size
  claim every at, portion in portions {
    portion.stock == (old portions)[at].stock and portion.free == (old portions)[at].free
  }

  var due = 0, given = 0, limit = servings
  for at, edit portion in portions {
    due = min(due + mix[at], servings)
    rounded_up = mix[at].ceil_div(portion.stock.per_package)
    room = max(min(due, min(limit, ceilings[at])) - given, 0)
    added = portion.put_out_up_to(room, rounded_up, edit caps)
    if added > 0 { limit = min(limit, ceilings[at]) }
    given += added * portion.stock.per_package
  }

  for at, edit portion in portions {
    room = max(min(limit, ceilings[at]) - given, 0)
    added = portion.put_out_up_to(room, portion.held_back, edit caps)
    if added > 0 { limit = min(limit, ceilings[at]) }
    given += added * portion.stock.per_package
  }
}

// Returns the packages that it put out.
fn Portion.put_out_up_to(edit self, servings: Size, most: Size, edit caps: Caps) -> Size {
  packages = caps.admit(@stock, min(min(@held_back, most), servings / @stock.per_package))
  @held_back -= packages
  @put_out += packages
  packages
}
