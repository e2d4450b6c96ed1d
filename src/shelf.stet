// Plans one food group's shelf for the next opening: what's offered freely, what's put out under
// the limits, and what's held back.
//
// Once the free food is taken out, three things bound what goes, and the tightest wins:
// - The pace is the servings that should go out today (allowance.stet).
// - A lot's ceiling is the most servings that may go out with any of that lot among them, so that
//   the month's later openings have enough (rule 9, allowance.stet).
// - The caps save each of those openings its part of what lasts to it (rule 14, caps.stet).
//
// An urgent pace is one that uses up dated food in time. Neither the pace nor that food's ceilings
// are ever below it, though the caps may be. The mix bounds nothing, and just chooses which
// packages are asked for first (mix.stet).
part filling, proofs/shelf

import time { Date }
import ./allowance { Allowance }
import ./caps { Caps }
import ./mix { Mix }
import ./outlook { Hope, Outlook, Session, Stock }
import ./rationing { BestOpening, Rationing }
import ./rules {
  dated_food_goes_out, expires_before, frees_all_surplus, frees_only_surplus, is_capped, is_in_time,
  is_within_caps, keeps_pace, lasting_packages_out, lasting_servings_out, rationed, servings_out,
  spares_later_openings,
}

pub type Portion {
  pub readonly stock: Stock,
  pub readonly free: Size,
  pub readonly put_out: Size = 0,
  pub readonly held_back: Size,
}
  claim @free + @put_out + @held_back == @stock.packages

pub type Shelf { pub readonly portions: List<Portion>, pub readonly rationing: Rationing }
  claim @rationing.lots == rationed(@portions)

// What's left of a lot for the limits, today or later, once the free food has gone.
pub fn Portion.rationed(self) -> Stock {
  claim result.packages == @put_out + @held_back
  claim result.per_package == @stock.per_package and result.use_by == @stock.use_by

  Stock { ..@stock, packages: @stock.packages - @free }
}

// `full_share` is the most servings that one person needs from a visit.
pub fn plan(
  outlook: Outlook,
  stock: [Stock],
  hopes: [Hope],
  best: BestOpening,
  full_share: Size,
) -> Shelf {
  // The plan divides up exactly the unexpired food that's here, whatever is hoped for.
  claim is_permutation(
    result.portions.map(portion => portion.stock),
    stock.filter(lot => not expires_before(lot, outlook.first().day)),
  )

  // Food that would expire before the pantry opens again is all offered freely.
  claim every portion in result.portions {
    if expires_before(portion.stock, outlook.first().reopens_on) {
      portion.free == portion.stock.packages and portion.held_back == 0
    }
  }

  // The rest is rationed on the terms that were given.
  claim result.rationing.outlook == outlook and result.rationing.hopes == hopes
  claim result.rationing.best == best and result.rationing.full_share == full_share
  claim result.rationing.held_over == rules.servings_held_over(outlook, stock)

  // What's free is just what would spoil, and the rest goes out at the month's pace.
  claim frees_only_surplus(result.portions, outlook, full_share)
  claim frees_all_surplus(result.portions, outlook, full_share)
  claim keeps_pace(result.portions, result.rationing)
  claim dated_food_goes_out(result.portions, result.rationing)

  // Unless it would spoil, no package goes out at the cost of the month's later openings.
  claim spares_later_openings(result.portions, result.rationing)

  // Whatever their sizes, early families don't get the packages that late ones need.
  claim is_within_caps(result.portions, result.rationing)

  portions = take_out_free_food(outlook, stock, full_share)
  rationing = Rationing {
    outlook,
    lots: portions.map(portion => portion.rationed()),
    hopes,
    best,
    full_share,
    held_over: outlook.held_over(stock),
  }

  Shelf { portions: put_out(portions, rationing), rationing }
}

// Returns the unexpired lots in turn, with all that isn't free held back for now.
fn take_out_free_food(outlook: Outlook, stock: [Stock], full_share: Size) -> List<Portion> {
  claim is_permutation(
    result.map(portion => portion.stock),
    stock.filter(lot => not expires_before(lot, outlook.first().day)),
  )

  claim is_in_turn(result, outlook) and is_untouched(result, 0)
  claim frees_only_surplus(result, outlook, full_share)
  claim frees_all_surplus(result, outlook, full_share)
  claim every portion in result {
    if expires_before(portion.stock, outlook.first().reopens_on) {
      portion.free == portion.stock.packages
    }
  }

  usable = stock.filter(lot => lot.is_good_on(outlook.first().day))
  prove usable == stock.filter(lot => not expires_before(lot, outlook.first().day))
  soonest_first = usable.sorted_by(lot => (lot.use_by is none, lot.use_by else outlook.first().day))
  by_date = offer_surplus(outlook, soonest_first, full_share)
  portions = in_turn(by_date, outlook)

  proof same_food_is_free(by_date, portions, outlook, full_share)
  portions
}

// Offers freely the food that has no later chance, and any that would spoil even if everyone took a
// full share. The rest is held back for now.
fn offer_surplus(outlook: Outlook, soonest_first: [Stock], full_share: Size) -> List<Portion> {
  proved require is_soonest_first(soonest_first)
  claim result.map(portion => portion.stock) == soonest_first
  claim frees_only_surplus(result, outlook, full_share)
  claim frees_all_surplus(result, outlook, full_share)
  claim every portion in result { portion.put_out == 0 }
  claim every portion in result {
    if expires_before(portion.stock, outlook.first().reopens_on) {
      portion.free == portion.stock.packages
    }
  }

  var portions = List<Portion>(), kept_servings = 0
  for at, stock in soonest_first {
    invariant portions.map(portion => portion.stock) == soonest_first[..at]
    invariant kept_servings == rules.servings_in(rationed(portions))

    kept = worth_keeping(outlook, stock, kept_servings, full_share)
    portion = Portion { stock, free: stock.packages - kept, held_back: kept }
    proof one_more_portion(portions, portion, outlook, full_share)
    kept_servings += kept * stock.per_package
    portions.push(portion)
  }

  portions
}

// The packages of a lot that can go out in time, behind `ahead` servings that expire no later.
fn worth_keeping(outlook: Outlook, lot: Stock, ahead: Size, full_share: Size) -> Size {
  claim result <= lot.packages and is_worth_keeping(result, outlook, lot, ahead, full_share)
  claim if expires_before(lot, outlook.first().reopens_on) { result == 0 }

  last = outlook.last_chance(lot) else return lot.packages
  if last == 0 { return 0 }

  room = max(full_share * outlook.people_through(last) - ahead, 0)
  prove every later in last..outlook.sessions.size {
    rules.people_by(outlook, last) <= rules.people_by(outlook, later)
  }

  min(lot.packages, room.ceil_div(lot.per_package))
}

// The order in which lots are put out: those that last the fewest sessions, and then the largest
// packages. So what a lot can't use of its part goes to packages of much the same size.
fn in_turn(portions: [Portion], outlook: Outlook) -> List<Portion> {
  claim is_permutation(result, portions)
  claim is_in_turn(result, outlook)

  sorted = portions.sorted_by(
    portion => (reopenings(outlook.sessions, portion.stock), -portion.stock.per_package)
  )
  prove every later in 0..sorted.size {
    every at in 0..later {
      lasts_no_longer(sorted[at].stock, sorted[later].stock, outlook.sessions)
    }
  }

  sorted
}

// How many of the sessions are followed by an opening that this lot lasts to.
fn reopenings(sessions: [Session], lot: Stock) -> Int {
  sessions.count(session => lot.is_good_on(session.reopens_on))
}
