// The rules for how fast a shelf's food goes out, in the words that claims use. Nothing here runs.
// It calls none of the planner's helpers, so that a slip in one of them can't change both.
import time { Date }
import ./allowance { BestOpening }
import ./limits { people_in }
import ./outlook { Hope, Outlook, Stock }

pub spec fn expires_before(lot: Stock, day: Date) -> Bool {
  lot.use_by is some(last) and last < day
}

// What's set aside counts only if it won't last until the pantry opens again.
pub spec fn packages_at_hand(lot: Stock, reopens_on: Date) -> Int {
  if expires_before(lot, reopens_on) { lot.packages + lot.set_aside } else { lot.packages }
}

pub spec fn is_at_hand(part: Stock, lot: Stock, reopens_on: Date) -> Bool {
  part.packages == packages_at_hand(lot, reopens_on)
    and part.food_id == lot.food_id
    and part.per_package == lot.per_package
    and part.use_by == lot.use_by
    and part.here_last_time == lot.here_last_time
}

pub spec fn servings_in(stock: [Stock]) -> Int { stock.sum(lot => lot.packages * lot.per_package) }

pub spec fn servings_expiring(stock: [Stock], before: Date) -> Int {
  stock.sum(lot => if expires_before(lot, before) { lot.packages * lot.per_package } else { 0 })
}

// A session is named by its position in the outlook, so 0 is the opening that's being planned.
pub spec fn people_by(outlook: Outlook, at: Int) -> Int {
  opaque

  require 0 <= at < outlook.sessions.size
  claim result > 0

  outlook.sessions[..at + 1].sum(session => people_in(session.crowd))
}

// A donation is no help to a session unless it has come by then, and is still good.
pub spec fn servings_hoped(outlook: Outlook, hopes: [Hope], at: Int) -> Int {
  require 0 <= at < outlook.sessions.size

  day = outlook.sessions[at].day
  if at == 0 {
    0
  } else {
    hopes.sum(hope => if hope.day < day and not (hope.use_by is some(last) and last < day) {
      hope.servings
    } else {
      0
    })
  }
}

pub spec fn is_this_month(outlook: Outlook, at: Int) -> Bool {
  require 0 <= at < outlook.sessions.size

  (day, first) = (outlook.sessions[at].day, outlook.sessions[0].day)
  day.year == first.year and day.month == first.month
}

// If these servings go out now, the supply can give as much per person through session `at`.
pub spec fn lasts(servings: Int, outlook: Outlook, stock: [Stock], hopes: [Hope], at: Int) -> Bool {
  require 0 <= at < outlook.sessions.size

  supply = servings_in(stock) + servings_hoped(outlook, hopes, at)
  servings * people_by(outlook, at) <= supply * people_by(outlook, 0)
}

// At any slower pace, some food would outlive its last chance, which is session `at`.
pub spec fn is_urgent(servings: Int, outlook: Outlook, stock: [Stock], at: Int) -> Bool {
  require 0 <= at < outlook.sessions.size

  expiring = servings_expiring(stock, outlook.sessions[at].reopens_on)
  servings * people_by(outlook, at) <= expiring * people_by(outlook, 0)
}

// With any fewer, each person would get less than at the month's best opening.
pub spec fn catches_up(servings: Int, outlook: Outlook, best: BestOpening) -> Bool {
  best.people > 0 and (servings - 1) * best.people < best.servings * people_by(outlook, 0)
}

// There are three reasons for this many servings to go out. The pace is the most that has one.
pub spec fn allows(
  servings: Int,
  outlook: Outlook,
  stock: [Stock],
  hopes: [Hope],
  best: BestOpening,
  full_share: Int,
) -> Bool {
  opaque
  count = outlook.sessions.size
  is_needed = servings <= full_share * people_by(outlook, 0)
  lasts_a_month = every at in 0..count { lasts(servings, outlook, stock, hopes, at) }
  lasts_this_month = every at in 0..count {
    if is_this_month(outlook, at) { lasts(servings, outlook, stock, hopes, at) }
  }

  (is_needed and lasts_a_month)
    or (is_needed and lasts_this_month and catches_up(servings, outlook, best))
    or any at in 0..count { is_urgent(servings, outlook, stock, at) }
}

// Held-over food was here at the previous opening, and is now free because this is its last.
pub spec fn servings_held_over(outlook: Outlook, stock: [Stock]) -> Int {
  opening = outlook.sessions[0]
  stock.sum(
    lot => if not expires_before(lot, opening.day) and expires_before(lot, opening.reopens_on) {
      lot.here_last_time * lot.per_package
    } else {
      0
    }
  )
}

// If these servings go out now, the rest gives the later sessions through `at` as much per person
// as the month's best opening, or a full share, or what today's families get with held-over food.
pub spec fn leaves_enough_for(
  servings: Int,
  outlook: Outlook,
  stock: [Stock],
  hopes: [Hope],
  best: BestOpening,
  full_share: Int,
  held_over: Int,
  at: Int,
) -> Bool {
  require 0 <= at < outlook.sessions.size

  left = servings_in(stock) - servings + servings_hoped(outlook, hopes, at)
  (today, later) = (people_by(outlook, 0), people_by(outlook, at) - people_by(outlook, 0))
  as_the_best = if best.people == 0 {
    left >= 0
  } else {
    left * best.people >= best.servings * later
  }

  as_the_best or left >= full_share * later or left * today >= (servings + held_over) * later
}

// A package of this lot may be among these servings only if they leave enough for the month's later
// openings, or if it's part of the dated food that calls for so fast a pace.
pub spec fn may_go(
  lot: Stock,
  servings: Int,
  outlook: Outlook,
  stock: [Stock],
  hopes: [Hope],
  best: BestOpening,
  full_share: Int,
  held_over: Int,
) -> Bool {
  opaque
  leaves_enough = every at in 0..outlook.sessions.size {
    if is_this_month(outlook, at) {
      leaves_enough_for(servings, outlook, stock, hopes, best, full_share, held_over, at)
    }
  }

  leaves_enough or any at, session in outlook.sessions {
    expires_before(lot, session.reopens_on) and is_urgent(servings, outlook, stock, at)
  }
}

// Each lot may go with up to its ceiling of servings, and with no more.
pub spec fn are_ceilings(
  ceilings: [Size],
  outlook: Outlook,
  stock: [Stock],
  hopes: [Hope],
  best: BestOpening,
  full_share: Int,
  held_over: Int,
) -> Bool {
  ceilings.size == stock.size and every at, lot in stock {
    every servings: Int {
      if servings > 0 {
        may_go(lot, servings, outlook, stock, hopes, best, full_share, held_over)
          == (servings <= ceilings[at])
      }
    }
  }
}

pub spec fn servings_lasting(stock: [Stock], day: Date) -> Int {
  stock.sum(lot => if expires_before(lot, day) { 0 } else { lot.packages * lot.per_package })
}

pub spec fn packages_up_to(stock: [Stock], size: Int) -> Int {
  stock.sum(lot => if lot.per_package <= size { lot.packages } else { 0 })
}

// Today's part of the servings that would last to session `at`, with the likely donations.
pub spec fn cap_on_servings(outlook: Outlook, stock: [Stock], hopes: [Hope], at: Int) -> Int {
  opaque

  require 0 <= at < outlook.sessions.size

  supply = servings_lasting(stock, outlook.sessions[at].day) + servings_hoped(outlook, hopes, at)
  supply * people_by(outlook, 0) / people_by(outlook, at)
}

// Today's part, rounded up, of the packages of this size or smaller that would last to session
// `at`. Donations are expected in the shelf's mix of sizes.
pub spec fn cap_on_packages(
  outlook: Outlook,
  stock: [Stock],
  hopes: [Hope],
  at: Int,
  size: Int,
) -> Int {
  opaque

  require 0 <= at < outlook.sessions.size

  lasting = stock.filter(lot => not expires_before(lot, outlook.sessions[at].day))
  hoped = (servings_hoped(outlook, hopes, at) * packages_up_to(stock, size)).ceil_div(
    max(servings_in(stock), 1)
  )
  ((packages_up_to(lasting, size) + hoped) * people_by(outlook, 0)).ceil_div(people_by(outlook, at))
}

pub proof fn allows_fewer(
  fewer: Int,
  servings: Int,
  outlook: Outlook,
  stock: [Stock],
  hopes: [Hope],
  best: BestOpening,
  full_share: Int,
) {
  about allows(fewer, outlook, stock, hopes, best, full_share),
    allows(servings, outlook, stock, hopes, best, full_share)

  require fewer <= servings

  claim if allows(servings, outlook, stock, hopes, best, full_share) {
    allows(fewer, outlook, stock, hopes, best, full_share)
  }
}

pub proof fn more_people_by(outlook: Outlook, sooner: Int, later: Int) {
  require 0 <= sooner <= later < outlook.sessions.size
  claim people_by(outlook, sooner) <= people_by(outlook, later)
}
