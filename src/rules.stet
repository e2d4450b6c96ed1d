// The rules that claims use, and here the words that they share. Nothing in this module runs. It
// doesn't rely on the planner's arithmetic, so that one slip can't change both.
part rules/pace, rules/caps, rules/shelf, rules/plans

import time { Date }
import ./allowance { Allowance }
import ./amounts { Spread }
import ./groups { Group }
import ./holdings { Holding }
import ./limits { people_in, sizes }
import ./outlook { Hope, Outlook, Session, Stock }
import ./plans { Attendance, Batch, FoodPlan, KeptLot, Plan, SectionPlan, ShelfPlan }
import ./rationing { BestOpening, Rationing }
import ./sections { Section }
import ./shelf { Portion, Shelf }
import ./situation { Situation }

pub spec fn expires_before(lot: Stock, day: Date) -> Bool {
  lot.use_by is some(last) and last < day
}

pub spec fn packages_in(holding: Holding) -> Int {
  holding.stock.packages + holding.set_aside.sum(lot => lot.packages)
}

// What's set aside counts only if it won't last until the pantry opens again.
pub spec fn is_at_hand(part: Stock, holding: Holding, reopens_on: Date) -> Bool {
  lot = holding.stock
  part.packages
      == (if expires_before(lot, reopens_on) { packages_in(holding) } else { lot.packages })
    and part.food_id == lot.food_id
    and part.per_package == lot.per_package
    and part.use_by == lot.use_by
    and part.here_last_time == lot.here_last_time
}

pub spec fn servings_in(stock: [Stock]) -> Int { stock.sum(lot => lot.packages * lot.per_package) }

pub spec fn servings_expiring(stock: [Stock], before: Date) -> Int {
  stock.sum(lot => if expires_before(lot, before) { lot.packages * lot.per_package } else { 0 })
}

// A session is named by its position in the outlook, so 0 is the opening that's being planned.
pub spec fn people_by(outlook: Outlook, at: Int) -> Int {
  opaque

  require 0 <= at < outlook.sessions.size
  claim result > 0

  outlook.sessions[..at + 1].sum(session => people_in(session.crowd))
}

// A donation is no help to a session unless it has come by then, and is still good.
pub spec fn servings_hoped(outlook: Outlook, hopes: [Hope], at: Int) -> Int {
  require 0 <= at < outlook.sessions.size

  day = outlook.sessions[at].day
  if at == 0 {
    0
  } else {
    hopes.sum(hope => if hope.day < day and not (hope.use_by is some(last) and last < day) {
      hope.servings
    } else {
      0
    })
  }
}

pub spec fn is_this_month(outlook: Outlook, at: Int) -> Bool {
  require 0 <= at < outlook.sessions.size

  (day, first) = (outlook.sessions[at].day, outlook.sessions[0].day)
  day.year == first.year and day.month == first.month
}

// Held-over food was here at the previous opening, and is now free because this is its last.
pub spec fn servings_held_over(outlook: Outlook, stock: [Stock]) -> Int {
  opening = outlook.sessions[0]
  stock.sum(
    lot => if not expires_before(lot, opening.day) and expires_before(lot, opening.reopens_on) {
      lot.here_last_time * lot.per_package
    } else {
      0
    }
  )
}

pub proof fn more_people_by(outlook: Outlook, sooner: Int, later: Int) {
  require 0 <= sooner <= later < outlook.sessions.size
  claim people_by(outlook, sooner) <= people_by(outlook, later)
}
