// What a plan is made from: the openings of the month ahead, the food that's here, and the food
// that's hoped for. Servings are counted in hundredths, so that the arithmetic is exact.
import time { Date }
import ./calendar
import ./limits { Crowd }
import ./rules

pub data Session { day: Date, reopens_on: Date, crowd: Crowd }

// The opening that's being planned, and then the others within a month of it, in order.
pub data Outlook {
  sessions: List<Session>,
  reopens_on_is_guess: Bool = false,  // The opening after the first isn't on the calendar.
} where sessions.size > 0

pub fn Outlook.first(self) -> read Session { @sessions[0] }

// The people who are expected at the sessions from the first to this one.
pub fn Outlook.people_through(self, last: Size) -> Int {
  require last < @sessions.size
  claim result == rules.people_by(self, last)

  @sessions[..last + 1].sum(session => session.crowd.people())
}

// The first session's part, rounded up, of an amount that's shared with the others through `last`.
pub fn Outlook.first_part(self, amount: Size, last: Size) -> Size {
  require last < @sessions.size
  claim (result - 1) * rules.people_by(self, last)
    < amount * rules.people_by(self, 0)
    <= result * rules.people_by(self, last)

  amount.mul_div(@people_through(0), @people_through(last), :ceiling)
    else panic("a part is no more than the whole")
}

pub fn Outlook.is_this_month(self, at: Size) -> Bool {
  require at < @sessions.size
  claim result == rules.is_this_month(self, at)

  @sessions[at].day.year_month() == @first().day.year_month()
}

pub type PerPackage = Int where 1 <= it <= 1_000_000

// Packages of one food that are in the building, with one use-by date.
pub data Stock {
  food_id: Int,
  packages: Size,
  per_package: PerPackage,
  use_by: Date?,
  here_last_time: Size = 0,  // How many had come by the calendar's previous opening.
}

pub fn Stock.is_good_on(self, day: Date) -> Bool { calendar.is_good_on(@use_by, day) }

pub fn Stock.servings(self) -> Int { @packages * @per_package }

// The last session at which this food can go out, or none if it outlasts them all.
pub fn Outlook.last_chance(self, stock: Stock) -> Size? {
  @sessions.find_where(session => not stock.is_good_on(session.reopens_on))
}

// The servings that were here at the previous opening, and are free because this is their last.
pub fn Outlook.held_over(self, stock: [Stock]) -> Size {
  claim result == rules.servings_held_over(self, stock)

  opening = @first()
  stock.sum(lot => if lot.is_good_on(opening.day) and not lot.is_good_on(opening.reopens_on) {
    lot.here_last_time * lot.per_package
  } else {
    0
  })
}

// A likely donation. It hasn't come yet, and is already discounted by the chance that it won't.
pub data Hope { day: Date, servings: Size, use_by: Date? }

pub fn Hope.is_good_on(self, day: Date) -> Bool { calendar.is_good_on(@use_by, day) }

// The hoped-for servings that the plan counts on at this session. There are none at the first (rule
// 3), and a donation that's due on the day of a session may come too late for it. The shopping list
// counts more of them, on purpose: see `pool_hopes` in shopping.stet.
pub fn Outlook.hoped_by(self, at: Size, hopes: [Hope]) -> Int {
  require at < @sessions.size
  claim if at == 0 { result == 0 }
  claim result == rules.servings_hoped(self, hopes, at)

  if at == 0 { return 0 }
  day = @sessions[at].day
  hopes.sum(hope => if hope.day < day and hope.is_good_on(day) { hope.servings } else { 0 })
}

// What some of the people get, if these servings are shared evenly among all of them.
pub fn part_for(people: Size, all_people: Int, servings: Size) -> Size {
  require people <= all_people and all_people > 0
  claim result * all_people <= servings * people < (result + 1) * all_people

  servings.mul_div(people, all_people, :floor) else never
}
