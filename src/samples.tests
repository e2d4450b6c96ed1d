// Inputs for the tests that plan without a server. Days are counted from Monday 2027-03-01, which
// is day 1, so day 32 is April 1.
import time { Date }
import ./calendar
import ./limits { Crowd, sizes }
import ./outlook { Hope, Outlook, Session, Stock }
import ./rationing { BestOpening, Rationing }

pub fn day(number: Int) -> Date {
  calendar.days_after(Date { year: 2027, month: 3, day: 1 }, number - 1)
}

// 10 households, of 20 people.
pub const regulars = Crowd { by_size: [4, 3, 2, 1, 0, 0, 0, 0] }

// Five weekly openings.
pub fn weekly_from(first: Int, crowd: Crowd = regulars) -> Outlook {
  Outlook {
    sessions: List.filled_by(5, week => {
      Session { day: day(first + 7 * week), reopens_on: day(first + 7 * week + 7), crowd }
    }),
  }
}

pub fn stock(packages: Size, use_by: Int? = none, servings: Int = 1, food_id: Int = 1) -> Stock {
  Stock {
    food_id,
    packages,
    per_package: servings * 100,
    use_by: use_by.map(number => day(number)),
  }
}

pub fn hope(servings: Size, on: Int, use_by: Int? = none) -> Hope {
  Hope { day: day(on), servings: servings * 100, use_by: use_by.map(number => day(number)) }
}

// A full share is 14 servings, and no food is held over.
pub fn rationing_of(
  outlook: Outlook,
  lots: [Stock],
  hopes: [Hope] = [],
  best: BestOpening = BestOpening {},
) -> Rationing {
  Rationing { outlook, lots, hopes, best, full_share: 1400, held_over: 0 }
}

// Returns none if nobody comes.
pub fn crowd_of(counts: [u8; sizes]) -> Crowd? {
  var by_size: [Size; sizes] = [0; sizes]
  for at, count in counts { by_size[at] = Size(count) }
  if by_size.sum() > 0 { Crowd { by_size } } else { none }
}
