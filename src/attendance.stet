// Projects the openings of the month ahead, and who will come to each.
import sql { Row }
import time { Date }
import ./amounts { Households }
import ./calendar
import ./limits { Crowd, sizes }
import ./openings { Opening }
import ./outlook { Outlook, Session }

// How many households of one size came to a past opening.
pub data Turnout is Row { day: Date, household_size: Int, households: Size }

// There's no history, and the coordinator has given no estimate.
pub data Unknown {}

// Percentages of households by size, until the pantry has a history of its own.
const usual_mix: [Size; sizes] = [28, 25, 15, 14, 9, 5, 2, 2]

// `scheduled` starts with the opening to plan. It and `history` are in order of their days.
// With no history, `stand_in` is expected at the openings that have no estimate of their own.
pub fn project(scheduled: [Opening], history: [Turnout], stand_in: Households?) -> Outlook {
  require scheduled.size > 0

  // What counts as about to expire hangs on these two days.
  claim if succeeds { result.sessions[0].day == scheduled[0].day }
  claim if succeeds and scheduled.size > 1 { result.sessions[0].reopens_on == scheduled[1].day }
  claim if succeeds { result.reopens_on_is_guess == (scheduled.size == 1) }

  past = history.chunks_by(turnout => turnout.day).map(same_day => {
    Past { day: same_day[0].day, households: same_day.sum(turnout => turnout.households) }
  })

  month_later = calendar.months_after(scheduled[0].day, 1)
  openings = continued(scheduled, past, month_later)
  var sessions = List<Session>()
  for at, opening in openings {
    invariant sessions.size == at
    invariant at == 0
      or (sessions[0].day == openings[0].day and sessions[0].reopens_on == openings[1].day)

    if opening.day >= month_later { break }
    households = expected_households(opening, past, stand_in) else fail Unknown {}
    crowd = split_by_size(households, history)
    sessions.push(Session { day: opening.day, reopens_on: openings[at + 1].day, crowd })
  }

  Outlook { sessions, reopens_on_is_guess: scheduled.size == 1 }
}

data Past { day: Date, households: Int }

// If the calendar stops short, the pantry is taken to go on opening as often as it has. Otherwise a
// calendar that nobody had extended would empty the shelves at its last opening.
fn continued(scheduled: [Opening], past: [Past], until: Date) -> List<Opening> {
  claim scheduled.is_prefix_of(result)

  var known = past.map(opening => opening.day) + scheduled.map(opening => opening.day)
  var openings = copy scheduled
  while known[known.size - 1] < until {
    day = guess_next(known)
    known.push(day)
    openings.push(Opening { day, expected_households: none })
  }

  openings
}

// The opening after these, which are in order, at their average interval or else a week later.
pub fn guess_next(days: [Date]) -> Date {
  require days.size > 0

  last = days[days.size - 1]
  gap = if days.size == 1 { 7 } else { time.days_between(days[0], last) / (days.size - 1) }
  calendar.days_after(last, gap)
}

// More families come as their money runs low, so the best guide to an opening is those in the same
// week of earlier months.
fn expected_households(opening: Opening, past: [Past], stand_in: Households?) -> Int? {
  if opening.expected_households is some(estimate) { return estimate }

  same_weekday = past.filter(other => other.day.weekday() == opening.day.weekday())
  week = calendar.week_of_month(opening.day)
  same_week = same_weekday.filter(other => calendar.week_of_month(other.day) == week)
  for alike in [same_week, same_weekday, copy past] {
    if not alike.is_empty() {
      return alike.sum(other => other.households).ceil_div(alike.size)
    }
  }

  Int(try stand_in)
}

fn split_by_size(households: Int, history: [Turnout]) -> Crowd {
  var mix: [Size; sizes] = [0; sizes]
  for turnout in history {
    mix[min(turnout.household_size, sizes) - 1] += turnout.households
  }

  if mix.sum() < households { mix = usual_mix }

  // Rounding a running total keeps the sum exact.
  var by_size: [Size; sizes] = [0; sizes]
  for at in 0..sizes {
    so_far = households.mul_div(mix[..at + 1].sum(), mix.sum(), :half_down)
      else panic("a part of the households is no more than all of them")
    by_size[at] = so_far - by_size.sum()
  }

  Crowd { by_size }
}
