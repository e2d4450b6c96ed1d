// Projects the donations that are still to come, from pledges and from the pantry's history. Each
// is a Hope, which the plan and the shopping list then count in their own ways.
import time { Date }
import ./calendar
import ./outlook { Hope }

// Servings that were donated on a day.
pub data Gift { day: Date, servings: Size, use_by: Date? }

fn Gift.lasts(self, days: Int) -> Bool {
  use_by = @use_by else return true
  time.days_between(@day, use_by) >= days
}

// Food that lasts less than this tends to go out freely, on top of the limits. So the hope of more
// of it is no reason to hold back less, and `project` isn't given any.
pub const shortest_useful_days = 14

// A week's usual gift is the middle one of three months', so that a regular donor counts and a
// single food drive doesn't.
const months_compared = 3

// Without a limit, an opening in a mistyped year would have centuries of weeks to project.
const most_months_projected = 12

// The first day of the gifts that `project` looks at.
pub fn history_start(today: Date) -> Date {
  calendar.months_after(today.with_day(1), -months_compared)
}

// Returns the pledges, and what else usually comes in each week of the months through `until`. That
// is expected at the week's end, less what the week already has, since a pledge may well be the
// usual donor's.
pub fn project(today: Date, until: Date, gifts: [Gift], pledged: [Hope]) -> List<Hope> {
  var hopes = copy pledged
  from = max(today, calendar.months_after(until, 1 - most_months_projected))
  for month in from.year_month().through(until.year_month()) {
    for number in 0..calendar.weeks_in_month {
      week = Week.of(month.first_day(), number)
      if week.last <= today { continue }

      expected = unpromised(week, today, gifts, pledged)
      keeping = min(
        expected,
        unpromised(
          week,
          today,
          gifts.filter(gift => gift.lasts(time.days_between(week.first, until))),
          pledged.filter(pledge => pledge.is_good_on(until)),
        ),
      )

      if keeping > 0 {
        hopes.push(Hope { day: week.last, servings: keeping, use_by: none })
      }

      // The rest could come on the week's first day, and last no longer than it has to.
      if expected > keeping {
        use_by = calendar.days_after(week.first, shortest_useful_days)
        hopes.push(Hope { day: week.last, servings: expected - keeping, use_by })
      }
    }
  }

  hopes
}

fn unpromised(week: Week, today: Date, gifts: [Gift], pledged: [Hope]) -> Int {
  promised = pledged.sum(pledge => if week.has(pledge.day) { pledge.servings } else { 0 })
  max(usual(calendar.week_of_month(week.first), today, gifts) - week.total(gifts) - promised, 0)
}

fn usual(number: Int, today: Date, gifts: [Gift]) -> Int {
  first_month_back = if Week.of(today, number).last <= today { 0 } else { 1 }
  totals = List.filled_by(months_compared, back => {
    Week.of(calendar.months_after(today, -first_month_back - back), number).total(gifts)
  })

  totals.sorted()[months_compared / 2]
}

data Week { first: Date, last: Date }

fn Week.of(in_month: Date, number: Int) -> Week {
  days = in_month.with_day(1)
    .through(in_month.year_month().last_day())
    .filter(day => calendar.week_of_month(day) == number)
  Week { first: days[0], last: days[days.size - 1] }
}

fn Week.has(self, day: Date) -> Bool { @first <= day and day <= @last }

fn Week.total(self, gifts: [Gift]) -> Int {
  gifts.sum(gift => if @has(gift.day) { gift.servings } else { 0 })
}
