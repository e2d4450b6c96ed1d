// Decides how many servings of one food group go out at the next opening.
import ./outlook { Hope, Outlook, Stock, part_for }

// What households took under the limits, at the most generous of this month's earlier openings.
pub data Earlier { servings: Size = 0, people: Size = 0 }

// Running totals, from the next opening through one of the sessions ahead.
data Stretch {
  people: Int,
  supply: Size,    // The stock, and the donations that are likely by then.
  expiring: Size,  // The stock that won't last to the session after.
  is_this_month: Bool,
} where people > 0

// `full_share` is the most servings that one person needs from a visit.
pub fn for_next_opening(
  outlook: Outlook,
  stock: [Stock],
  hopes: [Hope],
  earlier: Earlier,
  full_share: Size,
) -> Size {
  in_stock = stock.sum(lot => lot.servings())
  stretches = List.filled_by(outlook.sessions.size, at => {
    session = outlook.sessions[at]
    Stretch {
      people: outlook.people_through(at),
      supply: in_stock + outlook.hoped_by(at, hopes),
      expiring: stock.sum(lot => if lot.is_good_on(session.reopens_on) {
        0
      } else {
        lot.servings()
      }),
      is_this_month: session.day.year_month() == outlook.first().day.year_month(),
    }
  })

  people = outlook.first().crowd.people()
  as_earlier = if earlier.people == 0 {
    0
  } else {
    (earlier.servings * people).ceil_div(earlier.people)
  }

  balance(stretches, people, as_earlier, full_share * people)
}

// The stock is paced to last a whole month from now, so that a food drive late in one month also
// feeds the next. But on its own that gives a little less at each opening, so the pace rises to
// match this month's earlier openings, as far as it can and still reach the month's end.
fn balance(stretches: [Stretch], people: Size, as_earlier: Size, enough: Size) -> Size {
  // Unless it would spoil, no more goes out than leaves as much per person for each later opening
  // of the month.
  claim every stretch in stretches {
    if stretch.is_this_month {
      result * stretch.people <= stretch.supply * people
        or any other in stretches { result * other.people <= other.expiring * people }
    }
  }

  // If there's enough to keep it up, these families get as much as the earlier ones did.
  claim result >= min(as_earlier, enough) or any stretch in stretches {
    stretch.is_this_month and stretch.supply * people < (result + 1) * stretch.people
  }

  lasts_a_month = steady_pace(stretches, people, enough)
  lasts_this_month = steady_pace(stretches.filter(stretch => stretch.is_this_month), people, enough)
  paced = max(lasts_a_month, min(as_earlier, lasts_this_month))
  max(paced, pace_without_waste(stretches, people))
}

// The most that can go out now, up to `enough`, without any stretch running short.
fn steady_pace(stretches: [Stretch], people: Size, enough: Size) -> Size {
  claim every stretch in stretches { result * stretch.people <= stretch.supply * people }
  claim result == enough
    or any stretch in stretches { stretch.supply * people < (result + 1) * stretch.people }

  tightest = stretches.map(stretch => part_for(people, stretch.people, stretch.supply)).min()
  min(tightest else enough, enough)
}

// The pace at which everything goes out before it expires.
fn pace_without_waste(stretches: [Stretch], people: Size) -> Size {
  claim result == 0
    or any stretch in stretches { result * stretch.people <= stretch.expiring * people }

  stretches.map(stretch => part_for(people, stretch.people, stretch.expiring)).max() else 0
}
