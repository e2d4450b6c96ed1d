// Chooses how many packages to ask of each lot, so that every opening has a similar choice. Food
// that expires within the month is spread over the openings that it lasts, and food that keeps
// makes up the rest, in proportion. Lots that last the same openings take their turn together.
import ./caps { Caps }
import ./outlook { Outlook, Stock, part_for }

pub type Mix {
  lots: [Stock],         // In turn.
  in_time: List<Size?>,  // Today's part of each dated lot, in servings.
  share: Size = 0,       // The servings for this turn and the later ones.
  out_of: Size = 0,      // All that they have.
  due: Size = 0,         // The servings that should be out by now.
}

// A dated lot's part is rounded up, or else the parts of several small lots could fall just short
// of a package.
pub fn Mix.new(outlook: Outlook, lots: [Stock]) -> Mix {
  in_time =
    lots.map(lot => outlook.last_chance(lot).map(last => outlook.first_part(lot.servings(), last)))
  Mix { lots, in_time }
}

// Starts the turn of the lot at `first`, once `given` of the `allowed` servings are out.
pub fn Mix.start_turn(edit self, first: Size, allowed: Size, given: Size, caps: Caps) {
  later = @lots[first..]

  // What earlier turns couldn't use is shared out afresh, if it would make up a package. Otherwise
  // the largest would have it, and might leave the small ones no room under a cap.
  if given > @due or later.any(lot => lot.per_package <= @due - given) { @due = given }

  // Dated lots ask only for what uses them up in time, so that they don't crowd out the rest.
  aim = if @in_time[first] is none {
    allowed
  } else {
    min(allowed, @in_time.sum(part => part else 0))
  }

  @share = caps.room_in_proportion(later, max(aim - @due, 0))
  @out_of = later.sum(lot => lot.servings())
}

// The packages for a lot's part. What one lot's part leaves over rounds up the next.
pub fn Mix.packages_of(edit self, at: Size, given: Size) -> Size {
  lot = @lots[at]
  even = if @share >= @out_of { lot.servings() } else { part_for(@share, @out_of, lot.servings()) }
  part = max(even, @in_time[at] else 0)
  @due += part
  min(part.ceil_div(lot.per_package), max(@due - given, 0) / lot.per_package)
}
