// What decides how much one food group's shelf may put out.
import ./outlook { Hope, Outlook, Stock }

// The food that a shelf has to share between today's opening and the later ones, and the standards
// that it's shared by.
pub data Rationing {
  outlook: Outlook,
  lots: List<Stock>,  // Without the packages that are free.
  hopes: List<Hope>,
  best: BestOpening,
  full_share: Size,  // The most servings that one person needs from a visit.
  held_over: Size,   // The free servings that were here at the previous opening.
}

// What households took under the limits, at the most generous of this month's earlier openings.
pub data BestOpening { servings: Size = 0, people: Size = 0 }

// The servings that give these people as much each, rounded up, or `enough` if that's less.
pub fn BestOpening.for_crowd(self, people: Size, enough: Size) -> Size {
  claim result <= enough
  claim result == 0 or (@people > 0 and (result - 1) * @people < @servings * people)
  claim result == enough or @people == 0 or @servings * people <= result * @people

  if @people == 0 { return 0 }

  // A number that's too large for an Int is more than enough.
  min(@servings.mul_div(people, @people, :ceiling) else enough, enough)
}
