// Puts out whole packages, within the pace, the caps and the ceiling of each lot.
part of shelf

// A shelf that's being filled.
type Filling {
  portions: List<Portion>,
  ceilings: [Size],
  caps: Caps,
  limit: Size,  // The pace, or the lowest ceiling of a lot that's out.
  given: Size = 0,
}

// Each lot is asked for its part of the mix, which aims for the servings in `aims`. Any room at the
// end is filled with what expires soonest.
fn put_out(
  portions: [Portion],
  outlook: Outlook,
  hopes: [Hope],
  servings: Size,
  ceilings: [Size],
  aims: [Size],
) -> List<Portion> {
  lots = portions.map(portion => portion.rationed())
  var shelf = Filling { portions, ceilings, caps: Caps(outlook, lots, hopes), limit: servings }
  var mix = Mix(outlook, lots), first: Size = 0
  while first < lots.size {
    end = end_of_turn(lots, first, outlook)
    mix.start_turn(first, aims[first], shelf.given, shelf.caps)
    for at in first..end { shelf.add(at, mix.packages_of(at, shelf.given)) }
    if outlook.last_chance(lots[first]) is some(last) {
      dated = lots[..end].sum(lot => lot.servings())
      shelf.catch_up(end, part_for(outlook.people_through(0), outlook.people_through(last), dated))
    }

    first = end
  }

  for at in 0..lots.size { shelf.add(at, lots[at].packages) }
  shelf.portions
}

// Where the lots end that last as many openings as the one at `first`.
fn end_of_turn(lots: [Stock], first: Size, outlook: Outlook) -> Size {
  turn = reopenings(outlook.sessions, lots[first])
  var end = first + 1
  while end < lots.size and reopenings(outlook.sessions, lots[end]) == turn { end += 1 }
  end
}

// Each turn can fall short of its part by a package. This adds to the first `count` lots until,
// together, they're less than their largest package short of `urgent`. It starts with the last,
// which are the smallest of their turn.
fn Filling.catch_up(edit self, count: Size, urgent: Size) {
  largest = @portions[..count].map(portion => portion.stock.per_package).max() else return
  for at in reverse 0..count {
    short = urgent - @given - largest
    if short < 0 { return }
    @add(at, short / @portions[at].stock.per_package + 1)
  }
}

// Puts out as many of the `wanted` packages of a lot as there's room for.
fn Filling.add(edit self, at: Size, wanted: Size) {
  edit portion = @portions[at]
  limit = min(@limit, @ceilings[at])
  fitting = max(limit - @given, 0) / portion.stock.per_package
  packages = @caps.admit(portion.stock, min(min(wanted, portion.held_back), fitting))
  if packages == 0 { return }

  portion.held_back -= packages
  portion.put_out += packages
  @given += packages * portion.stock.per_package
  @limit = limit
}
