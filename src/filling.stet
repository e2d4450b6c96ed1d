// Puts out whole packages, within the pace, the caps and the ceiling of each lot.
part of shelf

// A shelf that's being filled.
type Filling {
  portions: List<Portion>,
  rationing: read Rationing,
  pace: Size,
  ceilings: [Size],
  caps: Caps,
  limit: Size,  // The pace, or the lowest ceiling of a lot that's out.
  given: Size = 0,
}
  claim @ceilings.size == @portions.size and rationed(@portions) == @rationing.lots
  claim @given == servings_out(@portions) and @given <= @limit
  claim is_lowest(@limit, @pace, @portions, @ceilings)
  claim keeps_count(@caps, @portions, @rationing)

// Each lot is asked for its part of the mix, which aims for the servings in `aims`. Any room at the
// end is filled with what expires soonest.
fn put_out(
  portions: [Portion],
  rationing: Rationing,
  servings: Size,
  ceilings: [Size],
  aims: [Size],
) -> List<Portion> {
  proved require ceilings.size == portions.size and is_in_turn(portions, rationing.outlook)
  proved require rationing.lots == rationed(portions)
  proved require every portion in portions { portion.put_out == 0 }

  claim grows(portions, result) and rationed(result) == rationed(portions)
  claim result.map(portion => portion.stock) == portions.map(portion => portion.stock)
  claim servings_out(result) <= servings and is_within_caps(result, rationing)
  claim is_filled(result, rationing, servings, ceilings)

  spec is_unhindered = let_food_go(ceilings, servings, rationing)
  claim if is_unhindered { dated_food_goes_out(result, rationing) }

  caps = Caps(rationing)
  proof nothing_is_counted(caps, portions, rationing)
  var shelf = Filling { portions, ceilings, caps, limit: servings, pace: servings, rationing }
  var mix = Mix(rationing.outlook, rationing.lots), first: Size = 0
  spec start = shelf
  proof nothing_is_due(portions, rationing)
  while first < rationing.lots.size {
    invariant first <= rationing.lots.size
      and shelf.follows(start)
      and is_untouched(shelf.portions, first)
    invariant if is_unhindered { is_in_time_before(first, shelf.portions, rationing) }

    spec before = shelf
    end = end_of_turn(rationing.lots, first, rationing.outlook)
    mix.start_turn(first, aims[first], shelf.given, shelf.caps)
    for at in first..end {
      invariant shelf.follows(before) and is_untouched(shelf.portions, end)

      shelf.add(at, mix.packages_of(at, shelf.given))
    }

    if rationing.outlook.last_chance(rationing.lots[first]) is some(last) {
      dated = rationing.lots[..end].sum(lot => lot.servings())
      urgent =
        part_for(rationing.outlook.people_through(0), rationing.outlook.people_through(last), dated)
      shelf.catch_up(end, urgent)
      prove dated == rules.servings_in(rationing.lots[..end])
      prove if is_unhindered { is_in_time_before(end, shelf.portions, rationing) } by {
        stays_in_time(first, before.portions, shelf.portions, rationing)
        turn_is_in_time(shelf, first, end, last, urgent)
      }
    } else {
      prove if is_unhindered { is_in_time_before(end, shelf.portions, rationing) } by {
        stays_in_time(first, before.portions, shelf.portions, rationing)
        keeping_is_in_time(shelf.portions, rationing, first, end)
      }
    }

    first = end
  }

  spec mixed = shelf
  for at in 0..rationing.lots.size {
    invariant shelf.follows(mixed) and every done in 0..at { shelf.is_done(done) }

    shelf.add(at, rationing.lots[at].packages)
  }

  prove if is_unhindered { dated_food_goes_out(shelf.portions, rationing) } by {
    stays_in_time(first, mixed.portions, shelf.portions, rationing)
  }

  proof counted_is_within_caps(shelf.caps, shelf.portions, rationing)
  shelf.portions
}

// Where the lots end that last as many openings as the one at `first`.
fn end_of_turn(lots: [Stock], first: Size, outlook: Outlook) -> Size {
  require first < lots.size
  claim first < result <= lots.size
  claim every at in first..result { lasts_no_longer(lots[at], lots[first], outlook.sessions) }

  turn = reopenings(outlook.sessions, lots[first])
  var end = first + 1
  while end < lots.size and reopenings(outlook.sessions, lots[end]) == turn { end += 1 }

  end
}

// Each turn can fall short of its part by a package. This adds to the first `count` lots until,
// together, they're less than their largest package short of `urgent`. It starts with the last,
// which are the smallest of their turn.
fn Filling.catch_up(edit self, count: Size, urgent: Size) {
  proved require count <= @portions.size and is_untouched(@portions, count)
  claim @follows(old self) and is_untouched(@portions, count) and @has_caught_up(count, urgent)

  largest = @portions[..count].map(portion => portion.stock.per_package).max() else return
  for at in reverse 0..count {
    invariant @follows(old self) and is_untouched(@portions, count)
    invariant @given + largest > urgent or every done in at..count { @is_done(done) }

    short = urgent - @given - largest
    if short < 0 { return }
    @add(at, short / @portions[at].stock.per_package + 1)
  }
}

// Puts out as many of the `wanted` packages of a lot as there's room for.
fn Filling.add(edit self, at: Size, wanted: Size) {
  require at < @portions.size
  claim @follows(old self)
  claim every other, portion in @portions { other == at or portion == (old @portions)[other] }
  claim @given == old @given + wanted * @portions[at].stock.per_package or @is_done(at)
  claim if wanted >= @rationing.lots[at].packages { @is_done(at) }
  claim every other in 0..@portions.size {
    if (old self).is_done(other) { @is_done(other) }
  }

  edit portion = @portions[at]
  limit = min(@limit, @ceilings[at])
  fitting = max(limit - @given, 0) / portion.stock.per_package
  packages = @caps.admit(portion.stock, min(min(wanted, portion.held_back), fitting))
  portion.held_back -= packages
  portion.put_out += packages
  @given += packages * portion.stock.per_package
  if packages > 0 { @limit = limit }
  proof count_is_kept((old self).caps, @caps, old @portions, @portions, at, packages, @rationing)
  proof stays_capped(old @portions, @portions, @rationing)
}
