// Puts out whole packages, within the pace, the caps and the ceiling of each lot.
part of shelf

// A shelf that's being filled.
type Filling {
  portions: List<Portion>,
  ceilings: [Size],
  caps: Caps,
  limit: Size,  // The pace, or the lowest ceiling of a lot that's out.
  given: Size = 0,
  terms: ProofOnly<Terms>,
}
  claim @ceilings.size == @portions.size and rationed(@portions) == @terms.lots
  claim @given == servings_out(@portions) and @given <= @limit
  claim is_lowest(@limit, @terms.servings, @portions, @ceilings)
  claim keeps_count(@caps, @portions, @terms.outlook, @terms.lots, @terms.hopes)

// Each lot is asked for its part of the mix, which aims for the servings in `aims`. Any room at the
// end is filled with what expires soonest.
fn put_out(
  portions: [Portion],
  outlook: Outlook,
  hopes: [Hope],
  servings: Size,
  ceilings: [Size],
  aims: [Size],
) -> List<Portion> {
  proved require ceilings.size == portions.size and is_in_turn(portions, outlook)
  proved require every portion in portions { portion.put_out == 0 }

  claim grows(portions, result) and rationed(result) == rationed(portions)
  claim result.map(portion => portion.stock) == portions.map(portion => portion.stock)
  claim servings_out(result) <= servings and is_within_caps(result, outlook, hopes)
  claim is_filled(result, outlook, hopes, servings, ceilings)

  spec is_unhindered = let_food_go(ceilings, servings, outlook, rationed(portions))
  claim if is_unhindered { dated_food_goes_out(result, outlook, hopes) }

  lots = portions.map(portion => portion.rationed())
  caps = Caps(outlook, lots, hopes)
  proof nothing_is_counted(caps, portions, outlook, lots, hopes)
  spec terms = Terms { outlook, lots, hopes, servings }
  var shelf = Filling { portions, ceilings, caps, limit: servings, terms: proof_only(terms) }
  var mix = Mix(outlook, lots), first: Size = 0
  spec start = shelf
  proof nothing_is_due(portions, outlook, hopes)
  while first < lots.size {
    invariant first <= lots.size and shelf.follows(start) and is_untouched(shelf.portions, first)
    invariant if is_unhindered { is_in_time_before(first, shelf.portions, outlook, hopes) }

    spec before = shelf
    end = end_of_turn(lots, first, outlook)
    mix.start_turn(first, aims[first], shelf.given, shelf.caps)
    for at in first..end {
      invariant shelf.follows(before) and is_untouched(shelf.portions, end)

      shelf.add(at, mix.packages_of(at, shelf.given))
    }

    if outlook.last_chance(lots[first]) is some(last) {
      dated = lots[..end].sum(lot => lot.servings())
      urgent = part_for(outlook.people_through(0), outlook.people_through(last), dated)
      shelf.catch_up(end, urgent)
      prove dated == rules.servings_in(lots[..end])
      prove if is_unhindered { is_in_time_before(end, shelf.portions, outlook, hopes) } by {
        stays_in_time(first, before.portions, shelf.portions, outlook, hopes)
        turn_is_in_time(shelf, first, end, last, urgent)
      }
    } else {
      prove if is_unhindered { is_in_time_before(end, shelf.portions, outlook, hopes) } by {
        stays_in_time(first, before.portions, shelf.portions, outlook, hopes)
        keeping_is_in_time(shelf.portions, outlook, hopes, first, end)
      }
    }

    first = end
  }

  spec mixed = shelf
  for at in 0..lots.size {
    invariant shelf.follows(mixed) and every done in 0..at { shelf.is_done(done) }

    shelf.add(at, lots[at].packages)
  }

  prove if is_unhindered { dated_food_goes_out(shelf.portions, outlook, hopes) } by {
    stays_in_time(first, mixed.portions, shelf.portions, outlook, hopes)
  }

  proof counted_is_within_caps(shelf.caps, shelf.portions, outlook, hopes)
  shelf.portions
}

// Where the lots end that last as many openings as the one at `first`.
fn end_of_turn(lots: [Stock], first: Size, outlook: Outlook) -> Size {
  require first < lots.size
  claim first < result <= lots.size
  claim every at in first..result { lasts_no_longer(lots[at], lots[first], outlook.sessions) }

  turn = reopenings(outlook.sessions, lots[first])
  var end = first + 1
  while end < lots.size and reopenings(outlook.sessions, lots[end]) == turn { end += 1 }

  end
}

// Each turn can fall short of its part by a package. This adds to the first `count` lots until,
// together, they're less than their largest package short of `urgent`. It starts with the last,
// which are the smallest of their turn.
fn Filling.catch_up(edit self, count: Size, urgent: Size) {
  proved require count <= @portions.size and is_untouched(@portions, count)
  claim @follows(old self) and is_untouched(@portions, count) and @has_caught_up(count, urgent)

  largest = @portions[..count].map(portion => portion.stock.per_package).max() else return
  for at in reverse 0..count {
    invariant @follows(old self) and is_untouched(@portions, count)
    invariant @given + largest > urgent or every done in at..count { @is_done(done) }

    short = urgent - @given - largest
    if short < 0 { return }
    @add(at, short / @portions[at].stock.per_package + 1)
  }
}

// Puts out as many of the `wanted` packages of a lot as there's room for.
fn Filling.add(edit self, at: Size, wanted: Size) {
  require at < @portions.size
  claim @follows(old self)
  claim every other, portion in @portions { other == at or portion == (old @portions)[other] }
  claim @given == old @given + wanted * @portions[at].stock.per_package or @is_done(at)
  claim if wanted >= @terms.lots[at].packages { @is_done(at) }
  claim every other in 0..@portions.size {
    if (old self).is_done(other) { @is_done(other) }
  }

  edit portion = @portions[at]
  limit = min(@limit, @ceilings[at])
  fitting = max(limit - @given, 0) / portion.stock.per_package
  packages = @caps.admit(portion.stock, min(min(wanted, portion.held_back), fitting))
  portion.held_back -= packages
  portion.put_out += packages
  @given += packages * portion.stock.per_package
  if packages > 0 { @limit = limit }
  proof count_is_kept((old self).caps, @caps, old @portions, @portions, at, packages, @terms)
  proof stays_capped(old @portions, @portions, @terms.outlook, @terms.lots, @terms.hopes)
}
