// Puts out whole packages, within the pace, the caps and the ceiling of each lot.
part of shelf

// Fills the shelf at the pace alone, and starts again under the ceilings only if that passes one.
// Whole packages can fall short of the pace, and a mix that aimed lower might then choose worse
// ones for no reason.
fn put_out(portions: [Portion], rationing: Rationing) -> List<Portion> {
  proved require is_ready(portions, rationing)
  claim has_same_food(portions, result)
  claim keeps_pace(result, rationing) and spares_later_openings(result, rationing)
  claim dated_food_goes_out(result, rationing) and is_within_caps(result, rationing)

  allowed = Allowance(rationing)
  proof ceilings_let_food_go(allowed, rationing)

  var filled = fill(portions, rationing, allowed.without_ceilings())
  out = filled.sum(portion => portion.put_out * portion.stock.per_package)
  if allowed.ceilings.any(ceiling => out > ceiling) { filled = fill(portions, rationing, allowed) }

  proof within_ceilings(filled, allowed, rationing)
  filled
}

fn fill(portions: [Portion], rationing: Rationing, allowed: Allowance) -> List<Portion> {
  proved require is_ready(portions, rationing) and let_food_go(allowed, rationing)
  claim has_same_food(portions, result) and is_filled(result, allowed, rationing)
  claim dated_food_goes_out(result, rationing) and is_within_caps(result, rationing)

  var shelf = Filling(portions, rationing, allowed)
  shelf.take_turns()
  shelf.fill_what_is_left()

  proof counted_is_within_caps(shelf.caps, shelf.portions, rationing)
  shelf.portions
}

// A shelf that's being filled.
type Filling {
  portions: List<Portion>,
  rationing: read Rationing,
  allowed: read Allowance,
  caps: Caps,
  given: Size = 0,  // The servings that are out.
  most: Size,       // What those may come to: the pace, or the lowest ceiling of a lot that's out.
}
  claim @allowed.ceilings.size == @portions.size and rationed(@portions) == @rationing.lots
  claim is_in_turn(@portions, @rationing.outlook) and let_food_go(@allowed, @rationing)
  claim @given == servings_out(@portions) and @given <= @most
  claim is_lowest(@most, @allowed, @portions)
  claim keeps_count(@caps, @portions, @rationing)

fn Filling.new(portions: [Portion], rationing: Rationing, allowed: Allowance) -> Filling {
  proved require is_ready(portions, rationing) and let_food_go(allowed, rationing)
  claim result.portions == portions and result.rationing == rationing and result.allowed == allowed

  caps = Caps(rationing)
  Filling { portions, rationing, allowed, caps, most: allowed.pace }
}

// Lots that last the same openings take their turn together, with the soonest to expire first.
fn Filling.take_turns(edit self) {
  proved require is_untouched(@portions, 0)
  claim @follows(old self) and dated_food_goes_out(@portions, @rationing)

  var mix = Mix(@rationing.outlook, @rationing.lots), first: Size = 0
  proof nothing_is_due(@portions, @rationing)
  while first < @portions.size {
    end = end_of_turn(@rationing.lots, first, @rationing.outlook)
    @follow_mix(edit mix, first, end)
    @catch_up_dated_food(first, end)
    first = end
  }
}

// Asks each lot of a turn for its part of the mix.
fn Filling.follow_mix(edit self, edit mix: Mix, first: Size, end: Size) {
  proved require first < end <= @portions.size and @is_up_to(first)
  claim @follows(old self) and is_untouched(@portions, end)
  claim is_in_time_before(first, @portions, @rationing)

  mix.start_turn(first, @allowed.with_lot(first), @given, @caps)
  for at in first..end { @add(at, mix.packages_of(at, @given)) }

  proof stays_in_time(first, old @portions, @portions, @rationing)
}

// A turn can fall short of its part by a package, which mustn't leave dated food to spoil.
fn Filling.catch_up_dated_food(edit self, first: Size, end: Size) {
  proved require is_turn(first, end, @rationing.lots, @rationing.outlook)
  proved require is_untouched(@portions, end) and is_in_time_before(first, @portions, @rationing)
  claim @follows(old self) and @is_up_to(end)

  last = @rationing.outlook.last_chance(@rationing.lots[first]) else return

  urgent_pace = allowance.urgent_pace(last, @rationing)
  @add_until_near(urgent_pace, end)

  proof stays_in_time(first, old @portions, @portions, @rationing)
  proof turn_is_in_time(self, first, end, last, urgent_pace)
}

// Fills any room that the turns have left, with what expires soonest.
fn Filling.fill_what_is_left(edit self) {
  proved require dated_food_goes_out(@portions, @rationing)
  claim @follows(old self) and dated_food_goes_out(@portions, @rationing)
  claim every at in 0..@portions.size { @is_done(at) }

  for at in 0..@portions.size { @add(at, @rationing.lots[at].packages) }

  proof stays_in_time(@portions.size, old @portions, @portions, @rationing)
}

// Where the lots end that last as many openings as the one at `first`.
fn end_of_turn(lots: [Stock], first: Size, outlook: Outlook) -> Size {
  require first < lots.size
  claim is_turn(first, result, lots, outlook)

  turn = reopenings(outlook.sessions, lots[first])
  var end = first + 1
  while end < lots.size and reopenings(outlook.sessions, lots[end]) == turn { end += 1 }

  end
}

// Adds to the first `count` lots until, together, they're less than their largest package short of
// these servings. It starts with the last, which are the smallest of their turn.
fn Filling.add_until_near(edit self, servings: Size, count: Size) {
  proved require count <= @portions.size and is_untouched(@portions, count)
  claim @follows(old self) and is_untouched(@portions, count) and @has_caught_up(count, servings)

  largest = @portions[..count].map(portion => portion.stock.per_package).max() else return
  for at in reverse 0..count {
    invariant @follows(old self) and is_untouched(@portions, count)
    invariant @given + largest > servings or every done in at..count { @is_done(done) }

    short = servings - @given - largest
    if short < 0 { return }
    @add(at, short / @portions[at].stock.per_package + 1)
  }
}

// Puts out as many of the `wanted` packages of a lot as the pace, the ceilings and the caps allow.
fn Filling.add(edit self, at: Size, wanted: Size) {
  require at < @portions.size
  claim @follows(old self)
  claim every other, portion in @portions { other == at or portion == (old @portions)[other] }
  claim @given == old @given + wanted * @portions[at].stock.per_package or @is_done(at)
  claim if wanted >= @rationing.lots[at].packages { @is_done(at) }
  claim every other in 0..@portions.size {
    if (old self).is_done(other) { @is_done(other) }
  }

  edit portion = @portions[at]
  most = min(@most, @allowed.ceilings[at])
  fitting = max(most - @given, 0) / portion.stock.per_package
  packages = @caps.admit(portion.stock, min(min(wanted, portion.held_back), fitting))
  portion.held_back -= packages
  portion.put_out += packages
  @given += packages * portion.stock.per_package
  if packages > 0 { @most = most }
  proof count_is_kept((old self).caps, @caps, old @portions, @portions, at, packages, @rationing)
  proof stays_capped(old @portions, @portions, @rationing)
}
