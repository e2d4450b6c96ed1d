// The steps behind the claims in shelf.stet and filling.stet.
part of shelf

// Whatever the day, the lots that expire before it come first.
spec fn is_soonest_first(lots: [Stock]) -> Bool {
  every later in 0..lots.size {
    every at in 0..later {
      if lots[later].use_by is some(last) { lots[at].use_by is some(sooner) and sooner <= last }
    }
  }
}

// ## Free food

spec fn is_worth_keeping(
  kept: Int,
  outlook: Outlook,
  lot: Stock,
  ahead: Int,
  full_share: Int,
) -> Bool {
  total = ahead + kept * lot.per_package
  is_enough = kept == lot.packages or any at, session in outlook.sessions {
    expires_before(lot, session.reopens_on)
      and (at == 0 or total >= full_share * rules.people_by(outlook, at))
  }

  is_enough and every at, session in outlook.sessions {
    if kept > 0 and expires_before(lot, session.reopens_on) {
      total - lot.per_package < full_share * rules.people_by(outlook, at)
    }
  }
}

proof fn one_more_portion(done: [Portion], next: Portion, outlook: Outlook, full_share: Int) {
  spec (before, after) = (rationed(done), rationed(done + [next]))
  spec kept = next.stock.packages - next.free

  require every portion in done {
    if next.stock.use_by is some(last) { portion.stock.use_by is some(sooner) and sooner <= last }
  }

  require is_worth_keeping(kept, outlook, next.stock, rules.servings_in(before), full_share)
  require frees_only_surplus(done, outlook, full_share),
    frees_all_surplus(done, outlook, full_share)

  claim frees_only_surplus(done + [next], outlook, full_share)
  claim frees_all_surplus(done + [next], outlook, full_share)
  claim rules.servings_in(after) == rules.servings_in(before) + kept * next.stock.per_package

  prove after == before + [next.rationed()]
  prove rules.servings_in(after) == rules.servings_in(before) + kept * next.stock.per_package

  // Whenever the new lot has expired, so have all the others.
  prove every session in outlook.sessions {
    rules.servings_expiring(after, session.reopens_on)
      == if expires_before(next.stock, session.reopens_on) {
        rules.servings_in(after)
      } else {
        rules.servings_expiring(before, session.reopens_on)
      }
  }

  prove every session in outlook.sessions {
    if expires_before(next.stock, session.reopens_on) {
      rules.servings_expiring(before, session.reopens_on) == rules.servings_in(before)
    }
  }
}

proof fn same_food_is_free(before: [Portion], after: [Portion], outlook: Outlook, full_share: Int) {
  require is_permutation(after, before)
  require frees_only_surplus(before, outlook, full_share),
    frees_all_surplus(before, outlook, full_share)
  claim frees_only_surplus(after, outlook, full_share)
  claim frees_all_surplus(after, outlook, full_share)
}

// ## Dated food

spec fn lasts_no_longer(lot: Stock, other: Stock, sessions: [Session]) -> Bool {
  every session in sessions {
    if expires_before(other, session.reopens_on) { expires_before(lot, session.reopens_on) }
  }
}

spec fn is_in_turn(portions: [Portion], outlook: Outlook) -> Bool {
  every later in 0..portions.size {
    every at in 0..later {
      lasts_no_longer(portions[at].stock, portions[later].stock, outlook.sessions)
    }
  }
}

spec fn is_turn(first: Int, end: Int, lots: [Stock], outlook: Outlook) -> Bool {
  0 <= first < end <= lots.size
    and every at in first..end { lasts_no_longer(lots[at], lots[first], outlook.sessions) }
}

// ## Filling a shelf

// Nothing is out yet.
spec fn is_ready(portions: [Portion], rationing: Rationing) -> Bool {
  rationing.lots == rationed(portions)
    and is_in_turn(portions, rationing.outlook)
    and is_untouched(portions, 0)
}

spec fn has_same_food(before: [Portion], after: [Portion]) -> Bool {
  grows(before, after)
    and rationed(after) == rationed(before)
    and after.map(portion => portion.stock) == before.map(portion => portion.stock)
}

spec fn grows(before: [Portion], after: [Portion]) -> Bool {
  after.size == before.size and every at, portion in after {
    portion.stock == before[at].stock
      and portion.free == before[at].free
      and portion.put_out >= before[at].put_out
  }
}

spec fn Filling.follows(self, before: Filling) -> Bool {
  @rationing == before.rationing
    and @allowed == before.allowed
    and grows(before.portions, @portions)
}

spec fn is_untouched(portions: [Portion], first: Int) -> Bool {
  every at, portion in portions { at < first or portion.put_out == 0 }
}

// The lots before `next` have had their turns, and the others haven't.
spec fn Filling.is_up_to(self, next: Int) -> Bool {
  is_untouched(@portions, next) and is_in_time_before(next, @portions, @rationing)
}

spec fn is_lowest(most: Int, allowed: Allowance, portions: [Portion]) -> Bool {
  require allowed.ceilings.size == portions.size

  Allowance { pace, ceilings } = allowed
  most <= pace
    and (every at, portion in portions { portion.put_out == 0 or most <= ceilings[at] })
    and (most == pace
      or any at, portion in portions { portion.put_out > 0 and most == ceilings[at] })
}

// No more of this lot can go out.
spec fn Filling.is_done(self, at: Int) -> Bool {
  require 0 <= at < @portions.size

  portion = @portions[at]
  portion.held_back == 0
    or @given + portion.stock.per_package > min(@most, @allowed.ceilings[at])
    or is_capped(portion.stock, @portions, @rationing)
}

spec fn Filling.has_caught_up(self, count: Int, urgent_pace: Int) -> Bool {
  require 0 <= count <= @portions.size

  (any at in 0..count { @given + @portions[at].stock.per_package > urgent_pace })
    or every at in 0..count { @is_done(at) }
}

// ## The caps

// What's left of each cap is what these portions haven't used.
spec fn keeps_count(caps: Caps, portions: [Portion], rationing: Rationing) -> Bool {
  opaque
  caps.is_for(rationing) and every cap in caps.each {
    cap.servings + lasting_servings_out(portions, cap.day)
        == rules.cap_on_servings(rationing, cap.session)
      and every at, size in caps.sizes {
        caps.left(cap, at) + lasting_packages_out(portions, cap.day, size)
          == rules.cap_on_packages(rationing, cap.session, size)
      }
  }
}

proof fn count_is_kept(
  was: Caps,
  caps: Caps,
  before: [Portion],
  after: [Portion],
  at: Int,
  packages: Int,
  rationing: Rationing,
) {
  require 0 <= at < before.size and after == before.with_item_at(at, after[at])
  require after[at].stock == before[at].stock and after[at].put_out == before[at].put_out + packages
  require keeps_count(was, before, rationing)

  spec lot = before[at].stock

  require caps.is_after(was, lot, packages)

  claim keeps_count(caps, after, rationing)
  claim if caps.refuses(lot, 1) { is_capped(lot, after, rationing) }

  prove every day: Date {
    every size: Int {
      lasting_packages_out(after, day, size)
        == lasting_packages_out(before, day, size)
          + if expires_before(lot, day) or lot.per_package > size { 0 } else { packages }
    }
  }

  prove caps.is_for(rationing)
}

proof fn counted_is_within_caps(caps: Caps, portions: [Portion], rationing: Rationing) {
  require keeps_count(caps, portions, rationing)
  claim is_within_caps(portions, rationing)
}

proof fn stays_capped(before: [Portion], after: [Portion], rationing: Rationing) {
  require grows(before, after)
  claim every lot: Stock {
    if is_capped(lot, before, rationing) { is_capped(lot, after, rationing) }
  }

  prove every day: Date {
    lasting_servings_out(before, day) <= lasting_servings_out(after, day)
  } by {
    more_is_out(before, after, day, 0)
  }
}

proof fn more_is_out(before: [Portion], after: [Portion], day: Date, size: Int) {
  require grows(before, after)
  claim servings_out(before) <= servings_out(after)
  claim lasting_servings_out(before, day) <= lasting_servings_out(after, day)
  claim lasting_packages_out(before, day, size) <= lasting_packages_out(after, day, size)

  if before.size > 0 {
    more_is_out(before[..before.size - 1], after[..after.size - 1], day, size)
  }
}

// ## Dated food in time

// Nothing that's dated like this lot calls for a faster pace than this.
spec fn lets_go_in_time(servings: Int, lot: Stock, rationing: Rationing) -> Bool {
  every at, session in rationing.outlook.sessions {
    if expires_before(lot, session.reopens_on) { not rules.is_urgent(servings + 1, rationing, at) }
  }
}

spec fn let_food_go(allowed: Allowance, rationing: Rationing) -> Bool {
  opaque
  allowed.ceilings.size == rationing.lots.size and every at, lot in rationing.lots {
    lets_go_in_time(allowed.ceilings[at], lot, rationing)
      and lets_go_in_time(allowed.pace, lot, rationing)
  }
}

proof fn ceilings_let_food_go(allowed: Allowance, rationing: Rationing) {
  require rules.is_allowance(allowed, rationing)
  claim let_food_go(allowed, rationing)

  prove every at, lot in rationing.lots {
    lets_go_in_time(allowed.ceilings[at], lot, rationing)
  } by {
    prove not rules.may_go(lot, allowed.ceilings[at] + 1, rationing)
  }
}

// The sessions have been seen to, apart from those that the lot at `next` is dated for.
spec fn is_in_time_before(next: Int, portions: [Portion], rationing: Rationing) -> Bool {
  every at, session in rationing.outlook.sessions {
    (0 <= next < portions.size and expires_before(portions[next].stock, session.reopens_on))
      or is_in_time(portions, rationing, at)
  }
}

proof fn nothing_is_due(portions: [Portion], rationing: Rationing) {
  require is_in_turn(portions, rationing.outlook)
  claim is_in_time_before(0, portions, rationing)
}

proof fn stays_in_time(next: Int, before: [Portion], after: [Portion], rationing: Rationing) {
  require grows(before, after)
  require is_in_time_before(next, before, rationing)
  claim is_in_time_before(next, after, rationing)

  prove every at, session in rationing.outlook.sessions {
    if is_in_time(before, rationing, at) { is_in_time(after, rationing, at) }
  } by {
    was = before.filter(each => expires_before(each.stock, session.reopens_on))
    dated = after.filter(each => expires_before(each.stock, session.reopens_on))
    dated_food_grows(before, after, session.reopens_on)
    more_is_out(was, dated, session.day, 0)
    stays_capped(was, dated, rationing)
    prove every number, portion in was {
      if not rules.is_urgent(servings_out(was) + portion.stock.per_package, rationing, at) {
        not rules.is_urgent(servings_out(dated) + dated[number].stock.per_package, rationing, at)
      }
    }

    prove every number, portion in dated { portion.held_back <= was[number].held_back }
  }
}

proof fn dated_food_grows(before: [Portion], after: [Portion], day: Date) {
  require grows(before, after)
  claim grows(
    before.filter(each => expires_before(each.stock, day)),
    after.filter(each => expires_before(each.stock, day)),
  )

  if before.size > 0 {
    dated_food_grows(before[..before.size - 1], after[..after.size - 1], day)
  }
}

proof fn turn_is_in_time(shelf: Filling, first: Int, end: Int, last: Int, urgent_pace: Int) {
  spec (portions, rationing) = (shelf.portions, shelf.rationing)
  spec (outlook, lots) = (rationing.outlook, rationing.lots)

  require is_turn(first, end, lots, outlook), is_untouched(portions, end)
  require 0 <= last < outlook.sessions.size
  require expires_before(lots[first], outlook.sessions[last].reopens_on)
  require every at in 0..last {
    not expires_before(lots[first], outlook.sessions[at].reopens_on)
  }

  require not rules.is_urgent(urgent_pace + 1, rationing, last)
  require urgent_pace >= 0, shelf.has_caught_up(end, urgent_pace)
  require is_in_time_before(first, portions, rationing)

  claim is_in_time_before(end, portions, rationing)

  prove every at, session in outlook.sessions {
    if expires_before(lots[first], session.reopens_on)
        and not (end < portions.size and expires_before(portions[end].stock, session.reopens_on)) {
      is_in_time(portions, rationing, at)
    }
  } by {
    prove every number, portion in portions {
      expires_before(portion.stock, session.reopens_on) == (number < end)
    }

    dated_prefix(portions, end, session.reopens_on)
    rules.more_people_by(outlook, last, at)
    prove every number, lot in lots {
      if expires_before(lot, session.reopens_on) {
        expires_before(lot, outlook.sessions[last].reopens_on)
      }
    }

    prove rules.servings_expiring(lots, session.reopens_on)
      <= rules.servings_expiring(lots, outlook.sessions[last].reopens_on)
    prove not rules.is_urgent(urgent_pace + 1, rationing, at)
    prove every number in 0..end {
      not rules.is_urgent(shelf.allowed.ceilings[number] + 1, rationing, at)
    }

    prove not rules.is_urgent(shelf.allowed.pace + 1, rationing, at)
    prove not rules.is_urgent(shelf.most + 1, rationing, at)
    only_prefix_is_out(portions, end, rationing)
    prove every number in 0..end {
      more = shelf.given + portions[number].stock.per_package
      if more > urgent_pace or more > min(shelf.most, shelf.allowed.ceilings[number]) {
        not rules.is_urgent(more, rationing, at)
      }
    }
  }
}

proof fn only_prefix_is_out(portions: [Portion], end: Int, rationing: Rationing) {
  require 0 <= end <= portions.size, is_untouched(portions, end)
  claim servings_out(portions[..end]) == servings_out(portions)
  claim every lot: Stock {
    if is_capped(lot, portions, rationing) { is_capped(lot, portions[..end], rationing) }
  }

  prove every day: Date {
    every size: Int {
      lasting_packages_out(portions[..end], day, size) == lasting_packages_out(portions, day, size)
    }
  }
}

proof fn dated_prefix(portions: [Portion], count: Int, day: Date) {
  require 0 <= count <= portions.size
  require every at, portion in portions { expires_before(portion.stock, day) == (at < count) }
  claim portions.filter(portion => expires_before(portion.stock, day)) == portions[..count]
  claim rules.servings_expiring(rationed(portions), day)
    == rules.servings_in(rationed(portions)[..count])

  if count < portions.size { dated_prefix(portions[..portions.size - 1], count, day) }
}

// ## The later openings

// What's out is within the pace and its lots' ceilings. One more package wouldn't be, or is capped.
spec fn is_filled(portions: [Portion], allowed: Allowance, rationing: Rationing) -> Bool {
  require allowed.ceilings.size == portions.size

  Allowance { pace, ceilings } = allowed
  out = servings_out(portions)
  is_within = every at, portion in portions { portion.put_out == 0 or out <= ceilings[at] }
  out <= pace and is_within and every at, portion in portions {
    more = out + portion.stock.per_package
    portion.held_back == 0
      or is_capped(portion.stock, portions, rationing)
      or more > min(pace, ceilings[at])
      or any other in 0..portions.size { portions[other].put_out > 0 and more > ceilings[other] }
  }
}

proof fn within_ceilings(portions: [Portion], allowed: Allowance, rationing: Rationing) {
  require rationing.lots == rationed(portions), rules.is_allowance(allowed, rationing)
  require is_filled(portions, allowed, rationing)

  claim keeps_pace(portions, rationing)
  claim spares_later_openings(portions, rationing)

  prove every at, portion in portions {
    every total: Int {
      if total > 0 {
        rules.may_go(portion.stock, total, rationing) == (total <= allowed.ceilings[at])
      }
    }
  } by {
    prove rules.may_go(portion.stock, total, rationing)
      == rules.may_go(rationing.lots[at], total, rationing)
  }
}
