// The steps behind the claims in shelf.stet.
part of shelf

// Whatever the day, the lots that expire before it come first.
spec fn is_soonest_first(lots: [Stock]) -> Bool {
  every later in 0..lots.size {
    every at in 0..later {
      if lots[later].use_by is some(last) { lots[at].use_by is some(sooner) and sooner <= last }
    }
  }
}

// ## Free food

spec fn is_worth_keeping(
  kept: Int,
  outlook: Outlook,
  lot: Stock,
  ahead: Int,
  full_share: Int,
) -> Bool {
  total = ahead + kept * lot.per_package
  is_enough = kept == lot.packages or any at, session in outlook.sessions {
    expires_before(lot, session.reopens_on)
      and (at == 0 or total >= full_share * pace.people_by(outlook, at))
  }

  is_enough and every at, session in outlook.sessions {
    if kept > 0 and expires_before(lot, session.reopens_on) {
      total - lot.per_package < full_share * pace.people_by(outlook, at)
    }
  }
}

proof fn one_more_portion(done: [Portion], next: Portion, outlook: Outlook, full_share: Int) {
  spec (before, after) = (rationed(done), rationed(done + [next]))
  spec kept = next.stock.packages - next.free

  require every portion in done {
    if next.stock.use_by is some(last) { portion.stock.use_by is some(sooner) and sooner <= last }
  }

  require is_worth_keeping(kept, outlook, next.stock, pace.servings_in(before), full_share)
  require frees_only_surplus(done, outlook, full_share),
    frees_all_surplus(done, outlook, full_share)

  claim frees_only_surplus(done + [next], outlook, full_share)
  claim frees_all_surplus(done + [next], outlook, full_share)
  claim pace.servings_in(after) == pace.servings_in(before) + kept * next.stock.per_package

  prove after == before + [next.rationed()]
  prove pace.servings_in(after) == pace.servings_in(before) + kept * next.stock.per_package

  // Whenever the new lot has expired, so have all the others.
  prove every session in outlook.sessions {
    pace.servings_expiring(after, session.reopens_on)
      == if expires_before(next.stock, session.reopens_on) {
        pace.servings_in(after)
      } else {
        pace.servings_expiring(before, session.reopens_on)
      }
  }

  prove every session in outlook.sessions {
    if expires_before(next.stock, session.reopens_on) {
      pace.servings_expiring(before, session.reopens_on) == pace.servings_in(before)
    }
  }
}

proof fn same_food_is_free(before: [Portion], after: [Portion], outlook: Outlook, full_share: Int) {
  require is_permutation(after, before)
  require frees_only_surplus(before, outlook, full_share),
    frees_all_surplus(before, outlook, full_share)
  claim frees_only_surplus(after, outlook, full_share)
  claim frees_all_surplus(after, outlook, full_share)
}

// ## Dated food

spec fn lasts_no_longer(lot: Stock, other: Stock, sessions: [Session]) -> Bool {
  every session in sessions {
    if expires_before(other, session.reopens_on) { expires_before(lot, session.reopens_on) }
  }
}

spec fn is_in_turn(portions: [Portion], outlook: Outlook) -> Bool {
  every later in 0..portions.size {
    every at in 0..later {
      lasts_no_longer(portions[at].stock, portions[later].stock, outlook.sessions)
    }
  }
}

// If these lots all expire by some session, their parts would use them up by then, or else they
// take all of the servings that may go out.
spec fn is_in_time(mix: [Size], lots: [Stock], outlook: Outlook, servings: Int) -> Bool {
  opaque
  mix.sum() >= servings or every at, session in outlook.sessions {
    if every lot in lots { expires_before(lot, session.reopens_on) } {
      mix.sum() * pace.people_by(outlook, at) >= pace.servings_in(lots) * pace.people_by(outlook, 0)
    }
  }
}

proof fn one_more_part(
  mix: [Size],
  lots: [Stock],
  part: Size,
  lot: Stock,
  outlook: Outlook,
  servings: Int,
) {
  require is_in_time(mix, lots, outlook, servings)
  require mix.sum() + part >= servings or every at, session in outlook.sessions {
    if expires_before(lot, session.reopens_on) {
      part * pace.people_by(outlook, at)
        >= lot.packages * lot.per_package * pace.people_by(outlook, 0)
    }
  }

  claim is_in_time(mix + [part], lots + [lot], outlook, servings)
}

// These lots are less than a package behind their parts of the mix or one of their ceilings, or
// have the `most` packages.
spec fn follows_mix(
  portions: [Portion],
  mix: [Size],
  servings: Int,
  ceilings: [Size],
  most: Int,
) -> Bool {
  packages_out(portions) >= most or any portion in portions {
    more = servings_out(portions) + portion.stock.per_package
    more > min(mix.sum(), servings) or any ceiling in ceilings { more > ceiling }
  }
}

// Nothing that's dated like this lot calls for a faster pace than this.
spec fn lets_go_in_time(servings: Int, lot: Stock, outlook: Outlook, lots: [Stock]) -> Bool {
  every at, session in outlook.sessions {
    if expires_before(lot, session.reopens_on) {
      not pace.is_urgent(servings + 1, outlook, lots, at)
    }
  }
}

proof fn ceilings_let_food_go(
  ceilings: [Size],
  servings: Int,
  outlook: Outlook,
  lots: [Stock],
  hopes: [Hope],
  earlier: Earlier,
  full_share: Int,
  held_over: Int,
) {
  require pace.are_ceilings(ceilings, outlook, lots, hopes, earlier, full_share, held_over)
  require not pace.allows(servings + 1, outlook, lots, hopes, earlier, full_share)
    or every ceiling in ceilings { ceiling <= servings }

  claim every at, lot in lots { lets_go_in_time(ceilings[at], lot, outlook, lots) }
  claim every lot in lots { lets_go_in_time(servings, lot, outlook, lots) }

  prove every at, lot in lots { lets_go_in_time(ceilings[at], lot, outlook, lots) } by {
    prove not pace.may_go(
      lot,
      ceilings[at] + 1,
      outlook,
      lots,
      hopes,
      earlier,
      full_share,
      held_over,
    )
  }
}

proof fn mix_goes_out(
  portions: [Portion],
  outlook: Outlook,
  hopes: [Hope],
  mix: [Size],
  servings: Int,
  ceilings: [Size],
  most: Int,
) {
  spec lots = rationed(portions)

  require mix.size == portions.size, ceilings.size == portions.size, is_in_turn(portions, outlook)
  require not pace.leaves_packages(most + 1, outlook, lots, hopes)
  require every count in 0..=lots.size {
    is_in_time(mix[..count], lots[..count], outlook, servings)
  }

  require every count in 1..=lots.size {
    follows_mix(portions[..count], mix[..count], servings, ceilings[..count], most)
  }

  require every at, lot in lots { lets_go_in_time(ceilings[at], lot, outlook, lots) }
  require every lot in lots { lets_go_in_time(servings, lot, outlook, lots) }

  claim dated_food_goes_out(portions, outlook, hopes)

  prove every at, session in outlook.sessions {
    dated = portions.filter(portion => expires_before(portion.stock, session.reopens_on))
    may_add = pace.leaves_packages(packages_out(dated) + 1, outlook, lots, hopes)
    dated.size == 0 or not may_add or any portion in dated {
      not pace.is_urgent(servings_out(dated) + portion.stock.per_package, outlook, lots, at)
    }
  } by {
    count = lots.find_where(lot => not expires_before(lot, session.reopens_on)) else lots.size
    dated_prefix(portions, count, session.reopens_on)
    if count > 0 and packages_out(portions[..count]) < most {
      prove is_in_time(mix[..count], lots[..count], outlook, servings)
      prove not pace.is_urgent(servings + 1, outlook, lots, at)
      prove every ceiling in ceilings[..count] {
        not pace.is_urgent(ceiling + 1, outlook, lots, at)
      }

      prove not pace.is_urgent(min(mix[..count].sum(), servings) + 1, outlook, lots, at)
    }
  }
}

proof fn dated_prefix(portions: [Portion], count: Int, day: Date) {
  require 0 <= count <= portions.size
  require every at, portion in portions { expires_before(portion.stock, day) == (at < count) }
  claim portions.filter(portion => expires_before(portion.stock, day)) == portions[..count]
  claim pace.servings_expiring(rationed(portions), day)
    == pace.servings_in(rationed(portions)[..count])

  if count < portions.size { dated_prefix(portions[..portions.size - 1], count, day) }
}

// ## The later openings

// What's out is within its lots' ceilings, and one more package would pass a limit of some kind.
spec fn is_filled(portions: [Portion], servings: Int, ceilings: [Size], most: Int) -> Bool {
  require ceilings.size == portions.size

  out = servings_out(portions)
  is_within = every at, portion in portions { portion.put_out == 0 or out <= ceilings[at] }
  is_within
    and (packages_out(portions) == most or every at, portion in portions {
      more = out + portion.stock.per_package
      portion.held_back == 0
        or more > min(servings, ceilings[at])
        or any other in 0..portions.size { portions[other].put_out > 0 and more > ceilings[other] }
    })
}

proof fn within_ceilings(
  portions: [Portion],
  ceilings: [Size],
  servings: Int,
  most: Int,
  outlook: Outlook,
  hopes: [Hope],
  earlier: Earlier,
  full_share: Int,
  held_over: Int,
) {
  spec (out, lots) = (servings_out(portions), rationed(portions))

  require pace.are_ceilings(ceilings, outlook, lots, hopes, earlier, full_share, held_over)
  require is_filled(portions, servings, ceilings, most)
  require pace.allows(out, outlook, lots, hopes, earlier, full_share)
  require not pace.leaves_packages(most + 1, outlook, lots, hopes)
  require not pace.allows(servings + 1, outlook, lots, hopes, earlier, full_share)
    or every ceiling in ceilings { ceiling <= servings }

  claim keeps_pace(portions, outlook, hopes, earlier, full_share, held_over)
  claim spares_later_openings(portions, outlook, hopes, earlier, full_share, held_over)

  prove every at, portion in portions {
    every total: Int {
      if total > 0 {
        pace.may_go(portion.stock, total, outlook, lots, hopes, earlier, full_share, held_over)
          == (total <= ceilings[at])
      }
    }
  } by {
    prove lots[at].use_by == portion.stock.use_by
    prove pace.may_go(portion.stock, total, outlook, lots, hopes, earlier, full_share, held_over)
      == pace.may_go(lots[at], total, outlook, lots, hopes, earlier, full_share, held_over)
  }

  prove out >= 0
  prove every portion in portions { portion.put_out == 0 or out > 0 }
}
