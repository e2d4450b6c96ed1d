// The steps behind the claims in shelf.stet.
part of shelf

// Whatever the day, the lots that expire before it come first.
spec fn is_soonest_first(lots: [Stock]) -> Bool {
  every later in 0..lots.size {
    every at in 0..later {
      if lots[later].use_by is some(last) { lots[at].use_by is some(sooner) and sooner <= last }
    }
  }
}

// ## Free food

spec fn is_worth_keeping(
  kept: Int,
  outlook: Outlook,
  lot: Stock,
  ahead: Int,
  full_share: Int,
) -> Bool {
  total = ahead + kept * lot.per_package
  is_enough = kept == lot.packages or any at, session in outlook.sessions {
    expires_before(lot, session.reopens_on)
      and (at == 0 or total >= full_share * pace.people_by(outlook, at))
  }

  is_enough and every at, session in outlook.sessions {
    if kept > 0 and expires_before(lot, session.reopens_on) {
      total - lot.per_package < full_share * pace.people_by(outlook, at)
    }
  }
}

proof fn one_more_portion(done: [Portion], next: Portion, outlook: Outlook, full_share: Int) {
  spec (before, after) = (rationed(done), rationed(done + [next]))
  spec kept = next.stock.packages - next.free

  require every portion in done {
    if next.stock.use_by is some(last) { portion.stock.use_by is some(sooner) and sooner <= last }
  }

  require is_worth_keeping(kept, outlook, next.stock, pace.servings_in(before), full_share)
  require frees_only_surplus(done, outlook, full_share),
    frees_all_surplus(done, outlook, full_share)

  claim frees_only_surplus(done + [next], outlook, full_share)
  claim frees_all_surplus(done + [next], outlook, full_share)
  claim pace.servings_in(after) == pace.servings_in(before) + kept * next.stock.per_package

  prove after == before + [next.rationed()]
  prove pace.servings_in(after) == pace.servings_in(before) + kept * next.stock.per_package

  // Whenever the new lot has expired, so have all the others.
  prove every session in outlook.sessions {
    pace.servings_expiring(after, session.reopens_on)
      == if expires_before(next.stock, session.reopens_on) {
        pace.servings_in(after)
      } else {
        pace.servings_expiring(before, session.reopens_on)
      }
  }

  prove every session in outlook.sessions {
    if expires_before(next.stock, session.reopens_on) {
      pace.servings_expiring(before, session.reopens_on) == pace.servings_in(before)
    }
  }
}

proof fn same_food_is_free(before: [Portion], after: [Portion], outlook: Outlook, full_share: Int) {
  require is_permutation(after, before)
  require frees_only_surplus(before, outlook, full_share),
    frees_all_surplus(before, outlook, full_share)
  claim frees_only_surplus(after, outlook, full_share)
  claim frees_all_surplus(after, outlook, full_share)
}

// ## Dated food

spec fn lasts_no_longer(lot: Stock, other: Stock, sessions: [Session]) -> Bool {
  every session in sessions {
    if expires_before(other, session.reopens_on) { expires_before(lot, session.reopens_on) }
  }
}

spec fn is_in_turn(portions: [Portion], outlook: Outlook) -> Bool {
  every later in 0..portions.size {
    every at in 0..later {
      lasts_no_longer(portions[at].stock, portions[later].stock, outlook.sessions)
    }
  }
}

// If these lots all expire by some session, their parts would use them up by then, or else they
// take all of the servings that may go out.
spec fn is_in_time(mix: [Size], lots: [Stock], outlook: Outlook, servings: Int) -> Bool {
  opaque
  mix.sum() >= servings or every at, session in outlook.sessions {
    if every lot in lots { expires_before(lot, session.reopens_on) } {
      mix.sum() * pace.people_by(outlook, at) >= pace.servings_in(lots) * pace.people_by(outlook, 0)
    }
  }
}

proof fn one_more_part(
  mix: [Size],
  lots: [Stock],
  part: Size,
  lot: Stock,
  outlook: Outlook,
  servings: Int,
) {
  require is_in_time(mix, lots, outlook, servings)
  require mix.sum() + part >= servings or every at, session in outlook.sessions {
    if expires_before(lot, session.reopens_on) {
      part * pace.people_by(outlook, at)
        >= lot.packages * lot.per_package * pace.people_by(outlook, 0)
    }
  }

  claim is_in_time(mix + [part], lots + [lot], outlook, servings)
}

// These lots are less than a package behind their parts of the mix, or have the `most` packages.
spec fn follows_mix(portions: [Portion], mix: [Size], servings: Int, most: Int) -> Bool {
  packages_out(portions) >= most or any portion in portions {
    servings_out(portions) + portion.stock.per_package > min(mix.sum(), servings)
  }
}

proof fn mix_goes_out(
  portions: [Portion],
  outlook: Outlook,
  hopes: [Hope],
  mix: [Size],
  servings: Int,
  most: Int,
) {
  spec lots = rationed(portions)

  require mix.size == portions.size, is_in_turn(portions, outlook)
  require not pace.leaves_packages(most + 1, outlook, lots, hopes)
  require every count in 0..=lots.size {
    is_in_time(mix[..count], lots[..count], outlook, servings)
  }

  require every count in 1..=lots.size {
    follows_mix(portions[..count], mix[..count], servings, most)
  }

  require every at in 0..outlook.sessions.size {
    not pace.is_urgent(servings + 1, outlook, lots, at)
  }

  claim dated_food_goes_out(portions, outlook, hopes)

  prove every at, session in outlook.sessions {
    dated = portions.filter(portion => expires_before(portion.stock, session.reopens_on))
    may_add = pace.leaves_packages(packages_out(dated) + 1, outlook, lots, hopes)
    dated.size == 0 or not may_add or any portion in dated {
      not pace.is_urgent(servings_out(dated) + portion.stock.per_package, outlook, lots, at)
    }
  } by {
    count = lots.find_where(lot => not expires_before(lot, session.reopens_on)) else lots.size
    dated_prefix(portions, count, session.reopens_on)
    if count > 0 and packages_out(portions[..count]) < most {
      prove is_in_time(mix[..count], lots[..count], outlook, servings)
      prove not pace.is_urgent(min(mix[..count].sum(), servings) + 1, outlook, lots, at)
    }
  }
}

proof fn dated_prefix(portions: [Portion], count: Int, day: Date) {
  require 0 <= count <= portions.size
  require every at, portion in portions { expires_before(portion.stock, day) == (at < count) }
  claim portions.filter(portion => expires_before(portion.stock, day)) == portions[..count]
  claim pace.servings_expiring(rationed(portions), day)
    == pace.servings_in(rationed(portions)[..count])

  if count < portions.size { dated_prefix(portions[..portions.size - 1], count, day) }
}
