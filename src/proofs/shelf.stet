// The steps behind the claims in shelf.stet.
part of shelf

// Whatever the day, the lots that expire before it come first.
spec fn is_soonest_first(lots: [Stock]) -> Bool {
  every later in 0..lots.size {
    every at in 0..later {
      if lots[later].use_by is some(last) { lots[at].use_by is some(sooner) and sooner <= last }
    }
  }
}

// ## Free food

spec fn is_worth_keeping(
  kept: Int,
  outlook: Outlook,
  lot: Stock,
  ahead: Int,
  full_share: Int,
) -> Bool {
  total = ahead + kept * lot.per_package
  is_enough = kept == lot.packages or any at, session in outlook.sessions {
    expires_before(lot, session.reopens_on)
      and (at == 0 or total >= full_share * pace.people_by(outlook, at))
  }

  is_enough and every at, session in outlook.sessions {
    if kept > 0 and expires_before(lot, session.reopens_on) {
      total - lot.per_package < full_share * pace.people_by(outlook, at)
    }
  }
}

proof fn one_more_portion(done: [Portion], next: Portion, outlook: Outlook, full_share: Int) {
  spec (before, after) = (rationed(done), rationed(done + [next]))
  spec kept = next.stock.packages - next.free

  require every portion in done {
    if next.stock.use_by is some(last) { portion.stock.use_by is some(sooner) and sooner <= last }
  }

  require is_worth_keeping(kept, outlook, next.stock, pace.servings_in(before), full_share)
  require frees_only_surplus(done, outlook, full_share),
    frees_all_surplus(done, outlook, full_share)

  claim frees_only_surplus(done + [next], outlook, full_share)
  claim frees_all_surplus(done + [next], outlook, full_share)
  claim pace.servings_in(after) == pace.servings_in(before) + kept * next.stock.per_package

  prove after == before + [next.rationed()]
  prove pace.servings_in(after) == pace.servings_in(before) + kept * next.stock.per_package

  // Whenever the new lot has expired, so have all the others.
  prove every session in outlook.sessions {
    pace.servings_expiring(after, session.reopens_on)
      == if expires_before(next.stock, session.reopens_on) {
        pace.servings_in(after)
      } else {
        pace.servings_expiring(before, session.reopens_on)
      }
  }

  prove every session in outlook.sessions {
    if expires_before(next.stock, session.reopens_on) {
      pace.servings_expiring(before, session.reopens_on) == pace.servings_in(before)
    }
  }
}

proof fn same_food_is_free(before: [Portion], after: [Portion], outlook: Outlook, full_share: Int) {
  require is_permutation(after, before)
  require frees_only_surplus(before, outlook, full_share),
    frees_all_surplus(before, outlook, full_share)
  claim frees_only_surplus(after, outlook, full_share)
  claim frees_all_surplus(after, outlook, full_share)
}

// ## Dated food

spec fn lasts_no_longer(lot: Stock, other: Stock, sessions: [Session]) -> Bool {
  every session in sessions {
    if expires_before(other, session.reopens_on) { expires_before(lot, session.reopens_on) }
  }
}

spec fn is_in_turn(portions: [Portion], outlook: Outlook) -> Bool {
  every later in 0..portions.size {
    every at in 0..later {
      lasts_no_longer(portions[at].stock, portions[later].stock, outlook.sessions)
    }
  }
}
