// The caps that save each later opening of the month its part (rule 14).
part of rules

pub spec fn servings_lasting(stock: [Stock], day: Date) -> Int {
  stock.sum(lot => if expires_before(lot, day) { 0 } else { lot.packages * lot.per_package })
}

pub spec fn packages_up_to(stock: [Stock], size: Int) -> Int {
  stock.sum(lot => if lot.per_package <= size { lot.packages } else { 0 })
}

// Today's part of the servings that would last to session `at`, with the likely donations.
pub spec fn cap_on_servings(rationing: Rationing, at: Int) -> Int {
  opaque

  require 0 <= at < rationing.outlook.sessions.size

  Rationing { outlook, lots, hopes, .. } = rationing
  supply = servings_lasting(lots, outlook.sessions[at].day) + servings_hoped(outlook, hopes, at)
  supply * people_by(outlook, 0) / people_by(outlook, at)
}

// Today's part, rounded up, of the packages of this size or smaller that would last to session
// `at`. Donations are expected in the shelf's mix of sizes.
pub spec fn cap_on_packages(rationing: Rationing, at: Int, size: Int) -> Int {
  opaque

  require 0 <= at < rationing.outlook.sessions.size

  Rationing { outlook, lots, hopes, .. } = rationing
  lasting = lots.filter(lot => not expires_before(lot, outlook.sessions[at].day))
  hoped = (servings_hoped(outlook, hopes, at) * packages_up_to(lots, size)).ceil_div(
    max(servings_in(lots), 1)
  )
  ((packages_up_to(lasting, size) + hoped) * people_by(outlook, 0)).ceil_div(people_by(outlook, at))
}

// What's put out of the food that would last to this day.
pub spec fn lasting_servings_out(portions: [Portion], day: Date) -> Int {
  portions.sum(each => if expires_before(each.stock, day) {
    0
  } else {
    each.put_out * each.stock.per_package
  })
}

// The packages of that food, of this size or smaller.
pub spec fn lasting_packages_out(portions: [Portion], day: Date, size: Int) -> Int {
  portions.sum(each => if expires_before(each.stock, day) or each.stock.per_package > size {
    0
  } else {
    each.put_out
  })
}

// Of the food that would last to a later opening of the month, no more than today's part is put
// out, in servings, or in packages of any size and smaller.
pub spec fn is_within_caps(portions: [Portion], rationing: Rationing) -> Bool {
  opaque
  outlook = rationing.outlook
  every at in 1..outlook.sessions.size {
    day = outlook.sessions[at].day
    if is_this_month(outlook, at) {
      lasting_servings_out(portions, day) <= cap_on_servings(rationing, at)
        and every lot in rationing.lots {
          lasting_packages_out(portions, day, lot.per_package)
            <= cap_on_packages(rationing, at, lot.per_package)
        }
    }
  }
}

// Beside what these portions put out, one more package of this lot would be over one of the caps.
pub spec fn is_capped(lot: Stock, portions: [Portion], rationing: Rationing) -> Bool {
  opaque
  outlook = rationing.outlook
  any at in 1..outlook.sessions.size {
    day = outlook.sessions[at].day
    is_too_much =
      lasting_servings_out(portions, day) + lot.per_package > cap_on_servings(rationing, at)
    is_too_many = any other in rationing.lots {
      other.per_package >= lot.per_package
        and lasting_packages_out(portions, day, other.per_package)
          >= cap_on_packages(rationing, at, other.per_package)
    }

    is_this_month(outlook, at) and not expires_before(lot, day) and (is_too_much or is_too_many)
  }
}
