// The caps that save each later opening of the month its part (rule 14).
part of rules

pub spec fn servings_lasting(stock: [Stock], day: Date) -> Int {
  stock.sum(lot => if expires_before(lot, day) { 0 } else { lot.packages * lot.per_package })
}

pub spec fn packages_up_to(stock: [Stock], size: Int) -> Int {
  stock.sum(lot => if lot.per_package <= size { lot.packages } else { 0 })
}

// Today's part of the servings that would last to session `at`, with the likely donations.
pub spec fn cap_on_servings(outlook: Outlook, stock: [Stock], hopes: [Hope], at: Int) -> Int {
  opaque

  require 0 <= at < outlook.sessions.size

  supply = servings_lasting(stock, outlook.sessions[at].day) + servings_hoped(outlook, hopes, at)
  supply * people_by(outlook, 0) / people_by(outlook, at)
}

// Today's part, rounded up, of the packages of this size or smaller that would last to session
// `at`. Donations are expected in the shelf's mix of sizes.
pub spec fn cap_on_packages(
  outlook: Outlook,
  stock: [Stock],
  hopes: [Hope],
  at: Int,
  size: Int,
) -> Int {
  opaque

  require 0 <= at < outlook.sessions.size

  lasting = stock.filter(lot => not expires_before(lot, outlook.sessions[at].day))
  hoped = (servings_hoped(outlook, hopes, at) * packages_up_to(stock, size)).ceil_div(
    max(servings_in(stock), 1)
  )
  ((packages_up_to(lasting, size) + hoped) * people_by(outlook, 0)).ceil_div(people_by(outlook, at))
}

// What's put out of the food that would last to this day.
pub spec fn lasting_servings_out(portions: [Portion], day: Date) -> Int {
  portions.sum(each => if expires_before(each.stock, day) {
    0
  } else {
    each.put_out * each.stock.per_package
  })
}

// The packages of that food, of this size or smaller.
pub spec fn lasting_packages_out(portions: [Portion], day: Date, size: Int) -> Int {
  portions.sum(each => if expires_before(each.stock, day) or each.stock.per_package > size {
    0
  } else {
    each.put_out
  })
}

// Of the food that would last to a later opening of the month, no more than today's part is put
// out, in servings, or in packages of any size and smaller.
pub spec fn is_within_caps(portions: [Portion], outlook: Outlook, hopes: [Hope]) -> Bool {
  opaque
  stock = rationed(portions)
  every at in 1..outlook.sessions.size {
    day = outlook.sessions[at].day
    if is_this_month(outlook, at) {
      lasting_servings_out(portions, day) <= cap_on_servings(outlook, stock, hopes, at)
        and every lot in stock {
          lasting_packages_out(portions, day, lot.per_package)
            <= cap_on_packages(outlook, stock, hopes, at, lot.per_package)
        }
    }
  }
}

// Beside what these portions put out, one more package of this lot would be over one of the caps.
pub spec fn is_capped(
  lot: Stock,
  portions: [Portion],
  outlook: Outlook,
  stock: [Stock],
  hopes: [Hope],
) -> Bool {
  opaque
  any at in 1..outlook.sessions.size {
    day = outlook.sessions[at].day
    is_too_much = lasting_servings_out(portions, day) + lot.per_package
      > cap_on_servings(outlook, stock, hopes, at)
    is_too_many = any other in stock {
      other.per_package >= lot.per_package
        and lasting_packages_out(portions, day, other.per_package)
          >= cap_on_packages(outlook, stock, hopes, at, other.per_package)
    }

    is_this_month(outlook, at) and not expires_before(lot, day) and (is_too_much or is_too_many)
  }
}
