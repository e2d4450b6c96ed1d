// What a shelf's plan has to do. Where a rule takes a Rationing, that's of the same portions.
part of rules

pub spec fn rationed(portions: [Portion]) -> [Stock] { portions.map(portion => portion.rationed()) }

pub spec fn servings_out(portions: [Portion]) -> Int {
  portions.sum(portion => portion.put_out * portion.stock.per_package)
}

pub spec fn servings_held(portions: [Portion]) -> Int {
  portions.sum(portion => portion.held_back * portion.stock.per_package)
}

// What's put out is within the pace, and no package is held back that the pace has room for, unless
// it would be over a cap, or the later openings can't spare that much.
pub spec fn keeps_pace(portions: [Portion], rationing: Rationing) -> Bool {
  opaque
  out = servings_out(portions)
  allows(out, rationing) and every portion in portions {
    more = out + portion.stock.per_package
    if portion.held_back > 0 and not is_capped(portion.stock, portions, rationing) {
      not allows(more, rationing) or any other in portions {
        (other == portion or other.put_out > 0) and not may_go(other.stock, more, rationing)
      }
    }
  }
}

// Each package that's put out either leaves the month's later openings enough, or would spoil.
pub spec fn spares_later_openings(portions: [Portion], rationing: Rationing) -> Bool {
  opaque
  out = servings_out(portions)
  every portion in portions {
    portion.put_out == 0 or may_go(portion.stock, out, rationing)
  }
}

// Food is free only if this is its last chance, or if what isn't free already gives everyone a full
// share until it expires. So food that outlasts the month ahead never is.
pub spec fn frees_only_surplus(portions: [Portion], outlook: Outlook, full_share: Int) -> Bool {
  opaque
  every portion in portions {
    portion.free == 0 or any at, session in outlook.sessions {
      kept = servings_expiring(rationed(portions), session.reopens_on)
      expires_before(portion.stock, session.reopens_on)
        and (at == 0 or kept >= full_share * people_by(outlook, at))
    }
  }
}

// Of the food that will expire, no whole package is kept beyond what full shares would use in time.
pub spec fn frees_all_surplus(portions: [Portion], outlook: Outlook, full_share: Int) -> Bool {
  opaque
  every at, session in outlook.sessions {
    kept = servings_expiring(rationed(portions), session.reopens_on)
    excess = kept - full_share * people_by(outlook, at)
    excess <= 0 or any portion in portions {
      expires_before(portion.stock, session.reopens_on) and excess < portion.stock.per_package
    }
  }
}

// Whatever expires before a session is put out now, to within a package, at a pace that would use
// it all in time, or else as far as the caps allow. Food that keeps never takes its place.
pub spec fn dated_food_goes_out(portions: [Portion], rationing: Rationing) -> Bool {
  every at in 0..rationing.outlook.sessions.size { is_in_time(portions, rationing, at) }
}

pub spec fn is_in_time(portions: [Portion], rationing: Rationing, at: Int) -> Bool {
  opaque

  require 0 <= at < rationing.outlook.sessions.size

  dated =
    portions.filter(each => expires_before(each.stock, rationing.outlook.sessions[at].reopens_on))
  is_all_that_may_go = every portion in dated {
    portion.held_back == 0 or is_capped(portion.stock, dated, rationing)
  }

  is_all_that_may_go or any portion in dated {
    not is_urgent(servings_out(dated) + portion.stock.per_package, rationing, at)
  }
}
