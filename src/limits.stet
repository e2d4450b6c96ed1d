// Turns the packages on a shelf into a limit for each size of household.

// There's a limit for households of 1 to 7 people, and one for 8 or more. Arrays that go by size
// start with one person.
pub const sizes = 8
type SizeIndex = Int where 0 <= it < sizes

// How many households of each size come to an opening.
pub data Crowd { by_size: [Size; sizes] } where by_size.sum() > 0

pub fn Crowd.households(self) -> Int { @by_size.sum() }

pub spec fn people_in(crowd: Crowd) -> Int {
  claim result > 0

  range_list(0, sizes).sum(at => (at + 1) * crowd.by_size[at])
}

pub fn Crowd.people(self) -> Int {
  claim result == people_in(self)
  claim result > 0

  var people = 0
  for at, households in @by_size { people += (at + 1) * households }
  people
}

pub type Limits { pub readonly by_size: [Size; sizes] }
  // A larger household never gets a lower limit than a smaller one.
  claim every at in 1..sizes { @by_size[at - 1] <= @by_size[at] }

// The packages that go if every household takes its limit.
pub spec fn taken(limits: [Size; sizes], crowd: Crowd) -> Int {
  range_list(0, sizes).sum(at => limits[at] * crowd.by_size[at])
}

pub fn Crowd.takes(self, limits: [Size; sizes]) -> Int {
  claim result == taken(limits, self)

  var packages = 0
  for at, households in @by_size { packages += limits[at] * households }
  packages
}

// Gives everyone the same number of packages per person. The rest go one at a time to the size of
// household that has the fewest per person, until there aren't enough for all of that size.
pub fn share_out(packages: Size, crowd: Crowd) -> Limits {
  // The last household of the day can still take its limit.
  claim taken(result.by_size, crowd) <= packages

  // Less than a package for each household is left over.
  claim packages - taken(result.by_size, crowd) < crowd.by_size.sum()

  // If there's a package for each household, none is sent away with nothing.
  claim if packages >= crowd.by_size.sum() { result.by_size[0] >= 1 }

  // Even a size of household that nobody expects isn't promised more than there is.
  claim every limit in result.by_size { limit <= packages }

  per_person = packages / crowd.people()
  var limits: [Size; sizes] = [0; sizes]
  for at in 0..sizes {
    invariant every done in 0..at { limits[done] == per_person * (done + 1) }

    limits[at] = per_person * (at + 1)
  }

  // So far, each person is given the same.
  prove taken(limits, crowd) == per_person * crowd.people()

  var spare = packages - per_person * crowd.people()
  loop {
    invariant spare >= 0 and taken(limits, crowd) + spare == packages
    invariant every at in 1..sizes { limits[at - 1] <= limits[at] }
    invariant limits[0] >= 1 or limits[sizes - 1] <= 1

    next = neediest(limits)
    if spare < crowd.by_size[next] { break }

    // A size that nobody expects uses up nothing, so it still gets its first package.
    if spare == 0 and limits[next] > 0 { break }

    limits[next] += 1
    spare -= crowd.by_size[next]
  }

  prove spare < crowd.by_size.sum()
  prove if limits[0] == 0 { packages < crowd.by_size.sum() }
  capped_at(packages, limits, crowd)
}

// Shares out a later section of a shelf, so as to even out the servings that each size of household
// has `so_far`. Each of its packages counts as `per_package` servings.
pub fn make_up(packages: Size, per_package: Size, so_far: [Size; sizes], crowd: Crowd) -> Limits {
  require per_package > 0
  claim taken(result.by_size, crowd) <= packages
  claim packages - taken(result.by_size, crowd) < crowd.by_size.sum()
  claim every limit in result.by_size { limit <= packages }

  var limits = head_start(packages, per_package, so_far, crowd)
  var servings = so_far, spare = packages - crowd.takes(limits)
  for at, limit in limits { servings[at] += limit * per_package }
  loop {
    invariant spare >= 0 and taken(limits, crowd) + spare == packages

    // A size can't pass a larger one, so any that have the same limit go up first.
    var next = neediest(servings)
    while next + 1 < sizes and limits[next + 1] == limits[next] { next += 1 }
    if spare == 0 or spare < crowd.by_size[next] { break }

    limits[next] += 1
    servings[next] += per_package
    spare -= crowd.by_size[next]
  }

  capped_at(packages, limits, crowd)
}

// From zero, `make_up` could take millions of turns. It would pass through the limits of each level
// that leaves a package over, so this searches for the highest such level.
fn head_start(
  packages: Size,
  per_package: Size,
  so_far: [Size; sizes],
  crowd: Crowd,
) -> [Size; sizes] {
  require per_package > 0
  claim taken(result, crowd) <= packages
  claim every at in 1..sizes { result[at - 1] <= result[at] }

  var step = 1
  while crowd.takes(to_reach(step, per_package, so_far)) < packages { step *= 2 }

  var best: [Size; sizes] = [0; sizes], level = 0
  while step > 0 {
    limits = to_reach(level + step, per_package, so_far)
    if crowd.takes(limits) < packages {
      best = limits
      level += step
    }

    step /= 2
  }

  best
}

// The lowest limits that bring every size of household up to `level` servings per person.
fn to_reach(level: Int, per_package: Size, so_far: [Size; sizes]) -> [Size; sizes] {
  require per_package > 0
  claim every at in 1..sizes { result[at - 1] <= result[at] }

  var limits: [Size; sizes] = [0; sizes], limit = 0
  for at, servings in so_far {
    limit = max(limit, (level * (at + 1) - servings).ceil_div(per_package))
    limits[at] = limit
  }

  limits
}

// This only lowers the limits of sizes that nobody expects.
fn capped_at(packages: Size, limits: [Size; sizes], crowd: Crowd) -> Limits {
  proved require every at in 1..sizes { limits[at - 1] <= limits[at] }
  proved require taken(limits, crowd) <= packages
  claim every at in 0..sizes { result.by_size[at] == min(limits[at], packages) }
  claim taken(result.by_size, crowd) == taken(limits, crowd)

  var capped: [Size; sizes] = [0; sizes]
  for at in 0..sizes {
    invariant every done in 0..at { capped[done] == min(limits[done], packages) }

    capped[at] = min(limits[at], packages)
  }

  prove every at in 0..sizes {
    capped[at] * crowd.by_size[at] == limits[at] * crowd.by_size[at]
  }

  Limits { by_size: capped }
}

// The size with the fewest packages, or servings, per person. A tie goes to the larger household.
fn neediest(amounts: [Size; sizes]) -> SizeIndex {
  claim every other in 0..sizes {
    amounts[result] * (other + 1) <= amounts[other] * (result + 1)
  }

  claim every other in result + 1..sizes {
    amounts[result] * (other + 1) < amounts[other] * (result + 1)
  }

  var best: SizeIndex = 0
  for at in 1..sizes {
    if amounts[at] * (best + 1) <= amounts[best] * (at + 1) { best = at }
  }

  best
}
