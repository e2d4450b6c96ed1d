// Divides the food that's put out on a shelf into sections of like-sized packages, each with limits
// of its own.
import ./amounts { Spread }
import ./limits { Crowd, Limits, sizes }
import ./outlook { PerPackage }

// The packages of one food that are put out.
pub data Stack { food_id: Int, packages: Size, per_package: PerPackage } where packages > 0

// The stacks that share a section.
pub data Bin { stacks: List<Stack>, is_joined: Bool } where stacks.size > 0

pub data Section { bin: Bin, limits: Limits }

fn Bin.packages(self) -> Size { @stacks.sum(stack => stack.packages) }

// The servings in a package, rounded down.
fn Bin.average(self) -> Size {
  @stacks.sum(stack => stack.packages * stack.per_package) / @packages()
}

pub spec fn packages_in(stacks: [Stack]) -> Int { stacks.sum(stack => stack.packages) }

// There's enough for every expected household to take its limit, and less than a package for each
// is left over. Even a size that nobody expects isn't promised more than there is.
pub spec fn is_shared_out(given: [Size; sizes], packages: Int, crowd: Crowd) -> Bool {
  limits.taken(given, crowd) <= packages < limits.taken(given, crowd) + crowd.by_size.sum()
    and every limit in given { limit <= packages }
}

// No package holds more than the spread times another's servings, unless the bin was joined.
pub spec fn is_within(bin: Bin, spread: Spread?) -> Bool {
  if spread is some(times) and not bin.is_joined {
    every a in bin.stacks {
      every b in bin.stacks { a.per_package <= times * b.per_package }
    }
  } else {
    true
  }
}

// Returns the sections with the largest packages first.
pub fn divide(stacks: [Stack], spread: Spread?, crowd: Crowd) -> List<Section> {
  claim is_permutation(result.flat_map(section => section.bin.stacks), stacks)
  claim every section in result {
    is_shared_out(section.limits.by_size, packages_in(section.bin.stacks), crowd)
      and is_within(section.bin, spread)
  }

  // A shelf is either shared out as a whole, or gives every size of household something.
  claim if spread is none { result.size <= 1 }
  claim every packages: Size {
    if result.size == 1 and packages == packages_in(stacks) {
      result[0].limits == limits.share_out(packages, crowd)
    }
  }

  claim if result.size == 1 and packages_in(stacks) >= crowd.by_size.sum() {
    result[0].limits.by_size[0] >= 1
  }

  claim result.size <= 1
    or every at in 0..sizes { result.sum(section => section.limits.by_size[at]) > 0 }

  var bins = sort_into_bins(stacks, spread)
  loop {
    invariant is_permutation(bins.flat_map(bin => bin.stacks), stacks)
    invariant every bin in bins { is_within(bin, spread) }
    invariant spread is not none or bins.size <= 1

    sections = set_limits(bins, crowd)
    proof flat_map_same(sections, section => section.bin.stacks, bins, bin => bin.stacks)
    at = first_of_pair_to_join(sections, crowd) else return sections
    join_next(edit bins, at)
  }
}

fn join_next(edit bins: List<Bin>, at: Size) {
  require at + 1 < bins.size
  claim bins.flat_map(bin => bin.stacks) == (old bins).flat_map(bin => bin.stacks)
  claim every bin in bins { bin.is_joined or (old bins).has(bin) }

  spec (before, pair, after) = (bins[..at], bins[at..at + 2], bins[at + 2..])
  prove bins == before + [pair[0]] + [pair[1]] + after
  next = bins.remove(at + 1)
  bins[at].stacks.append(next.stacks)
  bins[at].is_joined = true
  prove bins == before + [bins[at]] + after
}

// What each size of household may take from the whole shelf.
pub fn total_limits(sections: [Section]) -> [Size; sizes] {
  claim every at in 0..sizes {
    result[at] == sections.sum(section => section.limits.by_size[at])
  }

  var total: [Size; sizes] = [0; sizes]
  for at in 0..sizes {
    total[at] = sections.sum(section => section.limits.by_size[at])
  }

  total
}

fn sort_into_bins(stacks: [Stack], spread: Spread?) -> List<Bin> {
  claim is_permutation(result.flat_map(bin => bin.stacks), stacks)
  claim every bin in result { is_within(bin, spread) }
  claim if spread is none { result.size <= 1 }

  var bins = List<Bin>(), left = copy stacks
  while left.map(stack => stack.per_package).max() is some(largest) {
    invariant is_permutation(bins.flat_map(bin => bin.stacks) + left, stacks)
    invariant spread is not none or bins.is_empty() or (bins.size == 1 and left.is_empty())

    alike = left.filter(stack => reaches(stack, largest, spread))
    left.retain(stack => not reaches(stack, largest, spread))
    bins.push(Bin { stacks: alike, is_joined: false })
  }

  bins
}

fn reaches(stack: Stack, largest: PerPackage, spread: Spread?) -> Bool {
  times = spread else return true
  stack.per_package * times >= largest
}

// The first section is shared out by packages, and each later one evens out the servings so far.
fn set_limits(bins: [Bin], crowd: Crowd) -> List<Section> {
  claim result.map(section => section.bin) == bins
  claim every section in result {
    is_shared_out(section.limits.by_size, packages_in(section.bin.stacks), crowd)
  }

  claim if bins.size > 0 {
    result[0].limits == limits.share_out(packages_in(bins[0].stacks), crowd)
  }

  claim if bins.size > 0 and packages_in(bins[0].stacks) >= crowd.by_size.sum() {
    result[0].limits.by_size[0] >= 1
  }

  var sections = List<Section>(), servings: [Size; sizes] = [0; sizes]
  for at, bin in bins {
    (packages, average) = (bin.packages(), bin.average())
    given = if at == 0 {
      limits.share_out(packages, crowd)
    } else {
      limits.make_up(packages, average, servings, crowd)
    }

    for size, limit in given.by_size { servings[size] += limit * average }
    sections.push(Section { bin, limits: given })
  }

  sections
}

// Returns the position of the section that has to join the one after it, if there is one.
fn first_of_pair_to_join(sections: [Section], crowd: Crowd) -> Size? {
  if sections.size < 2 { return none }

  last_pair = sections.size - 2
  if sections.find_where(section => crowd.takes(section.limits.by_size) == 0) is some(unused) {
    return min(unused, last_pair)
  }

  if total_limits(sections).has(0) { last_pair } else { none }
}
