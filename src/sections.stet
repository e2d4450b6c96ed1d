// Divides the food that's put out on a shelf into sections of like-sized packages, each with limits
// of its own.
import ./amounts { Spread }
import ./limits { Crowd, Limits, sizes }
import ./outlook { PerPackage }

// The packages of one food that are put out.
pub data Stack { food_id: Int, packages: Size, per_package: PerPackage } where packages > 0

// The stacks that share a section.
pub data Bin { stacks: List<Stack>, is_joined: Bool } where stacks.size > 0

pub data Section { bin: Bin, limits: Limits }

fn Bin.packages(self) -> Size { @stacks.sum(stack => stack.packages) }

// The servings in a package, rounded down.
fn Bin.average(self) -> Size {
  @stacks.sum(stack => stack.packages * stack.per_package) / @packages()
}

// Returns the sections with the largest packages first.
pub fn divide(stacks: [Stack], spread: Spread?, crowd: Crowd) -> List<Section> {
  var bins = sort_into_bins(stacks, spread)
  loop {
    sections = set_limits(bins, crowd)
    at = first_of_pair_to_join(sections, crowd) else return sections
    next = bins.remove(at + 1)
    bins[at].stacks.append(next.stacks)
    bins[at].is_joined = true
  }
}

// What each size of household may take from the whole shelf.
pub fn total_limits(sections: [Section]) -> [Size; sizes] {
  var total: [Size; sizes] = [0; sizes]
  for at in 0..sizes {
    total[at] = sections.sum(section => section.limits.by_size[at])
  }

  total
}

fn sort_into_bins(stacks: [Stack], spread: Spread?) -> List<Bin> {
  var bins = List<Bin>(), left = copy stacks
  while left.map(stack => stack.per_package).max() is some(largest) {
    alike = left.filter(stack => reaches(stack, largest, spread))
    left.retain(stack => not reaches(stack, largest, spread))
    bins.push(Bin { stacks: alike, is_joined: false })
  }

  bins
}

fn reaches(stack: Stack, largest: PerPackage, spread: Spread?) -> Bool {
  times = spread else return true
  stack.per_package * times >= largest
}

// The first section is shared out by packages, and each later one evens out the servings so far.
fn set_limits(bins: [Bin], crowd: Crowd) -> List<Section> {
  var sections = List<Section>(), servings: [Size; sizes] = [0; sizes]
  for at, bin in bins {
    (packages, average) = (bin.packages(), bin.average())
    given = if at == 0 {
      limits.share_out(packages, crowd)
    } else {
      limits.make_up(packages, average, servings, crowd)
    }

    for size, limit in given.by_size { servings[size] += limit * average }
    sections.push(Section { bin, limits: given })
  }

  sections
}

// Returns the position of the section that has to join the one after it, if there is one.
fn first_of_pair_to_join(sections: [Section], crowd: Crowd) -> Size? {
  if sections.size < 2 { return none }

  last_pair = sections.size - 2
  if sections.find_where(section => crowd.takes(section.limits.by_size) == 0) is some(unused) {
    return min(unused, last_pair)
  }

  if total_limits(sections).has(0) { last_pair } else { none }
}
