import ./samples { crowd_of }

// 10 households, of 28 people.
const ten = Crowd { by_size: [3, 2, 2, 1, 1, 1, 0, 0] }

// A section, with its foods' ids in order.
data Seen { foods: List<Int>, limits: [Size; sizes], is_joined: Bool = false }

fn seen(stacks: [Stack], spread: Spread?, crowd: Crowd = ten) -> List<Seen> {
  divide(stacks, spread, crowd).map(section => Seen {
    foods: section.bin.stacks.map(stack => stack.food_id).sorted(),
    limits: section.limits.by_size,
    is_joined: section.bin.is_joined,
  })
}

// Each food is its packages, and the hundredths of a serving in each. Their ids count from 1.
fn stacks_of(foods: [(Int, Int)]) -> List<Stack> {
  List.filled_by(foods.size, at => Stack {
    food_id: at + 1,
    packages: foods[at].0,
    per_package: foods[at].1,
  })
}

test "a shelf with nothing put out has no sections" {
  expect seen([], none).is_empty() and seen([], 3).is_empty()
}

test "a section takes the foods that reach its largest, and not those that reach its smallest" {
  stacks = stacks_of([(50, 299), (50, 900), (50, 300), (50, 100), (50, 99)])
  expect seen(stacks, 3).map(section => section.foods) == [[2, 3], [1, 4], [5]]
  expect seen(stacks, none).map(section => section.foods) == [[1, 2, 3, 4, 5]]
}

test "a section that serves nobody joins the next, or the one before if it's last" {
  couples = Crowd { by_size: [0, 10, 0, 0, 0, 0, 0, 0] }
  middle = seen(stacks_of([(10, 900), (9, 300), (10, 100)]), 2, couples)
  expect middle.map(section => (section.foods, section.is_joined)) == [([1], false), ([2, 3], true)]

  last = seen(stacks_of([(10, 900), (10, 300), (9, 100)]), 2, couples)
  expect last.map(section => (section.foods, section.is_joined)) == [([1], false), ([2, 3], true)]
}

test "sections join for a size of household that gets nothing, even if it isn't expected" {
  stacks = stacks_of([(2, 900), (2, 100)])
  crowd = Crowd { by_size: [0, 0, 0, 2, 0, 0, 0, 1] }
  expect seen(stacks, 2, crowd)
    == [Seen { foods: [1, 2], limits: [1, 1, 1, 1, 1, 1, 1, 2], is_joined: true }]
}

// ## A slow model, from the rules' own words

fn slow_sections(stacks: [Stack], spread: Spread?, crowd: Crowd) -> List<Seen> {
  var groups = List<(List<Stack>, Bool)>()
  for stack in stacks.sorted_by(each => -each.per_package) {
    is_first = groups.is_empty()
      or spread is some(times)
        and stack.per_package * times < groups[groups.size - 1].0[0].per_package
    if is_first { groups.push(([], false)) }
    groups[groups.size - 1].0.push(stack)
  }

  loop {
    var found = List<Seen>(), averages = List<Int>()
    for (foods, is_joined) in groups {
      packages = foods.sum(food => food.packages)
      averages.push(foods.sum(food => food.packages * food.per_package) / packages)
      given = if found.is_empty() {
        limits.share_out(packages, crowd).by_size
      } else {
        slow_limits(packages, found.map(each => each.limits), averages, crowd)
      }

      found.push(Seen { foods: foods.map(food => food.food_id).sorted(), limits: given, is_joined })
    }

    if found.size < 2 { return found }
    var first = found.size - 2
    if found.find_where(each => wanted(each.limits, crowd) == 0) is some(unused) {
      if unused < found.size - 1 { first = unused }
    } else if every_size.all(at => found.any(each => each.limits[at] > 0)) {
      return found
    }

    groups[first] = (groups[first].0 + groups[first + 1].0, true)
    _ = groups.remove(first + 1)
  }
}

const every_size = [0, 1, 2, 3, 4, 5, 6, 7]

fn wanted(given: [Size; sizes], crowd: Crowd) -> Int {
  every_size.sum(at => given[at] * crowd.by_size[at])
}

// `averages` has one for each earlier section, and then this one's.
fn slow_limits(
  packages: Int,
  earlier: [[Size; sizes]],
  averages: [Int],
  crowd: Crowd,
) -> [Size; sizes] {
  var given: [Size; sizes] = [0; sizes]
  loop {
    // 840 can be divided by every size.
    per_person = every_size.map(at => {
      var servings = given[at] * averages[earlier.size]
      for section, its_limits in earlier { servings += its_limits[at] * averages[section] }
      servings * 840 / (at + 1)
    })

    fewest = per_person.find_last_where(each => each == per_person.min()) else never
    raised = given.find_last_where(limit => limit == given[fewest]) else never
    left = packages - wanted(given, crowd)
    if left == 0 or left < crowd.by_size[raised] { break }
    given[raised] += 1
  }

  for edit limit in given { limit = min(limit, packages) }
  given
}

// ## Drawn shelves

// Round sizes make ties, and small counts make sections join.
const round_sizes = [1, 50, 100, 200, 300, 350, 800, 1400, 2000, 10_000]

data Drawn { packages: u8, is_scarce: Bool, size: u16, is_round: Bool }
type Foods = List<Drawn> where it.size <= 8

fn drawn_stacks(foods: Foods) -> List<Stack> {
  stacks_of(
    foods.map(
      food => (
        1 + Int(if food.is_scarce { food.packages % 6 } else { food.packages }),
        if food.is_round {
          round_sizes[Int(food.size) % round_sizes.size]
        } else {
          Int(food.size) + 1
        },
      )
    )
  )
}

fn drawn_crowd(counts: [u8; sizes], most: u8) -> Crowd? {
  var few = counts
  for edit count in few { count %= most % 8 + 2 }
  crowd_of(few)
}

test "the sections are the slow model's" (
  foods: Foods,
  spread: Spread?,
  counts: [u8; sizes],
  most: u8,
) {
  (stacks, crowd) = (drawn_stacks(foods), drawn_crowd(counts, most) else return)
  expect seen(stacks, spread, crowd) == slow_sections(stacks, spread, crowd)
}

// Small amounts land exactly on a level, where a head start is likeliest to go too far.
test "a later section's limits are the slow model's, whatever came before" (
  packages: u8,
  per_package: u8,
  earlier: [u8; sizes],
  counts: [u8; sizes],
  most: u8,
) {
  crowd = drawn_crowd(counts, most) else return
  var so_far: [Size; sizes] = [0; sizes]
  for at, servings in earlier { so_far[at] = Size(servings) }

  average = Size(per_package % 12) + 1
  expect limits.make_up(Size(packages), average, so_far, crowd).by_size
    == slow_limits(Int(packages), [so_far], [1, average], crowd)
}

// Rules 1, 3, 10 and 11, from the families' side.
test "in a line of families who choose the largest, each gets its limits, and a like share" (
  foods: Foods,
  spread: Spread,
  counts: [u8; sizes],
  most: u8,
) {
  (stacks, crowd) = (drawn_stacks(foods), drawn_crowd(counts, most) else return)
  sections = divide(stacks, spread, crowd)
  var on_shelf = sections.map(section => {
    section.bin.stacks.flat_map(stack => List.filled(stack.packages, stack.per_package)).sorted()
  })

  whole = limits.share_out(stacks.sum(stack => stack.packages), crowd)
  for at, households in crowd.by_size {
    expect whole.by_size[at] == 0 or sections.any(section => section.limits.by_size[at] > 0)

    var bags = List.filled(households, 0)
    for edit bag in bags {
      for place, section in sections {
        for _ in 0..section.limits.by_size[at] {
          bag += on_shelf[place].pop() else panic("the section ran out")
        }
      }
    }

    if sections.any(section => section.bin.is_joined) { continue }
    expect (bags.max() else 0) <= spread * (bags.min() else 0)
  }
}
