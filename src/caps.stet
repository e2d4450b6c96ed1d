// Saves each later opening of the month its part of the food that would last to it. Limits count
// packages, so it needs its part of the small ones too, and not just of the servings.
import time { Date }
import ./outlook { Hope, Outlook, PerPackage, Stock, part_for }

// What may still go out, of the food that would last to one opening.
pub data Cap {
  day: Date,
  servings: Size,
  packages: List<Size>,      // For each of the shelf's sizes, of that size or smaller.
  is_current: Bool = false,  // The latest lot would last to it.
}

// A shelf can have thousands of lots and sizes, so it's too slow to charge each lot's packages to
// every cap. They add up in `taken`, which comes off the current caps when a lot is under others.
pub type Caps {
  pub readonly sizes: List<PerPackage>,
  pub readonly each: List<Cap>,
  pub readonly taken: List<Size>,
  tightest: List<Size?>,  // The fewest packages of any cap that's current.
}

pub fn Caps.new(outlook: Outlook, stock: [Stock], hopes: [Hope]) -> Caps {
  smallest_first = stock.sorted_by(lot => lot.per_package)
  var sizes = smallest_first.map(lot => lot.per_package)
  sizes.dedup()

  var each = List<Cap>()
  for at in 1..outlook.sessions.size {
    if outlook.is_this_month(at) {
      each.push(cap_for(at, outlook, smallest_first, hopes, sizes))
    }
  }

  Caps { sizes, each, taken: List.filled(sizes.size, 0), tightest: List.filled(sizes.size, none) }
}

// Today's part of what would last to a session. Donations are expected in the shelf's mix of sizes.
fn cap_for(
  at: Size,
  outlook: Outlook,
  smallest_first: [Stock],
  hopes: [Hope],
  sizes: [PerPackage],
) -> Cap {
  require at < outlook.sessions.size

  day = outlook.sessions[at].day
  lasting = smallest_first.filter(lot => lot.is_good_on(day))
  (hoped, on_shelf) = (outlook.hoped_by(at, hopes), smallest_first.sum(lot => lot.servings()))
  (here, will_last) = (packages_up_to(sizes, smallest_first), packages_up_to(sizes, lasting))
  (today, people) = (outlook.people_through(0), outlook.people_through(at))
  packages = List.filled_by(sizes.size, size => {
    to_come = hoped.mul_div(here[size], max(on_shelf, 1), :ceiling)
      else panic("a package holds at least a hundredth of a serving")
    outlook.first_part(will_last[size] + to_come, at)
  })

  Cap {
    day,
    servings: part_for(today, people, lasting.sum(lot => lot.servings()) + hoped),
    packages,
  }
}

// For each of the sizes, which are in order, the packages of that size or smaller.
fn packages_up_to(sizes: [PerPackage], smallest_first: [Stock]) -> List<Size> {
  var totals = List<Size>(), total: Size = 0, counted: Size = 0
  for size in sizes {
    while counted < smallest_first.size and smallest_first[counted].per_package <= size {
      total += smallest_first[counted].packages
      counted += 1
    }

    totals.push(total)
  }

  totals
}

// The packages of the size at `at`, or smaller, that a cap still has room for.
pub fn Caps.packages_left(self, cap: Cap, at: Size) -> Size {
  cap.packages[at] - if cap.is_current { @taken[at] } else { 0 }
}

// How many of these servings the caps have room for, if they come from the lots in proportion. No
// lot expires before the first.
pub fn Caps.room_in_proportion(self, lots: [Stock], servings: Size) -> Size {
  require lots.size > 0

  (packages, all) = (lots.sum(lot => lot.packages), lots.sum(lot => lot.servings()))
  largest = lots.map(lot => lot.per_package).max() else never
  at = @sizes.find(largest) else panic("the lots are the shelf's")
  var room = servings
  for cap in @each {
    if not lots[0].is_good_on(cap.day) { continue }
    room = min(room, cap.servings)
    left = @packages_left(cap, at)
    if left < packages { room = min(room, part_for(left, packages, all)) }
  }

  room
}

// Lets out as many of the `wanted` packages of a lot as the caps have room for, and returns that.
pub fn Caps.admit(edit self, lot: Stock, wanted: Size) -> Size {
  if wanted == 0 { return 0 }
  if @each.any(cap => cap.is_current != lot.is_good_on(cap.day)) { @turn_to(lot) }

  packages = @room_for(lot.per_package, wanted)
  if packages > 0 { @charge(lot.per_package, packages) }
  packages
}

// Settles what has been taken, and makes current the caps that this lot is under.
fn Caps.turn_to(edit self, lot: Stock) {
  count = @sizes.size
  each = @each.map(cap => Cap {
    day: cap.day,
    servings: cap.servings,
    packages: List.filled_by(count, at => @packages_left(cap, at)),
    is_current: lot.is_good_on(cap.day),
  })

  current = each.filter(cap => cap.is_current)
  tightest = List.filled_by(count, at => current.map(cap => cap.packages[at]).min())
  self = Caps { sizes: @sizes, each, taken: List.filled(count, 0), tightest }
}

fn Caps.room_for(self, per_package: PerPackage, wanted: Size) -> Size {
  var packages = wanted
  for cap in @each {
    if cap.is_current { packages = min(packages, cap.servings / per_package) }
  }

  for at, size in @sizes {
    if size >= per_package and @tightest[at] is some(most) {
      packages = min(packages, most - @taken[at])
    }
  }

  packages
}

fn Caps.charge(edit self, per_package: PerPackage, packages: Size) {
  for edit cap in @each {
    if cap.is_current { cap.servings -= packages * per_package }
  }

  for at, size in @sizes {
    if size >= per_package { @taken[at] += packages }
  }
}
