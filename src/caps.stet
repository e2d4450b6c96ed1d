// Saves each later opening of the month its part of the food that would last to it. Limits count
// packages, so it needs its part of the small ones too, and not just of the servings.
part proofs/caps

import time { Date }
import ./outlook { PerPackage, Stock, part_for }
import ./rationing { Rationing }
import ./rules { expires_before }

// What may still go out, of the food that would last to one opening.
pub data Cap {
  session: Size,
  day: Date,
  servings: Size,
  packages: List<Size>,      // For each of the shelf's sizes, of that size or smaller.
  is_current: Bool = false,  // The latest lot would last to it.
}

// A shelf can have thousands of lots and sizes, so it's too slow to charge each lot's packages to
// every cap. They add up in `taken`, which comes off the current caps when a lot is under others.
pub type Caps {
  pub readonly sizes: List<PerPackage>,
  pub readonly each: List<Cap>,
  pub readonly taken: List<Size>,
  tightest: List<Size?>,  // The fewest packages of any cap that's current.
}
  claim @taken.size == @sizes.size and @tightest.size == @sizes.size
  claim every cap in @each { cap.packages.size == @sizes.size }
  claim every at in 0..@sizes.size {
    every cap in @each {
      if cap.is_current {
        @tightest[at] is some(most) and @taken[at] <= most <= cap.packages[at]
      }
    }
  }

  claim every at in 0..@sizes.size {
    if @tightest[at] is some(most) {
      any cap in @each { cap.is_current and cap.packages[at] == most }
    }
  }

// The packages of the size at `at`, or smaller, that a cap still has room for.
pub spec fn Caps.left(self, cap: Cap, at: Int) -> Int {
  require 0 <= at < cap.packages.size and at < @taken.size

  cap.packages[at] - if cap.is_current { @taken[at] } else { 0 }
}

// It has a cap for each later session of the month, and just the stock's sizes.
pub spec fn Caps.is_for(self, rationing: Rationing) -> Bool {
  outlook = rationing.outlook
  (every cap in @each {
    1 <= cap.session < outlook.sessions.size
      and rules.is_this_month(outlook, cap.session)
      and cap.day == outlook.sessions[cap.session].day
  })
    and (every at in 1..outlook.sessions.size {
      if rules.is_this_month(outlook, at) {
        any cap in @each { cap.session == at }
      }
    })
    and (every lot in rationing.lots { @sizes.has(lot.per_package) })
    and every size in @sizes {
      any lot in rationing.lots { lot.per_package == size }
    }
}

// Nothing has come off this cap yet.
pub spec fn is_whole(cap: Cap, rationing: Rationing, sizes: [PerPackage]) -> Bool {
  1 <= cap.session < rationing.outlook.sessions.size
    and cap.day == rationing.outlook.sessions[cap.session].day
    and not cap.is_current
    and cap.servings == rules.cap_on_servings(rationing, cap.session)
    and cap.packages.size == sizes.size
    and every at, size in sizes {
      cap.packages[at] == rules.cap_on_packages(rationing, cap.session, size)
    }
}

// It's what `before` was, less these packages of a lot.
pub spec fn Caps.is_after(self, before: Caps, lot: Stock, packages: Int) -> Bool {
  @sizes == before.sizes and @each.size == before.each.size and every number, cap in @each {
    was = before.each[number]
    counted = if expires_before(lot, cap.day) { 0 } else { packages }
    cap.session == was.session
      and cap.day == was.day
      and cap.servings == was.servings - counted * lot.per_package
      and every at, size in @sizes {
        @left(cap, at) == before.left(was, at) - if size >= lot.per_package { counted } else { 0 }
      }
  }
}

// Some cap has no room for this many packages of a lot.
pub spec fn Caps.refuses(self, lot: Stock, packages: Int) -> Bool {
  any cap in @each {
    not expires_before(lot, cap.day)
      and (cap.servings < packages * lot.per_package
        or any at, size in @sizes { size >= lot.per_package and @left(cap, at) < packages })
  }
}

pub fn Caps.new(rationing: Rationing) -> Caps {
  claim result.is_for(rationing)
  claim every cap in result.each { is_whole(cap, rationing, result.sizes) }

  outlook = rationing.outlook
  smallest_first = rationing.lots.sorted_by(lot => lot.per_package)
  var sizes = smallest_first.map(lot => lot.per_package)
  sizes.dedup()

  var each = List<Cap>()
  for at in 1..outlook.sessions.size {
    invariant every cap in each {
      is_whole(cap, rationing, sizes) and rules.is_this_month(outlook, cap.session)
    }

    invariant every done in 1..at {
      if rules.is_this_month(outlook, done) {
        any cap in each { cap.session == done }
      }
    }

    if outlook.is_this_month(at) { each.push(cap_for(at, rationing, smallest_first, sizes)) }
  }

  Caps { sizes, each, taken: List.filled(sizes.size, 0), tightest: List.filled(sizes.size, none) }
}

// Today's part of what would last to a session. Donations are expected in the shelf's mix of sizes.
fn cap_for(at: Size, rationing: Rationing, smallest_first: [Stock], sizes: [PerPackage]) -> Cap {
  require 1 <= at < rationing.outlook.sessions.size
  proved require sizes.is_sorted() and is_smallest_first(smallest_first)
  proved require is_permutation(smallest_first, rationing.lots)
  claim result.session == at and is_whole(result, rationing, sizes)

  Rationing { outlook, hopes, .. } = rationing
  day = outlook.sessions[at].day
  lasting = smallest_first.filter(lot => lot.is_good_on(day))
  (hoped, on_shelf) = (outlook.hoped_by(at, hopes), smallest_first.sum(lot => lot.servings()))
  (here, will_last) = (packages_up_to(sizes, smallest_first), packages_up_to(sizes, lasting))
  proof order_is_ignored(smallest_first, rationing.lots, day)
  prove on_shelf == rules.servings_in(smallest_first)
  prove lasting == smallest_first.filter(lot => not expires_before(lot, day))
  var packages = List<Size>()
  for size in 0..sizes.size {
    invariant packages.size == size
    invariant every done in 0..size {
      packages[done] == rules.cap_on_packages(rationing, at, sizes[done])
    }

    to_come = hoped.mul_div(here[size], max(on_shelf, 1), :ceiling)
      else panic("a package holds at least a hundredth of a serving")
    part = outlook.first_part(will_last[size] + to_come, at)
    prove to_come == (hoped * here[size]).ceil_div(max(on_shelf, 1))
    prove part == ((will_last[size] + to_come) * rules.people_by(outlook, 0)).ceil_div(
      rules.people_by(outlook, at)
    )
    packages.push(part)
  }

  supply = lasting.sum(lot => lot.servings()) + hoped
  servings = part_for(outlook.people_through(0), outlook.people_through(at), supply)
  prove supply == rules.servings_lasting(smallest_first, day) + hoped
  prove servings == supply * rules.people_by(outlook, 0) / rules.people_by(outlook, at)
  Cap { session: at, day, servings, packages }
}

// For each of the sizes, the packages of that size or smaller.
fn packages_up_to(sizes: [PerPackage], smallest_first: [Stock]) -> List<Size> {
  proved require sizes.is_sorted() and is_smallest_first(smallest_first)
  claim result.size == sizes.size
  claim every at, size in sizes { result[at] == rules.packages_up_to(smallest_first, size) }

  var totals = List<Size>(), total: Size = 0, counted: Size = 0
  for at, size in sizes {
    invariant every lot in smallest_first[..counted] { at > 0 and lot.per_package <= sizes[at - 1] }

    while counted < smallest_first.size and smallest_first[counted].per_package <= size {
      total += smallest_first[counted].packages
      counted += 1
    }

    prove rules.packages_up_to(smallest_first[..counted], size) == total
    totals.push(total)
  }

  totals
}

// How many of these servings the caps have room for, if they come from the lots in proportion. No
// lot expires before the first.
pub fn Caps.room_in_proportion(self, lots: [Stock], servings: Size) -> Size {
  require lots.size > 0

  (packages, all) = (lots.sum(lot => lot.packages), lots.sum(lot => lot.servings()))
  largest = lots.map(lot => lot.per_package).max() else never
  at = @sizes.find(largest) else panic("the lots are the shelf's")
  var room = servings
  for cap in @each {
    if not lots[0].is_good_on(cap.day) { continue }
    room = min(room, cap.servings)
    left = @packages_left(cap, at)
    if left < packages { room = min(room, part_for(left, packages, all)) }
  }

  room
}

fn Caps.packages_left(self, cap: Cap, at: Size) -> Size {
  cap.packages[at] - if cap.is_current { @taken[at] } else { 0 }
}

// Lets out as many of the `wanted` packages of a lot as the caps have room for, and returns that.
pub fn Caps.admit(edit self, lot: Stock, wanted: Size) -> Size {
  claim result <= wanted and @is_after(old self, lot, result)
  claim result == wanted or @refuses(lot, 1)

  if wanted == 0 { return 0 }
  if @each.any(cap => cap.is_current != lot.is_good_on(cap.day)) { @turn_to(lot) }

  packages = @room_for(lot, wanted)
  if packages > 0 { @charge(lot, packages) }
  packages
}

// Settles what has been taken, and makes current the caps that this lot is under.
fn Caps.turn_to(edit self, lot: Stock) {
  claim @is_after(old self, lot, 0) and @is_turned_to(lot)

  count = @sizes.size
  each = @each.map(cap => Cap {
    ..cap,
    packages: List.filled_by(count, at => @packages_left(cap, at)),
    is_current: lot.is_good_on(cap.day),
  })

  current = each.filter(cap => cap.is_current)
  tightest = List.filled_by(count, at => current.map(cap => cap.packages[at]).min())
  self = Caps { sizes: @sizes, each, taken: List.filled(count, 0), tightest }
}

fn Caps.room_for(self, lot: Stock, wanted: Size) -> Size {
  proved require @is_turned_to(lot)
  claim result <= wanted and not @refuses(lot, result)
  claim result == wanted or @refuses(lot, result + 1)

  var packages = wanted
  for number, cap in @each {
    invariant every done in @each[..number] {
      not done.is_current or packages * lot.per_package <= done.servings
    }

    if cap.is_current { packages = min(packages, cap.servings / lot.per_package) }
  }

  for at, size in @sizes {
    if size >= lot.per_package and @tightest[at] is some(most) {
      packages = min(packages, most - @taken[at])
    }
  }

  packages
}

fn Caps.charge(edit self, lot: Stock, packages: Size) {
  proved require @is_turned_to(lot) and not @refuses(lot, packages)
  claim @is_after(old self, lot, packages)

  for edit cap in @each {
    if cap.is_current { cap.servings -= packages * lot.per_package }
  }

  for at, size in @sizes {
    if size >= lot.per_package { @taken[at] += packages }
  }
}
