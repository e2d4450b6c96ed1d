import ./limits { Crowd, sizes }
import ./samples { crowd_of, hope, rationing_of, regulars, stock, weekly_from }

// For 20 people a week, whose full share is 14 servings each.
fn planned(lots: [Stock], hopes: [Hope] = []) -> Shelf {
  plan(weekly_from(1), lots, hopes, BestOpening {}, 1400)
}

// The limits if the shelf isn't split.
fn Shelf.limits(self, crowd: Crowd = regulars) -> [Size; sizes] {
  limits.share_out(@portions.sum(portion => portion.put_out), crowd).by_size
}

// Each lot's free, put out and held back packages, with the soonest to expire first, and then
// the largest.
fn counts(lots: [Stock]) -> List<(Size, Size, Size)> {
  planned(lots).portions.map(portion => (portion.free, portion.put_out, portion.held_back))
}

test "assorted packages go out in the same mix as the stock" {
  lots = [stock(150, servings: 3), stock(50, servings: 16)]
  expect counts(lots) == [(0, 10, 40), (0, 30, 120)]
  expect planned(lots).limits() == [2, 4, 6, 8, 10, 12, 14, 16]
}

test "a drive's odds and ends go out too" {
  expect planned(List.filled(100, stock(1))).portions.sum(portion => portion.put_out) == 20
}

test "food that won't last to the following opening is free, on top of the limits" {
  expect counts([stock(100), stock(30, use_by: 7), stock(5, use_by: 1)])
    == [(5, 0, 0), (30, 0, 0), (0, 20, 80)]
}

test "food that lasts just to the following opening is shared with it" {
  expect counts([stock(30, use_by: 8)]) == [(0, 15, 15)]
}

test "expired food is left out" { expect counts([stock(30, use_by: 0)]).is_empty() }

test "dated food goes out in time, without crowding out the rest" {
  expect counts([stock(410), stock(90, use_by: 15)]) == [(0, 30, 60), (0, 70, 340)]
}

test "small dated lots add up to a package, and aren't passed over for food that keeps" {
  dated = List.filled(3, stock(1, use_by: 15))
  expect counts(dated + [stock(497)]) == [(0, 0, 1), (0, 0, 1), (0, 1, 0), (0, 99, 398)]
}

test "a glut that would spoil even at full shares is offered freely now" {
  expect counts([stock(1000, use_by: 8)]) == [(440, 280, 280)]
}

test "an empty shelf has no limits to offer, whatever is hoped for" {
  expect planned([], [hope(9000, on: 1)]).limits() == [0; 8]
}

type Lots = List<(u8, u8, u8?)> where it.size <= 12

test "what's put out fits the allowance, and no other package would" (drawn: Lots, one_size: u8?) {
  lots = drawn.map(((packages, servings, use_by)) => {
    stock(
      Size(packages),
      use_by.map(number => Int(number % 50)),
      Int((one_size else servings) % 20) + 1,
    )
  })

  portions = planned(lots).portions
  rationed = portions.map(portion => {
    Stock { ..portion.stock, packages: portion.put_out + portion.held_back }
  })

  allowed = allowance.pace(rationing_of(weekly_from(1), rationed))
  unused = allowed - portions.sum(portion => portion.put_out * portion.stock.per_package)
  expect unused >= 0

  // The caps never hold back a shelf whose packages are all of one size.
  var caps = Caps(rationing_of(weekly_from(1), rationed))
  for portion in portions {
    expect caps.admit(portion.stock, portion.put_out) == portion.put_out
  }

  for portion in portions.filter(each => each.held_back > 0 and each.stock.per_package <= unused) {
    expect one_size is none and caps.admit(portion.stock, 1) == 0
  }
}

// What went at an opening: the hundredths of a serving for each person, with the free food, and the
// packages in all under the limits.
data Served { each: Int, packages: Int, put_out: Int }

// Plays out March's five openings, at which every household takes its limit and nothing arrives.
fn play_month(start: [Stock], crowds: [Crowd; 5]) -> List<Served> {
  var lots = copy start, best = BestOpening {}, got = List<Served>()
  for week, crowd in crowds {
    var ahead = weekly_from(1 + 7 * week)
    for later in week..5 { ahead.sessions[later - week].crowd = crowds[later] }
    planned_shelf = plan(ahead, lots, [], best, 1400)

    var wanted = 0, servings = 0, free = 0
    for at, households in crowd.by_size { wanted += households * planned_shelf.limits(crowd)[at] }

    (packages, put_out) = (wanted, planned_shelf.portions.sum(portion => portion.put_out))
    lots.clear()
    for portion in planned_shelf.portions {
      taken = min(wanted, portion.put_out)
      wanted -= taken
      servings += taken * portion.stock.per_package
      free += portion.free * portion.stock.per_package
      left = portion.stock.packages - portion.free - taken
      lots.push(Stock { ..portion.stock, packages: left, here_last_time: left })
    }

    expect wanted == 0
    if servings * best.people >= best.servings * crowd.people() {
      best = BestOpening { servings, people: crowd.people() }
    }

    got.push(Served { each: (servings + free) / crowd.people(), packages, put_out })
  }

  got
}

test "with any stock of one food that keeps, no family gets less than the month's first ones" (
  packages: u16,
  servings: u8,
  counts: [u8; 8],
) {
  crowd = crowd_of(counts) else return
  got = play_month([stock(Size(packages), servings: Int(servings % 20) + 1)], [crowd; 5])
  expect got.all(week => week.each >= got[0].each)
}

test "with assorted food and a rush at the month's end, every week is within a tenth of the best" {
  lots = [
    stock(200, use_by: 16, servings: 3),
    stock(150, use_by: 40, servings: 8),
    stock(60, servings: 20),
    stock(400, servings: 4),
  ]
  quiet = Crowd { by_size: [10, 8, 5, 4, 2, 1, 0, 0] }
  busy = Crowd { by_size: [18, 15, 10, 8, 5, 2, 1, 1] }
  got = play_month(lots, [quiet, quiet, quiet, busy, busy])
  expect got.all(week => got.all(other => week.each * 10 >= other.each * 9))
}

test "a sack that's too large to go out doesn't send all the small packages in its place" {
  got = play_month([stock(100), stock(1, servings: 400)], [regulars; 5])
  expect got.all(week => 19 <= week.packages <= 21)

  dated = play_month([stock(100), stock(1, use_by: 8, servings: 400)], [regulars; 5])
  expect dated.map(week => week.packages) == [20, 20, 20, 20, 20]
}

test "a drive's odd packages give every week as many, and as much, to within a tenth" {
  drive = List.filled_by(300, at => stock(1, servings: [2, 16, 3, 8, 4, 12][at % 6], food_id: at))
  got = play_month(drive, [Crowd { by_size: [8, 6, 4, 2, 0, 0, 0, 0] }; 5])
  expect got.all(week => 54 <= week.put_out <= 66)
  expect got.all(week => 10_12 <= week.each <= 12_38)
}

test "with any food that keeps, no opening takes more than its part of the packages" (drawn: Lots) {
  lots = drawn.map(((packages, servings, _)) => stock(Size(packages), servings: Int(servings) + 1))
  var left = lots.sum(lot => lot.packages)
  for week, served in play_month(lots, [regulars; 5]) {
    expect served.put_out <= left.ceil_div(5 - week)
    left -= served.packages
  }
}

type Day = Int where 1 <= it <= 45
type Servings = Int where 1 <= it <= 400

data Drawn { packages: u8, servings: Servings, use_by: Day? }

fn Drawn.stock(self) -> Stock {
  stock(Size(@packages), @use_by.map(day => Int(day)), @servings)
}

// From the late families' side, with no model of the pace or the caps.
test "each later opening is left its part of the food that lasts to it, small packages and all" (
  drawn: [Drawn; 5],
  week: u8,
  households: [u8; 5],
  best_servings: u16,
) {
  var month = weekly_from(1 + 7 * Int(week % 5))
  for at, count in households {
    month.sessions[at].crowd = Crowd { by_size: [1, Size(count), 0, 0, 0, 0, 0, 0] }
  }

  best = BestOpening { servings: Size(best_servings), people: 20 }
  portions = plan(month, drawn.map(lot => lot.stock()), [], best, 1400).portions
  var later = 0
  for session in month.sessions[1..].filter(each => each.day.month == 3) {
    later += session.crowd.people()
    all = month.first().crowd.people() + later
    lasting = portions.filter(each => each.stock.is_good_on(session.day))
    expect lasting.sum(each => each.held_back * each.stock.per_package) * all
      >= lasting.sum(each => each.rationed().servings()) * later

    for portion in lasting {
      small = lasting.filter(each => each.stock.per_package <= portion.stock.per_package)
      expect small.sum(each => each.held_back)
        >= small.sum(each => each.rationed().packages) * later / all
    }
  }
}

type Ordinary = Int where 1 <= it <= 20

// The rest either keeps or shares one date, and the weeks include the month's last, with no caps.
test "whatever dated package stays in the back, the other foods go out in their stock's mix" (
  drawn: [(u8, Ordinary); 3],
  is_dated: Bool,
  turkey: Servings,
  week: u8,
  hoped: u8,
) {
  today = 1 + 7 * Int(week % 5)
  use_by = if is_dated { today + 30 } else { none }
  rest = drawn.map(((packages, servings)) => stock(Size(packages), use_by, servings))
  lots = rest + [stock(1, today + 9, turkey, food_id: 2)]
  hopes = [hope(Size(hoped), on: today + 1)]
  portions = plan(weekly_from(today), lots, hopes, BestOpening {}, 1400).portions
  if portions[0].put_out > 0 { return }

  var out = portions.sum(portion => portion.put_out * portion.stock.per_package)
  here = max(portions[1..].sum(portion => portion.rationed().servings()), 1)

  // If all the food is dated, what a donation adds to its pace goes by date and size.
  if is_dated { out = min(out, here / 5 + turkey * 100 / 2) }
  for portion in portions[1..] {
    // A cap on small packages comes first, and each of the other two foods may round up under it.
    var caps = Caps(rationing_of(weekly_from(today), portions.map(each => each.rationed()), hopes))
    for small in portions.filter(each => each.stock.per_package <= portion.stock.per_package) {
      _ = caps.admit(small.stock, small.put_out)
    }

    expect portion.put_out + 1 >= portion.rationed().packages * out / here
      or caps.admit(portion.stock, 3) < 3
  }
}

test "held-over food spares the shelf for the openings after it" {
  got = play_month([stock(400, use_by: 25), stock(100)], [regulars; 5])
  expect got.map(week => week.each) == [500, 500, 500, 500, 500]
  expect got.map(week => week.put_out) == [100, 100, 100, 0, 100]
}

// A full share is 280 servings, so the last opening can spare 20.
test "later openings are owed no more than a full share, however generous an earlier one was" {
  lots = [Stock { ..stock(900, use_by: 25), here_last_time: 900 }, stock(300)]
  portions =
    plan(weekly_from(22), lots, [], BestOpening { servings: 99_00, people: 1 }, 1400).portions
  expect portions.map(portion => portion.put_out) == [0, 20]
}

test "likely donations count toward what later openings are left, beside held-over food" {
  lots = [Stock { ..stock(100, use_by: 25), here_last_time: 100 }, stock(100)]
  five_each = BestOpening { servings: 100_00, people: 20 }
  portions = plan(weekly_from(22), lots, [hope(30, on: 24)], five_each, 1400).portions
  expect portions.map(portion => portion.put_out) == [0, 30]
}

// The usual pace is 16.93 servings, and the last opening can spare 16.31.
test "packages that the later openings can spare go out as usual, though the whole pace couldn't" {
  lots = [
    Stock { ..stock(90, use_by: 25), here_last_time: 90 },
    stock(5, servings: 16),
    stock(1, servings: 3),
  ]
  best = BestOpening { servings: 17_10, people: 20 }
  var month = weekly_from(22)
  month.sessions[1].crowd = Crowd { by_size: [0, 1, 0, 19, 0, 0, 0, 0] }
  expect plan(month, lots, [], best, 1400).portions.map(portion => portion.put_out) == [0, 1, 0]
}

test "a shelf's last few packages are held back all month" {
  expect play_month([stock(4)], [regulars; 5]).all(week => week.put_out == 0)
}

test "with just under a package for each household, people who live alone get none all month" {
  expect planned([stock(45)]).limits()[0] == 0
  expect play_month([stock(45)], [regulars; 5]).all(week => week.packages == 6)
}
