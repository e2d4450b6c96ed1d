import ./outlook { Hope }
import ./samples { hope, rationing_of, stock, weekly_from }

// Asks for all of each lot, in turn.
fn admitted(first_day: Int, lots: [Stock], hopes: [Hope] = []) -> List<Size> {
  var caps = Caps(rationing_of(weekly_from(first_day), lots, hopes)), got = List<Size>()
  for lot in lots { got.push(caps.admit(lot, lot.packages)) }
  got
}

test "large packages don't lend their part to small ones" {
  expect admitted(1, [stock(50, servings: 8), stock(20, servings: 400)]) == [10, 4]
}

test "servings are capped as well as packages" {
  expect admitted(1, [stock(7, servings: 14), stock(50)]) == [2, 1]
}

test "dated food doesn't lend its part to food that keeps" {
  expect admitted(1, [stock(20), stock(31, use_by: 10, servings: 20)]) == [4, 15]
}

test "the month's last opening has no caps" { expect admitted(29, [stock(50)]) == [50] }

test "a likely donation raises the caps of just the openings that it reaches" {
  expect admitted(1, [stock(100)], [hope(50, on: 2)]) == [30]
  expect admitted(1, [stock(100)], [hope(500, on: 22)]) == [25]
  expect admitted(1, [stock(100)], [hope(500, on: 2, use_by: 28)]) == [20]
}

type Day = Int where 1 <= it <= 35
type Servings = Int where 1 <= it <= 6

// Rule 14, word for word, for like crowds from day 1.
fn is_within_parts(lots: [Stock], out: [Int], hoped: Int) -> Bool {
  on_shelf = max(lots.sum(lot => lot.servings()), 1)
  for openings in 2..=5 {
    lasting = List
      .filled_by(lots.size, at => (lots[at], out[at]))
      .filter(((lot, _)) => lot.is_good_on(samples.day(7 * openings - 6)))
    servings = lasting.sum(((lot, _)) => lot.servings()) + hoped
    if lasting.sum(((lot, gone)) => gone * lot.per_package) * openings > servings { return false }

    for size in lots.map(lot => lot.per_package) {
      here = lots.filter(lot => lot.per_package <= size).sum(lot => lot.packages)
      small = lasting.filter(((lot, _)) => lot.per_package <= size)
      packages = small.sum(((lot, _)) => lot.packages) + (hoped * here).ceil_div(on_shelf)
      if small.sum(((_, gone)) => gone) > packages.ceil_div(openings) { return false }
    }
  }

  true
}

test "in any order, as many are let out as would be if each package were checked" (
  drawn: [(u8, Day?, Servings); 4],
  asks: [(u8, u8); 10],
  hoped: u8,
) {
  lots = drawn.map(((packages, use_by, servings)) => {
    stock(Size(packages), use_by.map(day => Int(day)), servings)
  })

  var caps = Caps(rationing_of(weekly_from(1), lots, [hope(Size(hoped), on: 2)])), out = [0; 4]
  for (pick, wanted) in asks {
    at = Int(pick % 4)
    var expected = 0
    while expected < wanted % 32 {
      var more = copy out
      more[at] += expected + 1
      if not is_within_parts(lots, more, 100 * Int(hoped)) { break }
      expected += 1
    }

    expect caps.admit(lots[at], Size(wanted % 32)) == expected
    out[at] += expected
  }
}
