import ./samples { hope, stock, weekly_from }

// For 20 people a week, whose full share is 14 servings each.
fn planned(lots: [Stock], hopes: [Hope] = []) -> Shelf {
  plan(weekly_from(1), lots, hopes, Earlier {}, 1400)
}

// Each lot's free, put out and held back packages, with the soonest to expire first.
fn split(lots: [Stock]) -> List<(Size, Size, Size)> {
  planned(lots).portions.map(portion => (portion.free, portion.put_out, portion.held_back))
}

test "assorted packages go out in the same mix as the stock" {
  lots = [stock(150, servings: 3), stock(50, servings: 16)]
  expect split(lots) == [(0, 30, 120), (0, 10, 40)]
  expect planned(lots).limits.by_size == [2, 4, 6, 8, 10, 12, 14, 16]
}

test "a drive's odds and ends go out too" {
  expect planned(List.filled(100, stock(1))).portions.sum(portion => portion.put_out) == 20
}

test "food that won't last to the following opening is free, on top of the limits" {
  expect split([stock(100), stock(30, use_by: 7), stock(5, use_by: 1)])
    == [(5, 0, 0), (30, 0, 0), (0, 20, 80)]
}

test "food that lasts just to the following opening is shared with it" {
  expect split([stock(30, use_by: 8)]) == [(0, 15, 15)]
}

test "expired food is left out" { expect split([stock(30, use_by: 0)]).is_empty() }

test "dated food goes out in time, without crowding out the rest" {
  expect split([stock(410), stock(90, use_by: 15)]) == [(0, 30, 60), (0, 70, 340)]
}

test "a glut that would spoil even at full shares is offered freely now" {
  expect split([stock(1000, use_by: 8)]) == [(440, 280, 280)]
}

test "an empty shelf has no limits to offer, whatever is hoped for" {
  expect planned([], [hope(9000, on: 1)]).limits.by_size == [0; 8]
}

type Lots = List<(u8, u8, u8?)> where it.size <= 12

test "what's put out fits the allowance, and no other package would" (drawn: Lots) {
  lots = drawn.map(((packages, servings, use_by)) => {
    stock(Size(packages), use_by.map(number => Int(number % 50)), Int(servings % 20) + 1)
  })

  portions = planned(lots).portions
  rationed = portions.map(portion => {
    Stock { ..portion.stock, packages: portion.put_out + portion.held_back }
  })

  allowed = allowance.for_next_opening(weekly_from(1), rationed, [], Earlier {}, 1400)
  unused = allowed - portions.sum(portion => portion.put_out * portion.stock.per_package)
  expect unused >= 0
  expect portions.all(portion => portion.held_back == 0 or portion.stock.per_package > unused)
}
