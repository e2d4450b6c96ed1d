import ./limits { Crowd }
import ./outlook { Hope }
import ./rationing { BestOpening }
import ./samples { hope, rationing_of, stock, weekly_from }

// In whole servings, with a full share of 14 for each of the 20 people.
fn allowed(
  first_day: Int,
  lots: [Stock],
  hopes: [Hope] = [],
  best: BestOpening = BestOpening {},
) -> Int {
  pace(rationing_of(weekly_from(first_day), lots, hopes, best)) / 100
}

test "the stock is spread over the month ahead, even after a drive late in the month" {
  expect allowed(1, [stock(500)]) == 100
  expect allowed(29, [stock(500)]) == 100
  expect allowed(1, []) == 0
}

test "more is held back for a busier opening" {
  var month = weekly_from(1)
  month.sessions[4].crowd = Crowd { by_size: [0, 60, 0, 0, 0, 0, 0, 0] }
  expect pace(rationing_of(month, [stock(500)])) == 5000
}

test "nobody is given more than a full share of food that keeps" {
  expect allowed(1, [stock(50_000)]) == 280
}

test "a likely donation frees stock, but the stock has to last until it comes" {
  expect allowed(1, [stock(300)]) == 60
  expect allowed(1, [stock(300)], [hope(100, on: 16)]) == 80
  expect allowed(1, [stock(300)], [hope(9000, on: 16)]) == 100
  expect allowed(1, [stock(300)], [hope(9000, on: 15)]) == 100
  expect allowed(1, [stock(300)], [hope(9000, on: 14)]) == 150
}

test "a donation that's due before the opening still doesn't count toward it" {
  expect allowed(8, [], [hope(9000, on: 2)]) == 0
  expect allowed(8, [stock(30)], [hope(9000, on: 2)]) == 30
}

test "food with a near date is spread over just the openings that it lasts" {
  expect allowed(1, [stock(200, use_by: 8), stock(50)]) == 100
  expect allowed(1, [stock(20, use_by: 8), stock(480)]) == 100
}

test "late families get what early ones did, as far as the stock reaches the month's end" {
  five_each = BestOpening { servings: 300_00, people: 60 }
  expect allowed(22, [stock(200)]) == 40
  expect allowed(22, [stock(250)], best: five_each) == 100
  expect allowed(22, [stock(120)], best: five_each) == 60
  expect allowed(22, [stock(1000)], best: five_each) == 200
}

test "however much an earlier family took, later ones get no more than a full share" {
  expect allowed(22, [stock(1000)], best: BestOpening { servings: 1 << 56, people: 1 }) == 280
}
