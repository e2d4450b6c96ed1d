import ./samples { day, hope }

fn gift(servings: Size, on: Int, use_by: Int? = none) -> Gift {
  Gift { day: day(on), servings: servings * 100, use_by: use_by.map(number => day(number)) }
}

// The second week of December, January and February.
fn monthly_drive() -> List<Gift> { [gift(900, on: -78), gift(100, on: -47), gift(120, on: -16)] }

test "a monthly drive is expected again, at its middle size" {
  expect project(day(1), day(31), monthly_drive(), []) == [hope(120, on: 14)]
}

test "one big drive isn't expected again" {
  expect project(day(1), day(31), [gift(5000, on: -16)], []).is_empty()
}

test "what's already given or pledged for a week isn't counted twice" {
  expect project(day(9), day(31), monthly_drive() + [gift(50, on: 8)], []) == [hope(70, on: 14)]
  expect project(day(1), day(31), monthly_drive(), [hope(200, on: 10)]) == [hope(200, on: 10)]
  expect project(day(1), day(31), monthly_drive(), [hope(20, on: 3)])
    == [hope(20, on: 3), hope(120, on: 14)]
}

test "a drive that didn't come is given up, and lowers next month's hope" {
  expect project(day(14), day(44), monthly_drive(), []) == [hope(100, on: 45)]
}

test "the part of a drive that won't last the month is expected for just two weeks" {
  cheese = [gift(30, on: -47, use_by: -27), gift(30, on: -16, use_by: 4)]
  expect project(day(1), day(31), monthly_drive() + cheese, [])
    == [hope(120, on: 14), hope(30, on: 14, use_by: 22)]
  expect project(day(1), day(28), monthly_drive() + cheese, []) == [hope(150, on: 14)]
}

test "the last week runs to the month's end" {
  expect project(day(1), day(31), [gift(10, on: -28), gift(10, on: -6)], []) == [hope(10, on: 31)]
}

test "no more than a year of donations is projected, however far off the opening is" {
  expect project(day(1), day(5000), monthly_drive(), []).size == 12
}

type DayOfMonth = Int where 1 <= it <= 28
type Life = Int where 14 <= it <= 45

data Donor { on: DayOfMonth, servings: u8, lasts: Life? }

test "if donors give the same each month, no day counts on more than will be here and good" (
  donors: [Donor; 3],
  today: DayOfMonth,
) {
  var gifts = List<Gift>()
  for month_start in [-90, -59, -28, 0, 31] {  // December to April.
    for donor in donors {
      on = month_start + donor.on
      gifts.push(gift(Size(donor.servings), on, donor.lasts.map(days => on + days)))
    }
  }

  to_come = gifts.filter(each => each.day > day(today))
  hopes = project(day(today), day(today + 30), gifts.filter(each => each.day <= day(today)), [])
  for date in day(today).through(day(today + 30)) {
    hoped = hopes.filter(each => each.day < date and date <= (each.use_by else date))
    real = to_come.filter(each => each.day < date and date <= (each.use_by else date))
    expect hoped.sum(each => each.servings) <= real.sum(each => each.servings)
  }
}
