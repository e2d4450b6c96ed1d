import ./samples { crowd_of }

// 20 households, of 50 people.
const town = Crowd { by_size: [6, 6, 3, 3, 1, 1, 0, 0] }

test "limits follow the size of the household" {
  expect share_out(100, town).by_size == [2, 4, 6, 8, 10, 12, 14, 16]
  expect share_out(30, town).by_size == [1, 1, 2, 2, 3, 3, 3, 4]
}

test "every household gets one before any gets two" {
  expect share_out(20, town).by_size == [1; sizes]
}

test "with less than one each, the larger households come first" {
  expect share_out(19, town).by_size == [0, 1, 1, 1, 1, 1, 1, 1]
  expect share_out(5, town).by_size == [0, 0, 0, 1, 1, 1, 1, 1]
  expect share_out(0, town).by_size == [0; sizes]
}

test "more food never lowers a limit" (packages: u16, counts: [u8; sizes]) {
  crowd = crowd_of(counts) else return
  (before, after) = (share_out(Size(packages), crowd), share_out(Size(packages) + 1, crowd))
  for at in 0..sizes { expect before.by_size[at] <= after.by_size[at] }
}

test "a household of a size that wasn't expected isn't sent away" {
  expect share_out(1, Crowd { by_size: [0, 1, 0, 0, 0, 0, 0, 0] }).by_size == [1; sizes]
}

// 10 households, of 28 people.
const ten = Crowd { by_size: [3, 2, 2, 1, 1, 1, 0, 0] }

test "a later section makes up for the jar that people who live alone didn't get" {
  jars: [Size; sizes] = [0, 1400, 1400, 1400, 1400, 1400, 1400, 1400]
  expect make_up(56, 350, jars, ten).by_size == [3, 3, 5, 8, 10, 13, 16, 19]
}

test "a later section with too few for the neediest size goes to the larger ones" {
  jars: [Size; sizes] = [0, 1400, 1400, 1400, 1400, 1400, 1400, 1400]
  expect make_up(9, 350, jars, ten).by_size == [0, 1, 1, 1, 1, 1, 1, 1]
}

test "a later section doesn't promise an unexpected size more than it has" {
  alone = Crowd { by_size: [1, 0, 0, 0, 0, 0, 0, 0] }
  expect make_up(3, 100, [1000; sizes], alone).by_size == [3; sizes]
}

test "a later section of very many packages takes no longer than one of a few" {
  alone = Crowd { by_size: [1, 0, 0, 0, 0, 0, 0, 0] }
  many = 1_000_000_000_000
  expect make_up(many, 1, [0; sizes], alone).by_size == [many; sizes]
}
