fn amount(quantity: Quantity, unit: Unit) -> Amount { Amount { quantity, unit } }

test "a package is measured in its label's servings" {
  expect per_package(:protein, amount(15.5, :oz), amount(130, :g)) == 3.38
  expect per_package(:grains, amount(2, :lb), amount(45, :g)) == 20.16
  expect per_package(:grains, amount(1, :kg), amount(2, :oz)) == 17.64
  expect per_package(:dairy, amount(1, :quart), amount(240, :ml)) == 3.94
  expect per_package(:fruit, amount(2, :l), amount(8, :fl_oz)) == 8.45
  expect per_package(:protein, amount(1.5, :dozen), amount(2, :piece)) == 9
}

test "without a label, the group's usual serving is used" {
  expect per_package(:dairy, amount(1, :gallon), none) == 16
  expect per_package(:fruit, amount(64, :fl_oz), none) == 16
  expect per_package(:vegetables, amount(5, :lb), none) == 20
  expect per_package(:protein, amount(12, :oz), none) == 4
  expect per_package(:grains, amount(1, :lb), none) == 16
  expect per_package(:fruit, amount(6, :piece), none) == 6
}

test "a weight isn't guessed from a volume" {
  expect per_package(:grains, amount(1, :lb), amount(1, :cup)) fails :different_measures
}

test "absurd sizes are refused" {
  expect per_package(:other, amount(100_000, :gallon), amount(0.001, :ml)) fails :out_of_range
  expect per_package(:other, amount(0.001, :g), amount(100_000, :kg)) fails :out_of_range
}

test "a package that's the size of its serving is one serving" (group: Group, size: Amount) {
  expect per_package(group, size, size) == 1
}
