// The steps behind the claims in fairness.stet.
part of fairness

proof fn lasting_food_adds_up(portions: [Portion], day: Date, size: Int) {
  spec lasting = portions.filter(each => not expires_before(each.stock, day))
  spec small = lasting.filter(each => each.stock.per_package <= size)

  claim lasting_servings_out(portions, day) == servings_out(lasting)
  claim rules.servings_lasting(rationed(portions), day)
    == servings_held(lasting) + servings_out(lasting)
  claim lasting_packages_out(portions, day, size) == small.sum(each => each.put_out)
  claim rules.packages_up_to(rationed(portions).filter(lot => not expires_before(lot, day)), size)
    == small.sum(each => each.held_back) + small.sum(each => each.put_out)

  if portions.size > 0 {
    lasting_food_adds_up(portions[..portions.size - 1], day, size)
    last = portions[portions.size - 1]
    prove last.rationed().packages * last.stock.per_package
      == last.put_out * last.stock.per_package + last.held_back * last.stock.per_package
  }
}

proof fn out_or_held(portions: [Portion]) {
  claim rules.servings_in(rationed(portions)) == servings_out(portions) + servings_held(portions)

  if portions.size > 0 {
    out_or_held(portions[..portions.size - 1])
    last = portions[portions.size - 1]
    prove last.rationed().packages * last.stock.per_package
      == last.put_out * last.stock.per_package + last.held_back * last.stock.per_package
  }
}

proof fn armfuls_are_alike(first: [Int], second: [Int], spread: Spread, known: Situation) {
  require first.size == second.size
  require every at in 0..first.size {
    size_of(first[at], known) <= spread * size_of(second[at], known)
  }

  claim servings_of(first, known) <= spread * servings_of(second, known)

  if first.size > 0 {
    last = first.size - 1
    armfuls_are_alike(first[..last], second[..last], spread, known)
  }
}
