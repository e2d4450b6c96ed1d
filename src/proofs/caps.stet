// The steps behind the claims in caps.stet.
part of caps

spec fn is_smallest_first(lots: [Stock]) -> Bool {
  every later in 0..lots.size {
    every at in 0..later { lots[at].per_package <= lots[later].per_package }
  }
}

spec fn Caps.is_turned_to(self, lot: Stock) -> Bool {
  every cap in @each { cap.is_current == not expires_before(lot, cap.day) }
}

proof fn order_is_ignored(a: [Stock], b: [Stock], day: Date) {
  require is_permutation(a, b)
  claim rules.servings_in(a) == rules.servings_in(b)
  claim rules.servings_lasting(a, day) == rules.servings_lasting(b, day)
  claim every size: Int {
    rules.packages_up_to(a, size) == rules.packages_up_to(b, size)
      and rules.packages_up_to(a.filter(lot => not expires_before(lot, day)), size)
        == rules.packages_up_to(b.filter(lot => not expires_before(lot, day)), size)
  }
}
