// The steps behind the claims in caps.stet.
part of caps

spec fn is_smallest_first(lots: [Stock]) -> Bool {
  every later in 0..lots.size {
    every at in 0..later { lots[at].per_package <= lots[later].per_package }
  }
}

spec fn Caps.is_turned_to(self, lot: Stock) -> Bool {
  every cap in @each { cap.is_current == not expires_before(lot, cap.day) }
}

proof fn order_is_ignored(a: [Stock], b: [Stock], outlook: Outlook, hopes: [Hope], at: Int) {
  require is_permutation(a, b), 0 <= at < outlook.sessions.size
  claim rules.cap_on_servings(outlook, a, hopes, at) == rules.cap_on_servings(outlook, b, hopes, at)
  claim every size: Int {
    rules.cap_on_packages(outlook, a, hopes, at, size)
      == rules.cap_on_packages(outlook, b, hopes, at, size)
  }
}
