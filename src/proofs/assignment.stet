// Lemmas which show that trying each trio in one order misses none, and what a sign-up leaves.
part of assignment

proof fn order_is_ignored(supply: Supply, best: Candidate?, trio: Trio) {
  require supply.is_best_before(best, (26, 0, 0))
  claim if supply.has_in_stock(trio) { best is some(it) and it.cost <= supply.drawbacks(trio) }

  (a, b, c) = (position_of(trio.first), position_of(trio.second), position_of(trio.third))
  prove a != b and a != c and b != c
  (i, k) = (min(a, min(b, c)), max(a, max(b, c)))
  j = a + b + c - i - k
  prove supply.cost(i, j, k) == supply.drawbacks(trio)
  prove supply.is_on_offer(i, j, k) == supply.has_in_stock(trio)
}

pub proof fn next_has_one_place_fewer(was: Supply, trio: Trio, now: Supply) {
  require was.choose() == trio and now.follows(was, trio)
  claim now.places() == was.places() - 1 and now.left.sum() == was.left.sum() - 3

  prove was.has_in_stock(trio)
  prove was.can_count(trio)

  next = was.after(trio)
  prove identical(now.left, next.left)
  prove every i in 0..26 { identical(now.grown_together[i], next.grown_together[i]) }
  prove identical(now, next)
}
