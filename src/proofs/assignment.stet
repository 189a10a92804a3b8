// A lemma which shows that trying each trio in one order misses none.
part of assignment

proof fn order_is_ignored(supply: Supply, best: Candidate?, trio: Trio) {
  require supply.is_best_before(best, (26, 0, 0))
  claim if supply.has_in_stock(trio) { best is some(it) and it.cost <= supply.drawbacks(trio) }

  (a, b, c) = (position_of(trio.first), position_of(trio.second), position_of(trio.third))
  prove a != b and a != c and b != c
  (i, k) = (min(a, min(b, c)), max(a, max(b, c)))
  j = a + b + c - i - k
  prove supply.cost(i, j, k) == supply.drawbacks(trio)
  prove supply.is_on_offer(i, j, k) == supply.has_in_stock(trio)
}
