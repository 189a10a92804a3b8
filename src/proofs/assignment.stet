// Lemmas which show that trying each trio in one order misses none.
part of assignment

proof fn order_is_ignored(supply: Supply, one: Trio, other: Trio) {
  require other.has(one.first), other.has(one.second), other.has(one.third)
  claim supply.drawbacks(one) == supply.drawbacks(other)
}

// A trio is listed in one order, whichever order it's asked for in.
proof fn is_listed_somehow(trios: [Trio], letters: [Letter], trio: Trio) {
  require has_all_before(trios, letters, (letters.size, 0, 0))
  require letters.has(trio.first), letters.has(trio.second), letters.has(trio.third)
  claim any it in trios {
    trio.has(it.first) and trio.has(it.second) and trio.has(it.third)
  }

  a = letters.find(trio.first) else never
  b = letters.find(trio.second) else never
  c = letters.find(trio.third) else never
  (i, k) = (min(a, min(b, c)), max(a, max(b, c)))
  j = a + b + c - i - k
  prove any it in trios {
    it.first == letters[i] and it.second == letters[j] and it.third == letters[k]
  }
}
