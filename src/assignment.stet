// Chooses the three varieties that the next household gets.
part proofs/assignment

import ./letters { alphabet, Letter, Position, position_of, Trio }

// Both are by a letter's position in the alphabet.
pub data Supply {
  left: [Size; 26] = [0; 26],  // packets that nobody has yet

  // Households that have both varieties, with the earlier letter first.
  grown_together: [[Size; 26]; 26] = [[0; 26]; 26],
}

// Counts one more household as growing this trio.
pub fn Supply.add_pairings(edit self, trio: Trio) {
  claim @left == old @left
  claim every i in 0..26 {
    every j in 0..26 {
      @grown_together[i][j]
        == (old @grown_together)[i][j]
          + Int(i < j and trio.has(alphabet[i]) and trio.has(alphabet[j]))
    }
  }

  (a, b, c) = (position_of(trio.first), position_of(trio.second), position_of(trio.third))
  @grown_together[min(a, b)][max(a, b)] += 1
  @grown_together[min(a, c)][max(a, c)] += 1
  @grown_together[min(b, c)][max(b, c)] += 1
}

// What a sign-up does to the supply.
pub fn Supply.after(self, trio: Trio) -> Supply {
  proved require @has_in_stock(trio)
  claim @can_count(trio)
  claim result.left.sum() == @left.sum() - 3
  claim result.follows(self, trio)

  var next = copy self
  next.left[position_of(trio.first)] -= 1
  next.left[position_of(trio.second)] -= 1
  next.left[position_of(trio.third)] -= 1
  next.add_pairings(trio)
  next
}

pub spec fn Supply.follows(self, before: Supply, trio: Trio) -> Bool {
  every i in 0..26 {
    @left[i] == before.left[i] - Int(trio.has(alphabet[i])) and every j in 0..26 {
      @grown_together[i][j]
        == before.grown_together[i][j]
          + Int(i < j and trio.has(alphabet[i]) and trio.has(alphabet[j]))
    }
  }
}

// How many sign-ups in a row this supply serves before one is refused.
pub spec fn Supply.places(self) -> Int {
  decreases @left.sum()
  claim result >= 0

  trio = @choose() else return 0
  if @can_count(trio) { 1 + @after(trio).places() } else { 0 }
}

// No store could hold so many households that this was false, but a proof has to allow for it.
spec fn Supply.can_count(self, trio: Trio) -> Bool {
  Trio { first, second, third } = trio
  max(@meetings(first, second), max(@meetings(first, third), @meetings(second, third))) < 1 << 56
}

// Returns the trio that the trial would learn most from, or none if there's no trio left to give.
// 26 letters make 2,600 trios, which is few enough to try them all. A tie goes to the first.
pub fn Supply.choose(self) -> Trio? {
  claim if result is some(chosen) { @has_in_stock(chosen) }

  // Nobody is turned away while a trio is in stock, and no such trio is better than theirs.
  claim every other: Trio {
    if @has_in_stock(other) {
      result is some(chosen) and @drawbacks(chosen) <= @drawbacks(other)
    }
  }

  var best: Candidate? = none
  for i in 0..26 {
    invariant @is_best_before(best, (i, 0, 0))

    if @left[i] == 0 { continue }
    for j in i + 1..26 {
      invariant @is_best_before(best, (i, j, 0))

      if @left[j] == 0 { continue }
      for k in j + 1..26 {
        invariant @is_best_before(best, (i, j, k))

        if @left[k] == 0 { continue }
        cost = @cost(i, j, k)
        if best is some(earlier) and earlier.cost <= cost { continue }
        best = Candidate { i, j, k, cost }
      }
    }
  }

  prove every other: Trio {
    if @has_in_stock(other) { best is some(it) and it.cost <= @drawbacks(other) }
  } by {
    order_is_ignored(self, best, other)
  }

  found = try best
  trio = Trio { first: alphabet[found.i], second: alphabet[found.j], third: alphabet[found.k] }
  prove @drawbacks(trio) == found.cost
  trio
}

data Candidate { i: Position, j: Position, k: Position, cost: (Int, Int, Int) }

// Whether `best` is the cheapest trio in stock, of those whose positions come before `next`.
spec fn Supply.is_best_before(self, best: Candidate?, next: (Int, Int, Int)) -> Bool {
  (if best is some(it) {
    @is_on_offer(it.i, it.j, it.k) and it.cost == @cost(it.i, it.j, it.k)
  })
    and every at: (Position, Position, Position) {
      (i, j, k) = at
      if (i, j, k) < next and @is_on_offer(i, j, k) {
        best is some(it) and it.cost <= @cost(i, j, k)
      }
    }
}

spec fn Supply.is_on_offer(self, i: Position, j: Position, k: Position) -> Bool {
  i < j < k and @left[i] > 0 and @left[j] > 0 and @left[k] > 0
}

pub spec fn Supply.has_in_stock(self, trio: Trio) -> Bool {
  @pile(trio.first) > 0 and @pile(trio.second) > 0 and @pile(trio.third) > 0
}

// NOTES.md's order: the most pairs that nobody has had, the fewest pairings, the most packets left.
pub spec fn Supply.drawbacks(self, trio: Trio) -> (Int, Int, Int) {
  Trio { first, second, third } = trio
  (a, b, c) = (@meetings(first, second), @meetings(first, third), @meetings(second, third))
  new_pairs = Int(a == 0) + Int(b == 0) + Int(c == 0)
  (3 - new_pairs, a + b + c, -(@pile(first) + @pile(second) + @pile(third)))
}

pub spec fn Supply.pile(self, letter: Letter) -> Int { @left[position_of(letter)] }

pub spec fn Supply.meetings(self, one: Letter, other: Letter) -> Int {
  (i, j) = (position_of(one), position_of(other))
  @grown_together[min(i, j)][max(i, j)]
}

// The parts are compared in order. A pair that has never met matters most, since it's a gap in the
// results. Taking from the biggest piles keeps the scarce varieties in play for longer.
fn Supply.cost(self, i: Position, j: Position, k: Position) -> (Int, Int, Int) {
  (a, b, c) = (@grown_together[i][j], @grown_together[i][k], @grown_together[j][k])
  (Int(a > 0) + Int(b > 0) + Int(c > 0), Int(a) + b + c, -(Int(@left[i]) + @left[j] + @left[k]))
}

// The most households that these piles of packets could serve. Each takes three packets, of which
// at least two aren't from the biggest pile, and at least one is from neither of the biggest two.
pub fn room_for(piles: [Size]) -> Int {
  [biggest, next, ..] = piles.sorted().reversed() else return 0
  total = piles.sum()
  min(total / 3, min((total - biggest) / 2, total - biggest - next))
}
