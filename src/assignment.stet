// Chooses the three varieties that the next household gets.
part proofs/assignment

import ./letters { Letter, pair, Pair, Trio }

pub data Supply {
  left: Map<Letter, Size>,          // packets that nobody has yet
  grown_together: Map<Pair, Size>,  // households that have both
}

// Returns the trio that the trial would learn most from, or none if there's no trio left to give.
pub fn Supply.choose(self) -> Trio? {
  claim if result is some(chosen) { @has_in_stock(chosen) }

  // Nobody is turned away while a trio is in stock, and no such trio is better than theirs.
  claim every other: Trio {
    if @has_in_stock(other) {
      result is some(chosen) and @drawbacks(chosen) <= @drawbacks(other)
    }
  }

  in_stock = @left.keys().filter(letter => @packets(letter) > 0)
  trios = trios_of(in_stock)
  prove every other: Trio {
    if @has_in_stock(other) {
      any it in trios { @drawbacks(it) == @drawbacks(other) }
    }
  } by {
    is_listed_somehow(trios, in_stock, other)
    listed = trios.first_where(
      it => other.has(it.first) and other.has(it.second) and other.has(it.third)
    ) else never
    order_is_ignored(self, listed, other)
  }

  trios.min_by(trio => @cost(trio))
}

pub spec fn Supply.has_in_stock(self, trio: Trio) -> Bool {
  @pile(trio.first) > 0 and @pile(trio.second) > 0 and @pile(trio.third) > 0
}

// NOTES.md's order: the most pairs that nobody has had, the fewest pairings, the most packets left.
pub spec fn Supply.drawbacks(self, trio: Trio) -> (Int, Int, Int) {
  Trio { first, second, third } = trio
  (a, b, c) = (@meetings(first, second), @meetings(first, third), @meetings(second, third))
  new_pairs = Int(a == 0) + Int(b == 0) + Int(c == 0)
  (3 - new_pairs, a + b + c, -(@pile(first) + @pile(second) + @pile(third)))
}

pub spec fn Supply.pile(self, letter: Letter) -> Int { @left.get(letter) else 0 }

pub spec fn Supply.meetings(self, one: Letter, other: Letter) -> Int {
  @grown_together.get(if one < other { (one, other) } else { (other, one) }) else 0
}

// The parts are compared in order. A pair that has never met matters most, since it's a gap in the
// results. Taking from the biggest piles keeps the scarce varieties in play for longer.
fn Supply.cost(self, trio: Trio) -> (Int, Int, Int) {
  claim result == @drawbacks(trio)

  meetings = trio.pairs().map(together => @grown_together.get(together) else 0)
  packets = trio.letters().sum(letter => @packets(letter))
  (meetings.count(count => count > 0), meetings.sum(), -packets)
}

fn Supply.packets(self, letter: Letter) -> Size { @left.get(letter) else 0 }

// 26 letters make 2,600 trios, which is few enough to try them all.
fn trios_of(letters: [Letter]) -> List<Trio> {
  claim every trio in result {
    letters.has(trio.first) and letters.has(trio.second) and letters.has(trio.third)
  }

  claim has_all_before(result, letters, (letters.size, 0, 0))

  var trios = List<Trio>()
  for i in 0..letters.size {
    invariant has_all_before(trios, letters, (i, 0, 0))

    for j in i + 1..letters.size {
      invariant has_all_before(trios, letters, (i, j, 0))

      for k in j + 1..letters.size {
        invariant has_all_before(trios, letters, (i, j, k))

        trios.push(Trio { first: letters[i], second: letters[j], third: letters[k] })
      }
    }
  }

  trios
}

// Whether `trios` has the letters at every three positions that come before `next`.
spec fn has_all_before(trios: [Trio], letters: [Letter], next: (Int, Int, Int)) -> Bool {
  every i in 0..letters.size {
    every j in i + 1..letters.size {
      every k in j + 1..letters.size {
        if (i, j, k) < next {
          any it in trios {
            it.first == letters[i] and it.second == letters[j] and it.third == letters[k]
          }
        }
      }
    }
  }
}

// The most households that these piles of packets could serve. Each takes three packets, of which
// at least two aren't from the biggest pile, and at least one is from neither of the biggest two.
pub fn room_for(piles: [Size]) -> Int {
  [biggest, next, ..] = piles.sorted().reversed() else return 0
  total = piles.sum()
  min(total / 3, min((total - biggest) / 2, total - biggest - next))
}
