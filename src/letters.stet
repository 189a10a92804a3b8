// The codes that stand for varieties while a trial is blind.

pub type Letter = Text where it.size == 1 and 'A' <= it[0] <= 'Z', "Choose a letter."

pub const alphabet: List<Letter> = [
  "A", "B", "C", "D", "E", "F", "G", "H", "I", "J", "K", "L", "M",
  "N", "O", "P", "Q", "R", "S", "T", "U", "V", "W", "X", "Y", "Z",
]

pub type Position = Int where 0 <= it < 26

pub fn position_of(letter: Letter) -> Position {
  claim every at in 0..26 { (alphabet[at] == letter) == (at == result) }

  letter[0] - 'A'
}

// The whole alphabet, in some order.
pub type Shuffle = List<Letter> where it.size == 26 and alphabet.all(letter => it.has(letter))

// Each order is as likely as any other.
pub fn draw_shuffle() -> Shuffle {
  var letters = copy alphabet
  for last in 1..26 { letters.swap(last, Random.below(last + 1)) }
  letters
}

// Two varieties, with the earlier letter first, so that each pair is written just one way.
pub type Pair = (Letter, Letter)

pub fn pair(one: Letter, other: Letter) -> Pair {
  if one <= other { (one, other) } else { (other, one) }
}

pub fn all_pairs(letters: [Letter]) -> List<Pair> {
  claim every it: Pair {
    result.has(it) == (it.0 < it.1 and letters.has(it.0) and letters.has(it.1))
  }

  letters.flat_map(one => letters.filter(other => one < other).map(other => pair(one, other)))
}

// The three varieties that one household grows.
pub data Trio { first: Letter, second: Letter, third: Letter }
  where first != second and first != third and second != third

pub fn Trio.has(self, letter: Str) -> Bool {
  letter == @first or letter == @second or letter == @third
}

pub fn Trio.letters(self) -> List<Letter> { [@first, @second, @third] }

pub fn Trio.pairs(self) -> List<Pair> {
  claim result.size == 3
  claim every it: Pair {
    if it.0 < it.1 {
      Int(it == result[0]) + Int(it == result[1]) + Int(it == result[2])
        == Int(@has(it.0) and @has(it.1))
    }
  }

  [pair(@first, @second), pair(@first, @third), pair(@second, @third)]
}

// How many of these trios each pair is in. A pair that's in none is left out.
pub fn count_pairs(trios: [Trio]) -> Map<Pair, Size> {
  claim counts_pairs_of(result, trios)

  var counts = Map<Pair, Size>()
  for done, trio in trios {
    invariant counts_pairs_of(counts, trios[..done])

    add_pairs(edit counts, trio)
  }

  counts
}

pub spec fn counts_pairs_of(counts: Map<Pair, Size>, trios: [Trio]) -> Bool {
  every it: Pair {
    if it.0 < it.1 {
      (counts.get(it) else 0) == trios.count(trio => trio.has(it.0) and trio.has(it.1))
    }
  }
}

fn add_pairs(edit counts: Map<Pair, Size>, trio: Trio) {
  claim every it: Pair {
    if it.0 < it.1 {
      (counts.get(it) else 0)
        == ((old counts).get(it) else 0) + Int(trio.has(it.0) and trio.has(it.1))
    }
  }

  [first, second, third] = trio.pairs() else never
  counts.get_or_insert(first, 0) += 1
  counts.get_or_insert(second, 0) += 1
  counts.get_or_insert(third, 0) += 1
}
