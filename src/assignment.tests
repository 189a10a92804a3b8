type Few = Int where 0 <= it <= 4

fn trio(word: Str) -> Trio {
  Trio { first: word[0..1], second: word[1..2], third: word[2..3] }
}

// The piles are those of A, B, C and so on, and each word is an earlier household's trio.
fn supply(piles: [Size], earlier: [Text]) -> Supply {
  var made = Supply {}
  for i, pile in piles { made.left[i] = pile }
  for word in earlier { made.add_pairings(trio(word)) }
  made
}

// Signs households up until nothing more can be given, and returns what each got.
fn deal(piles: [Size]) -> List<Text> {
  var left: List<Size> = copy piles, given = List<Text>()
  while supply(left, given).choose() is some(chosen) {
    for letter in chosen.letters() { left[letter[0] - 'A'] -= 1 }
    given.push(chosen.letters().join(""))
  }

  given
}

test "there's nothing to give without three varieties in stock" {
  expect supply([], []).choose() is none
  expect supply([9, 0, 9, 0], []).choose() is none
  expect supply([9, 0, 9, 1], ["ACD"]).choose() == trio("ACD")
}

test "the first five households of seven varieties repeat no pair" {
  expect deal([3, 3, 3, 3, 3, 3, 3])[..5] == ["ABC", "DEF", "ADG", "BEG", "CFG"]
}

test "a pair that has never met comes before a trio with fewer meetings in all" {
  // Only D and E haven't met. ABC's pairs have met 6 times, and those of ADE 4 times.
  expect supply([1, 1, 1, 1, 1], ["ABD", "ABE", "ACD", "ACE", "BCD", "BCE"]).choose() == trio("ADE")

  // F and G are gone. ABC's pairs have met 3 times, and those of ACD 6 times, but C hasn't met D.
  earlier: List<Text> = ["ABC"] + List.filled(5, "ADF") + List.filled(6, "BDG")
  expect supply([1, 1, 1, 1], earlier).choose() == trio("ACD")
}

test "once every pair has met, the rarest are chosen, and a tie goes to the biggest piles" {
  expect supply([9, 1, 1, 1], ["ABC", "ABD", "ACD"]).choose() == trio("BCD")
  expect supply([1, 5, 2, 5, 5], []).choose() == trio("BDE")
}

test "two big piles among small ones serve as many whichever letters they draw" {
  (one, other) = (each(0..8), each(0..8))
  if one >= other { return }
  expect deal(List.filled_by(8, i => if i == one or i == other { 30 } else { 5 })).size == 15
  if other >= 6 { return }
  expect deal(List.filled_by(6, i => if i == one or i == other { 10 } else { 2 })).size == 4
}

// This counts from the words themselves, and shares nothing with `cost`.
fn familiarity(word: Str, earlier: [Text]) -> (Int, Int) {
  meetings = [(0, 1), (0, 2), (1, 2)].map(
    ((i, j)) => earlier.count(it => it.has(word[i]) and it.has(word[j]))
  )
  (meetings.count(count => count > 0), meetings.sum())
}

test "no household could have had a rarer trio, and none is turned away early" (drawn: [Few; 6]) {
  var left = drawn.map(pile => Size(pile))
  given = deal(left)
  for turn, word in given {
    in_stock = alphabet[..6].filter(letter => left[letter[0] - 'A'] > 0)
    for a in in_stock {
      for b in in_stock.filter(it => it > a) {
        for c in in_stock.filter(it => it > b) {
          expect familiarity(word, given[..turn]) <= familiarity("{a}{b}{c}", given[..turn])
        }
      }
    }

    for byte in word.bytes { left[byte - 'A'] -= 1 }
  }

  expect left.count(pile => pile > 0) < 3
}

test "of the trios that tie in every way, the first in the alphabet is chosen" (drawn: [Few; 6]) {
  var left = drawn.map(pile => Size(pile))
  given = deal(left)
  for turn, word in given {
    in_stock = alphabet[..6].filter(letter => left[letter[0] - 'A'] > 0)
    words = in_stock.flat_map(a => {
      in_stock.flat_map(b => in_stock.filter(c => a < b < c).map(c => "{a}{b}{c}"))
    })

    expect word == words.min_by(it => {
      (familiarity(it, given[..turn]), -it.bytes.sum(byte => Int(left[byte - 'A'])), Text(it))
    })

    for byte in word.bytes { left[byte - 'A'] -= 1 }
  }
}

test "the room is what always taking from the three biggest piles would serve" (drawn: List<Few>) {
  var piles = drawn.map(pile => Size(pile)), served = 0
  room = room_for(piles)
  while piles.count(pile => pile > 0) >= 3 {
    piles.sort_by(pile => -pile)
    for i in 0..3 { piles[i] -= 1 }
    served += 1
  }

  expect room == served
}
