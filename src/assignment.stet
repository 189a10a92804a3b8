// Chooses the three varieties that the next household gets.
import ./letters { Letter, pair, Pair, Trio }

pub data Supply {
  left: Map<Letter, Size>,          // packets that nobody has yet
  grown_together: Map<Pair, Size>,  // households that have both
}

// Returns the trio that the trial would learn most from, or none if there's no trio left to give.
pub fn Supply.choose(self) -> Trio? {
  claim if result is some(trio) {
    @packets(trio.first) > 0 and @packets(trio.second) > 0 and @packets(trio.third) > 0
  }

  trios_of(@left.keys().filter(letter => @packets(letter) > 0)).min_by(trio => @cost(trio))
}

// The parts are compared in order. A pair that has never met matters most, since it's a gap in the
// results. Taking from the biggest piles keeps the scarce varieties in play for longer.
fn Supply.cost(self, trio: Trio) -> (Int, Int, Int) {
  meetings = trio.pairs().map(together => @grown_together.get(together) else 0)
  packets = trio.letters().sum(letter => @packets(letter))
  (meetings.count(count => count > 0), meetings.sum(), -packets)
}

fn Supply.packets(self, letter: Letter) -> Size { @left.get(letter) else 0 }

// 26 letters make 2,600 trios, which is few enough to try them all.
fn trios_of(letters: [Letter]) -> List<Trio> {
  claim every trio in result {
    letters.has(trio.first) and letters.has(trio.second) and letters.has(trio.third)
  }

  var trios = List<Trio>()
  for i in 0..letters.size {
    for j in i + 1..letters.size {
      for k in j + 1..letters.size {
        trios.push(Trio { first: letters[i], second: letters[j], third: letters[k] })
      }
    }
  }

  trios
}

// The most households that these piles of packets could serve. Each takes three packets, of which
// at least two aren't from the biggest pile, and at least one is from neither of the biggest two.
pub fn room_for(piles: [Size]) -> Int {
  [biggest, next, ..] = piles.sorted().reversed() else return 0
  total = piles.sum()
  min(total / 3, min((total - biggest) / 2, total - biggest - next))
}
