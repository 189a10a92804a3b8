// Ranks varieties by the share of their head-to-heads that they won.
import ./letters { Letter }
import ./ranking { HeadToHead }

// `place` is none for a variety that nobody has judged. Varieties that tie share the higher place.
pub data Standing { letter: Letter, won: Size, lost: Size, place: Int? = none }

// Returns the best first. Of those that tie, the one that has been judged more comes first.
pub fn of(letters: [Letter], wins: Map<HeadToHead, Size>) -> List<Standing> {
  claim is_permutation(result.map(it => it.letter), letters)
  claim every it in result {
    it.won == letters.sum(other => wins.get((it.letter, other)) else 0)
      and it.lost == letters.sum(other => wins.get((other, it.letter)) else 0)
  }

  claim are_placed_fairly(result)

  // No variety is listed or placed above one that did better, or shares a place with it.
  claim every i, it in result {
    every j, other in result {
      if it.outdid(other) { i < j and (it.place else 0) < (other.place else 0) }
    }
  }

  records = letters.map(letter => Standing {
    letter,
    won: letters.sum(other => wins.get((letter, other)) else 0),
    lost: letters.sum(other => wins.get((other, letter)) else 0),
  })

  placed = records.map(record => Standing { ..record, place: record.place_among(records) })
  prove placed.map(it => it.letter) == letters
  prove are_placed_fairly(placed)
  prove every it in placed {
    every other in placed {
      if it.outdid(other) { (it.place else 0) < (other.place else 0) }
    }
  } by {
    fewer_outdid(placed, it, other)
  }

  placed.sorted_by(record => (record.place else Int.max_value(), -record.played()))
}

fn Standing.played(self) -> Int { @won + @lost }

// Shares are compared by multiplying across, so that rounding can't make a tie.
fn Standing.place_among(self, records: [Standing]) -> Int? {
  claim if @is_judged() {
    result == 1 + records.count(other => other.outdid(self))
  } else {
    result is none
  }

  if @played() == 0 { return none }
  1 + records.count(other => other.won * @played() > @won * other.played())
}

// A variety's place is one more than the number that did better, so equal shares tie.
pub spec fn are_placed_fairly(all: [Standing]) -> Bool {
  every it in all {
    if it.is_judged() {
      it.place == 1 + all.count(other => other.outdid(it))
    } else {
      it.place is none
    }
  }
}

spec fn Standing.is_judged(self) -> Bool { @won > 0 or @lost > 0 }

// Whether it won the larger share, which is the same as having more wins for each loss.
spec fn Standing.outdid(self, other: Standing) -> Bool { @won * other.lost > other.won * @lost }

// Whatever outdid the better variety outdid the worse one too, and so did the better one itself.
proof fn fewer_outdid(all: [Standing], better: Standing, worse: Standing) {
  require better.outdid(worse)
  claim all.count(it => it.outdid(better)) + Int(all.has(better))
    <= all.count(it => it.outdid(worse))

  last = all.last() else return
  fewer_outdid(all[..all.size - 1], better, worse)
  if last.outdid(better) { outdoing_carries_on(last, better, worse) }
}

proof fn outdoing_carries_on(a: Standing, b: Standing, c: Standing) {
  require a.outdid(b), b.outdid(c)
  claim a.outdid(c)
}
