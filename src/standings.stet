// Ranks varieties by the share of their head-to-heads that they won.
import ./letters { Letter }
import ./ranking { HeadToHead }

// `place` is none for a variety that nobody has judged. Varieties that tie share the higher place.
pub data Standing { letter: Letter, won: Int, lost: Int, place: Int? = none }

// Returns the best first. Of those that tie, the one that has been judged more comes first.
pub fn of(letters: [Letter], wins: Map<HeadToHead, Size>) -> List<Standing> {
  records = letters.map(letter => Standing {
    letter,
    won: letters.sum(other => wins.get((letter, other)) else 0),
    lost: letters.sum(other => wins.get((other, letter)) else 0),
  })

  records
    .map(record => Standing { ..record, place: record.place_among(records) })
    .sorted_by(record => (record.place else Int.max_value(), -record.played()))
}

fn Standing.played(self) -> Int { @won + @lost }

// Shares are compared by multiplying across, so that rounding can't make a tie.
fn Standing.place_among(self, records: [Standing]) -> Int? {
  if @played() == 0 { return none }
  1 + records.count(other => other.won * @played() > @won * other.played())
}
