// How a best and a worst become head-to-head results.
import ./letters { Letter, Trio }

pub type Question = yield | taste

// One household's answer to one question.
pub data Ranking { best: Letter, middle: Letter, worst: Letter }
  where best != middle and best != worst and middle != worst

// Returns none unless the best and the worst are two different varieties of this trio.
pub fn rank(trio: Trio, best: Letter, worst: Letter) -> Ranking? {
  claim (result is not none) == (best != worst and trio.has(best) and trio.has(worst))
  claim if result is some(ranked) {
    ranked.best == best and ranked.worst == worst and trio.has(ranked.middle)
  }

  if best == worst or not trio.has(best) or not trio.has(worst) { return none }
  middle = try trio.letters().first_where(letter => letter != best and letter != worst)
  Ranking { best, middle, worst }
}

// The winner, and then the loser.
pub type HeadToHead = (Letter, Letter)

pub fn Ranking.results(self) -> List<HeadToHead> {
  claim result.size == 3

  // Nothing beats itself, the best never loses, and the worst never wins.
  claim every it in result { it.0 != it.1 and it.1 != @best and it.0 != @worst }

  // No pair is counted twice, in either direction.
  claim every i in 0..3 {
    every j in 0..i {
      result[i] != result[j] and result[i] != (result[j].1, result[j].0)
    }
  }

  [(@best, @middle), (@best, @worst), (@middle, @worst)]
}

// Adds up many households' answers to one question. A result that nobody gave is left out.
pub fn tally(rankings: [Ranking]) -> Map<HeadToHead, Size> {
  claim result.values().sum() == 3 * rankings.size
  claim every it: HeadToHead {
    (result.get(it) else 0) == rankings.count(answer => answer.prefers(it.0, it.1))
  }

  var wins = Map<HeadToHead, Size>()
  for done, answer in rankings {
    invariant wins.values().sum() == 3 * done
    invariant every it: HeadToHead {
      (wins.get(it) else 0) == rankings[..done].count(earlier => earlier.prefers(it.0, it.1))
    }

    add_answer(edit wins, answer)
  }

  wins
}

fn add_answer(edit wins: Map<HeadToHead, Size>, answer: Ranking) {
  claim wins.values().sum() == (old wins).values().sum() + 3
  claim every it: HeadToHead {
    (wins.get(it) else 0)
      == ((old wins).get(it) else 0) + if answer.prefers(it.0, it.1) { 1 } else { 0 }
  }

  [first, second, third] = answer.results() else never
  wins.get_or_insert(first, 0) += 1
  wins.get_or_insert(second, 0) += 1
  wins.get_or_insert(third, 0) += 1
}

pub spec fn Ranking.prefers(self, one: Letter, other: Letter) -> Bool {
  one != other and (one == @best or one == @middle) and (other == @middle or other == @worst)
}

pub spec fn Ranking.ranks(self, trio: Trio) -> Bool {
  trio.has(@best) and trio.has(@middle) and trio.has(@worst)
}
