// Lemmas which carry each count from the saved answers to the survey.
part of results

// Coverage is counted from the trios, since it's shown to people who may not see the answers.
proof fn trios_count_comparisons(saved: [SavedAnswer], trios: [Trio], it: Pair) {
  require saved.size == trios.size, it.0 != it.1
  require every i, trio in trios {
    state.unsealed(saved[i].1) is some(answer) and answer.ranks(trio)
  }

  claim trios.count(trio => trio.has(it.0) and trio.has(it.1)) == comparisons(saved, it.0, it.1)

  if saved.size > 0 {
    trios_count_comparisons(saved[..saved.size - 1], trios[..saved.size - 1], it)
  }
}

proof fn rankings_count_preferences(saved: [SavedAnswer], rankings: [Ranking], it: Pair) {
  require saved.size == rankings.size
  require every i, answer in rankings { state.unsealed(saved[i].1) == answer }
  claim rankings.count(answer => answer.prefers(it.0, it.1)) == preferences(saved, it.0, it.1)

  if saved.size > 0 {
    rankings_count_preferences(saved[..saved.size - 1], rankings[..saved.size - 1], it)
  }
}

proof fn totals_count_preferences(
  saved: [SavedAnswer],
  wins: Map<HeadToHead, Size>,
  listed: [Letter],
  ranked: [Standing],
  letter: Letter,
) {
  require every it: Pair { (wins.get(it) else 0) == preferences(saved, it.0, it.1) }
  require is_permutation(ranked.map(it => it.letter), listed)
  claim listed.sum(other => wins.get((letter, other)) else 0)
    == ranked.sum(other => preferences(saved, letter, other.letter))
  claim listed.sum(other => wins.get((other, letter)) else 0)
    == ranked.sum(other => preferences(saved, other.letter, letter))

  permutation_sum(ranked.map(it => it.letter), listed, other => preferences(saved, letter, other))
  permutation_sum(ranked.map(it => it.letter), listed, other => preferences(saved, other, letter))
}
