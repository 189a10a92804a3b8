const grown = Trio { first: "C", second: "K", third: "W" }

test "the variety that isn't named is in the middle" {
  expect rank(grown, "W", "C")?.results() == [("W", "K"), ("W", "C"), ("K", "C")]
  expect rank(grown, "K", "C")?.middle == "W" and rank(grown, "K", "W")?.middle == "C"
}

test "the best and the worst are two of the household's own" {
  (best, worst) = each(("K", "K"), ("A", "K"), ("K", "A"))
  expect rank(grown, best, worst) is none
}

test "households that disagree are both counted" {
  wins = tally([
    Ranking { best: "C", middle: "K", worst: "W" },
    Ranking { best: "K", middle: "C", worst: "W" },
  ])
  expect wins.get(("C", "K")) == 1 and wins.get(("K", "C")) == 1
  expect wins.get(("C", "W")) == 2 and wins.get(("W", "C")) is none
}
