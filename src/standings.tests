fn places(results: [(Letter, Letter, Size)]) -> List<Text> {
  wins = Map.of(results, it => ((it.0, it.1), it.2))
  of(["A", "B", "C", "D"], wins).map(it => "{it.letter}{it.place else 0}")
}

test "a better share beats more wins, and a variety that nobody judged has no place" {
  // B has won 5 of 8, C 3 of 10, and D 2 of 2.
  expect places([("B", "C", 5), ("C", "B", 3), ("D", "C", 2)]) == ["D1", "B2", "C3", "A0"]
  expect places([]) == ["A0", "B0", "C0", "D0"]
}

test "equal shares tie, and shares that only round alike don't" {
  expect places([("A", "B", 1), ("C", "D", 4)]) == ["C1", "A1", "D3", "B3"]
  expect places([("A", "B", 2), ("B", "A", 1), ("C", "D", 67), ("D", "C", 33)])
    == ["C1", "A2", "B3", "D4"]
}
