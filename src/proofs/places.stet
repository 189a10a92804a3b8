// Lemmas which tie a Supply to the saved rows that it describes.
part of places

spec fn describes(supply: Supply, db: State, trial_id: Str) -> Bool {
  counts_packets(supply, db, trial_id, 26) and every i in 0..26 {
    every j in 0..26 {
      supply.grown_together[i][j]
        == if i < j { db.growing_both(trial_id, alphabet[i], alphabet[j]) } else { 0 }
    }
  }
}

// This names `packets_left` as well as `spare`, since a proof can follow that through a sign-up.
spec fn counts_packets(supply: Supply, db: State, trial_id: Str, letters_done: Int) -> Bool {
  every i in 0..26 {
    if i < letters_done {
      supply.left[i] == spare(db, trial_id, alphabet[i])
        and db.packets_left(trial_id, alphabet[i]) returns _
        and supply.left[i] == db.packets_left(trial_id, alphabet[i])
    }
  }
}

proof fn meetings_match(supply: Supply, db: State, trial_id: Str, one: Letter, other: Letter) {
  require describes(supply, db, trial_id)
  claim if one != other {
    supply.meetings(one, other) == db.growing_both(trial_id, one, other)
  }

  (i, j) = (letters.position_of(one), letters.position_of(other))
  prove alphabet[i] == one and alphabet[j] == other
  prove db.growing_both(trial_id, other, one) == db.growing_both(trial_id, one, other)
  if i < j {
    prove supply.grown_together[i][j] == db.growing_both(trial_id, one, other)
  }

  if j < i {
    prove supply.grown_together[j][i] == db.growing_both(trial_id, other, one)
  }
}

proof fn trio_matches(supply: Supply, db: State, trial_id: Str, trio: Trio) {
  require describes(supply, db, trial_id)
  claim supply.has_in_stock(trio) == is_in_stock(db, trial_id, trio)
  claim supply.drawbacks(trio) == drawbacks(db, trial_id, trio)

  prove every letter: Letter { supply.pile(letter) == spare(db, trial_id, letter) }

  meetings_match(supply, db, trial_id, trio.first, trio.second)
  meetings_match(supply, db, trial_id, trio.first, trio.third)
  meetings_match(supply, db, trial_id, trio.second, trio.third)
}
