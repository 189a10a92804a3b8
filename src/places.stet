// Giving out a trial's places. Every household gets its three here, whether it signs up or is
// enrolled on paper, and the forecast counts from the same supply.
part proofs/places

import calls
import server/backend { Tx }
import ./access
import ./assignment { Supply }
import ./letters { alphabet, Letter, Trio }
import ./state { Household, ShortText, State, Trial }

pub fn check_takes_sign_ups(trial: Trial, tx: Tx) {
  if not trial.takes_sign_ups(tx.now) { fail calls.invalid("Sign-ups for this trial have ended.") }
  if access.is_coordinator_away(tx.members, trial) {
    fail calls.invalid("Sign-ups are paused until this trial's coordinator is back.")
  }
}

pub fn give_place(edit db: State, trial_id: Str, household_id: Str, area: ShortText, card: Int?) {
  spec before = supply_of(old db, trial_id)
  claim if succeeds { has_rarest_three(old db, db, trial_id, household_id) }
  claim if succeeds { took_one_place(before, db, trial_id) }

  trio = next_trio(db, trial_id) else fail calls.invalid("Sorry, the last packets have been taken.")
  spec given = trio
  db.households.insert((trial_id, household_id), Household { trio, area, status: :reserved, card })
  prove every letter: Letter {
    db.packets_given(trial_id, letter)
      == (old db).packets_given(trial_id, letter) + Int(given.has(letter))
  }

  prove every it: letters.Pair {
    db.growing_both(trial_id, it.0, it.1)
      == (old db).growing_both(trial_id, it.0, it.1) + Int(given.has(it.0) and given.has(it.1))
  }

  prove if supply_of(db, trial_id) returns after { after.follows(before, given) }
  proof if supply_of(db, trial_id) returns after {
    assignment.next_has_one_place_fewer(before, given, after)
  }
}

fn next_trio(db: State, trial_id: Str) -> Trio? {
  claim result == supply_of(db, trial_id).choose()
  claim if result is some(chosen) {
    is_in_stock(db, trial_id, chosen) and is_rarest(db, trial_id, chosen)
  } else {
    every trio: Trio { not is_in_stock(db, trial_id, trio) }
  }

  supply_of(db, trial_id).choose()
}

pub fn supply_of(db: State, trial_id: Str) -> Supply {
  claim describes(result, db, trial_id)
  claim every trio: Trio { result.has_in_stock(trio) == is_in_stock(db, trial_id, trio) }
  claim every trio: Trio { result.drawbacks(trio) == drawbacks(db, trial_id, trio) }

  var supply = Supply {}
  for done, letter in alphabet {
    invariant counts_packets(supply, db, trial_id, done)
    invariant supply.grown_together == [[0; 26]; 26]

    supply.left[done] = db.packets_left(trial_id, letter)
  }

  trios = access.trios_in_play(db, trial_id)
  for done, trio in trios {
    invariant counts_packets(supply, db, trial_id, 26)
    invariant every i in 0..26 {
      every j in 0..26 {
        supply.grown_together[i][j]
          == if i < j {
            trios[..done].count(it => it.has(alphabet[i]) and it.has(alphabet[j]))
          } else {
            0
          }
      }
    }

    supply.add_pairings(trio)
  }

  prove every trio: Trio {
    supply.has_in_stock(trio) == is_in_stock(db, trial_id, trio)
      and supply.drawbacks(trio) == drawbacks(db, trial_id, trio)
  } by {
    trio_matches(supply, db, trial_id, trio)
  }

  supply
}

// ## What the claims mean, in terms of the saved rows

// The household now has the three that had least often been grown together, of those in stock.
pub spec fn has_rarest_three(
  before: State,
  after: State,
  trial_id: Str,
  household_id: Str,
) -> Bool {
  after.households.row((trial_id, household_id)) is some(saved)
    and is_in_stock(before, trial_id, saved.trio)
    and is_rarest(before, trial_id, saved.trio)
}

// There's one place fewer than there was, and three packets fewer. So exactly as many get seed as
// forecast.stet tells the coordinator.
pub spec fn took_one_place(before: Supply, db: State, trial_id: Str) -> Bool {
  if supply_of(db, trial_id) returns after {
    after.places() == before.places() - 1 and after.left.sum() == before.left.sum() - 3
  }
}

spec fn is_rarest(db: State, trial_id: Str, trio: Trio) -> Bool {
  every other: Trio {
    if is_in_stock(db, trial_id, other) {
      drawbacks(db, trial_id, trio) <= drawbacks(db, trial_id, other)
    }
  }
}

pub spec fn is_in_stock(db: State, trial_id: Str, trio: Trio) -> Bool {
  spare(db, trial_id, trio.first) > 0
    and spare(db, trial_id, trio.second) > 0
    and spare(db, trial_id, trio.third) > 0
}

// The pairs that have met before, then their pairings in all, and then the fewer packets left.
spec fn drawbacks(db: State, trial_id: Str, trio: Trio) -> (Int, Int, Int) {
  Trio { first, second, third } = trio
  a = db.growing_both(trial_id, first, second)
  b = db.growing_both(trial_id, first, third)
  c = db.growing_both(trial_id, second, third)
  packets = spare(db, trial_id, first) + spare(db, trial_id, second) + spare(db, trial_id, third)
  (Int(a > 0) + Int(b > 0) + Int(c > 0), a + b + c, -packets)
}

spec fn spare(db: State, trial_id: Str, letter: Letter) -> Int {
  (db.packets.row((trial_id, letter)) else 0)
    - db.households.rows_with(it => it.holding, (trial_id, letter)).size()
}
