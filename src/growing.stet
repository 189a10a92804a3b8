// A gardener's own part in a trial: joining it, and getting their three packets.
part proofs/growing

import calls { Seen }
import server/backend { Tx, User }
import ./access { Caller }
import ./assignment { Supply }
import ./calendar
import ./letters { alphabet, Letter, Trio }
import ./roles { Role }
import ./state { Household, ShortText, State, Trial }
import ./visible

pub type Status = state.Status

// `name` is none while it's hidden.
pub data Variety { key letter: Letter, name: Text? }

pub data Garden { varieties: List<Variety>, status: Status }

// Returns none if the user hasn't joined this trial.
export query mine(user: User, db: State, trial_id: Text) -> Garden? {
  spec own = db.households.row((trial_id, user.id))?.trio
  claim if succeeds { (result is none) == (own is none) }
  claim if succeeds and result is some(garden) and own is some(trio) {
    garden.varieties.map(it => it.letter) == [trio.first, trio.second, trio.third]
      and are_named_if_closed(garden.varieties, db, trial_id)
  }

  caller = access.reader(user)
  household = try access.own_household(db, caller, trial_id)
  Garden {
    varieties: varieties_of(db, caller, trial_id, household.trio.letters()),
    status: household.status,
  }
}

pub fn varieties_of(db: State, caller: Caller, trial_id: Str, wanted: [Letter]) -> List<Variety> {
  claim result.map(it => it.letter) == wanted
  claim are_named_if_closed(result, db, trial_id)

  wanted.map(letter => {
    Variety { letter, name: access.variety_name(db, caller, trial_id, letter) }
  })
}

// Mutations run one at a time, so nobody can take these packets between the count and the save.
export mutation join(edit db: State, edit tx: Tx, trial_id: Text, area: ShortText) {
  claim if succeeds {
    db.households.row((trial_id, tx.user_id)) is some(saved)
      and is_in_stock(old db, trial_id, saved.trio)
      and is_rarest(old db, trial_id, saved.trio)
  }

  // Nobody who may join is turned away while three varieties are in stock.
  claim if fails and is_welcome(old db, trial_id, old tx, area) {
    every trio: Trio { not is_in_stock(old db, trial_id, trio) }
  }

  // So exactly as many get seed as forecast.stet tells the coordinator.
  spec before = supply_of(old db, trial_id)
  claim if succeeds and supply_of(db, trial_id) returns after {
    after.places() == before.places() - 1 and after.left.sum() == before.left.sum() - 3
  }

  claim if fails and is_welcome(old db, trial_id, old tx, area) { before.places() == 0 }

  visible.check_filled_in(area, "area")
  caller = access.writer(tx)
  trial = access.trial_to_join(db, caller, trial_id)
  if db.households.has((trial_id, caller.id)) {
    fail calls.invalid("You've already joined this trial.")
  }

  check_takes_sign_ups(trial, tx)
  give_place(edit db, trial_id, caller.id, area, card: none)
}

pub fn check_takes_sign_ups(trial: Trial, tx: Tx) {
  if not trial.takes_sign_ups(tx.now) { fail calls.invalid("Sign-ups for this trial have ended.") }
  if access.is_coordinator_away(tx.members, trial) {
    fail calls.invalid("Sign-ups are paused until this trial's coordinator is back.")
  }
}

// Every household gets its three here, whether it signs up or is enrolled on paper.
pub fn give_place(edit db: State, trial_id: Str, id: Str, area: ShortText, card: Int?) {
  claim if succeeds {
    db.households.row((trial_id, id)) is some(saved)
      and is_in_stock(old db, trial_id, saved.trio)
      and is_rarest(old db, trial_id, saved.trio)
  }

  spec before = supply_of(old db, trial_id)
  claim if succeeds and supply_of(db, trial_id) returns after {
    after.places() == before.places() - 1 and after.left.sum() == before.left.sum() - 3
  }

  trio = next_trio(db, trial_id) else fail calls.invalid("Sorry, the last packets have been taken.")
  spec given = trio
  db.households.insert((trial_id, id), Household { trio, area, status: :reserved, card })
  prove every letter: Letter {
    db.packets_given(trial_id, letter)
      == (old db).packets_given(trial_id, letter) + Int(given.has(letter))
  }

  prove every it: letters.Pair {
    db.growing_both(trial_id, it.0, it.1)
      == (old db).growing_both(trial_id, it.0, it.1) + Int(given.has(it.0) and given.has(it.1))
  }

  prove if supply_of(db, trial_id) returns after { after.follows(before, given) }
  proof if supply_of(db, trial_id) returns after {
    assignment.next_has_one_place_fewer(before, given, after)
  }
}

fn next_trio(db: State, trial_id: Str) -> Trio? {
  claim result == supply_of(db, trial_id).choose()
  claim if result is some(chosen) {
    is_in_stock(db, trial_id, chosen) and is_rarest(db, trial_id, chosen)
  } else {
    every trio: Trio { not is_in_stock(db, trial_id, trio) }
  }

  supply_of(db, trial_id).choose()
}

pub fn supply_of(db: State, trial_id: Str) -> Supply {
  claim describes(result, db, trial_id)
  claim every trio: Trio { result.has_in_stock(trio) == is_in_stock(db, trial_id, trio) }
  claim every trio: Trio { result.drawbacks(trio) == drawbacks(db, trial_id, trio) }

  var supply = Supply {}
  for done, letter in alphabet {
    invariant counts_packets(supply, db, trial_id, done)
    invariant supply.grown_together == [[0; 26]; 26]

    supply.left[done] = db.packets_left(trial_id, letter)
  }

  trios = access.trios_in_play(db, trial_id)
  for done, trio in trios {
    invariant counts_packets(supply, db, trial_id, 26)
    invariant every i in 0..26 {
      every j in 0..26 {
        supply.grown_together[i][j]
          == if i < j {
            trios[..done].count(it => it.has(alphabet[i]) and it.has(alphabet[j]))
          } else {
            0
          }
      }
    }

    supply.add_pairings(trio)
  }

  prove every trio: Trio {
    supply.has_in_stock(trio) == is_in_stock(db, trial_id, trio)
      and supply.drawbacks(trio) == drawbacks(db, trial_id, trio)
  } by {
    trio_matches(supply, db, trial_id, trio)
  }

  supply
}

export mutation leave(edit db: State, edit tx: Tx, trial_id: Text, seen: Seen<List<Variety>>) {
  caller = access.writer(tx)
  household = access.own_household_to_change(db, caller, trial_id)
  seen.check_unchanged(varieties_of(db, caller, trial_id, household.trio.letters()))
  if household.status is not :reserved {
    fail calls.invalid("You've collected your packets, so they can't go to anyone else now.")
  }

  db.households.remove((trial_id, caller.id))
  db.notes.remove((trial_id, caller.id))
}

// ## What the claims mean, in terms of the saved rows

pub spec fn are_named_if_closed(varieties: [Variety], db: State, trial_id: Str) -> Bool {
  db.trials.row(trial_id)?.stage != :closed
    or every it in varieties { it.name == db.name_behind(trial_id, it.letter) }
}

spec fn is_welcome(db: State, trial_id: Str, tx: Tx, area: Str) -> Bool {
  trial = db.trials.row(trial_id) else return false
  coordinator = tx.members.get(trial.coordinator_id) else return false
  trial.stage == :running
    and calendar.today(tx.now) <= trial.details.join_by
    and not coordinator.disabled
    and coordinator.role >= Role.coordinator.rank()
    and trial.coordinator_id != tx.user_id
    and db.households.row((trial_id, tx.user_id)) is none
    and visible.can_be_seen(area)
}

pub spec fn is_rarest(db: State, trial_id: Str, trio: Trio) -> Bool {
  every other: Trio {
    if is_in_stock(db, trial_id, other) {
      drawbacks(db, trial_id, trio) <= drawbacks(db, trial_id, other)
    }
  }
}

pub spec fn is_in_stock(db: State, trial_id: Str, trio: Trio) -> Bool {
  spare(db, trial_id, trio.first) > 0
    and spare(db, trial_id, trio.second) > 0
    and spare(db, trial_id, trio.third) > 0
}

// The pairs that have met before, then their pairings in all, and then the fewer packets left.
spec fn drawbacks(db: State, trial_id: Str, trio: Trio) -> (Int, Int, Int) {
  Trio { first, second, third } = trio
  a = db.growing_both(trial_id, first, second)
  b = db.growing_both(trial_id, first, third)
  c = db.growing_both(trial_id, second, third)
  packets = spare(db, trial_id, first) + spare(db, trial_id, second) + spare(db, trial_id, third)
  (Int(a > 0) + Int(b > 0) + Int(c > 0), a + b + c, -packets)
}

spec fn spare(db: State, trial_id: Str, letter: Letter) -> Int {
  (db.packets.row((trial_id, letter)) else 0)
    - db.households.rows_with(it => it.holding, (trial_id, letter)).size()
}
