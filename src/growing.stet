// A gardener's own part in a trial: joining it, and getting their three packets.
import calls { Seen }
import server/backend { Tx, User }
import ./access { Caller }
import ./assignment { Supply }
import ./letters { Letter, Trio }
import ./state { Household, ShortText, State }

pub type Status = state.Status

// `name` is none while it's hidden.
pub data Variety { key letter: Letter, name: Text? }

pub data Garden { varieties: List<Variety>, status: Status }

// Returns none if the user hasn't joined this trial.
export query mine(user: User, db: State, trial_id: Text) -> Garden? {
  caller = access.reader(user)
  household = try access.own_household(db, caller, trial_id)
  Garden {
    varieties: varieties_of(db, caller, trial_id, household.trio.letters()),
    status: household.status,
  }
}

pub fn varieties_of(db: State, caller: Caller, trial_id: Str, wanted: [Letter]) -> List<Variety> {
  wanted.map(letter => {
    Variety { letter, name: access.variety_name(db, caller, trial_id, letter) }
  })
}

// Mutations run one at a time, so nobody can take these packets between the count and the save.
export mutation join(edit db: State, edit tx: Tx, trial_id: Text, area: ShortText) {
  caller = access.writer(tx)
  trial = access.trial_to_join(db, caller, trial_id)
  if db.households.has((trial_id, caller.id)) {
    fail calls.invalid("You've already joined this trial.")
  }

  if not trial.takes_sign_ups(tx.now) { fail calls.invalid("Sign-ups for this trial have ended.") }

  trio = next_trio(db, trial_id) else fail calls.invalid("Sorry, the last packets have been taken.")
  db.households.insert((trial_id, caller.id), Household { trio, area, status: :reserved })
}

fn next_trio(db: State, trial_id: Str) -> Trio? {
  claim if result is some(trio) {
    db.packets_left(trial_id, trio.first) > 0
      and db.packets_left(trial_id, trio.second) > 0
      and db.packets_left(trial_id, trio.third) > 0
  }

  var left = Map<Letter, Size>()
  for letter in db.letters(trial_id) {
    invariant every counted, packets in left { packets == db.packets_left(trial_id, counted) }

    left[letter] = db.packets_left(trial_id, letter)
  }

  grown_together = letters.count_pairs(access.trios_in_play(db, trial_id))
  Supply { left, grown_together }.choose()
}

export mutation collect(edit db: State, edit tx: Tx, trial_id: Text, seen: Seen<List<Variety>>) {
  caller = access.writer(tx)
  household = access.own_household_to_change(db, caller, trial_id)
  seen.check_unchanged(varieties_of(db, caller, trial_id, household.trio.letters()))
  if household.status is not :reserved { return }
  db.households.put((trial_id, caller.id), Household { ..household, status: :growing })
}

export mutation leave(edit db: State, edit tx: Tx, trial_id: Text, seen: Seen<List<Variety>>) {
  caller = access.writer(tx)
  household = access.own_household_to_change(db, caller, trial_id)
  seen.check_unchanged(varieties_of(db, caller, trial_id, household.trio.letters()))
  if household.status is not :reserved {
    fail calls.invalid("You've collected your packets, so they can't go to anyone else now.")
  }

  db.households.remove((trial_id, caller.id))
  db.notes.remove((trial_id, caller.id))
}
