// A gardener's own part in a trial: joining it, seeing their three packets, and leaving.
import calls { Seen }
import server/backend { Tx, User }
import ./access { Caller }
import ./calendar
import ./letters { Letter, Trio }
import ./places
import ./roles { Role }
import ./state { ShortText, State }
import ./visible

pub type Status = state.Status

// `name` is none while it's hidden.
pub data Variety { key letter: Letter, name: Text? }

pub data Garden { varieties: List<Variety>, status: Status }

// Returns none if the user hasn't joined this trial.
export query mine(user: User, db: State, trial_id: Text) -> Garden? {
  spec own = db.households.row((trial_id, user.id))?.trio
  claim if succeeds { (result is none) == (own is none) }
  claim if succeeds and result is some(garden) and own is some(trio) {
    garden.varieties.map(it => it.letter) == [trio.first, trio.second, trio.third]
      and are_named_if_closed(garden.varieties, db, trial_id)
  }

  caller = access.reader(user)
  household = try access.own_household(db, caller, trial_id)
  Garden {
    varieties: varieties_of(db, caller, trial_id, household.trio.letters()),
    status: household.status,
  }
}

pub fn varieties_of(db: State, caller: Caller, trial_id: Str, wanted: [Letter]) -> List<Variety> {
  claim result.map(it => it.letter) == wanted
  claim are_named_if_closed(result, db, trial_id)

  wanted.map(letter => {
    Variety { letter, name: access.variety_name(db, caller, trial_id, letter) }
  })
}

// Mutations run one at a time, so nobody can take these packets between the count and the save.
export mutation join(edit db: State, edit tx: Tx, trial_id: Text, area: ShortText) {
  spec before = places.supply_of(old db, trial_id)
  claim if succeeds { places.has_rarest_three(old db, db, trial_id, tx.user_id) }
  claim if succeeds { places.took_one_place(before, db, trial_id) }

  // Nobody who may join is turned away while three varieties are in stock.
  claim if fails and is_welcome(old db, trial_id, old tx, area) {
    every trio: Trio { not places.is_in_stock(old db, trial_id, trio) }
  }

  claim if fails and is_welcome(old db, trial_id, old tx, area) { before.places() == 0 }

  visible.check_filled_in(area, "area")
  caller = access.writer(tx)
  trial = access.trial_to_join(db, caller, trial_id)
  if db.households.has((trial_id, caller.id)) {
    fail calls.invalid("You've already joined this trial.")
  }

  places.check_takes_sign_ups(trial, tx)
  places.give_place(edit db, trial_id, caller.id, area, card: none)
}

export mutation leave(edit db: State, edit tx: Tx, trial_id: Text, seen: Seen<List<Variety>>) {
  caller = access.writer(tx)
  household = access.own_household_to_change(db, caller, trial_id)
  seen.check_unchanged(varieties_of(db, caller, trial_id, household.trio.letters()))
  if household.status is not :reserved {
    fail calls.invalid("You've collected your packets, so they can't go to anyone else now.")
  }

  db.households.remove((trial_id, caller.id))
  db.notes.remove((trial_id, caller.id))
}

// ## What the claims mean, in terms of the saved rows

pub spec fn are_named_if_closed(varieties: [Variety], db: State, trial_id: Str) -> Bool {
  db.trials.row(trial_id)?.stage != :closed
    or every it in varieties { it.name == db.name_behind(trial_id, it.letter) }
}

spec fn is_welcome(db: State, trial_id: Str, tx: Tx, area: Str) -> Bool {
  trial = db.trials.row(trial_id) else return false
  coordinator = tx.members.get(trial.coordinator_id) else return false
  trial.stage == :running
    and calendar.today(tx.now) <= trial.details.join_by
    and not coordinator.disabled
    and coordinator.role >= Role.coordinator.rank()
    and trial.coordinator_id != tx.user_id
    and db.households.row((trial_id, tx.user_id)) is none
    and visible.can_be_seen(area)
}
