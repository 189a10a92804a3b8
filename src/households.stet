// The coordinator's list of who is growing what, which they hand out packets from.
import calls { Seen }
import fields
import server/backend { Tx, User }
import ./access { Caller }
import ./account
import ./letters { Letter }
import ./state { Household, State, Status }

// What a coordinator is looking at when they hand over packets or release them. The page is sent
// the household's id as `gardener_id`, even if it's on paper.
pub data Place { gardener_id: Text, letters: List<Letter>, status: Status }

pub type Progress = to_collect | growing | half_answered | answered | failed

// Only a paper household has a `card` or a `phone`.
pub data Grower {
  place: Place,
  name: Text,
  area: Text,
  progress: Progress,
  note: Text,
  card: Int?,
  phone: Text,
}

pub Place is fields.Fields
pub Grower is fields.Fields

fn place_of(household_id: Str, household: Household) -> Place {
  Place { gardener_id: household_id, letters: household.trio.letters(), status: household.status }
}

pub fn progress_of(db: State, trial_id: Str, household_id: Str, status: Status) -> Progress {
  progress_for(status, db.answer_count(trial_id, household_id))
}

table progress_for(status: Status, answers: Int) -> Progress {
  :reserved | _ => :to_collect
  :growing  | 0 => :growing
  :growing  | 1 => :half_answered
  :growing  | _ => :answered
  :failed   | _ => :failed
}

export query list(user: User, db: State, trial_id: Text) -> List<Grower> {
  caller = access.reader(user)
  access.households(db, caller, trial_id).map(((household_id, household)) => {
    grower_of(db, caller, trial_id, household_id, household)
  })
}

pub fn grower_of(
  db: State,
  caller: Caller,
  trial_id: Str,
  household_id: Str,
  household: Household,
) -> Grower {
  contact = access.contact(db, caller, trial_id, household_id)
  Grower {
    place: place_of(household_id, household),
    name: if contact is some(on_paper) { on_paper.name } else { account.name_of(db, household_id) },
    area: household.area,
    progress: progress_of(db, trial_id, household_id, household.status),
    note: access.note(db, caller, trial_id, household_id) else "",
    card: household.card,
    phone: contact?.phone else "",
  }
}

// The household with its id, if it's still as the coordinator saw it.
fn as_seen(db: State, caller: Caller, trial_id: Str, seen: Seen<Place>) -> (Text, Household) {
  household_id = seen.value.gardener_id
  household = access.household_to_manage(db, caller, trial_id, household_id)
  seen.check_unchanged(place_of(household_id, household))
  (household_id, household)
}

export mutation hand_over(edit db: State, edit tx: Tx, trial_id: Text, seen: Seen<Place>) {
  (household_id, household) = as_seen(db, access.writer(tx), trial_id, seen)
  if household.status is not :reserved { return }
  db.households.put((trial_id, household_id), Household { ..household, status: :growing })
}

// For a handover that was marked by mistake.
export mutation undo_handover(edit db: State, edit tx: Tx, trial_id: Text, seen: Seen<Place>) {
  (household_id, household) = as_seen(db, access.writer(tx), trial_id, seen)
  if household.status is :failed or db.answer_count(trial_id, household_id) > 0 {
    fail calls.invalid("They've reported on their crop, so they did collect their packets.")
  }

  db.households.put((trial_id, household_id), Household { ..household, status: :reserved })
}

// Puts the packets of someone who never came for them back in stock.
export mutation release(edit db: State, edit tx: Tx, trial_id: Text, seen: Seen<Place>) {
  (household_id, household) = as_seen(db, access.writer(tx), trial_id, seen)
  if household.status is not :reserved {
    fail calls.invalid("Those packets have been collected, so they can't go back in stock.")
  }

  db.households.remove((trial_id, household_id))
  db.notes.remove((trial_id, household_id))
  if household.card is not none { db.contacts.remove((trial_id, household_id)) }
}
