// Households with no account, which their trial's coordinator enrols and gives a numbered card.
import calls { Edit }
import server/backend { Tx, User }
import server/private_rows { Private }
import ./access { Caller }
import ./calendar
import ./households { Grower }
import ./places
import ./roles { Role }
import ./state { Contact, Household, PhoneNumber, ShortText, State, UserName }
import ./visible

pub data Enrolment { name: UserName, area: ShortText, phone: PhoneNumber }

// Returns the number of its card. Names may repeat, so it's the page's idempotency key that tells a
// request which was sent again from a second household.
export mutation enrol(edit db: State, edit tx: Tx, trial_id: Text, details: Enrolment) -> Int {
  // The coordinator is told a number that's new, of a household that got what a sign-up would.
  claim if succeeds {
    (old db).cards.row((trial_id, result)) is none
      and db.cards.row((trial_id, result)) is some(household_id)
      and db.households.row((trial_id, household_id)) is some(saved)
      and saved.card == result
      and saved.area == details.area
      and identical(
        db.contacts.row((trial_id, household_id)),
        some(Private(trial_id, Contact { name: details.name, phone: details.phone })),
      )
      and places.has_rarest_three(old db, db, trial_id, household_id)
  }

  // It takes one of the places that forecast.stet counts, and is only refused one if none is left.
  spec before = places.supply_of(old db, trial_id)
  claim if succeeds { places.took_one_place(before, db, trial_id) }
  claim if fails and may_enrol(old db, trial_id, old tx, details) { before.places() == 0 }

  trial = access.own_trial(db, access.writer(tx), trial_id)
  check_text(details)
  access.check_has_opened(trial)
  places.check_takes_sign_ups(trial, tx)

  (household_id, number) = (tx.new_id(), db.cards.count_under(trial_id) + 1)
  places.give_place(edit db, trial_id, household_id, details.area, card: number)
  prove identical(db.contacts, (old db).contacts)
  db.cards.insert((trial_id, number), household_id)
  db.contacts.insert((trial_id, household_id), contact_for(trial_id, details))
  number
}

fn check_text(details: Enrolment) {
  claim succeeds == (visible.can_be_seen(details.name) and visible.can_be_seen(details.area))

  visible.check_user_name(details.name)
  visible.check_filled_in(details.area, "area")
}

fn contact_for(trial_id: Str, details: Enrolment) -> Private<Contact> {
  Private(trial_id, Contact { name: details.name, phone: details.phone })
}

pub data Enrolled { details: Enrolment, grower: Grower }

export query one(user: User, db: State, trial_id: Text, number: Int) -> Enrolled {
  caller = access.reader(user)
  (household_id, household) = access.paper_household(db, caller, trial_id, number)
  Enrolled {
    details: details_of(db, caller, trial_id, household_id, household),
    grower: households.grower_of(db, caller, trial_id, household_id, household),
  }
}

fn details_of(
  db: State,
  caller: Caller,
  trial_id: Str,
  household_id: Str,
  household: Household,
) -> Enrolment {
  contact =
    access.contact(db, caller, trial_id, household_id) else panic("a paper household has one")
  Enrolment { name: contact.name, area: household.area, phone: contact.phone }
}

export mutation correct(
  edit db: State,
  edit tx: Tx,
  trial_id: Text,
  number: Int,
  edited: Edit<Enrolment>,
) -> Enrolment {
  caller = access.writer(tx)
  (household_id, household) = access.paper_household_to_change(db, caller, trial_id, number)
  details = edited.over(details_of(db, caller, trial_id, household_id, household))
  check_text(details)
  db.households.put((trial_id, household_id), Household { ..household, area: details.area })
  db.contacts.put((trial_id, household_id), contact_for(trial_id, details))
  details
}

spec fn may_enrol(db: State, trial_id: Str, tx: Tx, details: Enrolment) -> Bool {
  trial = db.trials.row(trial_id) else return false
  account = tx.members.get(tx.user_id) else return false
  trial.stage == :running
    and calendar.today(tx.now) <= trial.details.join_by
    and trial.coordinator_id == tx.user_id
    and min(tx.role, account.role) >= Role.coordinator.rank()
    and not account.disabled
    and visible.can_be_seen(details.name)
    and visible.can_be_seen(details.area)
}
