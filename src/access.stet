// Who may see and do what. Queries and mutations get their rows from these functions, and don't
// test the caller themselves.
import calls
import server/backend { Tx, User }
import server/members { Members }
import server/private_rows
import ./letters { Letter, Pair, Trio }
import ./ranking { Question, Ranking }
import ./roles { Role }
import ./state { Contact, Household, LongText, ShortText, State, Trial }

// Who is asking. Only this module can make one, so an export can't ask as someone else.
pub check Caller { pub readonly id: Text, rank: Int }

pub fn reader(user: User) -> Caller { Caller { id: user.id, rank: user.role } }

// A mutation takes its caller from the transaction, as the rules do.
pub fn writer(tx: Tx) -> Caller { Caller { id: tx.user_id, rank: tx.role } }

pub fn Caller.is_coordinator(self) -> Bool { @rank >= Role.coordinator.rank() }

pub fn Caller.runs(self, trial: Trial) -> Bool { @is_coordinator() and trial.coordinator_id == @id }

pub fn Caller.sees_results(self, trial: Trial) -> Bool { trial.stage is :closed or @runs(trial) }

pub fn Caller.may_close(self, trial: Trial) -> Bool { @runs(trial) or @rank >= Role.admin.rank() }

fn Caller.may_see(self, trial: Trial) -> Bool { trial.stage is not :draft or @runs(trial) }

// The trials that the caller may see, with their ids, newest first.
pub fn trials(db: State, caller: Caller) -> List<(Text, Trial)> {
  claim every (_, it) in result { it.stage != :draft or it.coordinator_id == caller.id }

  db.trials.all().reversed().to_list().filter(((_, saved)) => caller.may_see(saved))
}

pub fn trial(db: State, caller: Caller, trial_id: Str) -> Trial {
  claim if succeeds { result.stage != :draft or result.coordinator_id == caller.id }

  if db.trials.get(trial_id) is some(saved) and caller.may_see(saved) { return saved }
  fail calls.not_found("There's no such trial.")
}

pub fn own_trial(db: State, caller: Caller, trial_id: Str) -> Trial {
  saved = trial(db, caller, trial_id)
  if not caller.runs(saved) {
    fail calls.forbidden("That's only for this trial's coordinator.")
  }

  saved
}

pub fn trial_to_change(db: State, caller: Caller, trial_id: Str) -> Trial {
  saved = own_trial(db, caller, trial_id)
  if saved.stage is :closed { fail calls.invalid(has_closed) }
  saved
}

pub fn trial_to_close(db: State, caller: Caller, trial_id: Str) -> Trial {
  saved = trial(db, caller, trial_id)
  if not caller.may_close(saved) {
    fail calls.forbidden("Only its coordinator or an admin can close a trial.")
  }

  check_running(saved)
  saved
}

pub fn trial_to_repeat(db: State, caller: Caller, trial_id: Str) -> Trial {
  saved = own_trial(db, caller, trial_id)
  if saved.stage is not :closed {
    fail calls.invalid("A trial can't be run again until it has closed.")
  }

  saved
}

// This goes by who started the trial, since they still know the names if they lose their role.
pub fn trial_to_join(db: State, caller: Caller, trial_id: Str) -> Trial {
  saved = trial(db, caller, trial_id)
  if saved.coordinator_id == caller.id {
    fail calls.forbidden("You know the names behind the letters, so you can't grow in this trial.")
  }

  saved
}

// Nobody can hand out a trial's seed while its coordinator is disabled or lacks the role.
pub fn is_coordinator_away(accounts: Members, saved: Trial) -> Bool {
  member = accounts.get(saved.coordinator_id) else return true
  member.disabled or member.role < Role.coordinator.rank()
}

pub fn check_may_start_trial(caller: Caller) {
  if not caller.is_coordinator() {
    fail calls.forbidden("Only a coordinator can start a trial.")
  }
}

pub fn check_has_opened(saved: Trial) {
  if saved.stage is :draft { fail calls.invalid("This trial hasn't opened yet.") }
}

fn check_running(saved: Trial) {
  check_has_opened(saved)
  if saved.stage is :closed { fail calls.invalid(has_closed) }
}

const has_closed = "This trial has closed, so nothing in it can change."

// Returns none if the name is still hidden from the caller. No other function can read one.
pub fn variety_name(db: State, caller: Caller, trial_id: Str, letter: Letter) -> ShortText? {
  claim if result is not none {
    db.trials.get(trial_id) is some(its)
      and (its.stage is :closed or its.coordinator_id == caller.id)
  }

  claim if caller.is_in_the_know(db, trial_id) { result == db.name_behind(trial_id, letter) }

  if not caller.sees_results(try db.trials.get(trial_id)) { return none }
  stored = try db.variety_names.get((trial_id, letter))
  stored.read(private_rows.read_as(trial_id))
}

pub fn own_household(db: State, caller: Caller, trial_id: Str) -> Household? {
  db.households.get((trial_id, caller.id))
}

// The trios that have been given out and haven't failed. They don't say who has them.
pub fn trios_in_play(db: State, trial_id: Str) -> List<Trio> {
  claim every it: Pair {
    result.count(trio => trio.has(it.0) and trio.has(it.1)) == db.growing_both(trial_id, it.0, it.1)
  }

  trios = db.households_in(trial_id).filter(row => row.1.status != :failed).map(row => row.1.trio)
  prove every it: Pair {
    trios.count(trio => trio.has(it.0) and trio.has(it.1)) == db.growing_both(trial_id, it.0, it.1)
  } by {
    filters_keep_count(db.households.entries(), trial_id, it)
  }

  trios
}

proof fn filters_keep_count(rows: [((Text, Text), Household)], trial_id: Str, it: Pair) {
  spec trios = rows
    .filter(row => row.0.0 == trial_id)
    .filter(row => row.1.status != :failed)
    .map(row => row.1.trio)
  claim trios.count(trio => trio.has(it.0) and trio.has(it.1))
    == rows.count(row => row.0.0 == trial_id and row.1.grows_both(it.0, it.1))

  if rows.size > 0 { filters_keep_count(rows[..rows.size - 1], trial_id, it) }
}

pub fn own_household_to_change(db: State, caller: Caller, trial_id: Str) -> Household {
  check_running(trial(db, caller, trial_id))
  if own_household(db, caller, trial_id) is some(own) and own.card is none { return own }
  fail calls.forbidden("You aren't growing in this trial.")
}

// Each household in the caller's own trial, with its id.
pub fn households(db: State, caller: Caller, trial_id: Str) -> List<(Text, Household)> {
  claim if succeeds { db.trials.get(trial_id)?.coordinator_id == caller.id }

  _ = own_trial(db, caller, trial_id)
  db.households.all().under(trial_id).map(row => (row.key().1, row.value()))
}

pub fn household_to_manage(
  db: State,
  caller: Caller,
  trial_id: Str,
  household_id: Str,
) -> Household {
  check_running(own_trial(db, caller, trial_id))
  db.households.get((trial_id, household_id))
    else fail calls.not_found("That gardener has left the trial.")
}

// The household that has this card in the caller's own trial, with its id.
pub fn paper_household(db: State, caller: Caller, trial_id: Str, number: Int) -> (Text, Household) {
  claim if succeeds {
    caller.is_in_charge(db, trial_id)
      and db.households.row((trial_id, result.0)) == result.1
      and result.1.card == number
      and db.cards.row((trial_id, number)) == result.0
  }

  _ = own_trial(db, caller, trial_id)
  household_id =
    db.cards.get((trial_id, number)) else fail calls.not_found("There's no card {number}.")
  if db.households.get((trial_id, household_id)) is some(household) and household.card == number {
    return (household_id, household)
  }

  fail calls.not_found("Card {number} was released, so it's no longer in the trial.")
}

pub fn paper_household_to_change(
  db: State,
  caller: Caller,
  trial_id: Str,
  number: Int,
) -> (Text, Household) {
  check_running(own_trial(db, caller, trial_id))
  paper_household(db, caller, trial_id, number)
}

// A paper household's name and phone number, which stay private after the trial closes.
pub fn contact(db: State, caller: Caller, trial_id: Str, household_id: Str) -> Contact? {
  claim if result is not none { caller.is_in_charge(db, trial_id) }

  if not caller.runs(try db.trials.get(trial_id)) { return none }
  stored = try db.contacts.get((trial_id, household_id))
  stored.read(private_rows.read_as(trial_id))
}

pub fn own_answer(db: State, caller: Caller, trial_id: Str, question: Question) -> Ranking? {
  claim if result is not none {
    db.answers.get((trial_id, caller.id, question.name))?.owner == caller.id
  }

  stored = try db.answers.get((trial_id, caller.id, question.name))
  stored.read(private_rows.read_as(caller.id))
}

// What the coordinator typed in from a card. They can't read this way what a gardener answered.
pub fn paper_answer(
  db: State,
  caller: Caller,
  trial_id: Str,
  household_id: Str,
  question: Question,
) -> Ranking? {
  claim if result is not none {
    caller.is_in_charge(db, trial_id) and db.households.row((trial_id, household_id))?.card != none
  }

  if not caller.runs(try db.trials.get(trial_id)) { return none }
  if not db.is_on_paper(trial_id, household_id) { return none }
  stored = try db.answers.get((trial_id, household_id, question.name))
  stored.read(private_rows.read_as(household_id))
}

// A note is for the trial's coordinator, and stays private after the trial closes.
pub fn note(db: State, caller: Caller, trial_id: Str, household_id: Str) -> LongText? {
  claim if result is not none {
    caller.id == household_id or db.trials.get(trial_id)?.coordinator_id == caller.id
  }

  if caller.id != household_id and not caller.runs(try db.trials.get(trial_id)) { return none }
  stored = try db.notes.get((trial_id, household_id))
  stored.read(private_rows.read_as(household_id))
}

// The trios whose households have answered this question. They don't say who, or how.
pub fn trios_judged(db: State, trial_id: Str, question: Question) -> List<Trio> {
  spec saved = db.saved_answers(trial_id, question)
  claim result.size == saved.size
  claim every i, trio in result {
    if db.is_valid() {
      state.unsealed(saved[i].1) is some(answer) and answer.ranks(trio)
    }
  }

  db.answer_keys(trial_id, question).map(key => {
    db.households.get((trial_id, key.1))?.trio else panic("each answer has a household")
  })
}

// Every household's answer to a question, or none if they're still hidden from the caller.
pub fn rankings(db: State, caller: Caller, trial_id: Str, question: Question) -> List<Ranking>? {
  claim (result is not none) == caller.is_in_the_know(db, trial_id)

  // It has each saved answer to this question in this trial once, and no other.
  spec saved = db.saved_answers(trial_id, question)
  claim if result is some(found) {
    found.size == saved.size and every i, answer in found { state.unsealed(saved[i].1) == answer }
  }

  if not caller.sees_results(try db.trials.get(trial_id)) { return none }
  db.answers_to(trial_id, question).map(((key, stored)) => {
    stored.read(private_rows.read_as(key.1)) else panic("its household owns each answer")
  })
}

// The trial has closed, or else the caller started it and still has the role.
pub spec fn Caller.is_in_the_know(self, db: State, trial_id: Str) -> Bool {
  its = db.trials.row(trial_id) else return false
  its.stage == :closed or (its.coordinator_id == @id and @rank >= Role.coordinator.rank())
}

// The caller started the trial, and still has the role.
pub spec fn Caller.is_in_charge(self, db: State, trial_id: Str) -> Bool {
  db.trials.row(trial_id)?.coordinator_id == @id and @rank >= Role.coordinator.rank()
}
