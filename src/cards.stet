// What comes back on a paper household's card, which its coordinator types in.
import calls { Edit }
import server/backend { Tx, User }
import server/private_rows { Private }
import ./access { Caller }
import ./households
import ./letters { Letter, Trio }
import ./ranking { Question, Ranking }
import ./state { Household, LongText, State }

// The boxes that were ticked for one question. Both are none if it was left blank.
pub data Ticks { best: Letter?, worst: Letter? }

pub data Entry { yield: Ticks, taste: Ticks, has_failed: Bool, note: LongText }

// It has no variety's name and no score, so that those can't sway the typing.
pub data Card { key number: Int, name: Text, area: Text, letters: List<Letter>, entry: Entry }

export query to_type_in(user: User, db: State, trial_id: Text, number: Int) -> Card {
  caller = access.reader(user)
  (id, household) = access.paper_household_to_change(db, caller, trial_id, number)
  check_collected(household, number)
  card_of(db, caller, trial_id, id, household)
}

// The card of each paper household that collected, in order, once the trial has closed.
export query for_slips(user: User, db: State, trial_id: Text) -> List<Card> {
  caller = access.reader(user)
  if access.own_trial(db, caller, trial_id).stage is not :closed {
    fail calls.invalid("There are no slips until the trial closes.")
  }

  access.households(db, caller, trial_id)
    .filter(((_, household)) => household.card is not none and household.status is not :reserved)
    .map(((id, household)) => card_of(db, caller, trial_id, id, household))
    .sorted_by(card => card.number)
}

fn check_collected(household: Household, number: Int) {
  if household.status is :reserved {
    fail calls.invalid("Card {number}'s handover hasn't been marked yet.")
  }
}

fn card_of(db: State, caller: Caller, trial_id: Str, id: Str, household: Household) -> Card {
  grower = households.grower_of(db, caller, trial_id, id, household)
  Card {
    number: household.card else panic("it's on paper"),
    name: grower.name,
    area: grower.area,
    letters: grower.place.letters,
    entry: entry_of(db, caller, trial_id, id, household),
  }
}

fn entry_of(db: State, caller: Caller, trial_id: Str, id: Str, household: Household) -> Entry {
  Entry {
    yield: ticks_for(access.paper_answer(db, caller, trial_id, id, :yield)),
    taste: ticks_for(access.paper_answer(db, caller, trial_id, id, :taste)),
    has_failed: household.status is :failed,
    note: access.note(db, caller, trial_id, id) else "",
  }
}

fn ticks_for(answer: Ranking?) -> Ticks { Ticks { best: answer?.best, worst: answer?.worst } }

// Replaces all that was saved for this card. A refusal saves none of it.
export mutation save(
  edit db: State,
  edit tx: Tx,
  trial_id: Text,
  number: Int,
  edited: Edit<Entry>,
) -> Entry {
  caller = access.writer(tx)
  (id, household) = access.paper_household_to_change(db, caller, trial_id, number)
  check_collected(household, number)
  entry = edited.over(entry_of(db, caller, trial_id, id, household))
  for_yield = answer_from(entry.yield, household.trio, :yield)
  for_taste = answer_from(entry.taste, household.trio, :taste)
  if entry.has_failed and (for_yield is not none or for_taste is not none) {
    fail calls.invalid("A crop that failed can't be judged, so leave both questions blank.")
  }

  replace_answer(edit db, (trial_id, id, Question.yield.name), for_yield)
  replace_answer(edit db, (trial_id, id, Question.taste.name), for_taste)
  status: state.Status = if entry.has_failed { :failed } else { :growing }
  db.households.put((trial_id, id), Household { ..household, status })
  db.notes.put((trial_id, id), Private(id, entry.note))
  entry
}

// Returns none if the question was left blank.
fn answer_from(ticks: Ticks, trio: Trio, question: Question) -> Ranking? {
  if ticks.best is none and ticks.worst is none { return none }
  (some(best), some(worst)) = (ticks.best, ticks.worst)
    else fail calls.invalid("For {question.name}, tick both a best and a worst, or neither.")
  if best == worst {
    fail calls.invalid("For {question.name}, the best and the worst must be different varieties.")
  }

  ranked = ranking.rank(trio, best, worst)
    else fail calls.invalid("For {question.name}, choose from this card's three letters.")
  ranked
}

fn replace_answer(edit db: State, key: state.AnswerKey, answer: Ranking?) {
  if answer is some(ranked) {
    db.answers.put(key, Private(key.1, ranked))
  } else {
    db.answers.remove(key)
  }
}
