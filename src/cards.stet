// What comes back on a paper household's card, which its coordinator types in.
import calls { Edit }
import server/backend { Tx, User }
import server/private_rows { Private }
import ./access { Caller }
import ./households
import ./letters { Letter, Trio }
import ./ranking { Question, Ranking }
import ./state { Household, LongText, State }

// The boxes that were ticked for one question. Both are none if it was left blank.
pub data Ticks { best: Letter?, worst: Letter? }

pub data Entry { yield: Ticks, taste: Ticks, has_failed: Bool, note: LongText }

// It has no variety's name and no score, so that those can't sway the typing.
pub data Card { key number: Int, name: Text, area: Text, letters: List<Letter>, entry: Entry }

export query to_type_in(user: User, db: State, trial_id: Text, number: Int) -> Card {
  caller = access.reader(user)
  (household_id, household) = access.paper_household_to_change(db, caller, trial_id, number)
  check_collected(household, number)
  card_of(db, caller, trial_id, household_id, household)
}

// The card of each paper household that collected, in order, once the trial has closed.
export query for_slips(user: User, db: State, trial_id: Text) -> List<Card> {
  claim if succeeds { db.trials.row(trial_id)?.stage == :closed }

  caller = access.reader(user)
  if access.own_trial(db, caller, trial_id).stage is not :closed {
    fail calls.invalid("There are no slips until the trial closes.")
  }

  access.households(db, caller, trial_id)
    .filter(((_, household)) => household.card is not none and household.status is not :reserved)
    .map(((household_id, household)) => card_of(db, caller, trial_id, household_id, household))
    .sorted_by(card => card.number)
}

fn check_collected(household: Household, number: Int) {
  if household.status is :reserved {
    fail calls.invalid("Card {number}'s handover hasn't been marked yet.")
  }
}

fn card_of(
  db: State,
  caller: Caller,
  trial_id: Str,
  household_id: Str,
  household: Household,
) -> Card {
  grower = households.grower_of(db, caller, trial_id, household_id, household)
  Card {
    number: household.card else panic("it's on paper"),
    name: grower.name,
    area: grower.area,
    letters: grower.place.letters,
    entry: entry_of(db, caller, trial_id, household_id, household),
  }
}

fn entry_of(
  db: State,
  caller: Caller,
  trial_id: Str,
  household_id: Str,
  household: Household,
) -> Entry {
  Entry {
    yield: ticks_for(access.paper_answer(db, caller, trial_id, household_id, :yield)),
    taste: ticks_for(access.paper_answer(db, caller, trial_id, household_id, :taste)),
    has_failed: household.status is :failed,
    note: access.note(db, caller, trial_id, household_id) else "",
  }
}

fn ticks_for(answer: Ranking?) -> Ticks { Ticks { best: answer?.best, worst: answer?.worst } }

// Replaces all that was saved for this card. A refusal saves none of it.
export mutation save(
  edit db: State,
  edit tx: Tx,
  trial_id: Text,
  number: Int,
  edited: Edit<Entry>,
) -> Entry {
  // What's saved for this card is now just what the form sent, whatever was there before.
  claim if succeeds {
    db.cards.row((trial_id, number)) is some(household_id)
      and are_saved(result.yield, db.answers.row((trial_id, household_id, Question.yield.name)))
      and are_saved(result.taste, db.answers.row((trial_id, household_id, Question.taste.name)))
      and (db.households.row((trial_id, household_id))?.status == :failed) == result.has_failed
      and identical(
        db.notes.row((trial_id, household_id)),
        some(Private(household_id, result.note)),
      )
  }

  claim every was: Entry {
    if succeeds and edited.over(was) returns sent { result == sent }
  }

  // No other household's answer changes.
  claim every key: state.AnswerKey {
    identical(db.answers.row(key), (old db).answers.row(key))
      or (key.0 == trial_id and db.cards.row((trial_id, number)) == key.1)
  }

  // An answer that it saves is for a crop that's growing, and ranks that household's own three.
  claim every key: state.AnswerKey {
    if succeeds and db.answers.row(key) is some(stored) {
      identical(some(stored), (old db).answers.row(key))
        or (stored.owner == key.1
          and state.unsealed(stored) is some(ranked)
          and db.households.row((key.0, key.1)) is some(its)
          and its.status == :growing
          and ranked.ranks(its.trio))
    }
  }

  caller = access.writer(tx)
  (household_id, household) = access.paper_household_to_change(db, caller, trial_id, number)
  check_collected(household, number)
  entry = edited.over(entry_of(db, caller, trial_id, household_id, household))
  for_yield = answer_from(entry.yield, household.trio, :yield)
  for_taste = answer_from(entry.taste, household.trio, :taste)
  replace_answer(edit db, (trial_id, household_id, Question.yield.name), for_yield)
  replace_answer(edit db, (trial_id, household_id, Question.taste.name), for_taste)
  if entry.has_failed and db.answer_count(trial_id, household_id) > 0 {
    fail calls.invalid("A crop that failed can't be judged, so leave both questions blank.")
  }

  prove if entry.has_failed { for_yield is none and for_taste is none }
  prove every key: state.AnswerKey {
    if db.answers.row(key) is some(stored)
        and not identical(some(stored), (old db).answers.row(key)) {
      key.0 == trial_id
        and key.1 == household_id
        and not entry.has_failed
        and state.unsealed(stored) is some(ranked)
        and ranked.ranks(household.trio)
    }
  }

  status: state.Status = if entry.has_failed { :failed } else { :growing }
  db.households.put((trial_id, household_id), Household { ..household, status })
  db.notes.put((trial_id, household_id), Private(household_id, entry.note))
  entry
}

// Returns none if the question was left blank.
fn answer_from(ticks: Ticks, trio: Trio, question: Question) -> Ranking? {
  claim if succeeds {
    if result is some(ranked) {
      ranked.ranks(trio) and ticks.best == ranked.best and ticks.worst == ranked.worst
    } else {
      ticks.best is none and ticks.worst is none
    }
  }

  if ticks.best is none and ticks.worst is none { return none }
  (some(best), some(worst)) = (ticks.best, ticks.worst)
    else fail calls.invalid("For {question.name}, tick both a best and a worst, or neither.")
  if best == worst {
    fail calls.invalid("For {question.name}, the best and the worst must be different varieties.")
  }

  ranked = ranking.rank(trio, best, worst)
    else fail calls.invalid("For {question.name}, choose from this card's three letters.")
  ranked
}

fn replace_answer(edit db: State, key: state.AnswerKey, answer: Ranking?) {
  if answer is some(ranked) {
    db.answers.put(key, Private(key.1, ranked))
  } else {
    db.answers.remove(key)
  }
}

spec fn are_saved(ticks: Ticks, row: Private<Ranking>?) -> Bool {
  stored = row else return ticks.best is none and ticks.worst is none
  state.unsealed(stored) is some(saved) and ticks.best == saved.best and ticks.worst == saved.worst
}
