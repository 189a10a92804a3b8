// What a gardener reports after harvest: their answers, a note, or that the crop failed.
import calls { Edit, Seen }
import server/backend { Tx, User }
import server/private_rows { Private }
import ./access { Caller }
import ./letters { Letter }
import ./ranking { HeadToHead, Question }
import ./state { Household, LongText, State }

// `order` has the best first. Both lists are empty until the question is answered.
pub data Answer { key question: Question, order: List<Letter>, results: List<HeadToHead> }

pub data Reply { answers: List<Answer>, note: LongText }

export query mine(user: User, db: State, trial_id: Text) -> Reply {
  caller = access.reader(user)
  answers = Question.all.map(question => answer_of(db, caller, trial_id, question))
  Reply { answers, note: access.note(db, caller, trial_id, caller.id) else "" }
}

fn answer_of(db: State, caller: Caller, trial_id: Str, question: Question) -> Answer {
  saved = access.own_answer(db, caller, trial_id, question)
    else return Answer { question, order: [], results: [] }
  Answer { question, order: [saved.best, saved.middle, saved.worst], results: saved.results() }
}

// `seen` is the order that this replaces, so a late save can't undo a newer one.
export mutation answer(
  edit db: State,
  edit tx: Tx,
  trial_id: Text,
  question: Question,
  seen: Seen<List<Letter>>,
  best: Letter,
  worst: Letter,
) {
  claim if succeeds {
    db.answers.row((trial_id, tx.user_id, question.name)) is some(stored)
      and state.unsealed(stored) is some(saved)
      and saved.best == best
      and saved.worst == worst
  }

  caller = access.writer(tx)
  household = access.own_household_to_change(db, caller, trial_id)
  check_collected(household)
  if household.status is :failed {
    fail calls.invalid("You've said that your crop failed. Undo that first, and then answer.")
  }

  if best == worst {
    fail calls.invalid("The best and the worst must be different varieties.")
  }

  ranked = ranking.rank(household.trio, best, worst)
    else fail calls.invalid("Choose from your own three varieties.")
  seen.check_unchanged(answer_of(db, caller, trial_id, question).order)

  db.answers.put((trial_id, caller.id, question.name), Private(caller.id, ranked))
}

fn check_collected(household: Household) {
  if household.status is :reserved {
    fail calls.invalid("The coordinator hasn't marked your handover yet.")
  }
}

export mutation take_back(
  edit db: State,
  edit tx: Tx,
  trial_id: Text,
  question: Question,
  seen: Seen<List<Letter>>,
) {
  caller = access.writer(tx)
  _ = access.own_household_to_change(db, caller, trial_id)
  seen.check_unchanged(answer_of(db, caller, trial_id, question).order)
  db.answers.remove((trial_id, caller.id, question.name))
}

export mutation set_failed(edit db: State, edit tx: Tx, trial_id: Text, has_failed: Bool) {
  caller = access.writer(tx)
  var household = access.own_household_to_change(db, caller, trial_id)
  check_collected(household)
  if has_failed and db.answer_count(trial_id, caller.id) > 0 {
    fail calls.invalid("You've judged this crop. Take back your answers first.")
  }

  household.status = if has_failed { :failed } else { :growing }
  db.households.put((trial_id, caller.id), household)
}

export mutation write_note(
  edit db: State,
  edit tx: Tx,
  trial_id: Text,
  edited: Edit<LongText>,
) -> LongText {
  caller = access.writer(tx)
  _ = access.own_household_to_change(db, caller, trial_id)
  note = edited.over(access.note(db, caller, trial_id, caller.id) else "")
  db.notes.put((trial_id, caller.id), Private(caller.id, note))
  note
}
