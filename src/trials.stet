// Trials as a whole: listing them, and taking one from a draft to its close.
import calls { CallError, Edit, Seen }
import server/backend { After, Now, Tx, User }
import server/members { Members }
import server/saved_state { Database }
import ./access { Caller }
import ./account
import ./assignment
import ./forecast { Forecast }
import ./seeds
import ./state { database, State, Trial }
import ./households { Progress, progress_of }
import ./letters { Letter, Shuffle }
import ./roles { Role }
import ./visible

pub type Details = state.Details

// A running trial is `joining` through its last day to join, and `growing` after that. It's
// `paused` in place of `joining` while its coordinator is away.
pub type Phase = draft | joining | paused | growing | closed

pub data Summary {
  key id: Text,
  details: Details,
  coordinator: Text,
  phase: Phase,
  is_mine: Bool,
  may_close: Bool,
  my_progress: Progress?,
  my_letters: List<Letter>,  // empty unless the user has joined
  varieties: Int,
  households: Int,
  answers: Int,
  room: Int,  // the most households that the remaining packets could serve
}

fn phase_of(accounts: Members, trial: Trial, now: Moment) -> Phase {
  match trial.stage {
    :draft => :draft
    :running if not trial.takes_sign_ups(now) => :growing
    :running => if access.is_coordinator_away(accounts, trial) { :paused } else { :joining }
    :closed => :closed
  }
}

fn summarize(
  db: State,
  accounts: Members,
  caller: Caller,
  now: Moment,
  id: Str,
  trial: Trial,
) -> Summary {
  own = access.own_household(db, caller, id)
  Summary {
    id,
    details: trial.details,
    coordinator: account.name_of(db, trial.coordinator_id),
    phase: phase_of(accounts, trial, now),
    is_mine: caller.runs(trial),
    may_close: trial.stage is :running and caller.may_close(trial),
    my_progress: own.map(household => progress_of(db, id, caller.id, household.status)),
    my_letters: own?.trio.letters() else [],
    varieties: db.packets.count_under(id),
    households: db.households.count_under(id),
    answers: db.answers.count_under(id),
    room: room_in(db, id),
  }
}

fn room_in(db: State, id: Str) -> Int {
  assignment.room_for(db.letters(id).map(letter => db.packets_left(id, letter)))
}

// A query that takes `db` can't read the accounts, so these two fetch both. privacy.stet covers the
// functions below, and these claims carry that to the queries: each ends just as its function does,
// for this user and the saved rows.
export query list(user: User, now: Now) -> List<Summary> {
  claim any Database<State>.state returned db {
    any Database<State>.members returned accounts {
      succeeds and identical(result, summaries(user, db, accounts, now))
    }
  }

  summaries(user, database.state(), database.members(), now)
}

export query one(user: User, now: Now, id: Text) -> Summary {
  claim any Database<State>.state returned db {
    any Database<State>.members returned accounts {
      if succeeds {
        summary(user, db, accounts, now, id) returns it and identical(result, it)
      } else {
        fails CallError(why)
          and summary(user, db, accounts, now, id) fails same
          and identical(why, same)
      }
    }
  }

  summary(user, database.state(), database.members(), now, id)
}

pub fn summaries(user: User, db: State, accounts: Members, now: Moment) -> List<Summary> {
  caller = access.reader(user)
  access.trials(db, caller).map(((id, trial)) => summarize(db, accounts, caller, now, id, trial))
}

pub fn summary(user: User, db: State, accounts: Members, now: Moment, id: Str) -> Summary {
  caller = access.reader(user)
  summarize(db, accounts, caller, now, id, access.trial(db, caller, id))
}

// Returns the id of the new draft.
export mutation start(edit db: State, edit tx: Tx, details: Details) -> Text {
  caller = access.writer(tx)
  access.check_may_start_trial(caller)
  add_draft(edit db, edit tx, caller, details)
}

export query details_to_repeat(user: User, db: State, id: Text) -> Details {
  access.trial_to_repeat(db, access.reader(user), id).details
}

// Returns the id of a new draft that has a closed trial's seed. Everyone has seen what the old
// letters stood for, so they're drawn afresh. Ruling out a variety's old one would be a clue too.
export mutation run_again(_user: User, id: Text, details: Details) -> After<Repeat, Text> {
  After(Repeat { closed_id: id, details, new_letters: letters.draw_shuffle() })
}

data Repeat { closed_id: Text, details: Details, new_letters: Shuffle }

Repeat is backend.Change {
  fn save(self, _user: User, edit db: State, edit tx: Tx) -> Text {
    claim if succeeds {
      (old db).trials.row(@closed_id) is some(closed)
        and closed.stage == :closed
        and closed.coordinator_id == (old tx).user_id
        and (old tx).role >= Role.coordinator.rank()
        and (old db).trials.row(result) is none
        and db.trials.row(result) == Trial { ..closed, details: @details, stage: :draft }
    }

    claim if succeeds {
      seeds.are_copied((old db).letters(@closed_id), old db, db, @closed_id, result, @new_letters)
    }

    // No other trial changes, and no household, card, answer or note is added anywhere.
    claim if succeeds { seeds.only_adds_seed(old db, db, result) }
    claim if succeeds {
      db.trials.differs_only_at(old db.trials, result) and identical(db, State {
        ..old db,
        trials: db.trials,
        packets: db.packets,
        variety_names: db.variety_names,
      })
    }

    caller = access.writer(tx)
    _ = access.trial_to_repeat(db, caller, @closed_id)
    id = add_draft(edit db, edit tx, caller, @details)
    seeds.copy_all(edit db, caller, @closed_id, id, @new_letters)
    id
  }
}

fn add_draft(edit db: State, edit tx: Tx, caller: Caller, details: Details) -> Text {
  check_details(details)
  id = tx.new_id()
  db.trials.insert(id, Trial { coordinator_id: caller.id, details, stage: :draft })
  id
}

export query details_to_edit(user: User, db: State, id: Text) -> Details {
  access.trial_to_change(db, access.reader(user), id).details
}

export mutation change(edit db: State, edit tx: Tx, id: Text, edited: Edit<Details>) -> Details {
  trial = access.trial_to_change(db, access.writer(tx), id)
  details = edited.over(trial.details)
  check_details(details)
  db.trials.put(id, Trial { ..trial, details })
  details
}

fn check_details(details: Details) {
  visible.check_filled_in(details.title, "title")
  visible.check_filled_in(details.crop, "crop")
  visible.check_filled_in(details.pickup, "pickup")
  if details.reply_by < details.join_by {
    fail calls.invalid("Replies can't be due before the last day to join.", field: "reply_by")
  }
}

export mutation delete(edit db: State, edit tx: Tx, id: Text, seen: Seen<(Summary, Forecast)>) {
  caller = access.writer(tx)
  trial = access.own_trial(db, caller, id)
  if trial.stage is not :draft {
    fail calls.invalid("A trial that has opened can't be deleted.")
  }

  seen.check_unchanged((summarize(db, tx.members, caller, tx.now, id, trial), forecast.of(db, id)))
  db.trials.remove(id)
  for letter in db.letters(id) {
    // Only this trial's seed is removed, and none that a household has.
    invariant every key: (Text, Letter) {
      db.packets.row(key) == (old db).packets.row(key)
        or (key.0 == id and db.packets_given(id, key.1) == 0)
    }

    invariant every key: (Text, Letter) {
      identical(db.variety_names.row(key), (old db).variety_names.row(key))
        or (key.0 == id and db.variety_names.row(key) is none)
    }

    seeds.remove_variety(edit db, id, letter)
  }
}

export mutation open(edit db: State, edit tx: Tx, id: Text) {
  draft = access.trial_to_change(db, access.writer(tx), id)
  if draft.stage is :running { return }
  opened = Trial { ..draft, stage: :running }
  if room_in(db, id) == 0 {
    fail calls.invalid("List packets of at least three varieties first.")
  }

  if not opened.takes_sign_ups(tx.now) {
    fail calls.invalid("The last day to join has passed. Move it, and then open the trial.")
  }

  db.trials.put(id, opened)
}

// Closing can't be undone, so it's refused if the number of households isn't the one that was
// shown, or if there are fewer answers. More answers do no harm.
export mutation close(
  edit db: State,
  edit tx: Tx,
  id: Text,
  seen_households: Seen<Int>,
  seen_answers: Int,
) {
  trial = access.trial_to_close(db, access.writer(tx), id)
  seen_households.check_unchanged(db.households.count_under(id))
  if db.answers.count_under(id) < seen_answers {
    fail calls.invalid("An answer has just been taken back, so the trial hasn't been closed.")
  }

  db.trials.put(id, Trial { ..trial, stage: :closed })
}
