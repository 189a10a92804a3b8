// Trials as a whole: listing them, and taking one from a draft to its close.
import calls { Edit, Seen }
import server/backend { Now, Tx, User }
import ./access { Caller }
import ./account
import ./calendar
import ./state { State, Trial }

pub type Details = state.Details

// A running trial is `joining` through its last day to join, and `growing` after that.
pub type Phase = draft | joining | growing | closed

pub data Summary { key id: Text, details: Details, coordinator: Text, phase: Phase, is_mine: Bool }

fn phase_of(trial: Trial, now: Moment) -> Phase {
  match trial.stage {
    :draft => :draft
    :running => if calendar.today(now) <= trial.details.join_by { :joining } else { :growing }
    :closed => :closed
  }
}

fn summarize(db: State, caller: Caller, now: Moment, id: Str, trial: Trial) -> Summary {
  Summary {
    id,
    details: trial.details,
    coordinator: account.name_of(db, trial.coordinator_id),
    phase: phase_of(trial, now),
    is_mine: caller.runs(trial),
  }
}

export query list(user: User, db: State, now: Now) -> List<Summary> {
  caller = access.reader(user)
  access.trials(db, caller).map(((id, trial)) => summarize(db, caller, now, id, trial))
}

export query one(user: User, db: State, now: Now, id: Text) -> Summary {
  caller = access.reader(user)
  summarize(db, caller, now, id, access.trial(db, caller, id))
}

// Returns the id of the new draft.
export mutation start(edit db: State, edit tx: Tx, details: Details) -> Text {
  caller = access.writer(tx)
  access.check_may_start_trial(caller)
  check_dates(details)
  id = tx.new_id()
  db.trials.insert(id, Trial { coordinator_id: caller.id, details, stage: :draft })
  id
}

export mutation change(edit db: State, edit tx: Tx, id: Text, edited: Edit<Details>) -> Details {
  trial = access.trial_to_change(db, access.writer(tx), id)
  details = edited.over(trial.details)
  check_dates(details)
  db.trials.put(id, Trial { ..trial, details })
  details
}

fn check_dates(details: Details) {
  if details.reply_by < details.join_by {
    fail calls.invalid("Replies can't be due before the last day to join.", field: "reply_by")
  }
}

export mutation delete(edit db: State, edit tx: Tx, id: Text, seen: Seen<Details>) {
  trial = access.own_trial(db, access.writer(tx), id)
  if trial.stage is not :draft {
    fail calls.invalid("A trial that has opened can't be deleted.")
  }

  seen.check_unchanged(trial.details)
  db.trials.remove(id)
  _ = db.packets.remove_range(:under(id))
  _ = db.variety_names.remove_range(:under(id))
}
