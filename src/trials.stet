// Trials as a whole: listing them, and taking one from a draft to its close.
import server/backend { Now, User }
import ./access { Caller }
import ./account
import ./calendar
import ./state { State, Trial }

pub type Details = state.Details

// A running trial is `joining` through its last day to join, and `growing` after that.
pub type Phase = draft | joining | growing | closed

pub data Summary { key id: Text, details: Details, coordinator: Text, phase: Phase, is_mine: Bool }

fn phase_of(trial: Trial, now: Moment) -> Phase {
  match trial.stage {
    :draft => :draft
    :running => if calendar.today(now) <= trial.details.join_by { :joining } else { :growing }
    :closed => :closed
  }
}

fn summarize(db: State, caller: Caller, now: Moment, id: Str, trial: Trial) -> Summary {
  Summary {
    id,
    details: trial.details,
    coordinator: account.name_of(db, trial.coordinator_id),
    phase: phase_of(trial, now),
    is_mine: caller.runs(trial),
  }
}

export query list(user: User, db: State, now: Now) -> List<Summary> {
  caller = access.reader(user)
  access.trials(db, caller).map(((id, trial)) => summarize(db, caller, now, id, trial))
}
