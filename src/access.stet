// Who may see and do what. Queries and mutations get their rows from these functions, and don't
// test the caller themselves.
import calls
import server/backend { Tx, User }
import ./roles { Role }
import ./state { State, Trial }

// Who is asking. Only this module can make one, so an export can't ask as someone else.
pub check Caller { pub readonly id: Text, rank: Int }

pub fn reader(user: User) -> Caller { Caller { id: user.id, rank: user.role } }

// A mutation takes its caller from the transaction, as the rules do.
pub fn writer(tx: Tx) -> Caller { Caller { id: tx.user_id, rank: tx.role } }

pub fn Caller.is_coordinator(self) -> Bool { @rank >= Role.coordinator.rank() }

pub fn Caller.runs(self, trial: Trial) -> Bool { @is_coordinator() and trial.coordinator_id == @id }

fn Caller.may_see(self, trial: Trial) -> Bool { trial.stage is not :draft or @runs(trial) }

// The trials that the caller may see, with their ids, newest first.
pub fn trials(db: State, caller: Caller) -> List<(Text, Trial)> {
  db.trials.all().reversed().to_list().filter(((_, saved)) => caller.may_see(saved))
}

pub fn trial(db: State, caller: Caller, id: Str) -> Trial {
  if db.trials.get(id) is some(saved) and caller.may_see(saved) { return saved }
  fail calls.not_found("There's no such trial.")
}

pub fn own_trial(db: State, caller: Caller, id: Str) -> Trial {
  saved = trial(db, caller, id)
  if not caller.runs(saved) {
    fail calls.forbidden("That's only for this trial's coordinator.")
  }

  saved
}

pub fn trial_to_change(db: State, caller: Caller, id: Str) -> Trial {
  saved = own_trial(db, caller, id)
  if saved.stage is :closed { fail calls.invalid(has_closed) }
  saved
}

pub fn check_may_start_trial(caller: Caller) {
  if not caller.is_coordinator() {
    fail calls.forbidden("Only a coordinator can start a trial.")
  }
}

const has_closed = "This trial has closed, so nothing in it can change."
