// Who may see and do what. Queries and mutations get their rows from these functions, and don't
// test the caller themselves.
import server/backend { User }
import ./roles { Role }
import ./state { State, Trial }

// Who is asking. Only this module can make one, so an export can't ask as someone else.
pub check Caller { pub readonly id: Text, rank: Int }

pub fn reader(user: User) -> Caller { Caller { id: user.id, rank: user.role } }

pub fn Caller.is_coordinator(self) -> Bool { @rank >= Role.coordinator.rank() }

pub fn Caller.runs(self, trial: Trial) -> Bool { @is_coordinator() and trial.coordinator_id == @id }

fn Caller.may_see(self, trial: Trial) -> Bool { trial.stage is not :draft or @runs(trial) }

// The trials that the caller may see, with their ids, newest first.
pub fn trials(db: State, caller: Caller) -> List<(Text, Trial)> {
  db.trials.all().reversed().to_list().filter(((_, saved)) => caller.may_see(saved))
}
