// The rules that every change has to follow, whichever mutation makes it. A change that breaks one
// saves nothing, and each `proved require` shows that no mutation can.
part of state

pub State is saved_state.Stored {
  keeps_members = true
  keeps_jobs = true
  staff_role = Role.coordinator.rank()  // The lowest rank for an export that takes `Staff`.

  fn rules(before: State, after: State, edit tx: saved_state.Tx) {
    // A new table won't compile until it's listed here.
    State { names, trials, packets, variety_names } = after
    is_coordinator = tx.role >= Role.coordinator.rank()

    only_own_name = names.all_changes(before.names, (member_id, _, _) => member_id == tx.user_id)
    tx.guard_rule("only a coordinator can set someone else's name", only_own_name or is_coordinator)

    only_own_trials = trials.all_changes(before.trials, (_, old_trial, new_trial) => {
      (is_coordinator and is_own(old_trial, tx.user_id) and is_own(new_trial, tx.user_id))
        or (tx.role >= Role.admin.rank() and only_closes(old_trial, new_trial))
    })

    kept_own_trials = tx.keeps_rule("only its coordinator changes a trial", only_own_trials)
    proved require kept_own_trials

    stages_in_order = trials.all_changes(before.trials, (_, old_trial, new_trial) => {
      may_follow(old_trial?.stage, new_trial?.stage)
    })

    kept_stages = tx.keeps_rule("a trial only moves forward", stages_in_order)
    proved require kept_stages

    only_own_seed = packets.all_changes(before.packets, (key, _, _) => before.may_run(key.0, tx))
      and variety_names.all_changes(before.variety_names, (key, _, _) => before.may_run(key.0, tx))
    kept_own_seed =
      tx.keeps_rule("only its coordinator changes a trial's seed, until it closes", only_own_seed)
    proved require kept_own_seed
  }
}

fn State.may_run(self, trial_id: Str, tx: saved_state.Tx) -> Bool {
  trial = @trials.get(trial_id) else return false
  trial.coordinator_id == tx.user_id
    and tx.role >= Role.coordinator.rank()
    and trial.stage != :closed
}

fn is_own(trial: Trial?, user_id: Str) -> Bool { trial is none or trial?.coordinator_id == user_id }

fn only_closes(old_trial: Trial?, new_trial: Trial?) -> Bool {
  old_trial is some(trial) and new_trial == Trial { ..trial, stage: :closed }
}

// A stage is none before a trial is added and after it's deleted.
fn may_follow(old_stage: Stage?, new_stage: Stage?) -> Bool {
  match old_stage {
    none => new_stage == :draft
    some(:draft) => new_stage != :closed
    some(:running) => new_stage == :running or new_stage == :closed
    some(:closed) => false
  }
}
