// The rules that every change has to follow, whichever mutation makes it. A change that breaks one
// saves nothing, and each `proved require` shows that no mutation can.
part of state

pub State is saved_state.Stored {
  keeps_members = true
  keeps_jobs = true
  staff_role = Role.coordinator.rank()  // The lowest rank for an export that takes `Staff`.

  fn rules(before: State, after: State, edit tx: saved_state.Tx) {
    // A new table won't compile until it's listed here.
    State {
      names,
      trials: _,
      packets: _,
      variety_names: _,
      households: _,
      answers: _,
      notes: _,
      cards: _,
      contacts: _,
    } = after

    only_own_name = names.all_changes(before.names, (member_id, _, _) => member_id == tx.user_id)
    tx.guard_rule(
      "only a coordinator can set someone else's name",
      only_own_name or is_coordinator(tx),
    )

    kept_trials =
      tx.keeps_rule("only its coordinator changes a trial", only_own_trials(before, after, tx))
    proved require kept_trials

    kept_stages = tx.keeps_rule("a trial only moves forward", stages_in_order(before, after))
    proved require kept_stages

    kept_seed = tx.keeps_rule(
      "only its coordinator changes a trial's seed, until it closes",
      only_own_seed(before, after, tx),
    )
    proved require kept_seed

    kept_sign_ups =
      tx.keeps_rule("gardeners sign themselves up, in time", fair_sign_ups(before, after, tx))
    proved require kept_sign_ups

    kept_enrolments = tx.keeps_rule(
      "only its coordinator enrols a paper household, in time",
      fair_enrolments(before, after, tx),
    )
    proved require kept_enrolments

    kept_households = tx.keeps_rule(
      "only its gardener or coordinator changes a household, while the trial runs",
      only_own_households(before, after, tx),
    )
    proved require kept_households

    kept_packets = tx.keeps_rule(
      "packets aren't swapped, or returned once collected",
      packets_stay(before, after),
    )
    proved require kept_packets

    kept_handovers = tx.keeps_rule(
      "only its coordinator marks packets as collected",
      fair_handovers(before, after, tx),
    )
    proved require kept_handovers

    kept_undoing = tx.keeps_rule(
      "only its coordinator undoes a handover, until the household reports",
      fair_undoing(before, after, tx),
    )
    proved require kept_undoing

    kept_failures = tx.keeps_rule(
      "only its household says whether a collected crop failed",
      only_own_failures(before, after, tx),
    )
    proved require kept_failures

    kept_replies = tx.keeps_rule(
      "only its gardener changes a reply, while the trial runs",
      only_own_replies(before, after, tx),
    )
    proved require kept_replies

    kept_pauses = tx.keeps_rule(
      "nobody gets a place while the trial's coordinator is away",
      attended_sign_ups(before, after, tx),
    )
    proved require kept_pauses

    kept_cards = tx.keeps_rule(
      "cards are numbered in turn, and each only ever means one household",
      cards_stay(before, after) and cards_match_households(before, after),
    )
    proved require kept_cards

    kept_contacts = tx.keeps_rule(
      "a paper household has a name, which only its coordinator changes",
      only_own_contacts(before, after, tx),
    )
    proved require kept_contacts

    // These stay here because a helper that could read any name could be called by a query too.
    names_varieties = after.variety_names.all_changes(before.variety_names, (_, _, new_row) => {
      stored = new_row else return true
      stored.read(private_rows.read_as(stored.owner)) is some(name) and can_be_seen(name)
    })

    names_households = after.contacts.all_changes(before.contacts, (_, _, new_row) => {
      stored = new_row else return true
      stored.read(private_rows.read_as(stored.owner)) is some(contact) and can_be_seen(contact.name)
    })

    kept_text = tx.keeps_rule(
      "a name or a place that's newly saved can be seen",
      names_varieties and names_households and new_text_shows(before, after),
    )
    proved require kept_text
  }

  // These also hold of the rows that the server starts with.
  fn invariants(before: State, after: State, edit checks: saved_state.Checks) {
    kept_stock =
      checks.keeps_rule("no more packets are given out than exist", within_stock(before, after))
    proved require kept_stock

    // This stays here because a helper that could read any answer could be called by a query too.
    judges_own_crop = after.answers.all_changes(before.answers, (key, _, new_row) => {
      stored = new_row else return true
      ranked = stored.read(private_rows.read_as(key.1)) else return false
      after.households.get((key.0, key.1)) is some(household) and household.can_give(ranked)
    })

    kept_answers = checks.keeps_rule(
      "an answer ranks the three that its household grew",
      judges_own_crop and judged_crops_stay(before, after),
    )
    proved require kept_answers

    kept_questions =
      checks.keeps_rule("an answer is for yield or for taste", only_known_questions(before, after))
    proved require kept_questions

    kept_names =
      checks.keeps_rule("a variety has both a name and a count", names_match_packets(before, after))
    proved require kept_names

    kept_notes = checks.keeps_rule("a note belongs to a household", notes_have_homes(before, after))
    proved require kept_notes

    proved require if before.is_valid() and checks.have_passed() { after.is_valid() }
  }
}

// What's true of all the rows at all times, for claims that rest on it: each answer ranks the three
// that its household is growing.
pub spec fn State.is_valid(self) -> Bool {
  every key: AnswerKey {
    if @answers.row(key) is some(stored) {
      unsealed(stored) is some(ranked)
        and @households.row((key.0, key.1)) is some(household)
        and household.can_give(ranked)
    }
  }
}

pub proof fn new_state_is_valid() { claim State {}.is_valid() }

// ## What each rule tests
// In every key that has several parts, the first is the trial's id.

fn only_own_trials(before: State, after: State, tx: saved_state.Tx) -> Bool {
  after.trials.all_changes(before.trials, (_, old_trial, new_trial) => {
    (is_coordinator(tx) and is_own(old_trial, tx.user_id) and is_own(new_trial, tx.user_id))
      or (tx.role >= Role.admin.rank() and only_closes(old_trial, new_trial))
  })
}

fn stages_in_order(before: State, after: State) -> Bool {
  after.trials.all_changes(before.trials, (_, old_trial, new_trial) => {
    may_follow(old_trial?.stage, new_trial?.stage)
  })
}

fn only_own_seed(before: State, after: State, tx: saved_state.Tx) -> Bool {
  State { packets, variety_names, .. } = after
  packets.all_changes(before.packets, (key, _, _) => may_list_seed(before, after, key.0, tx))
    and variety_names.all_changes(
      before.variety_names,
      (key, _, _) => may_list_seed(before, after, key.0, tx),
    )
}

// A trial that's run again gets its seed in the change that adds it.
fn may_list_seed(before: State, after: State, trial_id: Str, tx: saved_state.Tx) -> Bool {
  if before.trials.has(trial_id) {
    before.may_run(trial_id, tx)
  } else {
    after.may_run(trial_id, tx)
  }
}

fn fair_sign_ups(before: State, after: State, tx: saved_state.Tx) -> Bool {
  after.households.all_changes(before.households, (key, old_row, new_row) => {
    old_row is not none
      or new_row?.card is not none
      or (key.1 == tx.user_id and before.may_join(key.0, tx))
  })
}

fn fair_enrolments(before: State, after: State, tx: saved_state.Tx) -> Bool {
  after.households.all_changes(before.households, (key, old_row, new_row) => {
    if old_row is not none or new_row?.card is none { return true }
    trial = before.trials.get(key.0) else return false
    before.may_run(key.0, tx) and calendar.today(tx.now) <= trial.details.join_by
  })
}

// No card is changed or removed, and a new one takes the next number and goes to a new household.
fn cards_stay(before: State, after: State) -> Bool {
  after.cards.all_changes(before.cards, (key, old_row, new_row) => {
    household_id = new_row else return false
    old_row is none
      and key.1 == before.cards.count_under(key.0) + 1
      and after.households.get((key.0, household_id))?.card == key.1
  })
}

// A household keeps the card that it began with, or its lack of one, and begins only with a new
// one.
fn cards_match_households(before: State, after: State) -> Bool {
  after.households.all_changes(before.households, (key, old_row, new_row) => {
    next = new_row else return true
    if old_row is some(previous) { return next.card == previous.card }
    number = next.card else return true
    not before.cards.has((key.0, number)) and after.cards.get((key.0, number)) == key.1
  })
}

// A contact comes and goes with its paper household.
fn only_own_contacts(before: State, after: State, tx: saved_state.Tx) -> Bool {
  after.contacts.all_changes(before.contacts, (key, _, _) => {
    before.is_running(key.0) and before.may_run(key.0, tx) and after.has_contact_if_on_paper(key)
  })
    and after.households.all_changes(before.households, (key, old_row, new_row) => {
      old_row?.card == new_row?.card or after.has_contact_if_on_paper(key)
    })
}

fn attended_sign_ups(before: State, after: State, tx: saved_state.Tx) -> Bool {
  after.households.all_changes(before.households, (key, old_row, _) => {
    if old_row is not none { return true }
    trial = before.trials.get(key.0) else return false
    coordinator = tx.members.get(trial.coordinator_id) else return false
    not coordinator.disabled and coordinator.role >= Role.coordinator.rank()
  })
}

fn only_own_households(before: State, after: State, tx: saved_state.Tx) -> Bool {
  after.households.all_changes(before.households, (key, _, _) => {
    before.is_running(key.0) and (before.speaks_for(key.0, key.1, tx) or before.may_run(key.0, tx))
  })
}

fn packets_stay(before: State, after: State) -> Bool {
  after.households.all_changes(before.households, (_, old_row, new_row) => {
    previous = old_row else return true
    if new_row is some(next) { next.trio == previous.trio } else { previous.status is :reserved }
  })
}

fn fair_handovers(before: State, after: State, tx: saved_state.Tx) -> Bool {
  after.households.all_changes(before.households, (key, old_row, new_row) => {
    is_collected(old_row) or not is_collected(new_row) or before.may_run(key.0, tx)
  })
}

fn fair_undoing(before: State, after: State, tx: saved_state.Tx) -> Bool {
  after.households.all_changes(before.households, (key, old_row, new_row) => {
    previous = old_row?.status else return true
    if previous is :reserved or new_row?.status != :reserved { return true }
    before.may_run(key.0, tx) and previous is :growing and before.answer_count(key.0, key.1) == 0
  })
}

fn only_own_failures(before: State, after: State, tx: saved_state.Tx) -> Bool {
  after.households.all_changes(before.households, (key, old_row, new_row) => {
    if (old_row?.status == :failed) == (new_row?.status == :failed) { return true }
    before.speaks_for(key.0, key.1, tx) and is_collected(old_row)
  })
}

// A note also goes when its household does.
fn only_own_replies(before: State, after: State, tx: saved_state.Tx) -> Bool {
  after.answers.all_changes(before.answers, (key, _, _) => before.may_reply(key.0, key.1, tx))
    and after.notes.all_changes(before.notes, (key, _, note) => {
      before.may_reply(key.0, key.1, tx)
        or (note is none and before.households.has(key) and not after.households.has(key))
    })
}

fn new_text_shows(before: State, after: State) -> Bool {
  State { names, trials, households, .. } = after
  names.all_new_values(before.names, name => name, name => can_be_seen(name))
    and households.all_new_values(before.households, it => it.area, area => can_be_seen(area))
    and trials.all_new_values(
      before.trials,
      it => it.details,
      details => {
        can_be_seen(details.title) and can_be_seen(details.crop) and can_be_seen(details.pickup)
      },
    )
}

fn judged_crops_stay(before: State, after: State) -> Bool {
  after.households.all_changes(before.households, (key, old_row, new_row) => {
    stops_growing = old_row?.status == :growing and new_row?.status != :growing
    not stops_growing or after.answer_count(key.0, key.1) == 0
  })
}

// Stock can run short in two ways: a household takes packets, or their count is lowered.
fn within_stock(before: State, after: State) -> Bool {
  takes_from_stock = after.households.all_changes(before.households, (key, old_row, new_row) => {
    trio = new_row?.trio else return true
    old_row?.trio == trio
      or (after.has_enough(key.0, trio.first)
        and after.has_enough(key.0, trio.second)
        and after.has_enough(key.0, trio.third))
  })

  takes_from_stock
    and after.packets.all_changes(before.packets, (key, _, _) => after.has_enough(key.0, key.1))
}

fn only_known_questions(before: State, after: State) -> Bool {
  after.answers.all_changes(before.answers, (key, _, new_row) => {
    new_row is none or key.2 == Question.yield.name or key.2 == Question.taste.name
  })
}

fn names_match_packets(before: State, after: State) -> Bool {
  State { packets, variety_names, .. } = after
  packets.all_changes(before.packets, (key, _, _) => after.is_named_if_listed(key))
    and variety_names.all_changes(
      before.variety_names,
      (key, _, _) => after.is_named_if_listed(key),
    )
}

fn notes_have_homes(before: State, after: State) -> Bool {
  after.notes.all_changes(before.notes, (key, _, _) => after.has_no_stray_note(key))
    and after.households.all_changes(before.households, (key, _, new_row) => {
      new_row is not none or after.has_no_stray_note(key)
    })
}

// ## Helpers

// A name that had any owner but its trial couldn't be read.
fn State.is_named_if_listed(self, key: (Text, Letter)) -> Bool {
  if @packets.has(key) {
    @variety_names.get(key)?.owner == key.0
  } else {
    not @variety_names.has(key)
  }
}

fn State.has_contact_if_on_paper(self, key: (Text, Text)) -> Bool {
  if @is_on_paper(key.0, key.1) {
    @contacts.get(key)?.owner == key.0
  } else {
    not @contacts.has(key)
  }
}

fn State.has_no_stray_note(self, key: (Text, Text)) -> Bool {
  stored = @notes.get(key) else return true
  stored.owner == key.1 and @households.has(key)
}

fn is_coordinator(tx: saved_state.Tx) -> Bool { tx.role >= Role.coordinator.rank() }

fn State.has_enough(self, trial_id: Str, letter: Letter) -> Bool {
  @households.count_by(it => it.holding, (trial_id, letter))
    <= (@packets.get((trial_id, letter)) else 0)
}

fn State.is_running(self, trial_id: Str) -> Bool { @trials.get(trial_id)?.stage == :running }

fn State.may_join(self, trial_id: Str, tx: saved_state.Tx) -> Bool {
  trial = @trials.get(trial_id) else return false
  trial.coordinator_id != tx.user_id and calendar.today(tx.now) <= trial.details.join_by
}

fn State.may_reply(self, trial_id: Str, household_id: Str, tx: saved_state.Tx) -> Bool {
  @speaks_for(trial_id, household_id, tx) and @is_running(trial_id)
}

// A gardener speaks for their own household, and a coordinator only for their paper ones.
fn State.speaks_for(self, trial_id: Str, household_id: Str, tx: saved_state.Tx) -> Bool {
  if @is_on_paper(trial_id, household_id) {
    @may_run(trial_id, tx)
  } else {
    household_id == tx.user_id
  }
}

fn Household.can_give(self, ranked: Ranking) -> Bool {
  @status is :growing
    and @trio.has(ranked.best)
    and @trio.has(ranked.middle)
    and @trio.has(ranked.worst)
}

fn State.may_run(self, trial_id: Str, tx: saved_state.Tx) -> Bool {
  trial = @trials.get(trial_id) else return false
  trial.coordinator_id == tx.user_id and is_coordinator(tx) and trial.stage != :closed
}

fn is_collected(row: Household?) -> Bool { row is some(saved) and saved.status is not :reserved }

fn is_own(trial: Trial?, user_id: Str) -> Bool { trial is none or trial?.coordinator_id == user_id }

fn only_closes(old_trial: Trial?, new_trial: Trial?) -> Bool {
  old_trial is some(trial) and new_trial == Trial { ..trial, stage: :closed }
}

// A stage is none before a trial is added and after it's deleted.
fn may_follow(old_stage: Stage?, new_stage: Stage?) -> Bool {
  match old_stage {
    none => new_stage == :draft
    some(:draft) => new_stage != :closed
    some(:running) => new_stage == :running or new_stage == :closed
    some(:closed) => false
  }
}
