// Proves that no query's reply or refusal depends on a variety name, a note or a paper household's
// contact that's hidden from its caller. Nothing calls this code. blindness.tests covers the
// mutations and the other secrets.
import calls { CallError }
import error
import server/backend { Now, User }
import server/members { Members }
import server/private_rows { Private }
import ./cards { Card }
import ./forecast { Forecast }
import ./growing { Garden }
import ./households { Grower }
import ./letters { Letter }
import ./paper { Enrolled }
import ./replies { Reply }
import ./results { Survey }
import ./roles { Role }
import ./seeds { Seed }
import ./state { Contact, Details, LongText, ShortText, State }
import ./trials { Summary }

// Every query that reads a trial's rows. Add a case for each new one. trials.list and trials.one
// use a port, so they claim to end exactly as the functions that stand for them here do.
pub type Query =
  | trials
  | trial
  | details
  | repeat
  | seeds
  | forecast
  | households
  | garden
  | reply
  | survey
  | paper
  | card
  | slips

type Outcome =
  | trials(List<Summary>)
  | trial(Summary)
  | details(Details)
  | seeds(List<Seed>)
  | forecast(Forecast)
  | households(List<Grower>)
  | garden(Garden?)
  | reply(Reply)
  | survey(Survey)
  | paper(Enrolled)
  | card(Card)
  | slips(List<Card>)
  | refused(CallError)
  | broke(error.Error)

pub data Request { query: Query, trial_id: Text, number: Int, now: Now, accounts: Members }

fn outcome_of(user: User, db: State, request: Request) -> Outcome {
  reply_to(user, db, request) catch refusal {
    match refusal {
      CallError(why) => :refused(why)
      error.Error(why) => :broke(why)
    }
  }
}

fn reply_to(user: User, db: State, request: Request) -> Outcome {
  Request { query, trial_id, number, now, accounts } = request
  match query {
    :trials => :trials(trials.summaries(user, db, accounts, now))
    :trial => :trial(trials.summary(user, db, accounts, now, trial_id))
    :details => :details(trials.details_to_edit(user, db, trial_id))
    :repeat => :details(trials.details_to_repeat(user, db, trial_id))
    :seeds => :seeds(seeds.list(user, db, trial_id))
    :forecast => :forecast(forecast.of_trial(user, db, trial_id))
    :households => :households(households.list(user, db, trial_id))
    :garden => :garden(growing.mine(user, db, trial_id))
    :reply => :reply(replies.mine(user, db, trial_id))
    :survey => :survey(results.survey(user, db, trial_id))
    :paper => :paper(paper.one(user, db, trial_id, number))
    :card => :card(cards.to_type_in(user, db, trial_id, number))
    :slips => :slips(cards.for_slips(user, db, trial_id))
  }
}

// This doesn't ask access.stet, or a mistake there would change the rule along with the code.
fn is_in_charge(user: User, db: State, trial_id: Str) -> Bool {
  db.trials.get(trial_id)?.coordinator_id == user.id and user.role >= Role.coordinator.rank()
}

pub fn hidden_name_changes_no_reply(
  user: User,
  edit db: State,
  request: Request,
  key: (Text, Letter),
  other_name: ShortText,
) -> ProofOnly<Bool> fails nothing {
  claim result

  may_know = db.trials.get(key.0)?.stage == :closed or is_in_charge(user, db, key.0)

  // Cards are printed from the first three of these and typed in from the last, so they never have
  // one.
  is_for_cards = request.query is :trial | :details | :households | :card
  if may_know and not is_for_cards { return proof_only(true) }

  before = outcome_of(user, db, request)
  db.variety_names.put(key, Private(key.0, other_name))
  after = outcome_of(user, db, request)
  proof_only(identical(before, after))
}

pub fn hidden_note_changes_no_reply(
  user: User,
  edit db: State,
  request: Request,
  key: (Text, Text),
  other_note: LongText,
) -> ProofOnly<Bool> fails nothing {
  claim result

  if key.1 == user.id or is_in_charge(user, db, key.0) { return proof_only(true) }

  before = outcome_of(user, db, request)
  db.notes.put(key, Private(key.1, other_note))
  after = outcome_of(user, db, request)
  proof_only(identical(before, after))
}

pub fn hidden_contact_changes_no_reply(
  user: User,
  edit db: State,
  request: Request,
  key: (Text, Text),
  other_contact: Contact,
) -> ProofOnly<Bool> fails nothing {
  claim result

  if is_in_charge(user, db, key.0) { return proof_only(true) }

  before = outcome_of(user, db, request)
  db.contacts.put(key, Private(key.0, other_contact))
  after = outcome_of(user, db, request)

  // The two that list contacts take the longest to prove, so each gets a search to itself.
  prove if request.query is :slips { identical(before, after) }
  prove if request.query is :households { identical(before, after) }
  proof_only(identical(before, after))
}
