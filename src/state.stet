// What the server saves. rules.stet has the rules that every change has to follow.
part rules

import time
import server/members
import server/private_rows { Private }
import server/saved_state
import server/store
import ./calendar
import ./letters { Letter, Trio }
import ./ranking { Question, Ranking }
import ./roles { Role }
import ./visible { can_be_seen }

// A form shows the message that follows each `where`.
pub type UserName = Text
  where not it.is_blank() and it.char_count() <= 100, "Enter a name of up to 100 characters."

pub type ShortText = Text
  where not it.is_blank() and it.char_count() <= 80, "Fill this in, with up to 80 characters."

pub type LongText = Text where it.char_count() <= 1_000, "Keep this to 1,000 characters."

// What a coordinator tells gardeners about a trial.
pub data Details {
  title: ShortText,
  crop: ShortText,
  pickup: ShortText,
  instructions: LongText,
  join_by: time.Date,
  reply_by: time.Date,
}

pub type Stage = draft | running | closed

pub data Trial { coordinator_id: Text, details: Details, stage: Stage }

pub fn Trial.takes_sign_ups(self, now: Moment) -> Bool {
  @stage is :running and calendar.today(now) <= @details.join_by
}

pub type PacketCount = Int where 0 <= it <= 100_000, "Enter a number from 0 to 100,000."

// Packets are `reserved` until they're collected. A crop that has `failed` can't be judged.
pub type Status = reserved | growing | failed

// One household's place in one trial. `area` is its neighbourhood, and only a paper household has
// the number of a `card`. A household's id is its gardener's user id, or on paper a new one.
pub data Household { trio: Trio, area: ShortText, status: Status, card: Int? = none }

pub type PhoneNumber = Text where it.char_count() <= 30, "Keep this to 30 characters."

// What a paper household has in place of an account. `phone` may be blank.
pub data Contact { name: UserName, phone: PhoneNumber }

// By trial and letter. Packets that have been given out are counted here, and not in a saved total
// that could drift.
pub data HouseholdIndexes { holding: store.Index<(Text, Letter)> }

pub HouseholdIndexes is store.Indexes<(Text, Text), Household> {
  fn add_keys(edit self, key: (Text, Text), household: Household) {
    // The stock rule and the sign-ups both count by this, so a slip here would fool them both.
    claim every it: (Text, Letter) {
      @holding.has(it) == ((old @holding).has(it) or (it.0 == key.0 and household.trio.has(it.1)))
    }

    @holding.add((key.0, household.trio.first))
    @holding.add((key.0, household.trio.second))
    @holding.add((key.0, household.trio.third))
  }
}

// The trial, the household and the question's name.
pub type AnswerKey = (Text, Text, Text)
pub type SavedAnswer = (AnswerKey, Private<Ranking>)

pub type State {
  // By user id. Show these to others, and not email addresses.
  pub names: store.Table<Text, UserName> = store.Table(),
  pub trials: store.Table<Text, Trial> = store.Table(),  // by id

  // Both are by trial and letter. `packets` includes those that have been given out. A name's owner
  // is its trial.
  pub packets: store.Table<(Text, Letter), PacketCount> = store.Table(),
  pub variety_names: store.Table<(Text, Letter), Private<ShortText>> = store.Table(),

  // By trial and household.
  pub households: store.Table<(Text, Text), Household, store.InMemory, HouseholdIndexes> =
    store.Table(),

  // Each answer and note is owned by its household, even if a coordinator typed it in. Keys aren't
  // private, so any code can tell that a question was answered, though not how.
  pub answers: store.Table<(Text, Text, Text), Private<Ranking>> = store.Table(),

  // By trial and household.
  pub notes: store.Table<(Text, Text), Private<LongText>> = store.Table(),

  // By trial and number, the id of the paper household that was given each card. A row outlasts its
  // household, so that the number is never given again.
  pub cards: store.Table<(Text, Int), Text> = store.Table(),

  // By trial and paper household. A contact's owner is its trial.
  pub contacts: store.Table<(Text, Text), Private<Contact>> = store.Table(),
}

pub State is store.Tables

// A trial's letters, in alphabetical order.
pub fn State.letters(self, trial_id: Str) -> List<Letter> {
  claim every letter: Letter { result.has(letter) == @packets.has((trial_id, letter)) }

  @packets.all().under(trial_id).keys().map(key => key.1)
}

// The name that's saved for a letter. Only a claim can call this.
pub spec fn State.name_behind(self, trial_id: Str, letter: Letter) -> ShortText? {
  stored = try @variety_names.row((trial_id, letter))
  stored.read(private_rows.read_as(trial_id))
}

// A trial's households, with their keys.
pub fn State.households_in(self, trial_id: Str) -> List<((Text, Text), Household)> {
  claim identical(result, @households.entries().filter(row => row.0.0 == trial_id))

  rows = @households.all().under(trial_id).to_list()
  proof same_members_sorted(
    rows,
    @households.entries().filter(row => row.0.0 == trial_id),
    (a, b) => a.0 < b.0,
  )
  rows
}

// How many of a trial's households have both varieties, leaving out those whose crop failed.
pub spec fn State.growing_both(self, trial_id: Str, one: Letter, other: Letter) -> Int {
  @households.entries().count(row => row.0.0 == trial_id and row.1.grows_both(one, other))
}

pub spec fn Household.grows_both(self, one: Letter, other: Letter) -> Bool {
  @status != :failed and @trio.has(one) and @trio.has(other)
}

pub fn State.packets_given(self, trial_id: Str, letter: Letter) -> Int {
  @households.count_by(it => it.holding, (trial_id, letter))
}

pub fn State.packets_left(self, trial_id: Str, letter: Letter) -> Size {
  (@packets.get((trial_id, letter)) else 0) - @packets_given(trial_id, letter)
}

// The saved answers to one question in one trial, which are still private.
pub fn State.answers_to(self, trial_id: Str, question: Question) -> List<SavedAnswer> {
  claim identical(result, @saved_answers(trial_id, question))

  var rows = @answers.all().under(trial_id).to_list()
  proof same_members_sorted(
    rows,
    @answers.entries().filter(row => row.0.0 == trial_id),
    (a, b) => a.0 < b.0,
  )
  rows.retain(row => row.0.2 == question.name)
  rows
}

// The same rows' keys, which are quicker to fetch.
pub fn State.answer_keys(self, trial_id: Str, question: Question) -> List<AnswerKey> {
  claim identical(result, @saved_answers(trial_id, question).map(row => row.0))

  var keys = @answers.all().under(trial_id).keys()
  spec rows = @answers.entries().filter(row => row.0.0 == trial_id)
  proof same_members_sorted(keys, rows.map(row => row.0), (a, b) => a < b)
  proof keys_filter_as_rows_do(rows, question)
  keys.retain(key => key.2 == question.name)
  keys
}

proof fn keys_filter_as_rows_do(rows: [SavedAnswer], question: Question) {
  claim identical(
    rows.map(row => row.0).filter(key => key.2 == question.name),
    rows.filter(row => row.0.2 == question.name).map(row => row.0),
  )

  if rows.size > 0 { keys_filter_as_rows_do(rows[..rows.size - 1], question) }
}

pub spec fn State.saved_answers(self, trial_id: Str, question: Question) -> [SavedAnswer] {
  @answers.entries().filter(row => row.0.0 == trial_id).filter(row => row.0.2 == question.name)
}

// What a saved answer says. Only a claim can call this.
pub spec fn unsealed(stored: Private<Ranking>) -> Ranking? {
  stored.read(private_rows.read_as(stored.owner))
}

pub fn State.is_on_paper(self, trial_id: Str, household_id: Str) -> Bool {
  @households.get((trial_id, household_id))?.card is not none
}

pub fn State.answer_count(self, trial_id: Str, household_id: Str) -> Int {
  @answers.count_under((trial_id, household_id))
}

pub const database = saved_state.Database<State>.new()

// Users sign in with an email address that they've shown is theirs. Their session is in a cookie.
pub const store_options: saved_state.Options = saved_state.Options {
  members: members.Options {
    token_transport: :cookie,
    names: :confirmed_emails,
    // So that an admin who leaves can be removed by another.
    top_role: Role.admin.rank(),
  },
  // Each save's reply stays in memory for a day, and a note's can take 6 KB.
  max_idempotency_keys_per_caller: 5_000,
}
