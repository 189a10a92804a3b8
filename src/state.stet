// What the server saves. rules.stet has the rules that every change has to follow.
part rules

import time
import server/members
import server/private_rows { Private }
import server/saved_state
import server/store
import ./letters { Letter }
import ./roles { Role }

// A form shows the message that follows each `where`.
pub type UserName = Text
  where not it.is_blank() and it.char_count() <= 100, "Enter a name of up to 100 characters."

pub type ShortText = Text
  where not it.is_blank() and it.char_count() <= 80, "Fill this in, with up to 80 characters."

pub type LongText = Text where it.char_count() <= 1_000, "Keep this to 1,000 characters."

// What a coordinator tells gardeners about a trial.
pub data Details {
  title: ShortText,
  crop: ShortText,
  pickup: ShortText,
  instructions: LongText,
  join_by: time.Date,
  reply_by: time.Date,
}

pub type Stage = draft | running | closed

pub data Trial { coordinator_id: Text, details: Details, stage: Stage }

pub type PacketCount = Int where 0 <= it <= 100_000, "Enter a number from 0 to 100,000."

pub type State {
  // By user id. Show these to others, and not email addresses.
  pub names: store.Table<Text, UserName> = store.Table(),
  pub trials: store.Table<Text, Trial> = store.Table(),  // by id

  // Both are by trial and letter. `packets` includes those that have been given out. A name's owner
  // is its trial.
  pub packets: store.Table<(Text, Letter), PacketCount> = store.Table(),
  pub variety_names: store.Table<(Text, Letter), Private<ShortText>> = store.Table(),
}

pub State is store.Tables

// A trial's letters, in alphabetical order.
pub fn State.letters(self, trial_id: Str) -> List<Letter> {
  @packets.all().under(trial_id).keys().map(key => key.1)
}

pub const database = saved_state.Database<State>.new()

// Users sign in with an email address that they've shown is theirs. Their session is in a cookie.
pub const store_options: saved_state.Options = saved_state.Options {
  members: members.Options {
    token_transport: :cookie,
    names: :confirmed_emails,
    // So that an admin who leaves can be removed by another.
    top_role: Role.admin.rank(),
  },
}
