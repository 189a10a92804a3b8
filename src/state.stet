// What the server saves. rules.stet has the rules that every change has to follow.
part rules

import time
import server/members
import server/saved_state
import server/store
import ./roles { Role }

// A form shows the message that follows each `where`.
pub type UserName = Text
  where not it.is_blank() and it.char_count() <= 100, "Enter a name of up to 100 characters."

pub type ShortText = Text
  where not it.is_blank() and it.char_count() <= 80, "Fill this in, with up to 80 characters."

pub type LongText = Text where it.char_count() <= 1_000, "Keep this to 1,000 characters."

// What a coordinator tells gardeners about a trial.
pub data Details {
  title: ShortText,
  crop: ShortText,
  pickup: ShortText,
  instructions: LongText,
  join_by: time.Date,
  reply_by: time.Date,
}

pub type Stage = draft | running | closed

pub data Trial { coordinator_id: Text, details: Details, stage: Stage }

pub type State {
  // By user id. Show these to others, and not email addresses.
  pub names: store.Table<Text, UserName> = store.Table(),
  pub trials: store.Table<Text, Trial> = store.Table(),  // by id
}

pub State is store.Tables

pub const database = saved_state.Database<State>.new()

// Users sign in with an email address that they've shown is theirs. Their session is in a cookie.
pub const store_options: saved_state.Options = saved_state.Options {
  members: members.Options {
    token_transport: :cookie,
    names: :confirmed_emails,
    // So that an admin who leaves can be removed by another.
    top_role: Role.admin.rank(),
  },
}
