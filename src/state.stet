// What the server saves. Rows are held in memory, and each change is synced to a log on disk before
// the reply is sent. rules.stet has what every change has to obey.
part rules

import server/members
import server/saved_state
import server/store
import ../share/entries { Transfer }
import ../share/roles { Role }

pub type UserName = Text
  where not it.is_blank() and it.char_count() <= 100, "Enter a name of up to 100 characters."

pub data Remittance { transfer: Transfer }

// Each table is keyed by an id, and later ids sort after earlier ones.
pub type State {
  pub names: store.Table<Text, UserName> = store.Table(),
  pub remittances: store.Table<Text, Remittance> = store.Table(),
}

pub State is store.Tables

pub const database = saved_state.Database<State>.new()

// Users sign in with an email address that they've shown is theirs. Their session is in a cookie.
pub const store_options: saved_state.Options = saved_state.Options {
  members: members.Options {
    token_transport: :cookie,
    names: :confirmed_emails,
    top_role: Role.admin.rank(),  // So that an admin who leaves can be removed by another.
  },
}
