// What the server saves. Rows are held in memory, and each change is synced to a log on disk before
// the reply is sent. rules.stet leads to all that every change has to obey.
part rules
part name_rules
part account_rules
part expense_rules
part statement_rules
part history_rules

import time
import server/backend_uploads { SavedFile }
import server/members
import server/private_rows { Private }
import server/saved_state
import server/store
import ../share/entries { Purchase, Transfer, Words }
import ../share/money { Amounts, Naira }
import ../share/roles { Role }
import ./calendar
import ./names { cleaned, name_key, read_alike }
import ./statement_figures { Figures }
import ./statement_rows { Heading, Signature, Statement, Statements }

// names.stet has the way from a typed name to this. Moving or rewording it changes the saved types.
pub type UserName = Text
  where not it.is_blank() and it.char_count() <= 100, "Enter a name of up to 100 characters."

// Some names were repeated before that was refused, so this isn't unique.
pub data NameIndexes { name_key: store.Index<Text> }

pub NameIndexes is store.Indexes<Text, UserName> {
  fn add_keys(edit self, _id: Text, name: UserName) { @name_key.add(name_key(name)) }
}

pub data Remittance { transfer: Transfer }

pub type Status = waiting | returned(reason: Text) | accepted(by: Text)

// `revision` goes up with each change, so that nobody decides on a version that they haven't seen.
pub data Expense {
  purchase: Purchase,
  receipt: SavedFile? = none,
  status: Status = :waiting,
  revision: Int = 1,
}

pub fn Expense.is_accepted(self) -> Bool { @status is :accepted(_) }

pub type Event =
  | recorded(Transfer)
  | corrected(was: Transfer, now: Transfer, reason: Text)
  | removed(transfer: Transfer, reason: Text)
  | handed_in(Purchase)
  | revised(Purchase)
  | receipt_attached(Purchase)
  | withdrawn(Purchase)
  | returned(purchase: Purchase, reason: Text)
  | accepted(Purchase)
  | taken_back(purchase: Purchase, reason: Text)
  | account(name: Text, change: AccountChange)  // The name is the one that it had then.
  | closed(statement: Int, through: time.Date)
  | reopened(statement: Int, reason: Text)

pub type AccountChange =
  | invited(Role)
  | role_changed(was: Role, now: Role)
  | renamed(was: Text, role: Role)  // Of an invitee.
  | invitation_canceled
  | disabled
  | enabled
  | name_corrected(was: Text)  // Of someone who has joined.

// A take-back holds the receipt that had been accepted, which keeps that file on the disk.
pub data Entry { at: Moment, event: Event, receipt: SavedFile? = none }

pub data EntryIndexes { author: store.Index<Text> }

pub EntryIndexes is store.Indexes<(Text, Text), Private<Entry>> {
  fn add_keys(edit self, _key: (Text, Text), row: Private<Entry>) { @author.add(row.owner) }
}

// Most tables are keyed by an id, and later ids sort after earlier ones.
pub type State {
  pub project_name: Words = "Our building project",
  pub union_name: Words = "Our town union",
  pub names: store.Table<Text, UserName, store.InMemory, NameIndexes> = store.Table(),

  // The accounts that a treasurer has disabled, and so may enable. Any other takes an admin.
  pub disabled_by_treasurer: store.Table<Text, ()> = store.Table(),

  pub remittances: store.Table<Text, Remittance> = store.Table(),

  // An expense's owner is whoever entered it. Only access.stet and the rules can look inside a
  // private row.
  pub expenses: store.Table<Text, Private<Expense>> = store.Table(),

  pub statements: Statements = store.Table(),

  // By the id of a remittance, an expense or an account, or a statement's number, and then the
  // entry's own id. Its owner made the change.
  pub history: store.Table<(Text, Text), Private<Entry>, store.InMemory, EntryIndexes> =
    store.Table(),

  // The sums of the remittances and of the accepted expenses.
  pub naira_received: Naira = 0,
  pub naira_accepted: Naira = 0,
}

pub fn State.naira_left(self) -> Naira { @naira_received - @naira_accepted }

pub State is store.Tables

pub const database = saved_state.Database<State>.new()

// Users sign in with an email address that they've shown is theirs. Their session is in a cookie.
pub const store_options: saved_state.Options = saved_state.Options {
  members: members.Options {
    token_transport: :cookie,
    names: :confirmed_emails,
    top_role: Role.admin.rank(),  // So that an admin who leaves can be removed by another.
  },
}
