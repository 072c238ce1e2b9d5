// Who did what to the books and to people's accounts, and when.
import server/backend { Tx, User }
import server/backend_uploads { SavedFile }
import server/private_rows { Private }
import ./access
import ./access { Logged }
import ./account
import ./paging
import ./state { Entry, State }

pub type Event = state.Event
pub type AccountChange = state.AccountChange

// `subject` names the remittance, the expense, the account or the statement that's being changed.
pub fn log(edit db: State, edit tx: Tx, subject: Str, event: Event, receipt: SavedFile? = none) {
  entry = Entry { at: tx.now, event, receipt }
  db.history.insert((subject, tx.new_id()), Private(tx.user_id, entry))
}

// `subject` is none if that has gone, is an account, or can't be opened by this user.
// If the line keeps a receipt, `receipt_of` is its expense's id.
pub data Line {
  key id: Text,
  by: Text,
  at: Moment,
  event: Event,
  subject: Text?,
  receipt_of: Text?,
}

pub data HistoryPage { lines: List<Line>, page_count: Size }

const page_size = 40

// Newest first. Pages are numbered from 1.
export query recent(user: User, db: State, page: Int) -> HistoryPage {
  entries = access.history(db, user).sorted_by(it => it.id[..]).reversed()
  HistoryPage {
    lines: paging.page(entries, page, page_size).map(it => line(db, user, it)),
    page_count: paging.count(entries.size, page_size),
  }
}

// Oldest first.
export query of_one(user: User, db: State, subject: Text) -> List<Line> {
  access.history(db, user).filter(it => it.subject == subject).map(it => line(db, user, it))
}

fn line(db: State, user: User, logged: Logged) -> Line {
  Logged { id, subject, by, entry } = logged
  can_open = entry.event is :closed(_, _) | :reopened(_, _)
    or db.remittances.has(subject)
    or access.find_expense(db, user, subject) is not none
  Line {
    id,
    by: account.name_of(db, by),
    at: entry.at,
    event: entry.event,
    subject: if can_open { subject } else { none },
    receipt_of: if entry.receipt is none { none } else { subject },
  }
}
