// Who did what to the books and to people's accounts, and when.
import server/backend { Tx, User }
import server/backend_uploads { SavedFile }
import server/private_rows { Private }
import ./access
import ./access { Logged }
import ./account
import ./paging
import ./state { Entry, State }

pub type Event = state.Event
pub type AccountChange = state.AccountChange

// `subject` names the remittance, the expense, the account or the statement that's being changed.
pub fn log(edit db: State, edit tx: Tx, subject: Str, event: Event, receipt: SavedFile? = none) {
  entry = Entry { at: tx.now, event, receipt }
  db.history.insert((subject, tx.new_id()), Private(tx.user_id, entry))
}

// `by` is the name that its author had then.
// `subject` is none if that has gone, is an account, or can't be opened by this user.
// If the line keeps a receipt, `receipt_of` is its expense's id.
pub data Line {
  key id: Text,
  by: Text,
  at: Moment,
  event: Event,
  subject: Text?,
  receipt_of: Text?,
}

pub data HistoryPage { lines: List<Line>, page_count: Size }

const page_size = 40

// Newest first. Pages are numbered from 1.
export query recent(user: User, db: State, page: Int) -> HistoryPage {
  logged = access.history(db, user)
  former = former_names(logged)
  entries = logged.sorted_by(it => it.id[..]).reversed()
  HistoryPage {
    lines: paging.page(entries, page, page_size).map(it => line(db, user, former, it)),
    page_count: paging.count(entries.size, page_size),
  }
}

// Oldest first.
export query of_one(user: User, db: State, subject: Text) -> List<Line> {
  logged = access.history(db, user)
  former = former_names(logged)
  logged.filter(it => it.subject == subject).map(it => line(db, user, former, it))
}

// An account had this name up to and including the line that corrected it.
pub data FormerName { account: Text, name: Text, last_line: Text }

// Each account's are oldest first. Every user is shown every correction, so none is missed.
fn former_names(logged: [Logged]) -> List<FormerName> {
  logged.filter_map(it => match it.entry.event {
    :account(_, :name_corrected(was)) =>
      some(FormerName { account: it.subject, name: was, last_line: it.id })
    else => none
  })
}

fn name_on_line(former: [FormerName], present: Str, author: Str, line_id: Str) -> Text {
  former.first_where(it => it.account == author and line_id <= it.last_line[..])?.name else present
}

// A correction, which comes after the lines that are there, changes the name on none of them.
pub proof fn correction_keeps_names(
  former: List<FormerName>,
  correction: FormerName,
  author: Text,
  was: Text,
  now: Text,
  line_id: Text,
) {
  require line_id <= correction.last_line and former.size < Size.max_items()
  require was == if author == correction.account { correction.name } else { now }
  claim name_on_line(former + [correction], now, author, line_id)
    == name_on_line(former, was, author, line_id)
}

fn line(db: State, user: User, former: [FormerName], logged: Logged) -> Line {
  Logged { id, subject, by, entry } = logged
  can_open = entry.event is :closed(_, _) | :reopened(_, _)
    or db.remittances.has(subject)
    or access.find_expense(db, user, subject) is not none
  Line {
    id,
    by: name_on_line(former, account.name_of(db, by), by, id),
    at: entry.at,
    event: entry.event,
    subject: if can_open { subject } else { none },
    receipt_of: if entry.receipt is none { none } else { subject },
  }
}
