// An expense's receipt, which is a picture or a PDF. Whoever may see the expense may see that too.
import calls
import calls { Seen }
import server/backend { After, Request, Tx, User }
import server/backend_uploads { SavedFile }
import server/http
import ./access
import ./expense_report { Version, version_of }
import ./expense_rows
import ./history
import ./state { database, Expense, State }

pub type ReceiptUpload = calls.Upload<10_000_000>

// This goes by the file's first bytes, since its name and type are only what the sender says.
pub fn check_kind(file: SavedFile) {
  if not file.is_picture() and file.media_type != "application/pdf" {
    fail calls.invalid(
      "A receipt has to be a JPEG, PNG, GIF or WebP picture, or a PDF.",
      field: "receipt",
    )
  }
}

// This replaces any earlier receipt. Like any correction, it hands a returned expense in again.
// Returns the version that it made.
export mutation attach(
  _user: User,
  seen: Seen<Version>,
  receipt: ReceiptUpload,
) -> After<NewReceipt, Version> {
  After(NewReceipt { seen: seen.value, receipt })
}

data NewReceipt { seen: Version, receipt: ReceiptUpload }

NewReceipt is backend_uploads.Change {
  fn save(self, user: User, edit db: State, edit tx: Tx, file: SavedFile) -> Version {
    found = expense_rows.as_seen(db, user, Seen.of(@seen), :revise)
    check_kind(file)
    expense_rows.replace(edit db, found, Expense {
      ..found.expense,
      receipt: file,
      status: :waiting,
    })

    history.log(edit db, edit tx, found.id, :receipt_attached(found.expense.purchase))
    version_of(access.expense(db, user, found.id))
  }
}

pub fn send(caller: http.SignedIn<Text>, edit out: http.Stream, request: Request, id: Str) {
  folder = database.upload_folder()
  backend_uploads.send(request, caller, database.state(), folder, edit out, (db, user) => {
    access.expense(db, user, id).expense.receipt else fail calls.not_found()
  })
}

// Sends the one that was accepted, from the line that took the acceptance back.
pub fn send_kept(
  caller: http.SignedIn<Text>,
  edit out: http.Stream,
  request: Request,
  id: Str,
  line_id: Str,
) {
  folder = database.upload_folder()
  backend_uploads.send(request, caller, database.state(), folder, edit out, (db, user) => {
    access.kept_receipt(db, user, id, line_id) else fail calls.not_found()
  })
}
