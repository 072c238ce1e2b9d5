// An expense's receipt, which is a picture or a PDF. Whoever may see the expense may see that too.
import calls
import calls { Seen }
import server/backend { After, Request, Tx, User }
import server/backend_uploads { SavedFile }
import server/http
import ./access
import ./expense_report { Version, version_of }
import ./expense_rows
import ./history
import ./names { cleaned }
import ./state { database, Expense, State }

pub type ReceiptUpload = calls.Upload<10_000_000>

// This goes by the file's first bytes, since its name and type are only what the sender says.
pub fn check_kind(file: SavedFile) {
  if not file.is_picture() and file.media_type != "application/pdf" {
    fail calls.invalid(
      "A receipt has to be a JPEG, PNG, GIF or WebP picture, or a PDF.",
      field: "receipt",
    )
  }
}

// This replaces any earlier receipt. Like any correction, it hands a returned expense in again.
// Returns the version that it made.
export mutation attach(
  _user: User,
  seen: Seen<Version>,
  receipt: ReceiptUpload,
) -> After<NewReceipt, Version> {
  After(NewReceipt { seen: seen.value, receipt })
}

data NewReceipt { seen: Version, receipt: ReceiptUpload }

NewReceipt is backend_uploads.Change {
  fn save(self, user: User, edit db: State, edit tx: Tx, file: SavedFile) -> Version {
    found = expense_rows.as_seen(db, user, Seen.of(@seen), :revise)
    check_kind(file)
    expense_rows.replace(edit db, found, Expense {
      ..found.expense,
      receipt: file,
      status: :waiting,
    })

    history.log(edit db, edit tx, found.id, :receipt_attached(found.expense.purchase))
    version_of(access.expense(db, user, found.id))
  }
}

pub fn send(caller: http.SignedIn<Text>, edit out: http.Stream, request: Request, id: Str) {
  folder = database.upload_folder()
  backend_uploads.send(request, caller, database.state(), folder, edit out, (db, user) => {
    as_download(access.expense(db, user, id).expense.receipt else fail calls.not_found())
  })
}

// Sends the one that was accepted, from the line that took the acceptance back.
pub fn send_kept(
  caller: http.SignedIn<Text>,
  edit out: http.Stream,
  request: Request,
  id: Str,
  line_id: Str,
) {
  folder = database.upload_folder()
  backend_uploads.send(request, caller, database.state(), folder, edit out, (db, user) => {
    as_download(access.kept_receipt(db, user, id, line_id) else fail calls.not_found())
  })
}

// A computer opens a file by its name's ending, and one that begins as a PDF can go on as a script.
// The library gives a picture its ending.
fn as_download(receipt: SavedFile) -> SavedFile {
  claim identical(result, SavedFile { ..receipt, name: result.name })
  claim receipt.is_picture() or has_pdf_ending(result.name)

  name = with_stem(receipt.name)
  SavedFile { ..receipt, name: if receipt.is_picture() { name } else { pdf_name(name) } }
}

// A longer name may be cut on its way, or as it's saved, and so lose its ending.
const max_name_bytes = 255

// This also leaves room for what a browser adds while it saves, such as " (1)" and ".crdownload".
const max_stem_bytes = 236

// A browser drops the dots and spaces that begin a name, so it would save ".pdf" as "pdf". A stem
// that's invisible is no better, and `cleaned` already knows every such character, from people's
// names. It's only used to look: the file keeps the name that it was given.
fn with_stem(given: Str) -> Text {
  visible_stem = cleaned(given.cut_last('.').0.first_bytes(max_stem_bytes))
  if visible_stem.replace(".", "").is_blank() { "receipt{given}" } else { given }
}

fn pdf_name(given: Str) -> Text {
  claim has_pdf_ending(result) and result.size <= max_name_bytes

  match given.cut_last('.') {
    (stem, some(ending)) if ending.equals_no_case_ascii("pdf") => if given.size <= max_name_bytes {
      given
    } else {
      "{stem.first_bytes(max_stem_bytes)}.{ending}"
    }
    else => "{given.first_bytes(max_stem_bytes)}.pdf"
  }
}

spec fn has_pdf_ending(name: [u8]) -> Bool {
  name.size >= 4
    and name[name.size - 4] == '.'
    and name[name.size - 3..].equals_no_case_ascii("pdf")
}

expect pdf_name("ọ".repeat(251) + each(".PDF", "a.PDF")) == "ọ".repeat(78) + ".PDF"
expect pdf_name(each("a.pdf ", "a.pdf.", "pdf", "a.pdfx")).ends_with(".pdf")
