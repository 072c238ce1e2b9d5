// An expense's receipt, and the way to attach one.
import calls
import calls { Seen }
import icons { Icon }
import uploads
import extra/zoomable { Zoomable }
import widgets/toasts
import ../../src/expense_report { ExpenseReport, Version }
import ../../src/receipts

// This goes wherever a receipt is chosen.
pub const sent_as_it_is = "Members will get the file as it is, with any location in it."

pub view ReceiptSection(report: ExpenseReport) {
  live id = report.version.id
  live decision = calls.deciding_on(report.version)
  var made_revision = 0

  action attach(file: File) {
    queue if running

    // A file that has waited its turn sets out before the screen shows what the last one did.
    // allow(unchecked-edit): this version is the person's own change, and not one from a refresh
    own = Seen.of(Version { id: @id, revision: @made_revision })
    seen = if @made_revision > report.version.revision { own } else { @decision.seen }
    made = await uploads.send(file, () => await Server.receipts.attach(seen, file), group: @id)
    if made is some(version) { @made_revision = version.revision }
  }

  // Each would replace the one before it.
  fn offer(files: [File]) {
    if files.size > 1 {
      toasts.show("An expense has one receipt. Put its pages in one photo or PDF.", kind: :error)
    } else {
      for file in files { attach(file) }
    }
  }

  <section class="stack" id="receipt">
    <h2>"Receipt"</h2>
    // The revision is in the address so that a new receipt replaces the one that's on the screen.
    match report.receipt {
      some(:picture) => <Zoomable label="Receipt" class="receipt">
        <img src="/receipts/{@id}?revision={report.version.revision}" alt="The receipt"/>
      </Zoomable>
      some(:pdf) => <a href="/receipts/{@id}" rel="external">
        <Icon name={icons.file_text}/>"Download the receipt (PDF)"
      </a>
      none => <p class="empty">"No receipt was attached."</p>
    }
    if report.actions.has(:revise) {
      <uploads.DropZone class="row" on.files={offer(value)}>
        <uploads.FileButton accept="image/*,.pdf" multiple={false} on.files={offer(value)}>
          <Icon name={icons.paperclip}/>
          if report.receipt is none { "Attach a receipt" } else { "Replace the receipt" }
        </uploads.FileButton>
      </uploads.DropZone>
      <small class="muted">{sent_as_it_is}</small>
      <uploads.UploadList group={@id}/>
    }
  </section>
}

// Says at a glance whether there's one to look at.
pub view ReceiptBadge(report: ExpenseReport) {
  if report.receipt is none {
    <span class="badge warning">"No receipt"</span>
  } else {
    <a href="/expenses/{report.version.id}#receipt">"See the receipt"</a>
  }
}
