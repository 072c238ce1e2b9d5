// Where an officer previews the next statement, and closes the books.
import calls { Seen }
import locale
import router
import widgets/toasts
import ../../share/entries { Day }
import ../../share/money { NairaHeld }
import ../../src/account
import ../../src/closing { Preview, Waiting }
import ./layout { Field, Shell }
import ./statement_sheet { period_text, StatementSheet }
import ./typed { shown }

view CloseBooks() at "/statements/new" in Shell {
  live _may = await Server.account.may(:close_books)

  // This doesn't follow the books, so no figure moves while it's being checked.
  var preview: Preview? = none

  fn show(through: Day, held: NairaHeld?) {
    @preview = none
    @preview = await Server.closing.preview(through, held)
  }

  <title>"Close the books"</title>
  <hgroup>
    <h1>"Close the books"</h1>
    <p>
      "This makes a statement that every member can read. Its remittances and expenses then can't be changed, unless an admin reopens it."
    </p>
  </hgroup>
  <form class="card entry" on.submit={await show(form)}>
    <Field label="Close through" name="through" type="date" required on.input={@preview = none}/>
    <Field
      label="Naira that the committee reported holding that day"
      name="held"
      inputmode="decimal"
      placeholder="Leave empty if there was no count"
      on.input={@preview = none}
    />
    <footer>
      <button type="button" on.click={router.push("/statements")}>"Cancel"</button>
      <button class.primary={@preview is none}>"Preview"</button>
    </footer>
  </form>
  if @preview is some(preview) { <Proposed preview={preview}/> }
}

view Proposed(preview: Preview) {
  fn close() {
    // allow(unchecked-edit): no refresh changes a preview, so this is the one that they read
    number = await Server.closing.close(Seen.of(preview.proposal))
    toasts.show("The books are closed.", kind: :success)
    router.push("/statements/{number}")
  }

  Preview { heading, figures, waiting, .. } = preview

  <section class="stack" id="preview">
    <hgroup>
      <h2>"Preview of statement {heading.number}"</h2>
      <p>"{shown(heading.project_name)} · {shown(heading.union_name)}"</p>
      <p>{period_text(figures.period)}</p>
    </hgroup>
    <StillWaiting waiting={waiting}/>
    <form on.submit={await close()}>
      <button class="primary">
        "Close the books through {locale.date(figures.period.through)}"
      </button>
    </form>
  </section>
  <StatementSheet figures={figures}/>
}

view StillWaiting(waiting: Waiting) {
  if waiting.count == 0 {
    <p class="alert" role="status">"No expense dated through that day is waiting."</p>
  } else {
    <p class="alert warning" role="status">
      "{waiting.count.with_noun("expense", "expenses")} dated through that day, for {money.naira(waiting.naira)}, {if waiting.count == 1 { "is" } else { "are" }} still waiting. Whatever is accepted afterward is marked late, and goes in the next statement."
    </p>
  }
}
