// Where the committee hands in an expense, or corrects one.
import calls
import editing { Draft }
import router
import widgets/toasts
import ../../share/entries { Category, Purchase }
import ../../src/account
import ../../src/expenses
import ./expense_parts { Cautions }
import ./layout { Field, Shell }
import ./receipt { sent_as_it_is }

view NewExpense() at "/review/new" in Shell {
  live _may = await Server.account.may(:hand_in)
  var draft = Draft<Purchase>.blank()

  <title>"Hand in an expense"</title>
  <hgroup>
    <h1>"Hand in an expense"</h1>
    <p>"Members will see it once the treasurer has accepted it."</p>
  </hgroup>
  <form
    class="card entry"
    edits={edit @draft}
    key={1}
    on.submit={
      _ = await Server.expenses.hand_in(form)
      form.reset()
      toasts.show("Handed in. It's now with the treasurer.", kind: :success)
      router.push("/review")
    }
  >
    <PurchaseFields purchase={edit @draft}/>
    <div>
      <label>
        "Receipt"
        <input type="file" name="receipt" accept="image/*,.pdf"/>
        <small>
          "A photo or a PDF, of up to 10 MB. You can also attach it later. {sent_as_it_is}"
        </small>
      </label>
    </div>
    <footer>
      <button type="button" on.click={router.push("/review")}>"Cancel"</button>
      <button class="primary">"Hand it in"</button>
    </footer>
  </form>
}

view CorrectExpense(id: Text) at "/review/{id}" in Shell {
  live report = await Server.expenses.to_revise(id)
  live decision = calls.deciding_on(@report.version)
  var draft = Draft.of(@report.purchase)

  <title>"Correct an expense"</title>
  <hgroup><h1>"Correct an expense"</h1><p>"It then goes back to the treasurer."</p></hgroup>
  if @report.status is :returned(_) { <Cautions report={@report}/> }
  <form
    class="card entry"
    edits={edit @draft}
    key={id}
    on.submit={
      await Server.expenses.revise(@decision.seen, form)
      toasts.show("Handed in. It's now with the treasurer.", kind: :success)
      router.push("/expenses/{id}")
    }
  >
    <PurchaseFields purchase={edit @draft}/>
    <footer>
      <button type="button" on.click={router.push("/expenses/{id}")}>"Cancel"</button>
      <button class="primary">"Hand it in again"</button>
    </footer>
  </form>
}

view PurchaseFields(edit purchase: Draft<Purchase>) {
  <Field
    label="What it was for"
    placeholder="120 bags of cement"
    value={edit @purchase.description}
    required
  />
  <div class="columns">
    <Field label="Amount in naira" inputmode="decimal" value={edit @purchase.naira} required/>
    <Field label="Date paid" type="date" value={edit @purchase.paid_on} required/>
  </div>
  <div class="columns">
    <Field label="Paid to" value={edit @purchase.payee} required/>
    <div>
      <label>
        "Category"
        <select value={edit @purchase.category} required>
          <option value="">"Choose one"</option>
          for category in Category.all {
            <option value={category.name}>{category.title}</option>
          }
        </select>
      </label>
    </div>
  </div>
}
