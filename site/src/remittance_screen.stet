// One remittance, and all that it has paid for.
import calls
import fields
import icons { Icon }
import locale
import router
import extra/data_table
import ../../share/money
import ../../src/account
import ../../src/books
import ../../src/history
import ../../src/ledger { Payment, Sent }
import ../../src/remittances
import ./expense_parts { PaidOn }
import ./figures { ExplainedBar, Stat }
import ./history_list { HistoryList }
import ./layout { Shell }
import ./reason_dialog { ReasonDialog }
import ./statement_link { ClosedIn }
import ./typed { shown }

view RemittanceScreen(id: Text) at "/remittances/{id}" in Shell {
  live me = await Server.account.me()
  live report = await Server.books.remittance(id)
  live story = await Server.history.of_one(id)
  live line = @report.line
  live transfer = @line.transfer
  live rate = money.rate_text(@transfer.rate())

  <title>"Remittance {@line.number}"</title>
  <header>
    <hgroup>
      <h1>"Remittance {@line.number}"</h1>
      <p>"Sent on {locale.date(@transfer.sent_on)}, at {@rate} to the dollar"</p>
      if not @transfer.note.is_blank() { <p>{shown(@transfer.note)}</p> }
    </hgroup>
    if @report.statement is some(number) {
      <ClosedIn number={number}/>
    } else if @me.duties.has(:keep_remittances) {
      <Corrections sent={Sent { id, transfer: @transfer }}/>
    }
  </header>
  <dl class="stats">
    <Stat label="Sent" amounts={@transfer.amounts()}/>
    <Stat label="Explained" amounts={@line.explained}/>
    <Stat label="Unexplained" amounts={@line.unexplained}/>
  </dl>
  <ExplainedBar line={@line}/>
  if @line.unexplained.naira == 0 {
    <p class="alert success">
      "This remittance is fully spent. The costs below add up to exactly the {money.dollars(@transfer.dollars)} that was sent."
    </p>
  }
  <section class="stack">
    <h2>"What it paid for"</h2>
    <Payments payments={@report.payments}/>
  </section>
  <section><h2>"History"</h2><HistoryList lines={@story}/></section>
}

view Corrections(sent: Sent) {
  live decision = calls.deciding_on(sent)
  var is_removing = false

  <div class="row">
    <a class="button" href="/remittances/{sent.id}/correct"><Icon name={icons.pencil}/>"Correct"</a>
    <button class="ghost" on.click={@is_removing = true}>"Remove"</button>
  </div>
  if @is_removing {
    <ReasonDialog
      title="Remove this remittance?"
      verb="Remove it"
      on.confirm={
        await Server.remittances.remove(@decision.seen, value)
        router.replace("/remittances")
      }
      on.close={@is_removing = false}
    >
      "What it paid for moves to the next money. Its figures stay in the history, where every member can read your reason."
    </ReasonDialog>
  }
}

data Row { payment: Payment }

Row is fields.Fields

view Payments(payments: [Payment]) {
  live columns = [
    data_table.column("payment.purchase.description", "Expense", cell_class: "wrap"),
    data_table.column("payment.purchase.paid_on", "Paid"),
    data_table.column("payment.amounts.naira", "Naira drawn"),
    data_table.column("payment.amounts.dollars", "Dollar cost"),
  ]
  live table = data_table.table(
    payments.map(payment => Row { payment }),
    row => row.payment.expense_id,
    @columns,
  )

  <data_table.Table
    table={@table}
    label="Expenses"
    empty="No accepted expense has reached this money yet."
    cell={Cell}
    class="in-pane"
  />
  if payments.size > 10 { <data_table.Footer table={@table}/> }
}

view Cell(row: Row, field: Text) {
  Payment { expense_id, purchase, is_late, amounts } = row.payment

  match field {
    "payment.purchase.description" => <a class="row-link" href="/expenses/{expense_id}">
      {shown(purchase.description)}
    </a>
    "payment.purchase.paid_on" => <PaidOn day={purchase.paid_on} is_late={is_late}/>
    "payment.amounts.naira" => <span class="pair">
      {money.naira(amounts.naira)}
      if amounts.naira < purchase.naira { " " <small>"of {money.naira(purchase.naira)}"</small> }
    </span>
    else => "{money.dollars(amounts.dollars)}"
  }
}
