// One expense, with the working for its dollar cost.
import fields
import extra/data_table
import ../../share/money
import ../../src/books
import ../../src/expense_report { ExpenseReport }
import ../../src/history
import ../../src/ledger { Part }
import ./expense_actions { ExpenseActions }
import ./expense_parts { Byline, Cautions, cost_of }
import ./figures { remittance_label }
import ./history_list { HistoryList }
import ./layout { Shell }
import ./receipt { ReceiptSection }
import ./statement_link { ClosedIn }
import ./typed { shown }

view ExpenseScreen(id: Text) at "/expenses/{id}" in Shell {
  live report = await Server.books.expense(id)
  live story = await Server.history.of_one(id)
  live purchase = @report.purchase
  live cost_label = if @report.status is :accepted(_) { "True cost" } else { "Would cost" }

  <title>{shown(@purchase.description)}</title>
  <header>
    <hgroup><h1>{shown(@purchase.description)}</h1><Byline report={@report}/></hgroup>
    if @report.filing.statement is some(number) {
      <ClosedIn number={number}/>
    } else {
      <ExpenseActions report={@report}/>
    }
  </header>
  <dl class="stats">
    <div><dt>"Paid"</dt><dd>{money.naira(@purchase.naira)}</dd></div>
    if not @report.parts.is_empty() {
      <div><dt>{@cost_label}</dt><dd>{money.dollars(cost_of(@report.parts))}</dd></div>
    }
    <div>
      <dt>"Status"</dt>
      match @report.status {
        :waiting(_) => <dd>"Waiting"</dd>
        :returned(_) => <dd class="warning">"Returned"</dd>
        :accepted(by) => {
          <dd class="success">"Accepted"</dd>
          <dd class="muted accepted-by">"by {shown(by)}"</dd>
        }
      }
    </div>
  </dl>
  <Cautions report={@report}/>
  if not @report.parts.is_empty() { <Working report={@report}/> }
  <div class="columns">
    <ReceiptSection report={@report}/>
    <section><h2>"History"</h2><HistoryList lines={@story}/></section>
  </div>
}

data Row { part: Part }

Row is fields.Fields

view Working(report: ExpenseReport) {
  live columns = [
    data_table.column("part.remittance_number", "Remittance", sortable: false, has_data: false),
    data_table.column("part.amounts.naira", "Naira drawn", sortable: false),
    data_table.column("part.rate", "Rate per $1", sortable: false),
    data_table.column("part.amounts.dollars", "Dollar cost", sortable: false),
  ]
  live table = data_table.table(
    report.parts.map(part => Row { part }),
    row => row.part.remittance_id,
    @columns,
  )

  <section class="stack">
    <hgroup>
      <h2>"Where the money comes from"</h2>
      <p>
        if report.parts.size == 1 {
          "It's drawn from the oldest money left, at the rate that this money got."
        } else {
          "It uses up the oldest money left, so it's split, and each part has its own rate."
        }
      </p>
    </hgroup>
    <data_table.Table table={@table} label="Parts" cell={Cell} class="in-pane"/>
    for part in report.parts if part.sent_on > report.purchase.paid_on {
      <p class="alert">
        "This is dated before remittance {part.remittance_number} was sent, so someone may have given credit or paid out of pocket."
      </p>
    }
  </section>
}

view Cell(row: Row, field: Text) {
  part = row.part

  match field {
    "part.amounts.naira" => "{money.naira(part.amounts.naira)}"
    "part.rate" => "{money.rate_text(part.rate)}"
    "part.amounts.dollars" => "{money.dollars(part.amounts.dollars)}"
    else => <a class="row-link" href="/remittances/{part.remittance_id}">
      {remittance_label(part.remittance_number, part.sent_on)}
    </a>
  }
}
