// A statement's figures, as they're previewed, read and printed.
import fields
import locale
import extra/data_table
import ../../share/money
import ../../src/statement_figures {
  ClosedExpense, ClosedRemittance, Count, Figures, Period, Remainder,
}
import ./expense_parts { PaidOn }
import ./figures { Both, CategoryList, remittance_label, Stat }
import ./typed { shown }

pub fn period_text(period: Period) -> Text {
  through = locale.date(period.through)
  if period.from is some(from) {
    "{locale.date(from)} to {through}"
  } else {
    "From the start to {through}"
  }
}

pub view StatementSheet(figures: Figures) {
  <dl class="stats" id="totals">
    <Stat label="Unexplained brought forward" amounts={figures.brought_forward}/>
    <Stat label="Plus sent" amounts={figures.sent}/>
    <Stat label="Less spent" amounts={figures.spent}/>
    <Stat
      label="Unexplained carried forward"
      amounts={figures.carried_forward}
      class="unexplained"
    />
  </dl>
  <section class="stack" id="count">
    <h2>"Money in hand"</h2>
    if figures.count is some(count) {
      <CountFigures count={count}/>
    } else {
      <p>"No count was given of the naira that the committee held."</p>
    }
  </section>
  <section class="stack" id="sent">
    <h2>"Remittances"</h2>
    <Remittances remittances={figures.remittances}/>
  </section>
  <div class="columns">
    <section id="categories">
      <h2>"Spending by category"</h2>
      if figures.categories.is_empty() { <p class="muted">"Nothing was spent."</p> }
      <CategoryList totals={figures.categories}/>
    </section>
    <section id="left">
      <h2>"What's left of each remittance"</h2>
      <Remainders remainders={figures.remainders}/>
    </section>
  </div>
  <section class="stack" id="spent">
    <hgroup><h2>"Expenses"</h2><p>"In the order that they drew on the money."</p></hgroup>
    <Expenses expenses={figures.expenses}/>
  </section>
}

view CountFigures(count: Count) {
  <dl class="stats">
    <div><dt>"The committee reported holding"</dt><dd>{money.naira(count.held)}</dd></div>
    match count.finding {
      :not_accounted_for(amounts) => <Stat
        label="Not accounted for"
        amounts={amounts}
        class="unexplained"
      />
      :surplus(naira) => <div><dt>"Surplus"</dt><dd>{money.naira(naira)}</dd></div>
      :all_accounted_for => <div>
        <dt>"What's carried forward is"</dt><dd class="success">"All accounted for"</dd>
      </div>
    }
  </dl>
}

view Remainders(remainders: [Remainder]) {
  if remainders.is_empty() { <p class="muted">"Nothing is left."</p> }
  <ul class="list">
    for remainder in remainders {
      <li>
        <div>{remittance_label(remainder.number, remainder.sent_on)}</div>
        <Both amounts={remainder.left}/>
      </li>
    }
  </ul>
}

// A statement is a document, so every row is drawn, with no pages, and in its own order.
view WholeTable<T: fields.Fields + Owned + Copy>(
  table: data_table.table<T>,
  label: Str,
  cell: view(T, Text),
) {
  if table.records.is_empty() {
    <p class="muted">"There are none in this statement."</p>
  } else {
    <data_table.Table table={table} label={label} cards={false} class="whole-table">
      view body() {
        for index, row in table.page key row.id {
          <data_table.TableRow table={table} index={index} row={row} cell={cell}/>
        }
      }
    </data_table.Table>
  }
}

data SentRow { sent: ClosedRemittance }

SentRow is fields.Fields

view Remittances(remittances: [ClosedRemittance]) {
  live columns = [
    data_table.column("sent.transfer.sent_on", "Remittance", sortable: false, cell_class: "wrap"),
    data_table.column("sent.rate", "Rate per $1", sortable: false),
    data_table.column("sent.transfer.dollars", "Sent", sortable: false),
  ]
  live table = data_table.table(
    remittances.map(sent => SentRow { sent }),
    row => row.sent.id,
    @columns,
    is_paged: false,
  )

  <WholeTable table={@table} label="Remittances" cell={SentCell}/>
}

view SentCell(row: SentRow, field: Text) {
  ClosedRemittance { number, transfer, rate, .. } = row.sent

  match field {
    "sent.transfer.sent_on" => "{remittance_label(number, transfer.sent_on)}"
    "sent.rate" => "{money.rate_text(rate)}"
    else => <Both amounts={transfer.amounts()}/>
  }
}

data SpentRow { spent: ClosedExpense }

SpentRow is fields.Fields

view Expenses(expenses: [ClosedExpense]) {
  live columns = [
    data_table.column("spent.purchase.paid_on", "Paid", sortable: false),
    data_table.column("spent.purchase.description", "Expense", sortable: false, cell_class: "wrap"),
    data_table.column("spent.cost.dollars", "Cost", sortable: false),
  ]
  live table = data_table.table(
    expenses.map(spent => SpentRow { spent }),
    row => row.spent.id,
    @columns,
    is_paged: false,
  )

  <WholeTable table={@table} label="Expenses" cell={SpentCell}/>
}

view SpentCell(row: SpentRow, field: Text) {
  ClosedExpense { purchase, cost, is_late, .. } = row.spent

  match field {
    "spent.purchase.paid_on" => <PaidOn day={purchase.paid_on} is_late={is_late}/>
    "spent.purchase.description" => <span class="pair">
      {shown(purchase.description)} " " <small>{shown(purchase.payee)}</small>
    </span>
    else => <Both amounts={cost}/>
  }
}
