// Every remittance, with the rate that it got and how much of it is unexplained.
import fields
import extra/data_table
import ../../share/money
import ../../share/money { Naira }
import ../../src/account
import ../../src/books
import ../../src/ledger { RemittanceLine }
import ./figures { ExplainedBar, remittance_label }
import ./layout { Shell }

data Row { line: RemittanceLine, rate: Naira }

Row is fields.Fields

view RemittancesScreen() at "/remittances" in Shell {
  live me = await Server.account.me()
  live lines = await Server.books.remittances()
  live rows = @lines.map(line => Row { line, rate: line.transfer.rate() })
  live columns = [
    data_table.column("line.transfer.sent_on", "Remittance", cell_class: "wrap"),
    data_table.column("line.transfer.dollars", "Dollars sent"),
    data_table.column("line.transfer.naira", "Naira received"),
    data_table.column("rate", "Rate per $1"),
    data_table.column("bar", "Explained", has_data: false),
    data_table.column("line.unexplained.dollars", "Unexplained"),
  ]
  live table = data_table.table(@rows, row => row.line.id, @columns)

  <title>"Remittances"</title>
  <header>
    <hgroup>
      <h1>"Remittances"</h1><p>"The money sent home, in the order that it's spent."</p>
    </hgroup>
    if @me.duties.has(:keep_remittances) {
      <a class="button primary" href="/remittances/new">"Record a remittance"</a>
    }
  </header>
  <data_table.Table
    table={@table}
    label="Remittances"
    empty="No money has been sent yet."
    cell={Cell}
    class="in-pane"
  />
  if @lines.size > 10 { <data_table.Footer table={@table}/> }
}

view Cell(row: Row, field: Text) {
  line = row.line

  match field {
    "line.transfer.sent_on" => <a class="row-link" href="/remittances/{line.id}">
      {remittance_label(line.number, line.transfer.sent_on)}
    </a>
    "line.transfer.dollars" => "{money.dollars(line.transfer.dollars)}"
    "line.transfer.naira" => "{money.naira(line.transfer.naira)}"
    "rate" => "{money.rate_text(row.rate)}"
    "bar" => <ExplainedBar line={line}/>
    else => if line.unexplained.naira == 0 {
      <span class="badge success">"All explained"</span>
    } else {
      <span class="pair">
        <strong>{money.dollars(line.unexplained.dollars)}</strong> " "
        <small>{money.naira(line.unexplained.naira)}</small>
      </span>
    }
  }
}
