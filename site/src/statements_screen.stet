// Every statement that's been made, even if it was reopened.
import fields
import extra/data_table
import ../../src/account
import ../../src/statements { StatementLine }
import ./figures { Both }
import ./layout { Shell }
import ./statement_sheet { period_text }
import ./typed { shown }

data Row { line: StatementLine }

Row is fields.Fields

view StatementsScreen() at "/statements" in Shell {
  live me = await Server.account.me()
  live lines = await Server.statements.list()
  live columns = [
    data_table.column("statement", "Statement", has_data: false),
    data_table.column("line.period.through", "Period", cell_class: "wrap"),
    data_table.column("line.closed_by", "Closed by", cell_class: "wrap"),
    data_table.column("line.carried_forward.dollars", "Carried forward"),
  ]
  live table =
    data_table.table(@lines.map(line => Row { line }), row => "{row.line.number}", @columns)

  <title>"Statements"</title>
  <header>
    <hgroup>
      <h1>"Statements"</h1><p>"The books as they were closed for each meeting, newest first."</p>
    </hgroup>
    if @me.duties.has(:close_books) {
      <a class="button primary" href="/statements/new">"Close the books"</a>
    }
  </header>
  <data_table.Table
    table={@table}
    label="Statements"
    empty="The books haven't been closed yet."
    cell={Cell}
    class="in-pane"
  />
  if @lines.size > 10 { <data_table.Footer table={@table}/> }
}

view Cell(row: Row, field: Text) {
  line = row.line

  match field {
    "statement" => {
      <a class="row-link" href="/statements/{line.number}">"Statement {line.number}"</a>
      if line.is_reopened { " " <span class="badge danger">"Reopened"</span> }
    }
    "line.period.through" => "{period_text(line.period)}"
    "line.closed_by" => "{shown(line.closed_by)}"
    else => <Both amounts={line.carried_forward}/>
  }
}
