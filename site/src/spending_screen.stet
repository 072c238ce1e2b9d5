// Every accepted expense, with its true cost in dollars.
import fields
import icons { Icon }
import time
import extra/data_table
import ../../share/entries { Category }
import ../../share/money
import ../../share/money { Amounts }
import ../../src/books
import ../../src/ledger { ExpenseLine }
import ./expense_parts { cost_of, PaidOn, sources_of }
import ./layout { Shell }
import ./typed { shown }

data Row {
  id: Text,
  description: Text,
  payee: Text,
  paid_on: time.Date,
  is_late: Bool,
  category: Category,
  sources: Text,
  cost: Amounts,

  // The cost as it's written, since the search wouldn't find a number by its sign.
  naira_text: Text,
  dollars_text: Text,
}

Row is fields.Fields

fn row_for(line: ExpenseLine) -> Row {
  cost = Amounts { naira: line.purchase.naira, dollars: cost_of(line.parts) }
  Row {
    id: line.id,
    description: line.purchase.description,
    payee: line.purchase.payee,
    paid_on: line.purchase.paid_on,
    is_late: line.filing.is_late,
    category: line.purchase.category,
    sources: sources_of(line.parts),
    cost,
    naira_text: money.naira(cost.naira),
    dollars_text: money.dollars(cost.dollars),
  }
}

fn columns() -> List<data_table.Column> {
  categories = Category.all.map(it => data_table.FilterOption { value: it.name, label: it.title })
  [
    data_table.column("description", "Expense", cell_class: "wrap", also_shows: ["payee"]),
    data_table.column("paid_on", "Paid"),
    data_table.column("category", "Category", options: categories, cell_class: "category"),
    data_table.column(
      "sources",
      "Drawn from",
      sortable: false,
      cell_class: "wrap",
      searchable: false,
    ),
    data_table.column("cost.naira", "Naira", also_shows: ["naira_text"]),
    data_table.column("cost.dollars", "True cost", cell_class: "card-top", also_shows: [
      "dollars_text",
    ]),
  ]
}

view SpendingScreen() at "/expenses" in Shell {
  live lines = await Server.books.spending()
  live table = data_table.table(@lines.reversed().map(row_for), row => row.id, columns())
  live matching = @table.matching_rows()
  live total = money.total(@matching.map(row => row.cost))

  <title>"Spending"</title>
  <header>
    <hgroup>
      <h1>"Spending"</h1>
      <p role="status">
        "{@matching.size.with_noun("accepted expense", "accepted expenses")}: {money.naira(@total.naira)}, which cost {money.dollars(@total.dollars)}"
      </p>
    </hgroup>
    <a class="button" href="/books.csv" rel="external">
      <Icon name={icons.download}/>"Download the books"
    </a>
  </header>
  <data_table.DataTable
    table={@table}
    label="Accepted expenses"
    empty="No expense has been accepted yet."
    cell={Cell}
    class="in-pane"
  />
}

view Cell(row: Row, field: Text) {
  match field {
    "description" => <span class="pair">
      <a class="row-link" href="/expenses/{row.id}">{shown(row.description)}</a> " "
      <small>{shown(row.payee)}</small>
    </span>
    "paid_on" => <PaidOn day={row.paid_on} is_late={row.is_late}/>
    "category" => "{row.category.title}"
    "sources" => "{row.sources}"
    "cost.naira" => "{row.naira_text}"
    else => <strong>{row.dollars_text}</strong>
  }
}
