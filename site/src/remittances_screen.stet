// Every remittance, with the rate that it got.
import fields
import locale
import time
import extra/data_table
import ../../share/money
import ../../share/money { Naira, Usd }
import ../../src/account
import ../../src/remittances { Remittance }
import ./layout { Shell }

data Row { id: Text, sent_on: time.Date, dollars: Usd, naira: Naira, rate: Naira }

Row is fields.Fields

fn row_for(remittance: Remittance) -> Row {
  transfer = remittance.transfer
  Row {
    id: remittance.id,
    sent_on: transfer.sent_on,
    dollars: transfer.dollars,
    naira: transfer.naira,
    rate: money.rate(transfer.dollars, transfer.naira),
  }
}

view RemittancesScreen() at "/" in Shell {
  live me = await Server.account.me()
  live sent = await Server.remittances.list()
  live columns = [
    data_table.column("sent_on", "Sent"),
    data_table.column("dollars", "Dollars sent"),
    data_table.column("naira", "Naira received"),
    data_table.column("rate", "Rate per $1"),
  ]
  live table = data_table.table(@sent.map(row_for), row => row.id, @columns)

  <title>"Remittances"</title>
  <header>
    <hgroup><h1>"Remittances"</h1><p>"The money sent home, oldest first."</p></hgroup>
    if @me.duties.has(:keep_remittances) {
      <a class="button primary" href="/remittances/new">"Record a remittance"</a>
    }
  </header>
  <data_table.Table table={@table} label="Remittances" empty="No money has been sent yet.">
    view cell(row, field) {
      match field {
        "sent_on" => "{locale.date(row.sent_on)}"
        "dollars" => "{money.dollars(row.dollars)}"
        "naira" => "{money.naira(row.naira)}"
        else => "{money.rate_text(row.rate)}"
      }
    }
  </data_table.Table>
  <data_table.Footer table={@table}/>
}
