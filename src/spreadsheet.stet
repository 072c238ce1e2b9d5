// The books as a spreadsheet, for the union's auditors.
import csv
import server/backend { Request, User }
import server/http
import server/sheets
import ../share/money { Amounts }
import ./books
import ./ledger { Ledger, RemittanceLine }
import ./state { database }

pub fn download(user: User, request: Request) -> http.Response {
  database.read(request, db => sheets.download("books.csv", sheet_of(books.ledger_for(db, user))))
}

// Each remittance has a row for each expense that drew on it, and one for what's unexplained. So
// its rows add up to what was sent and received, which an auditor can check against the bank's
// slip.
fn sheet_of(ledger: Ledger) -> csv.Writer {
  var sheet = csv.Writer.for_people(',', [:general, :general, :general, :words, :words])
  sheet.write_row([
    "Remittance", "Sent", "Paid", "Expense", "Paid to", "Category", "Naira", "Dollars",
  ])
  for line in ledger.remittances {
    for payment in ledger.payments_from(line.number) {
      bought = payment.purchase
      about: List<Text> = [
        "{bought.paid_on}",
        bought.description,
        bought.payee,
        bought.category.title,
      ]
      sheet.write_row(row(line, about, payment.amounts))
    }

    if line.unexplained.naira > 0 {
      sheet.write_row(row(line, ["", "", "", "Unexplained"], line.unexplained))
    }
  }

  sheet
}

fn row(line: RemittanceLine, about: [Text], amounts: Amounts) -> List<Text> {
  var cells: List<Text> = ["{line.number}", "{line.transfer.sent_on}"]
  cells.extend(about)
  cells.extend([amounts.naira.text(), amounts.dollars.text()])
  cells
}
