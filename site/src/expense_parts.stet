// What the Review screen and an expense's own page both say about it.
import locale
import time
import ../../share/money
import ../../src/expense_report { ExpenseReport, Outlook }
import ../../src/ledger { Part }
import ./typed { shown }

pub view Byline(report: ExpenseReport) {
  purchase = report.purchase

  <p class="muted byline">
    "Paid to {shown(purchase.payee)} on {locale.date(purchase.paid_on)} · {purchase.category.title} · Entered by {shown(report.entered_by)}"
  </p>
}

// An expense's date, in a table.
pub view PaidOn(day: time.Date, is_late: Bool) {
  <span>{locale.date(day)}</span>
  if is_late { " " <LateBadge/> }
}

view LateBadge() { <span class="badge warning late">"Late"</span> }

// Whether it's late, and why it was returned or what to know before accepting it.
pub view Cautions(report: ExpenseReport) {
  if report.filing.is_late {
    <p class="alert">
      <LateBadge/> " "
      <span>
        "The books were closed through its date without it, so it goes in a later statement, and draws after the spending that was closed."
      </span>
    </p>
  }
  if report.needs_another_officer {
    <p class="alert">"You entered this, so another treasurer or an admin has to accept it."</p>
  }
  match report.status {
    :waiting(outlook) => <OutlookCautions outlook={outlook}/>
    :returned(reason) => <p class="alert warning">"Returned: {shown(reason)}"</p>
    :accepted(_) => {}
  }
}

view OutlookCautions(outlook: Outlook) {
  if outlook.shortfall > 0 {
    <p class="alert danger">
      "This is {money.naira(outlook.shortfall)} more than is left. It can't be accepted until more money has arrived."
    </p>
  }
  if outlook.lookalike is some(id) {
    <p class="alert warning">
      <span>
        "Is this a duplicate? " <a href="/expenses/{id}">"Another expense"</a>
        " has the same amount and date."
      </span>
    </p>
  }
  if outlook.costs_changed > 0 {
    <p class="alert">
      "It comes before some accepted spending, so accepting it changes the dollar cost of {outlook.costs_changed.with_noun("later expense", "later expenses")}."
    </p>
  }
}

pub fn cost_of(parts: [Part]) -> money.Usd { parts.sum(part => part.amounts.dollars) }

// As in "No. 1 + No. 2".
pub fn sources_of(parts: [Part]) -> Text {
  parts.map(part => "No. {part.remittance_number}").join(" + ")
}
