// The expenses that haven't been accepted yet, for the committee and the treasurer.
import extra/data_table/pagination { Pagination }
import ../../share/money
import ../../share/money { Naira }
import ../../src/expense_report { ExpenseReport }
import ../../src/review
import ./expense_actions { ExpenseActions }
import ./expense_parts { Byline, Cautions, cost_of, sources_of }
import ./layout { Shell }
import ./receipt { ReceiptBadge }
import ./typed { shown }

view ReviewScreen(edit page: Size = 1) at "/review" in Shell {
  live queue = await Server.review.queue(@page)

  <title>"Review"</title>
  <header>
    <hgroup><h1>"Review"</h1><p>"Members don't see these until they're accepted."</p></hgroup>
    <a class="button primary" href="/review/new">"Hand in an expense"</a>
  </header>
  <dl class="stats">
    <div><dt>"Waiting"</dt><dd>{money.naira(@queue.naira_waiting)}</dd></div>
    <div><dt>"Returned"</dt><dd>{money.naira(total(@queue.returned))}</dd></div>
    <div><dt>"Unexplained"</dt><dd>{money.naira(@queue.naira_left)}</dd></div>
  </dl>
  <section class="stack" id="waiting">
    <h2>"Waiting for the treasurer"</h2>
    if @queue.waiting.is_empty() { <p class="empty">"Nothing is waiting for the treasurer."</p> }
    for report in @queue.waiting key report.version.id { <PendingCard report={report}/> }
    if @queue.page_count > 1 {
      <Pagination page={@page} page_count={@queue.page_count} on.change={@page = value}/>
    }
  </section>
  if not @queue.returned.is_empty() {
    <section class="stack" id="returned">
      <h2>"Returned to be put right"</h2>
      for report in @queue.returned key report.version.id { <PendingCard report={report}/> }
    </section>
  }
}

fn total(expenses: [ExpenseReport]) -> Naira { expenses.sum(it => Naira(it.purchase.naira)) }

view PendingCard(report: ExpenseReport) {
  <article class="card expense-card">
    <header>
      <div>
        <h3><a href="/expenses/{report.version.id}">{shown(report.purchase.description)}</a></h3>
        <Byline report={report}/>
      </div>
      <div class="pair figure">
        <span class="amount number">{money.naira(report.purchase.naira)}</span>
        if not report.parts.is_empty() {
          <small>"{money.dollars(cost_of(report.parts))} from {sources_of(report.parts)}"</small>
        }
      </div>
    </header>
    <Cautions report={report}/>
    <footer><ExpenseActions report={report}/><ReceiptBadge report={report}/></footer>
  </article>
}
