// The expenses that haven't been accepted yet, for the committee and the treasurer.
import locale
import ../../share/money
import ../../share/money { Naira }
import ../../src/review { Pending }
import ./expense_actions { ExpenseActions }
import ./layout { Shell }

view ReviewScreen() at "/review" in Shell {
  live queue = await Server.review.queue()
  live waiting = @queue.pending.filter(it => it.returned_because is none)
  live returned = @queue.pending.filter(it => it.returned_because is not none)

  <title>"Review"</title>
  <header>
    <hgroup><h1>"Review"</h1><p>"Members don't see these until they're accepted."</p></hgroup>
    <a class="button primary" href="/review/new">"Hand in an expense"</a>
  </header>
  <dl class="stats">
    <div><dt>"Waiting"</dt><dd>{money.naira(total(@waiting))}</dd></div>
    <div><dt>"Returned"</dt><dd>{money.naira(total(@returned))}</dd></div>
    <div><dt>"Left to account for"</dt><dd>{money.naira(@queue.naira_left)}</dd></div>
  </dl>
  <section class="stack" id="waiting">
    <h2>"Waiting for the treasurer"</h2>
    if @waiting.is_empty() { <p class="empty">"Nothing is waiting for the treasurer."</p> }
    for pending in @waiting key pending.version.id { <PendingCard pending={pending}/> }
  </section>
  if not @returned.is_empty() {
    <section class="stack" id="returned">
      <h2>"Returned to be put right"</h2>
      for pending in @returned key pending.version.id { <PendingCard pending={pending}/> }
    </section>
  }
}

fn total(expenses: [Pending]) -> Naira { expenses.sum(it => Naira(it.purchase.naira)) }

view PendingCard(pending: Pending) {
  live purchase = pending.purchase

  <article class="card stack expense-card">
    <header>
      <div>
        <h3>{@purchase.description}</h3>
        <p class="muted">
          "Paid to {@purchase.payee} on {locale.date(@purchase.paid_on)} · {@purchase.category.title} · Entered by {pending.entered_by}"
        </p>
      </div>
      <span class="amount number">{money.naira(@purchase.naira)}</span>
    </header>
    if pending.returned_because is some(reason) {
      <p class="alert warning">"Returned: {reason}"</p>
    }
    <ExpenseActions
      version={pending.version}
      name={@purchase.description}
      actions={pending.actions}
    />
  </article>
}
