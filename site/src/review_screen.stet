// The expenses that haven't been accepted yet, for the committee and the treasurer.
import locale
import ../../share/money
import ../../src/review { Pending }
import ./layout { Shell }

view ReviewScreen() at "/review" in Shell {
  live queue = await Server.review.queue()

  <title>"Review"</title>
  <header>
    <hgroup><h1>"Review"</h1><p>"Members don't see these until they're accepted."</p></hgroup>
    <a class="button primary" href="/review/new">"Hand in an expense"</a>
  </header>
  if @queue.is_empty() { <p class="empty">"Nothing is waiting for the treasurer."</p> }
  for pending in @queue { <PendingCard pending={pending}/> }
}

view PendingCard(pending: Pending) {
  live purchase = pending.purchase

  <article class="card stack expense-card">
    <header>
      <div>
        <h3>{@purchase.description}</h3>
        <p class="muted">
          "Paid to {@purchase.payee} on {locale.date(@purchase.paid_on)} · {@purchase.category.title} · Entered by {pending.entered_by}"
        </p>
      </div>
      <span class="amount number">{money.naira(@purchase.naira)}</span>
    </header>
  </article>
}
