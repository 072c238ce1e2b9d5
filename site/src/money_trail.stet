// A drawing of the whole idea. The remittances lie end to end, and the expenses lie end to end
// under them on the same scale, so each expense is right below the money that paid for it.
import locale
import ../../share/money
import ../../share/money { Naira }
import ../../src/overview { Overview }

// The lists beside it say the same in words, so a keyboard or a screen reader skips its parts.
pub view MoneyTrail(books: Overview) {
  live whole = books.sent.naira

  <div
    class="trail"
    role="img"
    aria-label="The remittances end to end, with the spending under them"
  >
    <span>"Sent"</span>
    <div class="lane sent">
      for line in books.remittances {
        transfer = line.transfer
        <a
          href="/remittances/{line.id}"
          tabindex="-1"
          style.width="{width(transfer.naira, @whole)}%"
          data-tip="No. {line.number}, {locale.date(transfer.sent_on)}: {money.dollars(transfer.dollars)} became {money.naira(transfer.naira)}"
        >
          <b>"No. {line.number}"</b> <small>{money.dollars(transfer.dollars)}</small>
        </a>
      }
    </div>
    <span>"Spent"</span>
    <div class="lane spent">
      for outlay in books.outlays {
        <a
          href="/expenses/{outlay.id}"
          tabindex="-1"
          class="category-{outlay.category.name}"
          aria-label={outlay.description}
          style.width="{width(outlay.cost.naira, @whole)}%"
          data-tip="{outlay.description}: {money.naira(outlay.cost.naira)} cost {money.dollars(outlay.cost.dollars)}"
        ></a>
      }
      if books.unexplained.naira > 0 {
        <div class="gap" style.width="{width(books.unexplained.naira, @whole)}%">
          <b>"Unexplained"</b>
        </div>
      }
    </div>
  </div>
}

fn width(part: Naira, whole: Naira) -> F64 {
  (F64(part) * 1_000_000.0 / F64(whole)).round() / 10_000.0
}
