// A drawing of the whole idea. The remittances lie end to end, and the expenses lie end to end
// under them on the same scale, so each expense is right below the money that paid for it.
import locale
import ../../share/money
import ../../share/money { Naira }
import ../../src/overview { Overview }
import ./typed { shown }

// The lists on these screens say the same in words, so a keyboard or a screen reader skips its
// parts.
pub view MoneyTrail(books: Overview) {
  <div
    class="trail"
    role="img"
    aria-label="The remittances end to end, with the spending under them"
  >
    <span>"Sent"</span>
    <SentLane books={books}/>
    <span>"Spent"</span>
    <SpentLane books={books}/>
  </div>
}

view SentLane(books: Overview) {
  live spans =
    end_to_end(books.remittances.map(line => Naira(line.transfer.naira)), books.sent.naira)

  <div class="lane sent">
    for i, line in books.remittances {
      transfer = line.transfer
      <a
        href="/remittances/{line.id}"
        tabindex="-1"
        style.left="{@spans[i].left}%"
        style.width="{@spans[i].width}%"
        data-tip="No. {line.number}, {locale.date(transfer.sent_on)}: {money.dollars(transfer.dollars)} became {money.naira(transfer.naira)}"
      >
        <b>"No. {line.number}"</b> <small>{money.dollars(transfer.dollars)}</small>
      </a>
    }
  </div>
}

view SpentLane(books: Overview) {
  live spans = end_to_end(books.outlays.map(outlay => outlay.cost.naira), books.sent.naira)

  <div class="lane spent">
    for i, outlay in books.outlays {
      <a
        href="/expenses/{outlay.id}"
        tabindex="-1"
        class="category-{outlay.category.name}"
        aria-label={shown(outlay.description)}
        style.left="{@spans[i].left}%"
        style.width="{@spans[i].width}%"
        data-tip="{shown(outlay.description)}: {money.naira(outlay.cost.naira)} cost {money.dollars(outlay.cost.dollars)}"
      ></a>
    }
    if books.unexplained.naira > 0 {
      <div class="gap" style.width="{share(books.unexplained.naira, books.sent.naira)}%">
        <b>"Unexplained"</b>
      </div>
    }
  </div>
}

// In percents of the lane. A browser rounds each width down, so if the parts only followed each
// other, hundreds of small expenses would drift away from their remittances.
data Span { left: F64, width: F64 }

fn end_to_end(amounts: [Naira], whole: Naira) -> List<Span> {
  var spans = List<Span>(), so_far: Naira = 0
  for amount in amounts {
    spans.push(Span { left: share(so_far, whole), width: share(amount, whole) })
    so_far += amount
  }

  spans
}

fn share(part: Naira, whole: Naira) -> F64 {
  (F64(part) * 1_000_000.0 / F64(whole)).round() / 10_000.0
}
