// The ways that money and remittances are drawn on several screens.
import locale
import time
import ../../share/money
import ../../share/money { Amounts }
import ../../src/ledger { CategoryTotal, RemittanceLine }

// One of a `stats` list's figures, in both currencies.
pub view Stat(label: Str, amounts: Amounts, ...div) {
  <div ...>
    <dt>{label}</dt>
    <dd>{money.dollars(amounts.dollars)}</dd>
    <dd class="muted">{money.naira(amounts.naira)}</dd>
  </div>
}

// The dollars, with the naira under them.
pub view Both(amounts: Amounts) {
  <span class="pair figure">
    <strong>{money.dollars(amounts.dollars)}</strong> " "
    <small>{money.naira(amounts.naira)}</small>
  </span>
}

pub view CategoryList(totals: [CategoryTotal]) {
  <ul class="list">
    for total in totals {
      <li>
        <div><span class="swatch category-{total.category.name}"></span>{total.category.title}</div>
        <Both amounts={total.cost}/>
      </li>
    }
  </ul>
}

// As in "No. 1 · Jan 4, 2026".
pub fn remittance_label(number: Int, sent_on: time.Date) -> Text {
  "No. {number} · {locale.date(sent_on)}"
}

// How much of a remittance has been explained.
pub view ExplainedBar(line: RemittanceLine) {
  live percent = money.percent(line.explained.naira, of: line.transfer.naira)

  <div class="bar" role="img" aria-label="{@percent}% explained">
    <div style.width="{@percent}%"></div>
  </div>
}
