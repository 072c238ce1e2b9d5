// The ways that money is drawn on several screens.
import ../../share/money
import ../../share/money { Amounts }
import ../../src/ledger { RemittanceLine }

// One of a `stats` list's figures, in both currencies.
pub view Stat(label: Str, amounts: Amounts, ...div) {
  <div ...>
    <dt>{label}</dt>
    <dd>{money.dollars(amounts.dollars)}</dd>
    <dd class="muted">{money.naira(amounts.naira)}</dd>
  </div>
}

// How much of a remittance has been explained.
pub view ExplainedBar(line: RemittanceLine) {
  live percent = money.percent(line.explained.naira, of: line.transfer.naira)

  <div class="bar" role="img" aria-label="{@percent}% explained">
    <div style.width="{@percent}%"></div>
  </div>
}
