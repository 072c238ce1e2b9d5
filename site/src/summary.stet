// The books in a few lines, to paste into the union's WhatsApp group.
import icons { Icon }
import locale
import widgets/toasts
import ../../share/money
import ../../share/money { Amounts }
import ../../src/overview { Overview }
import ./typed { shown }

pub view CopySummary(project: Str, books: Overview) {
  fn copy_it() {
    if await Clipboard.write(summary(project, books, locale.moment_date(Clock.now()))) {
      toasts.show("Copied. You can paste it into WhatsApp.", kind: :success)
    } else {
      toasts.show("Your browser didn't allow copying.", kind: :error)
    }
  }

  <button on.click={await copy_it()}><Icon name={icons.message_circle}/>"Copy a summary"</button>
}

fn summary(project: Str, books: Overview, today: Str) -> Text {
  var lines: List<Text> = [
    "{shown(project)}, as of {today}",
    "Sent home: {both(books.sent)}",
    "Explained: {both(books.explained)}",
    "Unexplained: {both(books.unexplained)}",
  ]

  for line in books.remittances {
    if line.unexplained.naira == 0 { continue }
    lines.push(
      "- No. {line.number}, sent {locale.date(line.transfer.sent_on)}: {both(line.unexplained)}"
    )
  }

  lines.join("\n")
}

fn both(amounts: Amounts) -> Text {
  "{money.dollars(amounts.dollars)} ({money.naira(amounts.naira)})"
}
