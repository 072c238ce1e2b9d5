// The figures that members came for are whole and in view, in a window of any width.
import test_tabs { BrowserTab, css }
import server/scenarios
import ./closing { close_through }
import ./helpers { accept, hand_in, open_books, purchase, transfer }
import ./main { play }
import ./remittances

const hundred_characters = "Cement, sand, gravel and iron rods for the foundation and the first floor of the new town hall block"

// The table's box is as wide as the screen's header, and hides whatever goes past that.
fn is_in_view(tab: BrowserTab, target: Str) -> Bool {
  room = tab.bounding_box(css("main > header"))
  figure = tab.bounding_box(target)
  figure.x + figure.width <= room.x + room.width + 0.5 and not tab.overflows_horizontally(target)
}

test "the main figures are in view on a phone, a tablet and a laptop" with scenarios, test_tabs {
  set_time_limit(2m)
  play(() => {
    (ada, obi, ngozi) = open_books()
    _ = ada.send(Server.remittances.record(transfer("2026-01-05", 100_000, 150_000_000)))
    accept(ada, hand_in(obi, purchase("2026-02-01", 120_000_000, hundred_characters)))
    _ = close_through(ada, "2026-02-28")
    figures: [(Text, Text)] = [
      ("/expenses", css("td", text: "₦120,000,000")),
      ("/expenses", css("td strong", text: "$80,000.00")),
      ("/remittances", css("tr:first-child .badge", text: "All explained")),
      ("/remittances", css("tr:last-child strong", text: "$21,000.00")),
      ("/statements", css("td strong", text: "$21,000.00")),
    ]

    tab = ngozi.open_tab("/")
    for (screen, figure) in figures {
      tab.visit(screen)
      for width in [360, 600, 768, 820, 900, 1024, 1280] {
        tab.resize(width, 800)
        expect (screen, width, is_in_view(tab, figure)) == (screen, width, true)
      }
    }
  })
}
