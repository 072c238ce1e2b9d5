// The figures that members came for are whole and in view, in a window of any width.
import calls { Seen }
import test_tabs { BrowserTab, css }
import server/scenarios
import ../share/entries { Transfer, Words }
import ./account { signed_in }
import ./closing
import ./closing { close_through }
import ./helpers { accept, hand_in, open_books, purchase, tell_story, transfer, Union }
import ./main { play }
import ./people
import ./people { Named, id_of }
import ./remittances

const hundred_characters = "Cement, sand, gravel and iron rods for the foundation and the first floor of the new town hall block"

// The table's box is as wide as the screen's header, and hides whatever goes past that.
fn is_in_view(tab: BrowserTab, target: Str) -> Bool {
  room = tab.bounding_box(css("main > header"))
  figure = tab.bounding_box(target)
  figure.x + figure.width <= room.x + room.width + 0.5 and not tab.overflows_horizontally(target)
}

test "the main figures are in view on a phone, a tablet and a laptop" with scenarios, test_tabs {
  set_time_limit(2m)
  play(() => {
    Union { ada, obi, ngozi, .. } = open_books()
    _ = ada.send(Server.remittances.record(transfer("2026-01-05", 100_000, 150_000_000)))
    accept(ada, hand_in(obi, purchase("2026-02-01", 120_000_000, hundred_characters)))
    _ = close_through(ada, "2026-02-28")
    figures: [(Text, Text)] = [
      ("/expenses", css("td", text: "₦120,000,000")),
      ("/expenses", css("td strong", text: "$80,000.00")),
      ("/remittances", css("tr:first-child .badge", text: "All explained")),
      ("/remittances", css("tr:last-child strong", text: "$21,000.00")),
      ("/statements", css("td strong", text: "$21,000.00")),
    ]

    tab = ngozi.open_tab("/")
    for (screen, figure) in figures {
      tab.visit(screen)
      for width in [360, 600, 768, 820, 900, 1024, 1280] {
        tab.resize(width, 800)
        expect (screen, width, is_in_view(tab, figure)) == (screen, width, true)
      }
    }
  })
}

// The widest that each cell gets: amounts with kobo, badges, a dozen remittances behind one
// expense, and these words wherever words are typed. Returns the screens that show them.
fn fill_the_books(words: Words) -> List<Text> {
  Union { admin, ada, obi, .. } = open_books()
  admin.send(
    Server.people.correct_name(Seen.of(Named { id: id_of(admin, "ada"), name: "Ada" }), words)
  )
  for _ in 0..10 {
    _ = ada.send(Server.remittances.record(transfer("2026-01-04", 10, 15_000)))
  }

  largest = transfer("2026-01-25", 100_000, 149_999_999.99)
  sent = ada.send(Server.remittances.record(Transfer { ..largest, note: words }))
  _ = ada.send(Server.remittances.record(largest))
  spent = hand_in(obi, purchase("2026-02-21", 149_999_999.88, words, words, :fees))
  accept(ada, spent)
  _ = close_through(ada, "2026-02-28")
  accept(ada, hand_in(obi, purchase("2026-02-20", 1_000, "Nails")))
  _ = hand_in(obi, purchase("2026-02-22", 149_999_999.88, words, words))
  admin.send(Server.closing.reopen(close_through(ada, "2026-03-28").heading.number, words))
  [
    "/expenses", "/remittances", "/statements", "/", "/review", "/people",
    "/remittances/{sent}", "/expenses/{spent}", "/statements/1",
  ]
}

test "no screen cuts off a figure or scrolls sideways, at any width" with scenarios, test_tabs {
  set_time_limit(5m)
  play(() => {
    screens = fill_the_books(each(Words(hundred_characters), Words("W".repeat(100))))
    tab = signed_in("admin").open_tab("/")
    boxes = css("html, .data-table, td:not(:has(button)), .stats dd")
    for screen in screens {
      tab.visit(screen)

      // The side bar comes in at 769 pixels, where there's least room beside it.
      for width in List.filled_by(46, step => 360 + 24 * step) + [769] {
        tab.resize(width, 800)
        expect (screen, width, tab.overflows_horizontally(boxes)) == (screen, width, false)
      }
    }
  })
}

test "a tablet has a laptop's lettering, and all of its columns" with scenarios, test_tabs {
  set_time_limit(2m)
  play(() => {
    story = tell_story()
    _ = close_through(story.ada, "2027-02-28")
    tab = story.ada.open_tab("/")
    for screen in ["/expenses", "/remittances", "/statements"] {
      tab.visit(screen)
      [on_laptop, on_tablet] = [1280, 820].map(width => {
        tab.resize(width, 800)
        (tab.texts(css("td")), tab.bounding_boxes(css("td strong")).map(it => it.width.round()))
      }) else panic("there are two widths")

      expect on_tablet == on_laptop
    }
  })
}
