// Walks the page's screens as each role.
import calls { Edit, Seen }
import test_tabs { css }
import server/scenarios { TestClient }
import ./account { signed_in }
import ./books
import ./closing { close_through }
import ./expense_report { Version }
import ./expenses
import ./helpers { hand_in, ngozi_the_member, purchase, tell_story, transfer }
import ./main { play }
import ./remittances

// A link whose address can't be built is still drawn, and only fails when it's pressed.
test "every link on every screen has an address" with scenarios, test_tabs {
  set_time_limit(2m)
  play(() => {
    story = tell_story()
    if each(false, true) { _ = close_through(story.ada, "2027-02-05") }
    tab = each(ngozi_the_member(), story.obi, story.ada, signed_in("admin")).open_tab("/")
    screens: [Text] = [
      "/", "/account", "/forgot-password", "/reset", "/history", "/people", "/nowhere",
      "/remittances", "/remittances/new", "/remittances/{story.january}",
      "/remittances/{story.january}/correct", "/expenses", "/expenses/{story.masons}",
      "/expenses/{story.roof}", "/review", "/review/new", "/review/{story.fuel}",
      "/statements", "/statements/1", "/statements/new",
    ]

    for screen in screens {
      tab.visit(screen)
      expect (screen, tab.texts(css("a:not([href])"))) == (screen, [])
    }
  })
}

test "each item in the menu opens its screen" with scenarios, test_tabs {
  play(() => {
    story = tell_story()
    tab = each(ngozi_the_member(), story.obi, story.ada).open_tab("/account")
    items = tab.texts(css("header nav a"))
    expect items.size >= 4
    for item in items {
      tab.click(css("header nav a", text: item))
      expect tab.texts(css("header nav [aria-current=page]")) == [item]
      expect tab.count(css(".refusal")) == 0
    }
  })
}

test "the words of an officer's menu are clearly apart on a small phone" with scenarios, test_tabs {
  play(() => {
    tab = signed_in("admin").open_tab(each("/", "/remittances"))  // The current item is bold.
    tab.resize(360, 740)
    words = tab.bounding_boxes(css("header nav span"))
    expect words.size == 7 and words[0].x >= 0.0 and words[6].x + words[6].width <= 360.0
    for at in 1..7 {
      expect words[at].x - (words[at - 1].x + words[at - 1].width) >= 8.0
    }

    expect words.all(it => it.height >= 14.25)  // That's a line of 10-pixel lettering.
  })
}

// Expects the screen to have a form if saving succeeds, and otherwise just the reason that it
// fails.
fn expect_form_if_saved(person: TestClient, screen: Str, save: fn() fails calls.CallError) {
  tab = person.open_tab(screen)
  shown = (tab.count(css("form.entry")), tab.texts(css(".refusal h1")))
  save() catch refusal {
    expect (screen, shown) == (screen, (0, [refusal.message]))
    return
  }

  expect (screen, shown) == (screen, (1, []))
}

test "a form opens just when it could be saved" with scenarios, test_tabs {
  set_time_limit(2m)
  play(() => {
    story = tell_story()
    (sand, sent) = (purchase("2027-01-10", 5_000, "Sand"), transfer("2027-01-04", 1_000, 1_500_000))
    entered_by_ada = hand_in(story.ada, sand)
    person = each(ngozi_the_member(), story.obi, story.ada, signed_in("admin"))
    expect_form_if_saved(person, "/review/new", () => { _ = hand_in(person, sand) })
    for id in [story.cement, story.roof, story.fuel, entered_by_ada, "no-such-id"] {
      report =
        story.ada.send(Server.books.expense(if id == "no-such-id" { story.roof } else { id }))
      seen = Seen.of(Version { id, revision: report.version.revision })
      revising = Server.expenses.revise(seen, Edit.of(report.purchase, sand))
      expect_form_if_saved(person, "/review/{id}", () => { _ = person.send(revising) })
    }

    recording = Server.remittances.record(sent)
    expect_form_if_saved(person, "/remittances/new", () => { _ = person.send(recording) })
    correcting = Server.remittances.correct(story.january, Edit.of(sent, sent), "Why")
    expect_form_if_saved(person, "/remittances/{story.january}/correct", () => {
      _ = person.send(correcting)
    })

    expect_form_if_saved(person, "/statements/new", () => {
      _ = close_through(person, "2027-01-03")
    })

    _ = close_through(story.ada, "2027-01-31")
    expect_form_if_saved(person, "/remittances/{story.january}/correct", () => {
      _ = person.send(correcting)
    })
  })
}
