// What someone types mustn't change the direction that the app's own words and figures read in.
import calls { Edit, Seen }
import test_tabs { BrowserTab, css, wait }
import server/scenarios { TestClient }
import ../share/entries { Note, Transfer, Words }
import ../share/roles { Role }
import ./account { signed_in }
import ./books
import ./closing
import ./closing { close_through }
import ./helpers {
  accept, ada_the_treasurer, hand_in, name_project, open_books, purchase, seen_by, transfer, Union,
}
import ./main { play }
import ./people
import ./people { Named }
import ./remittances
import ./review
import ./state { UserName }

test "a right-to-left override is saved, but turns nothing backward" with scenarios, test_tabs {
  play(() => {
    Union { ada, obi, ngozi, .. } = open_books()
    bought = purchase("2026-02-01", 900_001, "Cement\u{202e}", "Eze\u{202e}")
    id = hand_in(obi, bought)
    accept(ada, id)
    expect ngozi.send(Server.books.expense(id)).purchase == bought

    tab = ngozi.open_tab("/history")
    expect tab.texts(css(".history p"))[0] == "Ada accepted Cement, ₦900,001 paid on Feb 1, 2026"
    tab.visit("/expenses/{id}")
    expect tab.texts(css("header .byline"))
      == ["Paid to Eze on Feb 1, 2026 · Materials · Entered by Obi"]

    name_project(ada, "Town hall\u{202e}")
    tab.visit("/")
    tab.click("Copy a summary")
    expect tab.copied()?.lines()[0] == "Town hall, as of Mar 1, 2027"
  })
}

// Unicode's embeddings, overrides and isolates, and what ends them. Each acts on all that follows.
const openers_and_closers =
  "\u{202c}\u{2069}\u{202a}\u{202b}\u{202d}\u{202e}\u{2066}\u{2067}\u{2068}"

// The two right-to-left marks, and a Hebrew and an Arabic letter. Each pulls the figures and the
// punctuation after it to its left, until a left-to-right mark ends that.
const pullers = "\u{200f}\u{61c}\u{5d0}\u{628}"

// Whether typed words that end in those characters could steer what comes after them.
fn can_steer(text: Str) -> Bool {
  var is_pulling = false
  for letter in text.chars {
    if openers_and_closers.chars.has(letter) { return true }
    if is_pulling and letter is ' '..='~' { return true }
    if pullers.chars.has(letter) { is_pulling = true }
    if letter == '\u{200e}' { is_pulling = false }
  }

  is_pulling
}

fn expect_no_steering(tab: BrowserTab) {
  for text in tab.texts(css("body")) + [tab.title()] {
    expect (tab.address(), text, can_steer(text)) == (tab.address(), text, false)
  }
}

// Types this after each kind of words, and makes each kind of line that has them. Returns the
// screens to read.
fn type_everywhere(ending: Str, ada: TestClient, obi: TestClient) -> List<Text> {
  (admin, words) = (signed_in("admin"), Words("Words{ending}"))
  for name in ["first", "second"] {
    for person in admin.send(Server.people.list()) {
      seen = Seen.of(Named { id: person.id, name: person.name })
      admin.send(Server.people.correct_name(seen, UserName("{name}-{person.email}{ending}")))
    }
  }

  for (name, role) in [("Chi", Role.committee), ("Chika", Role.treasurer)] {
    admin.send(Server.people.invite(UserName("{name}{ending}"), "chi@example.com", role))
  }

  name_project(ada, words, union: words)
  was = Transfer { ..transfer("2026-01-05", 10, 15_000), note: words }
  sent = ada.send(Server.remittances.record(was))
  now = Transfer { ..was, note: Note("Other {words}") }
  _ = ada.send(Server.remittances.correct(sent, Edit.of(was, now), words))

  ids = List.filled_by(3, _ => hand_in(obi, purchase("2026-02-01", 1_505_000, words, words)))
  ada.send(Server.review.send_back(seen_by(ada, ids[1]), words))
  accept(ada, ids[0])
  admin.send(Server.closing.reopen(close_through(ada, "2026-02-28").heading.number, words))
  ids.map(id => Text("/expenses/{id}")) + [
    "/", "/account", "/history", "/people", "/remittances/{sent}", "/expenses",
    "/review", "/statements", "/statements/1",
  ]
}

test "no typed words can steer the text beside them, wherever they're shown"
    with scenarios, test_tabs {
  set_time_limit(2m)
  play(() => {
    Union { ada, obi, .. } = open_books()
    screens = type_everywhere(each(openers_and_closers, pullers), ada, obi)
    tab = ada.open_tab("/")
    for screen in screens {
      tab.visit(screen)
      expect tab.has_text(css("main"), "Words") or tab.has_text(css("main"), "second-")
      expect_no_steering(tab)
    }

    tab.visit("/")
    tab.click("Copy a summary")
    for text in [tab.copied(), tab.attribute(css(".spent > a"), "data-tip")] {
      expect text is some(it) and it.contains("Words") and not can_steer(it)
    }

    tab.visit("/statements/new")
    tab.type("Close through", "2026-02-28")
    tab.click("Preview")
    expect tab.is_visible("Preview of statement 2")
    expect_no_steering(tab)

    asking = [(copy ada, 0, "Take back"), (copy ada, 2, "Return"), (copy obi, 2, "Withdraw")]
    for (person, at, button) in asking {
      theirs = person.open_tab(screens[at])
      theirs.click(css("button", text: button))
      expect theirs.has_text(css("dialog[open]"), "Words")
      expect_no_steering(theirs)
    }
  })
}

// Stet's forms quote the words as they were saved, so site/catalogs/en.json has them come last.
test "another officer's words can't steer a form's question about them" with scenarios, test_tabs {
  play(() => {
    ada = ada_the_treasurer()
    tab = ada.open_tab("/")
    tab.click("Rename")
    tab.type("The project", "Clinic")
    name_project(signed_in("admin"), "Town hall\u{202e}")
    wait(3s)
    tab.click("Save")
    expect tab.is_visible("While you were editing, this changed to: Town hall\u{202e}")
    expect tab.bounding_box("Keep mine").x < tab.bounding_box("Use theirs").x
  })
}
