import calls
import test_tabs { css, wait }
import server/scenarios { anonymous, kill, start }
import ./expenses { fill_in_cement }
import ./helpers {
  accept, attach, ngozi_the_member, obi_of_the_committee, open_books, purchase, seen_by, tell_story,
  Union,
}
import ./main { play }
import ./books
import ./review

pub fn pdf(words: Str) -> ReceiptUpload {
  bytes = concat(["%PDF-1.4\n{words}"])
  calls.Upload { client_file_name: "receipt.pdf", client_content_type: "application/pdf", bytes }
}

pub const png_start: List<u8> = [
  0x89, 'P', 'N', 'G', 0x0d, 0x0a, 0x1a, 0x0a, 0, 0, 0, 13, 'I', 'H', 'D', 'R',
]

test "a photo goes in with its expense, but another kind of file doesn't"
    with scenarios, test_tabs {
  play(() => {
    tab = obi_of_the_committee().open_tab("/review/new")
    fill_in_cement(tab)
    tab.add_file("page.png", "image/png", "<html>This isn't a picture.</html>")
    tab.type(css("input[type=file]"), "page.png")
    tab.click("Hand it in")
    expect tab.is_visible("A receipt has to be a JPEG, PNG, GIF or WebP picture, or a PDF.")

    tab.add_file("photo.png", "image/png", png_start)
    tab.type(css("input[type=file]"), "photo.png")
    tab.click("Hand it in")
    expect tab.texts(css("article h3")) == ["Cement"]
    tab.click("See the receipt")
    expect tab.count(css("#receipt img")) == 1
  })
}

test "whoever chooses a receipt is told that members get it as it is" with scenarios, test_tabs {
  play(() => {
    story = tell_story()
    attach(story.obi, story.roof, pdf("200 sheets"))
    tab = story.obi.open_tab("/")
    screens: [Text] = ["/review/new", "/expenses/{story.fuel}", "/expenses/{story.roof}"]
    for screen in screens {
      tab.visit(screen)
      expect tab.has_text(css("main"), "will get the file as it is, with any location in it")
    }
  })
}

test "attaching a receipt hands a returned expense in again" with scenarios, test_tabs {
  play(() => {
    story = tell_story()
    tab = story.obi.open_tab("/expenses/{story.fuel}")
    expect tab.is_visible("No receipt was attached.")
    tab.add_file("fuel.pdf", "application/pdf", pdf("Diesel").bytes)
    tab.drop_files(css("#receipt .drop-zone"), ["fuel.pdf"])
    wait(1s)
    expect tab.is_visible("Download the receipt (PDF)") and tab.is_visible("Waiting")
  })
}

test "members get a receipt once its expense is accepted, and strangers never do" with scenarios {
  play(() => {
    (story, ngozi) = (tell_story(), ngozi_the_member())
    attach(story.obi, story.roof, pdf("200 sheets"))
    address: Text = "/receipts/{story.roof}"
    expect story.ada.get(address).contains("200 sheets")
    expect ngozi.get(address).status() == 404

    accept(story.ada, story.roof)
    kill()
    start([])
    expect ngozi.get(address).contains("200 sheets")
    expect anonymous().get(address).status() == 401
  })
}

test "a receipt can't be swapped by someone else, or behind the treasurer's back" with scenarios {
  play(() => {
    story = tell_story()
    seen = seen_by(story.ada, story.roof)
    swap = Server.receipts.attach(seen, pdf("100 sheets"))
    expect story.ada.send(swap) fails e
      and e.message == "Only the person who entered this can change it."

    _ = story.obi.send(swap)
    expect story.ada.send(Server.review.accept(seen)) fails e
      and e.message.contains("changed since you saw it")

    accept(story.ada, story.roof)
    expect story.obi.send(swap) fails e and e.message == "This expense has already been accepted."
  })
}

test "a web page can't be attached as a receipt, whatever it's called" with scenarios {
  play(() => {
    story = tell_story()
    page = calls.Upload { ..pdf(""), bytes: concat(["<script>alert(1)</script>"]) }
    expect attach(story.obi, story.roof, page) fails e
      and e.message.starts_with("A receipt has to be")
    expect story.obi.get("/receipts/{story.roof}").status() == 404
  })
}

test "a receipt can have 10,000,000 bytes, but not one more" with scenarios {
  set_time_limit(2m)
  play(() => {
    Union { ada, obi, .. } = open_books()
    (largest, too_large) = (pdf("x".repeat(9_999_991)), pdf("x".repeat(9_999_992)))
    expect largest.bytes.size == 10_000_000
    id = obi.send(Server.expenses.hand_in(purchase("2026-02-01", 5_000, "Sand"), largest))
    expect ada.get("/receipts/{id}").bytes() == largest.bytes

    handing_in = Server.expenses.hand_in(purchase("2026-02-01", 6_000, "Rods"), too_large)
    expect obi.send(handing_in) fails e and e.message == "That file is too large."
    expect ada.send(Server.review.queue(1)).waiting.map(it => it.version.id) == [id]
  })
}

test "a slow receipt doesn't undo a return that was made while it was on its way"
    with scenarios, test_tabs {
  play(() => {
    story = tell_story()
    tab = story.obi.open_tab("/expenses/{story.roof}")
    tab.add_file("roof.pdf", "application/pdf", pdf("200 sheets").bytes)
    tab.set_network(:late_request(5s))
    tab.drop_files(css("#receipt .drop-zone"), ["roof.pdf"])
    story.ada.send(Server.review.send_back(seen_by(story.ada, story.roof), "We paid for this."))
    wait(10s)
    expect story.ada.send(Server.books.expense(story.roof)).status == :returned("We paid for this.")
    expect tab.has_text(css("#receipt"), "changed since you saw it")
  })
}

test "a receipt that's chosen while another is on its way replaces it" with scenarios, test_tabs {
  play(() => {
    story = tell_story()
    tab = story.obi.open_tab("/expenses/{story.roof}")
    tab.set_network(:late_request(5s))
    for name in ["wrong", "right"] {
      tab.add_file("{name}.pdf", "application/pdf", pdf(name).bytes)
      tab.drop_files(css("#receipt .drop-zone"), ["{name}.pdf"])
    }

    wait(10s)
    expect story.obi.get("/receipts/{story.roof}").contains("right")
  })
}

test "two pages that are dropped together aren't cut down to the second" with scenarios, test_tabs {
  play(() => {
    story = tell_story()
    tab = story.obi.open_tab("/expenses/{story.roof}")
    for name in ["front", "back"] {
      tab.add_file("{name}.pdf", "application/pdf", pdf(name).bytes)
    }

    tab.drop_files(css("#receipt .drop-zone"), ["front.pdf", "back.pdf"])
    wait(3s)
    expect tab.is_visible("No receipt was attached.")
    expect tab.has_text(css("body"), "An expense has one receipt")
  })
}

test "whatever is dropped, each file that's said to be attached can be read back"
    with scenarios, test_tabs {
  set_time_limit(2m)
  play(() => {
    story = tell_story()
    tab = story.obi.open_tab("/expenses/{story.roof}")
    names = List.filled_by(each(1, 2, 3), i => Text("page-{i}.pdf"))
    for name in names { tab.add_file(name, "application/pdf", pdf(name).bytes) }
    tab.drop_files(css("#receipt .drop-zone"), names.map(it => it[..]))
    wait(3s)
    said = tab.count(css(".history p"), showing: "attached a receipt")
    kept = names.count(name => story.obi.get("/receipts/{story.roof}").contains(name))
    expect kept == said
    expect kept == names.size or tab.has_text(css("body"), "An expense has one receipt")
  })
}

test "a receipt is stopped once if the expense was returned while it was being chosen"
    with scenarios, test_tabs {
  play(() => {
    story = tell_story()
    tab = story.obi.open_tab("/expenses/{story.roof}")
    tab.add_file("roof.pdf", "application/pdf", pdf("200 sheets").bytes)
    story.ada.send(Server.review.send_back(seen_by(story.ada, story.roof), "We paid for this."))
    wait(3s)  // The screen follows, behind the phone's camera.
    tab.drop_files(css("#receipt .drop-zone"), ["roof.pdf"])
    wait(3s)
    expect tab.is_visible("Returned: We paid for this.")
    expect tab.has_text(css("body"), "has changed since")
    tab.drop_files(css("#receipt .drop-zone"), ["roof.pdf"])
    wait(3s)
    expect tab.is_visible("Download the receipt (PDF)") and tab.is_visible("Waiting")
  })
}
