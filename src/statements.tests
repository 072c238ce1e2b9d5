// These read back what the screens show of the books in closing.tests.
import test_tabs { becomes_true, css }
import server/scenarios { anonymous }
import ../share/entries { Words }
import ../share/money { NairaHeld }
import ./closing { before_the_meeting, close_through, Meeting }
import ./helpers { accept, hand_in, purchase }
import ./main { play }
import ./statements

test "a member finds a statement and reads it, and gets nothing of what's waiting"
    with scenarios, test_tabs {
  play(() => {
    Meeting { ada, ngozi, .. } = before_the_meeting()
    tab = ngozi.open_tab("/statements")
    expect tab.is_visible("The books haven't been closed yet.")
    _ = close_through(ada, "2026-01-31", 350_000)
    tab.reload()
    expect tab.texts(css("tbody td"))
      == ["Statement 1", "From the start to Jan 31, 2026", "Ada", "$333.33 ₦500,000"]

    tab.click("Statement 1")
    expect tab.texts(css(".statement p"))[..2]
      == ["Our building project · Our town union", "From the start to Jan 31, 2026"]
    expect tab.has_text(css(".statement"), "Closed by Ada on Mar 1, 2027")
    expect tab.texts(css("#totals dd"))
      == ["$0.00", "₦0", "$1,000.00", "₦1,500,000", "$666.67", "₦1,000,000", "$333.33", "₦500,000"]
    expect tab.texts(css("#count dd")) == ["₦350,000", "$100.00", "₦150,000"]
    expect tab.texts(css("#left li > *")) == ["No. 1 · Jan 4, 2026", "$333.33 ₦500,000"]

    tab.click("History")
    expect tab.texts(css(".history p"))[0]
      == "Ada closed the books through Jan 31, 2026, in statement 1"
    tab.click("statement 1")
    expect tab.address() == "/statements/1" and not tab.received_text().contains("Sand")
    expect anonymous().open_tab("/statements/1").count(css(".front-door")) == 1
  })
}

test "a statement lists its remittances, categories, expenses and what's left"
    with scenarios, test_tabs {
  play(() => {
    Meeting { ada, ngozi, sand, .. } = before_the_meeting()
    _ = close_through(ada, "2026-01-31", 350_000)
    accept(ada, sand)
    (held, count): (NairaHeld, List<Text>) = each(
      (560_000, ["₦560,000", "Not accounted for", "$1,325.00", "₦2,100,000"]),
      (0, ["₦0", "Not accounted for", "$1,725.00", "₦2,660,000"]),
      (2_660_000, ["₦2,660,000", "What's carried forward is", "All accounted for"]),
      (2_700_000, ["₦2,700,000", "Surplus", "₦40,000"]),
    )
    _ = close_through(ada, "2026-02-28", held)
    tab = ngozi.open_tab("/statements/2")
    expect tab.is_visible("Feb 1, 2026 to Feb 28, 2026")
    expect tab.texts(css("#totals dd")) == [
      "$333.33", "₦500,000", "$2,500.00", "₦3,900,000", "$1,108.33", "₦1,740,000", "$1,725.00",
      "₦2,660,000",
    ]
    expect tab.texts(css("#count dl > div > *"))[1..] == count
    expect tab.texts(css("#sent td")) == [
      "No. 2 · Feb 1, 2026", "₦1,600.00", "$2,000.00 ₦3,200,000",
      "No. 3 · Feb 20, 2026", "₦1,400.00", "$500.00 ₦700,000",
    ]
    expect tab.texts(css("#categories li > *")) == [
      "Labor", "$562.50 ₦900,000", "Materials", "$395.83 ₦600,000", "Transport", "$150.00 ₦240,000",
    ]
    expect tab.texts(css("#spent td")) == [
      "Jan 8, 2026 Late", "Sand Okafor & Sons", "$395.83 ₦600,000",
      "Feb 5, 2026", "Masons Eze's crew", "$562.50 ₦900,000",
      "Feb 10, 2026", "Haulage Musa", "$150.00 ₦240,000",
    ]
    expect tab.texts(css("#left li > *"))
      == ["No. 2 · Feb 1, 2026", "$1,225.00 ₦1,960,000", "No. 3 · Feb 20, 2026", "$500.00 ₦700,000"]

    _ = close_through(ada, "2026-03-31")
    tab.visit("/statements/3")
    expect tab.is_visible("No count was given of the naira that the committee held.")
    expect tab.count(css("td")) == 0
  })
}

test "a long statement has every row, fits a phone, and prints without the menus"
    with scenarios, test_tabs {
  play(() => {
    Meeting { ada, obi, admin, .. } = before_the_meeting()
    longest = Words("W".repeat(100))
    for _ in 0..60 {
      accept(ada, hand_in(obi, purchase("2026-02-11", 10_000.50, longest, longest)))
    }

    _ = close_through(ada, "2026-02-28", 0)
    tab = admin.open_tab("/statements/1")
    tab.resize(360, 740)
    expect tab.count(css("#spent tbody tr")) == 63
    expect tab.bounding_boxes(css("main td, main dd")).all(it => it.x + it.width <= 360.0)
    expect not tab.overflows_horizontally(css("html"))

    menus = ["Overview", "Your account", "Print", "Reopen"]
    expect menus.all(it => tab.is_visible(it))
    tab.set_printing(true)
    expect not menus.any(it => tab.is_visible(it)) and tab.is_visible("Statement 1")
  })
}

test "an admin reopens the latest statement, and members read it as it was"
    with scenarios, test_tabs {
  play(() => {
    Meeting { ada, ngozi, admin, sand, .. } = before_the_meeting()
    _ = close_through(ada, "2026-01-31")
    accept(ada, sand)
    _ = close_through(ada, "2026-02-28")
    office = admin.open_tab("/statements/1")
    expect not office.is_visible("Reopen")
      and not ada.open_tab("/statements/2").is_visible("Reopen")
    for number in [2, 1] {
      office.visit("/statements/{number}")
      office.click("Reopen")
      office.type("Reason", "No. 1 was mistyped")
      office.click("Reopen it")
      expect office.is_visible("Statement {number} (reopened)") and not office.is_visible("Reopen")
    }

    tab = ngozi.open_tab("/history")
    expect tab.texts(css(".history p"))[0] == "Admin reopened statement 1"
    expect tab.texts(css(".history q"))[0] == "No. 1 was mistyped"
    tab.click("Statements")
    expect tab.texts(css("td:first-child")) == ["Statement 2 Reopened", "Statement 1 Reopened"]
    tab.click("Statement 1")
    expect tab.has_text(css(".reopened"), "Reopened by Admin on Mar 1, 2027")
    expect tab.texts(css(".reopened q")) == ["No. 1 was mistyped"]
    expect tab.texts(css("#spent td"))
      == ["Jan 10, 2026", "Cement Okafor & Sons", "$666.67 ₦1,000,000"]
  })
}

const held_label = "Naira that the committee reported holding that day"

test "the treasurer previews a statement, is told what's waiting, and closes the books"
    with scenarios, test_tabs {
  play(() => {
    desk = before_the_meeting().ada.open_tab("/statements")
    desk.click("Close the books")
    desk.type("Close through", "2026-01-31")
    (typed, count): (Text, List<Text>) = each(
      ("350000", ["₦350,000", "$100.00", "₦150,000"]),
      ("0", ["₦0", "$333.33", "₦500,000"]),
      ("", []),
    )
    desk.type(held_label, typed)
    desk.click("Preview")
    expect desk.has_text(
      css("#preview"),
      "1 expense dated through that day, for ₦600,000, is still waiting.",
    )
    shown = desk.texts(css("dd, td"))

    desk.set_network(each(:ok, :lost_reply(1)))
    desk.click("Close the books through Jan 31, 2026")
    expect becomes_true(1m, () => desk.address() == "/statements/1")
    expect desk.texts(css("dd, td")) == shown and desk.texts(css("#count dd")) == count

    // Or this count could find its way into the next statement.
    desk.click("Statements")
    desk.click("Close the books")
    expect desk.value(held_label) == ""
  })
}

test "a preview goes once its day or its count is changed" with scenarios, test_tabs {
  play(() => {
    Meeting { ada, sand, .. } = before_the_meeting()
    accept(ada, sand)
    desk = ada.open_tab("/statements/new")
    desk.type("Close through", "2026-02-01")
    for (label, typed) in [(held_label, "5"), ("Close through", "2026-01-31")] {
      desk.click("Preview")
      expect desk.is_visible("No expense dated through that day is waiting.")
      desk.type(label, typed)
      expect desk.count(css("#preview")) == 0
    }

    desk.click("Preview")
    expect desk.has_text(css("form"), "₦100,000 short") and desk.count(css("#preview")) == 0
  })
}

test "a preview that's out of date is refused, until the officer has seen a new one"
    with scenarios, test_tabs {
  play(() => {
    Meeting { ada, admin, sand, .. } = before_the_meeting()
    desk = ada.open_tab("/statements/new")
    desk.type("Close through", "2026-02-28")
    desk.click("Preview")
    accept(admin, sand)
    for _ in 0..2 {
      desk.click("Close the books through Feb 28, 2026")
      expect desk.screen().contains("The statement has changed since you previewed it")
      expect ada.send(Server.statements.list()).is_empty()
    }

    desk.click("Preview")
    desk.click("Close the books through Feb 28, 2026")
    expect desk.address() == "/statements/1" and desk.has_text(css("#spent"), "Sand")
  })
}

test "what's closed links to its statement in place of its buttons, until that's reopened"
    with scenarios, test_tabs {
  play(() => {
    Meeting { ada, admin, no_1, no_2, cement, masons, .. } = before_the_meeting()
    _ = close_through(ada, "2026-01-31")
    _ = close_through(ada, "2026-02-28")
    desk = ada.open_tab("/")
    expect desk.texts(css("#closed"))
      == ["The books are closed through Feb 28, 2026, in statement 2."]

    admin.send(Server.closing.reopen(2, "Why"))
    desk.reload()
    expect desk.texts(css("#closed"))
      == ["The books are closed through Jan 31, 2026, in statement 1."]
    buttons = css("main header :is(button, .button)")
    for address in ["/remittances/{no_1}", "/expenses/{cement}"] {
      desk.visit(address)
      expect desk.texts(css("#closed")) == ["Closed in statement 1"] and desk.count(buttons) == 0
      desk.click("statement 1")
      expect desk.address() == "/statements/1"
    }

    desk.visit("/remittances/{no_2}")
    expect desk.texts(buttons) == ["Correct", "Remove"] and desk.count(css("#closed")) == 0
    desk.visit("/expenses/{masons}")
    expect desk.texts(buttons) == ["Take back"] and desk.count(css("#closed")) == 0

    admin.send(Server.closing.reopen(1, "Why"))
    desk.visit("/")
    expect desk.count(css("#closed")) == 0
  })
}

test "a late expense keeps its date, and is marked wherever it's shown" with scenarios, test_tabs {
  play(() => {
    Meeting { ada, ngozi, no_1, sand, .. } = before_the_meeting()
    _ = close_through(ada, "2026-01-31")
    desk = ada.open_tab("/review")
    expect desk.texts(css(".late")) == ["Late"] and desk.is_visible("$395.83 from No. 1 + No. 2")
    expect desk.has_text(css("#waiting"), "changes the dollar cost of 1 later expense")
    desk.click("Accept Sand")
    if each(false, true) { _ = close_through(ada, "2026-02-28") }

    tab = ngozi.open_tab("/expenses")
    expect tab.texts(css("td:nth-child(2)"))
      == ["Feb 10, 2026", "Feb 5, 2026", "Jan 8, 2026 Late", "Jan 10, 2026"]
    expect tab.texts(css("td:last-child")) == ["$150.00", "$562.50", "$395.83", "$666.67"]
    tab.visit("/remittances/{no_1}")
    expect tab.texts(css("td:nth-child(2)")) == ["Jan 10, 2026", "Jan 8, 2026 Late"]
    tab.visit("/expenses/{sand}")
    expect tab.texts(css(".late")) == ["Late"] and tab.has_text(css(".byline"), "Jan 8, 2026")
  })
}
