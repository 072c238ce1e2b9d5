// These read back what members are shown, mostly of the story in helpers.tests.
import test_tabs { css, wait }
import server/scenarios
import ./helpers {
  accept, hand_in, ngozi_the_member, open_books, purchase, tell_story, transfer, Union,
}
import ./remittances
import ./main { play }

test "each remittance shows how much of it is unexplained" with scenarios, test_tabs {
  play(() => {
    story = tell_story()
    tab = (if each(true, false) { ngozi_the_member() } else { story.ada }).open_tab("/remittances")
    expect tab.texts(css("tbody td")) == [
      "No. 1 · Jan 4, 2027", "$1,000.00", "₦1,500,000", "₦1,500.00", "", "All explained",
      "No. 2 · Feb 1, 2027", "$2,000.00", "₦3,200,000", "₦1,600.00", "", "$1,600.00 ₦2,560,000",
      "No. 3 · Feb 20, 2027", "$500.00", "₦700,000", "₦1,400.00", "", "$500.00 ₦700,000",
    ]
    expect tab.attribute(css("tr:nth-child(2) .bar"), "aria-label") == "20% explained"
    expect tab.attribute(css("tr:nth-child(2) .bar div"), "style") == "width: 20%;"
  })
}

test "a fully spent remittance lists costs that add up to its dollars" with scenarios, test_tabs {
  play(() => {
    _ = tell_story()
    tab = ngozi_the_member().open_tab("/remittances")
    tab.click("No. 1 · Jan 4, 2027")
    expect tab.texts(css("tbody td")) == [
      "Cement", "Jan 10, 2027", "₦1,000,000", "$666.67",
      "Masons", "Feb 5, 2027", "₦500,000 of ₦900,000", "$333.33",
    ]
    expect tab.has_text(css(".alert"), "exactly the $1,000.00 that was sent")

    tab.back()
    tab.click("No. 2 · Feb 1, 2027")
    expect tab.is_visible("Sent on Feb 1, 2027, at ₦1,600.00 to the dollar")
    expect tab.texts(css(".stats dd"))
      == ["$2,000.00", "₦3,200,000", "$400.00", "₦640,000", "$1,600.00", "₦2,560,000"]
    expect tab.count(css(".alert")) == 0
  })
}

test "a member sees the accepted spending, newest first, and a total for what they search"
    with scenarios, test_tabs {
  play(() => {
    _ = tell_story()
    tab = ngozi_the_member().open_tab("/expenses")
    expect tab.texts(css("tbody td")) == [
      "Haulage Musa", "Feb 10, 2027", "Transport", "No. 2", "₦240,000", "$150.00",
      "Masons Eze's crew", "Feb 5, 2027", "Labor", "No. 1 + No. 2", "₦900,000", "$583.33",
      "Cement Okafor & Sons", "Jan 10, 2027", "Materials", "No. 1", "₦1,000,000", "$666.67",
    ]
    expect tab.is_visible("3 accepted expenses: ₦2,140,000, which cost $1,400.00")
    tab.type("Search", "eze")
    wait(1s)
    expect tab.is_visible("1 accepted expense: ₦900,000, which cost $583.33")
  })
}

test "a split expense shows each part at its own rate" with scenarios, test_tabs {
  play(() => {
    story = tell_story()
    tab = ngozi_the_member().open_tab("/expenses/{story.masons}")
    expect tab.texts(css(".stats dd")) == ["₦900,000", "$583.33", "Accepted", "by Ada"]
    expect tab.texts(css("tbody td")) == [
      "No. 1 · Jan 4, 2027", "₦500,000", "₦1,500.00", "$333.33",
      "No. 2 · Feb 1, 2027", "₦400,000", "₦1,600.00", "$250.00",
    ]
    expect tab.count(css(".alert")) == 0
  })
}

test "to a member, an expense that isn't accepted doesn't exist" with scenarios {
  play(() => {
    (story, ngozi) = (tell_story(), ngozi_the_member())
    for id in [story.roof, story.fuel, "no-such-id"] {
      expect ngozi.send(Server.books.expense(id)) fails e
        and (e.kind, e.message) == (:not_found, "That expense isn't in the books.")
    }
  })
}

test "an older remittance that's recorded later becomes No. 1, and pays first"
    with scenarios, test_tabs {
  play(() => {
    Union { ada, obi, ngozi, .. } = open_books()
    cement = hand_in(obi, purchase("2026-02-01", 900_000, "Cement"))
    accept(ada, cement)
    tab = ngozi.open_tab("/expenses/{cement}")
    expect tab.texts(css(".stats dd"))[1] == "$600.00"

    _ = ada.send(Server.remittances.record(transfer("2026-01-02", 500, 700_000)))
    tab.reload()
    expect tab.texts(css(".stats dd"))[1] == "$633.33"
    expect tab.texts(css("tbody td:last-child")) == ["$500.00", "$133.33"]
    tab.visit("/remittances")
    expect tab.texts(css("tbody td")) == [
      "No. 1 · Jan 2, 2026", "$500.00", "₦700,000", "₦1,400.00", "", "All explained",
      "No. 2 · Jan 4, 2026", "$1,000.00", "₦1,500,000", "₦1,500.00", "", "$866.67 ₦1,300,000",
    ]
  })
}

test "a remittance isn't all explained until its last kobo is" with scenarios, test_tabs {
  play(() => {
    Union { ada, obi, ngozi, .. } = open_books()
    accept(ada, hand_in(obi, purchase("2026-02-01", 1_499_999.99, "Cement")))
    tab = ngozi.open_tab("/remittances")
    expect tab.texts(css("tbody td:last-child")) == ["$0.00 ₦0.01"]
    expect tab.attribute(css(".bar"), "aria-label") == "99% explained"

    accept(ada, hand_in(obi, purchase("2026-02-01", 0.01, "A nail")))
    expect ngozi.send(Server.books.spending()).map(it => it.cost().dollars) == [1_000, 0]
    tab.reload()
    expect tab.texts(css("tbody td:last-child")) == ["All explained"]
    tab.visit("/")
    tab.click("Copy a summary")
    expect tab.copied()?.lines() is some([_, _, _, "Unexplained: $0.00 (₦0)"])
  })
}

test "a reply calls an expense's status by the name that open pages expect" with scenarios {
  play(() => {
    story = tell_story()
    reply = story.obi.post_call(Server.books.expense(story.masons))
    expect reply.json_at("standing") == `{"accepted":"Ada"}`
  })
}
