import calls { Edit, Seen }
import test_tabs { BrowserTab, css, wait }
import server/scenarios
import ./helpers {
  ada_the_treasurer, hand_in, ngozi_the_member, obi_of_the_committee, purchase, seen_by, tell_story,
}
import ./main { play }
import ./people { invited }
import ./review
import ./books

pub fn fill_in_cement(tab: BrowserTab) {
  tab.type("What it was for", "Cement")
  tab.type("Amount in naira", "1,250,000.50")
  tab.type("Date paid", "2027-01-10")
  tab.type("Paid to", "Okafor & Sons")
  tab.type("Category", "materials")
}

test "the committee hands in an expense, and it reaches the treasurer" with scenarios, test_tabs {
  play(() => {
    (tab, desk) =
      (obi_of_the_committee().open_tab("/review"), ada_the_treasurer().open_tab("/review"))
    expect desk.is_visible("Nothing is waiting for the treasurer.")
    tab.click("Hand in an expense")
    fill_in_cement(tab)
    tab.click("Hand it in")
    wait(3s)  // Another person's screen follows a moment later.
    expect desk.texts(css("article .amount")) == ["₦1,250,000.50"]
    expect desk.is_visible("Paid to Okafor & Sons on Jan 10, 2027 · Materials · Entered by Obi")
  })
}

test "an expense is handed in once, though the reply is lost" with scenarios, test_tabs {
  play(() => {
    obi = obi_of_the_committee()
    tab = obi.open_tab("/review/new")
    fill_in_cement(tab)
    tab.set_network(:lost_reply(1))
    tab.click("Hand it in")
    wait(20s)
    expect tab.texts(css("article h3")) == ["Cement"]
  })
}

test "an expense can't be dated tomorrow" with scenarios {
  play(() => {
    obi = obi_of_the_committee()
    _ = hand_in(obi, purchase("2027-03-01", 100, "Nails"))
    expect hand_in(obi, purchase("2027-03-02", 100, "Nails")) fails e
      and e.message == "That date hasn't come yet."
  })
}

test "a member can't hand in an expense, or see those that are waiting" with scenarios, test_tabs {
  play(() => {
    ngozi = ngozi_the_member()
    expect hand_in(ngozi, purchase("2027-01-10", 100, "Nails")) fails e
      and e.message == "Only the project committee can hand in an expense."
    expect not ngozi.open_tab("/").is_visible("Review")
    expect ngozi.open_tab("/review")
      .is_visible("Expenses are shown to members once they've been accepted.")
  })
}

test "a returned expense is corrected, and waits again" with scenarios, test_tabs {
  play(() => {
    story = tell_story()
    tab = story.obi.open_tab("/review")
    tab.click("Correct Fuel")
    expect tab.is_visible("Returned: Whose car was this for?")
    tab.type("What it was for", "Diesel for the mixer")
    tab.type("Amount in naira", "75,000")
    tab.click("Hand it in again")
    expect tab.texts(css(".stats dd")) == ["₦75,000", "$50.00", "Waiting"]
    expect tab.texts(css(".history p")).last()
      == "Obi corrected and handed in Diesel for the mixer, ₦75,000 paid on Jan 2, 2027"
  })
}

test "the treasurer can't accept an amount that she hasn't seen" with scenarios, test_tabs {
  play(() => {
    story = tell_story()
    (seen, desk) = (seen_by(story.ada, story.roof), story.ada.open_tab("/review"))
    change =
      Edit.of(purchase("2027-02-25", 3_000_000, "Roof"), purchase("2027-02-25", 3_200_000, "Roof"))
    _ = story.obi.send(Server.expenses.revise(seen, change))
    expect story.ada.send(Server.review.accept(seen)) fails e
      and e.message.contains("changed since you saw it")

    // Her screen has followed the change, but she may not have noticed.
    wait(3s)
    desk.click("Accept Roof")
    expect desk.has_text(css("body"), "has changed since")
    expect desk.texts(css("#waiting .amount")) == ["₦3,200,000"]
    desk.click("Accept Roof")
    expect desk.count(css("#waiting .amount")) == 0
  })
}

test "only whoever entered an expense can change it, and not once it's accepted" with scenarios {
  play(() => {
    story = tell_story()
    (person, id, refusal) = each(
      (story.ada, story.roof, "Only the person who entered this can change it."),
      (invited("Eze", :committee).0, story.roof, "Only the person who entered this can change it."),
      (story.obi, story.cement, "This expense has already been accepted."),
    )

    report = person.send(Server.books.expense(id))
    expect not report.actions.has(:revise) and not report.actions.has(:withdraw)
    change = Edit.of(report.purchase, purchase("2027-01-10", 1, "Nothing"))
    expect person.send(Server.expenses.revise(Seen.of(report.version), change)) fails e
      and e.message == refusal
    expect person.send(Server.expenses.withdraw(Seen.of(report.version))) fails e
      and e.message == refusal
  })
}

test "a correction can't move an expense into the future" with scenarios {
  play(() => {
    story = tell_story()
    change =
      Edit.of(purchase("2027-02-25", 3_000_000, "Roof"), purchase("2028-02-25", 3_000_000, "Roof"))
    expect story.obi.send(Server.expenses.revise(seen_by(story.obi, story.roof), change)) fails e
      and e.message == "That date hasn't come yet."
  })
}

test "a withdrawn expense is gone, but the history has it" with scenarios, test_tabs {
  play(() => {
    story = tell_story()
    (seen, tab) = (seen_by(story.ada, story.roof), story.obi.open_tab("/expenses/{story.roof}"))
    tab.click("Withdraw Roof")
    tab.click("Withdraw it")
    expect tab.address() == "/review" and tab.texts(css("article h3")) == ["Fuel"]
    expect story.ada.send(Server.review.accept(seen)) fails e
      and e.message == "That expense isn't in the books."
    tab.click("History")
    expect tab.texts(css(".history p"))[0] == "Obi withdrew Roof, ₦3,000,000 paid on Feb 25, 2027"
  })
}

test "a correction is stopped once if the expense was returned while it was being typed"
    with scenarios, test_tabs {
  play(() => {
    story = tell_story()
    tab = story.obi.open_tab("/review/{story.roof}")
    tab.type("Paid to", "Musa")
    story.ada.send(Server.review.send_back(seen_by(story.ada, story.roof), "Too dear"))
    wait(3s)
    tab.click("Hand it in again")
    expect tab.has_text(css("body"), "has changed since") and tab.is_visible("Returned: Too dear")
    tab.click("Hand it in again")
    expect tab.is_visible("Paid to Musa on Feb 25, 2027 · Materials · Entered by Obi")
  })
}

test "the correction form gives way to the reason, if it couldn't be saved"
    with scenarios, test_tabs {
  play(() => {
    story = tell_story()
    tab = story.obi.open_tab("/review/{story.cement}")
    expect tab.is_visible("This expense has already been accepted.") and tab.count(css("form")) == 0

    desk = story.ada.open_tab("/review/{story.roof}")
    expect desk.is_visible("Only the person who entered this can change it.")
    expect desk.count(css("form")) == 0

    tab.visit("/review/{story.roof}")
    expect tab.value("What it was for") == "Roof"
  })
}
