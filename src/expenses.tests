import test_tabs { BrowserTab, css, wait }
import server/scenarios
import ./helpers { ada_the_treasurer, hand_in, ngozi_the_member, obi_of_the_committee, purchase }
import ./main { play }

fn fill_in_cement(tab: BrowserTab) {
  tab.type("What it was for", "Cement")
  tab.type("Amount in naira", "1,250,000.50")
  tab.type("Date paid", "2027-01-10")
  tab.type("Paid to", "Okafor & Sons")
  tab.type("Category", "materials")
}

test "the committee hands in an expense, and it reaches the treasurer" with scenarios, test_tabs {
  play(() => {
    (tab, desk) =
      (obi_of_the_committee().open_tab("/review"), ada_the_treasurer().open_tab("/review"))
    expect desk.is_visible("Nothing is waiting for the treasurer.")
    tab.click("Hand in an expense")
    fill_in_cement(tab)
    tab.click("Hand it in")
    expect desk.texts(css("article .amount")) == ["₦1,250,000.50"]
    expect desk.is_visible("Paid to Okafor & Sons on Jan 10, 2027 · Materials · Entered by Obi")
  })
}

test "an expense is handed in once, though the reply is lost" with scenarios, test_tabs {
  play(() => {
    obi = obi_of_the_committee()
    tab = obi.open_tab("/review/new")
    fill_in_cement(tab)
    tab.set_network(:lost_reply(1))
    tab.click("Hand it in")
    wait(20s)
    expect tab.texts(css("article h3")) == ["Cement"]
  })
}

test "an expense can't be dated tomorrow" with scenarios {
  play(() => {
    obi = obi_of_the_committee()
    _ = hand_in(obi, purchase("2027-03-01", 100, "Nails"))
    expect hand_in(obi, purchase("2027-03-02", 100, "Nails")) fails e
      and e.message == "That date hasn't come yet."
  })
}

test "a member can't hand in an expense, or see those that are waiting" with scenarios, test_tabs {
  play(() => {
    ngozi = ngozi_the_member()
    expect hand_in(ngozi, purchase("2027-01-10", 100, "Nails")) fails e
      and e.message == "Only the project committee can hand in an expense."
    expect not ngozi.open_tab("/").is_visible("Review")
    expect ngozi.open_tab("/review")
      .is_visible("Expenses are shown to members once they've been accepted.")
  })
}
