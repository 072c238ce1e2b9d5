import test_tabs { css }
import server/scenarios
import ./helpers { ada_the_treasurer, ngozi_the_member, tell_story, transfer }
import ./main { play }
import ./remittances
import ../share/money

test "members see what changed their figures, and none of the review" with scenarios, test_tabs {
  play(() => {
    _ = tell_story()
    tab = ngozi_the_member().open_tab("/history")
    expect tab.texts(css(".history p")) == [
      "Ada accepted Cement, ₦1,000,000 paid on Jan 10, 2027",
      "Ada accepted Masons, ₦900,000 paid on Feb 5, 2027",
      "Ada accepted Haulage, ₦240,000 paid on Feb 10, 2027",
      "Ada recorded $500.00 sent on Feb 20, 2027 as ₦700,000",
      "Ada recorded $1,000.00 sent on Jan 4, 2027 as ₦1,500,000",
      "Ada recorded $2,000.00 sent on Feb 1, 2027 as ₦3,200,000",
    ]
    tab.click("$1,000.00 sent on Jan 4, 2027 as ₦1,500,000")
    expect tab.texts(css("h1")) == ["Remittance 1"] and tab.count(css(".history li")) == 1
  })
}

test "the committee sees all that happened to an expense" with scenarios, test_tabs {
  play(() => {
    story = tell_story()
    tab = story.obi.open_tab("/expenses/{story.fuel}")
    expect tab.texts(css(".history p")) == [
      "Obi handed in Fuel, ₦80,000 paid on Jan 2, 2027",
      "Ada returned Fuel, ₦80,000 paid on Jan 2, 2027",
    ]
    expect tab.texts(css(".history q")) == ["Whose car was this for?"]
    expect ngozi_the_member().send(Server.history.of_one(story.fuel)).is_empty()
  })
}

test "the second page starts where the first one ends" with scenarios, test_tabs {
  play(() => {
    ada = ada_the_treasurer()
    for number in 1..=41 {
      _ = ada.send(Server.remittances.record(transfer("2027-01-04", money.Usd(number), 1_500)))
    }

    tab = ada.open_tab("/history")
    expect tab.texts(css(".history a")).last() == "$2.00 sent on Jan 4, 2027 as ₦1,500"
    tab.click("Page 2")
    expect tab.texts(css(".history a")) == ["$1.00 sent on Jan 4, 2027 as ₦1,500"]
    expect ada.send(Server.history.recent(Int.max_value())).lines.size == 1
    expect ada.send(Server.history.recent(Int.min_value())).lines.size == 40
  })
}
