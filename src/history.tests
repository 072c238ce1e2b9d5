import calls { Edit }
import test_tabs { css }
import server/scenarios
import ./helpers {
  accept, ada_the_treasurer, ngozi_the_member, purchase, seen_by, tell_story, transfer,
}
import ./expenses
import ./main { play }
import ./remittances
import ./review
import ../share/entries { Purchase, Transfer }
import ../share/money

test "members see what changed their figures, and none of the review" with scenarios, test_tabs {
  play(() => {
    _ = tell_story()
    tab = ngozi_the_member().open_tab("/history")
    expect tab.texts(css(".history p")) == [
      "Ada accepted Cement, ₦1,000,000 paid on Jan 10, 2027",
      "Ada accepted Masons, ₦900,000 paid on Feb 5, 2027",
      "Ada accepted Haulage, ₦240,000 paid on Feb 10, 2027",
      "Ada recorded $500.00 sent on Feb 20, 2027 as ₦700,000",
      "Ada recorded $1,000.00 sent on Jan 4, 2027 as ₦1,500,000",
      "Ada recorded $2,000.00 sent on Feb 1, 2027 as ₦3,200,000",
    ]
    tab.click("$1,000.00 sent on Jan 4, 2027 as ₦1,500,000")
    expect tab.texts(css("h1")) == ["Remittance 1"] and tab.count(css(".history li")) == 1
  })
}

test "the committee sees all that happened to an expense" with scenarios, test_tabs {
  play(() => {
    story = tell_story()
    tab = story.obi.open_tab("/expenses/{story.fuel}")
    expect tab.texts(css(".history p")) == [
      "Obi handed in Fuel, ₦80,000 paid on Jan 2, 2027",
      "Ada returned Fuel, ₦80,000 paid on Jan 2, 2027",
    ]
    expect tab.texts(css(".history q")) == ["Whose car was this for?"]
    expect ngozi_the_member().send(Server.history.of_one(story.fuel)).is_empty()
  })
}

test "the second page starts where the first one ends" with scenarios, test_tabs {
  play(() => {
    ada = ada_the_treasurer()
    for number in 1..=41 {
      _ = ada.send(Server.remittances.record(transfer("2027-01-04", money.Usd(number), 1_500)))
    }

    tab = ada.open_tab("/history")
    expect tab.texts(css(".history a")).last() == "$2.00 sent on Jan 4, 2027 as ₦1,500"
    tab.click("Page 2")
    expect tab.texts(css(".history a")) == ["$1.00 sent on Jan 4, 2027 as ₦1,500"]
    expect ada.send(Server.history.recent(Int.max_value())).lines.size == 1
    expect ada.send(Server.history.recent(Int.min_value())).lines.size == 40
  })
}

test "a note that's changed along with the figures can still be read" with scenarios, test_tabs {
  play(() => {
    ada = ada_the_treasurer()
    was = Transfer { ..transfer("2027-01-04", 1_000, 1_500_000), note: "Chief Eze's gift" }
    id = ada.send(Server.remittances.record(was))
    now = Transfer { ..was, dollars: 1_001, note: "Picnic levy" }
    _ = ada.send(Server.remittances.correct(id, Edit.of(was, now), "The bank's fee"))
    tab = ngozi_the_member().open_tab("/history")
    expect tab.has_text(css(".history"), "Chief Eze's gift")
    expect tab.has_text(css(".history"), "Picnic levy")
  })
}

test "members can see whom an expense was first accepted as paying" with scenarios, test_tabs {
  play(() => {
    story = tell_story()
    story.ada.send(Server.review.take_back(seen_by(story.ada, story.cement), "A typo"))
    was = purchase("2027-01-10", 1_000_000, "Cement")
    change = Edit.of(was, Purchase { ..was, payee: "Obi's brother" })
    _ = story.obi.send(Server.expenses.revise(seen_by(story.obi, story.cement), change))
    accept(story.ada, story.cement)
    tab = ngozi_the_member().open_tab("/expenses/{story.cement}")
    expect tab.has_text(css(".history"), "Okafor & Sons")
    expect tab.has_text(css(".history"), "Obi's brother")
  })
}
