import calls { Edit, Seen }
import test_tabs { css }
import server/scenarios { TestClient }
import ./helpers {
  accept, ada_the_treasurer, attach, hand_in, ngozi_the_member, obi_of_the_committee, purchase,
  seen_by, take_back, tell_story, transfer,
}
import ./expenses
import ./ledger { Sent }
import ./main { play }
import ./receipts { pdf }
import ./remittances
import ./review
import ../share/entries { Purchase, Transfer }
import ../share/money

test "members see what changed their figures, and none of the review" with scenarios, test_tabs {
  play(() => {
    _ = tell_story()
    tab = ngozi_the_member().open_tab("/history")
    expect tab.texts(css(".history p")) == [
      "Ada accepted Cement, ₦1,000,000 paid on Jan 10, 2027",
      "Ada accepted Masons, ₦900,000 paid on Feb 5, 2027",
      "Ada accepted Haulage, ₦240,000 paid on Feb 10, 2027",
      "Ada recorded $500.00 sent on Feb 20, 2027 as ₦700,000",
      "Ada recorded $1,000.00 sent on Jan 4, 2027 as ₦1,500,000",
      "Ada recorded $2,000.00 sent on Feb 1, 2027 as ₦3,200,000",
      "Admin invited Obi to the committee",
      "Admin invited Ada as treasurer",
    ]
    tab.click("$1,000.00 sent on Jan 4, 2027 as ₦1,500,000")
    expect tab.texts(css("h1")) == ["Remittance 1"] and tab.count(css(".history li")) == 1
  })
}

test "the committee sees all that happened to an expense" with scenarios, test_tabs {
  play(() => {
    story = tell_story()
    tab = story.obi.open_tab("/expenses/{story.fuel}")
    expect tab.texts(css(".history p")) == [
      "Obi handed in Fuel, ₦80,000 paid on Jan 2, 2027",
      "Ada returned Fuel, ₦80,000 paid on Jan 2, 2027",
    ]
    expect tab.texts(css(".history q")) == ["Whose car was this for?"]
    expect ngozi_the_member().send(Server.history.of_one(story.fuel)).is_empty()
  })
}

test "a line has the name that its author had then" {
  former = [
    FormerName { account: "ada", name: "Ada", last_line: "4" },
    FormerName { account: "obi", name: "Obie", last_line: "3" },
    FormerName { account: "obi", name: "Obi", last_line: "6" },
  ]

  expect ["1", "3", "4", "6", "7"].map(id => name_on_line(former, "Obi Eze", "obi", id))
    == ["Obie", "Obie", "Obi", "Obi", "Obi Eze"]
  expect name_on_line(former, "Ngozi", "ngozi", "1") == "Ngozi"
}

test "the second page starts where the first one ends" with scenarios, test_tabs {
  play(() => {
    ada = ada_the_treasurer()
    for number in 1..=41 {
      _ = ada.send(Server.remittances.record(transfer("2027-01-04", money.Usd(number), 1_500)))
    }

    tab = ada.open_tab("/history")
    expect tab.texts(css(".history a")).last() == "$2.00 sent on Jan 4, 2027 as ₦1,500"
    tab.click("Page 2")
    expect tab.texts(css(".history a")) == ["$1.00 sent on Jan 4, 2027 as ₦1,500"]

    // With Ada's invitation
    expect ada.send(Server.history.recent(Int.max_value())).lines.size == 2
    expect ada.send(Server.history.recent(Int.min_value())).lines.size == 40
  })
}

test "a note that's changed along with the figures can still be read" with scenarios, test_tabs {
  play(() => {
    ada = ada_the_treasurer()
    was = Transfer { ..transfer("2027-01-04", 1_000, 1_500_000), note: "Chief Eze's gift" }
    id = ada.send(Server.remittances.record(was))
    now = Transfer { ..was, dollars: 1_001, note: "Picnic levy" }
    _ = ada.send(Server.remittances.correct(id, Edit.of(was, now), "The bank's fee"))
    tab = ngozi_the_member().open_tab("/history")
    expect tab.has_text(css(".history"), "Chief Eze's gift")
    expect tab.has_text(css(".history"), "Picnic levy")
  })
}

test "members can see whom an expense was first accepted as paying" with scenarios, test_tabs {
  play(() => {
    story = tell_story()
    take_back(story.ada, story.cement, reason: "A typo")
    was = purchase("2027-01-10", 1_000_000, "Cement")
    change = Edit.of(was, Purchase { ..was, payee: "Obi's brother" })
    _ = story.obi.send(Server.expenses.revise(seen_by(story.obi, story.cement), change))
    accept(story.ada, story.cement)
    tab = ngozi_the_member().open_tab("/expenses/{story.cement}")
    expect tab.has_text(css(".history"), "Okafor & Sons")
    expect tab.has_text(css(".history"), "Obi's brother")
  })
}

// These take their records apart, so a new field won't compile until it's listed.
fn words_in_transfer(sent: Transfer) -> List<Text> {
  Transfer { sent_on, dollars, naira, note } = sent
  ["Jan {sent_on.day}, 2027", money.dollars(dollars), money.naira(naira), note]
}

fn words_in_purchase(bought: Purchase) -> List<Text> {
  Purchase { paid_on, naira, description, payee, category } = bought
  ["Jan {paid_on.day}, 2027", money.naira(naira), description, payee, category.title]
}

// Expects each line on the history's screen, oldest first, to have all of its words.
fn expect_told(reader: TestClient, lines: [List<Text>]) {
  shown = reader.open_tab("/history").texts(css(".history li")).reversed()
  expect shown.size == lines.size
  for i, words in lines {
    expect words.filter(word => not shown[i].contains(word)) == []
  }
}

test "each line about a remittance shows all of it, before and after" with scenarios, test_tabs {
  set_time_limit(2m)
  play(() => {
    ada = ada_the_treasurer()
    was = Transfer { ..transfer("2027-01-04", 1_000, 1_500_000), note: "Picnic levy" }
    figures = each(was, Transfer { ..was, dollars: 990 }, transfer("2027-01-05", 7, 9_000))
    now = Transfer { ..figures, note: each("Harvest", "") }
    id = ada.send(Server.remittances.record(was))
    _ = ada.send(Server.remittances.correct(id, Edit.of(was, now), "Typo"))
    ada.send(Server.remittances.remove(Seen.of(Sent { id, transfer: now }), "Twice"))
    (before, after) = (words_in_transfer(was), words_in_transfer(now))
    expect_told(ada, [["Ada", "treasurer"], before, before + after, after])
  })
}

test "each line about an expense shows all of it, as it then stood" with scenarios, test_tabs {
  play(() => {
    (ada, obi) = (ada_the_treasurer(), obi_of_the_committee())
    sent = transfer("2027-01-04", 1_000, 1_500_000)
    _ = ada.send(Server.remittances.record(sent))
    was = purchase("2027-01-10", 5_000, "Sand", "Musa", :transport)
    now = purchase("2027-01-11", 6_000, "Gravel", "Eze", :materials)
    id = hand_in(obi, was)
    ada.send(Server.review.send_back(seen_by(ada, id), "Why?"))
    _ = obi.send(Server.expenses.revise(seen_by(obi, id), Edit.of(was, now)))
    attach(obi, id, pdf(""))
    accept(ada, id)
    take_back(ada, id)
    obi.send(Server.expenses.withdraw(seen_by(obi, id)))
    stood = [was, was, now, now, now, now, now].map(words_in_purchase)
    invitations: List<List<Text>> = [["Ada", "treasurer"], ["Obi", "committee"]]
    expect_told(ada, invitations + [words_in_transfer(sent)] + stood)
  })
}
