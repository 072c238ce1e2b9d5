import calls { Edit, Seen }
import test_tabs { BrowserTab, css, wait }
import server/scenarios { anonymous, kill, start }
import ./helpers {
  accept, ada_the_treasurer, ngozi_the_member, obi_of_the_committee, open_books, race, seen_by,
  tell_story, transfer,
}
import ./ledger { Sent }
import ./main { play }
import ../share/entries { Transfer }
import ../share/money { Amounts, NairaAmount }
import ./account { signed_in }
import ./books
import ./overview
import ./review

test "the treasurer records a remittance, and a member sees its rate" with scenarios, test_tabs {
  play(() => {
    (tab, members_tab) =
      (ada_the_treasurer().open_tab("/remittances"), ngozi_the_member().open_tab("/remittances"))
    expect members_tab.is_visible("No money has been sent yet.")
    expect not members_tab.is_visible("Record a remittance")

    tab.click("Record a remittance")
    tab.type("Date sent", "2027-01-04")
    tab.type("Dollars sent", "3,000")
    tab.type("Naira received", "4,600,000")
    expect tab.is_visible("That's ₦1,533.33 to the dollar.")
    tab.click("Record it")
    wait(3s)  // Another person's screen follows a moment later.
    expect members_tab.texts(css("tbody td"))
      == ["No. 1 · Jan 4, 2027", "$3,000.00", "₦4,600,000", "₦1,533.33", "", "$3,000.00 ₦4,600,000"]
  })
}

test "a remittance needs real amounts, and a date that has come" with scenarios, test_tabs {
  play(() => {
    tab = ada_the_treasurer().open_tab("/remittances/new")
    tab.type("Date sent", "2027-03-02")
    tab.type("Dollars sent", "0")
    tab.type("Naira received", "1500")
    tab.click("Record it")
    expect tab.is_visible("Enter an amount from $0.01 to $10,000,000.")
    tab.type("Dollars sent", "1")
    tab.click("Record it")
    expect tab.is_visible("That date hasn't come yet.")
    tab.type("Date sent", "1927-03-01")
    tab.click("Record it")
    expect tab.is_visible("Check the year.")
  })
}

test "only a treasurer records a remittance, and a stranger sees none" with scenarios {
  play(() => {
    recording = Server.remittances.record(transfer("2027-01-04", 1_000, 1_500_000))
    for person in [ngozi_the_member(), obi_of_the_committee()] {
      expect person.send(recording) fails e
        and e.message == "Only the treasurer can record or change a remittance."
    }

    expect anonymous().send(Server.books.remittances()) fails e and e.kind is :signed_out
  })
}

test "a remittance is recorded once, even if it's sent again after a crash" with scenarios {
  play(() => {
    ada = ada_the_treasurer()
    same_call = ada.with_header("idempotency-key", "k1")
    recording = Server.remittances.record(transfer("2027-01-04", 1_000, 1_500_000))
    id = same_call.send(recording)
    kill()
    start([])
    expect same_call.send(recording) == id
    expect ada.send(Server.books.remittances()).size == 1
  })
}

test "a correction changes the costs, and members see the old figures and the reason"
    with scenarios, test_tabs {
  play(() => {
    story = tell_story()
    desk = story.ada.open_tab("/remittances/{story.january}")
    desk.click("Correct")
    desk.type("Dollars sent", "1,050")
    desk.type("Reason for the correction", "I left out the bank's fee.")
    desk.click("Save the correction")

    tab = ngozi_the_member().open_tab("/remittances/{story.january}")
    expect tab.texts(css("tbody td:last-child")) == ["$700.00", "$350.00"]
    expect tab.texts(css(".history p")).last()
      == "Ada changed $1,000.00 sent on Jan 4, 2027 as ₦1,500,000 to $1,050.00 sent on Jan 4, 2027 as ₦1,500,000"
    expect tab.texts(css(".history q")) == ["I left out the bank's fee."]
    expect not tab.is_visible("Correct") and not tab.is_visible("Remove")
  })
}

test "what a removed remittance paid for moves to the next money" with scenarios, test_tabs {
  play(() => {
    story = tell_story()
    desk = story.ada.open_tab("/remittances/{story.january}")
    desk.click("Remove")
    desk.type("Reason", "Recorded twice.")
    desk.click("Remove it")
    expect desk.texts(css("tbody strong")) == ["$662.50", "$500.00"]
    desk.click("History")
    expect desk.texts(css(".history p"))[0]
      == "Ada removed $1,000.00 sent on Jan 4, 2027 as ₦1,500,000"
  })
}

fn january_as(naira: NairaAmount) -> Transfer { transfer("2027-01-04", 1_000, naira) }

test "a remittance can't shrink or go while accepted spending needs it" with scenarios {
  play(() => {
    story = tell_story()
    accept(story.ada, story.roof)  // This leaves ₦260,000.
    too_little = Edit.of(january_as(1_500_000), january_as(1_239_999.99))
    expect story.ada.send(Server.remittances.correct(story.january, too_little, "Typo")) fails e
      and e.message.starts_with("That would leave ₦0.01 of accepted spending with no money")
    seen = Seen.of(Sent { id: story.january, transfer: january_as(1_500_000) })
    expect story.ada.send(Server.remittances.remove(seen, "Twice")) fails e
      and e.message.starts_with("That would leave ₦1,240,000 of accepted spending")

    just_enough = Edit.of(january_as(1_500_000), january_as(1_240_000))
    _ = story.ada.send(Server.remittances.correct(story.january, just_enough, "Typo"))
    expect story.ada.send(Server.overview.get()).unexplained == Amounts { naira: 0, dollars: 0 }
  })
}

test "a remittance isn't changed by the committee, from a stale screen, or into the future"
    with scenarios {
  play(() => {
    story = tell_story()
    correction = Server.remittances.correct(
      story.january,
      Edit.of(january_as(1_500_000), january_as(1_450_000)),
      "Typo",
    )
    removal = Server.remittances.remove(
      Seen.of(Sent { id: story.january, transfer: january_as(1_500_000) }),
      "Twice",
    )
    expect story.obi.send(correction) fails e and e.kind is :forbidden
    expect story.obi.send(removal) fails e and e.kind is :forbidden

    _ = story.ada.send(correction)
    expect story.ada.send(removal) fails e and e.message.contains("changed since you saw it")
    stale = Edit.of(january_as(1_500_000), january_as(1_400_000))
    expect story.ada.send(Server.remittances.correct(story.january, stale, "Typo")) fails e
      and e.message.contains("changed")
    early = Edit.of(january_as(1_450_000), transfer("2027-04-01", 1_000, 1_450_000))
    expect story.ada.send(Server.remittances.correct(story.january, early, "Typo")) fails e
      and e.message == "That date hasn't come yet."
  })
}

test "an acceptance and a removal at once can't both use the same money" with scenarios {
  play(() => {
    (story, admin) = (tell_story(), signed_in("admin"))
    seen = Seen.of(Sent { id: story.january, transfer: january_as(1_500_000) })
    racing = [
      story.ada.new_call(Server.review.accept(seen_by(story.ada, story.roof))),
      admin.new_call(Server.remittances.remove(seen, "Twice")),
    ]

    winner = race(racing)
    left = admin.send(Server.overview.get()).unexplained.naira
    expect left == if winner == 0 { 260_000 } else { 1_760_000 }
  })
}

test "the form warns of a rate that's far from the latest" with scenarios, test_tabs {
  play(() => {
    tab = tell_story().ada.open_tab("/remittances/new")
    tab.type("Dollars sent", "1,000")
    tab.type("Naira received", "150,000")
    expect tab.is_visible(
      "That's ₦150.00 to the dollar, but the latest remittance got ₦1,400.00. Check both amounts."
    )
    tab.type("Naira received", "15,000,000")
    expect tab.has_text(css(".alert"), "Check both amounts.")
    tab.type("Naira received", "1,500,000")
    expect tab.is_visible("That's ₦1,500.00 to the dollar.")
  })
}

test "the warning begins just past a quarter from the latest rate" with scenarios, test_tabs {
  play(() => {
    tab = open_books().ada.open_tab("/remittances/new")
    tab.type("Dollars sent", "1,000")
    warning = "but the latest remittance got ₦1,500.00. Check both amounts."
    answers: [(Text, Text)] = [
      ("1,875,000", "That's ₦1,875.00 to the dollar."),
      ("1,125,000", "That's ₦1,125.00 to the dollar."),
      ("1,875,010", "That's ₦1,875.01 to the dollar, {warning}"),
      ("1,124,990", "That's ₦1,124.99 to the dollar, {warning}"),
    ]

    for (naira, answer) in answers {
      tab.type("Naira received", naira)
      expect tab.texts(css(".alert")) == [answer]
    }
  })
}

test "the committee is turned away from the form before filling it in" with scenarios, test_tabs {
  play(() => {
    tab = obi_of_the_committee().open_tab("/remittances/new")
    expect tab.texts(css("h1")) == ["Only the treasurer can record or change a remittance."]
  })
}

test "putting right a missing zero isn't warned against" with scenarios, test_tabs {
  play(() => {
    ada = tell_story().ada
    id = ada.send(Server.remittances.record(transfer("2027-02-25", 1_000, 150_000)))
    tab = ada.open_tab("/remittances/{id}/correct")
    expect tab.has_text(css(".alert"), "Check both amounts.")
    tab.type("Naira received", "1,500,000")
    expect tab.texts(css(".alert")) == ["That's ₦1,500.00 to the dollar."]
  })
}

test "a correction's rate is judged as a new remittance's would be, in books without it"
    with scenarios, test_tabs {
  set_time_limit(2m)
  play(() => {
    ada = ada_the_treasurer()
    transfers = [
      transfer("2027-01-04", 1_000, 900_000),
      transfer("2027-02-01", 1_000, 1_500_000),
      transfer("2027-02-01", 1_000, 150_000),
    ]

    (count, at) = each((1, 0), (2, 0), (2, 1), (3, 0), (3, 1), (3, 2))
    ids = transfers[..count].map(it => ada.send(Server.remittances.record(it)))
    correcting = verdicts(ada.open_tab("/remittances/{ids[at]}/correct"))
    seen = Seen.of(Sent { id: ids[at], transfer: transfers[at] })
    ada.send(Server.remittances.remove(seen, "To compare"))
    expect correcting == verdicts(ada.open_tab("/remittances/new"))
  })
}

// What the form says of a low, a middling and a high rate.
fn verdicts(form: BrowserTab) -> List<Text> {
  form.type("Dollars sent", "1,000")
  ["150,000", "900,000", "1,500,000"].flat_map(naira => {
    form.type("Naira received", naira)
    form.texts(css(".alert"))
  })
}
