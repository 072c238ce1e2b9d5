import calls { Edit }
import test_tabs { css, wait }
import server/scenarios { TestClient }
import ./expenses
import ./helpers {
  accept, hand_in, hand_in_cement, ngozi_the_member, open_books, purchase, race, seen_by,
  tell_story, transfer, Union,
}
import ./main { play }
import ./remittances

fn naira_left(person: TestClient) -> Naira { person.send(Server.review.queue(1)).naira_left }

test "the treasurer accepts one expense, and returns another with a reason"
    with scenarios, test_tabs {
  play(() => {
    Union { ada, obi, .. } = open_books()
    _ = hand_in_cement(obi)
    _ = hand_in(obi, purchase("2027-01-08", 250_000, "Sand"))
    (desk, tab) = (ada.open_tab("/review"), obi.open_tab("/review"))
    expect desk.texts(css("#waiting h3")) == ["Sand", "Cement"]
    expect desk.texts(css(".stats dd")) == ["₦1,150,000", "₦0", "₦1,500,000"]
    expect not tab.is_visible("Accept Cement") and not tab.is_visible("Return Cement")

    desk.click("Accept Cement")
    desk.click("Return Sand")
    desk.type("Reason", " ")
    desk.click("Return it")
    expect desk.is_visible("Say why, in up to 500 characters.")
    desk.type("Reason", "How many trips?")
    desk.click("Return it")
    wait(3s)  // Another person's screen follows a moment later.
    expect tab.texts(css("#returned .alert")) == ["Returned: How many trips?"]
    expect tab.texts(css(".stats dd")) == ["₦0", "₦250,000", "₦600,000"]
  })
}

test "nobody accepts an expense that they entered, but another officer can"
    with scenarios, test_tabs {
  play(() => {
    Union { admin, ada, obi, .. } = open_books()
    _ = hand_in_cement(obi)
    (officer, other) = each((ada, admin), (admin, ada))
    id = hand_in(officer, purchase("2027-01-11", 50_000, "Permit"))
    tab = officer.open_tab("/review")
    expect not tab.is_visible("Accept Permit")
    expect tab.texts(css(".alert"))
      == ["You entered this, so another treasurer or an admin has to accept it."]
    expect accept(officer, id) fails e
      and e.message == "You entered this, so someone else has to accept it."
    accept(other, id)
    expect naira_left(other) == 1_450_000
  })
}

test "nobody returns an expense that they entered" with scenarios {
  play(() => {
    ada = open_books().ada
    id = hand_in(ada, purchase("2026-02-01", 50_000, "Permit"))
    expect ada.send(Server.review.send_back(seen_by(ada, id), "Too dear")) fails e
      and e.message == "You entered this, so you can correct it yourself."
    expect ada.send(Server.history.of_one(id)).size == 1
  })
}

test "neither the committee nor a member can accept or return" with scenarios {
  play(() => {
    Union { ada, obi, ngozi, .. } = open_books()
    seen = seen_by(ada, hand_in(ada, purchase("2027-01-11", 5, "Permit")))
    refusal = "Only the treasurer can accept or return an expense."
    for person in [obi, ngozi] {
      expect person.send(Server.review.accept(seen)) fails e and e.message == refusal
      expect person.send(Server.review.send_back(seen, "No")) fails e and e.message == refusal
    }
  })
}

test "the last kobo can be spent, but not one more" with scenarios {
  play(() => {
    Union { ada, obi, .. } = open_books()
    cement = hand_in_cement(obi)
    accept(ada, cement)
    too_much = hand_in(obi, purchase("2027-01-11", 600_000.01, "Rods"))
    expect accept(ada, too_much) fails e and e.message.starts_with("Only ₦600,000 is left")
    accept(ada, hand_in(obi, purchase("2027-01-11", 600_000, "Blocks")))
    expect naira_left(ada) == 0

    _ = ada.send(Server.remittances.record(transfer("2027-02-01", 500, 800_000)))
    accept(ada, too_much)
    expect naira_left(ada) == 199_999.99
  })
}

test "a second decision is told of the first" with scenarios {
  play(() => {
    Union { admin, ada, obi, .. } = open_books()
    seen = seen_by(ada, hand_in_cement(obi))
    if each(true, false) {
      ada.send(Server.review.accept(seen))
      refusal = "This expense has already been accepted."
      expect admin.send(Server.review.accept(seen)) fails e and e.message == refusal
      expect admin.send(Server.review.send_back(seen, "No")) fails e and e.message == refusal
    } else {
      ada.send(Server.review.send_back(seen, "No"))
      expect admin.send(Server.review.accept(seen)) fails e
        and e.message == "This expense has already been returned."
    }
  })
}

test "two officers who accept at once can't spend the same money" with scenarios {
  play(() => {
    Union { admin, ada, obi, .. } = open_books()
    cement = hand_in_cement(obi)
    rods = hand_in(obi, purchase("2027-01-11", 900_000, "Rods"))
    _ = race([
      ada.new_call(Server.review.accept(seen_by(ada, cement))),
      admin.new_call(Server.review.accept(seen_by(ada, rods))),
    ])
    expect naira_left(ada) == 600_000
  })
}

test "of an acceptance and a correction at once, only one is saved" with scenarios {
  play(() => {
    Union { ada, obi, .. } = open_books()
    cement = hand_in_cement(obi)
    dearer = Edit.of(
      purchase("2027-01-10", 900_000, "Cement"),
      purchase("2027-01-10", 1_400_000, "Cement"),
    )
    racing = [
      ada.new_call(Server.review.accept(seen_by(ada, cement))),
      obi.new_call(Server.expenses.revise(seen_by(obi, cement), dearer)),
    ]

    winner = race(racing)
    saved = ada.send(Server.books.expense(cement))
    expect (saved.status is :accepted(_), saved.purchase.naira, naira_left(ada))
      == if winner == 0 { (true, 900_000, 600_000) } else { (false, 1_400_000, 1_500_000) }
  })
}

test "the treasurer sees what an expense would cost, and is warned of trouble"
    with scenarios, test_tabs {
  play(() => {
    story = tell_story()
    _ = hand_in(story.obi, purchase("2027-02-10", 240_000, "Lorry"))
    _ = hand_in(story.obi, purchase("2027-02-26", 3_260_000.50, "Windows"))
    desk = story.ada.open_tab("/review")
    expect desk.texts(css("#waiting .pair small"))
      == ["$150.00 from No. 2", "$1,914.29 from No. 2 + No. 3"]
    expect desk.texts(css("#waiting .alert")) == [
      "Is this a duplicate? Another expense has the same amount and date.",
      "This is ₦0.50 more than is left. It can't be accepted until more money has arrived.",
    ]
    expect desk.is_disabled("Accept Windows") and desk.is_enabled("Accept Roof")
    desk.click("Another expense")
    expect desk.texts(css("h1")) == ["Haulage"]
  })
}

test "a late receipt takes its place by date, and moves later costs" with scenarios, test_tabs {
  play(() => {
    story = tell_story()
    survey = hand_in(story.obi, purchase("2027-01-02", 600_000, "Survey"))
    tab = story.ada.open_tab("/expenses/{survey}")
    expect tab.texts(css(".stats dd")) == ["₦600,000", "$400.00", "Waiting"]
    expect tab.texts(css(".alert")) == [
      "It comes before some accepted spending, so accepting it changes the dollar cost of 2 later expenses.",
      "This is dated before remittance 1 was sent, so someone may have given credit or paid out of pocket.",
    ]

    tab.click("Accept Survey")
    tab.click("Spending")
    expect tab.texts(css("tbody strong")) == ["$150.00", "$562.50", "$662.50", "$400.00"]
  })
}

test "taking back an acceptance frees its money, and members are told why"
    with scenarios, test_tabs {
  play(() => {
    (story, ngozi) = (tell_story(), ngozi_the_member())
    seen = seen_by(story.ada, story.cement)
    expect story.obi.send(Server.review.take_back(seen, "Mine")) fails e and e.kind is :forbidden

    desk = story.ada.open_tab("/expenses/{story.cement}")
    desk.click("Take back Cement")
    desk.type("Reason", "The chairman donated it.")
    desk.click("Take it back")
    expect naira_left(story.ada) == 4_260_000
    expect story.ada.send(Server.review.take_back(seen, "Again")) fails e
      and e.message == "This expense is no longer accepted."

    tab = ngozi.open_tab("/expenses")
    expect tab.is_visible("2 accepted expenses: ₦1,140,000, which cost $760.00")
    tab.click("History")
    expect tab.texts(css(".history q")) == ["The chairman donated it."]
    expect not tab.texts(css(".history a")).any(link => link.contains("Cement"))
  })
}

test "there's no warning for a returned twin, or for paying on the day the money was sent"
    with scenarios, test_tabs {
  play(() => {
    Union { ada, obi, .. } = open_books()
    _ = hand_in_cement(obi)
    nails = purchase("2026-01-04", 3_000, "Nails")
    ada.send(Server.review.send_back(seen_by(ada, hand_in(obi, nails)), "No receipt"))
    tab = ada.open_tab("/expenses/{hand_in(obi, nails)}")
    expect tab.texts(css(".stats > div > *"))
      == ["Paid", "₦3,000", "Would cost", "$2.00", "Status", "Waiting"]
    expect tab.count(css(".alert")) == 0
    tab.click("Accept Nails")
    expect tab.texts(css(".stats dt")) == ["Paid", "True cost", "Status"]
  })
}

test "a long queue is shown a page at a time, with the total of all of it"
    with scenarios, test_tabs {
  play(() => {
    Union { ada, obi, .. } = open_books()
    _ = hand_in_cement(obi)
    for _ in 0..40 { _ = hand_in(obi, purchase("2027-01-05", 100, "Nails")) }
    desk = ada.open_tab("/review")
    expect desk.count(css("#waiting h3")) == 40 and desk.texts(css(".stats dd"))[0] == "₦904,000"
    desk.click("Page 2")
    expect desk.texts(css("#waiting h3")) == ["Cement"]
    desk.click("Accept Cement")
    expect desk.count(css("#waiting h3")) == 40 and not desk.is_visible("Page 2")
  })
}
