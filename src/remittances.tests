import test_tabs { css }
import server/scenarios { anonymous, kill, start }
import ./helpers { ada_the_treasurer, ngozi_the_member, obi_of_the_committee, transfer }
import ./main { play }
import ./books

test "the treasurer records a remittance, and a member sees its rate" with scenarios, test_tabs {
  play(() => {
    (tab, members_tab) =
      (ada_the_treasurer().open_tab("/remittances"), ngozi_the_member().open_tab("/remittances"))
    expect members_tab.is_visible("No money has been sent yet.")
    expect not members_tab.is_visible("Record a remittance")

    tab.click("Record a remittance")
    tab.type("Date sent", "2027-01-04")
    tab.type("Dollars sent", "3,000")
    tab.type("Naira received", "4,600,000")
    expect tab.is_visible("That's ₦1,533.33 to the dollar.")
    tab.click("Record it")
    expect members_tab.texts(css("tbody td"))
      == ["No. 1 · Jan 4, 2027", "$3,000.00", "₦4,600,000", "₦1,533.33", "", "$3,000.00 ₦4,600,000"]
  })
}

test "a remittance needs real amounts, and a date that has come" with scenarios, test_tabs {
  play(() => {
    tab = ada_the_treasurer().open_tab("/remittances/new")
    tab.type("Date sent", "2027-03-02")
    tab.type("Dollars sent", "0")
    tab.type("Naira received", "1500")
    tab.click("Record it")
    expect tab.is_visible("Enter an amount from $0.01 to $10,000,000.")
    tab.type("Dollars sent", "1")
    tab.click("Record it")
    expect tab.is_visible("That date hasn't come yet.")
    tab.type("Date sent", "1927-03-01")
    tab.click("Record it")
    expect tab.is_visible("Check the year.")
  })
}

test "only a treasurer records a remittance, and a stranger sees none" with scenarios {
  play(() => {
    recording = Server.remittances.record(transfer("2027-01-04", 1_000, 1_500_000))
    for person in [ngozi_the_member(), obi_of_the_committee()] {
      expect person.send(recording) fails e
        and e.message == "Only the treasurer can record or change a remittance."
    }

    expect anonymous().send(Server.books.remittances()) fails e and e.kind is :signed_out
  })
}

test "a remittance is recorded once, even if it's sent again after a crash" with scenarios {
  play(() => {
    ada = ada_the_treasurer()
    same_call = ada.with_header("idempotency-key", "k1")
    recording = Server.remittances.record(transfer("2027-01-04", 1_000, 1_500_000))
    id = same_call.send(recording)
    kill()
    start([])
    expect same_call.send(recording) == id
    expect ada.send(Server.books.remittances()).size == 1
  })
}
