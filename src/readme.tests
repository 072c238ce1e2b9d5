// Follows the example in README.md, with its words and figures. Change the two together.
import test_tabs { BrowserTab, css, open_tab }
import server/scenarios { Checkpoint, checkpoint }
import ./account { mailed_code, sign_in_by_form }
import ./main { play }

fn invite_by_form(tab: BrowserTab, name: Str, role: Str) {
  tab.click("Invite someone")
  tab.type("Their name", name)
  tab.type("Their email", "{name.lower_ascii()}@example.com")
  tab.type("Their role", role)
  tab.click("Invite")
}

fn follow_link(tab: BrowserTab, login: Str, since: Checkpoint) {
  tab.visit("/reset#{mailed_code(login, since)}")
  tab.type("Password", "a-long-password")
  tab.click("Set password")
  tab.click("Sign in with it")
  sign_in_by_form(tab, login, "a-long-password")
}

fn record_by_form(tab: BrowserTab, sent_on: Str, dollars: Str, naira: Str) {
  tab.click("Record a remittance")
  tab.type("Date sent", sent_on)
  tab.type("Dollars sent", dollars)
  tab.type("Naira received", naira)
  tab.click("Record it")
}

test "the example in README.md runs as it's shown" with scenarios, test_tabs {
  play(() => {
    (tab, since) = (open_tab("/"), checkpoint())
    sign_in_by_form(tab, "admin", "a-password")
    tab.click("People")
    invite_by_form(tab, "Ada", "treasurer")
    invite_by_form(tab, "Obi", "committee")
    invite_by_form(tab, "Ngozi", "member")

    follow_link(tab, "ada", since)
    tab.click("Remittances")
    record_by_form(tab, "2026-01-04", "1,000", "1,500,000")
    record_by_form(tab, "2026-02-01", "2,000", "3,200,000")

    follow_link(tab, "obi", since)
    tab.click("Hand in an expense")
    tab.type("What it was for", "Cement")
    tab.type("Amount in naira", "1,900,000")
    tab.type("Date paid", "2026-02-05")
    tab.type("Paid to", "Okafor & Sons")
    tab.type("Category", "materials")
    tab.click("Hand it in")

    tab.click("Your account")
    tab.click("Sign out")
    sign_in_by_form(tab, "ada", "a-long-password")
    tab.click("Review")
    expect tab.is_visible("$1,250.00 from No. 1 + No. 2")
    tab.click("Accept Cement")

    follow_link(tab, "ngozi", since)
    tab.click("Spending")
    tab.click("Cement")
    expect tab.texts(css(".stats > div > *"))[2..4] == ["True cost", "$1,250.00"]
    expect tab.texts(css("tbody td")) == [
      "No. 1 · Jan 4, 2026", "₦1,500,000", "₦1,500.00", "$1,000.00",
      "No. 2 · Feb 1, 2026", "₦400,000", "₦1,600.00", "$250.00",
    ]

    tab.click("Remittances")
    expect tab.texts(css("tbody td:last-child")) == ["All explained", "$1,750.00 ₦2,800,000"]
  })
}
