// What the tests share. A scene starts on 2027-03-01, so its entries are dated before that. A few
// steps are with their own subject's tests: `play` in main.tests, `signed_in` in account.tests,
// `invited` in people.tests, `close_through` in closing.tests and `pdf` in receipts.tests.
import calls { Edit, Seen }
import tasks
import test_tabs { css }
import time
import server/scenarios { Call, TestClient }
import ../share/entries { Category, Day, Purchase, Reason, Transfer, Words }
import ../share/money { DollarAmount, NairaAmount }
import ./account { signed_in }
import ./books
import ./expense_report { Version }
import ./expenses
import ./history { Event }
import ./people { invited }
import ./project { Project }
import ./receipts { ReceiptUpload }
import ./remittances
import ./review

// ## Entries

pub fn day(text: Str) -> Day {
  Day.of(time.Date.parse(text) else panic("not a date")) else panic("too early")
}

pub fn transfer(sent_on: Str, dollars: DollarAmount, naira: NairaAmount) -> Transfer {
  Transfer { sent_on: day(sent_on), dollars, naira, note: "" }
}

pub fn purchase(
  paid_on: Str,
  naira: NairaAmount,
  description: Words,
  payee: Words = "Okafor & Sons",
  category: Category = :materials,
) -> Purchase {
  Purchase { paid_on: day(paid_on), naira, description, payee, category }
}

// ## People, and books to start from

pub fn ada_the_treasurer() -> TestClient { invited("Ada", :treasurer).0 }
pub fn obi_of_the_committee() -> TestClient { invited("Obi", :committee).0 }
pub fn ngozi_the_member() -> TestClient { invited("Ngozi").0 }

pub data Union { admin: TestClient, ada: TestClient, obi: TestClient, ngozi: TestClient }

// The admin, Ada, Obi and Ngozi, once $1,000 has been recorded.
pub fn open_books() -> Union {
  (ada, obi, ngozi) = (ada_the_treasurer(), obi_of_the_committee(), ngozi_the_member())
  _ = ada.send(Server.remittances.record(transfer("2026-01-04", 1_000, 1_500_000)))
  Union { admin: signed_in("admin"), ada, obi, ngozi }
}

pub data Story {
  ada: TestClient,
  obi: TestClient,
  january: Text,
  cement: Text,
  masons: Text,
  roof: Text,
  fuel: Text,
}

// Books that can be checked by hand. Things are entered and accepted out of their dates' order.
//   No. 1  $1,000 at 1,500   Cement ₦1,000,000 = $666.67, Masons ₦500,000 = $333.33
//   No. 2  $2,000 at 1,600   Masons ₦400,000 = $250, Haulage ₦240,000 = $150
//   No. 3  $500 at 1,400
// The roof is waiting, and the fuel has been returned.
pub fn tell_story() -> Story {
  (ada, obi) = (ada_the_treasurer(), obi_of_the_committee())
  _ = ada.send(Server.remittances.record(transfer("2027-02-01", 2_000, 3_200_000)))
  january = ada.send(Server.remittances.record(transfer("2027-01-04", 1_000, 1_500_000)))
  _ = ada.send(Server.remittances.record(transfer("2027-02-20", 500, 700_000)))

  haulage = hand_in(obi, purchase("2027-02-10", 240_000, "Haulage", "Musa", :transport))
  masons = hand_in(obi, purchase("2027-02-05", 900_000, "Masons", "Eze's crew", :labor))
  cement = hand_in(obi, purchase("2027-01-10", 1_000_000, "Cement"))
  roof = hand_in(obi, purchase("2027-02-25", 3_000_000, "Roof"))
  fuel = hand_in(obi, purchase("2027-01-02", 80_000, "Fuel", "Total", :other))
  for id in [copy haulage, copy masons, copy cement] { accept(ada, id) }
  ada.send(Server.review.send_back(seen_by(ada, fuel), "Whose car was this for?"))
  Story { ada, obi, january, cement, masons, roof, fuel }
}

// ## Steps

pub fn hand_in(person: TestClient, bought: Purchase) -> Text {
  person.send(Server.expenses.hand_in(bought, none))
}

// This takes ₦900,000 of the ₦1,500,000 that the books open with.
pub fn hand_in_cement(person: TestClient) -> Text {
  hand_in(person, purchase("2027-01-10", 900_000, "Cement"))
}

// The expense as this person would be shown it now.
pub fn seen_by(person: TestClient, id: Str) -> Seen<Version> {
  Seen.of(person.send(Server.books.expense(id)).version)
}

pub fn accept(treasurer: TestClient, id: Str) {
  treasurer.send(Server.review.accept(seen_by(treasurer, id)))
}

pub fn take_back(treasurer: TestClient, id: Str, reason: Reason = "It looks altered.") {
  treasurer.send(Server.review.take_back(seen_by(treasurer, id), reason))
}

pub fn attach(person: TestClient, id: Str, receipt: ReceiptUpload) {
  _ = person.send(Server.receipts.attach(seen_by(person, id), receipt))
}

pub fn name_project(officer: TestClient, name: Words, union: Words = "Our town union") {
  was = officer.send(Server.project.get())
  _ = officer.send(Server.project.rename(Edit.of(was, Project { name, union })))
}

// ## Reading the history
// These all go oldest first, and only read its latest page.

// Each line's author and event, as the server sends them.
pub fn events(reader: TestClient) -> List<(Text, Event)> {
  reader.send(Server.history.recent(1)).lines.map(it => (it.by, it.event)).reversed()
}

// Each line as the screen words it.
pub fn sentences(reader: TestClient) -> List<Text> {
  reader.open_tab("/history").texts(css(".history p")).reversed()
}

// The sentences that Ngozi reads after the three that `open_books` made.
pub fn Union.news(self) -> List<Text> {
  lines = sentences(@ngozi)
  expect lines.size >= 3
    and lines[..3] == [
      "Admin invited Ada as treasurer",
      "Admin invited Obi to the committee",
      "Ada recorded $1,000.00 sent on Jan 4, 2026 as ₦1,500,000",
    ]
  lines[3..].list()
}

// ## People acting at once

// Sends the requests at once, and the test is run again with their steps in other orders. Just one
// has to succeed, and none may get a server error. Returns the winner's position.
pub fn race(requests: [Call]) -> Size {
  simulate(only: [], () => {
    statuses = tasks.map_index(requests.size, i => requests[i].send().status())
    expect statuses.count(status => status < 300) == 1 and statuses.all(status => status < 500)
    statuses.find_where(status => status < 300) else panic("one succeeded")
  })
}
