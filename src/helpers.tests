// What the tests share. A scene starts on 2027-03-01, so its entries are dated before that.
import calls { Seen }
import time
import server/scenarios { TestClient }
import ../share/entries { Category, Day, Purchase, Transfer, Words }
import ../share/money { DollarAmount, NairaAmount }
import ./people { invited }
import ./review { Version }

pub fn day(text: Str) -> Day {
  Day.of(time.Date.parse(text) else panic("not a date")) else panic("too early")
}

pub fn transfer(sent_on: Str, dollars: DollarAmount, naira: NairaAmount) -> Transfer {
  Transfer { sent_on: day(sent_on), dollars, naira, note: "" }
}

pub fn purchase(
  paid_on: Str,
  naira: NairaAmount,
  description: Words,
  payee: Words = "Okafor & Sons",
  category: Category = :materials,
) -> Purchase {
  Purchase { paid_on: day(paid_on), naira, description, payee, category }
}

// Ada is the treasurer, Obi is on the committee, and Ngozi is a member.
pub fn ada_the_treasurer() -> TestClient { invited("Ada", :treasurer).0 }
pub fn obi_of_the_committee() -> TestClient { invited("Obi", :committee).0 }
pub fn ngozi_the_member() -> TestClient { invited("Ngozi").0 }

// The expense as this person's Review screen has it now.
pub fn seen_by(person: TestClient, id: Str) -> Seen<Version> {
  pending = person.send(Server.review.queue()).pending.first_where(it => it.version.id == id)
  Seen.of(pending?.version else panic("that expense isn't in review"))
}

pub fn accept(treasurer: TestClient, id: Str) {
  treasurer.send(Server.review.accept(seen_by(treasurer, id)))
}
