// Sends the server random requests, fair and unfair, beside a plain model that's written from
// NOTES.md. Each has to succeed just when the model says so, and the books have to agree after it.
import calls { Edit, Seen }
import random
import random { Rng }
import server/scenarios { TestClient, kill, start }
import ../share/entries { Purchase, Transfer }
import ../share/money { Naira, Usd }
import ./account { signed_in }
import ./books
import ./expense_report { Version }
import ./expenses
import ./helpers { ada_the_treasurer, ngozi_the_member, obi_of_the_committee, purchase, transfer }
import ./history
import ./history { Event }
import ./ledger { Part, Sent }
import ./main { play }
import ./overview
import ./receipts { pdf }
import ./remittances
import ./review

table Person | title: Str | may_hand_in: Bool | may_decide: Bool {
  ngozi      | "Ngozi"    | false             | false
  obi        | "Obi"      | true              | false
  ada        | "Ada"      | true              | true
  admin      | "Admin"    | true              | true
}

type Stage = waiting | returned | accepted

type Move =
  | record
  | correct
  | remove
  | hand_in
  | revise
  | attach
  | withdraw
  | accept
  | send_back
  | take_back

data Bill {
  id: Text,
  owner: Person,
  purchase: Purchase,
  receipt: Text? = none,  // The words in it
  stage: Stage = :waiting,
  revision: Int = 1,
}

data Line { by: Text, event: Event, is_public: Bool, receipt: Text? }

// Each list is in the order entered.
data Model { sent: List<Sent> = [], bills: List<Bill> = [], lines: List<Line> = [] }

fn Model.kobo_left(self) -> Int {
  spent = @bills.filter(it => it.stage is :accepted).sum(it => it.purchase.naira.units)
  @sent.sum(it => it.transfer.naira.units) - spent
}

fn Model.log(edit self, who: Person, event: Event, is_public: Bool = true, receipt: Text? = none) {
  @lines.push(Line { by: who.title, event, is_public, receipt })
}

// A remittance's id, and the kobo and the cents that it paid.
type Share = (Text, Int, Int)

// Lays all the kobo out in a row, and hands them to the accepted expenses, and to `extra`, one at a
// time. Each costs what it adds to its remittance's rounded running total.
fn Model.costs(self, extra: Str = "") -> List<(Text, List<Share>)> {
  var row = List<(Text, Int)>(), costs = List<(Text, List<Share>)>(), next = 0
  for sent in @sent.sorted_by(it => it.transfer.sent_on) {
    (cents, kobo) = (sent.transfer.dollars.units, sent.transfer.naira.units)
    running = List.filled_by(kobo + 1, gone => (2 * cents * gone + kobo) / (2 * kobo))
    for gone in 0..kobo { row.push((sent.id, running[gone + 1] - running[gone])) }
  }

  for bill in @bills.sorted_by(it => it.purchase.paid_on) {
    if bill.stage is not :accepted and bill.id != extra { continue }
    var shares = List<Share>()
    for _ in 0..bill.purchase.naira.units {
      (source, cents) = row[next]
      if shares.last()?.0 != source { shares.push((source, 0, 0)) }
      edit share = shares[shares.size - 1]
      share.1 += 1
      share.2 += cents
      next += 1
    }

    costs.push((bill.id, shares))
  }

  costs
}

// With few days and small amounts, dates often tie and the money often runs out.
fn any_transfer(edit rng: Rng) -> Transfer {
  transfer(
    "2027-01-0{1 + rng.below(3)}",
    Usd.units(1 + rng.below(40)),
    Naira.units(1 + rng.below(7)),
  )
}

fn any_purchase(edit rng: Rng) -> Purchase {
  purchase("2027-01-0{1 + rng.below(3)}", Naira.units(1 + rng.below(6)), "Sand")
}

// Expects the call to succeed if it's fair, and otherwise to be refused for a reason.
pub fn attempt(is_fair: Bool, call: fn() fails calls.CallError) -> Bool {
  if is_fair {
    call() catch refusal { panic("a fair request was refused: {refusal.message}") }
  } else {
    expect call() fails e and e.kind is :forbidden | :not_found | :invalid
  }

  is_fair
}

fn Model.keep_remittances(edit self, edit rng: Rng, move: Move, who: Person, client: TestClient) {
  now = any_transfer(edit rng)
  if move is :record or @sent.is_empty() {
    var id = ""
    if not attempt(who.may_decide, () => { id = client.send(Server.remittances.record(now)) }) {
      return
    }

    @sent.push(Sent { id, transfer: now })
    return @log(who, :recorded(now))
  }

  at = rng.below(@sent.size)
  Sent { id, transfer: was } = copy @sent[at]
  left_without_it = @kobo_left() - was.naira.units
  if move is :remove {
    call = Server.remittances.remove(Seen.of(Sent { id, transfer: was }), "Why")
    if not attempt(who.may_decide and left_without_it >= 0, () => client.send(call)) { return }
    @sent.remove(at)
    @log(who, :removed(was, "Why"))
  } else {
    call = Server.remittances.correct(id, Edit.of(was, now), "Why")
    is_fair = who.may_decide and left_without_it + now.naira.units >= 0
    if not attempt(is_fair, () => { _ = client.send(call) }) or now == was { return }
    @sent[at].transfer = now
    @log(who, :corrected(was, now, "Why"))
  }
}

fn Model.hand_in(edit self, edit rng: Rng, who: Person, client: TestClient) {
  bought = any_purchase(edit rng)
  receipt: Text? = if rng.chance(0.5) { "Receipt {@lines.size}" } else { none }
  var id = ""
  if not attempt(who.may_hand_in, () => {
    id = client.send(Server.expenses.hand_in(bought, receipt.map(words => pdf(words))))
  }) {
    return
  }

  @bills.push(Bill { id, owner: who, purchase: bought, receipt })
  @log(who, :handed_in(bought), is_public: false)
}

fn Model.put_right(
  edit self,
  edit rng: Rng,
  move: Move,
  at: Size,
  who: Person,
  client: TestClient,
) {
  bill = copy @bills[at]
  (seen, is_current) = glance_at(edit rng, bill)
  may_change = who == bill.owner and bill.stage is not :accepted and is_current
  var bought = copy bill.purchase, receipt = copy bill.receipt
  if move is :withdraw {
    if not attempt(may_change, () => client.send(Server.expenses.withdraw(seen))) { return }
    @bills.remove(at)
    return @log(who, :withdrawn(bought), is_public: false)
  } else if move is :attach {
    words: Text = "Receipt {@lines.size}"
    receipt = words
    call = Server.receipts.attach(seen, pdf(words))
    if not attempt(may_change, () => { _ = client.send(call) }) { return }

    @log(who, :receipt_attached(bought), is_public: false)
  } else {
    if rng.chance(0.7) { bought = any_purchase(edit rng) }
    call = Server.expenses.revise(seen, Edit.of(bill.purchase, bought))
    if not attempt(may_change, () => { _ = client.send(call) }) { return }
    if bought == bill.purchase and bill.stage is :waiting { return }
    @log(who, :revised(bought), is_public: false)
  }

  @bills[at] = Bill {
    ..bill,
    purchase: bought,
    receipt,
    stage: :waiting,
    revision: bill.revision + 1,
  }
}

fn Model.decide(edit self, edit rng: Rng, move: Move, at: Size, who: Person, client: TestClient) {
  bill = copy @bills[at]
  (seen, is_current) = glance_at(edit rng, bill)
  may_decide = who.may_decide and is_current
  may_review = may_decide and who != bill.owner and bill.stage is :waiting
  if move is :accept {
    is_fair = may_review and bill.purchase.naira.units <= @kobo_left()
    if not attempt(is_fair, () => client.send(Server.review.accept(seen))) { return }
    @log(who, :accepted(bill.purchase))
  } else if move is :send_back {
    if not attempt(may_review, () => client.send(Server.review.send_back(seen, "Why"))) { return }
    @log(who, :returned(bill.purchase, "Why"), is_public: false)
  } else {
    is_fair = may_decide and bill.stage is :accepted
    if not attempt(is_fair, () => client.send(Server.review.take_back(seen, "Why"))) { return }
    @log(who, :taken_back(bill.purchase, "Why"), receipt: bill.receipt)
  }

  stage: Stage = if move is :accept { :accepted } else { :returned }
  @bills[at] = Bill { ..bill, stage, revision: bill.revision + 1 }
}

// Now and then, it's from a screen that's out of date.
fn glance_at(edit rng: Rng, bill: Bill) -> (Seen<Version>, Bool) {
  is_current = rng.chance(0.85)
  revision = if is_current { bill.revision } else { bill.revision - 1 }
  (Seen.of(Version { id: bill.id, revision }), is_current)
}

// Most moves are made by someone likely, so that the books get somewhere.
fn Model.make_a_move(edit self, edit rng: Rng, clients: [TestClient]) {
  extra: [Move] = [:hand_in, :hand_in, :accept, :accept, :accept, :accept, :record]
  move = rng.choice(Move.all + extra) else panic("there are moves")
  at = rng.below(max(@bills.size, 1))
  likely = match move {
    :hand_in => Person.obi
    :revise | :attach | :withdraw => @bills.get(at)?.owner else :obi
    else => :ada
  }

  who = if rng.chance(0.6) { likely } else { Person.all[rng.below(Person.all.size)] }
  client = clients[Int(who)]
  match move {
    :record | :correct | :remove => @keep_remittances(edit rng, move, who, client)
    _ if move is :hand_in or @bills.is_empty() => @hand_in(edit rng, who, client)
    :revise | :attach | :withdraw => @put_right(edit rng, move, at, who, client)
    else => @decide(edit rng, move, at, who, client)
  }
}

fn shares_in(parts: [Part]) -> List<Share> {
  parts.map(it => (it.remittance_id, it.amounts.naira.units, it.amounts.dollars.units))
}

fn Model.check_figures(self, member: TestClient) {
  costs = @costs()
  expect member.send(Server.books.spending()).map(it => (it.id, shares_in(it.parts))) == costs

  summary = member.send(Server.overview.get())
  expect summary.unexplained.naira.units == @kobo_left()
  expect summary.remittances.map(it => Sent { id: it.id, transfer: it.transfer })
    == @sent.sorted_by(it => it.transfer.sent_on)
  for line in summary.remittances {
    paid = costs.flat_map(it => it.1).filter(share => share.0 == line.id)
    expect line.unexplained.naira.units == line.transfer.naira.units - paid.sum(it => it.1)
    expect line.unexplained.dollars.units == line.transfer.dollars.units - paid.sum(it => it.2)
  }
}

// What a waiting expense would cost has to be what it does cost, once it's accepted.
fn Model.check_queue(self, committee: TestClient) {
  queue = committee.send(Server.review.queue(1))
  by_date = @bills.sorted_by(it => it.purchase.paid_on)
  waiting = by_date.filter(it => it.stage is :waiting)
  expect queue.naira_waiting.units == waiting.sum(it => it.purchase.naira.units)
  expect queue.waiting.size == min(waiting.size, 40)
  pending = queue.waiting + queue.returned
  bills = waiting[..queue.waiting.size].list() + by_date.filter(it => it.stage is :returned)
  expect pending.map(it => (it.version, it.purchase, it.entered_by)) == bills.map(
    it => (Version { id: it.id, revision: it.revision }, it.purchase, Text(it.owner.title))
  )
  for i, bill in bills {
    expect (pending[i].standing is :waiting(_)) == (bill.stage is :waiting)
    :waiting(outlook) = pending[i].standing else continue
    expect outlook.shortfall.units == max(bill.purchase.naira.units - @kobo_left(), 0)
    if outlook.shortfall > 0 { continue }
    afterward = Map.of(@costs(extra: bill.id), it => it)
    expect shares_in(pending[i].parts) == afterward[bill.id]
    expect outlook.costs_changed
      == @costs().count(((id, shares)) => shares.sum(it => it.2) != afterward[id].sum(it => it.2))
  }
}

fn Model.check_history(self, who: Person, client: TestClient) {
  newest_first = @lines.filter(it => it.is_public or who.may_hand_in).reversed()
  expect client.send(Server.history.recent(1)).lines.map(it => (it.by, it.event))
    == newest_first[..min(newest_first.size, 40)].map(it => (it.by, it.event))
}

// Tries each expense's address, and each line's, even those that only the committee was shown.
fn Model.check_receipts(self, member: TestClient, committee: TestClient) {
  for bill in @bills {
    expect_receipt(
      member,
      "/receipts/{bill.id}",
      if bill.stage is :accepted { bill.receipt } else { none },
    )
  }

  for i, line in committee.send(Server.history.recent(1)).lines {
    kept = @lines[@lines.size - 1 - i].receipt
    expect (line.receipt_of is none) == (kept is none)
    id = line.receipt_of else line.subject else continue
    expect_receipt(member, "/receipts/{id}/{line.id}", kept)
  }
}

fn expect_receipt(member: TestClient, address: Str, words: Text?) {
  reply = member.get(address)
  if words is some(it) {
    expect reply.bytes() == pdf(it).bytes
  } else {
    expect reply.status() == 404
  }
}

test "the server agrees with a plain model of the books" (seed: u32) with scenarios {
  set_time_limit(5m)
  play(() => {
    clients = [ngozi_the_member(), obi_of_the_committee(), ada_the_treasurer(), signed_in("admin")]
    var rng = random.new(seed), model = Model {}
    model.log(:admin, :account("Obi", :invited(:committee)))
    model.log(:admin, :account("Ada", :invited(:treasurer)))
    for step in 0..60 {
      model.make_a_move(edit rng, clients)
      if step == 40 {
        kill()
        start([])
      }

      model.check_figures(clients[Int(Person.ngozi)])
      model.check_queue(clients[Int(Person.obi)])
      reader = Person.all[step % Person.all.size]
      model.check_history(reader, clients[Int(reader)])
      if step % 20 == 19 {
        model.check_receipts(clients[Int(Person.ngozi)], clients[Int(Person.obi)])
      }
    }
  })
}
