// Sends the server random requests, fair and unfair, beside a plain model that's written from
// NOTES.md. Each has to succeed just when the model says so, and the books have to agree after it.
import calls { Edit, Seen }
import random
import random { Rng }
import time
import server/scenarios { TestClient, kill, start }
import ../share/entries { Purchase, Transfer }
import ../share/money { Amounts, Naira, NairaHeld, Usd }
import ./account { signed_in }
import ./books
import ./closing { previewed, unpreviewed }
import ./expense_report { Version }
import ./expenses
import ./helpers {
  ada_the_treasurer, day, ngozi_the_member, obi_of_the_committee, purchase, transfer,
}
import ./history
import ./history { Event }
import ./ledger { Filing, Part, Sent }
import ./main { play }
import ./overview
import ./receipts { pdf }
import ./remittances
import ./review
import ./statement_figures { Figures, Finding }
import ./statement_rows { Statement }
import ./statements

table Person | title: Str | may_hand_in: Bool | may_decide: Bool {
  ngozi      | "Ngozi"    | false             | false
  obi        | "Obi"      | true              | false
  ada        | "Ada"      | true              | true
  admin      | "Admin"    | true              | true
}

type Stage = waiting | returned | accepted

type Move =
  | record
  | correct
  | remove
  | hand_in
  | revise
  | attach
  | withdraw
  | accept
  | send_back
  | take_back
  | close
  | reopen

data Bill {
  id: Text,
  owner: Person,
  purchase: Purchase,
  receipt: Text? = none,  // The words in it
  stage: Stage = :waiting,
  revision: Int = 1,
}

data Line { by: Text, event: Event, is_public: Bool, receipt: Text? }

// A statement that stands, with its expenses' ids.
data Closing { number: Int, through: time.Date, bills: List<Text> }

// Each list is in the order entered. `made` has each statement as it was first read.
data Model {
  sent: List<Sent> = [],
  bills: List<Bill> = [],
  lines: List<Line> = [],
  standing: List<Closing> = [],
  made: List<Statement> = [],
}

fn Model.is_closed(self, date: time.Date) -> Bool { @standing.any(it => date <= it.through) }

fn Model.filing(self, bill: Bill) -> Filing {
  var is_late = false
  for closing in @standing {
    if closing.bills.has(bill.id) { return Filing { statement: closing.number, is_late } }
    if bill.purchase.paid_on <= closing.through { is_late = true }
  }

  Filing { statement: none, is_late }
}

fn Model.in_drawing_order(self) -> List<Bill> {
  by_date = @bills.sorted_by(it => it.purchase.paid_on)
  @standing.flat_map(closing => by_date.filter(it => closing.bills.has(it.id)))
    + by_date.filter(it => @filing(it).statement is none)
}

fn Model.kobo_left(self) -> Int {
  spent = @bills.filter(it => it.stage is :accepted).sum(it => it.purchase.naira.units)
  @sent.sum(it => it.transfer.naira.units) - spent
}

fn Model.log(edit self, who: Person, event: Event, is_public: Bool = true, receipt: Text? = none) {
  @lines.push(Line { by: who.title, event, is_public, receipt })
}

// A remittance's id, and the kobo and the cents that it paid.
type Share = (Text, Int, Int)

// Lays all the kobo out in a row, each with its remittance's id and its cents. It costs what it
// adds to that remittance's rounded running total.
fn Model.kobo_in_a_row(self) -> List<(Text, Int)> {
  var row = List<(Text, Int)>()
  for sent in @sent.sorted_by(it => it.transfer.sent_on) {
    (cents, kobo) = (sent.transfer.dollars.units, sent.transfer.naira.units)
    running = List.filled_by(kobo + 1, gone => (2 * cents * gone + kobo) / (2 * kobo))
    for gone in 0..kobo { row.push((sent.id, running[gone + 1] - running[gone])) }
  }

  row
}

// Hands the kobo to the accepted expenses, and to `extra`, one at a time.
fn Model.costs(self, extra: Str = "") -> List<(Text, List<Share>)> {
  row = @kobo_in_a_row()
  var costs = List<(Text, List<Share>)>(), next = 0
  for bill in @in_drawing_order() {
    if bill.stage is not :accepted and bill.id != extra { continue }
    var shares = List<Share>()
    for _ in 0..bill.purchase.naira.units {
      (source, cents) = row[next]
      if shares.last()?.0 != source { shares.push((source, 0, 0)) }
      edit share = shares[shares.size - 1]
      share.1 += 1
      share.2 += cents
      next += 1
    }

    costs.push((bill.id, shares))
  }

  costs
}

// With few days and small amounts, dates often tie and the money often runs out. The 4th is never
// closed.
fn any_transfer(edit rng: Rng) -> Transfer {
  transfer(
    "2027-01-0{1 + rng.below(4)}",
    Usd.units(1 + rng.below(40)),
    Naira.units(1 + rng.below(7)),
  )
}

fn any_purchase(edit rng: Rng) -> Purchase {
  purchase("2027-01-0{1 + rng.below(4)}", Naira.units(1 + rng.below(6)), "Sand")
}

// Expects the call to succeed if it's fair, and otherwise to be refused for a reason.
pub fn attempt(is_fair: Bool, call: fn() fails calls.CallError) -> Bool {
  if is_fair {
    call() catch refusal { panic("a fair request was refused: {refusal.message}") }
  } else {
    expect call() fails e and e.kind is :forbidden | :not_found | :invalid
  }

  is_fair
}

fn Model.keep_remittances(edit self, edit rng: Rng, move: Move, who: Person, client: TestClient) {
  now = any_transfer(edit rng)
  if move is :record or @sent.is_empty() {
    var id = ""
    is_fair = who.may_decide and not @is_closed(now.sent_on)
    if not attempt(is_fair, () => { id = client.send(Server.remittances.record(now)) }) { return }

    @sent.push(Sent { id, transfer: now })
    return @log(who, :recorded(now))
  }

  at = rng.below(@sent.size)
  Sent { id, transfer: was } = copy @sent[at]
  left_without_it = @kobo_left() - was.naira.units
  may_change = who.may_decide and not @is_closed(was.sent_on)
  if move is :remove {
    call = Server.remittances.remove(Seen.of(Sent { id, transfer: was }), "Why")
    if not attempt(may_change and left_without_it >= 0, () => client.send(call)) { return }
    @sent.remove(at)
    @log(who, :removed(was, "Why"))
  } else {
    call = Server.remittances.correct(id, Edit.of(was, now), "Why")
    is_fair = may_change and not @is_closed(now.sent_on) and left_without_it + now.naira.units >= 0
    if not attempt(is_fair, () => { _ = client.send(call) }) or now == was { return }
    @sent[at].transfer = now
    @log(who, :corrected(was, now, "Why"))
  }
}

fn Model.hand_in(edit self, edit rng: Rng, who: Person, client: TestClient) {
  bought = any_purchase(edit rng)
  receipt: Text? = if rng.chance(0.5) { "Receipt {@lines.size}" } else { none }
  var id = ""
  if not attempt(who.may_hand_in, () => {
    id = client.send(Server.expenses.hand_in(bought, receipt.map(words => pdf(words))))
  }) {
    return
  }

  @bills.push(Bill { id, owner: who, purchase: bought, receipt })
  @log(who, :handed_in(bought), is_public: false)
}

fn Model.put_right(
  edit self,
  edit rng: Rng,
  move: Move,
  at: Size,
  who: Person,
  client: TestClient,
) {
  bill = copy @bills[at]
  (seen, is_current) = glance_at(edit rng, bill)
  may_change = who == bill.owner and bill.stage is not :accepted and is_current
  var bought = copy bill.purchase, receipt = copy bill.receipt
  if move is :withdraw {
    if not attempt(may_change, () => client.send(Server.expenses.withdraw(seen))) { return }
    @bills.remove(at)
    return @log(who, :withdrawn(bought), is_public: false)
  } else if move is :attach {
    words: Text = "Receipt {@lines.size}"
    receipt = words
    call = Server.receipts.attach(seen, pdf(words))
    if not attempt(may_change, () => { _ = client.send(call) }) { return }

    @log(who, :receipt_attached(bought), is_public: false)
  } else {
    if rng.chance(0.7) { bought = any_purchase(edit rng) }
    call = Server.expenses.revise(seen, Edit.of(bill.purchase, bought))
    if not attempt(may_change, () => { _ = client.send(call) }) { return }
    if bought == bill.purchase and bill.stage is :waiting { return }
    @log(who, :revised(bought), is_public: false)
  }

  @bills[at] = Bill {
    ..bill,
    purchase: bought,
    receipt,
    stage: :waiting,
    revision: bill.revision + 1,
  }
}

fn Model.decide(edit self, edit rng: Rng, move: Move, at: Size, who: Person, client: TestClient) {
  bill = copy @bills[at]
  (seen, is_current) = glance_at(edit rng, bill)
  may_decide = who.may_decide and is_current
  may_review = may_decide and who != bill.owner and bill.stage is :waiting
  if move is :accept {
    is_fair = may_review and bill.purchase.naira.units <= @kobo_left()
    if not attempt(is_fair, () => client.send(Server.review.accept(seen))) { return }
    @log(who, :accepted(bill.purchase))
  } else if move is :send_back {
    if not attempt(may_review, () => client.send(Server.review.send_back(seen, "Why"))) { return }
    @log(who, :returned(bill.purchase, "Why"), is_public: false)
  } else {
    is_fair = may_decide and bill.stage is :accepted and @filing(bill).statement is none
    if not attempt(is_fair, () => client.send(Server.review.take_back(seen, "Why"))) { return }
    @log(who, :taken_back(bill.purchase, "Why"), receipt: bill.receipt)
  }

  stage: Stage = if move is :accept { :accepted } else { :returned }
  @bills[at] = Bill { ..bill, stage, revision: bill.revision + 1 }
}

fn Model.close(edit self, edit rng: Rng, who: Person, client: TestClient) {
  date: Text = "2027-01-0{1 + rng.below(3)}"
  held: NairaHeld? = if rng.chance(0.8) { NairaHeld(Naira.units(rng.below(5))) } else { none }
  through = day(date)
  bills = @in_drawing_order().filter(it => it.stage is :accepted and it.purchase.paid_on <= through)
  received = @sent.filter(it => it.transfer.sent_on <= through).sum(it => it.transfer.naira.units)
  spent = bills.sum(it => it.purchase.naira.units)
  is_fair = who.may_decide and not @is_closed(through) and spent <= received
  var seen = unpreviewed(date)
  _ = attempt(is_fair, () => { seen = previewed(client, date, held) })
  if not attempt(is_fair, () => { _ = client.send(Server.closing.close(seen)) }) { return }

  (number, old_costs) = (@made.size + 1, @costs())
  statement = client.send(Server.statements.get(number))
  fresh = @sent.filter(it => it.transfer.sent_on <= through and not @is_closed(it.transfer.sent_on))
  expect statement.figures.remittances.map(it => it.id)
    == fresh.sorted_by(it => it.transfer.sent_on).map(it => it.id)
  check_what_is_left(statement.figures, @kobo_in_a_row()[spent..received], held)

  open = bills.filter(it => @filing(it).statement is none)
  @standing.push(Closing { number, through, bills: open.map(it => it.id) })
  @made.push(statement)
  @log(who, :closed(number, through))
  expect @costs() == old_costs
}

fn worth(kobo: [(Text, Int)]) -> Amounts {
  Amounts { naira: Naira.units(kobo.size), dollars: Usd.units(kobo.sum(it => it.1)) }
}

fn check_what_is_left(figures: Figures, kobo: [(Text, Int)], held: NairaHeld?) {
  expect figures.carried_forward == worth(kobo)
  expect figures.remainders.sum(it => it.left.naira.units) == kobo.size
  for remainder in figures.remainders {
    expect remainder.left.naira > 0
      and remainder.left == worth(kobo.filter(it => it.0 == remainder.id))
  }

  expect figures.count?.held == held
  missing = kobo.size - (held?.units else return)
  expect figures.count?.finding
    == if missing > 0 {
      Finding.not_accounted_for(worth(kobo[..missing]))
    } else if missing < 0 {
      :surplus(Naira.units(-missing))
    } else {
      :all_accounted_for
    }
}

fn Model.reopen(edit self, edit rng: Rng, who: Person, client: TestClient) {
  latest = @standing.last()?.number
  number = if latest is some(it) and rng.chance(0.6) { it } else { rng.below(@made.size + 2) }
  call = Server.closing.reopen(number, "Why")
  if not attempt(who is :admin and number == latest, () => client.send(call)) { return }
  _ = @standing.pop()
  @log(who, :reopened(number, "Why"))
}

// Now and then, it's from a screen that's out of date.
fn glance_at(edit rng: Rng, bill: Bill) -> (Seen<Version>, Bool) {
  is_current = rng.chance(0.85)
  revision = if is_current { bill.revision } else { bill.revision - 1 }
  (Seen.of(Version { id: bill.id, revision }), is_current)
}

// Most moves are made by someone likely, so that the books get somewhere.
fn Model.make_a_move(edit self, edit rng: Rng, clients: [TestClient]) {
  extra: [Move] = [:hand_in, :hand_in, :accept, :accept, :accept, :accept, :record, :close]
  move = rng.choice(Move.all + extra) else panic("there are moves")
  at = rng.below(max(@bills.size, 1))
  likely = match move {
    :hand_in => Person.obi
    :revise | :attach | :withdraw => @bills.get(at)?.owner else :obi
    :reopen => :admin
    else => :ada
  }

  who = if rng.chance(0.6) { likely } else { Person.all[rng.below(Person.all.size)] }
  client = clients[Int(who)]
  match move {
    :record | :correct | :remove => @keep_remittances(edit rng, move, who, client)
    :close => @close(edit rng, who, client)
    :reopen => @reopen(edit rng, who, client)
    _ if move is :hand_in or @bills.is_empty() => @hand_in(edit rng, who, client)
    :revise | :attach | :withdraw => @put_right(edit rng, move, at, who, client)
    else => @decide(edit rng, move, at, who, client)
  }
}

fn shares_in(parts: [Part]) -> List<Share> {
  parts.map(it => (it.remittance_id, it.amounts.naira.units, it.amounts.dollars.units))
}

fn Model.check_figures(self, member: TestClient) {
  costs = @costs()
  expect member.send(Server.books.spending()).map(it => (it.id, shares_in(it.parts))) == costs

  summary = member.send(Server.overview.get())
  expect summary.unexplained.naira.units == @kobo_left()
  expect summary.remittances.map(it => Sent { id: it.id, transfer: it.transfer })
    == @sent.sorted_by(it => it.transfer.sent_on)
  for line in summary.remittances {
    paid = costs.flat_map(it => it.1).filter(share => share.0 == line.id)
    expect line.unexplained.naira.units == line.transfer.naira.units - paid.sum(it => it.1)
    expect line.unexplained.dollars.units == line.transfer.dollars.units - paid.sum(it => it.2)
  }
}

// Each statement is as it was made. Those that stand chain, and have the figures that the books do.
fn Model.check_statements(self, member: TestClient) {
  for first_read in @made {
    now = member.send(Server.statements.get(first_read.heading.number))
    expect Statement { ..now, reopened: none } == first_read
    expect (now.reopened is none) == @standing.any(it => it.number == now.heading.number)
  }

  (summary, spending) = (member.send(Server.overview.get()), member.send(Server.books.spending()))
  expect summary.closed?.through == @standing.last()?.through
  expect spending.map(it => it.filing)
    == @in_drawing_order().filter(it => it.stage is :accepted).map(it => @filing(it))

  standing = @standing.map(it => @made[it.number - 1].figures)
  var carried = Amounts {}
  for i, figures in standing {
    expect figures.brought_forward == carried
      and figures.expenses.map(it => it.id) == @standing[i].bills
    carried = figures.carried_forward
  }

  (sent, spent) = (standing.flat_map(it => it.remittances), standing.flat_map(it => it.expenses))
  expect sent.map(it => (it.number, it.transfer))
    == summary.remittances[..sent.size].map(it => (it.number, it.transfer))
  expect spent.map(it => (it.purchase, it.cost, it.is_late))
    == spending[..spent.size].map(it => (it.purchase, it.cost(), it.filing.is_late))
}

// What a waiting expense would cost has to be what it does cost, once it's accepted.
fn Model.check_queue(self, committee: TestClient) {
  queue = committee.send(Server.review.queue(1))
  by_date = @bills.sorted_by(it => it.purchase.paid_on)
  waiting = by_date.filter(it => it.stage is :waiting)
  expect queue.naira_waiting.units == waiting.sum(it => it.purchase.naira.units)
  expect queue.waiting.size == min(waiting.size, 40)
  pending = queue.waiting + queue.returned
  bills = waiting[..queue.waiting.size].list() + by_date.filter(it => it.stage is :returned)
  expect pending.map(it => (it.version, it.purchase, it.entered_by)) == bills.map(
    it => (Version { id: it.id, revision: it.revision }, it.purchase, Text(it.owner.title))
  )
  for i, bill in bills {
    expect (pending[i].status is :waiting(_)) == (bill.stage is :waiting)
    expect pending[i].filing == @filing(bill)
    :waiting(outlook) = pending[i].status else continue
    expect outlook.shortfall.units == max(bill.purchase.naira.units - @kobo_left(), 0)
    if outlook.shortfall > 0 { continue }
    afterward = Map.of(@costs(extra: bill.id), it => it)
    expect shares_in(pending[i].parts) == afterward[bill.id]
    expect outlook.costs_changed
      == @costs().count(((id, shares)) => shares.sum(it => it.2) != afterward[id].sum(it => it.2))
  }
}

fn Model.check_history(self, who: Person, client: TestClient) {
  newest_first = @lines.filter(it => it.is_public or who.may_hand_in).reversed()
  expect client.send(Server.history.recent(1)).lines.map(it => (it.by, it.event))
    == newest_first[..min(newest_first.size, 40)].map(it => (it.by, it.event))
}

// Tries each expense's address, and each line's, even those that only the committee was shown.
fn Model.check_receipts(self, member: TestClient, committee: TestClient) {
  for bill in @bills {
    expect_receipt(
      member,
      "/receipts/{bill.id}",
      if bill.stage is :accepted { bill.receipt } else { none },
    )
  }

  for i, line in committee.send(Server.history.recent(1)).lines {
    kept = @lines[@lines.size - 1 - i].receipt
    expect (line.receipt_of is none) == (kept is none)
    id = line.receipt_of else line.subject else continue
    expect_receipt(member, "/receipts/{id}/{line.id}", kept)
  }
}

fn expect_receipt(member: TestClient, address: Str, words: Text?) {
  reply = member.get(address)
  if words is some(it) {
    expect reply.bytes() == pdf(it).bytes
  } else {
    expect reply.status() == 404
  }
}

test "the server agrees with a plain model of the books" (seed: u32) with scenarios {
  set_time_limit(5m)
  play(() => {
    clients = [ngozi_the_member(), obi_of_the_committee(), ada_the_treasurer(), signed_in("admin")]
    var rng = random.new(seed), model = Model {}
    model.log(:admin, :account("Obi", :invited(:committee)))
    model.log(:admin, :account("Ada", :invited(:treasurer)))
    for step in 0..80 {
      model.make_a_move(edit rng, clients)
      if step == 40 {
        kill()
        start([])
      }

      model.check_figures(clients[Int(Person.ngozi)])
      model.check_statements(clients[Int(Person.ngozi)])
      model.check_queue(clients[Int(Person.obi)])
      reader = Person.all[step % Person.all.size]
      model.check_history(reader, clients[Int(reader)])
      if step % 20 == 19 {
        model.check_receipts(clients[Int(Person.ngozi)], clients[Int(Person.obi)])
      }
    }
  })
}
