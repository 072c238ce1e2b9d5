// How an officer closes the books through a day, and how an admin reopens them.
import calls { Seen }
import codec
import json { Json }
import sha256
import server/backend { Now, Tx, User }
import ../share/entries { Day, Reason }
import ../share/money
import ../share/money { Naira, NairaHeld }
import ./access
import ./account
import ./books
import ./calendar
import ./history
import ./ledger { Ledger }
import ./state { State }
import ./statement_figures { draw_up, Figures }
import ./statement_rows
import ./statement_rows { Heading, Reopening, Signature, Statement }

// What an officer asked for, and a hash of the statement that they were shown. The statement itself
// could be too long to send back.
pub data Proposal { through: Day, held: NairaHeld?, fingerprint: Text }

// The expenses through the day that are still waiting. They're no part of the statement.
pub data Waiting { count: Int, naira: Naira }

pub data Preview { heading: Heading, figures: Figures, waiting: Waiting, proposal: Proposal }

export query preview(user: User, db: State, now: Now, through: Day, held: NairaHeld?) -> Preview {
  access.permit(user, :close_books)
  next = next_statement(db, user, now, through, held)
  waiting = access.expenses(db, user)
    .filter(it => it.expense.status is :waiting and it.expense.purchase.paid_on <= through)

  Preview {
    proposal: Proposal { through, held, fingerprint: next.fingerprint() },
    heading: next.heading,
    figures: next.figures,
    waiting: Waiting {
      count: waiting.size,
      naira: waiting.sum(it => Naira(it.expense.purchase.naira)),
    },
  }
}

// Returns the new statement's number.
export mutation close(user: User, edit db: State, edit tx: Tx, seen: Seen<Proposal>) -> Int {
  access.permit(user, :close_books)
  Proposal { through, held, .. } = seen.value
  next = next_statement(db, user, tx.now, through, held)
  seen.check_unchanged(
    Proposal { through, held, fingerprint: next.fingerprint() },
    message: "The statement has changed since you previewed it, so nothing was saved. Preview it again.",
  )

  Unsigned { heading, figures } = take next
  number = heading.number
  db.statements.insert(number, Statement { heading, figures, closed: signature(db, tx) })
  history.log(edit db, edit tx, statement_rows.subject(number), :closed(number, through))
  number
}

// A statement never changes and its number isn't reused, so the number is all that they need to
// have seen.
export mutation reopen(user: User, edit db: State, edit tx: Tx, number: Int, reason: Reason) {
  var statement = access.statement_to_reopen(db, user, number)
  statement.reopened = Reopening { signed: signature(db, tx), reason }
  db.statements.put(number, statement)
  history.log(edit db, edit tx, statement_rows.subject(number), :reopened(number, reason))
}

fn signature(db: State, tx: Tx) -> Signature {
  Signature { name: account.name_of(db, tx.user_id), at: tx.now }
}

data Unsigned { heading: Heading, figures: Figures }

Unsigned is Json

fn Unsigned.fingerprint(self) -> Text { codec.hex(sha256.sha256(json.encode(self))) }

// What closing through the day would make, if that can be done now.
fn next_statement(db: State, user: User, now: Moment, through: Day, held: NairaHeld?) -> Unsigned {
  claim if succeeds {
    Figures { period, brought_forward, sent, spent, carried_forward, .. } = result.figures
    period.through == through
      and through < calendar.today(now)
      and statement_rows.covering(db.statements, through) is none
      and brought_forward
        == (statement_rows.latest_figures(db.statements)?.carried_forward else money.Amounts {})
      and carried_forward == brought_forward.plus(sent).minus(spent)
      and result.heading == Heading {
        number: db.statements.size() + 1,
        project_name: db.project_name,
        union_name: db.union_name,
      }
  }

  if through >= calendar.today(now) {
    fail calls.invalid("Choose a day that's over in Nigeria.", field: "through")
  }

  calendar.check_open(db, through, "through")
  ledger = books.ledger_for(db, user)
  check_covered(ledger, through)
  previous = statement_rows.latest_figures(db.statements)
  Unsigned {
    heading: Heading {
      number: db.statements.size() + 1,
      project_name: db.project_name,
      union_name: db.union_name,
    },
    figures: draw_up(ledger, previous, through, held),
  }
}

// Or a closed expense would draw on a remittance that could still be corrected.
fn check_covered(ledger: Ledger, through: Day) {
  that_day = ledger.through(through)
  shortfall = that_day.expenses.sum(it => Naira(it.purchase.naira)) - that_day.totals().sent.naira
  if shortfall > 0 {
    fail calls.invalid(
      "The remittances through that day are {money.naira(shortfall)} short of the accepted spending through it.",
      field: "through",
    )
  }
}
