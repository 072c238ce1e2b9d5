// How the treasurer keeps the list of the money sent home.
import calls { Edit, Seen }
import server/backend { Tx, User }
import ../share/entries { Reason, Transfer }
import ../share/money
import ../share/money { Naira }
import ./access
import ./books { RemittanceReport }
import ./calendar
import ./history
import ./ledger { Sent }
import ./state { Remittance, State }

export mutation record(user: User, edit db: State, edit tx: Tx, transfer: Transfer) -> Text {
  access.permit(user, :keep_remittances)
  calendar.check_not_future(transfer.sent_on, tx.now, "sent_on")
  calendar.check_open(db, transfer.sent_on, "sent_on")
  id = tx.new_id()
  db.remittances.insert(id, Remittance { transfer })
  db.naira_received += transfer.naira
  history.log(edit db, edit tx, id, :recorded(transfer))
  id
}

// The correction form awaits this, so it's refused for the same reasons that saving would be.
export query to_correct(user: User, db: State, id: Text) -> RemittanceReport {
  _ = access.transfer_to_change(db, user, id)
  books.remittance(user, db, id)
}

// This can change what accepted expenses cost, so every member can read the reason.
export mutation correct(
  user: User,
  edit db: State,
  edit tx: Tx,
  id: Text,
  change: Edit<Transfer>,
  reason: Reason,
) -> Transfer {
  was = access.transfer_to_change(db, user, id)
  now = change.over(was)
  if now == was { return now }

  calendar.check_not_future(now.sent_on, tx.now, "sent_on")
  calendar.check_open(db, now.sent_on, "sent_on")
  check_can_spare(db, was.naira - now.naira)
  db.remittances.put(id, Remittance { transfer: now })
  db.naira_received += now.naira - was.naira
  history.log(edit db, edit tx, id, :corrected(was, now, reason))
  now
}

// For one that was recorded twice, or never arrived.
export mutation remove(user: User, edit db: State, edit tx: Tx, seen: Seen<Sent>, reason: Reason) {
  id = seen.value.id
  transfer = access.transfer_to_change(db, user, id)
  seen.check_unchanged(Sent { id, transfer })
  check_can_spare(db, transfer.naira)
  db.remittances.remove(id)
  db.naira_received -= transfer.naira
  history.log(edit db, edit tx, id, :removed(transfer, reason))
}

fn check_can_spare(db: State, naira: Naira) {
  shortfall = naira - db.naira_left()
  if shortfall > 0 {
    fail calls.invalid(
      "That would leave {money.naira(shortfall)} of accepted spending with no money behind it. Record the missing money, or take back an acceptance first."
    )
  }
}
