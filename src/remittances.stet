// The money that the union has sent home.
import server/backend { Tx, User }
import ../share/entries { Transfer }
import ./access
import ./calendar
import ./state { State }

pub data Remittance { key id: Text, transfer: Transfer }

// Oldest first.
export query list(_user: User, db: State) -> List<Remittance> {
  recorded =
    db.remittances.all().map(row => Remittance { id: row.key(), transfer: row.value().transfer })
  recorded.sorted_by(it => it.transfer.sent_on)
}

export mutation record(user: User, edit db: State, edit tx: Tx, transfer: Transfer) -> Text {
  access.permit(user, :keep_remittances)
  calendar.check_not_future(transfer.sent_on, tx.now, "sent_on")
  id = tx.new_id()
  db.remittances.insert(id, state.Remittance { transfer })
  db.naira_received += transfer.naira
  id
}
