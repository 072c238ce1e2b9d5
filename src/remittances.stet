// How the treasurer keeps the list of the money sent home.
import server/backend { Tx, User }
import ../share/entries { Transfer }
import ./access
import ./calendar
import ./history
import ./state { Remittance, State }

export mutation record(user: User, edit db: State, edit tx: Tx, transfer: Transfer) -> Text {
  access.permit(user, :keep_remittances)
  calendar.check_not_future(transfer.sent_on, tx.now, "sent_on")
  id = tx.new_id()
  db.remittances.insert(id, Remittance { transfer })
  db.naira_received += transfer.naira
  history.log(edit db, edit tx, id, :recorded(transfer))
  id
}
