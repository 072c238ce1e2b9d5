// What the committee does with its expenses.
import server/backend { Tx, User }
import server/private_rows { Private }
import ../share/entries { Purchase }
import ./access
import ./calendar
import ./history
import ./state { Expense, State }

export mutation hand_in(user: User, edit db: State, edit tx: Tx, purchase: Purchase) -> Text {
  access.permit(user, :hand_in)
  calendar.check_not_future(purchase.paid_on, tx.now, "paid_on")
  id = tx.new_id()
  db.expenses.insert(id, Private(user.id, Expense { purchase }))
  history.log(edit db, edit tx, id, :handed_in(purchase))
  id
}
