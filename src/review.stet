// The expenses that haven't been accepted yet.
import server/backend { User }
import ../share/entries { Purchase }
import ./access
import ./account
import ./state { State }

pub data Pending { key id: Text, purchase: Purchase, entered_by: Text }

// In the order that they were paid.
export query queue(user: User, db: State) -> List<Pending> {
  access.permit(user, :follow_review)
  access.expenses(db, user).filter(it => it.expense.status is not :accepted(_)).map(it => Pending {
    id: it.id,
    purchase: it.expense.purchase,
    entered_by: account.name_of(db, it.entered_by),
  })
}
