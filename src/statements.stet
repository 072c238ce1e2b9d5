// The statements, which every member may read.
import server/backend { User }
import ../share/money { Amounts }
import ./access
import ./state { State }
import ./statement_figures { Period }
import ./statement_rows { Statement }

pub data StatementLine {
  key number: Int,
  period: Period,
  closed_by: Text,
  carried_forward: Amounts,
  is_reopened: Bool,
}

// Newest first.
export query list(_user: User, db: State) -> List<StatementLine> {
  db.statements.all().reversed().map(row => line(row.value()))
}

fn line(statement: Statement) -> StatementLine {
  StatementLine {
    number: statement.heading.number,
    period: statement.figures.period,
    closed_by: statement.closed.name,
    carried_forward: statement.figures.carried_forward,
    is_reopened: statement.reopened is not none,
  }
}

export query get(_user: User, db: State, number: Int) -> Statement { access.statement(db, number) }

export query may_reopen(user: User, db: State, number: Int) -> Bool {
  access.may_reopen(db, user, number)
}
