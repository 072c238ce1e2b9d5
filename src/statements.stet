// The statements, which every member may read.
import calls
import server/backend { User }
import ../share/money { Amounts }
import ./state { State }
import ./statement_figures { Period }
import ./statement_rows { Statement }

pub data StatementLine {
  key number: Int,
  period: Period,
  closed_by: Text,
  carried_forward: Amounts,
}

// Newest first.
export query list(_user: User, db: State) -> List<StatementLine> {
  db.statements.all().reversed().map(row => line(row.value()))
}

fn line(statement: Statement) -> StatementLine {
  StatementLine {
    number: statement.heading.number,
    period: statement.figures.period,
    closed_by: statement.closed.name,
    carried_forward: statement.figures.carried_forward,
  }
}

export query get(_user: User, db: State, number: Int) -> Statement {
  db.statements.get(number) else fail calls.not_found("There's no such statement.")
}
