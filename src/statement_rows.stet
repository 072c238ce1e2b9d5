// The saved statements, and what they close. Nothing else records that, so once a statement is
// marked as reopened, the books behave as if it had never been made.
import json { Json }
import time
import server/store
import ./ledger { Filing }
import ./statement_figures { Figures }

// The names are those of the day that it was made.
pub data Heading { number: Int, project_name: Text, union_name: Text }

pub data Signature { name: Text, at: Moment }
pub data Reopening { signed: Signature, reason: Text }

pub data Statement {
  heading: Heading,
  figures: Figures,
  closed: Signature,
  reopened: Reopening? = none,
}

// Members are sent the whole row, so nothing that's private may go in it.
pub Statement is Json

// These only have the statements that stand.
pub data StatementIndexes { through: store.Index<time.Date>, expense: store.Index<Text> }

pub StatementIndexes is store.Indexes<Int, Statement> {
  fn add_keys(edit self, _number: Int, statement: Statement) {
    if statement.reopened is not none { return }
    @through.add(statement.figures.period.through)
    for expense in statement.figures.expenses { @expense.add(expense.id) }
  }
}

// By number, from 1.
pub type Statements = store.Table<Int, Statement, store.InMemory, StatementIndexes>

// The latest statement that stands.
pub fn latest(statements: Statements) -> Int? {
  statements.all_by(it => it.through).reversed().limit(1).keys().first()
}

pub fn latest_figures(statements: Statements) -> Figures? {
  statements.get(try latest(statements))?.figures
}

// The statement whose period has this day, or none if the day is open.
pub fn covering(statements: Statements, day: time.Date) -> Int? {
  statements.all_by(it => it.through).from(day).limit(1).keys().first()
}

// The statement that has this expense, or none if the expense is open.
pub fn with_expense(statements: Statements, id: Str) -> Int? {
  statements.all_with_key(it => it.expense, id).keys().first()
}

pub fn filing(statements: Statements, id: Str, paid_on: time.Date) -> Filing {
  of_its_day = covering(statements, paid_on) else return Filing {}
  statement = with_expense(statements, id)
  Filing { statement, is_late: statement != of_its_day }
}

// What the history files a statement's lines under.
pub fn subject(number: Int) -> Text { "{number}" }
