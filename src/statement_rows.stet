// The saved statements, and what they close. Nothing else records that, so once a statement is
// marked as reopened, the books behave as if it had never been made.
import json { Json }
import time
import server/store
import ./ledger { Filing }
import ./statement_figures { Figures }

// The names are those of the day that it was made.
pub data Heading { number: Int, project_name: Text, union_name: Text }

pub data Signature { name: Text, at: Moment }
pub data Reopening { signed: Signature, reason: Text }

pub data Statement {
  heading: Heading,
  figures: Figures,
  closed: Signature,
  reopened: Reopening? = none,
}

// Members are sent the whole row, so nothing that's private may go in it.
pub Statement is Json

// The expenses of the statements that stand.
pub data StatementIndexes { expense: store.Index<Text> }

pub StatementIndexes is store.Indexes<Int, Statement> {
  fn add_keys(edit self, _number: Int, statement: Statement) {
    claim every id: Text {
      @expense.has(id) == ((old @expense).has(id) or closes(statement, id))
    }

    if statement.reopened is not none { return }
    for expense in statement.figures.expenses { @expense.add(expense.id) }
  }
}

// By number, from 1.
pub type Statements = store.Table<Int, Statement, store.InMemory, StatementIndexes>

// A statement that stands.
pub data Closed { statement: Int, through: time.Date }

// Oldest first.
pub fn standing(statements: Statements) -> List<Closed> {
  claim identical(result, standing_of(statements.entries()))
  claim every closed in result { last_day(statements, closed.statement) == closed.through }
  claim every number: Int {
    if last_day(statements, number) is some(through) {
      result.has(Closed { statement: number, through })
    }
  }

  claim every closed in result { closed.statement <= result[result.size - 1].statement }

  // This doesn't copy the rows, which can be long.
  numbers = statements.all().keys()
  var found = List<Closed>()
  for at, number in numbers {
    invariant identical(found, standing_of(statements.entries()[..at]))
    invariant every closed in found {
      closed.statement <= found[found.size - 1].statement
        and at > 0
        and closed.statement <= numbers[at - 1]
    }

    (through, stands) = statements.read(
      number,
      it => (it.figures.period.through, it.reopened is none),
    ) else panic("that's one of its keys")
    if stands { found.push(Closed { statement: number, through }) }
  }

  found
}

// The latest statement that stands.
pub fn latest(statements: Statements) -> Int? {
  claim if result is some(number) { last_day(statements, number) is not none }
  claim every number: Int {
    if last_day(statements, number) is not none { result is some(found) and number <= found }
  }

  standing(statements).last()?.statement
}

pub fn latest_figures(statements: Statements) -> Figures? {
  statements.get(try latest(statements))?.figures
}

// The statement whose period has this day, or none if the day is open.
pub fn covering(statements: Statements, day: time.Date) -> Int? {
  claim (result is none) == every number: Int {
    if last_day(statements, number) is some(last) { last < day }
  }

  standing(statements).first_where(it => day <= it.through)?.statement
}

// The statement that has this expense, or none if the expense is open.
pub fn with_expense(statements: Statements, id: Str) -> Int? {
  claim (result is none) == every number: Int {
    if statements.row(number) is some(statement) { not closes(statement, id) }
  }

  statements.all_with_key(it => it.expense, id).keys().first()
}

// `closed` is what `standing` returns, so that a caller with many expenses only asks once.
pub fn filing(statements: Statements, closed: [Closed], id: Str, paid_on: time.Date) -> Filing {
  of_its_day = closed.first_where(it => paid_on <= it.through) else return Filing {}
  statement = with_expense(statements, id)
  Filing { statement, is_late: statement != of_its_day.statement }
}

// What the history files a statement's lines under.
pub fn subject(number: Int) -> Text { "{number}" }

// ## What the claims mean

spec fn standing_of(rows: [(Int, Statement)]) -> [Closed] {
  rows
    .filter(row => row.1.reopened is none)
    .map(row => Closed { statement: row.0, through: row.1.figures.period.through })
}

// None unless that statement stands.
spec fn last_day(statements: Statements, number: Int) -> time.Date? {
  statement = try statements.row(number)
  if statement.reopened is none { statement.figures.period.through } else { none }
}

spec fn closes(statement: Statement, id: Str) -> Bool {
  statement.reopened is none and any expense in statement.figures.expenses { expense.id == id }
}
