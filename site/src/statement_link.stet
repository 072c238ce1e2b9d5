// How the other screens point to a statement.

pub view StatementLink(number: Int) {
  <a href="/statements/{number}">"statement {number}"</a>
}

// This takes the place of the buttons that would change a remittance or an expense.
pub view ClosedIn(number: Int) {
  <p id="closed">"Closed in " <StatementLink number={number}/></p>
}
