// What a new statement has to say, and what it then holds still. This works from the saved rows,
// and shares nothing with the ledger.
part of state

// Tests each statement that a change adds.
fn all_new_statements(before: State, after: State, rule: fn(Figures) -> Bool) -> Bool {
  after.statements.all_changes(before.statements, (_, was, now) => {
    (none, some(made)) = (was, now) else return true
    rule(made.figures)
  })
}

fn is_at_most_marked(was: Statement?, now: Statement?) -> Bool {
  earlier = was else return true
  later = now else return false
  earlier.reopened is none and later == Statement { ..earlier, reopened: later.reopened }
}

fn is_signed_now(tx: saved_state.Tx, books: State, signature: Signature) -> Bool {
  name: Text = books.names.get(tx.user_id) else ""
  signature == Signature { name, at: tx.now }
}

fn is_open_day(books: State, day: time.Date) -> Bool {
  statement_rows.covering(books.statements, day) is none
}

fn is_on_closed_day(books: State, row: Remittance?) -> Bool {
  row is some(remittance) and not is_open_day(books, remittance.transfer.sent_on)
}

fn is_chained(before: State, figures: Figures) -> Bool {
  previous = statement_rows.latest_figures(before.statements)
  Figures { brought_forward: brought, sent, spent, carried_forward: carried, .. } = figures
  brought == (previous?.carried_forward else Amounts {})
    and carried == brought.plus(sent).minus(spent)
}

// So none is left out, and none is counted twice.
fn has_just_what_was_open(before: State, after: State, figures: Figures) -> Bool {
  through = figures.period.through
  sent = after.remittances.all()
    .map(row => (row.key(), row.value().transfer))
    .filter(
      ((_, transfer)) => transfer.sent_on <= through and is_open_day(before, transfer.sent_on)
    )

  spent = after.expenses.all()
    .map(row => (row.key(), opened(row.value())))
    .filter(((id, expense)) => {
      expense.is_accepted()
        and expense.purchase.paid_on <= through
        and statement_rows.with_expense(before.statements, id) is none
    })

  figures.remittances.sorted_by(it => it.id[..]).map(it => (it.id, it.transfer)) == sent
    and figures.expenses.sorted_by(it => it.id[..]).map(it => (it.id, it.purchase))
      == spent.map(((id, expense)) => (id, expense.purchase))
}

// This doesn't use `Transfer.amounts`, or a slip there would change the rule too.
fn adds_up(figures: Figures) -> Bool {
  sent = figures.remittances.map(it => Amounts {
    naira: it.transfer.naira,
    dollars: it.transfer.dollars,
  })

  figures.sent == money.total(sent)
    and figures.spent == money.total(figures.expenses.map(it => it.cost))
    and figures.spent == money.total(figures.categories.map(it => it.cost))
    and figures.carried_forward == money.total(figures.remainders.map(it => it.left))
    and figures.expenses.all(it => it.cost.naira == it.purchase.naira)
}
