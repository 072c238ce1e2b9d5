// Who may close the books and reopen them, what a new statement has to say, and what it then holds
// still. This works from the saved rows, and shares nothing with the ledger.
part of state

fn statement_rules(before: State, after: State, edit tx: saved_state.Tx) {
  State { project_name, union_name, remittances, expenses, statements, .. } = after
  is_treasurer = tx.role >= Role.treasurer.rank()
  is_admin = tx.role >= Role.admin.rank()

  kept_closing = tx.keeps_rule(
    "only a treasurer closes the books, in their own name and under the next number",
    statements.all_changes(before.statements, (number, was, now) => {
      (none, some(made)) = (was, now) else return true
      is_treasurer
        and is_signed_now(tx, before, made.closed)
        and number == before.statements.size() + 1
        and made.heading == Heading { number, project_name, union_name }
    }),
  )
  proved require kept_closing

  kept_statements = tx.keeps_rule(
    "a statement never changes, apart from being marked reopened",
    statements.all_changes(before.statements, (_, was, now) => is_at_most_marked(was, now)),
  )
  proved require kept_statements

  kept_reopening = tx.keeps_rule(
    "only an admin reopens, in their own name, and only the latest statement that stands",
    statements.all_changes(before.statements, (number, _, now) => {
      reopening = now?.reopened else return true
      is_admin
        and is_signed_now(tx, before, reopening.signed)
        and statement_rows.latest(before.statements) == number
    }),
  )
  proved require kept_reopening

  kept_days = tx.keeps_rule(
    "the books are only closed through an open day that's over",
    all_new_statements(before, after, figures => {
      is_open_day(before, figures.period.through)
        and figures.period.through < calendar.today(tx.now)
    }),
  )
  proved require kept_days

  kept_chain = tx.keeps_rule(
    "a statement carries on from the one before it",
    all_new_statements(before, after, figures => is_chained(before, figures)),
  )
  proved require kept_chain

  is_complete =
    all_new_statements(before, after, figures => has_just_what_was_open(before, after, figures))
  tx.guard_rule("a statement has just what was open through its day", is_complete)
  tx.guard_rule(
    "a statement's lists add up to its totals",
    all_new_statements(before, after, adds_up),
  )

  kept_closed_days = tx.keeps_rule(
    "a closed day's remittances never change",
    remittances.all_changes(before.remittances, (_, was, now) => {
      not is_on_closed_day(before, was) and not is_on_closed_day(before, now)
    }),
  )
  proved require kept_closed_days

  kept_closed_expenses = tx.keeps_rule(
    "a closed expense never changes",
    expenses.all_changes(before.expenses, (id, was, _) => {
      status_of(was) is not some(:accepted(_))
        or statement_rows.with_expense(before.statements, id) is none
    }),
  )
  proved require kept_closed_expenses
}

// Tests each statement that a change adds.
fn all_new_statements(before: State, after: State, rule: fn(Figures) -> Bool) -> Bool {
  after.statements.all_changes(before.statements, (_, was, now) => {
    (none, some(made)) = (was, now) else return true
    rule(made.figures)
  })
}

fn is_at_most_marked(was: Statement?, now: Statement?) -> Bool {
  earlier = was else return true
  later = now else return false
  earlier.reopened is none and later == Statement { ..earlier, reopened: later.reopened }
}

fn is_signed_now(tx: saved_state.Tx, books: State, signature: Signature) -> Bool {
  name: Text = books.names.get(tx.user_id) else ""
  signature == Signature { name, at: tx.now }
}

fn is_open_day(books: State, day: time.Date) -> Bool {
  statement_rows.covering(books.statements, day) is none
}

fn is_on_closed_day(books: State, row: Remittance?) -> Bool {
  row is some(remittance) and not is_open_day(books, remittance.transfer.sent_on)
}

fn is_chained(before: State, figures: Figures) -> Bool {
  previous = statement_rows.latest_figures(before.statements)
  Figures { brought_forward: brought, sent, spent, carried_forward: carried, .. } = figures
  brought == (previous?.carried_forward else Amounts {})
    and carried == brought.plus(sent).minus(spent)
}

// So none is left out, and none is counted twice.
fn has_just_what_was_open(before: State, after: State, figures: Figures) -> Bool {
  through = figures.period.through
  sent = after.remittances.all()
    .map(row => (row.key(), row.value().transfer))
    .filter(
      ((_, transfer)) => transfer.sent_on <= through and is_open_day(before, transfer.sent_on)
    )

  spent = after.expenses.all()
    .map(row => (row.key(), opened(row.value())))
    .filter(((id, expense)) => {
      expense.is_accepted()
        and expense.purchase.paid_on <= through
        and statement_rows.with_expense(before.statements, id) is none
    })

  figures.remittances.sorted_by(it => it.id[..]).map(it => (it.id, it.transfer)) == sent
    and figures.expenses.sorted_by(it => it.id[..]).map(it => (it.id, it.purchase))
      == spent.map(((id, expense)) => (id, expense.purchase))
}

// This doesn't use `Transfer.amounts`, or a slip there would change the rule too.
fn adds_up(figures: Figures) -> Bool {
  sent = figures.remittances.map(it => Amounts {
    naira: it.transfer.naira,
    dollars: it.transfer.dollars,
  })

  figures.sent == money.total(sent)
    and figures.spent == money.total(figures.expenses.map(it => it.cost))
    and figures.spent == money.total(figures.categories.map(it => it.cost))
    and figures.carried_forward == money.total(figures.remainders.map(it => it.left))
    and figures.expenses.all(it => it.cost.naira == it.purchase.naira)
}
