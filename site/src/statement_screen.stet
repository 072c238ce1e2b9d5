// One statement, to read or to print.
import icons { Icon }
import locale
import ../../src/closing
import ../../src/statement_rows { Signature }
import ../../src/statements
import ./layout { Shell }
import ./reason_dialog { ReasonDialog }
import ./statement_sheet { period_text, StatementSheet }
import ./typed { shown }

view StatementScreen(number: Int) at "/statements/{number}" in Shell {
  live statement = await Server.statements.get(number)
  live may_reopen = await Server.statements.may_reopen(number)
  live heading = @statement.heading
  live title: Text = if @statement.reopened is none {
    "Statement {number}"
  } else {
    "Statement {number} (reopened)"
  }

  <title>{@title}</title>
  <header class="statement">
    <hgroup>
      <h1>{@title}</h1>
      <p>"{shown(@heading.project_name)} · {shown(@heading.union_name)}"</p>
      <p>{period_text(@statement.figures.period)}</p>
      <p>"Closed {signed_text(@statement.closed)}"</p>
    </hgroup>
    <div class="row">
      if @may_reopen { <Reopen number={number}/> }
      <button on.click={Window.print()}><Icon name={icons.printer}/>"Print"</button>
    </div>
  </header>
  if @statement.reopened is some(reopening) {
    <div class="alert danger reopened">
      <div>
        <strong>"Reopened {signed_text(reopening.signed)}."</strong>
        " This statement no longer stands. It's shown as it was."
        <q>{shown(reopening.reason)}</q>
      </div>
    </div>
  }
  <StatementSheet figures={@statement.figures}/>
}

fn signed_text(signature: Signature) -> Text {
  "by {shown(signature.name)} on {locale.date_time(signature.at)}"
}

view Reopen(number: Int) {
  var is_asking = false

  <button class="ghost" on.click={@is_asking = true}>"Reopen"</button>
  if @is_asking {
    <ReasonDialog
      title="Reopen statement {number}?"
      verb="Reopen it"
      on.confirm={await Server.closing.reopen(number, value)}
      on.close={@is_asking = false}
    >
      "The books will behave as if it had never been made, so dollar costs may change. Every member can still read it, with your reason."
    </ReasonDialog>
  }
}
