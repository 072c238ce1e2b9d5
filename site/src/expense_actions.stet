// The buttons for what this person may do to an expense.
import calls
import icons { Icon }
import widgets/toasts
import ../../src/expense_report { ExpenseReport }
import ../../src/review
import ./reason_dialog { ReasonDialog }

// If the expense has changed since it was drawn, a press only says so, and they can press again.
pub view ExpenseActions(report: ExpenseReport) {
  live decision = calls.deciding_on(report.version)
  live name = report.purchase.description
  var is_returning = false

  <div class="row">
    if report.actions.has(:accept) {
      <button
        class="accept"
        aria-label="Accept {@name}"
        on.click={
          await Server.review.accept(@decision.seen)
          toasts.show("Accepted. Members can now see it.", kind: :success)
        }
      >
        <Icon name={icons.check}/>"Accept"
      </button>
    }
    if report.actions.has(:send_back) {
      <button aria-label="Return {@name}" on.click={@is_returning = true}>
        <Icon name={icons.undo_2}/>"Return"
      </button>
    }
  </div>
  if @is_returning {
    <ReasonDialog
      title="Return “{@name}”?"
      verb="Return it"
      on.confirm={await Server.review.send_back(@decision.seen, value)}
      on.close={@is_returning = false}
    >
      "Tell the committee what to put right. Members won't see this."
    </ReasonDialog>
  }
}
