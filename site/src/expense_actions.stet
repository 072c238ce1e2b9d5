// The buttons for what this person may do to an expense.
import calls
import icons { Icon }
import router
import widgets/dialog
import widgets/toasts
import ../../src/access { Action }
import ../../src/expense_report { ExpenseReport }
import ../../src/expenses
import ../../src/review
import ./reason_dialog { ReasonDialog }
import ./typed { shown }

// If the expense has changed since it was drawn, a press only says so, and they can press again.
pub view ExpenseActions(report: ExpenseReport) {
  live decision = calls.deciding_on(report.version)
  live name = shown(report.purchase.description)
  live is_short = report.status is :waiting(outlook) and outlook.shortfall > 0
  var explaining: Action? = none

  fn accept() {
    await Server.review.accept(@decision.seen)
    toasts.show("Accepted. Members can now see it.", kind: :success)
  }

  fn withdraw() {
    if await dialog.confirm("Withdraw “{@name}”?", accept: "Withdraw it", is_destructive: true) {
      await Server.expenses.withdraw(@decision.seen)
      router.replace("/review")
    }
  }

  <div class="row">
    if report.actions.has(:accept) {
      <button
        class="accept"
        disabled={@is_short}
        aria-label="Accept {@name}"
        on.click={await accept()}
      >
        <Icon name={icons.check}/>"Accept"
      </button>
    }
    if report.actions.has(:send_back) {
      <button aria-label="Return {@name}" on.click={@explaining = :send_back}>
        <Icon name={icons.undo_2}/>"Return"
      </button>
    }
    if report.actions.has(:take_back) {
      <button aria-label="Take back {@name}" on.click={@explaining = :take_back}>
        <Icon name={icons.undo_2}/>"Take back"
      </button>
    }
    if report.actions.has(:revise) {
      <a class="button" href="/review/{report.version.id}" aria-label="Correct {@name}">
        <Icon name={icons.pencil}/>"Correct"
      </a>
    }
    if report.actions.has(:withdraw) {
      <button class="ghost" aria-label="Withdraw {@name}" on.click={await withdraw()}>
        "Withdraw"
      </button>
    }
  </div>
  if @explaining is some(:send_back) {
    <ReasonDialog
      title="Return “{@name}”?"
      verb="Return it"
      on.confirm={await Server.review.send_back(@decision.seen, value)}
      on.close={@explaining = none}
    >
      "Tell the committee what to put right. Members won't see this."
    </ReasonDialog>
  } else if @explaining is some(:take_back) {
    <ReasonDialog
      title="Take back “{@name}”?"
      verb="Take it back"
      on.confirm={await Server.review.take_back(@decision.seen, value)}
      on.close={@explaining = none}
    >
      "It leaves the books and goes back to the committee, and later expenses move up to its money. Every member can read your reason, and still open any receipt that was accepted."
    </ReasonDialog>
  }
}
