// The buttons for what this person may do to an expense.
import calls
import icons { Icon }
import widgets/toasts
import ../../src/access { Action }
import ../../src/review { Version }
import ./reason_dialog { ReasonDialog }

// If the expense has changed since it was drawn, a press only says so, and they can press again.
pub view ExpenseActions(version: Version, name: Str, actions: [Action]) {
  live decision = calls.deciding_on(version)
  var is_returning = false

  <div class="row">
    if actions.has(:accept) {
      <button
        class="accept"
        aria-label="Accept {name}"
        on.click={
          await Server.review.accept(@decision.seen)
          toasts.show("Accepted. Members can now see it.", kind: :success)
        }
      >
        <Icon name={icons.check}/>"Accept"
      </button>
    }
    if actions.has(:send_back) {
      <button aria-label="Return {name}" on.click={@is_returning = true}>
        <Icon name={icons.undo_2}/>"Return"
      </button>
    }
  </div>
  if @is_returning {
    <ReasonDialog
      title="Return “{name}”?"
      verb="Return it"
      on.confirm={await Server.review.send_back(@decision.seen, value)}
      on.close={@is_returning = false}
    >
      "Tell the committee what to put right. Members won't see this."
    </ReasonDialog>
  }
}
