// The history, told in sentences.
import avatar { Avatar }
import icons { Icon }
import locale
import ../../share/entries { Purchase, Transfer }
import ../../share/money
import ../../share/roles { Role }
import ../../src/history { AccountChange, Event, Line }
import ./typed { shown }

pub view HistoryList(lines: [Line], has_links: Bool = false) {
  <ul class="list history">
    for line in lines { <HistoryLine line={line} has_link={has_links}/> }
  </ul>
}

view HistoryLine(line: Line, has_link: Bool) {
  live told = tell(line.event)

  <li>
    <Avatar name={line.by}/>
    <div>
      <p>
        <strong>{shown(line.by)}</strong> " {@told.verb} "
        if has_link and line.subject is some(id) {
          <a href="/{@told.section}/{id}">{@told.what}</a>
        } else {
          "{@told.what}"
        }
      </p>
      if not @told.detail.is_empty() { <small class="detail">{@told.detail}</small> }
      if @told.reason is some(reason) { <q>{shown(reason)}</q> }
      if line.receipt_of is some(id) {
        <a class="kept-receipt" href="/receipts/{id}/{line.id}" rel="external">
          <Icon name={icons.paperclip}/>"Open the receipt that had been accepted"
        </a>
      }
      <small>{locale.date_time(line.at)}</small>
    </div>
  </li>
}

// `section` is the part of the site that has the thing's own page.
data Told { verb: Text, what: Text, detail: Text, section: Text, reason: Text? }

fn tell(event: Event) -> Told {
  match event {
    :recorded(transfer) => of_transfer("recorded", transfer)
    :corrected(was, now, reason) => of_correction(was, now, reason)
    :removed(transfer, reason) => of_transfer("removed", transfer, reason: reason)
    :handed_in(purchase) => of_purchase("handed in", purchase)
    :revised(purchase) => of_purchase("corrected and handed in", purchase)
    :receipt_attached(purchase) => of_purchase("attached a receipt to", purchase)
    :withdrawn(purchase) => of_purchase("withdrew", purchase)
    :returned(purchase, reason) => of_purchase("returned", purchase, reason: reason)
    :accepted(purchase) => of_purchase("accepted", purchase)
    :taken_back(purchase, reason) =>
      of_purchase("took back the acceptance of", purchase, reason: reason)
    :account(name, change) => of_account(shown(name), change)
    :closed(number, through) =>
      of_statement("closed the books through {locale.date(through)}, in", number)
    :reopened(number, reason) => of_statement("reopened", number, reason: reason)
  }
}

fn of_statement(verb: Str, number: Int, reason: Text? = none) -> Told {
  Told { verb, what: "statement {number}", detail: "", section: "statements", reason }
}

fn of_account(name: Str, change: AccountChange) -> Told {
  (verb, what): (Text, Text) = match change {
    :invited(role) => ("invited", "{name} {invited_as(role)}")
    :role_changed(was, now) => ("changed the role of", "{name} from {was.title()} to {now.title()}")
    :renamed(was, role) => ("renamed", "{shown(was)} to {name}, who is still {role_phrase(role)}")
    :name_corrected(was) => ("changed a name", "from {shown(was)} to {name}")
    :invitation_canceled => ("canceled the invitation of", name)
    :disabled => ("disabled", name)
    :enabled => ("enabled", name)
  }

  Told { verb, what, detail: "", section: "people", reason: none }
}

table invited_as(role: Role) -> Str {
  :member    => "as a member"
  :committee => "to the committee"
  :treasurer => "as treasurer"
  :admin     => "as admin"
}

table role_phrase(role: Role) -> Str {
  :member    => "a member"
  :committee => "on the committee"
  :treasurer => "a treasurer"
  :admin     => "an admin"
}

fn of_transfer(verb: Str, transfer: Transfer, reason: Text? = none) -> Told {
  detail: Text = if transfer.note.is_blank() { "" } else { "Note: {note_text(transfer)}" }
  Told { verb, what: transfer_text(transfer), detail, section: "remittances", reason }
}

fn of_correction(was: Transfer, now: Transfer, reason: Text) -> Told {
  is_note_only = transfer_text(was) == transfer_text(now)
  verb: Text = if is_note_only { "changed the note on" } else { "changed {transfer_text(was)} to" }
  told = of_transfer(verb, now, reason: reason)
  if was.note == now.note { return told }
  Told { ..told, detail: "Note: was {note_text(was)}, now {note_text(now)}" }
}

fn note_text(transfer: Transfer) -> Text {
  if transfer.note.is_blank() { "empty" } else { "“{shown(transfer.note)}”" }
}

fn transfer_text(transfer: Transfer) -> Text {
  "{money.dollars(transfer.dollars)} sent on {locale.date(transfer.sent_on)} as {money.naira(transfer.naira)}"
}

fn of_purchase(verb: Str, purchase: Purchase, reason: Text? = none) -> Told {
  what = "{shown(purchase.description)}, {money.naira(purchase.naira)} paid on {locale.date(purchase.paid_on)}"
  detail = "Paid to {shown(purchase.payee)} · {purchase.category.title}"
  Told { verb, what, detail, section: "expenses", reason }
}
