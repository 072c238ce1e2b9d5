// Where the treasurer records a remittance, or corrects one.
import editing { Draft }
import router
import widgets/toasts
import ../../share/entries { Day, Transfer }
import ../../share/money
import ../../share/money { Naira }
import ../../src/account
import ../../src/books
import ../../src/remittances
import ./layout { Field, Shell }

view NewRemittance() at "/remittances/new" in Shell {
  live _may = await Server.account.may(:keep_remittances)
  var draft = Draft<Transfer>.blank()

  <title>"Record a remittance"</title>
  <hgroup>
    <h1>"Record a remittance"</h1>
    <p>"Wait until the money has arrived, so that you have the naira that it really got."</p>
  </hgroup>
  <form
    class="card entry"
    edits={edit @draft}
    key={1}
    on.submit={
      _ = await Server.remittances.record(form)
      form.reset()
      toasts.show("The remittance is in the books.", kind: :success)
      router.push("/remittances")
    }
  >
    <TransferFields transfer={edit @draft}/>
    <footer>
      <button type="button" on.click={router.push("/remittances")}>"Cancel"</button>
      <button class="primary">"Record it"</button>
    </footer>
  </form>
}

view CorrectRemittance(id: Text) at "/remittances/{id}/correct" in Shell {
  live report = await Server.remittances.to_correct(id)
  var draft = Draft.of(@report.line.transfer)

  <title>"Correct a remittance"</title>
  <hgroup>
    <h1>"Correct remittance {@report.line.number}"</h1>
    <p>"Every cost is worked out again, and members can see the old figures and your reason."</p>
  </hgroup>
  <form
    class="card entry"
    edits={edit @draft}
    key={id}
    on.submit={
      await Server.remittances.correct(id, form)
      router.push("/remittances/{id}")
    }
  >
    <TransferFields transfer={edit @draft} correcting={id}/>
    <Field label="Reason for the correction" name="reason" required/>
    <footer>
      <button type="button" on.click={router.push("/remittances/{id}")}>"Cancel"</button>
      <button class="primary">"Save the correction"</button>
    </footer>
  </form>
}

view TransferFields(edit transfer: Draft<Transfer>, correcting: Text? = none) {
  <Field label="Date sent" type="date" value={edit @transfer.sent_on} required/>
  <div class="columns">
    <Field label="Dollars sent" inputmode="decimal" value={edit @transfer.dollars} required/>
    <Field label="Naira received" inputmode="decimal" value={edit @transfer.naira} required/>
  </div>
  <div role="status">
    if @transfer.dollars.value() is some(sent) and @transfer.naira.value() is some(received) {
      <RateCheck rate={money.rate(sent, received)} correcting={correcting}/>
    } else {
      <p class="alert">"Count any fees in the dollars, so that the rate is the true one."</p>
    }
  </div>
  <Field label="Note" placeholder="Zenith Bank wire, picnic levy" value={edit @transfer.note}/>
}

// A missing zero shows up as a rate that's far from the last one. The naira has really moved that
// far, so this only warns.
view RateCheck(rate: Naira, correcting: Text?) {
  live recorded = Server.books.remittances()
  live others = @recorded?.filter(line => line.id != correcting)
  live latest = @others?.last().map(line => line.transfer.rate())

  if @latest is some(usual) and (rate - usual).abs() * 4 > usual {
    <p class="alert warning">
      "That's {money.rate_text(rate)} to the dollar, but the latest remittance got {money.rate_text(usual)}. Check both amounts."
    </p>
  } else {
    <p class="alert success">"That's {money.rate_text(rate)} to the dollar."</p>
  }
}
