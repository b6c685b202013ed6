// Marking amounts as sent again, and recording what the fund made of them.
import calls
import time { Date }
import ../../share/payments { Reason }
import ../../share/wording
import ../../src/resends { Payout }
import ../../src/standing { ShownCorrection, ShownPayment, Standing }
import ./details_cards { DetailsList }
import ./form_dialog { Buttons, FormDialog }
import ./layout { Field }

// This is drawn while it's closed too. So if the details change after the clerk has copied them
// from the screen, and before they open it, their first press is stopped and they're told.
pub view ResendDialog(
  id: Text,
  current: Standing,
  correction: ShownCorrection,
  is_open: Bool,
  on.close,
) {
  live waiting = current.payments.filter(payment => payment.progress is :returned)
  live decision = calls.deciding_on(Payout { details: correction.details, payments: @waiting })

  if is_open {
    <FormDialog title="Mark as resent" on.close={on.close()}>
      <WhileUsable correction={correction} on.close={on.close()}>
        <form
          on.submit={
            await Server.resends.mark_resent(id, @decision.seen, form)
            await on.close()
          }
        >
          <p class="muted">"Do this once you've paid to exactly these details."</p>
          <div class="card"><DetailsList details={correction.details} can_copy={true}/></div>
          <Amounts payments={@waiting}/>
          <div class="fields">
            <Field label="Sent on" name="sent_on" type="date" value={current.today} required/>
            <Field label="Reference (optional)" name="reference" autocomplete="off"/>
          </div>
          <Buttons accept="Save as resent" on.cancel={on.close()}/>
        </form>
      </WhileUsable>
    </FormDialog>
  }
}

// The clerk may be paying in another window, so new details are never slipped into an open form.
view WhileUsable(correction: ShownCorrection, children: view(), on.close) {
  var opened_with = correction.details

  if correction.details == @opened_with and correction.proof is not :bounced {
    children()
  } else {
    <Unusable
      why={if correction.details == @opened_with { "come back" } else { "been replaced" }}
      on.close={on.close()}
    />
  }
}

pub view Unusable(why: Str, on.close) {
  <p class="alert danger" role="alert">
    "Those details can no longer be used: they've just {why}. If the money has already left, don't pay it twice."
  </p>
  <div><button on.click={on.close()}>"Back to the case"</button></div>
}

pub view AcceptedDialog(id: Text, current: Standing, on.close) {
  live decision = calls.deciding_on(with_fund(current))

  <FormDialog title="The fund accepted it" on.close={on.close()}>
    <form
      on.submit={
        await Server.resends.mark_accepted(id, @decision.seen, form)
        await on.close()
      }
    >
      <Amounts payments={with_fund(current)}/>
      <Field label="Accepted on" name="accepted_on" type="date" value={current.today} required/>
      <Buttons accept="Save as accepted" on.cancel={on.close()}/>
    </form>
  </FormDialog>
}

pub view BouncedDialog(id: Text, current: Standing, on.close) {
  live decision = calls.deciding_on(with_fund(current))

  <FormDialog title="It came back again" on.close={on.close()}>
    <p class="muted">"The details that it was sent to can't be used after this."</p>
    <form
      on.submit={
        await Server.resends.mark_bounced(id, @decision.seen, form)
        await on.close()
      }
    >
      <Amounts payments={with_fund(current)}/>
      <BounceFields today={current.today}/>
      <Buttons accept="Save as returned" on.cancel={on.close()}/>
    </form>
  </FormDialog>
}

pub fn with_fund(current: Standing) -> List<ShownPayment> {
  current.payments.filter(payment => payment.progress is :with_fund(_))
}

view Amounts(payments: List<ShownPayment>) {
  <fieldset name="ticked">
    <legend>"Which amounts?"</legend>
    if payments.is_empty() {
      <p class="muted">"Someone else has just dealt with them all."</p>
    }
    for payment in payments {
      <label>
        <input type="checkbox" name="ticked" value={payment.id} checked/>
        {wording.payment(payment.last_return.terms)}
        if payment.progress is :with_fund(sending) { ", sent to {sending.details.summary()}" }
      </label>
    }
  </fieldset>
}

pub view BounceFields(today: Date) {
  <div class="fields">
    <Field label="Came back on" name="bounce.returned_on" type="date" value={today} required/>
    <div>
      <label>
        "Why"
        <select name="bounce.reason" required>
          <option value="">"Choose a reason"</option>
          for reason in Reason.all { <option value={reason.name}>{reason.label}</option> }
        </select>
      </label>
    </div>
  </div>
  <Field
    label="What the fund said (optional)"
    name="bounce.message"
    hint="The employee sees this too."
    autocomplete="off"
  />
}
