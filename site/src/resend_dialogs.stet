// Marking amounts as sent again, and recording what the fund made of them.
import calls
import time { Date }
import ../../share/funds { Details }
import ../../share/payments { Reason }
import ../../share/wording
import ../../src/resends { Payout }
import ../../src/standing { ShownPayment, Standing }
import ./details_cards { DetailsList }
import ./details_watch { details_watch }
import ./form_dialog { Buttons, FormDialog }
import ./layout { Field }

// These dialogs are drawn while they're closed too. So if something changes after the clerk has
// read it on the screen, and before they open one, their first press is stopped and they're told.

// The clerk may be paying in another window, so the form only ever shows the details that it was
// `opened_for`. That's none while it's closed, and once they can't be used, the form goes.
//
// Two more checks each stop one press, for a change that the screen has already drawn:
// - `decision` catches a recent change to the amounts that are back, or to the details.
// - `watch` catches a change to the details that `decision` would have forgotten, or taken for the
//   clerk's own. It also says when it was the details that changed, so the clerk is warned of that.
pub view ResendDialog(
  id: Text,
  current: Standing,
  watch: details_watch,
  opened_for: Details?,
  on.close,
) {
  live waiting = current.payments.filter(payment => payment.progress is :returned)
  live decision =
    calls.deciding_on(Payout { details: current.latest.details(), payments: @waiting })

  if opened_for is some(details) {
    <FormDialog title="Mark as resent" on.close={on.close()}>
      if why_unusable(details, current) is some(why) {
        <p class="alert danger" role="alert">
          "Those details can no longer be used: they've just {why}. If the money has already left, don't pay it twice."
        </p>
        <div><button on.click={on.close()}>"Back to the case"</button></div>
      } else {
        <form
          on.submit={
            is_untold = watch.is_behind
            await Server.resends.mark_resent(id, @decision.seen, watch.seen, form) catch error {
              if error.code != "changed_elsewhere" or not is_untold { fail error }
              watch.tell_of(current)
              fail calls.invalid(details_have_changed)
            }

            await on.close()
          }
        >
          <p class="muted">"Do this once you've paid to exactly these details."</p>
          <div class="card"><DetailsList details={details} can_copy={true}/></div>
          <Amounts payments={@waiting}/>
          <div class="fields">
            <Field label="Sent on" name="sent_on" type="date" value={current.today} required/>
            <Field label="Reference (optional)" name="reference" autocomplete="off"/>
          </div>
          <Buttons accept="Save as resent" on.cancel={on.close()}/>
        </form>
      }
    </FormDialog>
  }
}

const details_have_changed = "Where to send this money has changed since you saw it, so nothing was saved. Check that you paid to exactly these details. If it went to earlier ones, don't pay it twice."

fn why_unusable(details: Details, current: Standing) -> Literal? {
  :given(latest) = current.latest else return "been withdrawn"
  if latest.details != details { return "been replaced" }
  if latest.proof is :bounced { "come back" } else { none }
}

pub view AcceptedDialog(id: Text, current: Standing, is_open: Bool, on.close) {
  live decision = calls.deciding_on(with_fund(current))

  if is_open {
    <FormDialog title="The fund accepted it" on.close={on.close()}>
      <form
        on.submit={
          await Server.resends.mark_accepted(id, @decision.seen, form)
          await on.close()
        }
      >
        <Amounts payments={with_fund(current)}/>
        <Field label="Accepted on" name="accepted_on" type="date" value={current.today} required/>
        <Buttons accept="Save as accepted" on.cancel={on.close()}/>
      </form>
    </FormDialog>
  }
}

pub view BouncedDialog(id: Text, current: Standing, is_open: Bool, on.close) {
  live decision = calls.deciding_on(with_fund(current))

  if is_open {
    <FormDialog title="It came back again" on.close={on.close()}>
      <p class="muted">"The details that it was sent to can't be used after this."</p>
      <form
        on.submit={
          await Server.resends.mark_bounced(id, @decision.seen, form)
          await on.close()
        }
      >
        <Amounts payments={with_fund(current)}/>
        <BounceFields today={current.today}/>
        <Buttons accept="Save as returned" on.cancel={on.close()}/>
      </form>
    </FormDialog>
  }
}

pub fn with_fund(current: Standing) -> List<ShownPayment> {
  current.payments.filter(payment => payment.progress is :with_fund(_))
}

view Amounts(payments: List<ShownPayment>) {
  <fieldset name="ticked">
    <legend>"Which amounts?"</legend>
    if payments.is_empty() {
      <p class="muted">"Someone else has just dealt with them all."</p>
    }
    for payment in payments {
      <label>
        <input type="checkbox" name="ticked" value={payment.id} checked/>
        {wording.payment(payment.last_return.terms)}
        if payment.progress is :with_fund(sending) { ", sent to {sending.details.summary()}" }
      </label>
    }
  </fieldset>
}

pub view BounceFields(today: Date) {
  <div class="fields">
    <Field label="Came back on" name="bounce.returned_on" type="date" value={today} required/>
    <div>
      <label>
        "Why"
        <select name="bounce.reason" required>
          <option value="">"Choose a reason"</option>
          for reason in Reason.all { <option value={reason.name}>{reason.label}</option> }
        </select>
      </label>
    </div>
  </div>
  <Field
    label="What the fund said (optional)"
    name="bounce.message"
    hint="The employee sees this too."
    autocomplete="off"
  />
}
