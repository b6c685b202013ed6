// The menu on each payment, with which a clerk puts a mistake right.
import calls { Seen }
import editing { Draft }
import icons { Icon }
import widgets/menus
import ../../share/wording
import ../../src/mistakes
import ../../src/standing { ShownPayment, Standing }
import ./form_dialog { Buttons, FormDialog }
import ./layout { Field }

type Form = amend | take_back | strike_out

// `on.undo` follows a take-back or a strike-out, and is given the case as it was shown before that.
pub view PaymentMenu(
  id: Text,
  payment: ShownPayment,
  current: Standing,
  take_back_withdraws: Bool,
  on.undo: Standing,
) {
  live decision = calls.deciding_on(payment)
  live name = wording.payment(payment.last_return.terms)
  live step = wording.last_step(payment.progress)
  var form_open: Form? = none

  <menus.Menu class="ghost icon" aria-label="Fix a mistake in {@name}">
    view label() { <Icon name={icons.ellipsis}/> }
    if payment.progress.is_outstanding() {
      <menus.MenuItem on.click={@form_open = :amend}>"Change the amount or dates"</menus.MenuItem>
    }
    if payment.progress is :returned and payment.times_returned == 1 {
      <menus.MenuItem on.click={@form_open = :strike_out}>"Strike out"</menus.MenuItem>
    } else {
      <menus.MenuItem on.click={@form_open = :take_back}>"Take back the {@step}"</menus.MenuItem>
    }
  </menus.Menu>

  match @form_open {
    some(:amend) => <AmendDialog id={id} payment={payment} on.close={@form_open = none}/>
    some(:take_back) => <TakeBackDialog
      id={id}
      payment={payment}
      seen={@decision.seen}
      take_back_withdraws={take_back_withdraws}
      current={current}
      on.undo={await on.undo(value)}
      on.close={@form_open = none}
    />
    some(:strike_out) => <FormDialog title="Strike out this return" on.close={@form_open = none}>
      <p>
        "This is for when {@name} was recorded by mistake. It will no longer be chased, and the employee won't see it."
      </p>
      <p>
        "Any fund details that payroll has entered since it was recorded will be withdrawn too, unless money has been resent to them. Details that they replaced stay replaced."
      </p>
      <form
        on.submit={
          await Server.mistakes.strike_out(id, @decision.seen, form)
          await on.undo(current)
        }
      >
        <WhyField/>
        <Buttons accept="Strike it out" on.cancel={@form_open = none}/>
      </form>
    </FormDialog>
    none => {}
  }
}

view TakeBackDialog(
  id: Text,
  payment: ShownPayment,
  seen: Seen<ShownPayment>,
  take_back_withdraws: Bool,
  current: Standing,
  on.undo: Standing,
  on.close,
) {
  live step = wording.last_step(payment.progress)

  // Only this dialog shows the warning, so a change from before it opened doesn't matter.
  live warning = calls.deciding_on(take_back_withdraws)

  <FormDialog title="Take back the {@step}" on.close={on.close()}>
    <p>
      "This is for when the {@step} of {wording.payment(payment.last_return.terms)} was marked by mistake. It doesn't move any money."
    </p>
    if take_back_withdraws and payment.progress is :with_fund(sending) {
      <p class="alert warning">
        "This also withdraws the details for {sending.details.summary()}. They were entered while an amount stood that has since been struck out, and only this resend has kept them."
      </p>
    }
    <form
      on.submit={
        await Server.mistakes.take_back(id, seen, @warning.seen, form)
        await on.undo(current)
        await on.close()
      }
    >
      <WhyField/>
      <Buttons accept="Take it back" on.cancel={on.close()}/>
    </form>
  </FormDialog>
}

view WhyField() {
  <Field
    label="What went wrong"
    name="why"
    hint="This stays in the history."
    required
    autocomplete="off"
  />
}

view AmendDialog(id: Text, payment: ShownPayment, on.close) {
  var draft = Draft.of(payment.last_return.terms)

  <FormDialog title="Change the amount or dates" on.close={on.close()}>
    <form
      edits={edit @draft}
      key={payment.id}
      on.submit={
        await Server.mistakes.amend(id, payment.id, form)
        await on.close()
      }
    >
      <div class="fields three">
        <Field label="Amount ($)" value={edit @draft.amount} inputmode="decimal" required/>
        <Field label="Payday" value={edit @draft.payday} type="date" required/>
        <Field label="Deadline" value={edit @draft.deadline} type="date" required/>
      </div>
      <Buttons accept="Save" on.cancel={on.close()}/>
    </form>
  </FormDialog>
}
