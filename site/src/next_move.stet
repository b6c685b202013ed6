// Says whose move it is in a case, and offers payroll what they can do about it.
import icons { Icon }
import widgets/toasts
import ../../share/funds { Details }
import ../../share/payments { Dollars }
import ../../share/wording
import ../../src/cases { PayrollCase }
import ../../src/reminders
import ../../src/standing { Standing }
import ./details_watch { details_watch }
import ./parts { Banner }
import ./reminder_dialog { ReminderDialog }
import ./resend_dialogs { AcceptedDialog, BouncedDialog, ResendDialog, with_fund }

type Form = reminder | resent(Details) | accepted | bounced

pub view NextMove(id: Text, found: PayrollCase, watch: details_watch) {
  live current = found.standing
  var form_open: Form? = none

  <Banner move={@current.move} title={title(found)}>
    <p>{explanation(found)}</p>
    if @current.move is some(move) {
      <div class="row">
        if move is :employee {
          if found.access is not :disabled { <EmailButton id={id}/> }
          <button on.click={@form_open = :reminder}>"Log a reminder"</button>
        }
        if move is :payroll and @current.latest is :given(correction) {
          <button class="primary" on.click={@form_open = :resent(correction.details)}>
            "Mark as resent"
          </button>
        }
        if not with_fund(@current).is_empty() {
          <button class.primary={move is :fund} on.click={@form_open = :accepted}>
            "The fund accepted it"
          </button>
          <button on.click={@form_open = :bounced}>"It came back again"</button>
        }
      </div>
    }
  </Banner>

  // These are outside the banner, so that they stay open if the move changes meanwhile.
  if @form_open == :reminder {
    <ReminderDialog id={id} today={@current.today} on.close={@form_open = none}/>
  }
  <AcceptedDialog
    id={id}
    current={@current}
    is_open={@form_open == :accepted}
    on.close={@form_open = none}
  />
  <BouncedDialog
    id={id}
    current={@current}
    is_open={@form_open == :bounced}
    on.close={@form_open = none}
  />

  // A case's first details replace nothing, so the key starts the dialog's `decision` afresh
  // when they come.
  <ResendDialog
    key={@current.latest is :none_yet}
    id={id}
    current={@current}
    watch={watch}
    opened_for={if @form_open is some(:resent(details)) { details } else { none }}
    on.close={@form_open = none}
  />
}

view EmailButton(id: Text) {
  <button
    class="primary"
    on.click={
      await Server.reminders.email(id)
      toasts.show("The reminder is on its way.", kind: :success)
    }
  >
    <Icon name={icons.mail}/>"Email a reminder"
  </button>
}

fn title(found: PayrollCase) -> Text {
  match found.standing.move {
    some(:employee) => "{found.name}'s move: correct the fund details"
    some(:payroll) => "Payroll's move: send the money again"
    some(:fund) => "The fund's move: accept the money"
    none => "Closed: every amount has been accepted"
  }
}

fn explanation(found: PayrollCase) -> Text {
  owed = "{wording.dollars(found.standing.outstanding)} is outstanding."
  match found.standing.move {
    some(:employee) => "{owed} {reminders_so_far(found.chasing)}"
    some(:payroll) => "{owed} Pay {wording.dollars(to_resend(found.standing))} to the corrected details, and then mark it here."
    some(:fund) => "{owed} Record the fund's answer when it comes."
    none => "Check that your payroll system has their current details, so that the next payment doesn't come back."
  }
}

// This leaves out what's with the fund, which mustn't be paid again.
fn to_resend(current: Standing) -> Dollars {
  current.payments.filter(it => it.progress is :returned).sum(it => it.last_return.terms.amount)
}

fn reminders_so_far(chasing: reminders.Chasing) -> Text {
  last_on = chasing.last_on else return "They haven't been reminded yet."
  advice = if chasing.is_due { " Another is due." } else { "" }
  "They've had {chasing.count.with_noun("reminder", "reminders")}, the last on {wording.day(last_on)}.{advice}"
}
