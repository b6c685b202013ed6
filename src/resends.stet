// Sending amounts again, and what the fund made of them. Each mutation takes the amounts that the
// clerk saw and the ids of those that they ticked, and saves all of those or none.
import calls { Seen }
import time { Date }
import server/backend { Staff, Tx }
import ../share/funds { Detail, Details }
import ../share/payments { Bounce, Sending }
import ../share/wording
import ./access
import ./batch_proof { is_batch }
import ./dates
import ./employee_file { EmployeeFile }
import ./file_rules { dates_are_in_order }
import ./filing
import ./revisions { TimesGiven }
import ./standing { ShownPayment }
import ./state { State }

// A screen has no details while the last ones stand turned down or withdrawn.
pub data Payout { details: Details?, payments: List<ShownPayment> }

// `known` is how many times details had been given when the clerk was last told of them.
export mutation mark_resent(
  staff: Staff,
  edit db: State,
  edit tx: Tx,
  employee_id: Text,
  seen: Seen<Payout>,
  known: Seen<TimesGiven>,
  ticked: List<Text>,
  sent_on: Date,
  reference: Detail,
) {
  var file = access.file_for_payroll(db, staff, employee_id)
  chosen = chosen_payments(file, ticked)
  details = seen.value.details else fail calls.invalid("There are no details to resend to.")
  sending = Sending { details, sent_on, reference: reference.trim() }
  today = dates.today(tx.now)
  spec was = file
  for payment in chosen {
    invariant is_batch(was, file, :resend(sending))
    invariant dates_are_in_order(was, file, today)

    at = file.find(payment.id)
    spec before = file
    file.resend(at, sending)
    proof batch_proof.resends_another(was, before, file, at, sending)
    dates.check_between(sent_on, payment.last_return.bounce.returned_on, today, "sent_on")
  }

  proof batch_proof.is_fair(was, file, :resend(sending))
  check_as_seen(chosen, seen.value.payments)
  known.check_unchanged(revisions.times_given(file))
  text = "Resent {list(chosen)} on {wording.day(sent_on)} to {sending.details.summary()}."
  note = if sending.reference.is_empty() { "" } else { "Reference {sending.reference}" }
  filing.save(edit db, edit tx, employee_id, file, :resent, text, note)
}

export mutation mark_accepted(
  staff: Staff,
  edit db: State,
  edit tx: Tx,
  employee_id: Text,
  seen: Seen<List<ShownPayment>>,
  ticked: List<Text>,
  accepted_on: Date,
) {
  var file = access.file_for_payroll(db, staff, employee_id)
  chosen = chosen_payments(file, ticked)
  today = dates.today(tx.now)
  spec was = file
  for payment in chosen {
    invariant is_batch(was, file, :accept(accepted_on))
    invariant dates_are_in_order(was, file, today)

    edit saved = file.current.payments[file.find(payment.id)]
    saved.check_answered_on(accepted_on, today, "accepted_on")
    saved.accept(accepted_on)
  }

  proof batch_proof.is_fair(was, file, :accept(accepted_on))
  check_as_seen(chosen, seen.value)
  text = describe_acceptance(list(chosen), accepted_on, file)
  filing.save(edit db, edit tx, employee_id, file, :accepted, text)
}

pub fn describe_acceptance(amounts: Str, accepted_on: Date, after: EmployeeFile) -> Text {
  ending = if after.current.is_open() { "" } else { " That closed the case." }
  "The fund accepted {amounts} on {wording.day(accepted_on)}.{ending}"
}

export mutation mark_bounced(
  staff: Staff,
  edit db: State,
  edit tx: Tx,
  employee_id: Text,
  seen: Seen<List<ShownPayment>>,
  ticked: List<Text>,
  bounce: Bounce,
) {
  var file = access.file_for_payroll(db, staff, employee_id)
  chosen = chosen_payments(file, ticked)
  today = dates.today(tx.now)
  spec was = file
  for payment in chosen {
    invariant is_batch(was, file, :bounce(bounce))
    invariant dates_are_in_order(was, file, today)

    edit saved = file.current.payments[file.find(payment.id)]
    saved.check_answered_on(bounce.returned_on, today, "bounce.returned_on")
    saved.bounce(bounce)
  }

  proof batch_proof.is_fair(was, file, :bounce(bounce))
  check_as_seen(chosen, seen.value)
  text = describe_bounce(list(chosen), bounce)
  filing.save(edit db, edit tx, employee_id, file, :returned, text, bounce.message)
}

pub fn describe_bounce(amounts: Str, bounce: Bounce) -> Text {
  "{amounts} came back again on {wording.day(bounce.returned_on)}: {bounce.reason.label}."
}

fn chosen_payments(file: EmployeeFile, ticked: [Text]) -> List<ShownPayment> {
  if ticked.is_empty() {
    fail calls.invalid("Tick at least one amount.", field: "ticked")
  }

  ticked.map(id => standing.shown_payment(file.current.payments[file.find(id)]))
}

// This comes after the file's own checks, whose refusals say more exactly what has happened.
fn check_as_seen(chosen: [ShownPayment], seen: [ShownPayment]) {
  if not chosen.all(payment => seen.has(payment)) {
    fail calls.invalid(
      "One of those amounts has changed since you saw it. Check it, and try again."
    )
  }
}

fn list(chosen: [ShownPayment]) -> Text {
  chosen.map(payment => wording.payment(payment.last_return.terms)).join(" and ")
}
