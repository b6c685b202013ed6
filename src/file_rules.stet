// What any change to a file has to obey, whichever mutation makes it. `State.rules` tests these on
// the file as it was and as it would become. They don't call the methods that make the changes, so
// that one slip can't be in both.
import ../share/funds { Details }
import ../share/payments { Sending }
import ./employee_file { EmployeeFile }
import ./payment { Payment }

// A payment keeps its position here for good, even once its case has been filed.
fn payments_in(file: EmployeeFile) -> List<Payment> {
  file.earlier.flat_map(filed => filed.payments) + file.current.payments
}

fn bounced_details(file: EmployeeFile) -> List<Details> {
  var bounced = List<Details>()
  for payment in payments_in(file) {
    if payment.progress is :struck_out { continue }
    bounced.push(payment.original.paid_to)
    for failed in payment.failed_resends { bounced.push(failed.sending.details) }
  }

  bounced
}

pub fn resends_use_good_details(was: EmployeeFile, now: EmployeeFile) -> Bool {
  (old_payments, bounced) = (payments_in(was), bounced_details(was))
  for i, payment in payments_in(now) {
    :with_fund(sending) = payment.progress else continue
    if old_payments.get(i) is some(old_payment) and not is_new_resend(old_payment, payment) {
      continue
    }

    latest = now.current.corrections.last() else return false
    if latest.details != sending.details or latest.objection is not none { return false }
    if bounced.any(details => details.identity() == sending.details.identity()) { return false }
  }

  true
}

// A payment is also with the fund again if its acceptance or its bounce is taken back.
fn is_new_resend(was: Payment, now: Payment) -> Bool {
  was.progress is :returned and now.failed_resends.size >= was.failed_resends.size
}

pub fn amounts_move_one_step(was: EmployeeFile, now: EmployeeFile) -> Bool {
  (old_payments, new_payments) = (payments_in(was), payments_in(now))
  if new_payments.size < old_payments.size { return false }
  for i, payment in new_payments {
    is_fair = match old_payments.get(i) {
      some(old_payment) => old_payment == payment or is_one_step(old_payment, payment)
      none => payment.progress is :returned
    }

    if not is_fair { return false }
  }

  true
}

fn is_one_step(was: Payment, now: Payment) -> Bool {
  var amended = copy was
  amended.original.terms = now.original.terms
  if now == amended { return was.progress is :returned | :with_fund(_) }
  if now.id != was.id or now.original != was.original { return false }

  keeps_bounces = now.failed_resends == was.failed_resends
  match (was.progress, now.progress) {
    (:returned, :with_fund(sent)) => keeps_bounces or has_one_more_bounce(was, now, sent)
    (:with_fund(sent), :returned) => keeps_bounces or has_one_more_bounce(now, was, sent)
    (:with_fund(sent), :accepted(accepted, _)) | (:accepted(accepted, _), :with_fund(sent)) =>
      keeps_bounces and accepted == sent
    (:returned, :struck_out) => keeps_bounces and was.failed_resends.is_empty()
    else => false
  }
}

fn has_one_more_bounce(more: Payment, fewer: Payment, sent: Sending) -> Bool {
  last = more.failed_resends.last() else return false
  last.sending == sent and more.failed_resends == fewer.failed_resends + [last]
}

pub fn only_adds_own_correction(was: EmployeeFile, now: EmployeeFile) -> Bool {
  added = now.current.corrections.last() else return false
  var expected = copy was
  expected.current.corrections.push(added)
  now == expected and not added.is_from_payroll
}
