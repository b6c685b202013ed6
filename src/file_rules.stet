// What any change to a file has to obey, whichever mutation makes it. `State.rules` tests these on
// the file as it was and as it would become. They don't call the methods that make the changes, so
// that one slip can't be in both.
import ../share/funds { Details }
import ./employee_file { EmployeeFile }
import ./payment { Payment }

// A payment keeps its position here for good, even once its case has been filed.
fn payments_in(file: EmployeeFile) -> List<Payment> {
  file.earlier.flat_map(filed => filed.payments) + file.current.payments
}

fn bounced_details(file: EmployeeFile) -> List<Details> {
  var bounced = List<Details>()
  for payment in payments_in(file) {
    bounced.push(payment.original.paid_to)
    for failed in payment.failed_resends { bounced.push(failed.sending.details) }
  }

  bounced
}

pub fn resends_use_good_details(was: EmployeeFile, now: EmployeeFile) -> Bool {
  (old_payments, bounced) = (payments_in(was), bounced_details(was))
  for i, payment in payments_in(now) {
    :with_fund(sending) = payment.progress else continue
    if old_payments.get(i)?.progress == payment.progress { continue }

    if now.current.corrections.last()?.details != sending.details { return false }
    if bounced.any(details => details.identity() == sending.details.identity()) { return false }
  }

  true
}

// With the `where` on EmployeeFile, this leaves no way to close a case but by acceptance.
pub fn amounts_move_one_step(was: EmployeeFile, now: EmployeeFile) -> Bool {
  (old_payments, new_payments) = (payments_in(was), payments_in(now))
  if new_payments.size < old_payments.size { return false }
  for i, payment in new_payments {
    is_fair = match old_payments.get(i) {
      some(old_payment) => old_payment == payment or is_one_step(old_payment, payment)
      none => payment.progress is :returned
    }

    if not is_fair { return false }
  }

  true
}

fn is_one_step(was: Payment, now: Payment) -> Bool {
  keeps_bounces = now.failed_resends == was.failed_resends
  was.id == now.id and was.original == now.original and match (was.progress, now.progress) {
    (:returned, :with_fund(_)) => keeps_bounces
    (:with_fund(sent), :accepted(accepted, _)) => keeps_bounces and accepted == sent
    (:with_fund(sent), :returned) =>
      adds_bounce(was, now) and now.failed_resends.last()?.sending == sent
    else => false
  }
}

fn adds_bounce(was: Payment, now: Payment) -> Bool {
  count = was.failed_resends.size
  now.failed_resends.size == count + 1 and now.failed_resends[..count] == was.failed_resends[..]
}

pub fn only_adds_own_correction(was: EmployeeFile, now: EmployeeFile) -> Bool {
  added = now.current.corrections.last() else return false
  var expected = copy was
  expected.current.corrections.push(added)
  now == expected and not added.is_from_payroll
}
