// The details that a new case starts with. The next pay often leaves before payroll's own system
// has someone's new details, and they shouldn't be chased for those again.
import time { Date }
import ../share/funds { Details }
import ../share/payments { Sending }
import ./employee_file { Correction, EmployeeFile }
import ./payment { Payment }

const max_age_in_days = 90

// `file` has the return that has just opened its current case, which may be from these very
// details.
pub fn correction_for(file: EmployeeFile, today: Date) -> Correction? {
  (sending, accepted_on) = try last_acceptance(file.all_payments(), file.back_after_acceptance())
  if time.days_between(accepted_on, today) > max_age_in_days { return none }

  // Carrying details over isn't giving them again, so it can't bring any back into use.
  if file.has_bounced(sending.details) or not still_stand(file, sending.details) { return none }

  Correction {
    details: sending.details,
    given_on: today,
    is_from_payroll: false,
    amounts_before: 1,
    carried_from: accepted_on,
  }
}

// `payments` are in the order that they were recorded, so the later one wins a tie.
fn last_acceptance(payments: [Payment], came_back: Set<Text>) -> (Sending, Date)? {
  var last: (Sending, Date)? = none
  for payment in payments {
    :accepted(sending, on) = payment.progress else continue
    if came_back.has(payment.id) { continue }
    if last is some((best, best_on)) and (on, sending.sent_on) < (best_on, best.sent_on) {
      continue
    }

    last = (sending, on)
  }

  last
}

// Whether these are the last details that the person had, and weren't turned down or withdrawn.
fn still_stand(file: EmployeeFile, details: Details) -> Bool {
  filed = file.earlier.last_where(it => not it.corrections.is_empty()) else return false
  filed.standing_correction() is some(latest) and latest.details.identity() == details.identity()
}
