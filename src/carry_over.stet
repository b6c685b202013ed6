// The details that a new case starts with. The next pay often leaves before payroll's own system
// has someone's new details, and they shouldn't be chased for those again.
import time { Date }
import ../share/funds { Details }
import ../share/payments { Sending }
import ./employee_file { Correction, EmployeeFile }
import ./file_rules
import ./payment { Payment }

const max_age_in_days = 90

// `file` has the return that has just opened its current case, which may be from these very
// details.
pub fn correction_for(file: EmployeeFile, today: Date) -> Correction? {
  proved require file.current.payments.size == 1 and file.current.payments[0].progress is :returned

  spec last = last_acceptance(file.all_payments(), file.back_after_acceptance())
  claim (result is not none)
    == (last is some((sent, on))
      and today.day_number() - on.day_number() <= 90
      and not file.has_bounced(sent.details)
      and file_rules.were_left_standing(file.earlier, sent.details))
  claim if result is some(carried) {
    last is some((sent, on)) and carried.details == sent.details and carried.carried_from == on
  }

  claim if result is some(carried) {
    carried.objection is none
      and not file.has_bounced(carried.details)
      and file_rules.is_fair_start(carried, file.earlier, file.current.payments[0])
  }

  (sending, accepted_on) = try last_acceptance(file.all_payments(), file.back_after_acceptance())
  if time.days_between(accepted_on, today) > max_age_in_days { return none }

  // Carrying details over isn't giving them again, so it can't bring any back into use.
  if file.has_bounced(sending.details) or not still_stand(file, sending.details) { return none }

  proof file_rules.bounces_agree(file, sending.details)
  Correction {
    details: sending.details,
    given_on: today,
    is_from_payroll: false,
    amounts_before: file.current.payments.size,  // just the return that opened the case
    carried_from: accepted_on,
  }
}

// `payments` are in the order that they were recorded, so the later one wins a tie.
fn last_acceptance(payments: [Payment], came_back: Set<Text>) -> (Sending, Date)? {
  claim is_last_of(result, payments, came_back)

  var last: (Sending, Date)? = none
  for at, payment in payments {
    invariant is_last_of(last, payments[..at], came_back)

    :accepted(sending, on) = payment.progress else continue
    if came_back.has(payment.id) { continue }
    if last is some((best, best_on)) and (on, sending.sent_on) < (best_on, best.sent_on) {
      continue
    }

    last = (sending, on)
  }

  last
}

// Whether these are the last details that the person had, and weren't turned down or withdrawn.
fn still_stand(file: EmployeeFile, details: Details) -> Bool {
  claim result == file_rules.were_left_standing(file.earlier, details)

  filed = file.earlier.last_where(it => not it.corrections.is_empty()) else return false
  filed.standing_correction() is some(latest) and latest.details.identity() == details.identity()
}

// This says what `last_acceptance` should mean, without using it.
spec fn is_last_of(last: (Sending, Date)?, payments: [Payment], came_back: Set<Text>) -> Bool {
  (sent, on) = last
    else return every it in payments { it.progress is not :accepted(_, _) or came_back.has(it.id) }
  any i, chosen in payments {
    chosen.progress == :accepted(sent, on)
      and not came_back.has(chosen.id)
      and every j, other in payments {
        if other.progress is :accepted(other_sent, other_on) and not came_back.has(other.id) {
          other_on < on
            or (other_on == on
              and (other_sent.sent_on < sent.sent_on
                or (other_sent.sent_on == sent.sent_on and j <= i)))
        }
      }
  }
}
