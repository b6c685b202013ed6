// Proves that all that an import does to one person's file obeys the rules on saves. The loop in
// imports.stet keeps `is_import` true. None of this is built into the server.
import time { Date }
import ../share/payments { Return }
import ./employee_file { Case, EmployeeFile }
import ./file_rules { dates_are_in_order, is_fair_change, lists_nothing_twice, starts_fairly }
import ./outcomes { Step }
import ./payment { FailedResend, Payment, has_sum_and_payday_of }

// The fund has answered some resends and some returns are new, either in the same case, or in one
// that opened when the answers had closed it.
pub spec fn is_import(was: EmployeeFile, now: EmployeeFile, today: Date) -> Bool {
  opaque

  lists_nothing_twice(was, now)
    and if now.earlier == was.earlier {
      carries_on(was.current, now.current, today)
    } else {
      now.earlier.size == was.earlier.size + 1
        and now.earlier[..was.earlier.size] == was.earlier
        and now.earlier[was.earlier.size].payments.size == was.current.payments.size
        and carries_on(was.current, now.earlier[was.earlier.size], today)
        and carries_on(Case { corrections: now.current.corrections }, now.current, today)
        and starts_fairly(now)
    }
}

spec fn carries_on(was: Case, now: Case, today: Date) -> Bool {
  now.corrections == was.corrections
    and now.payments.size >= was.payments.size
    and every i, payment in now.payments {
      if i < was.payments.size {
        payment == was.payments[i] or is_answered(was.payments[i], payment, today)
      } else {
        payment.progress is :returned
          and payment.failed_resends.is_empty()
          and is_well_dated(payment.original, today)
      }
    }
}

spec fn is_well_dated(returned: Return, today: Date) -> Bool {
  (returned.terms.payday.year, returned.terms.payday.month) >= (1992, 7)
    and returned.terms.payday <= returned.terms.deadline
    and returned.terms.payday <= returned.bounce.returned_on <= today
}

spec fn is_answered(was: Payment, now: Payment, today: Date) -> Bool {
  :with_fund(sending) = was.progress else return false
  if now.progress is :accepted(_, on) {
    return now == Payment { ..was, progress: :accepted(sending, on) }
      and sending.sent_on <= on <= today
  }

  last = now.failed_resends.last() else return false
  now.id == was.id
    and now.original == was.original
    and now.progress is :returned
    and now.failed_resends
      == was.failed_resends
        + [FailedResend { sending, bounce: last.bounce, amount: was.original.terms.amount }]
    and sending.sent_on <= last.bounce.returned_on <= today
}

pub spec fn takes_one(
  was: EmployeeFile,
  now: EmployeeFile,
  step: Step,
  id: Text,
  today: Date,
) -> Bool {
  match step {
    :record(original) => records_one(was, now, Payment { id, original }, today)
    :accept(at, _) | :bounce(at, _) => answers_one(was, now, at, today)
  }
}

// One resend has been answered, and nothing else has changed.
spec fn answers_one(was: EmployeeFile, now: EmployeeFile, at: Int, today: Date) -> Bool {
  now.earlier == was.earlier
    and now.current.corrections == was.current.corrections
    and now.current.payments.size == was.current.payments.size
    and 0 <= at < was.current.payments.size
    and is_answered(was.current.payments[at], now.current.payments[at], today)
    and every i, payment in now.current.payments { i == at or payment == was.current.payments[i] }
}

// One return that isn't a duplicate has been added, in a new case if the last had closed.
spec fn records_one(was: EmployeeFile, now: EmployeeFile, added: Payment, today: Date) -> Bool {
  added.progress is :returned
    and added.failed_resends.is_empty()
    and is_well_dated(added.original, today)
    and (every payment in was.current.payments {
      not (payment.is_outstanding() and has_sum_and_payday_of(payment, added.original.terms))
    })
    and if was.current.is_open() or was.current.payments.is_empty() {
      now.earlier == was.earlier
        and now.current.corrections == was.current.corrections
        and now.current.payments == was.current.payments + [added]
    } else {
      now.earlier == was.earlier + [was.current]
        and starts_fairly(now)
        and now.current.payments == [added]
    }
}

pub proof fn imports_another(
  was: EmployeeFile,
  before: EmployeeFile,
  now: EmployeeFile,
  step: Step,
  id: Text,
  today: Date,
) {
  require is_import(was, before, today) and takes_one(before, now, step, id, today)

  claim is_import(was, now, today)

  match step {
    :record(original) => records_another(was, before, now, Payment { id, original }, today)
    :accept(at, _) | :bounce(at, _) => answers_another(was, before, now, at, today)
  }
}

proof fn answers_another(
  was: EmployeeFile,
  before: EmployeeFile,
  now: EmployeeFile,
  at: Int,
  today: Date,
) {
  require is_import(was, before, today) and answers_one(before, now, at, today)

  claim is_import(was, now, today)
}

proof fn records_another(
  was: EmployeeFile,
  before: EmployeeFile,
  now: EmployeeFile,
  added: Payment,
  today: Date,
) {
  require is_import(was, before, today) and records_one(before, now, added, today)

  claim is_import(was, now, today)
}

pub proof fn import_is_fair(was: EmployeeFile, now: EmployeeFile, today: Date) {
  require is_import(was, now, today)

  claim is_fair_change(was, now) and dates_are_in_order(was, now, today)
}
