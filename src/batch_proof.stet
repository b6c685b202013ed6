// Proves that a change which marks several amounts in the same way obeys the rules on saves. The
// loops in resends.stet keep `is_batch` true. None of this is built into the server.
import time { Date }
import ../share/payments { Bounce, Sending }
import ./employee_file { EmployeeFile }
import ./file_rules { is_fair_change }
import ./payment { FailedResend, Payment }

pub type Mark = resend(Sending) | accept(Date) | bounce(Bounce)

// Each payment is as it was, or has been marked once, and nothing else has changed.
pub spec fn is_batch(was: EmployeeFile, now: EmployeeFile, mark: Mark) -> Bool {
  opaque

  now.earlier == was.earlier
    and now.current.corrections == was.current.corrections
    and now.current.payments.size == was.current.payments.size
    and every i, payment in now.current.payments {
      payment == was.current.payments[i] or is_marked(was, was.current.payments[i], payment, mark)
    }
}

spec fn is_marked(file: EmployeeFile, was: Payment, now: Payment, mark: Mark) -> Bool {
  match (was.progress, mark) {
    (:returned, :resend(sending)) => now == Payment { ..was, progress: :with_fund(sending) }
      and file.usable_details() == sending.details
    (:with_fund(sending), :accept(on)) => now == Payment { ..was, progress: :accepted(sending, on) }
    (:with_fund(sending), :bounce(bounce)) => now.id == was.id
      and now.original == was.original
      and now.failed_resends
        == was.failed_resends
          + [FailedResend { sending, bounce, amount: was.original.terms.amount }]
      and now.progress is :returned
    else => false
  }
}

// Resending one more amount carries a batch on.
pub proof fn resends_another(
  was: EmployeeFile,
  before: EmployeeFile,
  now: EmployeeFile,
  at: Size,
  sending: Sending,
) {
  require is_batch(was, before, :resend(sending)) and before.usable_details() == sending.details
  require at < before.current.payments.size and before.current.payments[at].progress is :returned
  require now.earlier == before.earlier and now.current.corrections == before.current.corrections
  require now.current.payments.size == before.current.payments.size
  require every i, payment in before.current.payments {
    now.current.payments[i]
      == if i == at { Payment { ..payment, progress: :with_fund(sending) } } else { payment }
  }

  claim is_batch(was, now, :resend(sending))

  prove before.has_bounced(sending.details) == was.has_bounced(sending.details)
  prove was.usable_details() == sending.details
}

pub proof fn is_fair(was: EmployeeFile, now: EmployeeFile, mark: Mark) {
  require is_batch(was, now, mark)

  claim is_fair_change(was, now)

  if mark is :resend(sending) {
    file_rules.bounces_agree(was, sending.details)
    file_rules.bounces_agree(now, sending.details)
    prove now.has_bounced(sending.details) == was.has_bounced(sending.details)
  }
}
