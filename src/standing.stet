// Where an employee's case stands. They and payroll are shown the same answer.
import time { Date }
import ../share/funds { Details }
import ../share/latest_details { LatestDetails, Proof, ShownCorrection }
import ../share/payments { Dollars, Move, Progress, Return }
import ./employee_file { Case, Correction, EmployeeFile }
import ./payment { Payment }
import ./revisions { DetailsRevision }

pub data ShownPayment { key id: Text, last_return: Return, times_returned: Int, progress: Progress }

pub data Standing {
  today: Date,
  move: Move?,  // none once nothing is outstanding
  outstanding: Dollars,
  deadline: Date?,
  payments: List<ShownPayment>,  // earliest deadline first
  earlier_payments: List<ShownPayment>,
  back_after_acceptance: Set<Text>,  // ids from either list, which no longer count as accepted
  last_return: Return?,
  latest: LatestDetails,
  revision: DetailsRevision,
}

pub fn of(file: EmployeeFile, today: Date) -> Standing {
  payments = shown(file.current.payments)

  // If every payment has been struck out, what was entered with them was a mistake too.
  latest: LatestDetails = if payments.is_empty() { :none_yet } else { latest_in(file) }
  Standing {
    today,
    move: whose_move(file),
    outstanding: outstanding(file.current),
    deadline: earliest_deadline(file.current),
    last_return: payments.map(it => it.last_return).sorted_by(it => it.bounce.returned_on).last(),
    payments,
    earlier_payments: shown(file.earlier.flat_map(filed => filed.payments)),
    back_after_acceptance: file.back_after_acceptance(),
    latest,
    revision: revisions.of_details(file),
  }
}

// Money that's back with the employer comes first, since nobody need act on what's with the fund.
pub fn whose_move(file: EmployeeFile) -> Move? {
  spec is_back = any payment in file.current.payments { payment.progress is :returned }
  claim (result is none) == (not file.current.is_open())
  claim (result == some(:payroll)) == (is_back and file.usable_details() is not none)
  claim (result == some(:employee)) == (is_back and file.usable_details() is none)

  if not file.current.is_open() { return none }
  if not file.current.payments.any(payment => payment.progress is :returned) { return :fund }
  if file.usable_details() is none { :employee } else { :payroll }
}

// An amount is still owed while it's with the fund.
pub fn outstanding(open: Case) -> Dollars {
  claim result.units == open.payments.sum(payment => match payment.progress {
    :returned | :with_fund(_) => payment.original.terms.amount.units
    :accepted(_, _) | :struck_out => 0
  })

  // Nobody is told that they're owed nothing while their case is open.
  claim (result > 0) == open.is_open()

  open.payments
    .filter(payment => payment.is_outstanding())
    .sum(payment => payment.original.terms.amount)
}

pub fn earliest_deadline(open: Case) -> Date? {
  claim if result is some(day) {
    any payment in open.payments {
      payment.is_outstanding() and payment.original.terms.deadline == day
    }
  }

  claim (result is none) == (not open.is_open())
  claim every payment in open.payments {
    if payment.is_outstanding() {
      result is some(day) and day <= payment.original.terms.deadline
    }
  }

  open.payments
    .filter(payment => payment.is_outstanding())
    .map(payment => payment.original.terms.deadline)
    .min()
}

// What's struck out may have been someone else's, so only payroll's history has it.
fn shown(payments: [Payment]) -> List<ShownPayment> {
  claim is_permutation(
    result,
    payments.filter(payment => payment.progress is not :struck_out).map(shown_payment),
  )

  payments
    .filter(payment => payment.progress is not :struck_out)
    .sorted_by(payment => payment.original.terms.deadline)
    .map(shown_payment)
}

pub fn shown_payment(payment: Payment) -> ShownPayment {
  ShownPayment {
    id: payment.id,
    last_return: payment.last_return(),
    times_returned: payment.failed_resends.size + 1,
    progress: payment.progress,
  }
}

fn latest_in(file: EmployeeFile) -> LatestDetails {
  last = file.current.corrections.last() else return :none_yet
  if last.is_withdrawn { return :withdrawn }
  if last.objection is some(objection) { return :turned_down(objection) }

  Correction { details, given_on, is_from_payroll, carried_from, .. } = last
  proof = proof_of(file, details)
  :given(ShownCorrection { details, given_on, is_from_payroll, carried_from, proof })
}

fn proof_of(file: EmployeeFile, details: Details) -> Proof {
  if file.has_bounced(details) { return :bounced }

  var proof = Proof.untried
  for payment in file.current.payments {
    match payment.progress {
      :accepted(sent, _) if sent.details.identity() == details.identity() => return :proven
      :with_fund(sent) if sent.details.identity() == details.identity() => proof = :on_trial
      else => {}
    }
  }

  proof
}
