// All that's known about one employee's returned contributions, and the rules for changing it.
import calls
import time { Date }
import ../share/funds { Details }
import ../share/payments { Bounce, Return, Sending, Terms }
import ../share/wording
import ./carry_over
import ./file_rules { is_fair_change }
import ./payment { Payment, came_back_after_acceptance, has_sum_and_payday_of }
import ./withdrawals

// Fund details that were given in a case. They replace any that were given before.
pub data Correction {
  details: Details,
  given_on: Date,
  is_from_payroll: Bool,

  // Why payroll turned them down, if they did.
  objection: Text? = none,

  // How many amounts the case had then, which says whose strike-out puts them in doubt. It's 0 if
  // an earlier release saved them, so that none does.
  amounts_before: Int = 0,

  // They were in doubt, and no resend to them stood. This is never undone.
  is_withdrawn: Bool = false,

  // If nobody gave them, the date of the acceptance that they were carried over from.
  carried_from: Date? = none,

  // Payroll entered them while an amount stood that has since been struck out (withdrawals.stet).
  is_in_doubt: Bool = false,
}

// A case opens when a payment comes back, and gathers any others that do before it closes. It
// starts with no corrections, unless one is carried over from a recent acceptance.
pub data Case { payments: List<Payment> = [], corrections: List<Correction> = [] }

// This is worked out from the payments, so there's no flag to get wrong.
pub fn Case.is_open(self) -> Bool {
  claim result == any payment in @payments { payment.progress is not :accepted(_, _) | :struck_out }

  @payments.any(payment => payment.is_outstanding())
}

// The day that the first of its amounts came back.
pub fn Case.opened_on(self) -> Date? {
  @payments
    .filter(payment => payment.progress is not :struck_out)
    .map(payment => payment.original.bounce.returned_on)
    .min()
}

// The details that were given last, unless they've been turned down or withdrawn.
pub fn Case.standing_correction(self) -> Correction? {
  latest = try @corrections.last()
  if latest.objection is none and not latest.is_withdrawn { latest } else { none }
}

pub fn Case.has_turned_down(self, details: Details) -> Bool {
  identity = details.identity()
  @corrections.any(given => given.objection is not none and given.details.identity() == identity)
}

// Only the current case can change. It's filed with the earlier ones when it has closed and another
// payment comes back.
pub data EmployeeFile { current: Case = Case {}, earlier: List<Case> = [] }
  where earlier.all(filed => not filed.is_open())

pub fn EmployeeFile.has_payment(self, is_match: pure fn(Payment) -> Bool) -> Bool {
  @current.payments.any(is_match) or @earlier.any(filed => filed.payments.any(is_match))
}

// Whether these details count as having bounced, in any case.
pub fn EmployeeFile.has_bounced(self, details: Details) -> Bool {
  claim result == not never_came_back_from(self, details)

  identity = details.identity()
  @has_payment(payment => payment.bounced_from(identity))
}

// This only gives a more exact refusal than `has_bounced` does.
fn EmployeeFile.check_numbers(self, details: Details) {
  identity = details.identity()
  if @has_payment(payment => payment.bars_numbers_of(identity)) {
    advice = if details.account is :self_managed(_) {
      " A new service address only helps if the fund wasn't found."
    } else {
      ""
    }

    fail calls.invalid(
      "A payment has already come back from these numbers, as the account was closed or the fund wasn't found. A number has to change, whatever the name.{advice}"
    )
  }
}

// Every case's, in the order that they were recorded.
pub fn EmployeeFile.all_payments(self) -> List<Payment> {
  @earlier.flat_map(filed => filed.payments) + @current.payments
}

// The ids of the amounts that no longer count as accepted, since they've been recorded again.
pub fn EmployeeFile.back_after_acceptance(self) -> Set<Text> {
  came_back_after_acceptance(@all_payments())
}

// Whether recording this would be a duplicate.
pub fn EmployeeFile.has_return(self, returned: Return) -> Bool {
  claim result
    == ((any payment in @current.payments { repeats(returned, payment) }) or any filed in @earlier {
      any payment in filed.payments { repeats(returned, payment) }
    })

  @has_payment(payment => payment.is_same_return(returned))
}

// The details that a payment may be resent to, if there are any.
pub fn EmployeeFile.usable_details(self) -> Details? {
  spec last = @current.corrections.last()
  claim (result is not none)
    == (last is some(it)
      and it.objection is none
      and not it.is_withdrawn
      and never_came_back_from(self, it.details))
  claim result is none or result == last?.details

  latest = try @current.standing_correction()
  if @has_bounced(latest.details) { none } else { latest.details }
}

pub fn EmployeeFile.record(edit self, id: Str, original: Return, today: Date) {
  claim @current.is_open() and not never_came_back_from(self, original.paid_to)
  claim if not (old self).has_return(original) { is_fair_change(old self, self) }

  // Details are only carried into a new case, where they can be used at once.
  claim if old @current.is_open() or old @current.payments.is_empty() {
    @earlier == old @earlier and @current.corrections == old @current.corrections
  } else {
    @earlier == old @earlier + [old @current]
      and @current.payments == [Payment { id, original }]
      and @usable_details() == @current.corrections.first()?.details
  }

  has_closed = not @current.is_open() and not @current.payments.is_empty()
  if has_closed { @earlier.push(replace(edit @current, Case {})) }
  @current.payments.push(Payment { id, original })
  if has_closed { @carry_details_over(today) }
}

fn EmployeeFile.carry_details_over(edit self, today: Date) {
  proved require @current.payments.size == 1 and @current.payments[0].progress is :returned
  proved require @current.corrections.is_empty()

  claim @earlier == old @earlier and @current.payments == old @current.payments
  claim @usable_details() == @current.corrections.first()?.details
  claim file_rules.starts_fairly(self)

  if carry_over.correction_for(self, today) is some(carried) { @current.corrections.push(carried) }
}

// Replaces whatever details were given before.
pub fn EmployeeFile.correct(edit self, correction: Correction) {
  claim succeeds
    == (old @current.is_open()
      and not (old self).has_bounced(correction.details)
      and (correction.is_from_payroll or not old @current.has_turned_down(correction.details)))
  claim if succeeds and correction.objection is none { @usable_details() == correction.details }
  claim if succeeds and correction.objection is none and not correction.is_from_payroll {
    file_rules.only_adds_own_correction(old self, self)
  }

  claim if succeeds { is_fair_change(old self, self) }

  if not @current.is_open() {
    fail calls.invalid("Nothing is outstanding, so there are no details to correct.")
  }

  if @has_bounced(correction.details) {
    @check_numbers(correction.details)
    fail calls.invalid(
      "A payment has already come back from these details. A number or the name has to be different."
    )
  }

  // Payroll may still enter them, since the objection could have been a mistake.
  if not correction.is_from_payroll and @current.has_turned_down(correction.details) {
    fail calls.invalid(
      "Payroll has turned down these details. If you're sure that they're right, ask payroll to enter them."
    )
  }

  @current.corrections.push(Correction {
    ..correction,
    amounts_before: @current.payments.size,
    is_withdrawn: false,
    carried_from: none,
    is_in_doubt: false,
  })
}

// Payroll may be able to tell that details are wrong without paying to them. Earlier ones stay
// replaced.
pub fn EmployeeFile.turn_down(edit self, objection: Str) {
  claim if succeeds { @usable_details() is none }
  claim if succeeds { is_fair_change(old self, self) }

  if not @current.is_open() or @usable_details() is none {
    fail calls.invalid("There are no details waiting to be used.")
  }

  last = @current.corrections.size - 1
  @current.corrections[last].objection = Text(objection)
}

// The position of a payment in the current case.
pub fn EmployeeFile.find(self, payment_id: Str) -> Size {
  claim if succeeds { @current.payments.get(result)?.id == payment_id }

  @current.payments.find_where(payment => payment.id == payment_id)
    else fail calls.not_found("That amount isn't in this person's current case.")
}

// Marks the payment at this position as sent again.
pub fn EmployeeFile.resend(edit self, at: Size, sending: Sending) {
  require at < @current.payments.size

  // It's allowed just when the money is back, and the details are the latest and haven't bounced.
  claim succeeds
    == (old @current.payments[at].progress is :returned
      and old @current.corrections.last() is some(latest)
      and latest.details == sending.details
      and latest.objection is none
      and not latest.is_withdrawn
      and not (old self).has_bounced(sending.details))
  claim if succeeds { @current.payments[at].progress == :with_fund(sending) }
  claim if succeeds { (old self).usable_details() == sending.details }

  // Money is never sent back to where it has come back from.
  claim if succeeds { never_came_back_from(old self, sending.details) }

  if @current.payments[at].progress is :struck_out {
    fail calls.invalid("That amount has been struck out, so there's nothing to pay.")
  }

  if @current.payments[at].progress is not :returned {
    fail calls.invalid("That amount has already been resent. Don't pay it twice.")
  }

  @check_usable(sending.details)
  @current.payments[at].progress = :with_fund(sending)
}

fn EmployeeFile.check_usable(self, details: Details) {
  if @has_bounced(details) {
    @check_numbers(details)
    fail calls.invalid("A payment has come back from those details, so they can't be used again.")
  }

  if @current.standing_correction()?.details != details {
    is_withdrawn =
      @current.corrections.last_where(it => it.details == details)?.is_withdrawn == true
    fate = if is_withdrawn { "withdrawn" } else { "replaced or turned down" }
    fail calls.invalid(
      "Those details have been {fate}, so nothing was marked as resent. If the money has already left, don't pay it twice."
    )
  }
}

// Changes an amount or its dates, unless that would make it a duplicate.
pub fn EmployeeFile.amend(edit self, at: Size, terms: Terms) {
  require at < @current.payments.size

  spec was = old @current.payments[at]
  claim succeeds
    == ((was.progress is :returned
        or (was.progress is :with_fund(_) and terms.amount == was.original.terms.amount))
      and (has_sum_and_payday_of(was, terms)
        or not (old self).has_return(Return { ..was.original, terms })))
  claim if succeeds { @current.payments[at].original.terms == terms }
  claim if succeeds { is_fair_change(old self, self) }

  payment = @current.payments[at]
  if payment.contribution() != terms.contribution()
      and @has_return(Return { ..payment.original, terms }) {
    fail calls.invalid(
      "{wording.payment(terms)} is already recorded. If this is the same one, strike it out."
    )
  }

  @current.payments[at].amend(terms)
}

pub fn EmployeeFile.take_back(edit self, at: Size) {
  require at < @current.payments.size

  claim if succeeds { is_fair_change(old self, self) }

  terms = @current.payments[at].original.terms
  if @current.payments[at].progress is :accepted(_, _)
      and @current.payments.any(
        other => other.is_outstanding() and other.contribution() == terms.contribution()
      ) {
    fail calls.invalid(
      "{wording.payment(terms)} has been recorded again since, so it would be listed twice. Strike that one out first."
    )
  }

  if @current.payments[at].progress is :accepted(_, _)
      and @current.payments[at + 1..].any(
        later => later.progress is :accepted(_, _) and later.contribution() == terms.contribution()
      ) {
    fail calls.invalid(
      "{wording.payment(terms)} came back and has been accepted again since, so it could be paid twice."
    )
  }

  @current.payments[at].take_back()
  withdrawals.withdraw_doubtful_details(edit self)
}

// If the amount was someone else's, then what payroll has entered since may be too.
pub fn EmployeeFile.strike_out(edit self, at: Size) {
  require at < @current.payments.size

  claim if succeeds { is_fair_change(old self, self) }

  @current.payments[at].strike_out()
  withdrawals.doubt_later_details(edit @current, at)
  withdrawals.withdraw_doubtful_details(edit self)
}

// This says what `has_return` should mean, without using it.
spec fn repeats(returned: Return, payment: Payment) -> Bool {
  (terms, day) = (payment.original.terms, returned.bounce.returned_on)
  if (terms.amount, terms.payday) != (returned.terms.amount, returned.terms.payday) { return false }

  match payment.progress {
    :returned | :with_fund(_) => true
    :accepted(sending, _) => day < sending.sent_on
      or (returned.paid_to != sending.details and not never_returned_by(payment, returned.paid_to))
      or payment.original.bounce.returned_on == day
      or any failed in payment.failed_resends { failed.bounce.returned_on == day }
    :struck_out => false
  }
}

// This says what `has_bounced` should mean, without using it.
spec fn never_came_back_from(file: EmployeeFile, details: Details) -> Bool {
  (every payment in file.current.payments { never_returned_by(payment, details) })
    and every filed in file.earlier {
      every payment in filed.payments { never_returned_by(payment, details) }
    }
}

spec fn never_returned_by(payment: Payment, details: Details) -> Bool {
  if payment.progress is :struck_out { return true }

  gets_past(details, payment.original.paid_to, payment.original.bounce)
    and every failed in payment.failed_resends {
      gets_past(details, failed.sending.details, failed.bounce)
    }
}

spec fn gets_past(details: Details, paid_to: Details, bounce: Bounce) -> Bool {
  (now, was) = (details.identity(), paid_to.identity())
  now.numbers != was.numbers
    or (now.service_address != was.service_address and bounce.reason is not :account_closed)
    or (now.member_name != was.member_name
      and bounce.reason is not :account_closed | :fund_not_found)
}
