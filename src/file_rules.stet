// What any change to a file has to obey, whichever mutation makes it. `State.rules` tests these on
// the file as it was and as it would become. They don't call the methods that make the changes, so
// that one slip can't be in both.
import time { Date }
import ../share/funds { Details }
import ../share/payments { Bounce, Return, Sending }
import ./employee_file { Case, Correction, EmployeeFile }
import ./payment { Payment }

// The rules that don't depend on who makes the change, or when. The methods that change a file
// claim this, which leaves little to prove of each mutation.
pub spec fn is_fair_change(was: EmployeeFile, now: EmployeeFile) -> Bool {
  opaque

  // Five of them build text, so a proof can't tell that they won't run out of memory.
  only_files_settled_cases(was, now)
    and (if resends_use_good_details(was, now) returns holds { holds })
    and amounts_move_one_step(was, now)
    and fund_has_what_was_sent(was, now)
    and lists_nothing_twice(was, now)
    and keeps_corrections(was, now)
    and (if corrections_are_new(was, now) returns holds { holds })
    and (if carries_over_proven_details(was, now) returns holds { holds })
    and (if only_payroll_lifts_objections(was, now) returns holds { holds })
    and (if withdraws_just_doubtful_details(was, now) returns holds { holds })
}

// The current case as it was before the change, which is empty if the change has begun it.
fn case_before(was: EmployeeFile, now: EmployeeFile) -> Case {
  if now.earlier.size == was.earlier.size { was.current } else { Case {} }
}

fn adds_one<T: Equal>(was: [T], now: [T]) -> Bool {
  now.size == was.size + 1 and now[..was.size] == was
}

// The other rules then only have to look at the current case, apart from the one on dates.
pub fn only_files_settled_cases(was: EmployeeFile, now: EmployeeFile) -> Bool {
  now.earlier == was.earlier
    or (adds_one(was.earlier, now.earlier)
      and is_settled_from(was.current, now.earlier[was.earlier.size]))
}

// An import can accept a case's last amounts and open the next case in one change.
fn is_settled_from(was: Case, filed: Case) -> Bool {
  filed.corrections == was.corrections
    and filed.payments.size == was.payments.size
    and every i, payment in filed.payments { is_settled(was.payments[i], payment) }
}

fn is_settled(was: Payment, filed: Payment) -> Bool {
  match (was.progress, filed.progress) {
    (:with_fund(sent), :accepted(_, on)) => filed
      == Payment { ..was, progress: :accepted(sent, on) }
    (:accepted(_, _) | :struck_out, _) => filed == was
    else => false
  }
}

// ## Resending

pub fn resends_use_good_details(was: EmployeeFile, now: EmployeeFile) -> Bool {
  old_payments = case_before(was, now).payments
  every i, payment in now.current.payments {
    match payment.progress {
      :with_fund(sending) if is_new_resend(old_payments.get(i), payment) =>
        are_good(sending.details, was, now)
      else => true
    }
  }
}

fn are_good(details: Details, was: EmployeeFile, now: EmployeeFile) -> Bool {
  latest = now.current.corrections.last() else return false
  latest.details == details
    and latest.objection is none
    and not latest.is_withdrawn
    and not ever_bounced(was, details)
    and not ever_bounced(now, details)
}

// A payment is also with the fund again if its acceptance or its bounce is taken back.
fn is_new_resend(was: Payment?, now: Payment) -> Bool {
  before = was else return true
  before.progress is :returned and now.failed_resends.size >= before.failed_resends.size
}

fn ever_bounced(file: EmployeeFile, details: Details) -> Bool {
  bounced_in(file.current.payments, details)
    or file.earlier.any(filed => bounced_in(filed.payments, details))
}

// These rules and the file's own methods bar the same details.
pub proof fn bounces_agree(file: EmployeeFile, details: Details) {
  claim ever_bounced(file, details) == file.has_bounced(details)
}

fn bounced_in(payments: [Payment], details: Details) -> Bool {
  payments.any(payment => {
    payment.progress is not :struck_out
      and (would_bounce_too(details, payment.original.paid_to, payment.original.bounce)
        or payment.failed_resends.any(
          failed => would_bounce_too(details, failed.sending.details, failed.bounce)
        ))
  })
}

fn would_bounce_too(details: Details, paid_to: Details, bounce: Bounce) -> Bool {
  match bounce.reason {
    :account_closed => details.identity().numbers == paid_to.identity().numbers
    :fund_not_found => details.identity().numbers == paid_to.identity().numbers
      and details.identity().service_address == paid_to.identity().service_address
    :member_not_found | :name_mismatch | :bank_account | :other =>
      details.identity() == paid_to.identity()
  }
}

// ## Amounts

pub fn amounts_move_one_step(was: EmployeeFile, now: EmployeeFile) -> Bool {
  old_payments = case_before(was, now).payments
  now.current.payments.size >= old_payments.size and every i, payment in now.current.payments {
    match old_payments.get(i) {
      some(old_payment) => old_payment == payment or is_one_step(old_payment, payment)
      none => payment.progress is :returned and payment.failed_resends.is_empty()
    }
  }
}

fn is_one_step(was: Payment, now: Payment) -> Bool {
  var amended = copy was
  amended.original.terms = now.original.terms
  if now == amended { return was.progress is :returned | :with_fund(_) }
  if now.id != was.id or now.original != was.original { return false }

  keeps_bounces = now.failed_resends == was.failed_resends
  match (was.progress, now.progress) {
    (:returned, :with_fund(sent)) => keeps_bounces or has_one_more_bounce(was, now, sent)
    (:with_fund(sent), :returned) => keeps_bounces or has_one_more_bounce(now, was, sent)
    (:with_fund(sent), :accepted(accepted, _)) | (:accepted(accepted, _), :with_fund(sent)) =>
      keeps_bounces and accepted == sent
    (:returned, :struck_out) => keeps_bounces and was.failed_resends.is_empty()
    else => false
  }
}

fn has_one_more_bounce(more: Payment, fewer: Payment, sent: Sending) -> Bool {
  adds_one(fewer.failed_resends, more.failed_resends)
    and more.failed_resends.last()?.sending == sent
}

// Otherwise a case could close on money that never left.
pub fn fund_has_what_was_sent(was: EmployeeFile, now: EmployeeFile) -> Bool {
  old_payments = case_before(was, now).payments
  every i, before in old_payments {
    now.current.payments.get(i) is some(payment) and keeps_sum_sent(before, payment)
  }
}

fn keeps_sum_sent(was: Payment, now: Payment) -> Bool {
  owed = was.original.terms.amount
  if now.progress is :with_fund(_) | :accepted(_, _) {
    // If a bounce is being taken back, it's the resend that bounced that is with the fund again.
    return now.original.terms.amount
      == (was.failed_resends.get(now.failed_resends.size)?.amount else owed)
  }

  now.failed_resends.size <= was.failed_resends.size or now.failed_resends.last()?.amount == owed
}

// A case that was saved before this rule may break it, and has to be changed to be put right.
pub fn lists_nothing_twice(was: EmployeeFile, now: EmployeeFile) -> Bool {
  is_each_listed_once(now.current.payments)
    or not is_each_listed_once(case_before(was, now).payments)
}

fn is_each_listed_once(payments: [Payment]) -> Bool {
  every i, a in payments {
    every j, b in payments { i == j or not are_twins(a, b) }
  }
}

fn are_twins(a: Payment, b: Payment) -> Bool {
  is_owed(a)
    and is_owed(b)
    and a.original.terms.amount == b.original.terms.amount
    and a.original.terms.payday == b.original.terms.payday
}

fn is_owed(payment: Payment) -> Bool { payment.progress is :returned | :with_fund(_) }

// ## Dates

// Each new step is dated from the amount's last step to today. One that's taken back has no date.
// They all follow the payday, so none can be before 1 July 1992 either.
pub fn dates_are_in_order(was: EmployeeFile, now: EmployeeFile, today: Date) -> Bool {
  filed = now.earlier.get(was.earlier.size) else Case {}
  are_steps_in_order(case_before(was, now).payments, now.current.payments, today)
    and are_steps_in_order(was.current.payments, filed.payments, today)
}

fn are_steps_in_order(old_payments: [Payment], payments: [Payment], today: Date) -> Bool {
  every i, payment in payments {
    match old_payments.get(i) {
      some(old_payment) => is_step_in_order(old_payment, payment, today)
      none => are_terms_in_order(payment) and payment.original.bounce.returned_on <= today
    }
  }
}

fn are_terms_in_order(payment: Payment) -> Bool {
  Return { terms, bounce, .. } = payment.original
  (terms.payday.year, terms.payday.month) >= (1992, 7)
    and terms.payday <= bounce.returned_on
    and terms.payday <= terms.deadline
}

fn is_step_in_order(was: Payment, now: Payment, today: Date) -> Bool {
  if now.original != was.original { return are_terms_in_order(now) }

  came_back_on = now.failed_resends.last()?.bounce.returned_on else now.original.bounce.returned_on
  match (was.progress, now.progress) {
    (:returned, :with_fund(sent)) if is_new_resend(was, now) =>
      came_back_on <= sent.sent_on <= today
    (:with_fund(sent), :accepted(_, on)) => sent.sent_on <= on <= today
    (:with_fund(sent), :returned) if now.failed_resends.size > was.failed_resends.size =>
      sent.sent_on <= came_back_on <= today
    else => true
  }
}

// ## Details

// Dropping a correction, its objection or its withdrawal would make details usable again.
pub fn keeps_corrections(was: EmployeeFile, now: EmployeeFile) -> Bool {
  every i, given in case_before(was, now).corrections {
    now.current.corrections.get(i) is some(kept)
      and kept == Correction {
        ..given,
        objection: given.objection else kept.objection,
        is_withdrawn: given.is_withdrawn or kept.is_withdrawn,
        is_in_doubt: given.is_in_doubt or kept.is_in_doubt,
      }
  }
}

pub fn corrections_are_new(was: EmployeeFile, now: EmployeeFile) -> Bool {
  old_count = case_before(was, now).corrections.size
  every i, given in now.current.corrections {
    i < old_count or given.carried_from is not none or not ever_bounced(now, given.details)
  }
}

// Details are only carried into a case as it opens, and ahead of any others.
pub fn carries_over_proven_details(was: EmployeeFile, now: EmployeeFile) -> Bool {
  old_count = case_before(was, now).corrections.size
  every i, given in now.current.corrections {
    i < old_count
      or given.carried_from is none
      or (i == 0
        and now.earlier.size > was.earlier.size
        and now.current.payments.first() is some(opener)
        and may_carry_over(given, now.earlier, opener))
  }
}

// This goes by the case as it opened, since an import's later lines may bounce what was carried.
fn may_carry_over(carried: Correction, earlier: [Case], opener: Payment) -> Bool {
  earlier.any(filed => filed.payments.any(payment => is_carried_from(carried, payment)))
    and not carried.is_from_payroll
    and not bounced_in([opener], carried.details)
    and not earlier.any(filed => bounced_in(filed.payments, carried.details))
    and were_left_standing(earlier, carried.details)
}

// The current case has no details but any that were carried into it.
pub spec fn starts_fairly(file: EmployeeFile) -> Bool {
  file.current.payments.first() is some(opener)
    and file.current.corrections.size <= 1
    and every carried in file.current.corrections { is_fair_start(carried, file.earlier, opener) }
}

// All that the rules ask of details that a case starts with.
pub spec fn is_fair_start(carried: Correction, earlier: [Case], opener: Payment) -> Bool {
  carried.carried_from is not none
    and carried.amounts_before == 1
    and not carried.is_withdrawn
    and not carried.is_in_doubt
    and if may_carry_over(carried, earlier, opener) returns holds { holds }
}

fn is_carried_from(carried: Correction, payment: Payment) -> Bool {
  :accepted(sent, on) = payment.progress else return false
  sent.details == carried.details and carried.carried_from == on
}

// Nothing has replaced these details in any case, and they weren't turned down or withdrawn.
pub fn were_left_standing(earlier: [Case], details: Details) -> Bool {
  at = earlier.find_last_where(filed => filed.corrections.size > 0) else return false
  earlier[at].corrections.last() is some(latest)
    and latest.details.identity() == details.identity()
    and latest.objection is none
    and not latest.is_withdrawn
}

// Giving the same details again would undo an objection just as dropping it would.
pub fn only_payroll_lifts_objections(was: EmployeeFile, now: EmployeeFile) -> Bool {
  earlier = case_before(was, now).corrections
  every i, given in now.current.corrections {
    i < earlier.size or given.is_from_payroll or earlier.all(other => {
      other.objection is none or other.details.identity() != given.details.identity()
    })
  }
}

// Details come into doubt exactly when payroll entered them, and an amount from before them is
// being struck out. From then on they stay just while a resend to them stands, so a take-back can
// withdraw them too. No saved file has details standing that have to go, but a proof starts from
// any file, and has to allow for one. Carried details come just after the return that opened the
// case, even if an import adds more in the same change.
pub fn withdraws_just_doubtful_details(was: EmployeeFile, now: EmployeeFile) -> Bool {
  before = case_before(was, now)
  every i, given in now.current.corrections {
    match before.corrections.get(i) {
      some(earlier) => given.is_in_doubt
          == (earlier.is_in_doubt
            or (earlier.is_from_payroll
              and strikes_out_one_of_first(earlier.amounts_before, before, now.current)))
        and (earlier.is_withdrawn
          or given.is_withdrawn == has_to_go(given, now)
          or (has_to_go(earlier, was) and not given.is_withdrawn))
      none => not given.is_withdrawn
        and not given.is_in_doubt
        and given.amounts_before
          == if given.carried_from is none { now.current.payments.size } else { 1 }
    }
  }
}

pub fn has_to_go(given: Correction, file: EmployeeFile) -> Bool {
  given.is_in_doubt and not ever_resent_to(file, given.details)
}

fn strikes_out_one_of_first(count: Int, was: Case, now: Case) -> Bool {
  any i, payment in was.payments {
    i < count
      and payment.progress is not :struck_out
      and now.payments.get(i)?.progress == :struck_out
  }
}

fn ever_resent_to(file: EmployeeFile, details: Details) -> Bool {
  resent_in(file.current.payments, details)
    or file.earlier.any(filed => resent_in(filed.payments, details))
}

fn resent_in(payments: [Payment], details: Details) -> Bool {
  payments.any(payment => {
    payment.failed_resends.any(failed => failed.sending.details.identity() == details.identity())
      or match payment.progress {
        :with_fund(sent) | :accepted(sent, _) => sent.details.identity() == details.identity()
        :returned | :struck_out => false
      }
  })
}

pub fn only_adds_own_correction(was: EmployeeFile, now: EmployeeFile) -> Bool {
  added = now.current.corrections.last() else return false
  now.earlier == was.earlier
    and now.current.payments == was.current.payments
    and adds_one(was.current.corrections, now.current.corrections)
    and not added.is_from_payroll
    and added.objection is none
    and was.current.payments.any(is_owed)
}
