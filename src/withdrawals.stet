// Withdrawing details. An amount that's struck out may have been a colleague's, and so may the
// details that payroll entered while it stood. Those are then in doubt, and only stay while a
// resend to them stands.
import ../share/funds { Details }
import ../share/payments { Progress }
import ./employee_file { Case, Correction, EmployeeFile }
import ./file_rules

// `struck_out` is the amount's position in the case.
pub fn doubt_later_details(edit open: Case, struck_out: Size) {
  open.corrections = open.corrections.map(given => Correction {
    ..given,
    is_in_doubt: given.is_in_doubt or (given.is_from_payroll and struck_out < given.amounts_before),
  })
}

// Both the withdrawal and the warning of it go by this. A resend counts in any case, even if it
// bounced.
fn should_go(given: Correction, file: EmployeeFile) -> Bool {
  if not given.is_in_doubt { return false }

  identity = given.details.identity()
  not file.has_payment(payment => payment.was_resent_to(identity))
}

// Details that they replaced stay replaced.
pub fn withdraw_doubtful_details(edit file: EmployeeFile) {
  claim file.earlier == old file.earlier and file.current.payments == old file.current.payments
  claim file.current.corrections.size == old file.current.corrections.size
  claim every i, given in old file.current.corrections {
    file.current.corrections[i] == Correction {
      ..given,
      is_withdrawn: given.is_withdrawn or file_rules.has_to_go(given, file),
    }
  }

  file.current.corrections = file.current.corrections.map(given => Correction {
    ..given,
    is_withdrawn: given.is_withdrawn or should_go(given, file),
  })
}

// ## Telling the clerk

// The ids of the amounts whose take-back withdraws details, found by trying it on a copy.
pub fn take_back_withdraws(file: EmployeeFile) -> Set<Text> {
  var ids = Set<Text>()
  Case { payments, corrections } = file.current
  for at, given in corrections {
    if not given.is_in_doubt or given.is_withdrawn or is_given_again(corrections, at) { continue }

    // One try is enough, since a second resend to them would keep them whichever was taken back.
    identity = given.details.identity()
    resent = payments.find_where(
      it => it.progress is :with_fund(sending) and sending.details.identity() == identity
    ) else continue
    var after = copy file
    after.current.payments[resent].take_back()
    if should_go(given, after) { ids.add(payments[resent].id) }
  }

  ids
}

// These two say what the history names as withdrawn, from the case's corrections before the change
// and after it.
pub fn by_strike_out(before: [Correction], after: [Correction]) -> List<Details> {
  newly_withdrawn(before, after).map(at => after[at].details)
}

// Only the resend's own details can have gone, so they're named once, just as it had them.
pub fn by_take_back(before: [Correction], after: [Correction], undone: Progress) -> List<Details> {
  :with_fund(sending) = undone else return []
  is_gone = newly_withdrawn(before, after).any(at => not is_given_again(after, at))
  if is_gone { [sending.details] } else { [] }
}

fn newly_withdrawn(before: [Correction], after: [Correction]) -> List<Size> {
  var positions = List<Size>()
  for at, given in after {
    if given.is_withdrawn and not before[at].is_withdrawn { positions.push(at) }
  }

  positions
}

// If so, it's the later correction that says whether those details stand.
fn is_given_again(corrections: [Correction], at: Size) -> Bool {
  identity = corrections[at].details.identity()
  corrections[at + 1..].any(later => later.details.identity() == identity)
}
