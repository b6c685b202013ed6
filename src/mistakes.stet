// Putting a clerk's mistakes right. Nothing is erased: each one is a new entry in the history.
import calls { Edit, Seen }
import server/backend { Staff, Tx }
import ../share/funds { Details }
import ../share/payments { Explanation, Terms }
import ../share/wording
import ./access
import ./dates
import ./employee_file { EmployeeFile }
import ./filing
import ./standing { ShownPayment }
import ./state { State }
import ./withdrawals

export mutation amend(
  staff: Staff,
  edit db: State,
  edit tx: Tx,
  employee_id: Text,
  payment_id: Text,
  change: Edit<Terms>,
) -> Terms {
  var file = access.file_for_payroll(db, staff, employee_id)
  at = file.find(payment_id)
  original = file.current.payments[at].original
  was = original.terms
  terms = change.over(was)
  if terms == was { return terms }

  dates.check_payday(terms.payday, "payday")
  if terms.payday > original.bounce.returned_on {
    fail calls.invalid("The payday can't be after the payment came back.", field: "payday")
  }

  dates.check_deadline(terms, dates.today(tx.now), "deadline")
  file.amend(at, terms)
  filing.save(
    edit db,
    edit tx,
    employee_id,
    file,
    :amended,
    "Changed {in_full(was)} to {in_full(terms)}.",
  )
  terms
}

fn in_full(terms: Terms) -> Text {
  "{wording.payment(terms)} (due {wording.day(terms.deadline)})"
}

// Takes back the last thing that was marked for a payment. `take_back_withdraws` is whether the
// clerk was told that this withdraws the details that it was resent to.
export mutation take_back(
  staff: Staff,
  edit db: State,
  edit tx: Tx,
  employee_id: Text,
  seen: Seen<ShownPayment>,
  take_back_withdraws: Seen<Bool>,
  why: Explanation,
) {
  var file = access.file_for_payroll(db, staff, employee_id)
  at = find_as_seen(file, seen)
  take_back_withdraws.check_unchanged(withdrawals.take_back_withdraws(file).has(seen.value.id))
  before = copy file.current.corrections
  file.take_back(at)
  withdrawn = withdrawals.by_take_back(before, file.current.corrections, seen.value.progress)
  text = "Took back the {wording.last_step(seen.value.progress)} of {wording.payment(seen.value.last_return.terms)}.{describe(withdrawn)}"
  filing.save(edit db, edit tx, employee_id, file, :amended, text, why)
}

// For a return that never happened, or was someone else's.
export mutation strike_out(
  staff: Staff,
  edit db: State,
  edit tx: Tx,
  employee_id: Text,
  seen: Seen<ShownPayment>,
  why: Explanation,
) {
  var file = access.file_for_payroll(db, staff, employee_id)
  at = find_as_seen(file, seen)
  before = copy file.current.corrections
  file.strike_out(at)
  withdrawn = withdrawals.by_strike_out(before, file.current.corrections)
  text = "Struck out {wording.payment(seen.value.last_return.terms)}, which was recorded in error.{describe(withdrawn)}"
  filing.save(edit db, edit tx, employee_id, file, :amended, text, why)
}

fn describe(withdrawn: [Details]) -> Text {
  withdrawn.map(details => " That withdrew the details for {details.summary()}.").join("")
}

fn find_as_seen(file: EmployeeFile, seen: Seen<ShownPayment>) -> Size {
  at = file.find(seen.value.id)
  seen.check_unchanged(standing.shown_payment(file.current.payments[at]))
  at
}
