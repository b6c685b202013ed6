// Recording a contribution that has come back.
import calls
import time { Date }
import server/backend { Staff, Tx }
import ../share/payments { Return }
import ../share/wording
import ./access
import ./dates
import ./employee_file { Case, EmployeeFile }
import ./filing
import ./state { State }
import ./typos

export mutation record(
  staff: Staff,
  edit db: State,
  edit tx: Tx,
  employee_id: Text,
  returned: Return,
) {
  var file = access.file_for_payroll(db, staff, employee_id)
  today = dates.today(tx.now)
  check(file, returned, today)
  file.record(tx.new_id(), returned, today)
  text = describe(returned, file)
  filing.save(edit db, edit tx, employee_id, file, :returned, text, returned.bounce.message)
}

pub fn check(file: EmployeeFile, returned: Return, today: Date) {
  Return { terms, paid_to, bounce } = returned
  dates.check_payday(terms.payday, "terms.payday")
  dates.check_between(bounce.returned_on, terms.payday, today, "bounce.returned_on")
  dates.check_deadline(terms, today, "terms.deadline")
  typos.check_none_skipped(paid_to)

  // Two clerks may be working from the same notice, and an amount that's listed twice is paid
  // twice.
  if file.has_return(returned) {
    fail calls.invalid(
      "{wording.payment(terms)} is already recorded. If it has come back again, mark that on their case. If this is a second contribution, add it to that amount, or if that's been resent, record this one in two unequal parts."
    )
  }
}

pub fn describe(returned: Return, after: EmployeeFile) -> Text {
  Return { terms, paid_to, bounce } = returned
  "{wording.payment(terms)} came back on {wording.day(bounce.returned_on)} from {paid_to.summary()}: {bounce.reason.label}.{describe_carry_over(after.current)}"
}

// Only the return that opened a case can have brought details into it.
fn describe_carry_over(open: Case) -> Text {
  if open.payments.size > 1 { return "" }
  first = open.corrections.first() else return ""
  accepted_on = first.carried_from else return ""
  " The new case starts with {first.details.summary()}. {wording.carried_over(accepted_on)}."
}
