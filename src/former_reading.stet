// Lines that earlier releases read differently. They took any letter or digit under USI for an
// industry or retail fund's, so a self-managed fund's line with "N/A" there was saved as from
// member N/A. This keeps such a line from being applied again. It has no bearing on any other line,
// so skip it unless you're looking at that data.
import calls
import ../share/funds { Details }
import ../share/report { Row }
import ../share/spelling { compact }
import ./employee_file { EmployeeFile }
import ./outcomes { Applied, Decision, is_recorded }
import ./report_line { Answer, Line }

// What they'd have made of a row that's now read as `answer`, if that's different.
pub fn answer_in(row: Row, answer: Answer) -> Answer? {
  if answer.details.account is :regulated(_) or compact(row.cell(:usi)).is_empty() { return none }

  // If this fails, they couldn't read the line at all.
  paid_into = report_line.regulated_in(row) catch _ { return none }
  Answer { ..answer, details: Details { ..answer.details, account: paid_into } }
}

// This is none if the line is left to `outcomes.decide`, and fails if it's a problem.
pub fn decide(file: EmployeeFile, applied: [Applied], line: Line) -> Decision? {
  (answer, former) = (line.answer, line.former_answer else return none)
  if applied.first_where(it => it.answer.is_same(answer) or it.answer.is_same(former))
      is some(earlier) {
    outcomes.check_still_stands(file, earlier)
    return :already_recorded
  }

  if not answer.is_accepted and may_be_same_return(file, answer, former) {
    fail calls.invalid(
      "That amount is recorded as back from {former.details.summary()}, which may be this same return. If it's another, enter it by hand."
    )
  }

  none
}

// A return that they saved doesn't say which account it was from. Unless that money has since been
// recorded as back from this account or resent to it, the line is most likely the same return with
// another Date.
fn may_be_same_return(file: EmployeeFile, answer: Answer, former: Answer) -> Bool {
  identity = answer.details.identity()
  is_recorded(file, former)
    and not is_recorded(file, answer)
    and not file.has_payment(
      it => it.contribution() == answer.contribution() and it.was_resent_to(identity)
    )
}

// No import has applied this line as they read it.
pub spec fn was_never_applied(applied: [Applied], line: Line) -> Bool {
  if line.former_answer is some(former) {
    every earlier in applied { not outcomes.says_the_same(earlier.answer, former) }
  }
}
