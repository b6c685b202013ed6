// Made-up files of Ann's, for the tests that need no server.
import ./employee_file { Correction, EmployeeFile }
import ./samples { day, first_of_march, member, returned, sent_to }

// As if she had given this member number herself.
pub fn correct_to(edit file: EmployeeFile, number: Str) {
  file.correct(Correction {
    details: member(number),
    given_on: day("2027-02-25"),
    is_from_payroll: false,
  })
}

// $100 and $200 have come back from member number 111, and she has given 222.
pub fn corrected_file() -> EmployeeFile {
  var file = EmployeeFile {}
  file.record("a", returned(100.00), first_of_march)
  file.record("b", returned(200.00), first_of_march)
  correct_to(edit file, "222")
  file
}

// The $100 has then been resent to 222, on 26 February.
pub fn resent_file() -> EmployeeFile {
  var file = corrected_file()
  file.resend(0, sent_to(member("222")))
  file
}
