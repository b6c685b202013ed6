import ./sample_files { correct_to, corrected_file }
import ./samples { bounce, day, first_of_march, member, returned, sent_to }

fn now(file: EmployeeFile) -> Standing { of(file, day("2027-03-01")) }

test "an empty file is nobody's move" {
  standing = now(EmployeeFile {})
  expect standing.move is none and standing.outstanding == 0 and standing.deadline is none
}

test "the move passes from the employee to payroll to the fund, and back if it bounces" {
  var file = EmployeeFile {}
  file.record("a", returned(100.00), first_of_march)
  expect now(file).move == :employee and now(file).latest is :none_yet
  correct_to(edit file, "222")
  expect now(file).move == :payroll and now(file).latest.correction()?.proof == :untried
  file.resend(0, sent_to(member("222")))
  expect now(file).move == :fund and now(file).latest.correction()?.proof == :on_trial
  file.current.payments[0].bounce(bounce("2027-02-28"))
  expect now(file).move == :employee and now(file).latest.correction()?.proof == :bounced
  expect now(file).last_return?.paid_to == member("222")
}

test "a payment only proves the details that it was sent to" {
  var file = corrected_file()
  file.resend(0, sent_to(member("222")))
  file.current.payments[0].accept(day("2027-03-01"))
  expect now(file).latest.correction()?.proof == :proven
  correct_to(edit file, "333")
  expect now(file).latest.correction()?.proof == :untried
}

test "the total and the deadline count what's with the fund, but not what's accepted" {
  var file = EmployeeFile {}
  file.record("late", returned(100.10, deadline: "2027-03-20"), first_of_march)
  file.record("accepted", returned(20.00, deadline: "2027-03-02"), first_of_march)
  file.record("sent", returned(3.05, deadline: "2027-03-05"), first_of_march)
  correct_to(edit file, "222")
  for at in [1, 2] { file.resend(at, sent_to(member("222"))) }
  file.current.payments[1].accept(day("2027-03-01"))

  standing = now(file)
  expect standing.outstanding == 103.15 and standing.deadline == day("2027-03-05")
  expect standing.payments.map(it => it.id) == ["accepted", "sent", "late"]
}

test "the latest return is the one that came back last, whatever its deadline" {
  var file = EmployeeFile {}
  file.record("a", returned(1.00, deadline: "2027-03-01"), first_of_march)
  file.record(
    "b",
    Return { ..returned(2.00, deadline: "2027-03-02"), bounce: bounce("2027-02-27") },
    first_of_march,
  )

  file.record("c", returned(3.00, deadline: "2027-03-03"), first_of_march)
  expect now(file).last_return?.terms.amount == 2.00
}
