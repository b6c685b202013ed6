import ../share/payments { Bounce, Reason }
import ./sample_files { correct_to, corrected_file }
import ./samples { bounce, day, family_fund, first_of_march, member, returned, sent_to }

fn pay(edit file: EmployeeFile, at: Size, number: Str) {
  file.resend(at, sent_to(member(number)))
  file.current.payments[at].accept(day("2027-03-01"))
}

test "a case closes when its last amount is accepted, and not before" {
  var file = corrected_file()
  pay(edit file, 0, "222")
  expect file.current.is_open()
  file.resend(1, sent_to(member("222")))
  expect file.current.is_open()
  file.current.payments[1].accept(day("2027-03-01"))
  expect not file.current.is_open()
  expect correct_to(edit file, "333") fails e and e.message.contains("Nothing is outstanding")
}

test "details that have bounced can't be given or used again, however they're typed" {
  var file = corrected_file()
  expect correct_to(edit file, each("111", "1 1-1")) fails e
    and e.message.contains("already come back")

  file.resend(0, sent_to(member("222")))
  file.current.payments[0].bounce(bounce())
  expect file.usable_details() is none
  expect file.resend(each(0, 1), sent_to(member("222"))) fails e and e.message.contains("come back")
}

test "details that have been replaced can't be used, unless they're given again" {
  var file = corrected_file()
  correct_to(edit file, "333")
  expect file.resend(0, sent_to(member("222"))) fails e and e.message.contains("replaced")
  correct_to(edit file, "222")
  file.resend(0, sent_to(member("222")))
}

test "a late return from the old details leaves the corrected ones usable" {
  var file = corrected_file()
  file.record("c", returned(300.00), first_of_march)
  expect file.usable_details() == member("222") and file.earlier.is_empty()
  file.record("d", returned(400.00, paid_to: member("222")), first_of_march)
  expect file.usable_details() is none
}

test "an amount is resent once, and only then can the fund answer" {
  var file = corrected_file()
  expect file.current.payments[0].accept(day("2027-03-01")) fails _
  expect file.current.payments[0].bounce(bounce()) fails _
  file.resend(0, sent_to(member("222")))
  expect file.resend(0, sent_to(member("222"))) fails e and e.message.contains("twice")
  file.current.payments[0].accept(day("2027-03-01"))
  expect file.resend(0, sent_to(member("222"))) fails _
}

test "a later return opens a new case, which remembers bounces and the details that worked" {
  var file = corrected_file()
  for at in 0..2 { pay(edit file, at, "222") }
  file.record("c", returned(300.00, paid_to: member("999")), first_of_march)
  expect file.earlier.size == 1 and file.current.payments.size == 1
  expect file.usable_details() == member("222")
  expect file.find("a") fails _
  expect correct_to(edit file, "111") fails _
  correct_to(edit file, "222")
}

// The amount comes back from 1 on the 20th, is resent to 2 on the 21st, and so on until it's
// accepted.
test "once an amount is accepted, the only new return of it is of the money that was accepted" {
  bounces = each(1..=3)
  var file = EmployeeFile {}
  file.record(
    "a",
    Return { ..returned(5.00, paid_to: member("1")), bounce: bounce("2027-02-20") },
    first_of_march,
  )
  for number in 2..=bounces + 1 {
    correct_to(edit file, "{number}")
    file.resend(0, Sending {
      ..sent_to(member("{number}")),
      sent_on: day("2027-02-{17 + 2 * number}"),
    })

    if number <= bounces {
      file.current.payments[0].bounce(bounce("2027-02-{18 + 2 * number}"))
    }
  }

  file.current.payments[0].accept(day("2027-02-26"))
  if each(false, true) { file.record("b", returned(9.00), first_of_march) }

  (from, on) = (each(1..=bounces + 1), each(19..=28))
  notice = Return { ..returned(5.00, paid_to: member("{from}")), bounce: bounce("2027-02-{on}") }
  is_accepted_money = from == bounces + 1 and on >= 19 + 2 * bounces
  expect file.has_return(notice) == not is_accepted_money
}

// The details are given before they bounce, so that resending to them is tried as well.
test "whatever the reason and whenever it was, only another name or number gets past a bounce" {
  (reason, is_further_bounce) = (each(Reason.all), each(false, true))
  (bad, other_number) = each((member("5"), member("6")), (family_fund("5555"), family_fund("6666")))
  (name, is_new_name) = each(("Ann Lee", false), ("ann, lee.", false), ("Ann M Lee", true))
  has_new_number = each(false, true)
  tried = Details { ..(if has_new_number { other_number } else { bad }), member_name: name }
  correction = Correction { details: tried, given_on: day("2027-02-25"), is_from_payroll: false }
  notice = Bounce { ..bounce(), reason }

  var file = corrected_file()
  if is_further_bounce {
    file.correct(Correction { ..correction, details: bad })
    file.resend(0, sent_to(bad))
    file.correct(correction)
    file.current.payments[0].bounce(notice)
  } else {
    file.correct(correction)
    file.record("c", Return { ..returned(3.00, paid_to: bad), bounce: notice }, first_of_march)
  }

  is_good = has_new_number or (is_new_name and reason is not :account_closed | :fund_not_found)
  var resent = copy file
  expect (resent.resend(0, sent_to(tried)) fails _) == not is_good

  correct_to(edit file, "777")
  for at in 0..file.current.payments.size { pay(edit file, at, "777") }
  file.record("d", returned(4.00), first_of_march)
  expect (file.correct(correction) fails _) == not is_good
}

test "a new service address gets past every reason but a closed account" {
  (reason, is_further_bounce) = (each(Reason.all), each(false, true))
  (bad, notice) = (family_fund("5555", esa: "FLOW"), Bounce { ..bounce(), reason })
  tried = Details { ..family_fund("5555", esa: "OTHER"), member_name: each("Ann Lee", "Ann M Lee") }
  correction = Correction { details: tried, given_on: day("2027-02-25"), is_from_payroll: false }

  var file = corrected_file()
  if is_further_bounce {
    file.correct(Correction { ..correction, details: bad })
    file.resend(0, sent_to(bad))
    file.correct(correction)
    file.current.payments[0].bounce(notice)
  } else {
    file.correct(correction)
    file.record("c", Return { ..returned(3.00, paid_to: bad), bounce: notice }, first_of_march)
  }

  var resent = copy file
  resent.current.payments[0].progress = :with_fund(sent_to(tried))
  expect file_rules.resends_use_good_details(file, resent) == (reason is not :account_closed)
  expect (file.correct(correction) fails _) == (reason is :account_closed)
  expect (file.resend(0, sent_to(tried)) fails _) == (reason is :account_closed)
}

// An earlier release took this correction, and may have had the money marked as accepted there.
test "a closed account that's already saved under another name is barred, and its money can come back" {
  closed = Return { ..returned(5.00), bounce: Bounce { ..bounce(), reason: :account_closed } }
  renamed = Details { ..member("111"), member_name: each("Ann Lee.", "Ann M Lee") }
  var file = EmployeeFile {}
  file.record("a", closed, first_of_march)
  file.current.corrections.push(Correction {
    details: renamed,
    given_on: day("2027-02-25"),
    is_from_payroll: false,
  })

  expect file.usable_details() is none
  expect file.resend(0, sent_to(renamed)) fails e and e.message.contains("A number has to change")

  file.current.payments[0].progress = :accepted(sent_to(renamed), day("2027-02-26"))
  notice = Return { ..closed, bounce: bounce("2027-03-01") }
  expect file.has_return(notice) and not file.has_return(Return { ..notice, paid_to: renamed })
}
