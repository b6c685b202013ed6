import ../share/payments { Amount, Bounce, Reason, Return }
import ./employee_file { give }
import ./samples { bounce, day, first_of_march, member, named, returned, sent_to }

// ## Which details

fn add(edit file: EmployeeFile, amount: Amount, paid_to: Details = member("111")) {
  file.record(
    "{amount} from {paid_to.summary()}",
    returned(amount, paid_to: paid_to),
    first_of_march,
  )
}

fn send(edit file: EmployeeFile, at: Size, details: Details, on: Str = "2027-02-25") {
  file.correct(Correction { details, given_on: day(on), is_from_payroll: false })
  file.resend(at, Sending { ..sent_to(details), sent_on: day(on) })
}

fn accept(edit file: EmployeeFile, at: Size, on: Str = "2027-02-26") {
  file.current.payments[at].accept(day(on))
}

// Ann's $100 has been resent to 222.
fn resent_file() -> EmployeeFile {
  var file = EmployeeFile {}
  add(edit file, 100.00)
  send(edit file, 0, member("222"), on: "2026-11-25")
  file
}

// What the case that this return opens on 1 March would start with, and the date of acceptance.
fn carried(take file: EmployeeFile, next: Return = returned(120.00)) -> (Details, Text)? {
  expect not file.current.is_open()
  file.record("next", next, first_of_march)
  correction = try file.current.corrections.first()
  (correction.details, "{try correction.carried_from}")
}

test "the acceptance has to be no more than 90 days before today" {
  var file = resent_file()
  (on, is_carried) = each(("2027-03-01", true), ("2026-12-01", true), ("2026-11-30", false))
  accept(edit file, 0, on: on)
  expect carried(file) == if is_carried { some((member("222"), Text(on))) } else { none }
}

test "nothing is carried over if no money has been accepted" {
  var file = EmployeeFile {}
  expect carried(file) is none
  add(edit file, 100.00)
  give(edit file, "222")
  file.strike_out(0)
  expect carried(file) is none
}

// These two spellings are the same details, so neither replaces the other.
test "it goes by the acceptance, then the resend, and then which was recorded later" {
  (first, second, winner) = each(
    (("25", "28"), ("26", "27"), 0),
    (("26", "27"), ("25", "28"), 1),
    (("26", "27"), ("25", "27"), 0),
    (("25", "27"), ("26", "27"), 1),
    (("25", "27"), ("25", "27"), 1),
  )
  (spellings, days) = ([member("222"), member("2-2-2")], [first, second])
  is_one_case = each(true, false)
  var file = EmployeeFile {}
  for i, (sent_on, accepted_on) in days {
    if i == 0 { add(edit file, 1.00) }
    if i == (if is_one_case { 0 } else { 1 }) { add(edit file, 2.00) }
    at = if is_one_case { i } else { 0 }
    send(edit file, at, spellings[i], on: "2027-02-{sent_on}")
    accept(edit file, at, on: "2027-02-{accepted_on}")
  }

  expect carried(file) == some((spellings[winner], "2027-02-{days[winner].1}"))
}

test "details that have bounced aren't carried over, even if it's by this return" {
  var file = resent_file()
  accept(edit file, 0)
  (paid_to, reason, is_carried) = each<(Details, Reason, Bool)>(
    (member("2 22"), :member_not_found, false),
    (named("Ann M Lee", "222"), :account_closed, false),
    (named("Ann M Lee", "222"), :name_mismatch, true),
  )
  next = Return { ..returned(120.00, paid_to: paid_to), bounce: Bounce { ..bounce(), reason } }
  expect (carried(file, next: next) is not none) == is_carried
}

test "money that came back after acceptance proves nothing, but another amount may" {
  var file = resent_file()
  has_another = each(false, true)
  if has_another {
    add(edit file, 50.00)
    send(edit file, 1, member("222"))
    accept(edit file, 1, on: "2027-02-25")
  }

  accept(edit file, 0)
  expect carried(file, next: returned(100.00, paid_to: member("999")))
    == if has_another { some((member("222"), "2027-02-25")) } else { none }
}

test "details that have been replaced aren't carried over, unless they were given again" {
  var file = resent_file()
  (is_in_later_case, is_given_again) = (each(false, true), each(false, true))
  if is_in_later_case {
    accept(edit file, 0)
    add(edit file, 40.00)
  }

  give(edit file, "333")
  if is_given_again { give(edit file, "2-2-2") }
  if is_in_later_case { file.strike_out(0) } else { accept(edit file, 0) }
  expect carried(file) == if is_given_again { some((member("222"), "2027-02-26")) } else { none }
}

test "details stay replaced if what replaced them is withdrawn, and stay turned down" {
  var file = resent_file()
  add(edit file, 40.00)
  if each(false, true) {
    file.turn_down("You've left this fund")
  } else {
    file.correct(Correction {
      details: member("999"),
      given_on: day("2027-02-25"),
      is_from_payroll: true,
    })
  }

  file.strike_out(1)
  accept(edit file, 0)
  expect carried(file) is none
}

test "no other acceptance is tried if the last one's details can't be used" {
  var file = resent_file()
  add(edit file, 50.00)
  send(edit file, 1, member("333"))
  accept(edit file, 1, on: "2027-02-27")
  (on, paid_to) = each(("2027-02-28", "111"), ("2027-02-26", "333"))
  accept(edit file, 0, on: on)
  expect carried(file, next: returned(120.00, paid_to: member(paid_to))) is none
}
