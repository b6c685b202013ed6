// These tests break each rule in `State.rules` on purpose. The mutations never do, so nothing else
// would notice if a rule were weakened or removed.
import ./employee_file { Case, Correction }
import ./report_line
import ./sample_files { corrected_file, resent_file }
import ./sample_lines { row }
import ./samples { bounce, day, first_of_march, member, returned, sent_to }
import ../share/payments

// Pat is a clerk, and everyone else is an employee. Returns the name of a rule that the edit
// breaks.
fn broken_rule(user_id: Str, file: EmployeeFile, make_edit: fn(edit State)) -> Text {
  var before = State {}
  before.files.insert("ann", Private("ann", file))
  add_entry(edit before, "ann", "first")
  role = if user_id == "pat" { Role.clerk } else { Role.employee }
  var after = copy before
  var tx = saved_state.fake_tx(user_id, day("2027-03-01").start_of_day(), role.rank())
  make_edit(edit after)
  saved_state.run_rules(before, after, edit tx)
  if tx.broken_rule is some(rule) { "{rule.text()}" } else { "" }
}

fn add_entry(edit db: State, employee_id: Str, id: Str) {
  entry = Entry { at: Moment.epoch(), author_id: "pat", kind: :returned, text: id }
  db.entries.put((employee_id, id), Private(history.owner, entry))
}

// The same for a change to Ann's file, which is entered in her history.
fn broken_by_change(user_id: Str, file: EmployeeFile, change: fn(edit EmployeeFile)) -> Text {
  var changed = copy file
  change(edit changed)
  broken_rule(user_id, file, db => {
    db.files.put("ann", Private("ann", changed))
    add_entry(edit db, "ann", "second")
  })
}

fn correction(number: Str, is_from_payroll: Bool = false) -> Correction {
  Correction {
    details: member(number),
    given_on: day("2027-02-25"),
    is_from_payroll,
    amounts_before: 2,
  }
}

// Both of her payments have been accepted.
fn closed_file() -> EmployeeFile {
  var file = resent_file()
  file.resend(1, sent_to(member("222")))
  for edit payment in file.current.payments { payment.accept(day("2027-03-01")) }
  file
}

test "only payroll can set someone else's name" {
  expect broken_rule(each("ann", "pat"), corrected_file(), db => db.names.put("ann", "Ann")) == ""
  expect broken_rule("bo", corrected_file(), db => db.names.put("ann", "Ann")).contains("name")
}

test "a file belongs to its employee, and is never removed" {
  expect broken_rule("pat", corrected_file(), db => db.files.remove("ann")).contains("belongs")
  expect broken_rule(
    "pat",
    corrected_file(),
    db => db.files.put("bo", Private("ann", EmployeeFile {})),
  ).contains("belongs")
}

test "an employee can only add a correction, and only to their own file" {
  file = corrected_file()
  expect broken_by_change("ann", file, it => it.correct(correction("333"))) == ""
  expect broken_by_change("bo", file, it => it.correct(correction("333")))
    .contains("someone else's file")
  expect broken_by_change("ann", file, it => it.correct(correction("333", is_from_payroll: true)))
    .contains("only correct")
  expect broken_by_change("ann", file, it => it.resend(0, sent_to(member("222"))))
    .contains("only correct")
}

test "an employee can't add details to a closed case, or change anything along with them" {
  expect broken_by_change(
    "ann",
    closed_file(),
    it => it.current.corrections.push(correction("333")),
  ).contains("only correct")
  broken = broken_by_change("ann", corrected_file(), it => {
    it.correct(correction("333"))
    match each(0..3) {
      0 => it.current.payments[0].original.terms.amount = 900.00
      1 => it.current.corrections[0].objection = "No"
      else => it.current.corrections[1].objection = "No"
    }
  })

  expect broken.contains("only correct")
}

test "every change is in the history, which is never altered" {
  file = corrected_file()
  expect broken_rule("pat", file, db => db.files.put("ann", Private("ann", resent_file())))
    .contains("adds to")
  expect broken_rule("pat", file, db => db.entries.remove(("ann", "first")))
    .contains("never altered")
}

test "an imported line is never forgotten" {
  answer = report_line.read(row()).answer
  line = Imported {
    address: "a",
    applied: Private(history.owner, Applied { answer, payment_id: "a" }),
  }

  var before = State {}
  before.imported.insert(("ann", "first"), line)
  var after = copy before
  var tx = saved_state.fake_tx("pat", day("2027-03-01").start_of_day(), Role.clerk.rank())
  if each(false, true) {
    after.imported.remove(("ann", "first"))
  } else {
    after.imported.put(("ann", "first"), Imported { ..line, address: "b" })
  }

  saved_state.run_rules(before, after, edit tx)
  expect tx.broken_rule is some(rule) and "{rule.text()}".contains("never forgotten")
}

test "a mended address is never forgotten" {
  var before = State {}
  before.mended.insert("amm@example.com", Set.of([Text("ann")]))
  var tx = saved_state.fake_tx("pat", day("2027-03-01").start_of_day(), Role.clerk.rank())
  saved_state.run_rules(before, State {}, edit tx)
  expect tx.broken_rule is some(rule) and "{rule.text()}".contains("mended address")
}

test "a payment isn't resent to details that have bounced or been replaced" {
  var file = corrected_file()
  file.current.corrections.push(correction("333"))
  sending = sent_to(member(each("111", "222", "333")))
  broken =
    broken_by_change("pat", file, it => { it.current.payments[0].progress = :with_fund(sending) })
  expect if sending.details == member("333") { broken == "" } else { broken.contains("resent") }

  file.current.corrections.push(correction("1-1-1"))
  expect broken_by_change("pat", file, it => {
    it.current.payments[0].progress = :with_fund(sent_to(member("1-1-1")))
  }).contains("resent")
}

test "a payment isn't resent to details that are turned down, or that bounce in the same change" {
  to_latest = sent_to(member("222"))
  broken = broken_by_change("pat", resent_file(), it => {
    it.current.payments[1].progress = :with_fund(to_latest)
    if each(true, false) { it.turn_down("No") } else { it.current.payments[0].bounce(bounce()) }
  })

  expect broken.contains("resent")
}

test "details that bounced in an earlier case can't be given or used" {
  var file = closed_file()
  file.record("c", returned(5.00, paid_to: member("999")), first_of_march)
  expect broken_by_change("pat", file, it => it.current.corrections.push(correction("111")))
    .contains("aren't taken as a correction")

  file.current.corrections.push(correction("111"))
  expect broken_by_change("pat", file, it => {
    it.current.payments[0].progress = :with_fund(sent_to(member("111")))
  }).contains("resent")
}

test "payroll can't drop, alter or reorder a correction, or lift an objection" {
  var file = corrected_file()
  file.correct(correction("333"))
  expect broken_by_change("pat", file, it => it.turn_down("No")) == ""

  file.turn_down("No")
  broken = broken_by_change("pat", file, it => match each(0..6) {
    0 => _ = it.current.corrections.pop()
    1 => _ = it.current.corrections.remove(0)
    2 => it.current.corrections.swap(0, 1)
    3 => it.current.corrections[0].details = member("444")
    4 => it.current.corrections[1].objection = none
    else => it.current.corrections[1].objection = "Another reason"
  })

  expect broken.contains("never dropped or altered")
}

test "only payroll can give details that were turned down, however long ago in the case" {
  var file = corrected_file()
  file.turn_down("No")
  file.correct(correction("333"))
  is_from_payroll = each(false, true)
  broken = broken_by_change("pat", file, it => {
    it.current.corrections.push(correction("2-2-2", is_from_payroll: is_from_payroll))
  })

  expect if is_from_payroll { broken == "" } else { broken.contains("bring back") }
}

test "a strike-out withdraws payroll's later details, and nothing else does" {
  var file = corrected_file()
  file.correct(correction("333", is_from_payroll: true))
  expect broken_by_change("pat", file, it => it.strike_out(1)) == ""

  broken = broken_by_change("pat", file, it => match each(0..4) {
    0 => it.current.payments[1].strike_out()
    1 => it.current.corrections[1].is_withdrawn = true
    2 => it.current.corrections.push(Correction { ..correction("444"), amounts_before: 1 })
    else => {
      it.strike_out(1)
      it.current.corrections[0].is_withdrawn = true
    }
  })

  expect broken.contains("strike-out withdraws")
}

test "details that a resend spared go when it does, and not before" {
  var file = corrected_file()
  file.correct(correction("333", is_from_payroll: true))
  file.resend(0, sent_to(member("333")))
  expect broken_by_change("pat", file, it => it.current.payments[1].strike_out())
    .contains("strike-out withdraws")

  file.strike_out(1)
  expect broken_by_change("pat", file, it => it.take_back(0)) == ""
  broken = broken_by_change("pat", file, it => match each(0..3) {
    0 => it.current.payments[0].take_back()
    1 => it.current.corrections[1].is_withdrawn = true
    else => it.current.corrections[0].is_in_doubt = true
  })

  expect broken.contains("strike-out withdraws")
}

test "withdrawn details stay withdrawn, and aren't paid to" {
  var file = corrected_file()
  file.correct(correction("333", is_from_payroll: true))
  file.strike_out(1)
  expect broken_by_change("pat", file, it => { it.current.corrections[1].is_withdrawn = false })
    .contains("never dropped or altered")
  expect broken_by_change("pat", file, it => {
    it.current.payments[0].progress = :with_fund(sent_to(member("333")))
  }).contains("only resent")
}

fn carried(number: Str) -> Correction {
  Correction { ..correction(number), amounts_before: 1, carried_from: first_of_march }
}

test "a case only starts with details that were accepted, just as they were" {
  slip = each(0..7)
  broken = broken_by_change("pat", closed_file(), it => {
    it.record("c", returned(5.00), first_of_march)
    match slip {
      0 => it.record("d", returned(6.00, paid_to: member("222")), first_of_march)
      1 => it.current.corrections = [carried(each("333", "2-2-2"))]
      2 => it.current.corrections[0].details.fund_name = "Wattle"
      3 => it.current.corrections[0].carried_from = day("2027-02-28")
      4 => it.current.corrections[0].is_from_payroll = true
      5 => it.current.corrections.push(carried("222"))
      else => it.current.payments[0].original.paid_to = member("222")
    }
  })

  expect if slip == 0 { broken == "" } else { broken.contains("only starts with") }
}

test "details aren't carried over if they've bounced, been replaced or been turned down" {
  var file = closed_file()
  match each(0..4) {
    0 => file.current.payments[0].original.paid_to = member("222")
    1 => file.current.corrections.push(correction("333"))
    2 => file.current.corrections[0].objection = "No"
    else => {
      file.record("c", returned(5.00), first_of_march)
      file.correct(correction("333"))
      file.strike_out(0)
    }
  }

  expect broken_by_change("pat", file, it => {
    it.record("d", returned(6.00), first_of_march)
    it.current.corrections = [carried("222")]
  }).contains("only starts with")
}

test "nobody can carry details into a case that's already open" {
  var file = closed_file()
  file.record("c", returned(5.00), first_of_march)
  file.current.corrections.clear()
  expect broken_by_change(
    each("pat", "ann"),
    file,
    it => it.current.corrections.push(carried("222")),
  ).contains("only starts with")
}

test "a closed case is filed as it was, and then never changes" {
  expect broken_by_change(
    "pat",
    closed_file(),
    it => it.record("c", returned(5.00), first_of_march),
  ) == ""
  expect broken_by_change("pat", corrected_file(), it => {
    it = EmployeeFile { earlier: [closed_file().current] }
  }).contains("filed away")

  var file = closed_file()
  file.record("c", returned(5.00), first_of_march)
  broken = broken_by_change("pat", file, it => match each(0..3) {
    0 => it.earlier = [Case {}]
    1 => it.earlier[0].payments[0].original.paid_to = member("999")
    else => it.earlier[0].corrections.clear()
  })

  expect broken.contains("filed away")
}

test "one change can accept what's with the fund and file the case, but do nothing else to it" {
  var file = closed_file()
  file.take_back(0)
  slip = each(0..7)
  broken = broken_by_change("pat", file, it => {
    edit payment = it.current.payments[0]
    payment.accept(day("2027-03-01"))
    match slip {
      0 => {}
      1 => payment.progress =
        :accepted(sent_to(member("222")), day(each("2027-02-25", "2027-03-02")))
      2 => payment.progress = :accepted(sent_to(member("333")), day("2027-03-01"))
      3 => payment.progress = :struck_out
      4 => payment.original.terms.amount = 900.00
      5 => it.current.payments[1].progress = :struck_out
      else => it.current.corrections.clear()
    }

    it.record("c", returned(5.00), first_of_march)
  })

  expect match slip {
    0 => broken == ""
    1 => broken.contains("is dated")
    else => broken.contains("filed away")
  }
}

test "no amount becomes outstanding twice, but one that already is can be put right" {
  expect broken_by_change(
    "pat",
    resent_file(),
    it => it.record("c", returned(each(100.00, 200.00)), first_of_march),
  ).contains("outstanding twice")

  var file = resent_file()
  file.record("c", returned(100.00), first_of_march)
  expect broken_by_change("pat", file, it => it.take_back(0)) == ""
}

test "an amount can't be dropped, accepted unsent, or sent again while it's with the fund" {
  broken = broken_by_change("pat", resent_file(), it => match each(0..6) {
    0 => _ = it.current.payments.pop()
    1 => it.current.payments[1].progress = :accepted(sent_to(member("222")), day("2027-03-01"))
    2 => it.current.payments[0].progress = :accepted(sent_to(member("333")), day("2027-03-01"))
    3 => it.current.payments[0].progress =
      :with_fund(payments.Sending { ..sent_to(member("222")), reference: "again" })
    4 => it.current.payments[0].progress = :struck_out
    else => it.current.payments[1].original.paid_to = member("999")
  })

  expect broken.contains("one step")
}

test "the fund can't have more or less than was resent" {
  var file = resent_file()
  sum: payments.Amount = each(50.00, 150.00)
  expect broken_by_change("pat", file, it => { it.current.payments[0].original.terms.amount = sum })
    .contains("sum that was resent")

  file.current.payments[0].bounce(bounce("2027-02-26"))
  file.current.payments[0].original.terms.amount = sum
  expect broken_by_change("pat", file, it => {
    it.current.payments[0].failed_resends.clear()
    it.current.payments[0].progress = :with_fund(sent_to(member("222")))
  }).contains("sum that was resent")
}

test "a step can't be dated tomorrow, or before the amount's last step" {
  sent_on = day(each("2027-02-23", "2027-03-02"))
  answered_on = each("2027-02-25", "2027-03-02")
  broken = broken_by_change("pat", resent_file(), it => match each(0..5) {
    0 => it.resend(1, payments.Sending { ..sent_to(member("222")), sent_on })
    1 => it.current.payments[0].accept(day(answered_on))
    2 => it.current.payments[0].bounce(bounce(answered_on))
    3 => it.record(
      "c",
      payments.Return { ..returned(5.00), bounce: bounce(each("2027-02-11", "2027-03-02")) },
      first_of_march,
    )
    else => it.current.payments[0].original.terms.payday = day(answered_on)
  })

  expect broken.contains("is dated")
}

test "no change gives an amount a payday before July 1992, but one that has it can still be paid" {
  terms = payments.Terms {
    amount: 5.00,
    payday: day(each("1992-06-30", "0027-12-31")),
    deadline: day("2027-03-10"),
  }

  early = payments.Return { ..returned(5.00), terms }
  expect broken_by_change("pat", corrected_file(), it => it.record("c", early, first_of_march))
    .contains("is dated")
  expect broken_by_change("pat", corrected_file(), it => it.amend(0, terms)).contains("is dated")

  var file = corrected_file()
  file.record("c", early, first_of_march)
  expect broken_by_change("pat", file, it => it.resend(2, sent_to(member("222")))) == ""
  expect broken_by_change("pat", file, it => it.amend(2, returned(5.00).terms)) == ""
}

test "the fund's answer and a further return are allowed" {
  file = resent_file()
  expect broken_by_change("pat", file, it => it.current.payments[0].bounce(bounce("2027-02-26")))
    == ""
  expect broken_by_change("pat", file, it => it.current.payments[0].accept(day("2027-03-01"))) == ""
  expect broken_by_change("pat", file, it => it.record("c", returned(5.00), first_of_march)) == ""
}
