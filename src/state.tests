// These tests break each rule in `State.rules` on purpose. The mutations never do, so nothing else
// would notice if a rule were weakened or removed.
import ./employee_file { Correction, corrected_file }
import ./samples { bounce, day, member, returned, sent_to }
import ../share/payments

// Pat is a clerk, and everyone else is an employee. Returns the name of a rule that the edit
// breaks.
fn broken_rule(user_id: Str, file: EmployeeFile, make_edit: fn(edit State)) -> Text {
  var before = State {}
  before.files.insert("ann", Private("ann", file))
  add_entry(edit before, "ann", "first")
  role = if user_id == "pat" { Role.clerk } else { Role.employee }
  var after = copy before, tx = saved_state.fake_tx(user_id, Moment.epoch(), role.rank())
  make_edit(edit after)
  saved_state.run_rules(before, after, edit tx)
  if tx.broken_rule is some(rule) { "{rule.text()}" } else { "" }
}

fn add_entry(edit db: State, employee_id: Str, id: Str) {
  entry = Entry { at: Moment.epoch(), author_id: "pat", kind: :returned, text: id }
  db.entries.put((employee_id, id), Private(history.owner, entry))
}

// The same for a change to Ann's file, which is entered in her history.
fn broken_by_change(user_id: Str, file: EmployeeFile, change: fn(edit EmployeeFile)) -> Text {
  var changed = copy file
  change(edit changed)
  broken_rule(user_id, file, db => {
    db.files.put("ann", Private("ann", changed))
    add_entry(edit db, "ann", "second")
  })
}

fn correction(number: Str, is_from_payroll: Bool = false) -> Correction {
  Correction { details: member(number), given_on: day("2027-02-25"), is_from_payroll }
}

// Her first payment has been resent to 222.
fn resent_file() -> EmployeeFile {
  var file = corrected_file()
  file.resend(0, sent_to(member("222")))
  file
}

test "only payroll can set someone else's name" {
  expect broken_rule(each("ann", "pat"), corrected_file(), db => db.names.put("ann", "Ann")) == ""
  expect broken_rule("bo", corrected_file(), db => db.names.put("ann", "Ann")).contains("name")
}

test "a file belongs to its employee, and is never removed" {
  expect broken_rule("pat", corrected_file(), db => db.files.remove("ann")).contains("belongs")
  expect broken_rule(
    "pat",
    corrected_file(),
    db => db.files.put("bo", Private("ann", EmployeeFile {})),
  ).contains("belongs")
}

test "an employee can only add a correction, and only to their own file" {
  file = corrected_file()
  expect broken_by_change("ann", file, it => it.correct(correction("333"))) == ""
  expect broken_by_change("bo", file, it => it.correct(correction("333")))
    .contains("someone else's file")
  expect broken_by_change("ann", file, it => it.correct(correction("333", is_from_payroll: true)))
    .contains("only correct")
  expect broken_by_change("ann", file, it => it.resend(0, sent_to(member("222"))))
    .contains("only correct")
}

test "every change is in the history, which is never altered" {
  file = corrected_file()
  expect broken_rule("pat", file, db => db.files.put("ann", Private("ann", resent_file())))
    .contains("adds to")
  expect broken_rule("pat", file, db => db.entries.remove(("ann", "first")))
    .contains("never altered")
}

test "a payment isn't resent to details that have bounced or been replaced" {
  var file = corrected_file()
  file.current.corrections.push(correction("333"))
  sending = sent_to(member(each("111", "222", "333")))
  broken =
    broken_by_change("pat", file, it => { it.current.payments[0].progress = :with_fund(sending) })
  expect if sending.details == member("333") { broken == "" } else { broken.contains("resent") }

  file.current.corrections.push(correction("1-1-1"))
  expect broken_by_change("pat", file, it => {
    it.current.payments[0].progress = :with_fund(sent_to(member("1-1-1")))
  }).contains("resent")
}

test "an amount can't be dropped, accepted unsent, or sent again while it's with the fund" {
  broken = broken_by_change("pat", resent_file(), it => match each(0..6) {
    0 => _ = it.current.payments.pop()
    1 => it.current.payments[1].progress = :accepted(sent_to(member("222")), day("2027-03-01"))
    2 => it.current.payments[0].progress = :accepted(sent_to(member("333")), day("2027-03-01"))
    3 => it.current.payments[0].progress =
      :with_fund(payments.Sending { ..sent_to(member("222")), reference: "again" })
    4 => it.current.payments[0].progress = :struck_out
    else => it.current.payments[1].original.paid_to = member("999")
  })

  expect broken.contains("one step")
}

test "the fund's answer and a further return are allowed" {
  file = resent_file()
  expect broken_by_change("pat", file, it => it.current.payments[0].bounce(bounce())) == ""
  expect broken_by_change("pat", file, it => it.current.payments[0].accept(day("2027-03-01"))) == ""
  expect broken_by_change("pat", file, it => it.record("c", returned(5.00))) == ""
}
