import test_tabs { BrowserTab, css }
import server/scenarios { TestClient, checkpoint, kill, start, wait }
import ../share/latest_details { Proof }
import ../share/payments { Amount, Bounce, Move, Reason, Return, Terms }
import ./cases
import ./cast {
  Employee, a_clerk, accepting, ann_with, give, giving, import_lines, owed, resending, standing_of,
  strike_out,
}
import ./chase
import ./closed
import ./main { play }
import ./outcomes { Outcome }
import ./returns
import ./sample_files { correct_to }
import ./sample_lines { Cells, accepted, back, for_person }
import ./samples { bounce, day, family_fund, first_of_march, member, named, returned, sent_to }

// ## Which details

fn add(edit file: EmployeeFile, amount: Amount, paid_to: Details = member("111")) {
  file.record(
    "{amount} from {paid_to.summary()}",
    returned(amount, paid_to: paid_to),
    first_of_march,
  )
}

fn send(edit file: EmployeeFile, at: Size, details: Details, on: Str = "2027-02-25") {
  file.correct(Correction { details, given_on: day(on), is_from_payroll: false })
  file.resend(at, Sending { ..sent_to(details), sent_on: day(on) })
}

fn mark_accepted(edit file: EmployeeFile, at: Size, on: Str = "2027-02-26") {
  file.current.payments[at].accept(day(on))
}

// Ann's $100 went to 222 so long ago that its acceptance can be over 90 days old.
fn resent_in_november() -> EmployeeFile {
  var file = EmployeeFile {}
  add(edit file, 100.00)
  send(edit file, 0, member("222"), on: "2026-11-25")
  file
}

// What the case that this return opens on 1 March would start with, and the date of acceptance.
fn carried(take file: EmployeeFile, next: Return = returned(120.00)) -> (Details, Text)? {
  expect not file.current.is_open()
  file.record("next", next, first_of_march)
  correction = try file.current.corrections.first()
  (correction.details, "{try correction.carried_from}")
}

test "the acceptance has to be no more than 90 days before today" {
  var file = resent_in_november()
  (on, is_carried) = each(("2027-03-01", true), ("2026-12-01", true), ("2026-11-30", false))
  mark_accepted(edit file, 0, on: on)
  expect carried(file) == if is_carried { some((member("222"), Text(on))) } else { none }
}

test "nothing is carried over if no money has been accepted" {
  var file = EmployeeFile {}
  expect carried(file) is none
  add(edit file, 100.00)
  correct_to(edit file, "222")
  file.strike_out(0)
  expect carried(file) is none
}

// These two spellings are the same details, so neither replaces the other.
test "it goes by the acceptance, then the resend, and then which was recorded later" {
  (first, second, winner) = each(
    (("25", "28"), ("26", "27"), 0),
    (("26", "27"), ("25", "28"), 1),
    (("26", "27"), ("25", "27"), 0),
    (("25", "27"), ("26", "27"), 1),
    (("25", "27"), ("25", "27"), 1),
  )
  (spellings, days) = ([member("222"), member("2-2-2")], [first, second])
  is_one_case = each(true, false)
  var file = EmployeeFile {}
  for i, (sent_on, accepted_on) in days {
    if i == 0 { add(edit file, 1.00) }
    if i == (if is_one_case { 0 } else { 1 }) { add(edit file, 2.00) }
    at = if is_one_case { i } else { 0 }
    send(edit file, at, spellings[i], on: "2027-02-{sent_on}")
    mark_accepted(edit file, at, on: "2027-02-{accepted_on}")
  }

  expect carried(file) == some((spellings[winner], "2027-02-{days[winner].1}"))
}

test "details that have bounced aren't carried over, even if it's by this return" {
  var file = resent_in_november()
  mark_accepted(edit file, 0)
  (paid_to, reason, is_carried) = each<(Details, Reason, Bool)>(
    (member("2 22"), :member_not_found, false),
    (named("Ann M Lee", "222"), :account_closed, false),
    (named("Ann M Lee", "222"), :name_mismatch, true),
  )
  next = Return { ..returned(120.00, paid_to: paid_to), bounce: Bounce { ..bounce(), reason } }
  expect (carried(file, next: next) is not none) == is_carried
}

test "money that came back after acceptance proves nothing, but another amount may" {
  var file = resent_in_november()
  has_another = each(false, true)
  if has_another {
    add(edit file, 50.00)
    send(edit file, 1, member("222"))
    mark_accepted(edit file, 1, on: "2027-02-25")
  }

  mark_accepted(edit file, 0)
  expect carried(file, next: returned(100.00, paid_to: member("999")))
    == if has_another { some((member("222"), "2027-02-25")) } else { none }
}

test "details that have been replaced aren't carried over, unless they were given again" {
  var file = resent_in_november()
  (is_in_later_case, is_given_again) = (each(false, true), each(false, true))
  if is_in_later_case {
    mark_accepted(edit file, 0)
    add(edit file, 40.00)
  }

  correct_to(edit file, "333")
  if is_given_again { correct_to(edit file, "2-2-2") }
  if is_in_later_case { file.strike_out(0) } else { mark_accepted(edit file, 0) }
  expect carried(file) == if is_given_again { some((member("222"), "2027-02-26")) } else { none }
}

test "details stay replaced if what replaced them is withdrawn, and stay turned down" {
  var file = resent_in_november()
  add(edit file, 40.00)
  if each(false, true) {
    file.turn_down("You've left this fund")
  } else {
    file.correct(Correction {
      details: member("999"),
      given_on: day("2027-02-25"),
      is_from_payroll: true,
    })
  }

  file.strike_out(1)
  mark_accepted(edit file, 0)
  expect carried(file) is none
}

test "no other acceptance is tried if the last one's details can't be used" {
  var file = resent_in_november()
  add(edit file, 50.00)
  send(edit file, 1, member("333"))
  mark_accepted(edit file, 1, on: "2027-02-27")
  (on, paid_to) = each(("2027-02-28", "111"), ("2027-02-26", "333"))
  mark_accepted(edit file, 0, on: on)
  expect carried(file, next: returned(120.00, paid_to: member(paid_to))) is none
}

// ## Through the server and the page

fn back_on(returned_on: Str, amount: Amount, payday: Str, paid_to: Str = "111") -> Return {
  terms = Terms { amount, payday: day(payday), deadline: day("2027-03-09") }
  Return { terms, paid_to: member(paid_to), bounce: bounce(returned_on) }
}

fn next_pay(paid_to: Str = "111") -> Return {
  back_on("2027-03-01", 120.00, "2027-02-26", paid_to: paid_to)
}

// Ann has one closed case, whose $100 was accepted at 222.
fn ann_paid(
  clerk: TestClient,
  first: Return = returned(100.00),
  sent_on: Str = "2027-02-25",
  accepted_on: Str = "2027-02-26",
) -> Employee {
  ann = owed(clerk, "Ann Lee", [first])
  give(ann, "222")
  clerk.send(resending(ann, [0], on: sent_on))
  clerk.send(accepting(ann, [0], on: accepted_on))
  ann
}

fn record(clerk: TestClient, ann: Employee, notice: Return = next_pay()) {
  clerk.send(Server.returns.record(ann.id, notice))
}

// Whose move it is on the chase list, and whether a reminder is due.
fn chased(clerk: TestClient, ann: Employee) -> (Move, Bool)? {
  row = try clerk.send(Server.chase.list()).rows.first_where(it => it.id == ann.id)
  (row.move, row.chasing.is_due)
}

// The badge, each value, and where they came from.
fn card(tab: BrowserTab) -> List<Text> {
  ["header .badge", "dd", "p"].flat_map(
    part => tab.texts(css("[aria-label='Corrected details'] {part}"))
  )
}

fn expect_222_carried_over(clerk: TestClient, ann: Employee) {
  expect standing_of(ann).outstanding == 120.00 and chased(clerk, ann) == some((:payroll, false))
  expect clerk.open_tab("/chase").has_text(css("tbody"), "Payroll to resend")
  for tab in [ann.client.open_tab("/"), clerk.open_tab("/cases/{ann.id}")] {
    expect card(tab) == [
      "Not tried yet",
      "Wattle Super",
      "WAT0100AU",
      "222",
      "Ann Lee",
      "Carried over from the payment accepted on 26 Feb 2027.",
    ]
  }

  expect clerk.send(Server.cases.history(ann.id))[0].text.starts_with(
    "$120.00 for 26 Feb 2027 came back on 1 Mar 2027 from Wattle Super, member 111: Member number not found. The new case starts with Wattle Super, member 222. Carried over from the payment accepted on 26 Feb 2027."
  )
}

test "the next pay starts with the details that just worked, and can be resent at once"
    with scenarios, test_tabs {
  play(() => {
    pat = a_clerk()
    (ann, since) = (ann_paid(pat), checkpoint())
    first_case = standing_of(ann).payments
    record(pat, ann)
    expect_222_carried_over(pat, ann)
    expect standing_of(ann).earlier_payments == first_case
    expect standing_of(ann).payments.map(it => it.progress) == [:returned]

    tab = pat.open_tab("/cases/{ann.id}")
    for button in ["Mark as resent", "Save as resent", "The fund accepted it", "Save as accepted"] {
      tab.click(button)
    }

    expect pat.send(Server.closed.list()).map(it => "{it.total} {it.closed_on} {it.paid_to}") == [
      "100.00 2027-02-26 Wattle Super, member 222",
      "120.00 2027-03-01 Wattle Super, member 222",
    ]
    wait(1m)
    expect since.outgoing_calls("MAIL").is_empty()
  })
}

test "an acceptance 90 days ago is carried over for good, and one a day older isn't"
    with scenarios {
  (accepted_on, is_carried) = each(("2026-12-01", true), ("2026-11-30", false))
  play(() => {
    pat = a_clerk()
    first = back_on("2026-11-20", 100.00, "2026-11-13")
    ann = ann_paid(pat, first: first, sent_on: "2026-11-25", accepted_on: accepted_on)
    record(pat, ann)
    if is_carried {
      expect standing_of(ann).latest.details() == member("222")
      wait(48h)
      pat.send(resending(ann, [0], on: "2027-03-03"))
    } else {
      expect standing_of(ann).latest is :none_yet and chased(pat, ann) == some((:employee, true))
    }
  })
}

test "carried details can be turned down, and others given" with scenarios, test_tabs {
  play(() => {
    pat = a_clerk()
    ann = ann_paid(pat)
    record(pat, ann)
    desk = pat.open_tab("/cases/{ann.id}")
    desk.click("Turn down details")
    desk.type("What's wrong with them", "You told us that you've left this fund")
    desk.click("Ask for others")
    expect chased(pat, ann) == some((:employee, true))

    tab = ann.client.open_tab("/")
    expect tab.is_visible("Payroll said: “You told us that you've left this fund”")
    tab.type("Member number", "333")
    tab.click("Send to payroll")
    expect card(tab)[3..] == ["333", "Ann Lee", "Given by you on 1 Mar 2027."]
    pat.send(resending(ann, [0], on: "2027-03-01"))
  })
}

test "a self-managed fund is carried over just as it was given, after a restart"
    with scenarios, test_tabs {
  play(() => {
    pat = a_clerk()
    ann = ann_paid(pat)
    record(pat, ann)
    ann.client.send(giving(ann, family_fund("12345678", esa: "FLOW")))
    pat.send(resending(ann, [0], on: "2027-03-01"))
    pat.send(accepting(ann, [0]))
    kill()
    start([])

    record(pat, ann, notice: back_on("2027-03-01", 30.00, "2027-02-19"))
    expect card(ann.client.open_tab("/")) == [
      "Not tried yet",
      "Lee Family Fund",
      "51 824 753 556",
      "FLOW",
      "062-000",
      "12345678",
      "Ann Lee",
      "Carried over from the payment accepted on 1 Mar 2027.",
    ]
  })
}

test "details are carried past a case that was struck out" with scenarios, test_tabs {
  play(() => {
    pat = a_clerk()
    ann = ann_paid(pat)
    record(pat, ann, notice: returned(40.00))
    strike_out(pat, ann, 0)
    expect standing_of(ann).outstanding == 0 and chased(pat, ann) is none
    record(pat, ann)
    expect_222_carried_over(pat, ann)
  })
}

test "nothing is carried over by a return from those details, or later into its open case"
    with scenarios {
  play(() => {
    pat = a_clerk()
    ann = ann_paid(pat)
    record(pat, ann, notice: next_pay(paid_to: "222"))
    expect standing_of(ann).latest is :none_yet and chased(pat, ann) == some((:employee, true))

    // The case is open by now, so nothing is carried into it.
    record(pat, ann, notice: returned(40.00, deadline: "2027-03-20"))
    strike_out(pat, ann, 0)
    record(pat, ann)
    expect pat.send(resending(ann, [0], on: "2027-03-01", to: member("222"))) fails e
      and e.message.contains("nothing was marked")
    expect pat.send(Server.cases.history(ann.id)).all(it => not it.text.contains("Carried"))
  })
}

// ## Imports

fn next_pay_line() -> Cells {
  back("120", on: "1/3/2027") + [(:payday, "26/2/2027"), (:deadline, "9/3/2027")]
}

test "one file can close a case, and open the next with its details" with scenarios, test_tabs {
  play(() => {
    pat = a_clerk()
    (ann, since) = (ann_with(pat, [100.00], resent: 1), checkpoint())
    lines = [accepted("100", "222"), next_pay_line(), back("75") + for_person("Bo Tran")]
    _ = import_lines(pat, lines)
    expect pat.send(Server.closed.list()).map(it => "{it.name} {it.total}") == ["Ann Lee 100.00"]
    expect_222_carried_over(pat, ann)
    bo = pat.send(Server.cases.one(pat.send(Server.chase.list()).rows[1].id))
    expect bo.name == "Bo Tran"
      and bo.standing.latest is :none_yet
      and bo.standing.move == :employee

    (shown, entries) = (standing_of(ann), pat.send(Server.cases.history(ann.id)))
    expect import_lines(pat, lines).lines.map(it => it.outcome)
      == List.filled(3, Outcome.already_recorded)
    expect standing_of(ann) == shown and pat.send(Server.cases.history(ann.id)) == entries
    wait(1m)
    expect since.outgoing_calls("MAIL").size == 1
    expect since.outgoing_calls("MAIL bo@example.com").size == 1
  })
}

test "a later line of the same file can add to the new case, or bounce what it started with"
    with scenarios {
  (number, proof, move) =
    each<(Str, Proof, Move)>(("111", :untried, :payroll), ("222", :bounced, :employee))
  play(() => {
    pat = a_clerk()
    ann = ann_paid(pat)
    _ = import_lines(pat, [next_pay_line(), back("30", member: number, on: "1/3/2027")])
    shown = standing_of(ann)
    expect shown.outstanding == 150.00
      and shown.move == move
      and shown.latest.correction()?.proof == proof
    expect pat.send(Server.cases.history(ann.id)).count(it => it.text.contains("Carried")) == 1
  })
}
