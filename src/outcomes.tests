import ../share/funds { Account, Detail, Regulated }
import ./sample_files { resent_file }
import ./sample_lines { Cells, at_family_fund, row, tried }
import ./samples { day, family_fund, first_of_march, member }
import ./typos

// Ann has $100 with the fund at 222, since the 26th, and $200 back from 111.
fn ann() -> Trial { Trial { name: "Ann Lee", file: resent_file() } }

fn outcome_of(changes: Cells) -> Text {
  var trial = ann()
  tried(edit trial, changes)
}

const acceptance: Cells = [(:result, "Accepted"), (:member_number, "222")]

test "a line gets the first outcome that fits" {
  expect outcome_of([(:date, each("24/2/2027", "1/1/2030"))]) == "Already recorded"
  expect outcome_of(acceptance) == "Accepted"
  expect outcome_of([(:member_number, "2-2-2"), (:deadline, "")]) == "Came back again"
  expect outcome_of(acceptance + [each((Column.amount, "300"), (:payday, "13/2/2027"))])
    == "Not being chased"
  expect outcome_of([each((Column.amount, "300"), (:payday, "13/2/2027"))]) == "New return"
}

test "an acceptance of an amount that isn't with the fund at those details fits no outcome" {
  expect outcome_of(acceptance + [(:amount, "200")]).contains("isn't marked as resent")
  expect outcome_of(acceptance + [each((Column.member_number, "333"), (:member_name, "Ann M Lee"))])
    == "That amount was resent to other details: Wattle Super, member 222."
}

test "what would be refused by hand is a problem, under its heading" {
  new: Cells = [(:amount, "300")]
  problems: [(Cells, Str)] = [
    (acceptance + [(:date, "25/2/2027")], "Date: This can't have been before 26 Feb 2027."),
    ([(:member_number, "222"), (:date, "2/3/2027")], "Date: That day hasn't come yet."),
    (new + [(:date, "11/2/2027")], "Date: This can't have been before 12 Feb 2027."),
    (new + [(:payday, "30/6/1992")], "Payday: The payday can't be before 1 Jul 1992."),
    (new + [(:deadline, "11/2/2027")], "Deadline: The deadline can't be before the payday."),
    (new + [(:deadline, "")], "Deadline: It needs a real date"),
    (new + [(:member_number, "")], "Member number: Enter what the payment had here"),
    (new + [(:usi, ""), (:member_number, "")], "USI: Enter what the payment had here"),
    (new + [(:member_name, "")], "Name on account: Enter the name"),
    ([(:member_number, "333")], "$100.00 for 12 Feb 2027 is already recorded."),
  ]
  for (changes, reason) in problems { expect outcome_of(changes).starts_with(reason) }
}

test "the name only has to match if the line would change the case" {
  bob: Cells = [(:name, each("Bob Tran", ""))]
  expect outcome_of(bob) == "Already recorded"
  expect outcome_of(bob + acceptance + [(:amount, "300")]) == "Not being chased"
  for changes in [acceptance, [(:member_number, "222")], [(:amount, "300")]] {
    expect outcome_of(bob + changes).starts_with("Name: That address is Ann Lee's, but")
    expect outcome_of(changes + [(:name, "ANN,  lee.")]) == outcome_of(changes)
  }
}

test "someone new is named by their first new return, if they can be invited" {
  var trial = Trial { name: none }
  expect tried(edit trial, [(:amount, "1")], can_invite: false).contains("can't send email")
  expect tried(edit trial, [(:amount, "2"), (:name, "")]).starts_with("Name: ")
  expect tried(edit trial, [(:amount, "3"), (:name, "Bob"), (:deadline, "")])
    .starts_with("Deadline")
  expect tried(edit trial, acceptance) == "Not being chased" and trial.name is none
  expect tried(edit trial, [(:amount, "4")]) == "New return" and trial.name == "Ann Lee"
  expect tried(edit trial, [(:amount, "5"), (:name, "Bob")]).starts_with("Name: ")
}

test "a second Returned line is a problem whatever became of the first, but not a second Accepted" {
  var trial = ann()
  first: Cells = [(:amount, each("100", "300")), (:name, each("Ann Lee", "Bob"))]
  _ = tried(edit trial, first)
  expect tried(edit trial, first + [(:name, "Ann Lee"), (:date, "28/2/2027"), (:usi, "wat0100au")])
    .starts_with("Line 2 has the same return.")
  expect tried(edit trial, acceptance) == "Accepted"
  expect tried(edit trial, acceptance) == "Already recorded"
}

test "what an earlier case had is already recorded, and what was struck out by hand isn't" {
  var trial = ann()
  trial.file.current.payments[0].accept(first_of_march)
  trial.file.strike_out(1)
  expect tried(edit trial, [(:amount, "200")]) == "New return" and trial.file.earlier.size == 1
  expect tried(edit trial, each(acceptance, [])) == "Already recorded"
}

test "a line that was applied before is a problem once that has been undone" {
  var trial = ann()
  changes: Cells = each(acceptance, [(:member_number, "222")])
  answer = report_line.read(row([(:date, "27/2/2027")] + changes)).answer
  _ = tried(edit trial, changes)
  applied: List<Applied> = [Applied { answer, payment_id: "a" }]
  var again = Trial { name: trial.name, file: trial.file, applied }
  expect tried(edit again, changes) == "Already recorded"

  trial.file.take_back(0)
  again = Trial { name: trial.name, file: trial.file, applied }
  expect tried(edit again, changes).starts_with("This line was imported before, and has since")

  // With another date it's another line.
  again = Trial { name: trial.name, file: trial.file, applied }
  expect tried(edit again, changes + [(:date, "28/2/2027")]) is "Accepted" | "Came back again"
}

// ## Which account a line is about

fn can_be_given(file: EmployeeFile, details: Details) -> Bool {
  not (typos.check(details) fails _) and not file.has_bounced(details)
}

// A line has numbers for both kinds of fund, and only one of them could have been paid to.
fn check_closed_account_is_barred(usi: Str, member_number: Str) {
  cells = at_family_fund("12345678", usi: usi, member_number: member_number)
  line = report_line.read(row(cells + [(:reason, "Account closed")])) catch problem {
    expect problem.message.contains("cut this number short")
      or usi.size > 100
      or member_number.size > 100
    return
  }

  var trial = Trial { name: "Ann Lee" }
  _ = trial.try_line(line, first_of_march, true) catch problem {
    expect problem.message.starts_with("Member number: ") and is_usi(usi)
    return
  }

  expect can_be_given(trial.file, family_fund("12345678")) == is_usi(usi)
}

// Whether a correction could have it.
fn is_usi(text: Str) -> Bool {
  usi = Detail.of(spelling.compact(text)) else return false
  account: Account = :regulated(Regulated { usi, member_number: "1" })
  can_be_given(EmployeeFile {}, Details { ..member("1"), account })
}

test "a closed self-managed fund is barred whatever stands in for its USI" (
  usi: Text,
  member_number: Text,
) {
  check_closed_account_is_barred(usi, member_number)
}

test "that holds for the usual stand-ins, and for near misses" {
  check_closed_account_is_barred(
    each(
      "",
      "-",
      "N/A",
      "none",
      "0",
      "SMSF",
      "51824753556",
      "WAT0100A",
      "51824753557001",
      "wat 0100 au",
      "51824753556001",
      "5.18248E+13",
    ),
    each("", "N/A", "111", "1E+11"),
  )
}
