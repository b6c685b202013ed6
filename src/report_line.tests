import ../share/wording
import ./sample_lines { Cells, row, self_managed }
import ./samples { bounce, day, family_fund, member }

test "a line is read as a clerk would have typed it" {
  line = read(row())
  expect line.answer == Answer {
    amount: 100.00,
    payday: day("2027-02-12"),
    is_accepted: false,
    details: member("111"),
    on: day("2027-02-24"),
  }

  expect line.deadline == day("2027-03-10") and line.bounce() == bounce()
}

test "an amount may have a dollar sign and commas between its thousands" {
  expect amount_in(each("1250", "1250.0", "1,250.00", "$1,250.00", "$ 1250.000")) == 1_250.00
  expect amount_in(
    each(
      "",
      "$",
      "0",
      "-5",
      "+5",
      "(5.00)",
      "412,50",
      "1,2500",
      "1250,000",
      ",250",
      "1.005",
      "1.2.3",
      "1e3",
      "1.5e3",
      "5.",
      "1,000,000.01",
      "99999999999999999999999",
      "5 0",
    )
  ) is none
}

test "any amount is read back from how the app writes it" (amount: Amount) {
  expect amount_in(wording.dollars(amount)) == amount and amount_in("{amount}") == amount
}

test "a date has its day before its month, and has to exist" {
  expect date_in(each("2027-02-09", "9/2/2027", "09/02/2027")) == day("2027-02-09")
  expect date_in(each("", "30/2/2027", "2/13/2027", "9/2/27", "2027/2/9", "9-2-2027", "/2/2027"))
    is none
}

test "a reason is one of the six in any capitals, or else what the fund said" {
  reason = each(Reason.all)
  for typed in [reason.label.upper_ascii(), reason.label.replace("'", "’")] {
    expect read(row([(:reason, typed)])).bounce() == Bounce { ..bounce(), reason }
  }

  expect read(row([(:reason, "Gateway error 17")])).bounce()
    == Bounce { ..bounce(), reason: :other, message: "Gateway error 17" }
}

test "an acceptance needs no reason, and no line needs a deadline to be read" {
  line = read(row([(:result, "ACCEPTED"), (:reason, ""), (:deadline, each("", "n/a"))]))
  expect line.answer.is_accepted and line.deadline is none
}

test "a line with an ABN and no USI is for a self-managed fund" {
  expect read(row(self_managed + [(:usi, each("", "-"))])).answer.details
    == family_fund("12345678", esa: "FLOW")
  expect read(row([(:abn, "51 824 753 556")])).answer.details == member("111")
}

test "so is one with an ABN, a BSB and an account number, unless its USI is real or cut short" {
  stand_in: Cells = [(:usi, "N/A"), (:member_number, each("N/A", "1E+11"))]
  expect read(row(self_managed + stand_in)).answer.details == family_fund("12345678", esa: "FLOW")
  expect read(
    row(self_managed + [(:usi, each("WAT0100AU", "51 824 753 556 001"))])
  ).answer.details.account is :regulated(_)
  expect read(row(self_managed + [(:usi, "5.18248E+13")])) fails e
    and e.message.starts_with("USI: ")
}

test "a line with a mistyped USI is from that member if it lacks any of those three" {
  lacking = (each(Column.abn, :bsb, :account_number), each("", "-", "N/A"))
  line = read(row(self_managed + [(:usi, "WAT100AU"), (:member_number, "111"), lacking]))
  expect line.answer.details.account
    == :regulated(Regulated { usi: "WAT100AU", member_number: "111" })
}

test "a cell that can't be read is named by its heading" {
  long = "x".repeat(501)
  bad: Cells = [
    (:email, ""), (:email, "ann"), (:amount, "lots"), (:payday, "30/2/2027"), (:date, ""),
    (:result, "Pending"), (:reason, ""), (:reason, long), (:fund_name, ""), (:fund_name, long),
    (:member_name, long), (:usi, "5.18248E+13"), (:member_number, "1E+11"),
  ]
  for (column, text) in bad {
    expect read(row([(column, text)])) fails e and e.message.starts_with("{column.heading}: ")
  }

  expect read(Row { ..row(), has_extra_cells: true }) fails e and e.message.contains("more cells")
}

test "any cell is read or refused" (column: Column, text: Text) {
  _ = read(row([(column, text)])) catch _ { return }
}
