// Made-up lines of the clearing house's report. Each is written as the cells in which it differs
// from Ann's $100, back from member 111 on 24 February. If a column comes twice, the later wins.
import csv
import ../share/report { Column, Report, Row }
import ./outcomes { Trial }
import ./report_line
import ./samples { first_of_march }

pub type Cells = List<(Column, Text)>

pub fn row(changes: Cells = []) -> Row {
  var cells: List<Text> = [
    "ann@example.com", "Ann Lee", "100", "12/2/2027", "10/3/2027", "Returned", "24/2/2027",
    "Member number not found", "Wattle Super", "Ann Lee", "WAT0100AU", "111", "", "", "", "",
  ]
  for (column, text) in changes { cells[Int(column)] = text }
  Row { number: 2, cells }
}

pub fn csv_of(lines: [Cells]) -> Text {
  var sheet = csv.Writer.for_programs(',')
  sheet.write_row(Column.all.map(column => Text(column.heading)))
  for cells in lines { sheet.write_row(row(cells).cells) }
  sheet.take_text()
}

pub fn report_of(lines: [Cells], name: Str = "results.csv") -> Report {
  report.read(name, csv_of(lines))
}

pub fn back(amount: Str, member: Str = "111", on: Str = "24/2/2027") -> Cells {
  [(:amount, amount), (:member_number, member), (:date, on)]
}

pub fn accepted(amount: Str, member: Str, on: Str = "26/2/2027") -> Cells {
  back(amount, member: member, on: on) + [(:result, "Accepted"), (:reason, "")]
}

// Bo Tran's address is bo@example.com.
pub fn for_person(name: Str) -> Cells {
  email = "{name.cut(' ').0.lower_ascii()}@example.com"
  [(:email, email), (:name, name), (:member_name, name)]
}

pub fn under(email: Str) -> Cells { [(:email, email)] }

pub const self_managed: Cells = [
  (:fund_name, "Lee Family Fund"), (:usi, ""), (:member_number, ""), (:abn, "51 824 753 556"),
  (:esa, "FLOW"), (:bsb, "062-000"), (:account_number, "12345678"),
]

// The clearing house fills the cells that a self-managed fund has no use for.
pub fn at_family_fund(account_number: Str, usi: Str = "N/A", member_number: Str = "N/A") -> Cells {
  self_managed + [(:usi, usi), (:member_number, member_number), (:account_number, account_number)]
}

// The outcome, or the reason for a problem. By default $100 came back from 111, on the 27th.
pub fn tried(edit trial: Trial, changes: Cells, can_invite: Bool = true) -> Text {
  line = report_line.read(row([(:date, "27/2/2027")] + changes))
  before = copy trial
  decision = trial.try_line(line, first_of_march, can_invite) catch problem {
    expect (trial.file, trial.name) == (before.file, before.name)
    return problem.message
  }

  expect (trial.file != before.file) == decision.outcome().is_saved
  decision.outcome().label
}
