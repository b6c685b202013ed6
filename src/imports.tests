import server/scenarios { TestClient, anonymous, checkpoint, wait }
import ../share/payments { Amount }
import ./account
import ./cast { Employee, a_clerk, give, owed, resending, standing_of }
import ./imports
import ./main { play }
import ./outcomes { Outcome }
import ./report_line { row }
import ./samples { returned }

pub type Cells = List<(Column, Text)>

// A CSV in which each line is Ann's $100, back from 111 on 24 February, but for its own cells.
pub fn csv_of(lines: [Cells]) -> Text {
  var sheet = csv.Writer.for_programs(',')
  sheet.write_row(Column.all.map(column => Text(column.heading)))
  for cells in lines {
    sheet.write_row(row(cells.map(it => (it.0, it.1[..]))).cells)
  }

  sheet.take_text()
}

pub fn report_of(lines: [Cells], name: Str = "results.csv") -> Report {
  report.read(name, csv_of(lines))
}

pub fn back(amount: Str, member: Str = "111", on: Str = "24/2/2027") -> Cells {
  [(:amount, Text(amount)), (:member_number, Text(member)), (:date, Text(on))]
}

pub fn accepted(amount: Str, member: Str, on: Str = "26/2/2027") -> Cells {
  back(amount, member: member, on: on) + [(:result, "Accepted"), (:reason, "")]
}

// Bo Tran's address is bo@example.com.
pub fn for_person(name: Str) -> Cells {
  email = "{name.cut(' ').0.lower_ascii()}@example.com"
  [(:email, email), (:name, Text(name)), (:member_name, Text(name))]
}

// Ann has these amounts back, and the first `resent` of them went to 222 on 25 February.
pub fn ann_with(clerk: TestClient, amounts: [Amount], resent: Int = 0) -> Employee {
  ann = owed(clerk, "Ann Lee", amounts.map(amount => returned(amount)))
  if resent > 0 {
    give(ann, "222")
    clerk.send(resending(ann, List.filled_by(resent, at => at), on: "2027-02-25"))
  }

  ann
}

fn outcomes_in(preview: Preview) -> List<(Int, Outcome)> {
  preview.lines.map(line => (line.number, line.outcome))
}

test "the blank file can be imported as it is" with scenarios {
  play(() => {
    blank = a_clerk().get("/blank-results.csv").body
    expect blank.contains("Email,Name,Amount,") and blank.ends_with(",BSB,Account number\r\n")
    expect report.read("blank.csv", blank).rows.is_empty()
  })
}

test "a preview takes lines by date, shows problems first, and saves and mails nothing"
    with scenarios {
  play(() => {
    pat = a_clerk()
    ann = ann_with(pat, [100.00], resent: 1)
    (before, since) = (standing_of(ann), checkpoint())
    preview = pat.send(Server.imports.preview(report_of([
      back("100", member: "222", on: "28/2/2027") + [(:email, "ANN@Example.com")],
      accepted("100", "222"),
      back("5") + for_person("Bo Tran"),
      back("6") + for_person("Bo Tran") + [(:email, "BO@example.com")],
      accepted("7", "9") + for_person("Cy Ng"),
      back("lots"),
      back("8") + for_person("Admin"),
    ])))

    expect outcomes_in(preview) == [
      (7, :problem), (2, :new_return), (3, :accepted), (4, :new_return), (5, :new_return),
      (6, :not_being_chased), (8, :new_return),
    ]
    expect preview.invitees.map(it => "{it.name} {it.email}") == ["Bo Tran bo@example.com"]
    wait(1m)
    expect standing_of(ann) == before and since.outgoing_calls("MAIL").is_empty()
  })
}

test "until mail is set up, only a line that needs an invitation is a problem" with scenarios {
  scenarios.run(
    main.main,
    settings: ["ADMIN_EMAIL=admin@example.com", "ADMIN_PASSWORD=a-password", "MAIL_FROM=a@b.co"],
    () => {
      lines = report_of([for_person("Admin"), for_person("Bo Tran")])
      preview = account.signed_in("admin").send(Server.imports.preview(lines))
      expect outcomes_in(preview) == [(3, :problem), (2, :new_return)]
      expect preview.invitees.is_empty()
    },
  )
}
