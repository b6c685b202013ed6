// Importing the clearing house's results.
import calls { Seen }
import csv
import server/backend { After, Now, Request, Staff, Tx }
import server/private_rows { Private }
import server/sheets
import server/verbs { Verbs }
import ../share/report { Column, Report }
import ../share/wording
import ./access
import ./account_mail
import ./dates
import ./employee_file { EmployeeFile }
import ./filing
import ./history { Kind }
import ./import_plan { Preview }
import ./outcomes { Applied, Step }
import ./people
import ./report_line { Line }
import ./resends
import ./returns
import ./state { database, Imported, State }

// This is enough for a report with every cell at its longest.
pub const max_body = 20_000_000

pub fn add_blank_file(edit router: backend.Router) {
  router.read("GET /blank-results.csv", (_: Staff) => {
    var sheet = csv.Writer.for_people(',')
    sheet.write_row(Column.all.map(column => Text(column.heading)))
    sheets.download("blank-results.csv", sheet)
  })
}

// It's a query, since the store would keep a mutation's reply.
export query preview(staff: Staff, request: Request, now: Now, report: Report) -> Preview {
  (accounts, can_invite) = (database.members(), account_mail.can_send())
  database.read(request, db => {
    import_plan.of(db, staff, accounts, report.rows, dates.today(now), can_invite).preview()
  })
}

// Checking the mail settings needs a port, which a transaction can't use, so that comes first.
export mutation confirm(_: Staff, report: Report, seen: Seen<Preview>) -> After<Import, ()> {
  After(Import { report, seen, can_invite: account_mail.can_send() })
}

data Import { report: Report, seen: Seen<Preview>, can_invite: Bool }

Import is backend.Change {
  fn save(self, staff: Staff, edit db: State, edit tx: Tx) {
    plan = import_plan.of(db, staff, tx.members, @report.rows, dates.today(tx.now), @can_invite)
    @seen.check_unchanged(
      plan.preview(),
      message: "Something has changed since the preview, so nothing was saved.",
    )

    for changes in plan.changes {
      employee_id = match changes.person {
        :known(id) => id
        :new(invitee) => people.add(staff, edit db, edit tx, invitee.name, invitee.email, :employee)
      }

      save_steps(staff, edit db, edit tx, employee_id, changes.steps, @report.file_name)
    }
  }
}

fn save_steps(
  staff: Staff,
  edit db: State,
  edit tx: Tx,
  employee_id: Str,
  steps: [(Line, Step)],
  file_name: Str,
) {
  var file = access.file_for_payroll(db, staff, employee_id)
  today = dates.today(tx.now)
  for (line, step) in steps {
    id = tx.new_id()
    outcomes.take_step(edit file, step, id, today)
    payment_id = if step is :accept(at, _) | :bounce(at, _) {
      file.current.payments[at].id
    } else {
      id
    }

    applied = Private(history.owner, Applied { answer: line.answer, payment_id })
    db.imported.insert((employee_id, id), Imported { address: line.address(), applied })

    kind: Kind = if step is :accept(_, _) { :accepted } else { :returned }
    text = "{describe(step, file)} Imported from line {line.number} of {file_name}."
    filing.add_entry(edit db, edit tx, employee_id, kind, text, line.message)
  }

  filing.put(edit db, employee_id, file)
}

fn describe(step: Step, after: EmployeeFile) -> Text {
  match step {
    :record(returned) => returns.describe(returned)
    :accept(at, on) => resends.describe_acceptance(amount_at(after, at), on, after)
    :bounce(at, bounce) => resends.describe_bounce(amount_at(after, at), bounce)
  }
}

fn amount_at(file: EmployeeFile, at: Size) -> Text {
  wording.payment(file.current.payments[at].original.terms)
}
