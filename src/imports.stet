// Importing the clearing house's results.
import calls { Seen }
import csv
import time { Date }
import server/backend { After, Now, Request, Staff, Tx }
import server/private_rows { Private }
import server/sheets
import server/verbs { Verbs }
import ../share/report { Column, Report }
import ../share/wording
import ./access
import ./account_mail
import ./dates
import ./employee_file { EmployeeFile }
import ./file_rules { dates_are_in_order, is_fair_change }
import ./filing
import ./history { Kind }
import ./import_plan { Preview }
import ./import_proof
import ./outcomes { Applied, Step }
import ./people
import ./report_line { Line }
import ./resends
import ./returns
import ./state { database, Imported, State, saved_file }

// This is enough for a report with every cell at its longest.
pub const max_body = 20_000_000

pub fn add_blank_file(edit router: backend.Router) {
  router.read("GET /blank-results.csv", (_: Staff) => {
    var sheet = csv.Writer.for_people(',')
    sheet.write_row(Column.all.map(column => Text(column.heading)))
    sheets.download("blank-results.csv", sheet)
  })
}

// It's a query, since the store would keep a mutation's reply.
export query preview(staff: Staff, request: Request, now: Now, report: Report) -> Preview {
  (accounts, can_invite) = (database.members(), account_mail.can_send())
  database.read(request, db => {
    import_plan.of(db, staff, accounts, report.rows, dates.today(now), can_invite).preview()
  })
}

// Checking the mail settings needs a port, which a transaction can't use, so that comes first.
export mutation confirm(_: Staff, report: Report, seen: Seen<Preview>) -> After<Import, ()> {
  After(Import { report, seen, can_invite: account_mail.can_send() })
}

data Import { report: Report, seen: Seen<Preview>, can_invite: Bool }

Import is backend.Change {
  fn save(self, staff: Staff, edit db: State, edit tx: Tx) {
    plan = import_plan.of(db, staff, tx.members, @report.rows, dates.today(tx.now), @can_invite)
    @seen.check_unchanged(
      plan.preview(),
      message: "Something has changed since the preview, so nothing was saved.",
    )

    var done = Set<Text>()
    spec was = db
    spec today = dates.today(tx.now)
    for changes in plan.changes {
      invariant every id: Text {
        if done.has(id) {
          is_saved_fairly(was, db, id, today)
        } else {
          db.files.row(id) == was.files.row(id)
        }
      }

      invariant every id: Text { entry_count(db, id) >= entry_count(was, id) }

      employee_id = match changes.person {
        :known(id) => id
        :new(invitee) => people.add(staff, edit db, edit tx, invitee.name, invitee.email, :employee)
      }

      if not done.add(employee_id) { panic("a plan has each person once") }
      save_steps(staff, edit db, edit tx, employee_id, changes.steps, @report.file_name)
    }
  }
}

spec fn is_saved_fairly(was: State, now: State, id: Str, today: Date) -> Bool {
  is_fair_change(saved_file(was, id), saved_file(now, id))
    and dates_are_in_order(saved_file(was, id), saved_file(now, id), today)
    and entry_count(now, id) > entry_count(was, id)
}

spec fn entry_count(db: State, id: Str) -> Int { db.entries.count_in(:under(id)) }

fn save_steps(
  staff: Staff,
  edit db: State,
  edit tx: Tx,
  employee_id: Str,
  steps: [(Line, Step)],
  file_name: Str,
) {
  require not steps.is_empty()

  claim if succeeds {
    is_saved_fairly(old db, db, employee_id, dates.today(tx.now))
  }

  claim db.files.differs_only_at(old db.files, employee_id)
  claim every id: Text { entry_count(db, id) >= entry_count(old db, id) }

  var file = access.file_for_payroll(db, staff, employee_id)
  today = dates.today(tx.now)
  spec was = file
  for count, (line, step) in steps {
    invariant import_proof.is_import(was, file, today)
    invariant entry_count(db, employee_id) >= entry_count(old db, employee_id) + count

    id = tx.new_id()
    spec before = file
    outcomes.take_step(edit file, step, id, today)
    proof import_proof.imports_another(was, before, file, step, id, today)

    payment_id = if step is :accept(at, _) | :bounce(at, _) {
      file.current.payments[at].id
    } else {
      id
    }

    applied = Private(history.owner, Applied { answer: line.answer, payment_id })
    db.imported.insert((employee_id, id), Imported { address: line.address(), applied })

    kind: Kind = if step is :accept(_, _) { :accepted } else { :returned }
    text = "{describe(step, file)} Imported from line {line.number} of {file_name}."
    filing.add_entry(edit db, edit tx, employee_id, kind, text, line.message)
  }

  proof import_proof.import_is_fair(was, file, today)
  filing.put(edit db, employee_id, file)
}

fn describe(step: Step, after: EmployeeFile) -> Text {
  match step {
    :record(returned) => returns.describe(returned, after)
    :accept(at, on) => resends.describe_acceptance(amount_at(after, at), on, after)
    :bounce(at, bounce) => resends.describe_bounce(amount_at(after, at), bounce)
  }
}

fn amount_at(file: EmployeeFile, at: Size) -> Text {
  wording.payment(file.current.payments[at].original.terms)
}
