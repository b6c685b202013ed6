// Every returned amount as a CSV file, for an accountant. It has no member or bank numbers, since
// a file gets passed around.
import csv
import server/backend { Request, Staff }
import server/sheets
import server/verbs { Verbs }
import ../share/wording
import ./access
import ./account
import ./dates
import ./standing { ShownPayment }
import ./state { database, State }

pub fn add_route(edit router: backend.Router) {
  router.read("GET /returned-super.csv", (staff: Staff, request: Request) => {
    now = Clock.now()
    database.read(request, db => sheets.download("returned-super.csv", sheet(db, staff, now)))
  })
}

data Line { name: Text, payment: ShownPayment, is_back: Bool }

fn sheet(db: State, staff: Staff, now: Moment) -> csv.Writer {
  var lines = List<Line>()
  today = dates.today(now)
  for (id, file) in access.all_files(db, staff) {
    current = standing.of(file, today)
    for payment in current.earlier_payments + current.payments {
      is_back = current.back_after_acceptance.has(payment.id)
      lines.push(Line { name: account.name_of(db, id), payment, is_back })
    }
  }

  var writer = csv.Writer.for_people(',', [:words])
  writer.write_row([
    "Employee", "Amount", "Payday", "Deadline", "Last came back", "Reason", "Status", "Resent",
    "Accepted",
  ])
  for line in lines.sorted_by(it => it.payment.last_return.terms.deadline) {
    writer.write_row(cells(line))
  }

  writer
}

fn cells(line: Line) -> List<Text> {
  Line { name, payment, is_back } = line
  (terms, bounce) = (payment.last_return.terms, payment.last_return.bounce)
  progress: List<Text> = match payment.progress {
    :with_fund(sending) => ["With the fund", "{sending.sent_on}", ""]
    :accepted(sending, on) if is_back => [
      wording.back_after_acceptance,
      "{sending.sent_on}",
      "{on}",
    ]
    :accepted(sending, on) => ["Accepted", "{sending.sent_on}", "{on}"]
    :returned => ["Not resent yet", "", ""]
    :struck_out => panic("a standing leaves those out")
  }

  returned: List<Text> = [
    name,
    "{terms.amount}",
    "{terms.payday}",
    "{terms.deadline}",
    "{bounce.returned_on}",
    bounce.reason.label,
  ]
  returned + progress
}
