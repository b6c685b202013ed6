// Importing the clearing house's results.
import csv
import server/backend { Now, Request, Staff }
import server/sheets
import server/verbs { Verbs }
import ../share/report { Column, Report }
import ./account_mail
import ./dates
import ./import_plan { Preview }
import ./state { database }

// This is enough for a report with every cell at its longest.
pub const max_body = 20_000_000

pub fn add_blank_file(edit router: backend.Router) {
  router.read("GET /blank-results.csv", (_: Staff) => {
    var sheet = csv.Writer.for_people(',')
    sheet.write_row(Column.all.map(column => Text(column.heading)))
    sheets.download("blank-results.csv", sheet)
  })
}

// It's a query, since the store would keep a mutation's reply.
export query preview(staff: Staff, request: Request, now: Now, report: Report) -> Preview {
  (accounts, can_invite) = (database.members(), account_mail.can_send())
  database.read(request, db => {
    import_plan.of(db, staff, accounts, report.rows, dates.today(now), can_invite).preview()
  })
}
