// The people in a scene, and the calls that their pages would make.
import calls { Edit, ExportCall, Seen }
import server/scenarios { TestClient }
import ../share/funds { Details }
import ../share/payments { Amount, Bounce, Reason, Return, Terms }
import ./cases
import ./corrections
import ./import_plan { Preview }
import ./imports
import ./mistakes
import ./people { invited }
import ./resends { Payout }
import ./returns
import ./sample_lines { Cells, report_of }
import ./samples { bounce, day, member, named, returned }
import ./standing { ShownPayment, Standing }

pub data Employee { id: Text, client: TestClient }

pub fn a_clerk(name: Str = "Pat Rossi") -> TestClient { invited(name, :clerk).0 }

// Invites someone, and records these returns for them.
pub fn owed(clerk: TestClient, name: Str, amounts: [Return]) -> Employee {
  (client, id) = invited(name)
  for amount in amounts { clerk.send(Server.returns.record(id, amount)) }
  Employee { id, client }
}

pub fn standing_of(employee: Employee) -> Standing { employee.client.send(Server.cases.mine()) }

// ## Calls to send at once, or later
// Each is made from what a screen shows now. `rows` are the positions of the ticked amounts.

pub fn giving(employee: Employee, details: Details) -> ExportCall<()> {
  Server.corrections.give(Seen.of(standing_of(employee).revision), details)
}

pub fn entering(clerk: TestClient, id: Str, details: Details) -> ExportCall<()> {
  Server.corrections.enter(id, Seen.of(clerk.send(Server.cases.one(id)).entry_revision), details)
}

pub fn turning_down(employee: Employee, objection: Str = "No") -> ExportCall<()> {
  seen = Seen.of(standing_of(employee).revision)
  Server.corrections.turn_down(employee.id, seen, objection)
}

// It's to the details that are shown, unless others are given.
pub fn resending(
  employee: Employee,
  rows: [Int],
  on: Str = "2027-02-26",
  to: Details? = none,
) -> ExportCall<()> {
  resending_from(employee.id, standing_of(employee), rows, on: on, to: to)
}

// The same from any screen, as for someone who has never signed in.
pub fn resending_from(
  id: Str,
  shown: Standing,
  rows: [Int],
  on: Str = "2027-02-26",
  to: Details? = none,
) -> ExportCall<()> {
  details = to else shown.latest.details() else panic("no details")
  seen = Seen.of(Payout { details, payments: shown.payments })
  ticked = rows.map(row => shown.payments[row].id)
  Server.resends.mark_resent(id, seen, Seen.of(shown.revision.given), ticked, day(on), "")
}

pub fn accepting(employee: Employee, rows: [Int], on: Str = "2027-03-01") -> ExportCall<()> {
  payments = standing_of(employee).payments
  ticked = rows.map(row => payments[row].id)
  Server.resends.mark_accepted(employee.id, Seen.of(payments), ticked, day(on))
}

pub fn bouncing(
  employee: Employee,
  rows: [Int],
  on: Str = "2027-02-26",
  reason: Reason = :member_not_found,
) -> ExportCall<()> {
  payments = standing_of(employee).payments
  ticked = rows.map(row => payments[row].id)
  notice = Bounce { ..bounce(on), reason }
  Server.resends.mark_bounced(employee.id, Seen.of(payments), ticked, notice)
}

// `withdraws` is what the clerk was told, so it's refused unless that's just what it does.
pub fn taking_back(id: Str, payment: ShownPayment, withdraws: Bool = false) -> ExportCall<()> {
  Server.mistakes.take_back(id, Seen.of(payment), Seen.of(withdraws), "Wrong row")
}

pub fn striking_out(id: Str, payment: ShownPayment) -> ExportCall<()> {
  Server.mistakes.strike_out(id, Seen.of(payment), "Wrong person")
}

// ## Calls that are sent at once

pub fn give(employee: Employee, member_number: Str) {
  employee.client.send(giving(employee, member(member_number)))
}

pub fn enter(clerk: TestClient, employee: Employee, details: Details) {
  clerk.send(entering(clerk, employee.id, details))
}

pub fn resend(clerk: TestClient, employee: Employee, rows: [Int]) {
  clerk.send(resending(employee, rows))
}

pub fn accept(clerk: TestClient, employee: Employee, rows: [Int]) {
  clerk.send(accepting(employee, rows))
}

pub fn bounce_again(clerk: TestClient, employee: Employee, rows: [Int]) {
  clerk.send(bouncing(employee, rows))
}

pub fn amend(clerk: TestClient, employee: Employee, row: Int, change: fn(Terms) -> Terms) {
  payment = standing_of(employee).payments[row]
  was = payment.last_return.terms
  _ = clerk.send(Server.mistakes.amend(employee.id, payment.id, Edit.of(was, change(was))))
}

pub fn take_back(clerk: TestClient, employee: Employee, row: Int, withdraws: Bool = false) {
  clerk.send(taking_back(employee.id, standing_of(employee).payments[row], withdraws: withdraws))
}

pub fn strike_out(clerk: TestClient, employee: Employee, row: Int) {
  clerk.send(striking_out(employee.id, standing_of(employee).payments[row]))
}

// Previews and confirms, and returns the preview.
pub fn import_lines(clerk: TestClient, lines: [Cells], name: Str = "results.csv") -> Preview {
  file = report_of(lines, name: name)
  shown = clerk.send(Server.imports.preview(file))
  clerk.send(Server.imports.confirm(file, Seen.of(shown)))
  shown
}

// ## Cases to start from

// Ann has these amounts back, and the first `resent` of them went to 222 on 25 February.
pub fn ann_with(clerk: TestClient, amounts: [Amount], resent: Int = 0) -> Employee {
  ann = owed(clerk, "Ann Lee", amounts.map(amount => returned(amount)))
  if resent > 0 {
    give(ann, "222")
    clerk.send(resending(ann, List.filled_by(resent, at => at), on: "2027-02-25"))
  }

  ann
}

// Bob's $250 is put on this person's case, and then his new details.
pub fn mix_up_with_bob(clerk: TestClient, employee: Employee) {
  bobs = returned(250.00, paid_to: named("Bob Tran", "888"))
  clerk.send(Server.returns.record(employee.id, bobs))
  enter(clerk, employee, named("Bob Tran", "999"))
}

// Ann's $100 and Bob's $250, which is on her case, are both resent to his new details.
pub fn resent_to_bob(clerk: TestClient) -> Employee {
  ann = owed(clerk, "Ann Lee", [
    returned(100.00),
    returned(250.00, paid_to: named("Bob Tran", "999")),
  ])
  enter(clerk, ann, named("Bob Tran", "998"))
  resend(clerk, ann, [0, 1])
  ann
}
