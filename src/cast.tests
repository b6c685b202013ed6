// The people in a scene, and the calls that their pages would make.
import calls { ExportCall, Seen }
import server/scenarios { TestClient }
import ../share/funds { Details }
import ../share/payments { Return }
import ./cases
import ./corrections
import ./mistakes
import ./people { invited }
import ./resends { Payout }
import ./returns
import ./samples { bounce, day, member }
import ./standing { Standing }

pub data Employee { id: Text, client: TestClient }

pub fn a_clerk(name: Str = "Pat Rossi") -> TestClient { invited(name, :clerk).0 }

// Invites someone, and records these returns for them.
pub fn owed(clerk: TestClient, name: Str, amounts: [Return]) -> Employee {
  (client, id) = invited(name)
  for amount in amounts { clerk.send(Server.returns.record(id, amount)) }
  Employee { id, client }
}

pub fn standing_of(employee: Employee) -> Standing { employee.client.send(Server.cases.mine()) }

pub fn give(employee: Employee, member_number: Str) {
  seen = Seen.of(standing_of(employee).correction_count)
  employee.client.send(Server.corrections.give(seen, member(member_number)))
}

pub fn enter(clerk: TestClient, employee: Employee, details: Details) {
  seen = Seen.of(clerk.send(Server.cases.one(employee.id)).entry_revision)
  clerk.send(Server.corrections.enter(employee.id, seen, details))
}

pub fn strike_out(clerk: TestClient, employee: Employee, row: Int) {
  seen = Seen.of(standing_of(employee).payments[row])
  clerk.send(Server.mistakes.strike_out(employee.id, seen, "Wrong person"))
}

// These three make a call from what a screen shows now, to send at once or later. `rows` are the
// positions of the ticked amounts.
pub fn resending(employee: Employee, rows: [Int], on: Str = "2027-02-26") -> ExportCall<()> {
  Standing { payments, correction, given_count, .. } = standing_of(employee)
  payout = Payout { details: correction?.details else panic("no details"), payments }
  ticked = rows.map(row => payments[row].id)
  Server.resends.mark_resent(
    employee.id,
    Seen.of(payout),
    Seen.of(given_count),
    ticked,
    day(on),
    "",
  )
}

pub fn accepting(employee: Employee, rows: [Int], on: Str = "2027-03-01") -> ExportCall<()> {
  payments = standing_of(employee).payments
  ticked = rows.map(row => payments[row].id)
  Server.resends.mark_accepted(employee.id, Seen.of(payments), ticked, day(on))
}

pub fn bouncing(employee: Employee, rows: [Int], on: Str = "2027-02-26") -> ExportCall<()> {
  payments = standing_of(employee).payments
  ticked = rows.map(row => payments[row].id)
  Server.resends.mark_bounced(employee.id, Seen.of(payments), ticked, bounce(on))
}

pub fn resend(clerk: TestClient, employee: Employee, rows: [Int]) {
  clerk.send(resending(employee, rows))
}

pub fn accept(clerk: TestClient, employee: Employee, rows: [Int]) {
  clerk.send(accepting(employee, rows))
}

pub fn bounce_again(clerk: TestClient, employee: Employee, rows: [Int]) {
  clerk.send(bouncing(employee, rows))
}
