// The people in a scene, and the calls that their pages would make.
import calls { Seen }
import server/scenarios { TestClient }
import ../share/payments { Return }
import ./cases
import ./corrections
import ./people { invited }
import ./returns
import ./samples { member }
import ./standing { Standing }

pub data Employee { id: Text, client: TestClient }

pub fn a_clerk(name: Str = "Pat Rossi") -> TestClient { invited(name, :clerk).0 }

// Invites someone, and records these returns for them.
pub fn owed(clerk: TestClient, name: Str, amounts: [Return]) -> Employee {
  (client, id) = invited(name)
  for amount in amounts { clerk.send(Server.returns.record(id, amount)) }
  Employee { id, client }
}

pub fn standing_of(employee: Employee) -> Standing { employee.client.send(Server.cases.mine()) }

pub fn give(employee: Employee, member_number: Str) {
  seen = Seen.of(standing_of(employee).correction_count)
  employee.client.send(Server.corrections.give(seen, member(member_number)))
}
