// The clearing house goes on reporting an address after it has been mended here.
import calls { Seen }
import server/scenarios { TestClient, checkpoint, kill, start, wait }
import ./cases
import ./cast { a_clerk }
import ./chase
import ./corrections
import ./imports { Cells, accepted, back, import_lines }
import ./main { play }
import ./people
import ./resends { Payout }
import ./samples { day, member }

fn under(email: Str) -> Cells { [(:email, Text(email))] }

// Ann's $100 is imported under amm@example.com, which is mended, and is then resent to 222.
fn mend_and_resend(clerk: TestClient) -> Text {
  _ = import_lines(clerk, [under("amm@example.com")])
  id = clerk.send(Server.chase.list()).rows[0].id
  clerk.send(Server.people.reinvite(id, "Ann Lee", "ann@example.com"))
  clerk.send(Server.corrections.enter(id, Seen.of(0), member("222")))
  payments = clerk.send(Server.cases.one(id)).standing.payments
  seen = Seen.of(Payout { details: member("222"), payments })
  clerk.send(Server.resends.mark_resent(id, seen, [payments[0].id], day("2027-02-26"), ""))
  id
}

fn chased(clerk: TestClient) -> List<Text> {
  clerk.send(Server.chase.list()).rows.map(it => "{it.name} {it.outstanding}")
}

test "a line under a mended address is a problem that says where that person is now"
    with scenarios {
  play(() => {
    pat = a_clerk()
    _ = mend_and_resend(pat)
    wait(1m)
    kill()
    start([])

    (since, bounced) = (checkpoint(), back("100", member: "222", on: "1/3/2027"))
    for line in [copy bounced, accepted("100", "222", on: "1/3/2027")] {
      shown = import_lines(pat, [line + under("AMM@example.com")])
      expect shown.lines[0].outcome is :problem and shown.invitees.is_empty()
      expect shown.lines[0].reason.contains("Ann Lee is now at ann@example.com.")
    }

    wait(1m)
    expect since.outgoing_calls("MAIL").is_empty() and chased(pat) == ["Ann Lee 100.00"]
    expect import_lines(pat, [bounced]).lines[0].outcome is :came_back_again
  })
}

test "a clerk can invite a mended address by hand, and its lines are then that person's"
    with scenarios {
  play(() => {
    pat = a_clerk()
    ann_id = mend_and_resend(pat)
    anns_case = pat.send(Server.cases.one(ann_id))
    _ = pat.send(Server.people.invite("Amy Moss", "amm@example.com", :employee))
    shown = import_lines(pat, [back("75") + under("amm@example.com") + [(:name, "Amy Moss")]])
    expect shown.lines[0].outcome is :new_return and shown.invitees.is_empty()
    expect chased(pat).sorted() == ["Amy Moss 75.00", "Ann Lee 100.00"]
    expect pat.send(Server.cases.one(ann_id)) == anns_case
  })
}
