import test_tabs { css }
import server/scenarios { TestClient }
import ../share/payments { Return, Terms }
import ./cast { Employee, a_clerk, accept, accepting, give, owed, resend, resending, strike_out }
import ./main { play }
import ./returns
import ./samples { bounce, day, member, returned }

test "closed cases are listed newest first, and stay when a new one opens"
    with scenarios, test_tabs {
  play(() => {
    pat = a_clerk()
    tab = pat.open_tab("/closed")
    expect tab.is_visible("No closed cases yet")

    ann = owed(pat, "Ann", [returned(100.00, "2027-02-26"), returned(20.50, "2027-02-26")])
    (bo, cy) =
      (owed(pat, "Bo", [returned(7.00)]), owed(pat, "Cy", [returned(8.00), returned(9.00)]))
    for employee in [copy ann, copy bo, copy cy] { give(employee, "222") }
    resend(pat, ann, [0, 1])
    pat.send(accepting(ann, [0], on: "2027-02-27"))
    pat.send(accepting(ann, [1], on: "2027-02-26"))
    for employee in [bo, cy] {
      resend(pat, employee, [0])
      accept(pat, employee, [0])
    }

    pat.send(Server.returns.record(ann.id, returned(5.00, paid_to: member("222"))))
    tab.reload()
    expect tab.texts(css("tbody .row-link")) == ["Bo", "Ann"]
    expect tab.texts(css("tbody td:not(:first-child)")).chunks(4).map(cells => cells.join(" | "))
      == [
        "1 Mar 2027 | Wattle Super, member 222 | In time | $7.00 1 payment",
        "27 Feb 2027 | Wattle Super, member 222 | 1 late | $120.50 2 payments",
      ]

    tab.click("Ann")
    expect tab.texts(css("[aria-label='Payments'] .amount")) == ["$5.00"]
    expect tab.texts(css("[aria-label='Earlier payments'] .amount")) == ["$100.00", "$20.50"]
  })
}

// ## Money that comes back after it was accepted

// $100 is accepted at member 222, and then comes back from there.
fn accepted_and_back(clerk: TestClient) -> Employee {
  terms = Terms { amount: 100.00, payday: day("2027-02-09"), deadline: day("2027-03-10") }
  first = Return { terms, paid_to: member("111"), bounce: bounce("2027-02-19") }
  ann = owed(clerk, "Ann Lee", [first])
  give(ann, "222")
  clerk.send(resending(ann, [0], on: "2027-02-20"))
  clerk.send(accepting(ann, [0], on: "2027-02-21"))
  second = Return { terms, paid_to: member("222"), bounce: bounce("2027-02-26") }
  clerk.send(Server.returns.record(ann.id, second))
  ann
}

fn statuses(clerk: TestClient) -> List<Text> {
  clerk.get("/returned-super.csv").body.lines()[1..].map(line => Text(line.split(',').list()[6]))
}

fn totals(clerk: TestClient) -> List<(Dollars, Int)> {
  clerk.send(Server.closed.list()).map(row => (row.total, row.payment_count))
}

test "an amount that's accepted, comes back and is accepted again counts once" with scenarios {
  play(() => {
    pat = a_clerk()
    ann = accepted_and_back(pat)
    expect statuses(pat) == ["Came back after acceptance", "Not resent yet"]
    expect totals(pat).is_empty()

    give(ann, "333")
    resend(pat, ann, [0])
    accept(pat, ann, [0])
    expect statuses(pat) == ["Came back after acceptance", "Accepted"]
    expect totals(pat) == [(100.00, 1)]
  })
}

test "it counts as accepted again if the later return is struck out" with scenarios {
  play(() => {
    pat = a_clerk()
    strike_out(pat, accepted_and_back(pat), 0)
    expect statuses(pat) == ["Accepted"] and totals(pat) == [(100.00, 1)]
  })
}
