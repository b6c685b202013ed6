import test_tabs { css }
import server/scenarios { TestClient }
import ../share/payments { Amount, Return, Terms }
import ./account { signed_in }
import ./cast {
  Employee, a_clerk, accept, accepting, amend, give, owed, resend, resending, standing_of,
  strike_out, taking_back,
}
import ./main { play }
import ./returns
import ./samples { bounce, day, member, returned }

test "closed cases are listed newest first, and stay when a new one opens"
    with scenarios, test_tabs {
  play(() => {
    pat = a_clerk()
    tab = pat.open_tab("/closed")
    expect tab.is_visible("No closed cases yet")

    ann = owed(pat, "Ann", [returned(100.00, "2027-02-26"), returned(20.50, "2027-02-26")])
    (bo, cy) =
      (owed(pat, "Bo", [returned(7.00)]), owed(pat, "Cy", [returned(8.00), returned(9.00)]))
    for employee in [copy ann, copy bo, copy cy] { give(employee, "222") }
    resend(pat, ann, [0, 1])
    pat.send(accepting(ann, [0], on: "2027-02-27"))
    pat.send(accepting(ann, [1], on: "2027-02-26"))
    for employee in [bo, cy] {
      resend(pat, employee, [0])
      accept(pat, employee, [0])
    }

    pat.send(Server.returns.record(ann.id, returned(5.00, paid_to: member("222"))))
    tab.reload()
    expect tab.texts(css("tbody .row-link")) == ["Bo", "Ann"]
    expect tab.texts(css("tbody td:not(:first-child)")).chunks(4).map(cells => cells.join(" | "))
      == [
        "1 Mar 2027 | Wattle Super, member 222 | In time | $7.00 1 payment",
        "27 Feb 2027 | Wattle Super, member 222 | 1 late | $120.50 2 payments",
      ]

    tab.click("Ann")
    expect tab.texts(css("[aria-label='Payments'] .amount")) == ["$5.00"]
    expect tab.texts(css("[aria-label='Earlier payments'] .amount")) == ["$100.00", "$20.50"]
  })
}

// ## Money that comes back after it was accepted

// $100 is accepted at member 222, and then comes back from there.
fn accepted_and_back(clerk: TestClient) -> Employee {
  terms = Terms { amount: 100.00, payday: day("2027-02-09"), deadline: day("2027-03-10") }
  first = Return { terms, paid_to: member("111"), bounce: bounce("2027-02-19") }
  ann = owed(clerk, "Ann Lee", [first])
  give(ann, "222")
  clerk.send(resending(ann, [0], on: "2027-02-20"))
  clerk.send(accepting(ann, [0], on: "2027-02-21"))
  second = Return { terms, paid_to: member("222"), bounce: bounce("2027-02-26") }
  clerk.send(Server.returns.record(ann.id, second))
  ann
}

fn statuses(clerk: TestClient) -> List<Text> {
  clerk.get("/returned-super.csv").body.lines()[1..].map(line => Text(line.split(',').list()[6]))
}

fn totals(clerk: TestClient) -> List<(Dollars, Int)> {
  clerk.send(Server.closed.list()).map(row => (row.total, row.payment_count))
}

test "an amount that's accepted, comes back and is accepted again counts once" with scenarios {
  play(() => {
    pat = a_clerk()
    ann = accepted_and_back(pat)
    expect statuses(pat) == ["Came back after acceptance", "Not resent yet"]
    expect totals(pat).is_empty()

    give(ann, "333")
    resend(pat, ann, [0])
    accept(pat, ann, [0])
    expect statuses(pat) == ["Came back after acceptance", "Accepted"]
    expect totals(pat) == [(100.00, 1)]
  })
}

test "it counts as accepted again if the later return is struck out" with scenarios {
  play(() => {
    pat = a_clerk()
    strike_out(pat, accepted_and_back(pat), 0)
    expect statuses(pat) == ["Accepted"] and totals(pat) == [(100.00, 1)]
  })
}

test "it counts as accepted again if the later return is given another sum" with scenarios {
  play(() => {
    pat = a_clerk()
    ann = owed(pat, "Ann Lee", [returned(100.00)])
    give(ann, "222")
    resend(pat, ann, [0])
    accept(pat, ann, [0])
    again = Return { ..returned(100.00, paid_to: member("222")), bounce: bounce("2027-03-01") }
    pat.send(Server.returns.record(ann.id, again))
    expect totals(pat).is_empty()

    amend(pat, ann, 0, was => Terms { ..was, amount: 40.00 })
    expect totals(pat) == [(100.00, 1)] and standing_of(ann).outstanding == 40.00
    expect statuses(pat) == ["Accepted", "Not resent yet"]
  })
}

test "both screens say that it came back, and its case keeps only its other amounts"
    with scenarios, test_tabs {
  play(() => {
    pat = a_clerk()
    ann = owed(pat, "Ann", [returned(100.00, "2027-02-26"), returned(20.00)])
    give(ann, "222")
    resend(pat, ann, [1])
    pat.send(accepting(ann, [1], on: "2027-02-26"))
    give(ann, "333")
    resend(pat, ann, [0])
    pat.send(accepting(ann, [0], on: "2027-02-27"))
    again = Return { ..returned(100.00, paid_to: member("333")), bounce: bounce("2027-03-01") }
    pat.send(Server.returns.record(ann.id, again))

    for tab in [pat.open_tab("/cases/{ann.id}"), ann.client.open_tab("/")] {
      expect tab.texts(css("[aria-label='Earlier payments'] .track li:last-child"))
        == ["Came back after acceptance", "Accepted 26 Feb"]
      expect tab.texts(css("[aria-label='Earlier payments'] .deadline"))
        == ["26 Feb 2027", "10 Mar 2027 Accepted in time"]
    }

    expect pat.open_tab("/closed").texts(css("tbody td:not(:first-child)"))
      == ["27 Feb 2027", "Wattle Super, member 222", "In time", "$20.00 1 payment"]
  })
}

// ## Against what the fund holds

table Contribution | amount: Amount | payday: Str {
  first            | 100.00         | "2027-01-15"
  same_sum         | 100.00         | "2027-01-29"
  same_payday      | 20.00          | "2027-01-15"
}

// If the contribution is back with payroll, it's paid or struck out. Otherwise it comes back.
data Turn { contribution: Contribution, strikes_out: Bool }
type Turns = List<Turn> where it.size <= 16

test "the closed cases and the spreadsheet add up to what the fund holds" (turns: Turns)
    with scenarios {
  set_time_limit(5m)
  compare_with_fund(turns)
}

// A scene gets few generated runs, so here money comes back within a case and across several.
test "they add up when money comes back again and again" with scenarios {
  order: [Contribution] = [
    :first, :same_sum, :first, :first, :first, :same_payday, :same_payday, :same_sum,
    :same_payday, :same_payday, :first, :first, :same_sum, :same_sum,
  ]
  compare_with_fund(List.filled_by(order.size, i => Turn {
    contribution: order[i],
    strikes_out: i == 9,
  }))
}

fn compare_with_fund(turns: [Turn]) {
  play(() => {
    pat = signed_in("admin")
    ann = owed(pat, "Ann", [])

    // The member number at which each was last accepted, and those that are back with payroll.
    var accepted_at = Map<Contribution, Text>(), back = Set<Contribution>()
    for n, Turn { contribution, strikes_out } in turns {
      on = "2027-02-{(n + 1).zero_pad(2)}"
      terms = Terms {
        amount: contribution.amount,
        payday: day(contribution.payday),
        deadline: day("2027-03-10"),
      }

      row = standing_of(ann).payments
        .find_where(it => it.progress is :returned and it.last_return.terms == terms)
      if row is some(at) {
        if strikes_out {
          strike_out(pat, ann, at)
        } else {
          give(ann, "{n}")
          pat.send(resending(ann, [at], on: on))
          pat.send(accepting(ann, [at], on: on))
          accepted_at[contribution] = "{n}"
        }

        back.swap_remove(contribution)
      } else {
        paid_to = member(accepted_at.get(contribution) else "111")
        pat.send(Server.returns.record(ann.id, Return { terms, paid_to, bounce: bounce(on) }))
        back.add(contribution)
      }

      // Only what the fund lacks is owed, even if a clerk tries to undo an earlier acceptance.
      shown = standing_of(ann)
      for payment in shown.payments.filter(it => shown.back_after_acceptance.has(it.id)) {
        _ = pat.post_call(taking_back(ann.id, payment))
      }

      expect standing_of(ann).outstanding
        == Contribution.all.filter(it => back.has(it)).sum(it => it.amount)

      held = accepted_at.keys().filter(it => not back.has(it))
      lines =
        pat.get("/returned-super.csv").body.lines().filter(line => line.contains(",Accepted,2"))
      expect lines.size == held.size
      expect held.all(it => lines.any(line => line.starts_with("Ann,{it.amount},{it.payday},")))

      // While a case is open, what it has had accepted isn't in the list yet.
      (total, count) = (totals(pat).sum(it => it.0), totals(pat).sum(it => it.1))
      expect total <= held.sum(it => it.amount) and totals(pat).all(it => it.1 > 0)
      if back.is_empty() {
        expect total == held.sum(it => it.amount) and count == held.size
      }
    }
  })
}
