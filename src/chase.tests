import test_tabs { css }
import server/scenarios { TestClient, becomes_true, wait }
import ../share/payments { Return, Terms }
import ./cast { a_clerk, accept, give, owed, resend }
import ./history { Reminder }
import ./main { play }
import ./people
import ./returns
import ./samples { day, returned }

// Returns the clerk. Di's case has closed, and so isn't listed.
pub fn busy_office() -> TestClient {
  pat = a_clerk()
  _ = owed(pat, "Eve", [returned(5.00, "2027-03-04")])
  bo = owed(pat, "bo", [returned(1_000.00, "2027-03-20"), returned(200.50, "2027-02-27")])
  give(bo, "222")

  cy = owed(pat, "Cy", [returned(40.00, "2027-02-20"), returned(30.25, "2027-03-01")])
  give(cy, "222")
  resend(pat, cy, [0, 1])
  accept(pat, cy, [0])

  di = owed(pat, "Di", [returned(7.00, "2027-02-15")])
  give(di, "222")
  resend(pat, di, [0])
  accept(pat, di, [0])

  ann = owed(pat, "ann", [returned(0.10, "2027-03-04")])
  pat.send(Server.reminders.log(ann.id, Reminder { channel: :phone, on: day("2027-02-28") }, ""))
  pat
}

test "the list has a row per person, by earliest outstanding deadline, and adds up"
    with scenarios, test_tabs {
  play(() => {
    tab = busy_office().open_tab("/")
    expect tab.texts(css("tbody .row-link")) == ["bo", "Cy", "ann", "Eve"]
    expect tab.texts(css("tbody td:not(:first-child)")).chunks(4).map(cells => cells.join(" | "))
      == [
        "27 Feb 2027 2 days overdue | Payroll to resend | – | $1,200.50 2 payments",
        "1 Mar 2027 Due today | Fund to answer | – | $30.25 1 payment",
        "4 Mar 2027 In 3 days | Employee to correct | 1 sent, last on 28 Feb 2027 | $0.10 1 payment",
        "4 Mar 2027 In 3 days | Employee to correct | None yet One is due | $5.00 1 payment",
      ]
    expect tab.texts(css(".stats > div")) == [
      "Outstanding $1,235.85 owed to 4 people",
      "Past its deadline $200.50 owed to 1 person",
      "Ready to resend 1 person with new details",
      "Due a reminder 1 person of 2 yet to answer",
    ]

    expect tab.texts(css(".due.danger")) == ["2 days overdue"]

    // It's midnight in Sydney four hours after a scene starts.
    wait(4h)
    tab.reload()
    expect tab.texts(css(".stats > div"))[1] == "Past its deadline $230.75 owed to 2 people"
  })
}

test "a long list shows each person once, in the server's order, on all of its pages"
    with scenarios, test_tabs {
  play(() => {
    pat = a_clerk()

    // As text, "10 Jan 2027" would come before "2 Feb 2027", and both before "30 Dec 2026".
    deadlines = ["2027-02-02", "2026-12-30", "2027-08-31", "2027-01-10"]
    for n in reverse 0..28 {
      id = pat.send(Server.people.invite("P{n.zero_pad(2)}", "p{n}@example.com", :employee))
      terms = Terms { amount: 5.00, payday: day("2026-12-01"), deadline: day(deadlines[n % 4]) }
      pat.send(Server.returns.record(id, Return { ..returned(5.00), terms }))
      pat.send(Server.returns.record(id, returned(6.00, "2027-09-01")))
    }

    in_order =
      [1, 3, 0, 2].flat_map(first => List.filled_by(7, i => "P{(first + 4 * i).zero_pad(2)}"))
    expect pat.send(Server.chase.list()).rows.map(row => row.name) == in_order

    tab = pat.open_tab("/chase")
    expect tab.texts(css("tbody .row-link")) == in_order[..25]
    tab.click("Next page")
    expect tab.texts(css("tbody .row-link")) == in_order[25..]
  })
}

test "a clerk who sorts the list by another column can get back to the earliest deadline"
    with scenarios, test_tabs {
  play(() => {
    tab = busy_office().open_tab("/chase")
    tab.click(css("th button", text: "Employee"))
    expect tab.texts(css("tbody .row-link")) == ["ann", "bo", "Cy", "Eve"]
    tab.click(css("th button", text: "Earliest deadline"))
    expect tab.texts(css("tbody .row-link")) == ["bo", "Cy", "ann", "Eve"]
  })
}

test "the list can be narrowed by whose move it is, and searched" with scenarios, test_tabs {
  play(() => {
    tab = busy_office().open_tab("/chase")
    expect tab.texts(css("[role=tab]"))
      == ["Everyone (4)", "Payroll to resend (1)", "Employee to correct (2)", "Fund to answer (1)"]
    tab.click("Employee to correct (2)")
    tab.reload()
    expect tab.texts(css("tbody .row-link")) == ["ann", "Eve"]
    tab.type("Search the list", "eve")
    expect becomes_true(2s, () => tab.texts(css("tbody .row-link")) == ["Eve"])
  })
}

test "an open list follows what others do" with scenarios, test_tabs {
  play(() => {
    pat = a_clerk()
    tab = pat.open_tab("/chase")
    expect tab.is_visible("Nobody to chase")
    give(owed(pat, "Ann", [returned(5.00)]), "222")
    expect becomes_true(15s, () => tab.is_visible("Payroll to resend"))
  })
}

test "an employee can't get the list" with scenarios, test_tabs {
  play(() => {
    ann = owed(a_clerk(), "Ann", [returned(5.00)])
    expect ann.client.send(Server.chase.list()) fails e and e.kind is :forbidden
    expect ann.client.open_tab("/chase").count(css("table")) == 0
  })
}
