// Striking out an amount withdraws the details that payroll has entered since it was recorded.
import calls { Seen }
import test_tabs { css }
import server/scenarios { TestClient, wait }
import ../share/funds { Details }
import ./cases
import ./cast { Employee, a_clerk, enter, give, owed, resend, standing_of, strike_out }
import ./main { play }
import ./resends { Payout }
import ./returns
import ./samples { day, member, named, returned }

// Bob's $250 is put on this person's case, and then his new details.
fn mix_up_with_bob(clerk: TestClient, employee: Employee) {
  bobs = returned(250.00, paid_to: named("Bob Tran", "888"))
  clerk.send(Server.returns.record(employee.id, bobs))
  enter(clerk, employee, named("Bob Tran", "999"))
}

fn resend_to(clerk: TestClient, employee: Employee, details: Details) {
  payments = standing_of(employee).payments
  seen = Seen.of(Payout { details, payments })
  clerk.send(Server.resends.mark_resent(employee.id, seen, [payments[0].id], day("2027-03-01"), ""))
}

test "a colleague's details go when their amount is struck out" with scenarios {
  play(() => {
    pat = a_clerk()
    ann = owed(pat, "Ann Lee", [returned(100.00)])
    give(ann, "222")
    mix_up_with_bob(pat, ann)
    strike_out(pat, ann, 1)

    // The numbers are in quotes, since an id could have the same digits.
    sent = ann.client.post_call(Server.cases.mine()).body
    expect sent.contains(`"111"`)
    for his in ["Bob", "Tran", `"888"`, `"999"`] { expect not sent.contains(his) }
    expect standing_of(ann).outstanding == 100.00 and standing_of(ann).move == :employee
    for details in [named("Bob Tran", "999"), member("222")] {
      expect resend_to(pat, ann, details) fails e and e.message.contains("nothing was marked")
    }

    give(ann, "222")
    resend_to(pat, ann, member("222"))
  })
}

test "details stay if payroll entered them before the amount, or the employee gave them"
    with scenarios {
  play(() => {
    pat = a_clerk()
    ann = owed(pat, "Ann Lee", [returned(100.00)])
    is_from_payroll = each(true, false)
    if is_from_payroll { enter(pat, ann, member("222")) }
    pat.send(Server.returns.record(ann.id, returned(250.00)))
    if not is_from_payroll { give(ann, "222") }
    strike_out(pat, ann, 1)
    expect standing_of(ann).move == :payroll
    resend(pat, ann, [0])
  })
}

// ## Through the page

test "an employee's open form doesn't keep what has been struck out or withdrawn"
    with scenarios, test_tabs {
  play(() => {
    pat = a_clerk()
    ann = owed(pat, "Ann Lee", [
      returned(100.00),
      returned(250.00, paid_to: named("Bob Tran", "888")),
    ])
    has_his_new_details = each(true, false)
    if has_his_new_details { enter(pat, ann, named("Bob Tran", "999")) }
    tab = ann.client.open_tab("/")
    if has_his_new_details { tab.click("Change my details") }
    expect tab.value("Name on account") == "Bob Tran"

    strike_out(pat, ann, 1)
    wait(5s)
    expect tab.has_text(css(".banner"), "Your move") and not tab.screen().contains("Bob")
    expect (tab.value("Name on account"), tab.value("Member number")) == ("Ann Lee", "111")
  })
}
