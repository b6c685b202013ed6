// The page follows other people's changes, but an open form only drops details that have gone.
import test_tabs { BrowserTab, css }
import server/scenarios { TestClient, wait }
import ../share/funds { Details, Regulated }
import ./cast {
  Employee, a_clerk, enter, entering, give, owed, resent_to_bob, standing_of, strike_out, take_back,
  turning_down,
}
import ./main { play }
import ./returns
import ./samples { member, named, returned }

type DetailsForm = employees_own | entered_by_clerk | paid_to | paid_to_again

fn open_form(form: DetailsForm, clerk: TestClient, employee: Employee) -> BrowserTab {
  (tab, button) = match form {
    :employees_own => (employee.client.open_tab("/"), "Change my details")
    :entered_by_clerk => (clerk.open_tab("/cases/{employee.id}"), "Enter their details")
    :paid_to => (clerk.open_tab("/cases/{employee.id}/return"), "The corrected details")
    :paid_to_again =>
      (clerk.open_tab("/cases/{employee.id}/return"), "The details that last came back")
  }

  tab.click(button)
  tab
}

fn typed_details(tab: BrowserTab) -> List<Text> {
  ["Fund name", "Name on account", "Fund identifier (USI)", "Member number"].map(
    label => tab.value(label)
  )
}

test "no field of fund details changes unless the person changes it" with scenarios, test_tabs {
  play(() => {
    pat = a_clerk()
    ann = owed(pat, "Ann", [returned(100.00)])
    give(ann, "222")
    tab = open_form(each(DetailsForm.all), pat, ann)
    shown = typed_details(tab)

    account = Regulated { usi: "GUM0100AU", member_number: "9" }
    other = Details { fund_name: "Gum Super", member_name: "A Lee", account: :regulated(account) }
    pat.send(match each(0..3) {
      0 => entering(pat, ann.id, other)
      1 => turning_down(ann)
      else => Server.returns.record(ann.id, returned(20.00, paid_to: other))
    })

    wait(5s)
    expect typed_details(tab) == shown
  })
}

test "an employee's typing stays, and is saved, if the strike-out has nothing to do with it"
    with scenarios, test_tabs {
  play(() => {
    pat = a_clerk()
    ann = owed(pat, "Ann Lee", [returned(100.00), returned(250.00)])
    tab = ann.client.open_tab("/")
    tab.type("Member number", "222")
    strike_out(pat, ann, 1)
    wait(5s)
    expect tab.texts(css(".payments .amount")) == ["$100.00"]
      and tab.value("Member number") == "222"
    tab.click("Send to payroll")
    expect standing_of(ann).latest.details() == member("222")
  })
}

test "an employee's open form doesn't keep what has been struck out or withdrawn"
    with scenarios, test_tabs {
  play(() => {
    pat = a_clerk()
    ann = owed(pat, "Ann Lee", [
      returned(100.00),
      returned(250.00, paid_to: named("Bob Tran", "888")),
    ])
    has_his_new_details = each(true, false)
    if has_his_new_details { enter(pat, ann, named("Bob Tran", "999")) }
    tab = ann.client.open_tab("/")
    if has_his_new_details { tab.click("Change my details") }
    expect tab.value("Name on account") == "Bob Tran"

    strike_out(pat, ann, 1)
    wait(5s)
    expect tab.has_text(css(".banner"), "Your move") and not tab.screen().contains("Bob")
    expect (tab.value("Name on account"), tab.value("Member number")) == ("Ann Lee", "111")
  })
}

test "no open form keeps details that a take-back withdraws" with scenarios, test_tabs {
  play(() => {
    pat = a_clerk()
    ann = resent_to_bob(pat)
    take_back(pat, ann, 1)
    strike_out(pat, ann, 1)
    tabs = [ann.client.open_tab("/"), pat.open_tab("/cases/{ann.id}")]
    tabs[0].click("Change my details")
    tabs[1].click("Enter their details")
    is_replaced = each(false, true)
    if is_replaced { give(ann, "222") }
    wait(5s)
    for tab in tabs { expect tab.value("Member number") == "998" }

    take_back(pat, ann, 0, withdraws: true)
    wait(5s)
    for tab in tabs {
      expect (tab.value("Name on account"), tab.value("Member number"))
        == ("Ann Lee", if is_replaced { "222" } else { "111" })
    }
  })
}
