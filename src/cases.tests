// Payroll's screen for one case.
import test_tabs { css }
import server/scenarios { checkpoint, wait }
import ./cast { a_clerk, owed }
import ./clicks { enter_on }
import ./main { play }
import ./people
import ./samples { returned }

test "a clerk opens a case, reminds the employee, and enters the details they give"
    with scenarios, test_tabs {
  play(() => {
    pat = a_clerk()
    _ = owed(pat, "Ann Lee", [returned(100.00), returned(20.50)])
    tab = pat.open_tab("/")
    tab.click("Ann Lee")
    expect tab.texts(css(".banner h2")) == ["Ann Lee's move: correct the fund details"]
    expect tab.texts(css(".banner p"))
      == ["$120.50 is outstanding. They haven't been reminded yet."]

    tab.click("Log a reminder")
    tab.type("How", "In person")
    tab.type("When", "2027-02-25")
    tab.type("What was said (optional)", "She'll look it up")
    tab.click("Log it")
    expect tab.has_text(css(".banner"), "1 reminder, the last on 25 Feb 2027. Another is due.")
    tab.click("Email a reminder")
    expect tab.texts(css(".banner p"))
      == ["$120.50 is outstanding. They've had 2 reminders, the last on 1 Mar 2027."]

    tab.click("Enter their details")
    tab.type("Member number", "222")
    tab.click("Save details")
    expect tab.has_text(css(".banner"), "Payroll's move") and not tab.is_visible("Email a reminder")
    expect tab.is_visible("Entered by payroll on 1 Mar 2027.")

    tab.type("Note", "Pay on Friday")
    tab.click("Add note")
    expect tab.texts(css("aside li p"))[..4] == [
      "Added a note.",
      "New details entered by payroll: Wattle Super, member 222.",
      "Emailed a reminder to ann@example.com.",
      "Reminded in person on 25 Feb 2027.",
    ]
    expect tab.texts(css("aside blockquote")) == [
      "Pay on Friday",
      "Fund: Wattle Super USI: WAT0100AU Member number: 222 Name on account: Ann Lee",
      "She'll look it up",
    ]
  })
}

test "someone whose account is disabled is still chased, but never emailed"
    with scenarios, test_tabs {
  play(() => {
    pat = a_clerk()
    (ann, since) = (owed(pat, "Ann Lee", [returned(100.00)]), checkpoint())
    pat.send(Server.people.set_disabled(ann.id, true))
    tab = pat.open_tab("/cases/{ann.id}")
    expect tab.is_visible("Account disabled") and tab.is_visible("Log a reminder")
    expect not tab.is_visible("Email a reminder")

    enter_on(tab, "222")
    wait(1m)
    expect since.outgoing_calls("MAIL").is_empty()
    tab.click(css("nav a", text: "Chase list"))
    expect tab.texts(css("tbody .row-link")) == ["Ann Lee"]
    expect tab.has_text(css("tbody"), "Payroll to resend") and tab.has_text(css("tbody"), "$100.00")
  })
}

test "a case's address shows nothing to an employee, and says so if there's no such person"
    with scenarios, test_tabs {
  play(() => {
    pat = a_clerk()
    (ann, bo) = (owed(pat, "Ann", [returned(100.00)]), owed(pat, "Bo", []))
    expect not bo.client.open_tab("/cases/{ann.id}").screen().contains("Ann")
    expect pat.open_tab("/cases/nobody").is_visible("There's no such employee.")
    expect pat.open_tab("/cases/{bo.id}").is_visible("No returned payments are recorded for Bo.")
  })
}
