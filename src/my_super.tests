// An employee's screen.
import test_tabs { css }
import server/scenarios { becomes_true, wait }
import ./cast { a_clerk, accept, bounce_again, give, owed, resend, standing_of }
import ./main { play }
import ./revisions { DetailsRevision }
import ./samples { returned }

test "an employee sees what came back, corrects it, and follows it until it's accepted"
    with scenarios, test_tabs {
  play(() => {
    pat = a_clerk()
    _ = owed(pat, "Bo", [returned(999.00)])
    ann = owed(pat, "Ann", [
      returned(100.00, deadline: "2027-03-01"),
      returned(20.50, deadline: "2027-02-27"),
    ])
    tab = ann.client.open_tab("/")
    expect tab.has_text(css(".banner"), "Your move")
      and tab.has_text(css(".banner"), "$120.50 of your super")
    expect tab.texts(css(".payments .amount")) == ["$20.50", "$100.00"]
    expect tab.texts(css(".payments .deadline"))
      == ["27 Feb 2027 2 days overdue", "1 Mar 2027 Due today"]
    expect tab.texts(css(".details dd")) == ["Wattle Super", "WAT0100AU", "111", "Ann Lee"]

    tab.type("Member number", "222")
    tab.click("Send to payroll")
    expect tab.has_text(css(".banner"), "Payroll's move") and tab.texts(css("mark")) == ["222"]
    expect tab.texts(css(".track [aria-current] > :nth-child(2)")) == ["Resent", "Resent"]

    resend(pat, ann, [0, 1])
    accept(pat, ann, [0])
    expect becomes_true(15s, () => tab.has_text(css(".banner"), "$100.00 is waiting for your fund"))
    expect tab.texts(css(".track .done")) == [
      "Came back 24 Feb", "Corrected", "Resent 26 Feb", "Accepted 1 Mar",
      "Came back 24 Feb", "Corrected", "Resent 26 Feb",
    ]

    accept(pat, ann, [1])
    expect becomes_true(15s, () => tab.has_text(css(".banner"), "All done"))
    expect tab.texts(css(".payments .deadline small"))
      == ["Accepted 2 days late", "Accepted in time"]
    expect tab.is_visible("Proven") and not tab.is_visible("Change my details")
  })
}

test "each mistake in the form is explained at its field" with scenarios, test_tabs {
  play(() => {
    ann = owed(a_clerk(), "Ann", [returned(100.00)])
    tab = ann.client.open_tab("/")
    tab.click("Send to payroll")
    expect tab.has_text(css("form"), "A payment has already come back from these details.")

    tab.click("Self-managed fund")
    tab.type("ABN", "51 824 753 565")
    tab.type("Electronic service address", "SMSFFLOW")
    tab.type("BSB", "62000")
    tab.type("Account number", "12345678")
    tab.click("Send to payroll")
    expect tab.texts(css(".fields .field-error"))
      == ["That isn't a valid ABN. Check its 11 digits.", "A BSB has 6 digits."]

    tab.type("ABN", "51 824 753 556")
    tab.type("BSB", "062-000")
    tab.click("Send to payroll")
    expect standing_of(ann).latest.details()?.account is some(:self_managed(_))
  })
}

test "after a second bounce, the form starts from the details that came back"
    with scenarios, test_tabs {
  play(() => {
    pat = a_clerk()
    ann = owed(pat, "Ann", [returned(100.00)])
    give(ann, "222")
    resend(pat, ann, [0])
    bounce_again(pat, ann, [0])
    tab = ann.client.open_tab("/")
    expect tab.value("Member number") == "222" and tab.count(css(".details")) == 1
    expect tab.texts(css(".track .done")) == ["Came back ×2 26 Feb"]
  })
}

test "details that are changed after a resend don't hide where the money went"
    with scenarios, test_tabs {
  play(() => {
    pat = a_clerk()
    ann = owed(pat, "Ann", [returned(100.00)])
    give(ann, "222")
    resend(pat, ann, [0])
    tab = ann.client.open_tab("/")
    expect tab.count(css(".sent-to")) == 0
    tab.click("Change my details")
    tab.type("Member number", "333")
    tab.click("Send to payroll")
    expect tab.texts(css(".sent-to")) == ["Sent to earlier details: Wattle Super, member 222"]
    expect tab.is_visible("Not tried yet") and tab.has_text(css(".banner"), "Your fund's move")
  })
}

test "a correction is saved once, whatever the network does" with scenarios, test_tabs {
  play(() => {
    ann = owed(a_clerk(), "Ann", [returned(100.00)])
    tab = ann.client.open_tab("/")
    tab.type("Member number", "222")
    tab.set_network(each(:lost_request(1), :lost_reply(1), :repeat(5s)))
    tab.click("Send to payroll")
    wait(45s)
    expect standing_of(ann).revision == DetailsRevision { given: 1, withdrawn: 0 }
      and tab.has_text(css(".banner"), "Payroll's move")
  })
}

test "someone who is owed nothing is told so" with scenarios, test_tabs {
  play(() => {
    tab = owed(a_clerk(), "Ann", []).client.open_tab("/")
    expect tab.is_visible("Nothing to fix") and not tab.is_visible("Chase list")
  })
}
