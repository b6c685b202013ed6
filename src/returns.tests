import calls { Edit }
import test_tabs { BrowserTab, css, role }
import server/scenarios { becomes_true, wait }
import ../share/funds { Details, Regulated, SelfManaged }
import ../share/payments { Terms }
import ./cast { a_clerk, accept, bounce_again, entering, give, owed, resend, standing_of }
import ./account { signed_in }
import ./main { play }
import ./mistakes
import ./people { invited }
import ./samples { bounce, day, family_fund, member, returned }

test "only payroll can record a return, and only for someone who exists" with scenarios {
  play(() => {
    (clerk, (ann, ann_id)) = (signed_in("admin"), invited("ann"))
    clerk.send(Server.returns.record(ann_id, returned(412.50)))
    expect ann.send(Server.returns.record(ann_id, returned(9.00))) fails e and e.kind is :forbidden
    expect clerk.send(Server.returns.record("nobody", returned(9.00))) fails e
      and e.message == "There's no such employee."
  })
}

test "a deadline may have passed, but dates that can't be right are refused" with scenarios {
  play(() => {
    (clerk, (_, ann_id)) = (signed_in("admin"), invited("ann"))
    clerk.send(Server.returns.record(ann_id, returned(1.00, deadline: "2027-02-12")))

    mistakes = [
      (returned(2.00, deadline: "2027-02-11"), "The deadline can't be before the payday."),
      (returned(2.00, deadline: "2028-03-10"), "That's more than six months away. Check the year."),
      (Return { ..returned(2.00), bounce: bounce("2027-03-02") }, "That day hasn't come yet."),
      (
        Return { ..returned(2.00), bounce: bounce("2027-02-11") },
        "This can't have been before 12 Feb 2027.",
      ),
    ]
    for (mistake, message) in mistakes {
      expect clerk.send(Server.returns.record(ann_id, mistake)) fails e and e.message == message
    }
  })
}

test "a payday can't be before 1 July 1992, when it's recorded or changed" with scenarios {
  play(() => {
    pat = a_clerk()
    ann = owed(pat, "Ann", [])
    early = Terms { amount: 100.00, payday: day("1992-06-30"), deadline: day("1992-06-30") }
    expect pat.send(Server.returns.record(ann.id, Return {
      ..returned(100.00),
      terms: early,
    })) fails e and e.field == "terms.payday"

    terms = Terms { amount: 100.00, payday: day("1992-07-01"), deadline: day("1992-07-01") }
    pat.send(Server.returns.record(ann.id, Return { ..returned(100.00), terms }))
    change = Edit.of(terms, Terms { ..terms, payday: day("0027-01-01") })
    expect pat.send(Server.mistakes.amend(ann.id, standing_of(ann).payments[0].id, change)) fails e
      and e.field == "payday"
  })
}

test "the same return can't be recorded twice, even under another date" with scenarios {
  play(() => {
    pat = a_clerk()
    ann = owed(pat, "Ann", [returned(412.50)])
    same = Server.returns.record(ann.id, returned(412.50, deadline: "2027-03-11"))
    later = Server.returns.record(ann.id, Return {
      ..returned(412.50, paid_to: member("222")),
      bounce: bounce("2027-03-01"),
    })

    for call in [copy same, copy later] {
      expect pat.send(call) fails e and e.message.contains("already recorded")
    }

    give(ann, "222")
    resend(pat, ann, [0])
    expect pat.send(later) fails e and e.message.contains("mark that on their case")

    // Once it's accepted, only the old notice is a duplicate.
    accept(pat, ann, [0])
    pat.send(Server.returns.record(ann.id, returned(1.00)))
    expect pat.send(same) fails e and e.message.contains("already recorded")
    pat.send(later)
  })
}

test "an old notice is still a duplicate after acceptance, if its date is left as today"
    with scenarios {
  play(() => {
    pat = a_clerk()
    ann = owed(pat, "Ann", [returned(412.50)])
    give(ann, "222")
    resend(pat, ann, [0])
    accept(pat, ann, [0])
    notice = Return { ..returned(412.50), bounce: bounce("2027-03-01") }
    expect pat.send(Server.returns.record(ann.id, notice)) fails e
      and e.message.contains("already recorded")
  })
}

test "the notice of a second bounce is a duplicate too, once the amount has been accepted"
    with scenarios {
  play(() => {
    pat = a_clerk()
    ann = owed(pat, "Ann", [returned(412.50)])
    give(ann, "222")
    resend(pat, ann, [0])
    bounce_again(pat, ann, [0])
    give(ann, "333")
    resend(pat, ann, [0])
    accept(pat, ann, [0])
    notice = Return { ..returned(412.50), bounce: bounce("2027-02-26") }
    expect pat.send(Server.returns.record(ann.id, notice)) fails e
      and e.message.contains("already recorded")
  })
}

// The real details, and what a clerk records if they skip the field at this position.
fn with_one_skipped(skipped: Int, blank: Str) -> (Details, Details) {
  real = if skipped < 3 { member("111") } else { family_fund("12345678") }
  var typed = copy real
  if skipped is 0 | 3 { typed.member_name = blank }
  typed.account = match (real.account, skipped) {
    (:regulated(fund), 1) => :regulated(Regulated { ..fund, usi: blank })
    (:regulated(fund), 2) => :regulated(Regulated { ..fund, member_number: blank })
    (:self_managed(fund), 4) => :self_managed(SelfManaged { ..fund, abn: blank })
    (:self_managed(fund), 5) => :self_managed(SelfManaged { ..fund, esa: blank })
    (:self_managed(fund), 6) => :self_managed(SelfManaged { ..fund, bsb: blank })
    (:self_managed(fund), 7) => :self_managed(SelfManaged { ..fund, account_number: blank })
    else => real.account
  }

  (real, typed)
}

test "skipping a field doesn't leave the details that bounced fit to use" with scenarios {
  (real, typed) = with_one_skipped(each(0..8), each("", " \u{200b}"))
  play(() => {
    pat = signed_in("admin")
    id = pat.send(Server.people.invite("Ann", "ann@example.com", :employee))
    _ = pat.send(Server.returns.record(id, returned(5.00, paid_to: typed))) catch e {
      expect (e.field else "").starts_with("paid_to.")
      pat.send(Server.returns.record(id, returned(5.00, paid_to: real)))
    }

    expect pat.send(entering(pat, id, real)) fails e and e.message.contains("already come back")
  })
}

// ## Through the page

fn fill_in_contribution(tab: BrowserTab, amount: Str) {
  tab.type("Amount ($)", amount)
  tab.type("Payday", "2027-02-12")
  tab.type("Deadline", "2027-03-05")
  tab.type("Why", "Account closed")
}

test "a clerk invites someone new, and records their return" with scenarios, test_tabs {
  play(() => {
    tab = a_clerk().open_tab("/")
    tab.click("Record a return")
    tab.type("Their name", "Ann Lee")
    tab.type("Their email", "ann@example.com")
    tab.click("Invite and continue")

    fill_in_contribution(tab, "0")
    tab.type("Fund name", "Wattle Super")
    tab.type("Fund identifier (USI)", "not a real one")
    tab.click("Record the return")
    expect tab.is_visible("Enter an amount from $0.01 to $1,000,000.")

    tab.type("Amount ($)", "1,412.5")
    tab.type("Came back on", "2027-03-09")
    tab.click("Record the return")
    expect tab.texts(css(".fields .field-error")) == ["That day hasn't come yet."]

    tab.type("Came back on", "2027-02-20")
    tab.type("Payday", "1927-02-12")
    tab.click("Record the return")
    expect tab.texts(css(".fields .field-error"))
      == ["The payday can't be before 1 Jul 1992. Check the year."]

    tab.type("Payday", "2027-02-12")
    tab.type("Name on account", "Ann Lee")
    tab.click("Record the return")
    expect tab.texts(css(".fields .field-error"))
      == ["Enter what the payment had here, or a dash if it had nothing."]

    tab.type("Member number", "-")
    tab.click("Record the return")
    expect tab.texts(css(".payments .amount")) == ["$1,412.50"]
      and tab.is_visible("Hasn't signed in yet")
    expect tab.texts(css(".details dd")) == ["Wattle Super", "not a real one", "-", "Ann Lee"]
  })
}

test "a second return joins the person's case, with details filled in from the first"
    with scenarios, test_tabs {
  play(() => {
    pat = a_clerk()
    ann = owed(pat, "Ann Lee", [returned(100.00)])
    give(ann, "222")
    tab = pat.open_tab("/cases/new")
    tab.type("Employee", "lee")
    tab.click(role(:option, "Ann Lee (ann@example.com)"))
    tab.click("Continue")

    fill_in_contribution(tab, "20")
    expect tab.value("Member number") == ""
    tab.click("The corrected details")
    expect tab.value("Member number") == "222"
    tab.click("The details that last came back")
    tab.set_network(each(:ok, :lost_reply(1)))
    tab.click("Record the return")
    expect becomes_true(45s, () => tab.texts(css(".payments .amount")) == ["$20.00", "$100.00"])
    expect tab.has_text(css(".banner"), "Payroll's move")
  })
}

test "the details that were filled in are the ones recorded, even if newer ones arrive"
    with scenarios, test_tabs {
  play(() => {
    pat = a_clerk()
    ann = owed(pat, "Ann", [returned(100.00)])
    give(ann, "222")
    tab = pat.open_tab("/cases/{ann.id}/return")
    tab.click("The corrected details")
    fill_in_contribution(tab, "20")
    give(ann, "333")
    wait(5s)
    tab.click("Record the return")
    expect standing_of(ann).last_return?.paid_to == member("222")
    expect standing_of(ann).move == :payroll
  })
}

test "a return isn't recorded until the clerk gives the name that it was paid under"
    with scenarios, test_tabs {
  play(() => {
    pat = a_clerk()
    ann = owed(pat, "Ann", [])
    tab = pat.open_tab("/cases/{ann.id}/return")
    fill_in_contribution(tab, "20")
    tab.type("Fund name", "Wattle Super")
    tab.type("Fund identifier (USI)", "WAT0100AU")
    tab.type("Member number", "111")
    tab.click("Record the return")
    expect tab.texts(css(".fields .field-error")) == ["Enter the name that it was paid under."]

    tab.type("Name on account", "Ann Lee")
    tab.click("Record the return")
    expect give(ann, "111") fails e and e.message.contains("already come back")
  })
}
