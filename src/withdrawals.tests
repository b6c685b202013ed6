// Striking out an amount withdraws the details that payroll has entered since it was recorded.
import test_tabs { css }
import server/scenarios { TestClient }
import ./cases
import ./cast {
  Employee, a_clerk, accept, enter, give, mix_up_with_bob, owed, resend, resending, resent_to_bob,
  standing_of, strike_out, take_back, turning_down,
}
import ./clicks { enter_on, fix_mistake }
import ./main { play }
import ./returns
import ./samples { member, named, returned }

test "a colleague's details go when their amount is struck out" with scenarios {
  play(() => {
    pat = a_clerk()
    ann = owed(pat, "Ann Lee", [returned(100.00)])
    give(ann, "222")
    mix_up_with_bob(pat, ann)
    strike_out(pat, ann, 1)

    // The numbers are in quotes, since an id could have the same digits.
    sent = ann.client.post_call(Server.cases.mine()).body
    expect sent.contains(`"111"`)
    for his in ["Bob", "Tran", `"888"`, `"999"`] { expect not sent.contains(his) }
    expect standing_of(ann).outstanding == 100.00 and standing_of(ann).move == :employee
    for details in [named("Bob Tran", "999"), member("222")] {
      expect pat.send(resending(ann, [0], to: details)) fails e
        and e.message.contains("nothing was marked")
    }

    give(ann, "222")
    resend(pat, ann, [0])
  })
}

test "details stay if payroll entered them before the amount, or the employee gave them"
    with scenarios {
  play(() => {
    pat = a_clerk()
    ann = owed(pat, "Ann Lee", [returned(100.00)])
    is_from_payroll = each(true, false)
    if is_from_payroll { enter(pat, ann, member("222")) }
    pat.send(Server.returns.record(ann.id, returned(250.00)))
    if not is_from_payroll { give(ann, "222") }
    strike_out(pat, ann, 1)
    expect standing_of(ann).move == :payroll
    resend(pat, ann, [0])
  })
}

test "details stay if money has been resent to them, even in an earlier case" with scenarios {
  play(() => {
    pat = a_clerk()
    ann = owed(pat, "Ann Lee", [returned(100.00)])
    give(ann, "222")
    resend(pat, ann, [0])
    if each(false, true) { accept(pat, ann, [0]) }
    for amount in [returned(20.00), returned(250.00, "2027-03-09")] {
      pat.send(Server.returns.record(ann.id, amount))
    }

    enter(pat, ann, member("2-2-2"))
    strike_out(pat, ann, 0)
    expect standing_of(ann).move == :payroll
  })
}

test "the reason for turning down withdrawn details goes with them" with scenarios {
  play(() => {
    pat = a_clerk()
    ann = owed(pat, "Ann Lee", [returned(100.00)])
    mix_up_with_bob(pat, ann)
    pat.send(turning_down(ann, objection: "Bob has left that fund"))
    strike_out(pat, ann, 1)
    expect standing_of(ann).latest is :withdrawn
  })
}

// ## Through the page

test "a clerk is told what a strike-out withdraws, and the history records it"
    with scenarios, test_tabs {
  play(() => {
    pat = a_clerk()
    ann = owed(pat, "Ann Lee", [returned(100.00)])
    mix_up_with_bob(pat, ann)
    enter(pat, ann, named("Bob Tran", "998"))
    tab = pat.open_tab("/cases/{ann.id}")
    fix_mistake(tab, 250.00, "Strike out")
    expect tab.has_text(css("dialog"), "entered since it was recorded will be withdrawn too")
    tab.click("Strike it out")
    expect tab.has_text(css(".banner"), "Ann Lee's move") and tab.count(css(".details")) == 1
    expect tab.texts(css("aside li p"))[0]
      == "Struck out $250.00 for 12 Feb 2027, which was recorded in error. That withdrew the details for Wattle Super, member 999. That withdrew the details for Wattle Super, member 998."

    // Their own strike-out doesn't stop their next press.
    enter_on(tab, "222")
    expect standing_of(ann).latest.details() == member("222")
  })
}

// ## Details that only a resend has spared

test "a colleague's details go with the last resend that spared them" with scenarios, test_tabs {
  play(() => {
    pat = a_clerk()
    ann = resent_to_bob(pat)
    tab = pat.open_tab("/cases/{ann.id}")
    fix_mistake(tab, 250.00, "Take back the resend")
    expect not tab.has_text(css("dialog"), "withdraw")
    tab.click("Take it back")
    fix_mistake(tab, 250.00, "Strike out")
    tab.click("Strike it out")

    fix_mistake(tab, 100.00, "Take back the resend")
    is_told = tab.has_text(css("dialog"), "also withdraws the details for Wattle Super, member 998")
    tab.click("Take it back")
    expect standing_of(ann).move == :employee and is_told
    expect tab.texts(css("aside li p"))[0]
      == "Took back the resend of $100.00 for 12 Feb 2027. That withdrew the details for Wattle Super, member 998."

    sent = ann.client.post_call(Server.cases.mine()).body
    for his in ["Bob", "Tran", `"998"`, `"999"`] { expect not sent.contains(his) }
    expect not tab.is_visible("Mark as resent")
    expect pat.send(resending(ann, [0], to: named("Bob Tran", "998"))) fails e
      and e.message.contains("have been withdrawn")
  })
}

// Payroll entered 222 while Bob's $250 was on Ann's case, and only her resend has kept it.
fn spared_by_resend(clerk: TestClient) -> Employee {
  ann = owed(clerk, "Ann Lee", [
    returned(100.00),
    returned(250.00, paid_to: named("Bob Tran", "999")),
  ])
  enter(clerk, ann, member("222"))
  resend(clerk, ann, [0])
  strike_out(clerk, ann, 1)
  ann
}

test "a take-back withdraws details that have been replaced, and doesn't stop the next resend"
    with scenarios, test_tabs {
  play(() => {
    pat = a_clerk()
    ann = spared_by_resend(pat)
    give(ann, "333")
    tab = pat.open_tab("/cases/{ann.id}")
    fix_mistake(tab, 100.00, "Take back the resend")
    expect tab.has_text(css("dialog"), "also withdraws the details for Wattle Super, member 222")
    tab.click("Take it back")
    expect tab.texts(css("aside li p"))[0]
      == "Took back the resend of $100.00 for 12 Feb 2027. That withdrew the details for Wattle Super, member 222."

    tab.click("Mark as resent")
    tab.click("Save as resent")
    expect standing_of(ann).payments[0].progress is :with_fund(sent)
      and sent.details == member("333")
  })
}

test "a take-back says nothing of details that have been given again" with scenarios, test_tabs {
  play(() => {
    pat = a_clerk()
    ann = spared_by_resend(pat)
    for number in ["333", "222"] { give(ann, number) }
    tab = pat.open_tab("/cases/{ann.id}")
    fix_mistake(tab, 100.00, "Take back the resend")
    expect not tab.has_text(css("dialog"), "withdraw")
    tab.click("Take it back")
    expect tab.texts(css("aside li p"))[0] == "Took back the resend of $100.00 for 12 Feb 2027."
    expect standing_of(ann).move == :payroll
  })
}

test "a take-back names details once, as its resend had them, and a strike-out names each entry"
    with scenarios {
  play(() => {
    pat = a_clerk()
    ann = owed(pat, "Ann Lee", [returned(100.00), returned(250.00)])
    enter(pat, ann, member("222"))
    resend(pat, ann, [0])
    for number in ["333", "2-2-2"] { enter(pat, ann, member(number)) }
    give(ann, "333")
    strike_out(pat, ann, 1)
    take_back(pat, ann, 0, withdraws: true)
    expect pat.send(Server.cases.history(ann.id))[..2].map(entry => entry.text) == [
      "Took back the resend of $100.00 for 12 Feb 2027. That withdrew the details for Wattle Super, member 222.",
      "Struck out $250.00 for 12 Feb 2027, which was recorded in error. That withdrew the details for Wattle Super, member 333.",
    ]
  })
}

type Source = entered_before | entered_after | given

test "details stay while another resend to them stands, or if the strike-out never touched them"
    with scenarios {
  source = each(Source.all)
  play(() => {
    pat = a_clerk()
    bobs = returned(250.00, paid_to: named("Bob Tran", "999"))
    ann = owed(pat, "Ann Lee", [returned(100.00), returned(20.00), bobs])
    if source is :entered_after { strike_out(pat, ann, 2) }
    if source is :given { give(ann, "222") } else { enter(pat, ann, member("222")) }
    resend(pat, ann, [0, 1])
    if source is not :entered_after { strike_out(pat, ann, 2) }
    take_back(pat, ann, 1)
    expect standing_of(ann).latest.details() == member("222")
    resend(pat, ann, [1])

    take_back(pat, ann, 1)
    take_back(pat, ann, 0, withdraws: source is :entered_before)
    expect standing_of(ann).move == if source is :entered_before { :employee } else { :payroll }
  })
}
