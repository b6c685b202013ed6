import test_tabs { css }
import server/scenarios { becomes_true }
import ../share/payments { Bounce, Return }
import ./cases
import ./cast {
  a_clerk, bouncing, entering, giving, owed, resending, standing_of, take_back, turning_down,
}
import ./main { play }
import ./samples { bounce, member, named, returned }

test "an employee or a clerk gives new details, and the history says who" with scenarios {
  play(() => {
    pat = a_clerk()
    ann = owed(pat, "Ann Lee", [returned(412.50)])
    cast.give(ann, "222")
    cast.enter(pat, ann, member("333"))
    expect standing_of(ann).latest.details() == member("333")
    expect pat.send(Server.cases.history(ann.id)).map(entry => "{entry.author}: {entry.text}") == [
      "Pat Rossi: New details entered by payroll: Wattle Super, member 333.",
      "Ann Lee: New details from the employee: Wattle Super, member 222.",
      "Pat Rossi: $412.50 for 12 Feb 2027 came back on 24 Feb 2027 from Wattle Super, member 111: Member number not found.",
    ]
  })
}

test "details are refused if they've bounced, are mistyped, or aren't needed" with scenarios {
  play(() => {
    pat = a_clerk()
    (ann, bo) = (owed(pat, "Ann", [returned(412.50)]), owed(pat, "Bo", []))
    expect cast.give(ann, "1 1 1") fails e and e.message.contains("already come back")
    expect cast.give(ann, " ") fails e and e.message == "Enter the member number."
    expect cast.give(bo, "222") fails e and e.message.contains("Nothing is outstanding")
    cast.give(ann, "222")
    expect cast.give(ann, "222") fails e
      and e.message == "Payroll already has exactly these details."
  })
}

test "bounced details aren't new when a phone retypes them, or they're pasted" with scenarios {
  play(() => {
    pat = a_clerk()
    ann = owed(pat, "Ann", [returned(412.50, paid_to: named("Ann O'Lee", "111"))])
    retyped = [
      named("Ann O’Lee", "111"),
      named("Ann O'Lee\u{200b}", "111"),
      named("Ann\u{a0}O'Lee", "111"),
      named("Ann O'Lee", "１11"),
    ]
    for details in retyped {
      expect ann.client.send(giving(ann, details)) fails e
        and e.message.contains("already come back")
      expect cast.enter(pat, ann, details) fails e and e.message.contains("already come back")
    }

    ann.client.send(giving(ann, named("Anne O’Lee", "111")))
    expect standing_of(ann).move == :payroll
  })
}

test "a closed account needs another number, and any other reason another name" with scenarios {
  play(() => {
    pat = a_clerk()
    closed = Bounce { ..bounce(), reason: :account_closed }
    ann = owed(pat, "Ann Lee", [Return { ..returned(100.00), bounce: closed }])
    for details in [named("Ann Lee.", "111"), named("Ann M Lee", "111")] {
      expect ann.client.send(giving(ann, details)) fails e
        and e.message.contains("A number has to change")
      expect cast.enter(pat, ann, details) fails e and e.message.contains("A number has to change")
    }

    cast.give(ann, "222")
    cast.resend(pat, ann, [0])
    pat.send(bouncing(ann, [0], reason: :fund_not_found))
    expect cast.enter(pat, ann, named("Ann M Lee", "222")) fails e
      and e.message.contains("A number has to change")

    take_back(pat, ann, 0)
    pat.send(bouncing(ann, [0], reason: :name_mismatch))
    for name in ["Ann Lee.", "Ann, Lee"] {
      expect cast.enter(pat, ann, named(name, "222")) fails e
        and e.message.contains("A number or the name has to be different")
    }

    cast.enter(pat, ann, named("Ann M Lee", "222"))
    cast.resend(pat, ann, [0])
  })
}

test "after 30 corrections, only payroll can enter another" with scenarios {
  play(() => {
    pat = a_clerk()
    ann = owed(pat, "Ann", [returned(412.50)])
    for number in 1..=30 { cast.give(ann, "{number}") }
    expect cast.give(ann, "31") fails e and e.message.contains("payroll directly")
    cast.enter(pat, ann, member("31"))
  })
}

test "an employee can't read or correct someone else's case, or read their own history"
    with scenarios {
  play(() => {
    pat = a_clerk()
    (ann, bo) = (owed(pat, "Ann", [returned(412.50)]), owed(pat, "Bo", []))
    expect standing_of(bo).payments.is_empty()
    expect bo.client.send(Server.cases.one(ann.id)) fails e and e.kind is :forbidden
    expect bo.client.send(entering(pat, ann.id, member("666"))) fails e and e.kind is :forbidden
    expect ann.client.send(Server.cases.history(ann.id)) fails e and e.kind is :forbidden
  })
}

test "an employee can't bring back details that were turned down, but payroll can" with scenarios {
  play(() => {
    pat = a_clerk()
    ann = owed(pat, "Ann", [returned(412.50)])
    cast.give(ann, "222")
    pat.send(turning_down(ann, objection: "That's someone else's account"))
    expect cast.give(ann, each("222", "2 2-2")) fails e and e.message.contains("turned down")
    expect standing_of(ann).move == :employee

    cast.enter(pat, ann, member("222"))
    pat.send(resending(ann, [0]))
  })
}

test "details that payroll turns down can't be used, and the employee is told why"
    with scenarios, test_tabs {
  play(() => {
    pat = a_clerk()
    ann = owed(pat, "Ann", [returned(412.50)])
    cast.give(ann, "222")
    to_replaced = resending(ann, [0])
    cast.give(ann, "333")
    to_turned_down = resending(ann, [0])
    (tab, other_clerk) =
      (pat.open_tab("/cases/{ann.id}"), a_clerk("Raj").open_tab("/cases/{ann.id}"))
    other_clerk.click("Mark as resent")
    tab.click("Turn down details")
    tab.type("What's wrong with them", "The fund has no member 333")
    tab.click("Ask for others")

    expect becomes_true(15s, () => other_clerk.has_text(css("dialog"), "just been withdrawn"))
    for call in [to_replaced, to_turned_down] {
      expect pat.send(call) fails e and e.message.contains("replaced or turned down")
    }

    own_tab = ann.client.open_tab("/")
    expect own_tab.has_text(css(".banner"), "Your move")
    expect own_tab.is_visible("Payroll said: “The fund has no member 333”")
    own_tab.type("Member number", "444")
    own_tab.click("Send to payroll")
    expect standing_of(ann).move == :payroll and not own_tab.is_visible("Turned down")
  })
}
