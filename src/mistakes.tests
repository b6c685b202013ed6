import test_tabs { css }
import server/scenarios
import ../share/payments { Return }
import ./cases
import ./cast { a_clerk, accept, bounce_again, enter, give, owed, resend, resending, standing_of }
import ./chase
import ./main { play }
import ./returns
import ./samples { bounce, day, member, returned }

test "each step can be taken back in turn, which can reopen a case" with scenarios {
  play(() => {
    pat = a_clerk()
    ann = owed(pat, "Ann", [returned(100.00)])
    give(ann, "222")
    resend(pat, ann, [0])
    bounce_again(pat, ann, [0])
    cast.take_back(pat, ann, 0)
    expect standing_of(ann).move == :fund
      and standing_of(ann).latest.correction()?.proof == :on_trial
    accept(pat, ann, [0])
    cast.take_back(pat, ann, 0)
    expect standing_of(ann).move == :fund
    cast.take_back(pat, ann, 0)
    expect standing_of(ann).move == :payroll
    expect cast.take_back(pat, ann, 0) fails e and e.message.contains("nothing to take back")
    expect pat.send(Server.cases.history(ann.id))[..2].map(entry => entry.text) == [
      "Took back the resend of $100.00 for 12 Feb 2027.",
      "Took back the acceptance of $100.00 for 12 Feb 2027.",
    ]
  })
}

test "a return that's struck out leaves no trace for the employee, and can be recorded again"
    with scenarios {
  play(() => {
    pat = a_clerk()
    ann = owed(pat, "Ann", [returned(100.00)])
    enter(pat, ann, member("222"))
    cast.strike_out(pat, ann, 0)
    mine = standing_of(ann)
    expect mine.payments.is_empty() and mine.last_return is none and mine.latest is :none_yet
    expect pat.send(Server.chase.list()).rows.is_empty()

    pat.send(Server.returns.record(ann.id, returned(100.00, paid_to: member("999"))))
    expect standing_of(ann).earlier_payments.is_empty()
    give(ann, "111")
  })
}

test "an amount that has ever been resent can't be struck out" with scenarios {
  play(() => {
    pat = a_clerk()
    ann = owed(pat, "Ann", [returned(100.00)])
    give(ann, "222")
    resend(pat, ann, [0])
    expect cast.strike_out(pat, ann, 0) fails e and e.message.contains("has been resent")
    bounce_again(pat, ann, [0])
    expect cast.strike_out(pat, ann, 0) fails e and e.message.contains("has been resent")
  })
}

test "terms can be amended until the amount is accepted, but not from a form that's behind"
    with scenarios {
  play(() => {
    pat = a_clerk()
    ann = owed(pat, "Ann", [returned(100.00)])
    (id, was) = (standing_of(ann).payments[0].id, returned(100.00).terms)
    now = Terms { ..was, amount: 10.00, deadline: day("2027-03-02") }
    expect pat.send(Server.mistakes.amend(ann.id, id, Edit.of(was, Terms {
      ..was,
      payday: day("2027-02-25"),
    }))) fails e and e.field == "payday"

    expect ann.client.send(Server.mistakes.amend(ann.id, id, Edit.of(was, now))) fails e
      and e.kind is :forbidden
    _ = pat.send(Server.mistakes.amend(ann.id, id, Edit.of(was, now)))
    expect standing_of(ann).outstanding == 10.00 and standing_of(ann).deadline == day("2027-03-02")
    expect pat.send(Server.mistakes.amend(ann.id, id, Edit.of(was, Terms {
      ..was,
      amount: 1.00,
    }))) fails _

    give(ann, "222")
    resend(pat, ann, [0])
    accept(pat, ann, [0])
    expect pat.send(Server.mistakes.amend(ann.id, id, Edit.of(now, was))) fails e
      and e.message.contains("no longer outstanding")
  })
}

test "only the dates can be changed while an amount is with the fund" with scenarios {
  play(() => {
    pat = a_clerk()
    ann = owed(pat, "Ann", [returned(100.00)])
    give(ann, "222")
    resend(pat, ann, [0])
    expect cast.amend(pat, ann, 0, was => Terms { ..was, amount: each(200.00, 50.00) }) fails e
      and e.field == "amount"
    cast.amend(pat, ann, 0, was => Terms { ..was, deadline: day("2027-03-02") })

    cast.take_back(pat, ann, 0)
    cast.amend(pat, ann, 0, was => Terms { ..was, amount: 200.00 })
    expect standing_of(ann).outstanding == 200.00 and standing_of(ann).move == :payroll
  })
}

test "taking back a bounce doesn't put more with the fund than was resent" with scenarios {
  play(() => {
    pat = a_clerk()
    ann = owed(pat, "Ann", [returned(100.00)])
    give(ann, "222")
    resend(pat, ann, [0])
    bounce_again(pat, ann, [0])
    cast.amend(pat, ann, 0, was => Terms { ..was, amount: 200.00 })
    expect cast.take_back(pat, ann, 0) fails e and e.message.contains("Change it back")

    cast.amend(pat, ann, 0, was => Terms { ..was, amount: 100.00 })
    cast.take_back(pat, ann, 0)
    expect standing_of(ann).move == :fund
  })
}

test "an amount can't be amended into one that's already recorded, or already paid" with scenarios {
  play(() => {
    pat = a_clerk()
    (right, mistyped) = (returned(412.50), returned(41.25))
    ann = owed(pat, "Ann", [copy right, copy mistyped])
    id = standing_of(ann).payments[1].id
    mend = Server.mistakes.amend(ann.id, id, Edit.of(mistyped.terms, right.terms))
    expect pat.send(mend) fails e and e.message.contains("already recorded")

    give(ann, "222")
    resend(pat, ann, [0])
    accept(pat, ann, [0])
    expect pat.send(mend) fails e and e.message.contains("already recorded")
    later = Terms { ..mistyped.terms, deadline: day("2027-03-11") }
    expect pat.send(Server.mistakes.amend(ann.id, id, Edit.of(mistyped.terms, later))) == later
  })
}

test "an acceptance can't be taken back while the amount is recorded a second time" with scenarios {
  play(() => {
    pat = a_clerk()
    ann = owed(pat, "Ann", [returned(100.00), returned(20.00)])
    give(ann, "222")
    resend(pat, ann, [0])
    accept(pat, ann, [0])
    again = Return { ..returned(100.00, paid_to: member("222")), bounce: bounce("2027-03-01") }
    pat.send(Server.returns.record(ann.id, again))
    expect cast.take_back(pat, ann, 0) fails e and e.message.contains("listed twice")

    cast.strike_out(pat, ann, 2)
    cast.take_back(pat, ann, 0)
    expect standing_of(ann).outstanding == 120.00
  })
}

test "an amount that came back after acceptance can't be reopened once it has been paid again"
    with scenarios {
  play(() => {
    pat = a_clerk()
    ann = owed(pat, "Ann", [returned(100.00), returned(20.00)])
    give(ann, "222")
    resend(pat, ann, [0])
    accept(pat, ann, [0])
    again = Return { ..returned(100.00, paid_to: member("222")), bounce: bounce("2027-03-01") }
    pat.send(Server.returns.record(ann.id, again))
    give(ann, "333")
    pat.send(resending(ann, [2], on: "2027-03-01"))
    accept(pat, ann, [2])
    expect cast.take_back(pat, ann, 0) fails e and e.message.contains("paid twice")
    expect standing_of(ann).outstanding == 20.00

    cast.take_back(pat, ann, 2)
    expect standing_of(ann).outstanding == 120.00
  })
}

test "a clerk fixes each kind of mistake from a payment's menu" with scenarios, test_tabs {
  play(() => {
    pat = a_clerk()
    ann = owed(pat, "Ann", [returned(100.00), returned(20.00)])
    give(ann, "222")
    resend(pat, ann, [0])
    tab = pat.open_tab("/cases/{ann.id}")

    tab.click("Fix a mistake in $20.00 for 12 Feb 2027")
    tab.click("Change the amount or dates")
    tab.type("Amount ($)", "25")
    tab.type("Deadline", "2027-03-02")
    tab.click("Save")
    expect tab.texts(css(".payments .amount")) == ["$25.00", "$100.00"]
      and tab.is_visible("Due tomorrow")

    tab.click("Fix a mistake in $100.00 for 12 Feb 2027")
    tab.click("Take back the resend")
    tab.type("What went wrong", " ")
    tab.click("Take it back")
    expect tab.is_visible("Say why, in up to 500 characters.")
    tab.type("What went wrong", "The batch wasn't released")
    tab.click("Take it back")
    expect tab.has_text(css(".banner"), "Pay $125.00")

    tab.click("Fix a mistake in $25.00 for 12 Feb 2027")
    tab.click("Strike out")
    tab.type("What went wrong", "It was Bo's")
    tab.click("Strike it out")
    expect tab.texts(css(".payments .amount")) == ["$100.00"] and tab.count(css("dialog")) == 0
    expect tab.texts(css("aside blockquote"))[..2] == ["It was Bo's", "The batch wasn't released"]
  })
}
