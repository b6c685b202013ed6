// The server refuses a call from a screen that's behind. stopped_clerk.tests has the page's part.
import server/scenarios
import ./cast {
  a_clerk, accept, accepting, bounce_again, bouncing, enter, entering, give, mix_up_with_bob, owed,
  resend, resending, standing_of, strike_out, taking_back, turning_down,
}
import ./main { play }
import ./returns
import ./samples { member, named, returned }

test "a screen that's behind can't resend to details that were replaced or bounced" with scenarios {
  play(() => {
    pat = a_clerk()
    ann = owed(pat, "Ann", [returned(100.00), returned(20.00)])
    give(ann, "222")
    to_replaced = resending(ann, [0])
    give(ann, "333")
    expect pat.send(to_replaced) fails e and e.message.contains("have been replaced")

    to_bounced = resending(ann, [1])
    resend(pat, ann, [0])
    bounce_again(pat, ann, [0])
    expect pat.send(to_bounced) fails e and e.message.contains("can't be used again")
    expect standing_of(ann).move == :employee
  })
}

test "a screen that's behind can't resend to details that were replaced and given again"
    with scenarios {
  play(() => {
    pat = a_clerk()
    ann = owed(pat, "Ann", [returned(100.00)])
    give(ann, "222")
    late = resending(ann, [0])
    for number in ["333", "222"] { give(ann, number) }
    expect pat.send(late) fails e and e.code == "changed_elsewhere"
    resend(pat, ann, [0])
  })
}

test "a late answer isn't taken for the answer to a newer resend" with scenarios {
  play(() => {
    pat = a_clerk()
    ann = owed(pat, "Ann", [returned(100.00)])
    give(ann, "222")
    resend(pat, ann, [0])
    late = each(accepting(ann, [0]), bouncing(ann, [0]))
    bounce_again(pat, ann, [0])
    give(ann, "333")
    resend(pat, ann, [0])
    expect pat.send(late) fails e and e.message.contains("has changed since you saw it")
  })
}

test "a screen that's behind can't replace newer details" with scenarios {
  play(() => {
    pat = a_clerk()
    ann = owed(pat, "Ann", [returned(412.50)])
    late = entering(pat, ann.id, member("333"))
    give(ann, "222")
    expect pat.send(late) fails e and e.message.contains("Newer details")
  })
}

test "a screen that's behind can't replace or turn down a later case's details" with scenarios {
  play(() => {
    pat = a_clerk()
    ann = owed(pat, "Ann", [returned(412.50)])
    give(ann, "222")
    late = each(entering(pat, ann.id, member("444")), turning_down(ann))
    resend(pat, ann, [0])
    accept(pat, ann, [0])
    pat.send(Server.returns.record(ann.id, returned(20.00)))
    give(ann, "333")

    expect pat.send(late) fails e and e.message.contains("Newer details")
  })
}

test "a screen that still has withdrawn details can't enter them again unawares" with scenarios {
  play(() => {
    pat = a_clerk()
    ann = owed(pat, "Ann Lee", [returned(100.00)])
    mix_up_with_bob(pat, ann)
    late = entering(pat, ann.id, named("Bob Tran", "999"))
    strike_out(pat, ann, 1)
    expect pat.send(late) fails e and e.message.contains("withdrawn")
    enter(pat, ann, named("Bob Tran", "999"))
    expect standing_of(ann).move == :payroll
  })
}

test "two clerks who take back the same step don't take back two" with scenarios {
  play(() => {
    (pat, raj) = (a_clerk(), a_clerk("Raj"))
    ann = owed(pat, "Ann", [returned(100.00)])
    give(ann, "222")
    resend(pat, ann, [0])
    accept(pat, ann, [0])
    call = taking_back(ann.id, standing_of(ann).payments[0])
    pat.send(call)
    expect raj.send(call) fails e and e.code == "changed_elsewhere"
  })
}
