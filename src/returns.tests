import server/scenarios
import ./account { signed_in }
import ./main { play }
import ./people { invited }
import ./samples { bounce, returned }

test "only payroll can record a return, and only for someone who exists" with scenarios {
  play(() => {
    (clerk, (ann, ann_id)) = (signed_in("admin"), invited("ann"))
    clerk.send(Server.returns.record(ann_id, returned(412.50)))
    expect ann.send(Server.returns.record(ann_id, returned(9.00))) fails e and e.kind is :forbidden
    expect clerk.send(Server.returns.record("nobody", returned(9.00))) fails e
      and e.message == "There's no such employee."
  })
}

test "a deadline may have passed, but dates that can't be right are refused" with scenarios {
  play(() => {
    (clerk, (_, ann_id)) = (signed_in("admin"), invited("ann"))
    clerk.send(Server.returns.record(ann_id, returned(1.00, deadline: "2027-02-12")))

    mistakes = [
      (returned(2.00, deadline: "2027-02-11"), "The deadline can't be before the payday."),
      (returned(2.00, deadline: "2028-03-10"), "That's more than six months away. Check the year."),
      (Return { ..returned(2.00), bounce: bounce("2027-03-02") }, "That day hasn't come yet."),
      (
        Return { ..returned(2.00), bounce: bounce("2027-02-11") },
        "This can't have been before 12 Feb 2027.",
      ),
    ]
    for (mistake, message) in mistakes {
      expect clerk.send(Server.returns.record(ann_id, mistake)) fails e and e.message == message
    }
  })
}

test "the same return can't be recorded twice" with scenarios {
  play(() => {
    (clerk, (_, ann_id)) = (signed_in("admin"), invited("ann"))
    clerk.send(Server.returns.record(ann_id, returned(412.50)))
    expect clerk.send(
      Server.returns.record(ann_id, returned(412.50, deadline: "2027-03-11"))
    ) fails e and e.message.contains("already recorded")
  })
}
