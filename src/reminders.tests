import server/scenarios { Checkpoint, TestClient, becomes_true, checkpoint, last_as_reply, wait }
import ./cases
import ./cast {
  Employee, a_clerk, accept, bounce_again, enter, give, owed, resend, standing_of, strike_out,
  take_back, turning_down,
}
import ./chase
import ./main { play }
import ./people
import ./returns
import ./samples { day, member, returned }

fn chasing_of(clerk: TestClient, employee: Employee) -> Chasing {
  clerk.send(Server.cases.one(employee.id)).chasing
}

fn phone(clerk: TestClient, employee: Employee, on: Str) {
  clerk.send(Server.reminders.log(employee.id, Reminder { channel: :phone, on: day(on) }, ""))
}

fn mail_to_ann(since: Checkpoint) -> Text {
  expect becomes_true(20s, () => not since.outgoing_calls("MAIL ann@example.com").is_empty())
  copy last_as_reply(since.outgoing_calls("MAIL ann@example.com")).body
}

test "a reminder is due at first, again after three days, and afresh after another bounce"
    with scenarios {
  play(() => {
    pat = a_clerk()
    ann = owed(pat, "Ann", [returned(100.00)])
    expect chasing_of(pat, ann) == Chasing { count: 0, last_on: none, is_due: true }
    phone(pat, ann, "2027-02-27")
    phone(pat, ann, "2027-02-25")
    expect chasing_of(pat, ann) == Chasing { count: 2, last_on: day("2027-02-27"), is_due: false }
    wait(24h)
    expect chasing_of(pat, ann).is_due

    give(ann, "222")
    expect not chasing_of(pat, ann).is_due
    resend(pat, ann, [0])
    bounce_again(pat, ann, [0])
    expect chasing_of(pat, ann) == Chasing { count: 0, last_on: none, is_due: true }
  })
}

test "a new case starts with no reminders, but still gets only one email a day" with scenarios {
  play(() => {
    pat = a_clerk()
    ann = owed(pat, "Ann", [returned(100.00)])
    pat.send(Server.reminders.email(ann.id))
    strike_out(pat, ann, 0)
    pat.send(Server.returns.record(ann.id, returned(120.00)))
    expect chasing_of(pat, ann) == Chasing { count: 0, last_on: none, is_due: true }

    expect pat.send(Server.reminders.email(ann.id)) fails e
      and e.message.contains("already been emailed")
    phone(pat, ann, "2027-03-01")
    expect chasing_of(pat, ann) == Chasing { count: 1, last_on: day("2027-03-01"), is_due: false }
  })
}

test "carrying details over doesn't answer a reminder that was emailed today" with scenarios {
  play(() => {
    pat = a_clerk()
    ann = owed(pat, "Ann", [returned(100.00)])
    give(ann, "222")
    resend(pat, ann, [0])
    accept(pat, ann, [0])
    pat.send(Server.returns.record(ann.id, returned(40.00, paid_to: member("222"))))
    pat.send(Server.reminders.email(ann.id))
    strike_out(pat, ann, 0)
    pat.send(Server.returns.record(ann.id, returned(120.00)))
    pat.send(turning_down(ann, objection: "You've left this fund"))
    expect chasing_of(pat, ann) == Chasing { count: 0, last_on: none, is_due: true }
    expect pat.send(Server.reminders.email(ann.id)) fails e
      and e.message.contains("already been emailed")
  })
}

// Each of these can happen between a reminder and the next return, with no new details given.
type Between = nothing | first_struck_out | all_struck_out | rest_accepted | bounce_taken_back

test "a reminder counts for as long as its case is open, and no longer" with scenarios {
  play(() => {
    pat = a_clerk()
    ann = owed(pat, "Ann", [returned(100.00), returned(20.00)])
    between = each(Between.all)
    if between is :rest_accepted | :bounce_taken_back {
      give(ann, "222")
      resend(pat, ann, [0])
      strike_out(pat, ann, 1)
      if between is :bounce_taken_back {
        bounce_again(pat, ann, [0])
      } else {
        pat.send(Server.returns.record(ann.id, returned(30.00, paid_to: member("222"))))
      }
    }

    phone(pat, ann, "2027-03-01")
    match between {
      :nothing => {}
      :first_struck_out => strike_out(pat, ann, 0)
      :all_struck_out => for row in [1, 0] { strike_out(pat, ann, row) }
      :rest_accepted => strike_out(pat, ann, 1)
      :bounce_taken_back => take_back(pat, ann, 0)
    }

    if standing_of(ann).move == :fund { accept(pat, ann, [0]) }
    is_new_case = standing_of(ann).move is none
    is_carried_over = between is :rest_accepted | :bounce_taken_back  // The fund accepted 222.
    pat.send(Server.returns.record(ann.id, returned(5.00)))
    for shown in [chasing_of(pat, ann), pat.send(Server.chase.list()).rows[0].chasing] {
      expect (shown.count, shown.is_due)
        == if is_new_case { (0, not is_carried_over) } else { (1, false) }
    }
  })
}

test "a reminder can't be dated before the case's first return" with scenarios {
  play(() => {
    pat = a_clerk()
    ann = owed(pat, "Ann", [returned(100.00)])
    give(ann, "222")
    resend(pat, ann, [0])
    bounce_again(pat, ann, [0])
    expect phone(pat, ann, "2027-02-23") fails e
      and e.message == "This can't have been before 24 Feb 2027."
    phone(pat, ann, "2027-02-24")
  })
}

test "an emailed reminder has the deadline but no details, and goes once a day" with scenarios {
  play(() => {
    pat = a_clerk()
    (ann, since) = (owed(pat, "Ann", [returned(412.50)]), checkpoint())
    pat.send(Server.reminders.email(ann.id))
    mail = mail_to_ann(since)
    expect mail.contains("It is due at your fund by 10 Mar 2027")
      and mail.contains("https://app.example")
    expect not mail.contains("412") and not mail.contains("Wattle")
    expect pat.send(Server.reminders.email(ann.id)) fails e
      and e.message.contains("already been emailed")
    wait(24h)
    pat.send(Server.reminders.email(ann.id))
  })
}

test "someone who has never signed in gets a new invitation with their reminder" with scenarios {
  play(() => {
    pat = a_clerk()
    id = pat.send(Server.people.invite("Ann", "ann@example.com", :employee))
    pat.send(Server.returns.record(id, returned(5.00)))
    wait(1h)
    since = checkpoint()
    pat.send(Server.reminders.email(id))
    expect becomes_true(20s, () => since.outgoing_calls("MAIL ann@example.com").size == 2)
  })
}

test "nobody is reminded once they've answered, or emailed if they can't sign in" with scenarios {
  play(() => {
    pat = a_clerk()
    (ann, bo) = (owed(pat, "Ann", [returned(5.00)]), owed(pat, "Bo", [returned(5.00)]))
    expect phone(pat, ann, "2027-03-02") fails e and e.message == "That day hasn't come yet."
    give(ann, "222")
    expect pat.send(Server.reminders.email(ann.id)) fails e
      and e.message.contains("no longer their move")
    expect phone(pat, ann, "2027-03-01") fails e and e.message.contains("no longer their move")
    pat.send(Server.people.set_disabled(bo.id, true))
    expect pat.send(Server.reminders.email(bo.id)) fails e and e.message.contains("disabled")
  })
}

test "an employee is told when payroll enters details for them" with scenarios {
  play(() => {
    pat = a_clerk()
    (ann, since) = (owed(pat, "Ann", [returned(5.00)]), checkpoint())
    enter(pat, ann, member("222"))
    expect mail_to_ann(since).contains("tell payroll straight away")
  })
}
