// The clearing house goes on reporting an address after it has been mended here.
import unicode
import server/scenarios { TestClient, checkpoint, kill, start, wait }
import ./account { signed_in }
import ./cases
import ./cast { a_clerk, entering, import_lines, resending_from }
import ./chase
import ./main { play }
import ./people { Person }
import ./sample_lines { accepted, back, for_person, under }
import ./samples { member }

// Ann's $100 is imported under amm@example.com, which is mended, and is then resent to 222.
fn mend_and_resend(clerk: TestClient) -> Text {
  _ = import_lines(clerk, [under("amm@example.com")])
  id = clerk.send(Server.chase.list()).rows[0].id
  clerk.send(Server.people.reinvite(id, "Ann Lee", "ann@example.com"))
  clerk.send(entering(clerk, id, member("222")))
  clerk.send(resending_from(id, clerk.send(Server.cases.one(id)).standing, [0]))
  id
}

fn chased(clerk: TestClient) -> List<Text> {
  clerk.send(Server.chase.list()).rows.map(it => "{it.name} {it.outstanding}")
}

test "a line under a mended address is a problem that says where that person is now"
    with scenarios {
  play(() => {
    pat = a_clerk()
    _ = mend_and_resend(pat)
    wait(1m)
    kill()
    start([])

    (since, bounced) = (checkpoint(), back("100", member: "222", on: "1/3/2027"))
    for line in [copy bounced, accepted("100", "222", on: "1/3/2027")] {
      shown = import_lines(pat, [line + under("AMM@example.com")])
      expect shown.lines[0].outcome is :problem and shown.invitees.is_empty()
      expect shown.lines[0].reason.contains("Ann Lee is now at ann@example.com.")
    }

    wait(1m)
    expect since.outgoing_calls("MAIL").is_empty() and chased(pat) == ["Ann Lee 100.00"]
    expect import_lines(pat, [bounced]).lines[0].outcome is :came_back_again
  })
}

test "a clerk can invite a mended address by hand, and its lines are then that person's"
    with scenarios {
  play(() => {
    pat = a_clerk()
    ann_id = mend_and_resend(pat)
    anns_case = pat.send(Server.cases.one(ann_id))
    _ = pat.send(Server.people.invite("Amy Moss", "amm@example.com", :employee))
    shown = import_lines(pat, [back("75") + under("amm@example.com") + [(:name, "Amy Moss")]])
    expect shown.lines[0].outcome is :new_return and shown.invitees.is_empty()
    expect chased(pat).sorted() == ["Amy Moss 75.00", "Ann Lee 100.00"]
    expect pat.send(Server.cases.one(ann_id)) == anns_case
  })
}

test "a mended address stays a problem once that person's invitation is withdrawn" with scenarios {
  play(() => {
    pat = a_clerk()
    id = pat.send(Server.people.invite("Bo Tran", "b0@example.com", :employee))
    pat.send(Server.people.reinvite(id, "Bo Tran", "bo@example.com"))
    pat.send(Server.people.withdraw(id))

    refused = import_lines(pat, [for_person("Bo Tran") + under("b0@example.com")])
    expect refused.lines[0].outcome is :problem and refused.invitees.is_empty()
    expect refused.lines[0].reason.starts_with(
      "That address has been mended. Someone who had it has since had their invitation withdrawn."
    )

    taken = import_lines(pat, [for_person("Bo Tran")])
    expect taken.lines[0].outcome is :new_return
    expect taken.invitees.map(it => it.email) == ["bo@example.com"]
  })
}

// ## Any order of invitations, mendings and imports

type Mailbox = a | b | c
type Step = invite(Mailbox) | mend(Mailbox, Mailbox) | withdraw(Mailbox) | report(Mailbox, Outcome)
type Outcome = returned | accepted
type FewSteps = List<Step> where it.size <= 10

fn Mailbox.address(self) -> Text { "zoé-{@name}@example.com" }

fn holder(everyone: [Person], mailbox: Mailbox) -> Person? {
  everyone.first_where(it => unicode.lower(it.email) == mailbox.address())
}

fn play_steps(steps: [Step]) {
  play(() => {
    admin = signed_in("admin")
    var left = List<(Mailbox, Text)>()  // with the id of whoever left it
    for n, step in steps {
      everyone = admin.send(Server.people.list())
      typed = match step {
        :invite(it) | :mend(_, it) | :withdraw(it) | :report(it, _) => if n % 2 == 0 {
          it.address()
        } else {
          unicode.upper(it.address())
        }
      }

      match step {
        :invite(_) => _ = admin.post_call(Server.people.invite("Person {n}", typed, :employee))
        :mend(from, to) => if holder(everyone, from) is some(it)
            and admin.post_call(Server.people.reinvite(it.id, "Person {n}", typed)).status()
              == 200 {
          if from != to { left.push((from, it.id)) }
        }
        :withdraw(from) => if holder(everyone, from) is some(it) {
          _ = admin.post_call(Server.people.withdraw(it.id))
        }
        :report(mailbox, outcome) => {
          has_it = holder(everyone, mailbox)
          cells = if outcome is :returned { back("{n + 1}") } else { accepted("{n + 1}", "222") }
          shown =
            import_lines(admin, [cells + under(typed) + [(:name, has_it?.name else "Person {n}")]])

          had_it = left.filter(it => it.0 == mailbox).map(it => it.1)
          if has_it is none and not had_it.is_empty() {
            expect shown.lines[0].outcome is :problem
              and admin.send(Server.people.list()) == everyone
            for it in everyone {
              expect shown.lines[0].reason.contains("{it.name} is now at {it.email}.")
                == had_it.has(it.id)
            }
          } else {
            expect shown.lines[0].outcome
              == if outcome is :returned { :new_return } else { :not_being_chased }
          }
        }
      }
    }
  })
}

fn report_on_all() -> List<Step> {
  Mailbox.all.flat_map(it => Outcome.all.map(outcome => Step.report(it, outcome)))
}

test "an import never invites an address that was mended, and takes any other" (steps: FewSteps)
    with scenarios {
  set_time_limit(3m)
  play_steps([:invite(:a), :mend(:a, :b)] + steps + report_on_all())
}

// A scene gets few generated runs, so these are the orders that matter most.
test "that holds however often it's mended, and whoever has had it since" with scenarios {
  orders: [List<Step>] = [
    [:mend(:b, :c)],
    [:mend(:b, :a)],
    [:mend(:b, :b), :withdraw(:b)],
    [:withdraw(:b)],
    [:invite(:a), :withdraw(:a)],
    [:invite(:a), :mend(:a, :c)],
    [:invite(:a), :mend(:a, :c), :withdraw(:c)],
  ]
  steps = orders[each(0..orders.size)]
  play_steps([:invite(:a), :mend(:a, :b)] + steps + report_on_all())
}
