// Calls that arrive together. Signing people up is most of a scene's work, and a short scene is
// tried in many more orders. So here the admin has the case, and makes every call.
import calls { ExportCall, Seen }
import tasks
import server/scenarios
import ../share/payments { Amount }
import ./account { signed_in }
import ./cases
import ./cast {
  Employee, accepting, bouncing, give, giving, resend, resending, standing_of, striking_out,
  taking_back,
}
import ./chase
import ./imports
import ./main { play }
import ./people
import ./returns
import ./revisions { DetailsRevision }
import ./sample_lines { for_person, report_of }
import ./samples { member, returned }

// The amounts came back from member number 111, and 222 has been given since.
fn own_case(amounts: [Amount]) -> Employee {
  admin = signed_in("admin")
  me = Employee { id: admin.send(Server.people.list())[0].id, client: admin }
  for amount in amounts {
    me.client.send(Server.returns.record(me.id, returned(amount)))
  }

  give(me, "222")
  me
}

// Returns whether each call was saved. One that isn't has to be refused, and not fail with a 500.
fn race(me: Employee, racers: [ExportCall<()>]) -> List<Bool> {
  replies =
    simulate(only: [], () => tasks.map_index(racers.size, i => me.client.post_call(racers[i])))
  expect replies.all(reply => reply.status() is 200 | 400 | 409)
  replies.map(reply => reply.status() == 200)
}

test "an amount is resent once" with scenarios {
  play(() => {
    me = own_case([100.00])
    expect race(me, List.filled(3, resending(me, [0]))).count(is_saved => is_saved) == 1
    expect standing_of(me).move == :fund
  })
}

test "a return is recorded once" with scenarios {
  play(() => {
    me = own_case([100.00])
    saved = race(me, List.filled(3, Server.returns.record(me.id, returned(20.00))))
    expect saved.count(is_saved => is_saved) == 1 and standing_of(me).outstanding == 120.00
  })
}

test "a resend isn't saved after its details are replaced" with scenarios {
  play(() => {
    me = own_case([100.00])
    saved = race(me, [resending(me, [0]), giving(me, member("333"))])
    kinds = me.client.send(Server.cases.history(me.id)).map(entry => entry.kind)
    expect saved[1] and kinds[0] is :corrected and (kinds[1] is :resent) == saved[0]
  })
}

test "a resend isn't saved after another amount bounces from its details" with scenarios {
  play(() => {
    me = own_case([100.00, 20.00])
    resend(me.client, me, [0])
    saved = race(me, [resending(me, [1]), bouncing(me, [0])])
    kinds = me.client.send(Server.cases.history(me.id)).map(entry => entry.kind)
    expect saved[1] and kinds[0] is :returned and (kinds[2] is :resent) == saved[0]
  })
}

test "details are withdrawn or resent to, but never both" with scenarios {
  play(() => {
    me = own_case([100.00, 250.00])
    cast.enter(me.client, me, member("999"))
    saved = race(me, [resending(me, [0]), striking_out(me.id, standing_of(me).payments[1])])
    expect saved[1] and (standing_of(me).latest is :withdrawn) == not saved[0]
  })
}

test "a strike-out that races a take-back never leaves its details to be resent to" with scenarios {
  play(() => {
    me = own_case([100.00, 250.00])
    cast.enter(me.client, me, member("999"))
    resend(me.client, me, [0])
    [resent, bobs] = standing_of(me).payments else panic("two amounts")
    saved = race(me, [taking_back(me.id, resent), striking_out(me.id, bobs)])

    // A take-back that comes second is refused, as the clerk wasn't warned.
    expect saved[1] and standing_of(me).move == if saved[0] { :employee } else { :fund }
  })
}

test "a resend gets one answer, and the case closes only if that's an acceptance" with scenarios {
  play(() => {
    me = own_case([100.00])
    resend(me.client, me, [0])
    take_back = taking_back(me.id, standing_of(me).payments[0])
    saved = race(me, [accepting(me, [0]), bouncing(me, [0]), take_back])
    expect (saved[..], standing_of(me).move) is ([true, false, false], none)
      | ([false, true, false], some(:employee))
      | ([false, false, true], some(:payroll))
  })
}

test "a return that races the last acceptance leaves the person on the list" with scenarios {
  play(() => {
    me = own_case([100.00])
    resend(me.client, me, [0])
    expect race(me, [accepting(me, [0]), Server.returns.record(me.id, returned(20.00))])
      == [true, true]
    expect me.client.send(Server.chase.list()).rows.map(row => row.outstanding) == [20.00]
  })
}

test "returns that race open one case, which starts with the accepted details once" with scenarios {
  play(() => {
    me = own_case([100.00])
    resend(me.client, me, [0])
    me.client.send(accepting(me, [0]))
    recording = [returned(20.00), returned(30.00)].map(it => Server.returns.record(me.id, it))
    expect race(me, recording) == [true, true]
    expect standing_of(me).move == :payroll
      and standing_of(me).revision == DetailsRevision { given: 2, withdrawn: 0 }
  })
}

test "a line is imported once, even as its return is recorded by hand" with scenarios {
  play(() => {
    admin = signed_in("admin")
    me = Employee { id: admin.send(Server.people.list())[0].id, client: admin }
    file = report_of([for_person("Admin")])
    confirming = Server.imports.confirm(file, Seen.of(me.client.send(Server.imports.preview(file))))
    saved = race(me, [copy confirming, confirming, Server.returns.record(me.id, returned(100.00))])
    expect saved.count(is_saved => is_saved) == 1 and standing_of(me).outstanding == 100.00
  })
}
