import server/scenarios
import ./account { signed_in }
import ./main { play }
import ./people { invited }
import ./samples { returned }

test "only payroll can record a return, and only for someone who exists" with scenarios {
  play(() => {
    (clerk, (ann, ann_id)) = (signed_in("admin"), invited("ann"))
    clerk.send(Server.returns.record(ann_id, returned(412.50)))
    expect ann.send(Server.returns.record(ann_id, returned(9.00))) fails e and e.kind is :forbidden
    expect clerk.send(Server.returns.record("nobody", returned(9.00))) fails e
      and e.message == "There's no such employee."
  })
}
