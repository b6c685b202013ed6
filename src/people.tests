import test_tabs { open_tab }
import server/scenarios { TestClient, anonymous, checkpoint }
import ./account { mailed_code, signed_in }
import ./cases
import ./main { play }
import ./people
import ./reset
import ./roles { Role }
import ./samples { returned }
import ./returns

// Returns someone whom the admin has invited, and their account's id. Ann Lee's address is
// ann@example.com.
pub fn invited(name: Str, role: Role = :employee) -> (TestClient, Text) {
  (admin, since) = (signed_in("admin"), checkpoint())
  login = name.cut(' ').0.lower_ascii()
  id = admin.send(Server.people.invite(name, "{login}@example.com", role))
  anonymous().send(Server.reset.set_password(mailed_code(login, since), "a-password"))
  (signed_in(login), id)
}

fn id_of(staff: TestClient, name: Str) -> Text {
  everyone = staff.send(Server.people.list())
  copy (everyone.first_where(it => it.email == "{name}@example.com") else panic("not listed")).id
}

test "an admin invites someone as a clerk, demotes them, and disables them"
    with scenarios, test_tabs {
  play(() => {
    (office, since) = (signed_in("admin").open_tab("/"), checkpoint())
    office.click("People")
    office.click("Invite someone")
    office.type("Their name", "ann")
    office.type("Their email", "ann@example.com")
    office.type("Their role", "Payroll clerk")
    office.click("Invite")
    anonymous().send(Server.reset.set_password(mailed_code("ann", since), "a-password"))

    ann = signed_in("ann")
    expect ann.send(Server.people.list()).size == 2
    office.click("Change ann@example.com")
    office.click("Make employee")
    expect ann.send(Server.people.list()) fails e and e.kind is :forbidden
    office.click("Change ann@example.com")
    office.click("Disable account")
    expect ann.send(Server.people.list()) fails e and e.kind is :signed_out
  })
}

test "a clerk can't give a role, or change their equals or an admin" with scenarios {
  play(() => {
    ((ann, _), _) = (invited("ann", :clerk), invited("bo", :clerk))
    inviting = Server.people.invite("cy", "cy@example.com", :clerk)
    expect ann.send(inviting) fails e and e.kind is :forbidden
    for person in ann.send(Server.people.list()) {
      expect ann.send(Server.people.set_disabled(person.id, true)) fails e and e.kind is :forbidden
    }
  })
}

test "an admin can disable another, even the first, but not themselves" with scenarios {
  play(() => {
    ((ann, ann_id), first) = (invited("ann", :admin), signed_in("admin"))
    ann.send(Server.people.set_disabled(id_of(ann, "admin"), true))
    expect first.send(Server.people.list()) fails e and e.kind is :signed_out
    expect ann.send(Server.people.set_disabled(ann_id, true)) fails e and e.kind is :forbidden
  })
}

test "an invitation can be withdrawn, unless a return is recorded for that person" with scenarios {
  play(() => {
    admin = signed_in("admin")
    ann_id = admin.send(Server.people.invite("Ann", "ann@example.com", :employee))
    bo_id = admin.send(Server.people.invite("Bo", "bo@example.com", :employee))
    admin.send(Server.returns.record(ann_id, returned(50.00)))
    admin.send(Server.people.withdraw(bo_id))
    expect admin.send(Server.people.withdraw(ann_id)) fails e
      and e.message.contains("can't be removed")
    expect admin.send(Server.people.list()).map(it => it.name).sorted() == ["Admin", "Ann"]
  })
}

test "a mistyped address can be mended until its invitation is used" with scenarios, test_tabs {
  play(() => {
    ((pat, _), since) = (invited("Pat", :clerk), checkpoint())
    id = pat.send(Server.people.invite("Ann", "amm@example.com", :employee))
    pat.send(Server.returns.record(id, returned(50.00)))
    strangers_code = mailed_code("amm", since)

    tab = pat.open_tab("/people")
    tab.click("Change amm@example.com")
    tab.click("Invite again")
    tab.type("Their email", "ann@example.com")
    tab.click("Send")
    expect anonymous().send(Server.reset.set_password(strangers_code, "a-password")) fails _
    anonymous().send(Server.reset.set_password(mailed_code("ann", since), "a-password"))
    expect signed_in("ann").send(Server.cases.mine()).outstanding == 50.00
    expect pat.send(Server.people.reinvite(id, "Ann", "thief@example.com")) fails e
      and e.message.contains("has been used")
  })
}

test "a clerk can't redirect an invitation that's for a higher role" with scenarios {
  play(() => {
    (pat, _) = invited("Pat", :clerk)
    id = signed_in("admin").send(Server.people.invite("Boss", "boss@example.com", :admin))
    expect pat.send(Server.people.reinvite(id, "Boss", "thief@example.com")) fails e
      and e.kind is :forbidden
  })
}

test "two people can't be invited at one address" with scenarios {
  play(() => {
    (pat, _) = invited("Pat", :clerk)
    id = pat.send(Server.people.invite("Ann Lee", "lee@example.com", :employee))
    expect pat.send(Server.people.invite("ann lee", "lee@example.com", :employee)) == id
    expect pat.send(Server.people.invite("Bo Lee", "lee@example.com", :employee)) fails e
      and e.message == "ann lee has already been invited at that address."
    expect pat.send(Server.people.invite("Bo", "pat@example.com", :employee)) fails e
      and e.message.contains("already has an account")
  })
}

test "adding an invited clerk as someone new is refused, and they stay a clerk"
    with scenarios, test_tabs {
  play(() => {
    (admin, since) = (signed_in("admin"), checkpoint())
    id = admin.send(Server.people.invite("Kim Ho", "kim@example.com", :clerk))
    first_code = mailed_code("kim", since)
    tab = admin.open_tab("/cases/new")
    tab.type("Their name", "Kim Ho")
    tab.type("Their email", "kim@example.com")
    tab.click("Invite and continue")
    expect tab.screen().contains("Kim Ho is already invited as a payroll clerk")
    expect admin.send(Server.people.list()).first_where(it => it.id == id)?.role == :clerk

    since_refusal = checkpoint()
    expect admin.send(Server.people.invite("Kim Ho", "kim@example.com", :clerk)) == id
    new_code = mailed_code("kim", since_refusal)
    expect new_code != first_code
    anonymous().send(Server.reset.set_password(new_code, "a-password"))
    expect signed_in("kim").send(Server.account.me()).is_payroll
  })
}

test "no invitation changes a role, whoever sends it and however the address is typed"
    with scenarios {
  set_time_limit(3m)
  (had, asked) = (each(Role.all), each(Role.all))
  is_by_admin = asked is not :employee or each(true, false)
  play(() => {
    admin = signed_in("admin")
    sender = if is_by_admin { copy admin } else { invited("Pat", :clerk).0 }
    since = checkpoint()
    id = admin.send(Server.people.invite("Kim Ho", "kim@example.com", had))
    code = mailed_code("kim", since)
    for address in ["kim@example.com", "KIM@Example.com"] {
      again = Server.people.invite("Kim Ho", address, asked)
      if asked == had {
        expect sender.send(again) == id
      } else {
        expect sender.send(again) fails e
          and e.field == "email"
          and e.message.contains(had.label.lower_ascii())
      }

      expect admin.send(Server.people.list()).first_where(it => it.id == id)?.role == had
    }

    // A refusal leaves their link working.
    if asked != had {
      anonymous().send(Server.reset.set_password(code, "a-password"))
    }
  })
}
