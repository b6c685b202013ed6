import calls { Seen }
import server/access_test { Customer }
import server/scenarios { TestClient, anonymous }
import server/two_worlds
import ./account { signed_in }
import ./cast { enter, give, giving, owed }
import ./employee_file { EmployeeFile }
import ./imports
import ./revisions
import ./sample_lines { back, report_of }
import ./samples { day, family_fund, member, returned }
import ./history { Reminder }
import ./import_plan { Preview }
import ./reminders
import ./returns
import ./main { play }
import ./people { invited }
import ./corrections

// This fails if an employee can see or change what's another's, or use what's only for payroll. It
// finds each export by itself.
test "each route keeps users apart" with scenarios {
  set_time_limit(5m)
  access_test.run(play, set_up_users, [:shared("/_calls/reset/*")])
}

// The next three play a scene twice, changing only a secret, and fail if any route then sends an
// outsider something different.
test "only payroll can tell what an employee's email address is" with scenarios {
  set_time_limit(5m)
  two_worlds.run(play, worlds => {
    admin = signed_in("admin")
    bo = owed(admin, "Bo", [returned(9.00, paid_to: member("999"))])
    _ = worlds.secretly_either(
      owner: admin,
      outsiders: [bo.client, anonymous()],
      () => admin.post_call(Server.people.invite("Ann", "ann@example.com", :employee)),
      () => admin.post_call(Server.people.invite("Ann", "amy@example.com", :employee)),
    )
    for outsider in [bo.client, anonymous()] { probe(outsider, bo.id) }
  })
}

test "an employee can't tell that a colleague's payment came back" with scenarios {
  set_time_limit(5m)
  two_worlds.run(play, worlds => {
    admin = signed_in("admin")
    (ann, bo) =
      (owed(admin, "Ann", []), owed(admin, "Bo", [returned(9.00, paid_to: member("999"))]))
    _ = worlds.secretly(owner: admin, outsiders: [bo.client, anonymous()], () => {
      admin.post_call(Server.returns.record(ann.id, returned(412.50)))
    })

    for outsider in [bo.client, anonymous()] { probe(outsider, ann.id) }
  })
}

test "an employee can't tell what payroll has noted about them" with scenarios {
  set_time_limit(5m)
  two_worlds.run(play, worlds => {
    admin = signed_in("admin")
    ann = owed(admin, "Ann", [returned(412.50)])
    _ = worlds.secretly(owner: admin, outsiders: [ann.client], () => {
      admin.post_call(Server.reminders.add_note(ann.id, "Never answers the phone"))
    })

    probe(ann.client, ann.id)
  })
}

// Sends the writes that two_worlds can't make up arguments for.
fn probe(outsider: TestClient, id: Str) {
  blank = EmployeeFile {}  // as a screen has it before any details are given
  calls = [
    Server.corrections.give(Seen.of(revisions.of_details(blank)), member("111")),
    Server.corrections.enter(id, Seen.of(revisions.for_entry(blank)), member("111")),
    Server.corrections.turn_down(id, Seen.of(revisions.of_details(blank)), "No"),
    Server.reminders.email(id),
    Server.reminders.log(id, Reminder { channel: :phone, on: day("2027-03-01") }, ""),
    Server.returns.record(id, returned(412.50)),
  ]
  for call in calls { _ = outsider.post_call(call) }
  file = report_of([back("412.50") + [(:name, "Ann")]])
  _ = outsider.post_call(Server.imports.preview(file))
  _ = outsider.post_call(Server.imports.confirm(file, Seen.of(Preview { lines: [], invitees: [] })))
}

const only_for_payroll: List<Text> = [
  "/_calls/cases/history",
  "/_calls/cases/one",
  "/_calls/chase/*",
  "/_calls/closed/*",
  "/_calls/corrections/enter",
  "/_calls/corrections/turn_down",
  "/_calls/imports/*",
  "/_calls/mistakes/*",
  "/_calls/people/*",
  "/_calls/reminders/*",
  "/_calls/resends/*",
  "/_calls/returns/*",
  "/blank-results.csv",
  "/returned-super.csv",
]

// List what a lower role may use after `except`, so that a route that's added later is refused too.
const only_for_admins = """
  /_calls/people/* except /_calls/people/list /_calls/people/invite /_calls/people/withdraw
  /_calls/people/reinvite /_calls/people/set_disabled
  """

// This is called for each of two users, on one server. If the test can't make an export work, it
// prints a line to add here, and a release waits for that.
fn set_up_users(name: Str) -> Customer {
  (signed_out, admin) = (invited("old-{name}").0, signed_in("admin"))
  employee = owed(admin, name, [returned(412.50, paid_to: member("{name}-1"))])
  employee.client.send(giving(employee, family_fund("1001")))
  give(employee, "{name}-2")
  expect signed_out.post("/_calls/sign_out", "").status() == 204
  ((clerk, _), (leaver, leaver_id)) =
    (invited("clerk-{name}", :clerk), invited("left-{name}", :clerk))

  // This comes last, so that the test can try it as the leaver too.
  enter(admin, employee, family_fund("1002"))
  Customer {
    people: [employee.client],
    staff: [copy admin, copy clerk],  // They may see every user's data.
    staff_only: only_for_payroll,
    refused: [(signed_out, "/_calls/account/me"), (clerk, only_for_admins)],
    leavers: [(leaver, admin.new_call(Server.people.set_disabled(leaver_id, true)))],
  }
}
