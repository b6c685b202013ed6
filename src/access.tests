import calls { Seen }
import server/access_test { Customer }
import server/scenarios { anonymous }
import server/two_worlds
import ./account { signed_in }
import ./cast { give, owed }
import ./samples { family_fund, member, returned }
import ./main { play }
import ./people { invited }
import ./corrections

// This fails if an employee can see or change what's another's, or use what's only for payroll. It
// finds each export by itself.
test "each route keeps users apart" with scenarios {
  set_time_limit(5m)
  access_test.run(play, set_up_users, [:shared("/_calls/reset/*")])
}

// The test above lets a `:shared` route send anything. This one plays a scene twice, changing only
// a secret, and fails if any route then sends an outsider something different.
test "only payroll can tell what an employee's email address is" with scenarios {
  set_time_limit(5m)
  two_worlds.run(play, worlds => {
    (admin, (bo, _)) = (signed_in("admin"), invited("bo"))
    _ = worlds.secretly_either(
      owner: admin,
      outsiders: [bo, anonymous()],
      () => admin.post_call(Server.people.invite("Ann", "ann@example.com", :employee)),
      () => admin.post_call(Server.people.invite("Ann", "amy@example.com", :employee)),
    )
  })
}

const only_for_payroll: List<Text> = [
  "/_calls/cases/history",
  "/_calls/cases/one",
  "/_calls/chase/*",
  "/_calls/closed/*",
  "/_calls/corrections/enter",
  "/_calls/corrections/turn_down",
  "/_calls/mistakes/*",
  "/_calls/people/*",
  "/_calls/reminders/*",
  "/_calls/resends/*",
  "/_calls/returns/*",
  "/returned-super.csv",
]

// List what a lower role may use after `except`, so that a route that's added later is refused too.
const only_for_admins = """
  /_calls/people/* except /_calls/people/list /_calls/people/invite /_calls/people/withdraw
  /_calls/people/reinvite /_calls/people/set_disabled
  """

// This is called for each of two users, on one server. If the test can't make an export work, it
// prints a line to add here, and a release waits for that.
fn set_up_users(name: Str) -> Customer {
  (signed_out, admin) = (invited("old-{name}").0, signed_in("admin"))
  employee = owed(admin, name, [returned(412.50, paid_to: member("{name}-1"))])
  employee.client.send(Server.corrections.give(Seen.of(0), family_fund("1001")))
  admin.send(Server.corrections.enter(employee.id, Seen.of(1), family_fund("1002")))
  give(employee, "{name}-2")
  expect signed_out.post("/_calls/sign_out", "").status() == 204
  ((clerk, _), (leaver, leaver_id)) =
    (invited("clerk-{name}", :clerk), invited("left-{name}", :clerk))
  Customer {
    people: [employee.client],
    staff: [copy admin, copy clerk],  // They may see every user's data.
    staff_only: only_for_payroll,
    refused: [(signed_out, "/_calls/account/me"), (clerk, only_for_admins)],
    leavers: [(leaver, admin.new_call(Server.people.set_disabled(leaver_id, true)))],
  }
}
