// The examples in README.md, step by step.
import test_tabs { css, open_tab }
import server/scenarios { becomes_true, checkpoint }
import ./account { mailed_code, sign_in_by_form, signed_in }
import ./chase
import ./clicks { previewing }
import ./main { play }

const readme: Str = embed "../README.md"

test "a return is followed until its case closes" with scenarios, test_tabs {
  play(() => {
    (desk, since) = (signed_in("admin").open_tab("/"), checkpoint())
    desk.click("Record a return")
    desk.type("Their name", "Ann Lee")
    desk.type("Their email", "ann@example.com")
    desk.click("Invite and continue")
    fields: [(Str, Str)] = [
      ("Amount ($)", "100"),
      ("Payday", "2026-12-18"),
      ("Deadline", "2026-12-31"),
      ("Why", "Member number not found"),
      ("Fund name", "Wattle Super"),
      ("Name on account", "Ann Lee"),
      ("Fund identifier (USI)", "WAT0100AU"),
      ("Member number", "111"),
    ]
    for (label, value) in fields { desk.type(label, value) }
    desk.click("Record the return")
    expect desk.has_text(css(".banner"), "Ann Lee's move")

    own = open_tab("/reset#{mailed_code("ann", since)}", browser: "private")
    own.type("Password", "a-password")
    own.click("Set password")
    own.click("Sign in with it")
    sign_in_by_form(own, "ann", "a-password")
    own.type("Member number", "222")
    own.click("Send to payroll")
    expect becomes_true(15s, () => desk.has_text(css(".banner"), "Payroll's move"))

    desk.click("Mark as resent")
    desk.click("Save as resent")
    expect desk.has_text(css(".banner"), "The fund's move")
    desk.click("The fund accepted it")
    desk.click("Save as accepted")
    expect desk.has_text(css(".banner"), "Closed")
    desk.click(css("nav a", text: "Chase list"))
    expect desk.is_visible("Nobody to chase")
  })
}

test "its CSV is imported" with scenarios, test_tabs {
  sample = (readme.cut_text("```csv\n").1 else panic("README.md has a CSV")).cut_text("```").0
  play(() => {
    admin = signed_in("admin")
    tab = previewing(admin, sample)
    expect tab.texts(css("tbody .badge")) == ["New return", "Not being chased"]
    expect tab.is_visible("Bo Tran (bo@example.com)")
    tab.click("Confirm import")
    expect admin.send(Server.chase.list()).rows.map(it => "{it.name} {it.outstanding}")
      == ["Bo Tran 250.00"]
  })
}
