// A clerk may be away paying to the details on their screen when someone else changes them.
import test_tabs { BrowserTab, css }
import server/scenarios { wait }
import ./cases
import ./cast { a_clerk, give, owed, resend, standing_of }
import ./main { play }
import ./samples { member, returned }

fn enter_on(tab: BrowserTab, member_number: Str) {
  tab.click("Enter their details")
  tab.type("Member number", member_number)
  tab.click("Save details")
}

test "a clerk is stopped once, however long it's been and though they've marked an acceptance"
    with scenarios, test_tabs {
  (pause, is_own_change) = (each(9m, 11m, 2h), each(false, true))
  play(() => {
    pat = a_clerk()
    ann = owed(pat, "Ann Lee", [returned(100.00), returned(20.00)])
    give(ann, "222")
    resend(pat, ann, [0])
    tab = pat.open_tab("/cases/{ann.id}")
    if is_own_change { enter_on(tab, "333") } else { give(ann, "333") }
    wait(pause)
    tab.click("The fund accepted it")
    tab.click("Save as accepted")

    tab.click("Mark as resent")
    if not is_own_change {
      tab.click("Save as resent")
      expect standing_of(ann).move == :payroll and tab.has_text(css("dialog"), "has changed since")
    }

    tab.click("Save as resent")
    expect standing_of(ann).payments[1].progress is :with_fund(sent)
      and sent.details == member("333")
  })
}
